// What the pointers are holding, from each press to its release.
import ./course
import ./game

pub type Control = buoy | slider

// `was_helped` is whether the puzzle was helped at the press, since a hold can outlast Start over.
data Hold { pointer: Int, control: Control, was_helped: Bool }

var holds = List<Hold>()

// Only one pointer at a time holds a buoy.
pub live buoy_holder: Int? = @holds.first_where(it => it.control == :buoy)?.pointer
pub live has_buoy = @buoy_holder is not none

pub fn begin(control: Control, pointer: Int) {
  @holds.push(Hold { pointer, control, was_helped: game.is_helped })
}

// Whether a control of this kind has been held since the puzzle was helped.
pub fn began_with_help(control: Control) -> Bool {
  @holds.any(it => it.control == control and it.was_helped)
}

// The whole page calls this, so if a context menu takes a release, the next click ends the hold.
pub fn release(pointer: Int) { @holds.retain(it => it.pointer != pointer) }

pub fn drop_the_buoy() { @holds.retain(it => it.control != :buoy) }

// Each puzzle has buoys and sliders of its own.
task drop_everything {
  restart on course.number

  @holds.clear()
}
