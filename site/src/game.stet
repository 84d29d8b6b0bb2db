// The puzzle that's open, and what the player has done with it.
import extra/undo
import ./logbook
import ./rules/choir { Buoy, Choir }
import ./rules/open_sea
import ./rules/sea { Direction, Point }
import ./rules/voyage

// The voyage's puzzles are numbered from 1, and the open sea's carry on from them.
pub var number = max(1, logbook.last_opened())
pub live is_open_sea = @number > voyage.puzzles.size

pub live puzzle = if @is_open_sea {
  open_sea.numbered(@number - voyage.puzzles.size)
} else {
  voyage.puzzles[@number - 1]
}

pub var singers = remembered_choir()

pub live hearings = @puzzle.scene.hearings(@singers)

// The whale at which the player is listening, by its place in the scene.
pub var listener = 0
pub live heard = @hearings[@listener]

// The beat that the water and the close-up show.
pub var beat = 0
pub live beats = @puzzle.scene.beats(@singers)

// The water can show every beat at once, while the close-up stays on its own.
pub var shows_all_beats = false

var history = undo.History<Choir>.new()

// A run of changes to one setting of one buoy, such as a drag, is undone as one step.
type Gesture = moving(Int) | delaying(Int) | fading(Int)
var gesture: Gesture? = none

pub live can_undo = @history.can_undo()
pub live can_redo = @history.can_redo()

pub fn open(wanted: Int) {
  if wanted == @number { return }
  @number = wanted
  @singers = remembered_choir()
  (@listener, @beat, @shows_all_beats) = (0, 0, false)
  @history.clear()
  end_gesture()
  logbook.record_opening(wanted)
}

// Goes to the next puzzle of the open sea that hasn't been solved.
pub fn sail_on() {
  var next = max(@number, voyage.puzzles.size) + 1
  while logbook.is_solved(next) { next += 1 }
  open(next)
}

fn remembered_choir() -> Choir {
  buoys = logbook.buoys_in(@number) else return @puzzle.starting_choir()
  Choir.of(@puzzle.limits, buoys) else @puzzle.starting_choir()
}

task follow_other_tabs {
  restart on logbook.buoys_in(@number)

  catch_up()
}

// Takes the buoys that another tab has saved. Undo starts afresh, or it would erase them.
fn catch_up() {
  logbook.read_again()
  if @singers == remembered_choir() { return }
  @singers = remembered_choir()
  @history.clear()
  end_gesture()
}

fn remember_buoys() { logbook.record_buoys(@number, @singers.buoys) }

pub fn listen_as(whale: Int) { @listener = whale }

pub fn look_at(chosen: Int) { (@beat, @shows_all_beats) = (chosen, false) }

pub fn toggle_all_beats() { @shows_all_beats = not @shows_all_beats }

pub fn move_buoy(index: Int, to: Point) {
  at = @singers.limits.bank.nearest(to)
  change_buoy(index, :moving(index), buoy => Buoy { ..buoy, at })
}

pub fn walk_buoy(index: Int, direction: Direction, steps: u8) {
  bank = @puzzle.limits.bank
  change_buoy(index, :moving(index), it => Buoy { ..it, at: bank.walk(it.at, direction, steps) })
}

pub fn set_delay(index: Int, ticks: Int) {
  delay = choir.Delay.of(ticks) else return
  change_buoy(index, :delaying(index), buoy => Buoy { ..buoy, delay })
}

pub fn set_volume(index: Int, percent: Int) {
  volume = choir.Volume.of(percent) else return
  change_buoy(index, :fading(index), buoy => Buoy { ..buoy, volume })
}

pub fn set_rests(index: Int, beats: Int) {
  rests = choir.Rests.of(beats) else return
  change_buoy(index, none, buoy => Buoy { ..buoy, rests })
}

pub fn moor() { change(none, (edit it) => it.moor()) }

pub fn haul_in() { change(none, (edit it) => it.haul_in()) }

pub fn start_over() { change(none, (edit it) => it = @puzzle.starting_choir()) }

pub fn show_solution() { change(none, (edit it) => it = @puzzle.solving_choir()) }

pub fn end_gesture() { @gesture = none }

pub fn step_back() {
  catch_up()
  if @history.undo(edit @singers) { remember_buoys() }
  end_gesture()
}

pub fn step_forward() {
  catch_up()
  if @history.redo(edit @singers) { remember_buoys() }
  end_gesture()
}

fn change_buoy(index: Int, part_of: Gesture?, changed: fn(Buoy) -> Buoy) {
  change(part_of, (edit it) => {
    if it.buoys.get(index) is some(buoy) { it.set(index, changed(buoy)) }
  })
}

fn change(part_of: Gesture?, make_change: fn(edit Choir)) {
  catch_up()
  var changed = copy @singers
  make_change(edit changed)
  if changed == @singers { return }
  if part_of is none or part_of != @gesture { @history.record(@singers) }
  @gesture = part_of
  @singers = changed
  remember_buoys()
}
