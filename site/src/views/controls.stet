// The sliders for each buoy.
import icons { Icon }
import ../changes
import ../course
import ../dragging
import ../game
import ../history
import ../rules/choir { Buoy, letter }
import ../rules/song
import ../touch { Touch }

pub view Controls() {
  <section aria-label="Buoys" tabindex="-1">
    // A new puzzle gets new sliders, so one that's being held can't go on to tune it.
    for index, buoy in game.singers.buoys key (course.number, index) {
      <BuoySettings index={index} buoy={buoy}/>
    }
    <p id="helped" role="status">
      if game.is_helped {
        "You've had help here, so a win won't earn a star. To clear that, press Start over "
        <Icon name={icons.rotate_ccw}/>
      }
    </p>
  </section>
}

view BuoySettings(index: Int, buoy: Buoy) {
  live most_rests = game.singers.limits.rests

  <div class="settings panel buoy-{index}">
    <span class="letter" aria-hidden="true">{letter(index)}</span>
    <div>
      <Slider
        name="Delay"
        index={index}
        amount={buoy.delay}
        most={choir.longest_delay}
        reading={song.in_ms(buoy.delay)}
        on.set={changes.set_delay(index, value)}
      />
      <Slider
        name="Volume"
        index={index}
        amount={buoy.volume}
        most={100}
        reading="{buoy.volume}%"
        on.set={changes.set_volume(index, value)}
      />
      if @most_rests > 0 {
        <Slider
          name="Rest"
          index={index}
          amount={buoy.rests}
          most={@most_rests}
          reading={buoy.rests.with_noun("beat", "beats")}
          on.set={changes.set_rests(index, value)}
        />
      }
    </div>
  </div>
}

// One step can be the difference between waking a whale and not, so a button at each end takes one.
view Slider(name: Str, index: Int, amount: Int, most: Int, reading: Str, on.set: Int) {
  live label = "{name} of {letter(index)}"
  var finger: Touch? = none

  fn set(wanted: Int) {
    dragging.restore_help()
    on.set(wanted)
  }

  fn press(event: PointerEvent) {
    dragging.grab_slider(event)
    @finger = if event.touch or event.pen { Touch(event) } else { none }
    if @finger is none { history.end_gesture() }
  }

  fn slide_to(wanted: Int) {
    if edit @finger is some(it) {
      was_sliding = it.is_sliding()
      it.ask_for(wanted)
      if not it.is_sliding() { return }
      if not was_sliding { history.end_gesture() }
    }

    set(wanted)
  }

  fn lift(event: PointerEvent) {
    tapped = @finger.take()?.tapped(event) else return
    history.end_gesture()
    set(tapped)
  }

  // With `on.pointermove` too, the input would capture the mouse, which its own thumb needs.
  <div
    class="slider"
    class.locked={dragging.is_holding}
    on.pointermove={if edit @finger is some(it) { it.follow(event) }}
  >
    <span aria-hidden="true">{name}</span>
    <button
      class="plain"
      tabindex="-1"
      aria-label="{@label}, less"
      disabled={amount == 0}
      on.click={on.set(amount - 1)}
    >
      "−"
    </button>
    <input
      type="range"
      aria-label={@label}
      aria-valuetext={reading}
      min="0"
      max={most}
      value={amount}
      on.input={slide_to(value)}
      on.pointerdown={press(event)}
      on.pointerup={lift(event)}
      on.pointercancel={if edit @finger is some(it) { it.give_up() }}
      on.touchend={@finger = none}
      on.touchcancel={@finger = none}
    />
    <button
      class="plain"
      tabindex="-1"
      aria-label="{@label}, more"
      disabled={amount == most}
      on.click={on.set(amount + 1)}
    >
      "+"
    </button>
    <span class="reading">{reading}</span>
  </div>
}
