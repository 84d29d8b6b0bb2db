// The slider for one setting of one buoy, and what a mouse or a finger does to it.
//
// A mouse and the keys set it at once. The browser also moves the thumb as soon as a finger or a
// pen lands, though that may have come to scroll. So a touch goes one of three ways:
// - It slides, once it has gone far enough sideways, and from then on it's like a mouse.
// - It taps, by lifting about where it landed, and the amount that was held back is set then.
// - It scrolls, and sets nothing. The browser says so with `pointercancel`.
import ../changes { Setting }
import ../history
import ../holds
import ../rules/choir { letter }

// One step can be the difference between waking a whale and not, so a button at each end takes one.
pub view Slider(index: Int, setting: Setting, amount: Int, most: Int, reading: Str) {
  live label = "{setting.label} of {letter(index)}"
  var finger: Touch? = none

  // A mouse starts a step of Undo at once, and a finger only when it first sets something.
  fn press(event: PointerEvent) {
    if event.button == 0 { holds.begin(:slider, event.id) }
    @finger = if event.touch or event.pen { Touch { landing: event } } else { none }
    if @finger is none { history.end_gesture() }
  }

  fn slide_to(wanted: Int) {
    if edit @finger is some(it) and it.intent != :sliding {
      it.held_back = wanted
      if not it.starts_to_slide() { return }
      it.intent = :sliding
      history.end_gesture()
    }

    changes.set(index, setting, wanted, held: :slider)
  }

  fn lift(event: PointerEvent) {
    tapped = @finger.take()?.tapped(event) else return
    history.end_gesture()
    slide_to(tapped)
  }

  // With `on.pointermove` too, the input would capture the mouse, which its own thumb needs.
  <div
    class="slider"
    class.locked={holds.has_buoy}
    on.pointermove={if edit @finger is some(it) { it.follow(event) }}
  >
    <span aria-hidden="true">{setting.label}</span>
    <button
      class="plain"
      tabindex="-1"
      aria-label="{@label}, less"
      disabled={amount == 0}
      on.click={changes.set(index, setting, amount - 1)}
    >
      "−"
    </button>
    // After `pointercancel` there's no `pointerup`, yet the input can go on asking for amounts
    // while the finger is down. So a finger that scrolls is remembered until `touchend` or
    // `touchcancel`, and it has to be forgotten then, or the keys would be held back too.
    <input
      type="range"
      aria-label={@label}
      aria-valuetext={reading}
      min="0"
      max={most}
      value={amount}
      on.pointerdown={press(event)}
      on.input={slide_to(value)}
      on.pointerup={lift(event)}
      on.pointercancel={if edit @finger is some(it) { it.intent = :scrolling }}
      on.touchend={@finger = none}
      on.touchcancel={@finger = none}
    />
    <button
      class="plain"
      tabindex="-1"
      aria-label="{@label}, more"
      disabled={amount == most}
      on.click={changes.set(index, setting, amount + 1)}
    >
      "+"
    </button>
    <span class="reading">{reading}</span>
  </div>
}

// How far a finger can wander, in pixels, before the browser has to decide whether it's scrolling.
const slop = 15.0

type Intent = unknown | sliding | scrolling

// `across` and `down` are how far the finger is from where it landed.
data Touch {
  landing: PointerEvent,
  across: F64 = 0.0,
  down: F64 = 0.0,
  intent: Intent = :unknown,
  held_back: Int? = none,
}

fn Touch.follow(edit self, event: PointerEvent) {
  if event.id != @landing.id { return }
  @across = (event.client_x - @landing.client_x).abs()
  @down = (event.client_y - @landing.client_y).abs()
}

fn Touch.starts_to_slide(self) -> Bool { @intent == :unknown and @across > max(slop, @down) }

// The amount that was tapped, if this was a tap. If the slider has moved since the finger landed,
// it only came to stop a gliding page.
fn Touch.tapped(self, lift: PointerEvent) -> Int? {
  has_glided = not top_of_slider(lift).is_near(top_of_slider(@landing), 0.5)
  has_wandered = max(@across, @down) > slop
  if @intent != :unknown or has_wandered or has_glided { return none }
  @held_back
}

fn top_of_slider(event: PointerEvent) -> F64 { event.client_y - event.y }
