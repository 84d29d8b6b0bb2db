// A finger on a slider. The browser moves the thumb as soon as it lands, though it may have come to
// scroll. So what the slider asks for is held back, until the finger goes sideways or taps.

// How far a finger can wander, in pixels, before the browser has to decide whether it's scrolling.
const slop = 15.0

type Intent = unknown | sliding | scrolling

pub type Touch {
  landing: PointerEvent,
  across: F64 = 0.0,
  down: F64 = 0.0,
  intent: Intent = :unknown,
  held_back: Int? = none,
}

pub fn Touch.new(landing: PointerEvent) -> Touch { Touch { landing } }

pub fn Touch.is_sliding(self) -> Bool { @intent == :sliding }

pub fn Touch.follow(edit self, event: PointerEvent) {
  if event.id != @landing.id { return }
  @across = (event.client_x - @landing.client_x).abs()
  @down = (event.client_y - @landing.client_y).abs()
}

// A slider can go on asking for amounts after the browser has taken the finger to scroll with.
pub fn Touch.give_up(edit self) { @intent = :scrolling }

pub fn Touch.ask_for(edit self, amount: Int) {
  @held_back = amount
  if @intent == :unknown and @across > max(slop, @down) { @intent = :sliding }
}

// The amount that was tapped, if this was a tap. If the slider has moved since the finger landed,
// it only came to stop a gliding page.
pub fn Touch.tapped(self, lift: PointerEvent) -> Int? {
  has_glided = not top_of_slider(lift).is_near(top_of_slider(@landing), 0.5)
  has_wandered = max(@across, @down) > slop
  if @intent != :unknown or has_wandered or has_glided { return none }
  @held_back
}

fn top_of_slider(event: PointerEvent) -> F64 { event.client_y - event.y }
