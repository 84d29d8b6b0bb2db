import random
import test_tabs { BrowserTab, css }
import ../playing { ask_for_tip, buoys_shown, open_puzzle, readings, thumb_at, tip_words }

with test_tabs

test "each slider and its buttons set their own buoy" {
  tab = open_puzzle(1)
  expect readings(tab) == ["0.00 ms", "100%", "0.80 ms", "100%"]
  expect tab.is_disabled("Delay of A, less") and tab.is_disabled("Volume of A, more")
  tab.type("Delay of B", "40")
  tab.click("Delay of B, more")
  tab.type("Volume of A", "50")
  tab.click("Volume of A, less")
  expect readings(tab) == ["0.00 ms", "49%", "2.05 ms", "100%"]
}

// Puts a finger on a slider, at a share of its width, and moves it by each offset from there.
fn trace_on(tab: BrowserTab, slider: Str, share: F64, offsets: [(F64, F64)]) {
  box = tab.bounding_box(slider)
  (x, y) = (box.width * share, box.height / 2.0)
  tab.finger_down(slider, x, y)
  began = tab.bounding_box(slider).y
  for (across, down) in offsets {
    tab.finger_move(slider, x + across, y + down + began - tab.bounding_box(slider).y)
  }
}

fn scrolled(tab: BrowserTab) -> F64 { -tab.bounding_box(css(".page")).y }

test "a swipe from the middle of a slider just scrolls" {
  set_time_limit(120s)
  tab = open_puzzle(8, device: :phone)
  for control in ["Delay of A, more", "Undo"] { tab.click(control) }
  tab.scroll_by(css("#chart"), 0.0, 100.0)
  for slider in ["Delay of B", "Volume of B", "Rest of B"] {
    before = scrolled(tab)

    // It ends slowly, or how far Chromium scrolls would vary with the finger's speed in real time.
    trace_on(tab, slider, 0.5, [(0.0, -112.0), (0.0, -120.0)])
    tab.finger_up()
    expect scrolled(tab) > before + 90.0
    expect readings(tab)[3..] == ["0.00 ms", "100%", "0 beats"] and tab.is_disabled("Undo")
  }

  tab.click("Redo")
  expect readings(tab)[0] == "0.05 ms"
}

test "a sideways drag sets a slider as one step of Undo, and so does a tap" {
  set_time_limit(120s)
  tab = open_puzzle(8, device: :phone)
  trace_on(tab, "Delay of B", 0.05, [(170.0, 0.0)])
  expect readings(tab)[3] == "8.00 ms"
  tab.finger_up()
  tab.click("Undo")
  expect readings(tab)[3] == "0.00 ms" and tab.is_disabled("Undo")
  tab.tap("Delay of B")
  expect readings(tab)[3] == "4.00 ms"
}

const sliders: List<(Text, Int)> = [("Delay of A", 160), ("Volume of A", 100), ("Rest of B", 2)]

// All that a change to a buoy would disturb, and where each thumb stands.
fn tuning(tab: BrowserTab) -> (List<Text>, List<Text>, List<Text>, List<Bool>) {
  (
    buoys_shown(tab),
    sliders.map(((slider, _)) => tab.value(slider)),
    tip_words(tab),
    [tab.is_visible("Stop"), tab.is_disabled("Undo"), tab.is_disabled("Redo")],
  )
}

fn show_sliders(tab: BrowserTab) {
  tab.scroll_by(css("#chart"), 0.0, tab.bounding_box("Delay of A").y - 400.0)
}

type Swipe = straight | slanting | diagonal | wobbling | turning | there_and_back

fn path_of(swipe: Swipe, across: F64, down: F64) -> List<(F64, F64)> {
  match swipe {
    :straight => [(0.0, 80.0 * down)]
    :slanting => [(50.0 * across, 80.0 * down)]
    :diagonal => [(64.0 * across, 64.0 * down)]
    :wobbling => [(9.0 * across, 0.0), (9.0 * across, 80.0 * down)]
    :turning => [(0.0, 40.0 * down), (70.0 * across, 40.0 * down)]
    :there_and_back => [(0.0, 80.0 * down), (0.0, 0.0)]
  }
}

test "no swipe from a slider changes a buoy, a call, a tip, or what Undo takes back" {
  set_time_limit(240s)
  var rng = random.new(each(1, 2))
  tab = open_puzzle(8, device: :phone)
  tab.click("Delay of A, more")
  ask_for_tip(tab)
  for is_sung in [false, true] {
    if is_sung { tab.click("Sing the call") }
    before = tuning(tab)
    for swipe in Swipe.all {
      show_sliders(tab)
      (slider, start) = (sliders[rng.below(sliders.size)].0, scrolled(tab))
      (across, down) = (F64(2 * rng.below(2) - 1), F64(2 * rng.below(2) - 1))
      trace_on(tab, slider, 0.05 + 0.9 * rng.float(), path_of(swipe, across, down))
      expect tuning(tab) == before
      tab.finger_up()
      expect tuning(tab) == before
      expect scrolled(tab) != start or swipe == :there_and_back
    }

    // The swipes haven't ended the run of changes to A's delay, and the keys still work.
    if not is_sung {
      tab.press_in("Delay of A", "right")
      tab.click("Undo")
      expect readings(tab)[0] == "0.00 ms"
    }
  }

  expect tab.is_visible("Stop")
  for (slider, most) in sliders {
    tab.press_in(slider, "end")
    expect tab.value(slider) == "{most}"
  }
}

test "a touch that's cut short, or that stops a gliding page, sets nothing" {
  set_time_limit(120s)
  tab = open_puzzle(8, device: :phone)
  before = tuning(tab)
  for (slider, _) in sliders {
    show_sliders(tab)
    trace_on(tab, slider, 0.5, [])
    tab.cancel_touch()
    expect tuning(tab) == before

    trace_on(tab, slider, 0.5, [])
    tab.scroll_by(css("#chart"), 0.0, 8.0)
    tab.finger_up()
    expect tuning(tab) == before
  }
}

test "a touch that doesn't scroll sets a slider to where it ends, as one step of Undo" {
  set_time_limit(240s)
  var rng = random.new(1)
  tab = open_puzzle(8, device: :phone)
  (first, thumbs) = (readings(tab), tuning(tab).1)
  paths: List<List<(F64, F64)>> = [
    [],
    [(0.0, 6.0)],
    [(25.0, 0.0)],
    [(-30.0, 20.0)],
    [(-25.0, 0.0), (20.0, -70.0)],
  ]
  for (slider, most) in sliders {
    for path in paths {
      show_sliders(tab)
      (share, start) = (0.45 + 0.1 * rng.float(), scrolled(tab))
      trace_on(tab, slider, share, path)
      tab.finger_up()

      // The thumb is within half a step of the finger, give or take a pixel.
      width = tab.bounding_box(slider).width
      x = width * share + (path.last()?.0 else 0.0)
      set = tab.value(slider).to_int() else panic("a slider holds a number")
      thumb = thumb_at(tab, slider, set, most)
      step = thumb_at(tab, slider, set + 1, most) - thumb
      expect thumb.is_near(x, step * (0.5 + F64(most) / width))
      expect scrolled(tab) == start and readings(tab) != first
      tab.press("ctrl+z")
      expect readings(tab) == first and tuning(tab).1 == thumbs and tab.is_disabled("Undo")
    }
  }
}

test "a finger that wanders 10 pixels on a thumb changes nothing, and adds no step to Undo" {
  set_time_limit(120s)
  tab = open_puzzle(8, device: :phone)
  tab.type("Delay of B", "80")
  trace_on(tab, "Delay of B", 0.5, [(10.0, 0.0)])
  tab.finger_up()
  expect readings(tab)[3] == "4.00 ms"
  tab.click("Undo")
  expect readings(tab)[3] == "0.00 ms" and tab.is_disabled("Undo")
}
