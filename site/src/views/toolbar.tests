import random
import test_tabs { BrowserTab, css, wait }
import ../playing {
  Device, SilentSpeaker, ask_for_solution, ask_for_tip, middle, open_puzzle, point, press_spot,
  readings, says_kept, sing, stands_at, touch_spot,
}
import ../speaker { Speaker }

with test_tabs, Speaker = SilentSpeaker {}

test "buoys are moored up to the puzzle's limit, and the last can't be hauled in" {
  tab = open_puzzle(2)
  tab.click("Moor B")
  expect tab.count(css(".buoy")) == 2 and not tab.is_visible("Moor C")
  tab.click("Haul in B")
  expect tab.count(css(".buoy")) == 1 and not tab.is_visible("Haul in A")
}

test "three presses in one spot undo three steps, and three more redo them" {
  set_time_limit(120s)
  device = each(Device.laptop, Device.phone)
  tab = open_puzzle(2, device: device)
  for control in ["Moor B", "Start over", "Delay of A, more"] { tab.click(control) }
  alone: List<Text> = ["0.00 ms", "100%"]
  undo = middle(tab.bounding_box("Undo"))
  for expected in [alone, alone + alone, alone] {
    press_spot(tab, device, undo)
    expect readings(tab) == expected
  }

  expect tab.is_disabled("Undo")
  redo = middle(tab.bounding_box("Redo"))
  for _ in 0..3 { press_spot(tab, device, redo) }
  expect readings(tab) == ["0.05 ms", "100%"]
}

test "two taps of Redo in one spot moor two buoys, and retune neither" {
  set_time_limit(120s)
  tab = open_puzzle(8, device: :phone)
  for control in ["Moor C", "Moor D", "Undo", "Undo"] { tab.click(control) }
  redo = middle(tab.bounding_box("Redo"))
  for _ in 0..2 { press_spot(tab, :phone, redo) }
  expect tab.texts(css(".settings")).size == 4
  expect tab.texts(css(".buoy-2 .reading")) == ["0.00 ms", "100%", "0 beats"]
}

// Scrolls down as far as leaves the button in view, where a shorter page would pull the window
// back.
fn scroll_down_to(tab: BrowserTab, button: Str) {
  tab.scroll_by(css("#chart"), 0.0, tab.bounding_box(button).y - 4.0)
  chart = tab.bounding_box(css("#chart"))
  if chart.overlaps(tab.bounding_box(button)) { tab.scroll_by(css("#chart"), 0.0, -chart.height) }
}

test "no button that changes the buoys moves any of them, whatever comes and goes on the page" {
  set_time_limit(240s)
  device = Device.all[each(0..Device.all.size)]
  var rng = random.new(u64.wrap(device.height))
  tab = open_puzzle(8, device: device)
  tab.click("Keep")
  always_there: List<Text> = ["Undo", "Redo", "Start over", "Bring back"]
  buttons = always_there + ["Undo", css(".moor"), css("button", showing: "Haul in")]
  for turn in 0..21 {
    // A press also takes away a tip, or an outcome that needs an extra line.
    if turn % 3 == 1 { ask_for_tip(tab) }
    if turn % 6 == 2 {
      ask_for_solution(tab)
      _ = sing(tab)
    }

    ready = buttons.filter(it => tab.count(it) == 1 and not tab.is_disabled(it))
    button = ready[rng.below(ready.size)]
    tab.scroll_by(css("#chart"), 0.0, -2000.0)
    if rng.below(3) > 0 or tab.bounding_box(button).y > F64(device.height - 40) {
      scroll_down_to(tab, button)
    }

    (pressed, places) = (tab.bounding_box(button), always_there.map(it => tab.bounding_box(it)))
    press_spot(tab, device, middle(pressed))
    for i, it in always_there { expect stands_at(tab, it, places[i]) }
    expect not tab.bounding_boxes(css(".settings")).any(it => it.overlaps(pressed))
  }
}

test "Keep and Bring back fit under Undo, and stay put when the buoys are kept" {
  set_time_limit(120s)
  tab = open_puzzle(8)
  for width in [320, 390, 1366] {
    tab.resize(width, 1400)
    tab.click("Delay of A, more")
    (before, chart) = (tab.bounding_box("Keep"), tab.bounding_box(css("#chart")))
    tab.click("Keep")
    expect says_kept(tab) and not tab.overflows_horizontally(css("html"))
    (keep, bring_back) = (tab.bounding_box("Keep"), tab.bounding_box("Bring back"))
    expect keep == before and bring_back.x + bring_back.width <= F64(width)
    expect not keep.overlaps(bring_back) and not keep.overlaps(tab.bounding_box(css("#kept")))
    expect 0.0 < keep.y - tab.bounding_box("Undo").y < 50.0
    expect tab.bounding_box(css("#chart")) == chart
  }
}

test "the keys still undo a Bring back, though its button had the focus and is now disabled" {
  set_time_limit(120s)
  tab = open_puzzle(1)
  tab.click("Keep")
  tab.type("Delay of B", "30")
  tab.press_in("Bring back", "enter")
  wait(2s)
  expect readings(tab)[2] == "0.80 ms"
  tab.press("ctrl+z")
  expect readings(tab)[2] == "1.50 ms"
}

test "a finger can't bring buoys back while one is held" {
  set_time_limit(120s)
  tab = open_puzzle(1)
  tab.click("Keep")
  point(tab, 130.0, 208.0)
  tab.pointer_down()
  point(tab, 120.0, 204.0)
  button = middle(tab.bounding_box("Bring back"))
  for is_held in [true, false] {
    touch_spot(tab, button)
    tab.finger_up()
    expect tab.attribute("Buoy B", "transform")
      == if is_held { "translate(120 204)" } else { "translate(130 208)" }
    if is_held { tab.pointer_up() }

    // A tap that came at once would be ignored as a double press.
    wait(1s)
  }
}
