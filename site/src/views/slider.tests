import test_tabs { BrowserTab, css }
import ../playing { open_on, readings }

with test_tabs

// Puts a finger on a slider, at a share of its width, and moves it by each offset from there.
fn trace_on(tab: BrowserTab, slider: Str, share: F64, offsets: [(F64, F64)]) {
  box = tab.bounding_box(slider)
  (x, y) = (box.width * share, box.height / 2.0)
  tab.finger_down(slider, x, y)
  began = tab.bounding_box(slider).y
  for (across, down) in offsets {
    tab.finger_move(slider, x + across, y + down + began - tab.bounding_box(slider).y)
  }
}

fn scrolled(tab: BrowserTab) -> F64 { -tab.bounding_box(css(".page")).y }

test "a swipe from the middle of a slider just scrolls" {
  set_time_limit(120s)
  tab = open_on(:phone, 8)
  for control in ["Delay of A, more", "Undo"] { tab.click(control) }
  tab.scroll_by(css("#chart"), 0.0, 100.0)
  for slider in ["Delay of B", "Volume of B", "Rest of B"] {
    before = scrolled(tab)
    trace_on(tab, slider, 0.5, [(0.0, -120.0)])
    tab.finger_up()
    expect scrolled(tab) > before + 90.0
    expect readings(tab)[3..] == ["0.00 ms", "100%", "0 beats"] and tab.is_disabled("Undo")
  }

  tab.click("Redo")
  expect readings(tab)[0] == "0.05 ms"
}

test "a sideways drag sets a slider as one step of Undo, and so does a tap" {
  set_time_limit(120s)
  tab = open_on(:phone, 8)
  trace_on(tab, "Delay of B", 0.05, [(170.0, 0.0)])
  expect readings(tab)[3] == "8.00 ms"
  tab.finger_up()
  tab.click("Undo")
  expect readings(tab)[3] == "0.00 ms" and tab.is_disabled("Undo")
  tab.tap("Delay of B")
  expect readings(tab)[3] == "4.00 ms"
}
