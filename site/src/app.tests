import test_tabs { css, open_tab, role, wait }
import ./playing { open_puzzle, open_solution, readings, sing }

with test_tabs

test "each puzzle shows its own whales, buoys and tunes" {
  tab = open_tab("/")
  expect tab.texts(css(".whale .name")) == ["Luna", "Barnaby"]
  expect tab.texts(css(".whale.woken .name")) == ["Barnaby"]
  expect tab.attribute("Buoy B", "transform") == "translate(130 208)"
  expect tab.count(css(".cliff")) == 0

  tab.click("Puzzle 5")
  expect tab.count(css(".cliff")) == 1 and tab.count(css(".buoy")) == 1

  tab.click("Puzzle 9")
  expect tab.texts(css(".sung .note")) == ["low", "high"]
  expect tab.texts(css(".wanted .note")) == ["high", "low"]
}

test "at first the water is bright at Barnaby, and dark at Luna" {
  tab = open_tab("/")
  wait(100ms)
  scale = tab.bounding_box(css("#water")).width / 720.0
  expect tab.color_at(css("#water"), 470.0 * scale, 285.0 * scale).g > 80
  expect tab.color_at(css("#water"), 600.0 * scale, 110.0 * scale).g < 20
}

test "the busiest puzzles fit a phone" {
  tab = open_puzzle(each(8, 10))
  tab.click("Moor C")
  tab.click("Moor D")
  tab.resize(360, 740)
  expect not tab.overflows_horizontally(css("html"))
}

test "a double click on Moor leaves the new buoy as it came" {
  tab = open_puzzle(2)
  tab.double_click("Moor B")
  expect readings(tab) == ["0.00 ms", "100%", "0.00 ms", "100%"]
}

test "random play doesn't break the page" {
  set_time_limit(120s)
  tab = open_puzzle(each(1, 8, 10))
  tab.run_random_steps(40)
}

test "a phone on its side can be scrolled past the chart" {
  tab = open_puzzle(1)
  tab.resize(844, 340)
  tab.scroll_by(css("h1"), 0.0, 200.0)
  (page, before) = (css(".page"), tab.bounding_box(css("#chart")).y)
  tab.finger_down(page, 740.0, 500.0)
  tab.finger_move(page, 740.0, 300.0)
  tab.finger_up()
  expect tab.bounding_box(css("#chart")).y < before - 100.0
}

test "in a window of any shape, the chart leaves a quarter of the height to scroll by" {
  set_time_limit(120s)
  tab = open_puzzle(1)
  for width in [320, 568, 700, 900, 901, 1180, 1920] {
    for height in [280, 340, 430, 700, 1100] {
      tab.resize(width, height)
      chart = tab.bounding_box(css("#chart"))
      expect 140.0 < chart.height <= 0.75 * F64(height)
      expect tab.bounding_box(css("#water")) == chart

      // A drag is scaled by the width alone.
      expect chart.width.is_near(2.0 * chart.height, 0.1)
    }
  }
}

test "Shift+Tab doesn't leave a slider under the pinned chart" {
  tab = open_solution(8)
  tab.resize(700, 720)
  tab.focus("Rest of D")
  tab.scroll_by(css("#chart"), 0.0, 2000.0)
  for _ in 0..11 { tab.press("shift+tab") }
  expect tab.is_focused("Delay of A")
  expect not tab.bounding_box("Delay of A").overlaps(tab.bounding_box(css("#chart")))
}

test "every stop of the Tab key can be seen, in both directions and in each layout" {
  set_time_limit(120s)
  (width, height) = each((700, 720), (360, 640), (844, 340), (1366, 700))
  tab = open_solution(8)
  for control in ["Keep", "Delay of A, more"] { tab.click(control) }
  tab.resize(width, height)
  tab.focus("Hint")
  for (key, last) in [("tab", "Rest of D"), ("shift+tab", role(:button, "Hint"))] {
    loop {
      tab.press(key)
      box = tab.bounding_box(css(":focus"))
      expect box.y + box.height > 0.0 and box.y < F64(height)
      expect box.overlaps(tab.bounding_box(css("#chart"))) == (tab.count(css(".buoy:focus")) == 1)
      if tab.is_focused(last) { break }
    }
  }
}

test "puzzle 1 goes just as README.md shows" {
  set_time_limit(120s)
  tab = open_puzzle(1)
  expect tab.texts(css(".figures")) == ["Faintest note 6, needs 80", "Hears 106, wakes over 20"]
  tab.type("Delay of B", "41")
  expect readings(tab)[2] == "2.05 ms"
  expect tab.texts(css(".figures")) == ["Faintest note 91, needs 80", "Hears 2, wakes over 20"]
  expect sing(tab) == "Luna answers! Nobody wakes."
  expect tab.texts(css("#prize")) == ["That earns a star!"]
}
