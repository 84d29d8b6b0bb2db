import test_tabs { css }
import ./playing { open_puzzle, point, readings }

with test_tabs

test "a buoy follows the pointer to the sandbank's edge, and one Undo puts it back" {
  tab = open_puzzle(1)
  point(tab, 135.0, 152.0)
  tab.pointer_down()
  point(tab, 165.0, 170.0)
  expect tab.attribute("Buoy A", "transform") == "translate(160 170)"
  point(tab, 500.0, 180.0)
  tab.pointer_up()
  point(tab, 100.0, 180.0)
  expect tab.attribute("Buoy A", "transform") == "translate(199 180)"
  tab.click("Undo")
  expect tab.attribute("Buoy A", "transform") == "translate(130 152)"
}

test "a second finger on the water neither moves the buoy nor drops it" {
  tab = open_puzzle(1)
  chart = css("#chart")
  tab.finger_down(chart, 130.0, 208.0)
  tab.finger_down(chart, 300.0, 100.0, finger: 2)
  tab.finger_move(chart, 340.0, 140.0, finger: 2)
  tab.finger_up(finger: 2)
  expect tab.attribute("Buoy B", "transform") == "translate(130 208)"
  tab.finger_move(chart, 100.0, 200.0)
  expect tab.attribute("Buoy B", "transform") == "translate(100 200)"
}

test "a second finger on another buoy doesn't steal the drag" {
  tab = open_puzzle(1)
  chart = css("#chart")
  tab.finger_down(chart, 130.0, 208.0)
  tab.finger_move(chart, 120.0, 204.0)
  tab.finger_down(chart, 130.0, 152.0, finger: 2)
  tab.finger_move(chart, 100.0, 200.0)
  tab.finger_move(chart, 150.0, 150.0, finger: 2)
  expect tab.attribute("Buoy B", "transform") == "translate(100 200)"
  expect tab.attribute("Buoy A", "transform") == "translate(130 152)"
  tab.finger_up(finger: 2)
  tab.finger_move(chart, 110.0, 220.0)
  expect tab.attribute("Buoy B", "transform") == "translate(110 220)"
  tab.finger_up()
  tab.click("Undo")
  expect tab.attribute("Buoy B", "transform") == "translate(130 208)"
}

test "a second finger on a slider doesn't move it, or split the drag" {
  tab = open_puzzle(1)
  chart = css("#chart")
  tab.finger_down(chart, 130.0, 208.0)
  tab.finger_move(chart, 120.0, 204.0)
  row = css(".settings.buoy-0")
  (slider, corner) = (tab.bounding_box("Delay of A"), tab.bounding_box(row))
  (x, y) = (slider.x - corner.x, slider.y - corner.y + 12.0)
  tab.finger_down(row, x + 60.0, y, finger: 2)
  tab.finger_move(row, x + 100.0, y, finger: 2)
  tab.finger_up(finger: 2)
  tab.finger_move(chart, 110.0, 220.0)
  tab.finger_up()
  expect readings(tab)[0] == "0.00 ms"
  tab.click("Undo")
  expect tab.attribute("Buoy B", "transform") == "translate(130 208)"

  // The same touch does move it once the buoy has been let go.
  tab.finger_down(row, x + 60.0, y, finger: 2)
  tab.finger_move(row, x + 100.0, y, finger: 2)
  expect readings(tab)[0] != "0.00 ms"
}

test "the arrow keys move a buoy, and farther with Shift" {
  tab = open_puzzle(1)
  tab.press_in("Buoy B", "left")
  tab.press_in("Buoy B", "shift+down")
  expect tab.attribute("Buoy B", "transform") == "translate(129 218)"
  tab.press_in("Buoy B", "shift+right")
  tab.press_in("Buoy B", "up")
  expect tab.attribute("Buoy B", "transform") == "translate(139 217)"
}

test "the up arrow doesn't bounce a buoy back down from the sandbank's edge" {
  tab = open_puzzle(1)
  for _ in 0..4 { tab.press_in("Buoy A", "shift+up") }
  for _ in 0..3 { tab.press_in("Buoy A", "up") }
  expect tab.attribute("Buoy A", "transform") == "translate(130 110)"
}

test "a new buoy doesn't stick to the mouse because one was undone in mid-drag" {
  tab = open_puzzle(2)
  tab.click("Moor B")
  point(tab, 185.0, 200.0)
  tab.pointer_down()
  tab.press("ctrl+z")
  tab.point_at(css("h1"), 5.0, 5.0)
  tab.pointer_up()
  tab.click("Moor B")
  point(tab, 100.0, 230.0)
  expect tab.attribute("Buoy B", "transform") == "translate(185 200)"
}

test "no buoy moves once the button is up, whatever interrupted its drag" {
  set_time_limit(120s)
  (away, back) = each(
    ("Haul in B", "Moor B"),
    ("Start over", "Moor B"),
    ("Puzzle 5", "Puzzle 2"),
    ("Puzzle 1", "Puzzle 2"),
    ("Hint", "I'll try that"),
  )
  tab = open_puzzle(2)

  // The button is let go over the chart, and then above it.
  for released_y in [400.0, 5.0] {
    tab.click("Start over")
    tab.click("Moor B")
    point(tab, 185.0, 200.0)
    tab.pointer_down()
    tab.press_in(away, "enter")
    front = css(if away == "Hint" { "dialog" } else { "html" })
    corner = tab.bounding_box(front)
    tab.point_at(front, 100.0 - corner.x, released_y - corner.y)
    tab.pointer_up()
    tab.press_in(back, "enter")
    moored = tab.attribute("Buoy B", "transform")
    point(tab, 100.0, 230.0)
    expect tab.attribute("Buoy B", "transform") == moored
  }
}
