import random
import test_tabs { BrowserTab, css }
import ./playing {
  Device, ask_for_solution, middle, moored, open_moored, open_puzzle, places, point, readings,
  spot_in, store_logbook, touch_spot,
}
import ./rules/choir { Buoy }
import ./rules/sea { Point }

with test_tabs

test "a buoy follows the pointer to the sandbank's edge, and one Undo puts it back" {
  tab = open_puzzle(1)
  point(tab, 135.0, 152.0)
  tab.pointer_down()
  point(tab, 165.0, 170.0)
  expect tab.attribute("Buoy A", "transform") == "translate(160 170)"
  point(tab, 500.0, 180.0)
  tab.pointer_up()
  point(tab, 100.0, 180.0)
  expect tab.attribute("Buoy A", "transform") == "translate(199 180)"
  tab.click("Undo")
  expect tab.attribute("Buoy A", "transform") == "translate(130 152)"
}

test "a second finger on the water neither moves the buoy nor drops it" {
  tab = open_puzzle(1)
  chart = css("#chart")
  tab.finger_down(chart, 130.0, 208.0)
  tab.finger_down(chart, 300.0, 100.0, finger: 2)
  tab.finger_move(chart, 340.0, 140.0, finger: 2)
  tab.finger_up(finger: 2)
  expect tab.attribute("Buoy B", "transform") == "translate(130 208)"
  tab.finger_move(chart, 100.0, 200.0)
  expect tab.attribute("Buoy B", "transform") == "translate(100 200)"
}

test "a second finger on another buoy doesn't steal the drag" {
  tab = open_puzzle(1)
  chart = css("#chart")
  tab.finger_down(chart, 130.0, 208.0)
  tab.finger_move(chart, 120.0, 204.0)
  tab.finger_down(chart, 130.0, 152.0, finger: 2)
  tab.finger_move(chart, 100.0, 200.0)
  tab.finger_move(chart, 150.0, 150.0, finger: 2)
  expect tab.attribute("Buoy B", "transform") == "translate(100 200)"
  expect tab.attribute("Buoy A", "transform") == "translate(130 152)"
  tab.finger_up(finger: 2)
  tab.finger_move(chart, 110.0, 220.0)
  expect tab.attribute("Buoy B", "transform") == "translate(110 220)"
  tab.finger_up()
  tab.click("Undo")
  expect tab.attribute("Buoy B", "transform") == "translate(130 208)"
}

test "a second finger on a slider doesn't move it, or split the drag" {
  tab = open_puzzle(1)
  chart = css("#chart")
  tab.finger_down(chart, 130.0, 208.0)
  tab.finger_move(chart, 120.0, 204.0)
  touch_spot(tab, middle(tab.bounding_box("Delay of A")), finger: 2)
  tab.finger_move("Delay of A", 140.0, 12.0, finger: 2)
  tab.finger_up(finger: 2)
  tab.finger_move(chart, 110.0, 220.0)
  tab.finger_up()
  expect readings(tab)[0] == "0.00 ms"
  tab.click("Undo")
  expect tab.attribute("Buoy B", "transform") == "translate(130 208)"

  // The same touch does move it once the buoy has been let go.
  touch_spot(tab, middle(tab.bounding_box("Delay of A")), finger: 2)
  tab.finger_move("Delay of A", 140.0, 12.0, finger: 2)
  expect readings(tab)[0] != "0.00 ms"
}

fn drawn_at(spots: [(Int, Int)]) -> List<Text> { spots.map(((x, y)) => "translate({x} {y})") }

test "whatever three fingers do, a buoy follows just the first, and its drag is one step of Undo" {
  set_time_limit(120s)
  var rng = random.new(each(1, 2, 3))
  tab = open_puzzle(1)
  chart = css("#chart")
  var spots: List<(Int, Int)> = [(130, 152), (130, 208)]
  var before_drags = List<List<(Int, Int)>>()
  var down = Set<Int>()
  var holder: Int? = none, held = 0, has_moved = false
  for _ in 0..40 {
    finger = 1 + rng.below(3)
    if down.has(finger) and rng.below(3) == 0 {
      tab.finger_up(finger: finger)
      _ = down.swap_remove(finger)
      if holder == finger { holder = none }
    } else if down.has(finger) {
      // Each buoy keeps to its own half of the sandbank, so that neither covers the other.
      to = (100 + rng.below(60), 130 + 70 * held + rng.below(30))
      tab.finger_move(chart, F64(to.0), F64(to.1), finger: finger)
      if holder == finger {
        if not has_moved { before_drags.push(spots) }
        (spots[held], has_moved) = (to, true)
      }
    } else {
      // It lands on A, on B, on the water or, during a drag, on a slider.
      landing = rng.below(if holder is none { 3 } else { 4 })
      match landing {
        0 | 1 =>
          tab.finger_down(chart, F64(spots[landing].0), F64(spots[landing].1), finger: finger)
        2 => tab.finger_down(chart, 300.0, 100.0, finger: finger)
        else => touch_spot(tab, middle(tab.bounding_box("Volume of B")), finger: finger)
      }

      down.add(finger)
      if holder is none and landing < 2 { (holder, held, has_moved) = (finger, landing, false) }
    }

    expect places(tab) == drawn_at(spots)
    expect readings(tab) == ["0.00 ms", "100%", "0.80 ms", "100%"]
  }

  for finger in down { tab.finger_up(finger: finger) }
  expect not before_drags.is_empty()
  for earlier in reverse before_drags {
    tab.click("Undo")
    expect places(tab) == drawn_at(earlier)
  }

  expect tab.is_disabled("Undo")
}

test "the arrow keys move a buoy, and farther with Shift" {
  tab = open_puzzle(1)
  tab.press_in("Buoy B", "left")
  tab.press_in("Buoy B", "shift+down")
  expect tab.attribute("Buoy B", "transform") == "translate(129 218)"
  tab.press_in("Buoy B", "shift+right")
  tab.press_in("Buoy B", "up")
  expect tab.attribute("Buoy B", "transform") == "translate(139 217)"
}

test "the up arrow doesn't bounce a buoy back down from the sandbank's edge" {
  tab = open_puzzle(1)
  for _ in 0..4 { tab.press_in("Buoy A", "shift+up") }
  for _ in 0..3 { tab.press_in("Buoy A", "up") }
  expect tab.attribute("Buoy A", "transform") == "translate(130 110)"
}

test "a new buoy doesn't stick to the mouse because one was undone in mid-drag" {
  tab = open_puzzle(2)
  tab.click("Moor B")
  point(tab, 185.0, 200.0)
  tab.pointer_down()
  tab.press("ctrl+z")
  tab.point_at(css("h1"), 5.0, 5.0)
  tab.pointer_up()
  tab.click("Moor B")
  point(tab, 100.0, 230.0)
  expect tab.attribute("Buoy B", "transform") == "translate(185 200)"
}

test "the next finger can drag, however the last one's drag ended" {
  set_time_limit(120s)
  (away, back) = each(("Haul in B", "Moor B"), ("Puzzle 1", "Puzzle 2"), ("Hint", "I'll try that"))
  tab = open_puzzle(2)
  chart = css("#chart")
  for is_canceled in [false, true] {
    tab.click("Start over")
    tab.click("Moor B")
    tab.finger_down(chart, 185.0, 200.0)
    tab.finger_move(css("h1"), 5.0, 5.0)
    tab.press_in(away, "enter")
    if is_canceled { tab.cancel_touch() } else { tab.finger_up() }
    tab.press_in(back, "enter")
    tab.finger_down(chart, 140.0, 200.0, finger: 2)
    tab.finger_move(chart, 100.0, 230.0, finger: 2)
    tab.finger_up(finger: 2)
    expect tab.attribute("Buoy A", "transform") == "translate(100 230)"
  }
}

test "no buoy moves once the button is up, whatever interrupted its drag" {
  set_time_limit(120s)
  (away, back) = each(
    ("Haul in B", "Moor B"),
    ("Start over", "Moor B"),
    ("Puzzle 5", "Puzzle 2"),
    ("Puzzle 1", "Puzzle 2"),
    ("Hint", "I'll try that"),
  )
  tab = open_puzzle(2)

  // The button is let go over the chart, and then above it.
  for released_y in [400.0, 5.0] {
    tab.click("Start over")
    tab.click("Moor B")
    point(tab, 185.0, 200.0)
    tab.pointer_down()
    tab.press_in(away, "enter")
    front = css(if away == "Hint" { "dialog" } else { "html" })
    (x, y) = spot_in(tab, front, (100.0, released_y))
    tab.point_at(front, x, y)
    tab.pointer_up()
    tab.press_in(back, "enter")
    place = tab.attribute("Buoy B", "transform")
    point(tab, 100.0, 230.0)
    expect tab.attribute("Buoy B", "transform") == place
  }
}

fn drag(tab: BrowserTab, device: Device, from: (Int, Int), to: (Int, Int)) {
  if device.is_touched {
    tab.finger_down(css("#chart"), F64(from.0), F64(from.1))
    tab.finger_move(css("#chart"), F64(to.0), F64(to.1))
    tab.finger_up()
  } else {
    point(tab, F64(from.0), F64(from.1))
    tab.pointer_down()
    point(tab, F64(to.0), F64(to.1))
    tab.pointer_up()
  }
}

test "a finger on B drags B, though D is within its reach" {
  set_time_limit(120s)
  tab = open_puzzle(8, device: :phone)
  ask_for_solution(tab)
  drag(tab, :phone, (637, 290), (637, 270))
  expect places(tab) == drawn_at([(630, 252), (637, 270), (668, 266), (609, 285)])
}

test "of two close buoys, a drag takes the nearer, or the later if they're as near" {
  set_time_limit(120s)
  device = each(Device.laptop, Device.phone)
  tab = open_puzzle(2, device: device)
  tab.click("Moor B")
  drag(tab, device, (185, 200), (155, 200))
  for (x, expected) in [(145, [(140, 170), (155, 200)]), (150, [(140, 200), (155, 170)])] {
    drag(tab, device, (x, 200), (x, 170))
    expect places(tab) == drawn_at(expected)
    tab.click("Undo")
  }

  drag(tab, device, (155, 200), (140, 200))
  drag(tab, device, (140, 200), (140, 170))
  expect places(tab) == drawn_at([(140, 200), (140, 170)])
}

test "in any huddle, a press takes the nearest buoy within reach, and the keys then move that one" {
  set_time_limit(240s)
  (device, reach) = each((Device.laptop, 17), (Device.phone, 29))
  var rng = random.new(u64.wrap(reach))
  tab = open_puzzle(8, device: device)
  for _ in 0..24 {
    // These grids are coarse, so that there are many ties.
    var spots =
      List.filled_by(1 + rng.below(4), _ => (580 + 10 * rng.below(3), 240 + 10 * rng.below(3)))
    buoys = spots.map(((x, y)) => Buoy { at: Point.nearest(F64(x), F64(y)) })
    store_logbook(tab, moored(8, buoys))
    (x, y) = (565 + 5 * rng.below(11), 225 + 5 * rng.below(11))
    squares = spots.map(spot => (spot.0 - x).pow(2) + (spot.1 - y).pow(2))
    least = squares.min() else panic("there's a buoy")

    // A finger gives the focus only by a tap.
    if device.is_touched { drag(tab, device, (x, y), (x, y)) }
    drag(tab, device, (x, y), (x, y + 40))

    // The browser allows for a finger's width, so one may catch a buoy from a little farther off.
    if least < reach * reach or (device.is_touched and places(tab) != drawn_at(spots)) {
      nearest = squares.find_last_where(it => it == least) else panic("one is the least")
      tab.press("left")
      spots[nearest] = (spots[nearest].0 - 1, spots[nearest].1 + 40)
    }

    expect places(tab) == drawn_at(spots)
  }
}

test "the buoy that lights up under the mouse is the one that a press would take" {
  tab = open_moored(2, [Buoy { at: Point(140, 200) }, Buoy { at: Point(155, 200) }])
  for (x, lit) in [(150.0, "B"), (145.0, "A")] {
    point(tab, x, 200.0)
    expect tab.texts(css("#chart:has(.buoy:hover) .aimed-at")) == [lit]
  }
}

test "a mouse can press Undo while a finger holds a buoy" {
  tab = open_puzzle(1)
  tab.finger_down(css("#chart"), 130.0, 208.0)
  tab.finger_move(css("#chart"), 120.0, 204.0)
  expect tab.attribute("Buoy B", "transform") == "translate(120 204)"
  tab.click("Undo")
  expect tab.attribute("Buoy B", "transform") == "translate(130 208)"
}
