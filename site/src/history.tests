import test_tabs { wait }
import ./playing { open_puzzle, readings }

with test_tabs

test "a run of nudges is one step to undo, and so is starting over" {
  tab = open_puzzle(1)
  for _ in 0..3 { tab.click("Delay of A, more") }
  tab.click("Start over")
  expect readings(tab)[0] == "0.00 ms"
  tab.click("Undo")
  expect readings(tab)[0] == "0.15 ms"
  tab.click("Undo")
  expect readings(tab)[0] == "0.00 ms" and tab.is_disabled("Undo")
  tab.click("Redo")
  expect readings(tab)[0] == "0.15 ms"
}

test "Undo doesn't bring back another puzzle's buoys" {
  tab = open_puzzle(1)
  tab.click("Delay of A, more")
  tab.click("Puzzle 2")
  expect tab.is_disabled("Undo")
}

test "Undo comes back to a winning delay that was nudged after the call" {
  tab = open_puzzle(1)
  tab.type("Delay of B", "41")
  tab.click("Sing the call")
  wait(2300ms)
  tab.press_in("Delay of B", "end")
  tab.click("Undo")
  expect readings(tab)[2] == "2.05 ms"
}

test "buoys that were sung are a step of Undo, whichever control made them" {
  set_time_limit(120s)
  tab = open_puzzle(8)
  for (control, key) in [
    ("Buoy A", "up"),
    ("Delay of A", "right"),
    ("Volume of B", "left"),
    ("Rest of B", "right"),
  ] {
    tab.press_in(control, key)
    sung = (readings(tab), tab.attribute("Buoy A", "transform"))
    tab.press("s")
    tab.press_in(control, key)
    expect (readings(tab), tab.attribute("Buoy A", "transform")) != sung
    tab.press("ctrl+z")
    expect (readings(tab), tab.attribute("Buoy A", "transform")) == sung
  }
}

test "each beat that a rest changes by is its own step of Undo" {
  tab = open_puzzle(8)
  for _ in 0..2 { tab.press_in("Rest of B", "right") }
  expect readings(tab)[5] == "2 beats"
  for expected in ["1 beat", "0 beats"] {
    tab.click("Undo")
    expect readings(tab)[5] == expected
  }

  expect tab.is_disabled("Undo")
}
