import test_tabs { css, wait }
import ./playing {
  ask_for_solution, buoys_shown, open_logbook, open_puzzle, open_solution, readings, says_helped,
  sing,
}

with test_tabs

test "each slider and its buttons set their own buoy" {
  tab = open_puzzle(1)
  expect readings(tab) == ["0.00 ms", "100%", "0.80 ms", "100%"]
  expect tab.is_disabled("Delay of A, less") and tab.is_disabled("Volume of A, more")
  tab.type("Delay of B", "40")
  tab.click("Delay of B, more")
  tab.type("Volume of A", "50")
  tab.click("Volume of A, less")
  expect readings(tab) == ["0.00 ms", "49%", "2.05 ms", "100%"]
}

test "buoys are moored up to the puzzle's limit, and the last can't be hauled in" {
  tab = open_puzzle(2)
  tab.click("Moor B")
  expect tab.count(css(".buoy")) == 2 and not tab.is_visible("Moor C")
  tab.click("Haul in B")
  expect tab.count(css(".buoy")) == 1 and not tab.is_visible("Haul in A")
}

test "the open sea has a new puzzle at each press, and passes over solved ones" {
  tab = open_puzzle(1)
  tab.store(:local, "logbook", `{"solved":[12]}`)
  tab.click("Open sea")
  expect tab.is_visible("Open sea 1") and tab.count(css(".whale")) == 3
  tab.click("Open sea")
  tab.reload()
  expect tab.is_visible("Open sea 3")
}

test "a shown solution leaves its own puzzle helped until Start over, though it's undone" {
  set_time_limit(120s)
  tab = open_solution(1)
  expect tab.has_text(css("#helped"), "Start over")
  tab.click("Undo")
  expect says_helped(tab)
  tab.click("Puzzle 2")
  expect not says_helped(tab)
  tab.click("Puzzle 1")
  tab.reload()
  expect says_helped(tab)
  tab.click("Start over")
  tab.reload()
  expect not says_helped(tab)
}

test "going back past Start over brings the help back, and going forward doesn't clear it" {
  set_time_limit(120s)
  tab = open_solution(1)
  tab.click("Start over")
  tab.type("Delay of A", "3")
  tab.click("Undo")
  expect not says_helped(tab)
  tab.click("Undo")
  expect says_helped(tab) and readings(tab)[2] == "2.05 ms"
  tab.click("Redo")
  expect says_helped(tab) and readings(tab)[2] == "0.80 ms"
}

test "another tab's help leaves Undo alone, and its Start over leaves no solution to redo" {
  set_time_limit(120s)
  (one, other) = (open_puzzle(1), open_puzzle(1))
  one.type("Delay of B", "41")
  ask_for_solution(other)
  expect says_helped(one)
  one.click("Undo")
  expect says_helped(one) and not one.is_disabled("Redo")

  // These are the first buoys already, so this changes only the help.
  other.click("Start over")
  expect not says_helped(one) and one.is_disabled("Redo")
}

test "Next opens the open sea's next puzzle though it's solved, and Open sea passes over it" {
  set_time_limit(120s)
  tab = open_logbook(`{"solved":[12]}`)
  tab.click("Open sea")
  ask_for_solution(tab)
  _ = sing(tab)
  for (control, number) in [("Next", 2), ("Previous", 1), ("Open sea", 3)] {
    tab.click(control)
    expect tab.is_visible("Open sea {number}")
  }
}

test "Previous drops a call that's spreading, and each puzzle is left with its own buoys and help" {
  set_time_limit(120s)
  tab = open_puzzle(1)
  tab.set_frame_rate(2)
  for _ in 0..2 { tab.click("Open sea") }
  ask_for_solution(tab)
  solution = buoys_shown(tab)
  tab.click("Sing the call")
  wait(700ms)
  expect tab.is_visible("The call spreads out, in slow motion…")
  tab.click("Previous")
  wait(5s)
  expect tab.is_visible("Open sea 1") and tab.count(css(".won, .lost")) == 0
  expect not says_helped(tab) and tab.is_disabled("Undo")

  tab.click("Open sea")
  expect tab.is_visible("Open sea 2") and tab.count(css(".solved")) == 0
  expect buoys_shown(tab) == solution and says_helped(tab) and tab.is_disabled("Undo")
}
