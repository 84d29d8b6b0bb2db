import test_tabs { css }
import ./playing { ask_for_solution, open_puzzle, open_solution, readings, says_helped }

with test_tabs

test "buoys are moored up to the puzzle's limit, and the last can't be hauled in" {
  tab = open_puzzle(2)
  tab.click("Moor B")
  expect tab.count(css(".buoy")) == 2 and not tab.is_visible("Moor C")
  tab.click("Haul in B")
  expect tab.count(css(".buoy")) == 1 and not tab.is_visible("Haul in A")
}

test "a shown solution leaves its own puzzle helped until Start over, though it's undone" {
  set_time_limit(120s)
  tab = open_solution(1)
  expect tab.has_text(css("#helped"), "Start over")
  tab.click("Undo")
  expect says_helped(tab)
  tab.click("Puzzle 2")
  expect not says_helped(tab)
  tab.click("Puzzle 1")
  tab.reload()
  expect says_helped(tab)
  tab.click("Start over")
  tab.reload()
  expect not says_helped(tab)
}

test "going back past Start over brings the help back, and going forward doesn't clear it" {
  set_time_limit(120s)
  tab = open_solution(1)
  tab.click("Start over")
  tab.type("Delay of A", "3")
  tab.click("Undo")
  expect not says_helped(tab)
  tab.click("Undo")
  expect says_helped(tab) and readings(tab)[2] == "2.05 ms"
  tab.click("Redo")
  expect says_helped(tab) and readings(tab)[2] == "0.80 ms"
}

test "another tab's help leaves Undo alone, and its Start over leaves no solution to redo" {
  set_time_limit(120s)
  (one, other) = (open_puzzle(1), open_puzzle(1))
  one.type("Delay of B", "41")
  ask_for_solution(other)
  expect says_helped(one)
  one.click("Undo")
  expect says_helped(one) and not one.is_disabled("Redo")

  // These are the first buoys already, so this changes only the help.
  other.click("Start over")
  expect not says_helped(one) and one.is_disabled("Redo")
}
