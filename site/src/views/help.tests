import test_tabs { css, wait }
import ../playing { open_puzzle, readings }

with test_tabs

test "the help opens and closes" {
  tab = open_puzzle(1)
  tab.click("How to play")
  expect tab.is_visible("Go to the next whale")
  expect tab.has_text(css("dialog"), "Help me from here") and tab.has_text(css("dialog"), "star")
  expect tab.has_text(css("dialog"), "Press Keep") and tab.has_text(css("dialog"), "Bring back")
  tab.click("Dive in")
  expect not tab.is_visible("Go to the next whale")
}

test "a hint leaves the buoys alone, and a solution can be undone" {
  tab = open_puzzle(1)
  tab.click("Hint")
  tab.click("I'll try that")
  expect tab.is_disabled("Undo")
  tab.click("Hint")
  tab.click("Show me a solution")
  expect readings(tab)[2] == "2.05 ms"
  tab.click("Undo")
  expect readings(tab)[2] == "0.80 ms"
}

test "the whole voyage can be played, and leads to the open sea" {
  set_time_limit(120s)
  tab = open_puzzle(1)
  for _ in 1..=11 {
    tab.click("Hint")
    tab.click("Show me a solution")
    tab.click("Sing the call")
    wait(4s)
    tab.click("Next")
  }

  expect tab.count(css(".solved")) == 10 and tab.is_visible("Open sea 2")
}
