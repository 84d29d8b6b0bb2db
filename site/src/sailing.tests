import test_tabs { css, wait }
import ./playing {
  ask_for_solution, buoys_shown, open_logbook, open_puzzle, says_helped, sing, store_logbook,
}
import ./rules/records { Logbook }

with test_tabs

test "the open sea has a new puzzle at each press, and passes over solved ones" {
  tab = open_puzzle(1)
  store_logbook(tab, Logbook { solved: [12] })
  tab.click("Open sea")
  expect tab.is_visible("Open sea 1") and tab.count(css(".whale")) == 3
  tab.click("Open sea")
  tab.reload()
  expect tab.is_visible("Open sea 3")
}

test "Next opens the open sea's next puzzle though it's solved, and Open sea passes over it" {
  set_time_limit(120s)
  tab = open_logbook(Logbook { solved: [12] })
  tab.click("Open sea")
  ask_for_solution(tab)
  _ = sing(tab)
  for (control, number) in [("Next", 2), ("Previous", 1), ("Open sea", 3)] {
    tab.click(control)
    expect tab.is_visible("Open sea {number}")
  }
}

test "Previous drops a call that's spreading, and each puzzle is left with its own buoys and help" {
  set_time_limit(120s)
  tab = open_puzzle(1)
  for _ in 0..2 { tab.click("Open sea") }
  ask_for_solution(tab)
  solution = buoys_shown(tab)
  tab.click("Sing the call")
  wait(700ms)
  expect tab.is_visible("The call spreads out, in slow motion…")
  tab.click("Previous")
  wait(5s)
  expect tab.is_visible("Open sea 1") and tab.count(css(".won, .lost")) == 0
  expect not says_helped(tab) and tab.is_disabled("Undo")

  tab.click("Open sea")
  expect tab.is_visible("Open sea 2") and tab.count(css(".solved")) == 0
  expect buoys_shown(tab) == solution and says_helped(tab) and tab.is_disabled("Undo")
}
