// When a puzzle counts as helped, and when a win earns its star.
import test_tabs { css, wait }
import ./playing {
  ask_for_solution, miss_start_over, open_puzzle, open_saved_text, open_solution, readings,
  says_helped, sing_for_prize, starred,
}

with test_tabs

test "a shown solution leaves its own puzzle helped until Start over, though it's undone" {
  set_time_limit(120s)
  tab = open_solution(1)
  expect tab.has_text(css("#helped"), "Start over")
  tab.click("Undo")
  expect says_helped(tab)
  tab.click("Puzzle 2")
  expect not says_helped(tab)
  tab.click("Puzzle 1")
  tab.reload()
  expect says_helped(tab)
  tab.click("Start over")
  tab.reload()
  expect not says_helped(tab)
}

test "going back past Start over brings the help back, and going forward doesn't clear it" {
  set_time_limit(120s)
  tab = open_solution(1)
  tab.click("Start over")
  tab.type("Delay of A", "3")
  tab.click("Undo")
  expect not says_helped(tab)
  tab.click("Undo")
  expect says_helped(tab) and readings(tab)[2] == "2.05 ms"
  tab.click("Redo")
  expect says_helped(tab) and readings(tab)[2] == "0.80 ms"
}

test "another tab's help leaves Undo alone, and its Start over leaves no solution to redo" {
  set_time_limit(120s)
  (one, other) = (open_puzzle(1), open_puzzle(1))
  one.type("Delay of B", "41")
  ask_for_solution(other)
  expect says_helped(one)
  one.click("Undo")
  expect says_helped(one) and not one.is_disabled("Redo")

  // These are the first buoys already, so this changes only the help.
  other.click("Start over")
  expect not says_helped(one) and one.is_disabled("Redo")
}

test "the written hint is free, a shown solution isn't, and a star stays" {
  set_time_limit(120s)
  tab = open_puzzle(1)
  tab.click("Hint")
  tab.click("I'll try that")
  tab.type("Delay of B", "41")
  expect sing_for_prize(tab) == "That earns a star!" and starred(tab) == ["1"]

  ask_for_solution(tab)
  expect sing_for_prize(tab) == "A helped win. Your star stays."
  tab.reload()
  expect starred(tab) == ["1"] and tab.is_visible("Puzzle 1, star earned")

  tab.click("Puzzle 2")
  ask_for_solution(tab)
  expect sing_for_prize(tab) == "A helped win, with no star."
  expect tab.texts(css(".solved")) == ["1", "2"] and starred(tab) == ["1"]
}

test "a solution that's undone before Start over can't be redone for a star" {
  set_time_limit(120s)
  tab = open_solution(3)
  tab.click("Undo")
  tab.click("Start over")
  tab.press("ctrl+shift+z")
  expect sing_for_prize(tab) == "" and starred(tab) == []
}

test "old wins have no stars, and old buoys count as helped" {
  set_time_limit(120s)
  tab = open_saved_text(
    `{"last_opened":1,"solved":[1,2],"buoys":[[1,[`
      + `{"at":{"x":130,"y":152},"delay":0,"volume":100,"rests":0},`
      + `{"at":{"x":130,"y":208},"delay":41,"volume":100,"rests":0}]]]}`
  )
  expect tab.texts(css(".solved")) == ["1", "2"] and starred(tab) == []
  expect readings(tab)[2] == "2.05 ms" and says_helped(tab)
  expect sing_for_prize(tab) == "A helped win, with no star." and starred(tab) == []
  tab.click("Puzzle 2")
  expect not says_helped(tab)
}

test "a shown solution earns no star, though the logbook forgets the help while it's sung" {
  set_time_limit(120s)
  tab = open_solution(1)
  tab.click("Sing the call")
  if each(true, false) {
    tab.store(:local, "logbook", "whale", is_heard: false)
  } else {
    miss_start_over(tab, 1)
  }

  wait(2300ms)
  expect tab.texts(css(".solved")) == ["1"] and starred(tab) == []
}

test "a tab that has missed another's help earns no star" {
  set_time_limit(120s)
  tab = open_puzzle(1)
  tab.type("Delay of B", "41")
  tab.click("Sing the call")
  tab.store(
    :local,
    "logbook",
    tab.stored(:local, "logbook")?.replace("false", "true"),
    is_heard: false,
  )
  wait(2300ms)
  expect tab.texts(css("#prize")) == ["A helped win, with no star."] and starred(tab) == []
}
