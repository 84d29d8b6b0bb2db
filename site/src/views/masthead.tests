import test_tabs { BrowserTab, css, wait }
import ../playing {
  ask_for_solution, buoys_shown, just, middle, miss_start_over, moored, open_logbook, open_puzzle,
  open_saved_text, open_solution, point, press_spot, readings, says_helped, sing_for_prize,
  stands_at, starred, store_logbook,
}
import ../rules/choir { letter }
import ../rules/open_sea
import ../rules/records { Logbook }

with test_tabs

test "the written hint is free, a shown solution isn't, and a star stays" {
  set_time_limit(120s)
  tab = open_puzzle(1)
  tab.click("Hint")
  tab.click("I'll try that")
  tab.type("Delay of B", "41")
  expect sing_for_prize(tab) == "That earns a star!" and starred(tab) == ["1"]

  ask_for_solution(tab)
  expect sing_for_prize(tab) == "A helped win. Your star stays."
  tab.reload()
  expect starred(tab) == ["1"] and tab.is_visible("Puzzle 1, star earned")

  tab.click("Puzzle 2")
  ask_for_solution(tab)
  expect sing_for_prize(tab) == "A helped win, with no star."
  expect tab.texts(css(".solved")) == ["1", "2"] and starred(tab) == ["1"]
}

test "a solution that's undone before Start over can't be redone for a star" {
  set_time_limit(120s)
  tab = open_solution(3)
  tab.click("Undo")
  tab.click("Start over")
  tab.press("ctrl+shift+z")
  expect sing_for_prize(tab) == "" and starred(tab) == []
}

test "old wins have no stars, and old buoys count as helped" {
  set_time_limit(120s)
  tab = open_saved_text(
    `{"last_opened":1,"solved":[1,2],"buoys":[[1,[`
      + `{"at":{"x":130,"y":152},"delay":0,"volume":100,"rests":0},`
      + `{"at":{"x":130,"y":208},"delay":41,"volume":100,"rests":0}]]]}`
  )
  expect tab.texts(css(".solved")) == ["1", "2"] and starred(tab) == []
  expect readings(tab)[2] == "2.05 ms" and says_helped(tab)
  expect sing_for_prize(tab) == "A helped win, with no star." and starred(tab) == []
  tab.click("Puzzle 2")
  expect not says_helped(tab)
}

test "Open sea has a star only while the puzzle that earned it is open" {
  set_time_limit(120s)
  book = moored(11, open_sea.numbered(1).solution)
  tab = open_logbook(Logbook { ..book, helped: just(11, false) })
  expect sing_for_prize(tab) == "That earns a star!" and starred(tab) == ["Open sea"]
  tab.click("Open sea, star earned")
  expect tab.is_visible("Open sea 2") and starred(tab) == []
}

test "a shown solution earns no star, though the logbook forgets the help while it's sung" {
  set_time_limit(120s)
  tab = open_solution(1)
  tab.click("Sing the call")
  if each(true, false) {
    tab.store(:local, "logbook", "whale", is_heard: false)
  } else {
    miss_start_over(tab, 1)
  }

  wait(2300ms)
  expect tab.texts(css(".solved")) == ["1"] and starred(tab) == []
}

test "a tab that has missed another's help earns no star" {
  set_time_limit(120s)
  tab = open_puzzle(1)
  tab.type("Delay of B", "41")
  tab.click("Sing the call")
  tab.store(
    :local,
    "logbook",
    tab.stored(:local, "logbook")?.replace("false", "true"),
    is_heard: false,
  )
  wait(2300ms)
  expect tab.texts(css("#prize")) == ["A helped win, with no star."] and starred(tab) == []
}

test "Previous leads back to a helped win in the open sea, which can still earn its star" {
  set_time_limit(240s)
  tab = open_puzzle(1)
  tab.click("Open sea")
  expect tab.is_visible("Open sea 1") and tab.is_disabled("Previous")
  tab.click("Keep")
  ask_for_solution(tab)
  solution = buoys_shown(tab)
  expect sing_for_prize(tab) == "A helped win, with no star."
  tab.click("Puzzle 1")
  expect not tab.is_visible("Previous")
  for (control, number) in [("Open sea", 2), ("Open sea", 3), ("Previous", 2), ("Previous", 1)] {
    tab.click(control)
    expect tab.is_visible("Open sea {number}") and says_helped(tab) == (number == 1)
  }

  tab.reload()
  expect tab.is_visible("Open sea 1") and tab.texts(css(".solved")) == ["Open sea"]
  expect buoys_shown(tab) == solution and says_helped(tab)
  tab.click("Bring back")
  expect buoys_shown(tab) == ["translate(610 130) 0.00 ms 100%"]

  tab.click("Start over")
  tab.click("Moor B")
  for index, buoy in open_sea.numbered(1).solution {
    name = letter(index)
    tab.hover("Buoy {name}")
    tab.pointer_down()
    point(tab, F64(buoy.at.x), F64(buoy.at.y))
    tab.pointer_up()
    tab.type("Delay of {name}", "{buoy.delay}")
    tab.type("Volume of {name}", "{buoy.volume}")
  }

  expect buoys_shown(tab) == solution and sing_for_prize(tab) == "That earns a star!"
}

fn title(tab: BrowserTab) -> Text { tab.texts(css(".brief h2"))[0] }

test "whichever puzzles of the open sea are solved, each can be opened again with its own star" {
  set_time_limit(240s)
  tab = open_puzzle(1)

  // These are all the ways to have solved some of the first three. The even ones have stars.
  for ways in 1..8 {
    solved = [1, 2, 3].filter(number => ways / 2.pow(number - 1) % 2 == 1)
    wins = solved.map(number => number + 10)
    store_logbook(tab, Logbook { solved: wins, starred: wins.filter(it => it % 2 == 0) })
    tab.reload()
    while title(tab) != "Open sea 4" { tab.click(css(".open-sea")) }
    for number in reverse 1..=3 {
      tab.click("Previous")
      expect title(tab) == "Open sea {number}" and tab.is_disabled("Previous") == (number == 1)
      expect (tab.count(css(".solved")) == 1) == solved.has(number)
      expect (starred(tab) == ["Open sea"]) == (solved.has(number) and number == 2)
    }
  }
}

test "Previous is only in the open sea, fits a window 320 wide, and stays under the finger" {
  set_time_limit(120s)
  tab = open_puzzle(10, device: :small_phone)
  expect not tab.is_visible("Previous")
  tab.click("Open sea")
  place = tab.bounding_box("Previous")
  store_logbook(tab, Logbook { last_opened: 1010 })
  tab.visit("/")
  for number in [1000, 999] {
    expect title(tab) == "Open sea {number}" and stands_at(tab, "Previous", place)
    for neighbor in [css(".brief h2"), "Hint"] {
      expect not place.overlaps(tab.bounding_box(neighbor))
    }

    expect not tab.overflows_horizontally(css("html"))
      and not tab.overflows_horizontally(css(".brief"))
    press_spot(tab, :small_phone, middle(place))
  }
}
