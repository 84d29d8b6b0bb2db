import test_tabs { BrowserTab, css }
import ../playing {
  ask_for_solution, buoys_shown, middle, open_puzzle, point, press_spot, says_helped,
  sing_for_prize, stands_at, starred, store_logbook,
}
import ../rules/choir { letter }
import ../rules/open_sea
import ../rules/records { Logbook }

with test_tabs

test "Previous leads back to a helped win in the open sea, which can still earn its star" {
  set_time_limit(240s)
  tab = open_puzzle(1)
  tab.click("Open sea")
  expect tab.is_visible("Open sea 1") and tab.is_disabled("Previous")
  tab.click("Keep")
  ask_for_solution(tab)
  solution = buoys_shown(tab)
  expect sing_for_prize(tab) == "A helped win, with no star."
  tab.click("Puzzle 1")
  expect not tab.is_visible("Previous")
  for (control, number) in [("Open sea", 2), ("Open sea", 3), ("Previous", 2), ("Previous", 1)] {
    tab.click(control)
    expect tab.is_visible("Open sea {number}") and says_helped(tab) == (number == 1)
  }

  tab.reload()
  expect tab.is_visible("Open sea 1") and tab.texts(css(".solved")) == ["Open sea"]
  expect buoys_shown(tab) == solution and says_helped(tab)
  tab.click("Bring back")
  expect buoys_shown(tab) == ["translate(610 130) 0.00 ms 100%"]

  tab.click("Start over")
  tab.click("Moor B")
  for index, buoy in open_sea.numbered(1).solution {
    name = letter(index)
    tab.hover("Buoy {name}")
    tab.pointer_down()
    point(tab, F64(buoy.at.x), F64(buoy.at.y))
    tab.pointer_up()
    tab.type("Delay of {name}", "{buoy.delay}")
    tab.type("Volume of {name}", "{buoy.volume}")
  }

  expect buoys_shown(tab) == solution and sing_for_prize(tab) == "That earns a star!"
}

fn title(tab: BrowserTab) -> Text { tab.texts(css(".brief h2"))[0] }

test "whichever puzzles of the open sea are solved, each can be opened again with its own star" {
  set_time_limit(240s)
  tab = open_puzzle(1)

  // These are all the ways to have solved some of the first three. The even ones have stars.
  for ways in 1..8 {
    solved = [1, 2, 3].filter(number => ways / 2.pow(number - 1) % 2 == 1)
    wins = solved.map(number => number + 10)
    store_logbook(tab, Logbook { solved: wins, starred: wins.filter(it => it % 2 == 0) })
    tab.reload()
    while title(tab) != "Open sea 4" { tab.click(css(".open-sea")) }
    for number in reverse 1..=3 {
      tab.click("Previous")
      expect title(tab) == "Open sea {number}" and tab.is_disabled("Previous") == (number == 1)
      expect (tab.count(css(".solved")) == 1) == solved.has(number)
      expect (starred(tab) == ["Open sea"]) == (solved.has(number) and number == 2)
    }
  }
}

test "Previous is only in the open sea, fits a window 320 wide, and stays under the finger" {
  set_time_limit(120s)
  tab = open_puzzle(10, device: :small_phone)
  expect not tab.is_visible("Previous")
  tab.click("Open sea")
  place = tab.bounding_box("Previous")
  store_logbook(tab, Logbook { last_opened: 1010 })
  tab.visit("/")
  for number in [1000, 999] {
    expect title(tab) == "Open sea {number}" and stands_at(tab, "Previous", place)
    for neighbor in [css(".brief h2"), "Hint"] {
      expect not place.overlaps(tab.bounding_box(neighbor))
    }

    expect not tab.overflows_horizontally(css("html"))
      and not tab.overflows_horizontally(css(".brief"))
    press_spot(tab, :small_phone, middle(place))
  }
}
