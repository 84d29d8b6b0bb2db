import random
import test_tabs { css, role, wait }
import ./playing {
  moored, open_logbook, open_moored, open_puzzle, open_saved_text, open_solution, readings,
  says_helped, sing, store_logbook, trial_sets,
}
import ./rules/sea { Point }

with test_tabs

test "each puzzle keeps its own buoys, even after a reload" {
  tab = open_puzzle(1)
  tab.type("Delay of B", "33")
  tab.click("Puzzle 2")
  tab.type("Volume of A", "70")
  tab.reload()
  expect readings(tab) == ["0.00 ms", "70%"]
  tab.click("Puzzle 1")
  expect readings(tab) == ["0.00 ms", "100%", "1.65 ms", "100%"]
}

test "a puzzle is marked as solved only once the right call has been sung" {
  set_time_limit(120s)
  tab = open_puzzle(1)
  for delay in ["35", "41"] {
    tab.type("Delay of B", delay)
    expect tab.count(css(".solved")) == 0
    tab.click("Sing the call")
    wait(2300ms)
  }

  tab.reload()
  expect tab.texts(css(".solved")) == ["1"]
}

test "a saved win stays, though its buoys would now wake a sleeper" {
  tab = open_logbook(Logbook { ..moored(5, [Buoy { at: Point(169, 143) }]), solved: [5] })
  expect tab.texts(css(".solved")) == ["5"]
  expect tab.attribute("Buoy A", "transform") == "translate(169 143)"
  expect tab.texts(css(".verdict")) == ["will answer", "will wake"]
  expect sing(tab) == "Isla answers! Fergus wakes up." and tab.texts(css(".solved")) == ["5"]
}

test "a logbook that makes no sense is ignored" {
  wrong_shape = `{"buoys":{"1":[{"at":{"x":590,"y":110},"delay":0,"volume":9,"rests":0}]}}`
  tab = open_saved_text(each(wrong_shape, `{"last_opened":-4}`, "whale"))
  expect readings(tab) == ["0.00 ms", "100%", "0.80 ms", "100%"]
}

test "a delay that's over the most costs only its own puzzle's buoys, even after the next save" {
  set_time_limit(120s)
  tab = open_saved_text(
    `{"last_opened":1,"solved":[1,2,3],"buoys":[`
      + `[1,[{"at":{"x":130,"y":180},"delay":0,"volume":9,"rests":0}]],`
      + `[2,[{"at":{"x":140,"y":200},"delay":161,"volume":100,"rests":0}]]]}`
  )
  if each(false, true) {
    tab.click("Puzzle 4")
    tab.reload()
    expect tab.texts(css("[aria-current]")) == ["4"]
    tab.click("Puzzle 1")
  }

  expect tab.texts(css(".solved")) == ["1", "2", "3"]
  expect readings(tab) == ["0.00 ms", "9%"]
  tab.click("Puzzle 2")
  expect readings(tab) == ["0.00 ms", "100%"]
  expect tab.attribute("Buoy A", "transform") == "translate(140 200)"
}

test "an unreadable win is dropped alone, and puzzle 1 opens in place of an unreadable one" {
  tab = open_saved_text(`{"last_opened":"x","solved":[1,"two",3],"buoys":[]}`)
  expect tab.texts(css("[aria-current]")) == ["1"] and tab.texts(css(".solved")) == ["1", "3"]

  tab.store(:local, "logbook", "whale")
  tab.reload()
  expect tab.texts(css("[aria-current]")) == ["1"] and tab.count(css(".solved")) == 0
}

test "saved buoys come back only if the puzzle allows them" {
  set_time_limit(120s)
  (buoys, is_allowed) = trial_sets[each(0..trial_sets.size)]
  tab = open_moored(1, buoys)
  expect readings(tab)[1] == if is_allowed { "9%" } else { "100%" }
}

test "the game goes on when nothing can be saved" {
  tab = open_puzzle(1)
  tab.set_storage_full(true)
  tab.click("Puzzle 2")
  tab.type("Volume of A", "70")
  expect readings(tab) == ["0.00 ms", "70%"]
  expect tab.has_text(role(:alert), "couldn't be saved")
  tab.type("Delay of A", "20")
  tab.click("Moor B")
  tab.click("Undo")
  tab.click("Puzzle 1")
  tab.click("Puzzle 2")
  expect readings(tab) == ["1.00 ms", "70%"]
}

test "two tabs that sing at the same time both keep their buoys and their wins" {
  set_time_limit(120s)
  (one, other) = (open_solution(1), open_solution(3))
  one.click("Sing the call")
  other.click("Sing the call")
  wait(2300ms)
  other.close()
  one.reload()
  expect one.texts(css(".solved")) == ["1", "3"]
  expect readings(one) == ["0.00 ms", "100%", "1.60 ms", "98%"]
  one.click("Puzzle 1")
  expect readings(one) == ["0.00 ms", "100%", "2.05 ms", "100%"]
}

test "a tab that has missed another's win doesn't erase it" {
  tab = open_solution(1)
  tab.click("Sing the call")
  store_logbook(tab, Logbook { solved: [4] }, is_heard: false)
  wait(2300ms)
  tab.reload()
  expect tab.texts(css(".solved")) == ["1", "4"]
}

test "a nudge or an Undo doesn't erase what another tab did in the same puzzle" {
  set_time_limit(120s)
  one = open_puzzle(1)
  one.click("Volume of A, less")
  other = open_puzzle(1)
  other.type("Delay of B", "41")
  if each(true, false) { one.click("Volume of A, less") } else { one.press("ctrl+z") }
  other.reload()
  expect readings(other)[2] == "2.05 ms"
}

// `undoable` is the volumes from before each of this tab's changes that it may still take back.
data Player { puzzle: Int = 1, undoable: List<List<Int>> = [] }

test "tabs that take turns at random share one set of buoys, and undo only their own changes" {
  set_time_limit(120s)
  var rng = random.new(each(1, 2))
  tabs = [open_puzzle(1), open_puzzle(1)]
  var players = [Player {}, Player {}]
  var volumes: Map<Int, List<Int>> = Map.of([1, 3], puzzle => (puzzle, [100, 100]))
  for turn in 0..40 {
    who = rng.below(2)
    (tab, puzzle) = (tabs[who], players[who].puzzle)
    before = copy volumes[puzzle]
    match rng.below(6) {
      0 => {
        players[who] = Player { puzzle: if puzzle == 1 { 3 } else { 1 } }
        tab.click("Puzzle {players[who].puzzle}")
      }
      1 | 2 => {
        tab.press("ctrl+z")
        volumes[puzzle] = players[who].undoable.pop() else before
      }
      else => {
        // The buoys alternate, so that each change is a step of its own.
        buoy = players[who].undoable.size % 2
        tab.type("Volume of {choir.letter(buoy)}", "{turn}")
        volumes[puzzle][buoy] = turn
        players[who].undoable.push(before)
      }
    }

    if volumes[puzzle] != before and players[1 - who].puzzle == puzzle {
      players[1 - who].undoable.clear()
    }

    for i, player in players {
      shown = readings(tabs[i]).filter(it => it.ends_with("%"))
      expect shown == volumes[player.puzzle].map(volume => "{volume}%")
      expect tabs[i].is_disabled("Undo") == player.undoable.is_empty()
    }
  }
}

test "a tab that has missed another's buoys starts from them, whatever it does next" {
  set_time_limit(120s)
  tab = open_puzzle(10)
  tab.type("Volume of A", "9")
  elsewhere = tab.stored(:local, "logbook")
  tab.click("Start over")
  tab.type("Delay of B", "5")
  tab.press("ctrl+z")
  tab.store(:local, "logbook", elsewhere, is_heard: false)
  tab.click(each("Delay of A, more", "Moor C", "Haul in B", "Undo", "Redo"))
  tab.reload()
  expect readings(tab)[1] == "9%"
}

test "a call isn't judged by buoys that another tab changed while it was sung" {
  set_time_limit(120s)
  (one, other) = (open_puzzle(1), open_puzzle(1))
  one.click("Sing the call")
  wait(1700ms)
  other.type("Delay of B", "41")
  wait(1s)
  expect one.is_visible("That should do it. Sing the call!") and one.count(css(".solved")) == 0
}

test "a saved buoy whose settings are missing gets their defaults, and isn't helped for that" {
  tab = open_saved_text(
    `{"buoys":[[1,[{"at":{"x":130,"y":152},"delay":0,"volume":70,"rests":0},`
      + `{"at":{"x":130,"y":208}}]]],"helped":[[1,false]]}`
  )
  expect readings(tab) == ["0.00 ms", "70%", "0.00 ms", "100%"] and not says_helped(tab)
}
