import random
import test_tabs { BrowserTab, css, role, wait }
import ./playing {
  SilentSpeaker, ask_for_solution, ask_for_tip, buoys_shown, just, open_logbook, open_puzzle, point,
  readings, says_helped, says_kept, sing, sing_for_prize, starred, tip_words, trial_sets,
}
import ./rules/choir { Buoy }
import ./rules/records { Kept, Logbook }
import ./speaker { Speaker }

with test_tabs, Speaker = SilentSpeaker {}

fn figures(tab: BrowserTab) -> List<Text> {
  tab.texts(css(".figures")).map(it => Text(it.cut(',').0))
}

test "Bring back returns to the kept buoys, as one step of Undo, and they stay kept" {
  set_time_limit(120s)
  tab = open_puzzle(1)
  expect tab.is_disabled("Bring back") and not says_kept(tab)
  tab.type("Delay of B", "30")
  tab.click("Keep")
  expect says_kept(tab) and tab.is_disabled("Bring back")
  tab.type("Delay of B", "60")
  tab.type("Volume of A", "50")
  for _ in 0..2 {
    expect readings(tab) == ["0.00 ms", "50%", "3.00 ms", "100%"] and not says_kept(tab)
    expect figures(tab) == ["Faintest note 35", "Hears 75"]
    tab.click("Bring back")
    expect readings(tab) == ["0.00 ms", "100%", "1.50 ms", "100%"]
    expect figures(tab) == ["Faintest note 66", "Hears 68"] and tab.is_disabled("Bring back")
    tab.click("Undo")
  }
}

test "a kept set has the number of buoys, and each one's place, delay, volume and rest" {
  set_time_limit(120s)
  tab = open_puzzle(8)
  tab.type("Delay of B", "20")
  tab.type("Volume of B", "70")
  tab.type("Rest of B", "2")
  tab.click("Keep")
  tab.click("Haul in B")
  point(tab, 570.0, 215.0)
  tab.pointer_down()
  point(tab, 620.0, 240.0)
  tab.pointer_up()
  expect buoys_shown(tab) == ["translate(620 240) 0.00 ms 100% 0 beats"]

  set: List<Text> = [
    "translate(570 215) 0.00 ms 100% 0 beats",
    "translate(600 285) 1.00 ms 70% 2 beats",
  ]
  tab.click("Bring back")
  expect buoys_shown(tab) == set and figures(tab) == ["Faintest note 31", "Hears 65"]
  for control in ["Moor C", "Moor D", "Bring back"] { tab.click(control) }
  expect buoys_shown(tab) == set
}

test "a kept set outlasts Start over and a reload, in its own puzzle, and can earn a star" {
  set_time_limit(120s)
  tab = open_puzzle(1)
  tab.type("Delay of B", "41")
  tab.click("Keep")
  tab.click("Start over")
  for elsewhere in ["Puzzle 2", "Open sea"] {
    tab.click(elsewhere)
    expect tab.is_disabled("Bring back") and not says_kept(tab)
  }

  // The open sea has its own.
  tab.click("Keep")
  tab.click("Delay of A, more")
  tab.click("Bring back")
  expect readings(tab)[0] == "0.00 ms"

  tab.click("Puzzle 1")
  tab.reload()
  expect readings(tab)[2] == "0.80 ms"
  tab.click("Bring back")
  wait(5s)
  expect figures(tab) == ["Faintest note 91", "Hears 2"] and tab.count(css(".solved")) == 0
  expect sing_for_prize(tab) == "That earns a star!"
}

test "tabs share one kept set, and the last to keep replaces it" {
  set_time_limit(120s)
  (one, other) = (open_puzzle(1), open_puzzle(1))
  one.type("Delay of B", "30")
  one.click("Keep")
  other.type("Delay of B", "60")
  other.click("Keep")
  one.type("Delay of B", "0")
  one.click("Bring back")
  for tab in [one, other] { expect readings(tab)[2] == "3.00 ms" }
}

test "Bring back stops a call, and Keep neither stops one nor is a step of Undo" {
  set_time_limit(120s)
  sung_for = each(500ms, 1700ms)
  tab = open_puzzle(1)
  tab.click("Keep")
  expect tab.is_disabled("Undo")
  tab.type("Delay of B", "41")
  tab.click("Sing the call")
  wait(sung_for)
  tab.click("Bring back")
  expect not tab.is_visible("Stop") and readings(tab)[2] == "0.80 ms"
  wait(5s)
  expect tab.count(css(".solved")) == 0

  tab.click("Undo")
  tab.click("Sing the call")
  wait(sung_for)
  tab.click("Keep")
  expect tab.is_visible("Stop")
  wait(5s)
  expect tab.texts(css(".solved")) == ["1"]
  tab.click("Undo")
  expect readings(tab)[2] == "0.80 ms"
  tab.click("Bring back")
  expect readings(tab)[2] == "2.05 ms"
}

test "a damaged kept set counts as nothing kept, and costs neither the win nor the buoys" {
  set_time_limit(120s)
  tab = open_puzzle(1)
  tab.type("Delay of B", "41")
  _ = sing(tab)
  tab.click("Keep")
  tab.type("Delay of B", "30")
  expect not tab.is_disabled("Bring back")
  saved = tab.stored(:local, "logbook") else panic("it was saved")
  tab.store(:local, "logbook", saved.replace(`"delay":41,"volume":100`, `"delay":41,"volume":101`))
  tab.reload()
  expect tab.is_disabled("Bring back") and tab.texts(css(".solved")) == ["1"]
  expect readings(tab)[2] == "1.50 ms"
}

test "a kept set comes back only if it has buoys, and its puzzle allows them" {
  set_time_limit(120s)
  sets = trial_sets + [(List<Buoy>(), false)]
  (buoys, is_allowed) = sets[each(0..=trial_sets.size)]
  tab = open_logbook(Logbook { kept: just(1, Kept { buoys, is_helped: false }) })
  expect tab.is_disabled("Bring back") == not is_allowed
}

test "given buoys that were kept earn no star after Start over, whatever becomes of their record" {
  set_time_limit(120s)
  (is_a_tip, record) = each((true, "true"), (false, "true"), (false, "0"))
  tab = open_puzzle(1)
  if is_a_tip {
    ask_for_tip(tab)
    tab.click("Do it")
  } else {
    ask_for_solution(tab)
  }

  tab.click("Keep")
  tab.click("Start over")
  saved = tab.stored(:local, "logbook") else panic("it was saved")
  expect saved.contains(`"is_helped":true`)
  tab.store(:local, "logbook", saved.replace(`"is_helped":true`, `"is_helped":` + record))
  tab.reload()
  expect not says_helped(tab)
  tab.click("Bring back")
  expect sing_for_prize(tab) == "A helped win, with no star." and starred(tab) == []
  tab.click("Undo")
  expect readings(tab) == ["0.00 ms", "100%", "0.80 ms", "100%"] and says_helped(tab)
}

test "Bring back withdraws a tip and leaves its help, but the player's own set outlasts that" {
  set_time_limit(120s)
  tab = open_puzzle(1)
  tab.type("Delay of B", "41")
  tab.click("Keep")
  tab.type("Delay of B", "30")
  ask_for_tip(tab)
  expect tab.is_visible("Do it")
  tab.click("Bring back")
  expect tip_words(tab) == [] and sing_for_prize(tab) == "A helped win, with no star."
  tab.click("Start over")
  tab.click("Bring back")
  expect sing_for_prize(tab) == "That earns a star!"
}

test "Keep leaves a tip on offer, and a run of changes as one step of Undo" {
  set_time_limit(120s)
  tab = open_puzzle(1)
  for control in ["Delay of A, more", "Keep", "Delay of A, more"] { tab.click(control) }
  ask_for_tip(tab)
  tab.click("Keep")
  expect tab.is_visible("Do it")
  tab.click("Undo")
  expect readings(tab)[0] == "0.00 ms" and tab.is_disabled("Undo")
}

test "a tab that has missed another's work keeps what it shows, and brings back the latest set" {
  set_time_limit(120s)
  tab = open_puzzle(1)
  tab.type("Delay of B", "60")
  tab.click("Keep")
  tab.type("Delay of B", "70")
  elsewhere = tab.stored(:local, "logbook")
  tab.click("Start over")
  tab.click("Keep")
  tab.type("Delay of B", "30")
  tab.store(:local, "logbook", elsewhere, is_heard: false)
  keeps = each(false, true)
  if keeps { tab.click("Keep") }
  tab.click("Bring back")
  expect readings(tab)[2] == if keeps { "1.50 ms" } else { "3.00 ms" }
  tab.click("Undo")
  expect readings(tab)[2] == "3.50 ms"
}

test "Keep and Bring back go on working when nothing can be saved, and the page says so" {
  set_time_limit(120s)
  tab = open_puzzle(1)
  tab.set_storage_full(true)
  tab.click("Keep")
  expect tab.has_text(role(:alert), "couldn't be saved")
  tab.type("Delay of B", "30")
  tab.click("Bring back")
  expect readings(tab)[2] == "0.80 ms"
}

type Move = tune | solution | keep | bring_back | start_over | other_puzzle | reload

test "whatever two tabs do, each puzzle brings back the buoys last kept in it, and their help" {
  set_time_limit(240s)
  var rng = random.new(each(1, 2))
  tabs = [open_puzzle(1), open_puzzle(1)]
  moves = Move.all[..] + [Move.tune, Move.keep, Move.bring_back, Move.bring_back, Move.start_over]
  var puzzles = [1, 1], returns = 0
  var last_kept = Map<Int, (List<Text>, Bool)>()
  for turn in 0..80 {
    who = rng.below(2)
    (tab, puzzle) = (tabs[who], puzzles[who])
    (before, was_helped) = (buoys_shown(tab), says_helped(tab))
    match moves[rng.below(moves.size)] {
      :tune => tab.type("Volume of A", "{turn}")
      :solution => ask_for_solution(tab)
      :start_over => tab.click("Start over")
      :keep => {
        tab.click("Keep")
        last_kept[puzzle] = (before, was_helped)
        expect buoys_shown(tab) == before and says_helped(tab) == was_helped
      }
      :bring_back => {
        (buoys, had_help) = last_kept.get(puzzle) else continue
        if buoys == before { continue }
        tab.click("Bring back")
        expect buoys_shown(tab) == buoys and says_helped(tab) == (was_helped or had_help)
        tab.click("Undo")
        expect buoys_shown(tab) == before
        tab.click("Redo")
        returns += 1
      }
      :other_puzzle => {
        puzzles[who] = if puzzle == 1 { 2 } else { 1 }
        tab.click("Puzzle {puzzles[who]}")
      }
      :reload => {
        tab.reload()
        tab.click("Puzzle {puzzle}")
      }
    }

    for i, it in tabs {
      shows_it = last_kept.get(puzzles[i]) is some(set) and set.0 == buoys_shown(it)
      expect says_kept(it) == shows_it
      expect it.is_disabled("Bring back") == (shows_it or not last_kept.has(puzzles[i]))
    }
  }

  expect returns > 1
}
