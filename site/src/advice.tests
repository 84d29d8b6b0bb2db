import random
import test_tabs { BrowserTab, css, wait }
import ./playing {
  SilentSpeaker, ask_for_solution, ask_for_tip, buoys_shown, open_moored, open_puzzle, readings,
  says_helped, sing, sing_for_prize, starred, tip_words,
}
import ./rules/choir { Buoy }
import ./rules/sea { Point }
import ./speaker { Speaker }

with test_tabs, Speaker = SilentSpeaker {}

test "a tip changes nothing until it's taken, and is then one step of Undo that earns no star" {
  set_time_limit(120s)
  tab = open_puzzle(1)
  ask_for_tip(tab)
  expect tip_words(tab) == [
    "Luna's middle note is too faint. Barnaby wakes at the middle note.",
    "Set A's delay to 1.10 ms.",
    "Then Luna's faintest note is 90 (needs 80) and Barnaby hears 20 (wakes over 20). That solves it.",
  ]
  expect readings(tab)[0] == "0.00 ms" and tab.is_disabled("Undo") and says_helped(tab)
  expect tab.count(css(".mark")) == 0 and tab.is_focused(css("#tip"))

  tab.click("Do it")
  expect tab.texts(css(".figures")) == ["Faintest note 90, needs 80", "Hears 20, wakes over 20"]
  expect tip_words(tab) == [] and tab.is_focused(css("#result"))
  wait(3s)
  expect Speaker.play.calls.size == 0 and tab.count(css(".solved")) == 0

  expect sing_for_prize(tab) == "A helped win, with no star."
  expect tab.texts(css(".solved")) == ["1"] and starred(tab) == []
  tab.click("Undo")
  expect readings(tab)[0] == "0.00 ms" and tab.is_disabled("Undo")
}

test "a tip names a volume or a rest" {
  set_time_limit(120s)
  tab = open_moored(5, [Buoy { at: Point(169, 143) }])
  ask_for_tip(tab)
  expect tip_words(tab)[..2] == ["Fergus wakes at the low note.", "Set A's volume to 97%."]

  tab.click("Puzzle 8")
  ask_for_solution(tab)
  tab.type("Rest of D", "1")
  ask_for_tip(tab)
  expect tip_words(tab)[1] == "Set D's rest to 2 beats."
}

test "buoys that solve the puzzle are only told to sing, which is no help" {
  set_time_limit(120s)
  tab = open_puzzle(1)
  tab.type("Delay of B", "41")
  ask_for_tip(tab)
  expect tip_words(tab) == ["Your buoys already solve it. Sing the call!"]
  expect not tab.is_visible("Do it") and not says_helped(tab)
  expect sing_for_prize(tab) == "That earns a star!"
}

fn changed_between(before: [Text], after: [Text]) -> List<Int> {
  [0, 1, 2, 3].filter(i => before.get(i) != after.get(i))
}

test "a tip that moves a buoy marks the place, and leaves the others as they are" {
  set_time_limit(120s)
  tab = open_moored(7, [
    Buoy { at: Point(177, 55), delay: 40, volume: 89 },
    Buoy { at: Point(87, 148) },
    Buoy { at: Point(87, 114), volume: 72 },
  ])
  expect tab.texts(css(".figures")) == ["Faintest note 94, needs 95", "Hears 40, wakes over 31"]
  before = buoys_shown(tab)
  ask_for_tip(tab)
  expect tip_words(tab)[0].starts_with("Sol's low note is too faint. Nod wakes at the ")
  (proposal, mark) = (tip_words(tab)[1], tab.attribute(css(".mark .place"), "transform"))
  tab.click("Do it")
  expect tab.texts(css(".verdict")) == ["will answer", "will sleep on"]

  [moved] = changed_between(before, buoys_shown(tab)) else panic("just one buoy should change")
  (name, settings) = (choir.letter(moved), readings(tab)[2 * moved..])
  expect proposal
    == "Move {name} to the mark, and set its delay to {settings[0]} and volume to {settings[1]}."
  expect tab.attribute("Buoy {name}", "transform") == mark and tab.count(css(".mark")) == 0
}

fn numbers_in(text: Str) -> List<Int> {
  text
    .replace("(", "")
    .replace(")", "")
    .replace(",", "")
    .replace(".", "")
    .words()
    .list()
    .filter_map(word => word.to_int())
}

test "six presses solve the late puzzles, and each does just what its tip promised" {
  set_time_limit(120s)
  tab = open_puzzle(1)
  tab.click(each("Puzzle 8", "Puzzle 9", "Puzzle 10", "Open sea"))
  if each(false, true) and tab.is_visible("Haul in B") { tab.click("Haul in B") }
  var steps: List<List<Text>> = [buoys_shown(tab)]
  ask_for_tip(tab)
  for _ in 0..6 {
    promise = tip_words(tab).last() else break
    tab.click("Do it")
    expect numbers_in(promise) == tab.texts(css(".figures")).flat_map(numbers_in)
    is_solved = tab.is_visible("That should do it. Sing the call!")
    expect promise.ends_with(
      if is_solved { "That solves it." } else { "a step toward a solution." }
    )
    expect tip_words(tab).is_empty() == is_solved
    expect changed_between(steps[steps.size - 1], buoys_shown(tab)).size == 1
    steps.push(buoys_shown(tab))
  }

  expect tab.is_visible("That should do it. Sing the call!")
  for before in reverse steps[..steps.size - 1] {
    tab.click("Undo")
    expect buoys_shown(tab) == before
  }
}

test "a tip that's declined or withdrawn stays away, and the same buoys get it again" {
  set_time_limit(120s)
  tab = open_puzzle(2)
  ask_for_tip(tab)
  words = tip_words(tab)
  expect words[1].starts_with("Moor B at the mark") and tab.count(css(".mark")) == 1
  (away, back) = each(
    ("No thanks", "Puzzle 2"),
    ("Delay of A, more", "Undo"),
    ("Puzzle 1", "Puzzle 2"),
    ("Start over", "Undo"),
  )
  for control in [away, back] {
    tab.click(control)
    expect tip_words(tab) == [] and tab.count(css(".mark")) == 0
  }

  expect says_helped(tab)
  ask_for_tip(tab)
  expect tip_words(tab) == words
}

test "a tip that another tab has overtaken can't be taken, even by a tab that wasn't told" {
  set_time_limit(120s)
  tab = open_puzzle(1)
  tab.type("Volume of B", "99")
  elsewhere = tab.stored(:local, "logbook")
  tab.click("Undo")
  ask_for_tip(tab)
  tab.store(:local, "logbook", elsewhere, is_heard: false)
  tab.click("Do it")
  expect readings(tab) == ["0.00 ms", "100%", "0.80 ms", "99%"] and tip_words(tab) == []
}

test "a tip in one tab costs the star in every tab, until Start over" {
  set_time_limit(120s)
  (one, other) = (open_puzzle(1), open_puzzle(1))
  ask_for_tip(one)
  other.type("Delay of B", "41")
  expect tip_words(one) == []
  for tab in [one, other] { expect sing_for_prize(tab) == "A helped win, with no star." }
  one.reload()
  expect sing_for_prize(one) == "A helped win, with no star."

  one.click("Start over")
  one.click("Undo")
  expect sing_for_prize(one) == "A helped win, with no star." and starred(other) == []
  one.click("Start over")
  one.type("Delay of B", "41")
  expect sing_for_prize(one) == "That earns a star!" and starred(other) == ["1"]
}

test "the longest tip and the chart are both in view, in each layout" {
  set_time_limit(120s)
  (width, height) = each((320, 568), (568, 320), (844, 340), (932, 430), (900, 561), (1366, 700))
  tab = open_puzzle(10)
  tab.resize(width, height)
  ask_for_tip(tab)
  for is_last in [false, true] {
    (chart, card) = (tab.bounding_box(css("#chart")), tab.bounding_box(css("#tip")))
    for box in [chart, card] {
      expect box.y > -1.0 and box.y + box.height < F64(height) + 1.0
    }

    expect not chart.overlaps(card) and not tab.overflows_horizontally(css("html"))
    if not is_last { tab.click("Do it") }
  }
}

type Move = tip | taken_tip | solution | own_solution | undo | redo | start_over | reload | damage

fn make(move: Move, tab: BrowserTab) {
  match move {
    :tip => ask_for_tip(tab)
    :taken_tip => {
      if not tab.is_visible("Do it") { ask_for_tip(tab) }
      if tab.is_visible("Do it") { tab.click("Do it") }
    }
    :solution => ask_for_solution(tab)
    :own_solution => tab.type("Delay of B", "40")
    :undo => tab.press("ctrl+z")
    :redo => tab.press("ctrl+shift+z")
    :start_over => tab.click("Start over")
    :reload => tab.reload()
    :damage => {
      logbook = tab.stored(:local, "logbook") else return
      tab.store(:local, "logbook", logbook.replace("[1,true]", "[1,0]").replace("[1,false]", "[1]"))
    }
  }
}

test "whatever two tabs do, buoys that were given are helped, and only Start over clears that" {
  set_time_limit(240s)
  var rng = random.new(each(1, 2, 3))
  tabs = [open_puzzle(1), open_puzzle(1)]
  moves = Move.all[..] + [Move.undo, Move.undo, Move.redo, Move.start_over, Move.start_over]
  var was_helped = false
  for _ in 0..30 {
    (move, tab) = (moves[rng.below(moves.size)], tabs[rng.below(3) / 2])
    make(move, tab)

    // The player sets no delay but B's, and that only to 2 ms. Neither a tip nor the solution does.
    settings = readings(tab)
    is_given = settings[0] != "0.00 ms" or settings[2] is not "0.80 ms" | "2.00 ms"
    is_helped = says_helped(tab)
    for it in tabs {
      expect says_helped(it) == is_helped and readings(it) == settings
      if is_given or it.is_visible("Do it") { expect is_helped }
    }

    if move == :start_over { expect not is_helped } else if was_helped { expect is_helped }
    if move is :own_solution | :reload { expect is_helped == was_helped }
    if is_given and move is :undo | :redo | :reload | :damage {
      _ = sing(tab)
      expect starred(tab) == []
    }

    was_helped = is_helped
  }
}
