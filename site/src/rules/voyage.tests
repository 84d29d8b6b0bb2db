import test_tabs { css }
import ../playing { open_moored, sing }

test "each puzzle can be solved, and doesn't start out so" {
  puzzle = puzzles[each(0..10)]
  expect puzzle.is_solved_by(puzzle.solution)
  expect not puzzle.is_solved_by(puzzle.starting_choir().buoys)
}

test "the first puzzle's hint works" {
  [a, b] = two_voices.start else panic("there should be two buoys")
  expect two_voices.is_solved_by([a, Buoy { ..b, delay: each(39, 40, 41, 90) }])
}

test "where a hint says to turn the buoys down, that hushes a sleeper who would wake" {
  // These buoys follow the rest of each hint.
  (number, percent) = each((4, 80), (5, 97), (7, 85), (8, 78))
  loud: List<Buoy> = match number {
    4 => [Buoy { at: Point(579, 115) }, Buoy { at: Point(511, 112), delay: 68 }]
    5 => [Buoy { at: Point(169, 143) }]
    7 => [
      Buoy { at: Point(140, 113), volume: 80 },
      Buoy { at: Point(155, 83), delay: 16 },
      Buoy { at: Point(170, 53), delay: 28, volume: 80 },
    ]
    else => say_it_twice.solution.map(buoy => Buoy { ..buoy, volume: 100 })
  }

  puzzle = puzzles[number - 1]
  singers = choir.Choir.of(puzzle.limits, loud) else panic("the buoys break the limits")
  expect puzzle.scene.hearings(singers).map(heard => heard.reaction()) == [:answers, :wakes]
  expect puzzle.hint.contains(" down")
  expect puzzle.is_solved_by(loud.map(it => Buoy { ..it, volume: it.volume * percent / 100 }))
}

test "Otto hears both notes at the start, and refuses them for their order alone" {
  heard = backward.scene.hearings(backward.starting_choir())
  expect heard[0].reaction() == :keeps_waiting(:out_of_order)
}

// An echo is worked out by a mirror image, which would be wrong from behind the cliff's face.
test "no whale or sandbank is inside a cliff" {
  puzzle = puzzles[each(0..10)]
  bank = puzzle.limits.bank
  for (at, radius) in puzzle.scene.whales.map(whale => (whale.at, 0))
      + [(bank.center, Int(bank.radius))] {
    expect puzzle.scene.cliff != :north or at.y - radius > sea.cliff_depth
    expect puzzle.scene.cliff != :east or at.x + radius < sea.width - sea.cliff_depth
  }
}

test "Bram wakes when he hears over half of what Cleo needs" with test_tabs {
  set_time_limit(120s)
  tab = open_moored(8, [
    Buoy { at: Point(630, 252), delay: 59 },
    Buoy { at: Point(637, 290), delay: 53 },
    Buoy { at: Point(668, 266), rests: 2 },
    Buoy { at: Point(609, 285), delay: 54, rests: 2 },
  ])
  expect tab.texts(css(".figures")) == ["Faintest note 81, needs 60", "Hears 35, wakes over 20"]
  expect sing(tab) == "Cleo answers! Bram wakes up." and tab.count(css(".solved")) == 0

  tab.type("Delay of A", "61")
  for buoy in ["A", "B", "C", "D"] { tab.type("Volume of {buoy}", "78") }
  expect tab.texts(css(".figures")) == ["Faintest note 63, needs 60", "Hears 17, wakes over 20"]
  expect sing(tab) == "Cleo answers! Nobody wakes." and tab.texts(css(".solved")) == ["8"]
}

test "Tuck wakes at 24, and sleeps on at 18" with test_tabs {
  set_time_limit(120s)
  tab = open_moored(4, [
    Buoy { at: Point(588, 43), delay: 18 },
    Buoy { at: Point(609, 72), volume: 99 },
  ])
  expect tab.texts(css(".figures"))[1] == "Hears 24, wakes over 21"
  expect sing(tab) == "Juno answers! Tuck wakes up." and tab.count(css(".solved")) == 0

  tab.type("Delay of A", "19")
  expect tab.texts(css(".figures"))[1] == "Hears 18, wakes over 21"
  expect sing(tab) == "Juno answers! Nobody wakes." and tab.texts(css(".solved")) == ["4"]
}

test "Fergus wakes at 22, and sleeps on at 21" with test_tabs {
  set_time_limit(120s)
  tab = open_moored(5, [Buoy { at: Point(169, 143) }])
  expect tab.texts(css(".figures"))[1] == "Hears 22, wakes over 21"
  expect sing(tab) == "Isla answers! Fergus wakes up." and tab.count(css(".solved")) == 0

  tab.type("Volume of A", "97")
  expect tab.texts(css(".figures")) == ["Faintest note 68, needs 64", "Hears 21, wakes over 21"]
  expect sing(tab) == "Isla answers! Nobody wakes." and tab.texts(css(".solved")) == ["5"]
}

test "Nod sleeps on at 30" with test_tabs {
  set_time_limit(120s)
  tab = open_moored(7, [
    Buoy { at: Point(213, 125), delay: 97 },
    Buoy { at: Point(143, 53), delay: 22, volume: 68 },
    Buoy { at: Point(119, 128), volume: 82 },
  ])
  expect tab.texts(css(".figures"))[1] == "Hears 30, wakes over 31"
  expect sing(tab) == "Sol answers! Nobody wakes." and tab.texts(css(".solved")) == ["7"]
}
