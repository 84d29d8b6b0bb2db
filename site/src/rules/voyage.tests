test "each puzzle can be solved, and doesn't start out so" {
  puzzle = puzzles[each(0..10)]
  expect puzzle.is_solved_by(puzzle.solution)
  expect not puzzle.is_solved_by(puzzle.starting_choir().buoys)
}

test "the first puzzle's hint works" {
  [a, b] = two_voices.start else panic("there should be two buoys")
  expect two_voices.is_solved_by([a, Buoy { ..b, delay: each(39, 40, 41, 90) }])
}

test "where a hint says to turn the buoys down, that hushes a sleeper who would wake" {
  // These buoys follow the rest of each hint.
  (number, percent) = each((4, 80), (5, 97), (7, 85), (8, 78))
  loud: List<Buoy> = match number {
    4 => [Buoy { at: Point(579, 115) }, Buoy { at: Point(511, 112), delay: 68 }]
    5 => [Buoy { at: Point(169, 143) }]
    7 => [
      Buoy { at: Point(140, 113), volume: 80 },
      Buoy { at: Point(155, 83), delay: 16 },
      Buoy { at: Point(170, 53), delay: 28, volume: 80 },
    ]
    else => say_it_twice.solution.map(buoy => Buoy { ..buoy, volume: 100 })
  }

  puzzle = puzzles[number - 1]
  singers = choir.Choir.of(puzzle.limits, loud) else panic("the buoys break the limits")
  expect puzzle.scene.hearings(singers).map(heard => heard.reaction()) == [:answers, :wakes]
  expect puzzle.hint.contains(" down")
  expect puzzle.is_solved_by(loud.map(it => Buoy { ..it, volume: it.volume * percent / 100 }))
}

test "Otto hears both notes at the start, and refuses them for their order alone" {
  heard = backward.scene.hearings(backward.starting_choir())
  expect heard[0].reaction() == :keeps_waiting(:out_of_order)
}

// An echo is worked out by a mirror image, which would be wrong from behind the cliff's face.
test "no whale or sandbank is inside a cliff" {
  puzzle = puzzles[each(0..10)]
  bank = puzzle.limits.bank
  for (at, radius) in puzzle.scene.whales.map(whale => (whale.at, 0))
      + [(bank.center, Int(bank.radius))] {
    expect puzzle.scene.cliff != :north or at.y - radius > sea.cliff_depth
    expect puzzle.scene.cliff != :east or at.x + radius < sea.width - sea.cliff_depth
  }
}
