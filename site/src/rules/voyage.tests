test "each puzzle can be solved, and doesn't start out so" {
  puzzle = puzzles[each(0..10)]
  expect puzzle.is_solved_by(puzzle.solution)
  expect not puzzle.is_solved_by(puzzle.starting_choir().buoys)
}

test "the first puzzle's hint works" {
  [a, b] = two_voices.start else panic("there should be two buoys")
  expect two_voices.is_solved_by([a, Buoy { ..b, delay: each(39, 40, 41, 90) }])
}

test "Otto hears both notes at the start, and refuses them for their order alone" {
  heard = backward.scene.hearings(backward.starting_choir())
  expect heard[0].reaction() == :keeps_waiting(:out_of_order)
}

// An echo is worked out by a mirror image, which would be wrong from behind the cliff's face.
test "no whale or sandbank is inside a cliff" {
  puzzle = puzzles[each(0..10)]
  bank = puzzle.limits.bank
  for (at, radius) in puzzle.scene.whales.map(whale => (whale.at, 0))
      + [(bank.center, Int(bank.radius))] {
    expect puzzle.scene.cliff != :north or at.y - radius > sea.cliff_depth
    expect puzzle.scene.cliff != :east or at.x + radius < sea.width - sea.cliff_depth
  }
}
