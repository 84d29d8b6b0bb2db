test "each sea has a solution, which one buoy can't manage" {
  set_time_limit(120s)
  made = numbered(each(1..=60))
  expect made.is_solved_by(made.solution)
  expect made.solution.all(buoy => not made.is_solved_by([buoy]))

  // Its one whale wants the call, and far more loudly than either neighbor could bear it.
  [called, one, other] = made.scene.whales else panic("there should be three whales")
  expect called.role is :waiting(request) and request.tune == made.scene.call
  for sleeper in [one, other] {
    expect sleeper.role is :asleep(limit) and 0 < limit * 3 <= called.role.threshold()
  }

  // The chart tells whales apart by their names.
  expect Set.of(made.scene.whales.map(whale => whale.name)).size == 3
}

expect numbered(7) == numbered(7) and numbered(7).scene != numbered(8).scene

// The logbook knows a puzzle only by its number, so another puzzle there would spoil what's saved.
test "a number gives the puzzle that it always has" {
  (number, whales) = each(
    (1, [(162, 111, 75), (342, 300, 21), (462, 219, 25)]),
    (2, [(630, 138, 154), (354, 291, 16), (246, 93, 25)]),
    (3, [(162, 120, 143), (294, 237, 18), (462, 300, 23)]),
  )
  expect numbered(number).scene.whales.map(it => (Int(it.at.x), Int(it.at.y), it.role.threshold()))
    == whales
}
