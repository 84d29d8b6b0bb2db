test "each sea has a solution, which one buoy can't manage" {
  set_time_limit(120s)
  made = numbered(each(1..=60))
  expect made.is_solved_by(made.solution)
  expect made.solution.all(buoy => not made.is_solved_by([buoy]))
}

expect numbered(7) == numbered(7) and numbered(7).scene != numbered(8).scene
