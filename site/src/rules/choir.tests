const bank = Bank { center: Point(100, 100), radius: 50 }
const limits = Limits { bank, buoys: 3 }
const centered = Buoy { at: Point(100, 100) }

fn soloist() -> Choir {
  Choir.of(limits, [centered]) else panic("the buoy is on the bank")
}

expect bank.holds(Point(130, 140)) and not bank.holds(Point(131, 140))
expect bank.nearest(Point(700, 100)) == Point(149, 100)
expect Choir.of(limits, List.filled(4, centered)) is none

test "the nearest mooring is always on the bank" (any_bank: Bank, point: Point) {
  expect any_bank.holds(any_bank.nearest(point))
}

test "new buoys are moored apart, until there's no room" {
  var choir = soloist()
  for _ in 0..5 { choir.moor() }
  [a, b, c] = choir.buoys.map(buoy => buoy.at) else panic("there should be three buoys")
  expect each(sea.distance(a, b), sea.distance(a, c), sea.distance(b, c)) >= 30
  choir.haul_in()
  expect choir.buoys.map(buoy => buoy.at) == [a, b]
}

test "a change is made only if it's within the limits" {
  var choir = soloist()
  choir.set(0, Buoy { at: Point(300, 100) })
  choir.set(0, Buoy { ..centered, rests: 1 })
  choir.set(1, Buoy { ..centered, delay: 7 })
  expect choir.buoys == [centered]
  choir.set(0, Buoy { ..centered, delay: 7 })
  expect choir.buoys[0].delay == 7
}
