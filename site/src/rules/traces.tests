test "an outline runs along the crests, and back along the troughs" {
  var samples: List<Int> = List.filled(400, 100_000)
  (samples[7], samples[300]) = (2_000_000, -550_000)
  expect outline(samples) == "0,-20.0 200,-1.0 200,5.5 0,-1.0 "
}

test "a close-up has room for any arrival from the bank" (
  bank: Bank,
  buoy: choir.Buoy,
  listener: Point,
) {
  close_up = CloseUp(0, listener, bank, none)
  lag = sea.distance(bank.nearest(buoy.at), listener) + buoy.delay
  expect close_up.first_lag < lag < close_up.last_lag
}
