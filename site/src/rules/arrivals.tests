const whale = Point(500, 180)
const singer = Buoy { at: Point(100, 180) }

fn sound_of(buoys: [Buoy]) -> List<Int> { mix(arrivals_at(whale, buoys, [:low], none), beat_ticks) }

test "each note arrives directly, and then later and fainter off the cliff" {
  buoy = Buoy { ..singer, delay: 7, volume: 50, rests: 1 }
  found = arrivals_at(whale, [buoy], [:high, :low], :north)
  expect found.map(a => (a.note, a.route, a.start(), Int(a.strength))) == [
    (:high, :direct, 12_407, 250),
    (:low, :direct, 24_407, 250),
    (:high, :echo(:north), 12_507, 177),
    (:low, :echo(:north), 24_507, 177),
  ]
}

test "two arrivals in step are twice as strong as one" {
  expect sound_of([singer]).max() == 5_000_000
  expect sound_of([singer, singer]) == sound_of([singer]).map(sample => 2 * sample)
}

test "two arrivals that are half a wave apart all but cancel" {
  expect sound_of([singer, Buoy { ..singer, delay: 30 }]).all(sample => sample.abs() < 70_000)
}

expect sound_of([]).all(sample => sample == 0)
