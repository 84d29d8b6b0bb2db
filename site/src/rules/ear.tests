import math { tau }

// One beat of a steady tone, made without the buoys' code.
fn tone(hertz: F64, loudness: F64, phase: F64 = 0.0) -> List<Int> {
  List.filled_by(12_000, tick => {
    (loudness * 100_000.0 * (tau * hertz * F64(tick) / 20_000.0 + phase).sin()).to_int_clamped()
  })
}

fn loudnesses(samples: [Int]) -> List<Int> { notes_in(samples).map(heard => heard.loudness) }

expect peak([]) == 0
expect peak([5, -200_000]) == 2
expect peak([5, -200_001]) == 3
expect notes_in([]).is_empty()

test "a note is as loud whatever its phase" {
  expect loudnesses(tone(400.0, 60.0, phase: each(0.0, 0.7, 1.6, 4.0))) == [0, 60, 0]
}

test "two notes at once are told apart" {
  (low, high) = (tone(1000.0 / 3.0, 30.0), tone(500.0, 80.0))
  expect loudnesses(List.filled_by(12_000, tick => low[tick] + high[tick])) == [30, 0, 80]
}

test "each beat is heard by itself" {
  expect notes_in(tone(500.0, 20.0) + tone(400.0, 45.0)).filter(heard => heard.loudness > 0) == [
    HeardNote { beat: 0, note: :high, loudness: 20 },
    HeardNote { beat: 1, note: :middle, loudness: 45 },
  ]
}

test "a short sound is heard in full, in any frame of its beat" {
  frame = each(0..20)
  steady = tone(400.0, 60.0)
  expect loudnesses(List.filled_by(12_000, tick => if tick / 600 == frame {
    steady[tick]
  } else {
    0
  })) == [0, 60, 0]
}

test "a note's loudness is rounded to the nearest whole number" {
  expect loudnesses(tone(400.0, 79.49) + tone(400.0, 79.51)) == [0, 79, 0, 0, 80, 0]
}
