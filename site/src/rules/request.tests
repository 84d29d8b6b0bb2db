const low_then_high = Request { tune: [:low, :high], loudness: 70 }

fn flaw_of(heard: [(Int, Note, Int)]) -> Flaw? {
  low_then_high.flaw(heard.map(((beat, note, loudness)) => HeardNote { beat, note, loudness }))
}

test "a note that's just loud enough counts, and a fainter one doesn't" {
  expect flaw_of([(0, :low, 70), (1, :high, 70)]) is none
  expect flaw_of([(0, :low, 400), (1, :high, 69)]) == :too_faint
  expect flaw_of([]) == :too_faint
}

test "faint notes and pauses between the loud ones don't matter" {
  expect flaw_of([(0, :high, 69), (1, :low, 80), (1, :middle, 9), (3, :high, 80)]) is none
}

test "the right notes aren't enough" {
  expect flaw_of([(0, :high, 90), (1, :low, 90)]) == :out_of_order
  expect flaw_of([(0, :low, 90), (0, :high, 90)]) == :overlapping
  expect flaw_of([(0, :low, 90), (1, :high, 90), (2, :low, 90)]) == :too_many
}

test "a tune is too faint just when its faintest note is" (
  first: Note,
  rest: List<Note>,
  sounds: List<(Note, u8)>,
) {
  request = Request { tune: [first] + rest, loudness: 70 }
  heard = sounds.map(((note, loudness)) => HeardNote { beat: 0, note, loudness })
  expect (request.flaw(heard) == :too_faint) == (request.faintest(heard) < 70)
}
