import ./choir
import ./voyage

test "a whale sings its tune back" {
  tune = [Note.high, Note.low, Note.middle]
  sound = answer(tune)
  for beat, note in tune {
    // Only the end of the beat is kept, since the voice is still sliding at its start.
    held = List.filled_by(12_000, tick => if tick < 6000 { 0 } else { sound[beat * 12_000 + tick] })
    expect ear.notes_in(held).filter(it => it.loudness > 60).map(it => it.note) == [note]
  }
}

test "no answer is loud enough to be clipped, and each dies away" {
  puzzle = voyage.puzzles[each(0..10)]
  singers = puzzle.solving_choir()
  sound = replies(puzzle.scene.hearings(singers))
  expect 100 < ear.peak(sound) < 500
  expect ear.peak(sound[sound.size - 100..]) <= 1
}

test "whales that hear nothing say nothing" {
  puzzle = voyage.puzzles[0]
  nobody = choir.Choir.of(puzzle.limits, []) else panic("an empty choir is allowed")
  expect replies(puzzle.scene.hearings(nobody)).is_empty()
}

test "a woken sleeper grumbles" {
  puzzle = voyage.puzzles[0]
  expect replies(puzzle.scene.hearings(puzzle.starting_choir())) == reverberate(grumble())
}
