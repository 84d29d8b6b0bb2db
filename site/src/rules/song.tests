expect in_ms(31) == "1.55 ms"

test "a note is silent at its ends, and has a full crest in its middle" (note: Note) {
  expect note.sample_at(each(-1, 0, note_ticks, note_ticks + 1)) == 0
  expect note.sample_at(note_ticks / 2) == crest
}

test "the notes are at 333, 400 and 500 Hz" {
  (note, hertz) = each((Note.low, 1000.0 / 3.0), (Note.middle, 400.0), (Note.high, 500.0))
  for tick in 0..2000 {
    angle = tau * hertz * F64(tick) / 20_000.0
    expect F64(note.sine_at(tick)).is_near(10_000.0 * angle.sin(), 0.51)
    expect F64(note.cosine_at(tick)).is_near(10_000.0 * angle.cos(), 0.51)
  }
}
