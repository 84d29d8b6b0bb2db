import ./choir { Buoy }
import ./request
import ./voyage

test "a whale sings its tune back" {
  tune = [Note.high, Note.low, Note.middle]
  sound = answer(tune)
  for beat, note in tune {
    // Only the end of the beat is kept, since the voice is still sliding at its start.
    held = List.filled_by(12_000, tick => if tick < 6000 { 0 } else { sound[beat * 12_000 + tick] })
    expect ear.notes_in(held).filter(it => it.loudness > 60).map(it => it.note) == [note]
  }
}

test "no answer is loud enough to be clipped, and each dies away" {
  puzzle = voyage.puzzles[each(0..10)]
  singers = puzzle.solving_choir()
  sound = replies(puzzle.scene.hearings(singers))
  expect 100 < ear.peak(sound) < 500
  expect ear.peak(sound[sound.size - 100..]) <= 1
}

test "whales that hear nothing say nothing" {
  puzzle = voyage.puzzles[0]
  nobody = choir.Choir.of(puzzle.limits, []) else panic("an empty choir is allowed")
  expect replies(puzzle.scene.hearings(nobody)).is_empty()
}

test "a woken sleeper grumbles" {
  puzzle = voyage.puzzles[0]
  expect replies(puzzle.scene.hearings(puzzle.starting_choir())) == reverberate(grumble())
}

test "a whale says nothing to a tune that has any flaw" {
  (flaw, rests, volume) = each(
    (request.Flaw.out_of_order, 0, 100),
    (request.Flaw.overlapping, 1, 100),
    (request.Flaw.too_many, 2, 100),
    (request.Flaw.too_faint, 0, 40),
  )
  backward = voyage.puzzles[8]
  first_pair = backward.start.map(buoy => Buoy { ..buoy, volume })
  buoys = first_pair + first_pair.map(buoy => Buoy { ..buoy, rests })
  singers = choir.Choir.of(backward.limits, buoys) else panic("four buoys are allowed")
  hearings = backward.scene.hearings(singers)
  expect hearings[0].reaction() == :keeps_waiting(flaw)
  expect replies(hearings).is_empty()
}

test "the answer is the whale's own tune, and not the buoys' call" {
  backward = voyage.puzzles[8]
  expect replies(backward.scene.hearings(backward.solving_choir()))
    == reverberate(answer([:high, :low]))
}

test "an answer comes first, and then one grumble for all who woke" {
  nursery = voyage.puzzles[9]
  var singers = nursery.solving_choir()
  singers.set(2, Buoy { ..singers.buoys[2], volume: 60 })
  hearings = nursery.scene.hearings(singers)
  expect hearings.map(heard => heard.reaction()) == [:answers, :wakes, :sleeps, :wakes]
  sound = replies(hearings)
  expect sound == reverberate(answer([:low, :middle]) + grumble())
  expect ear.peak(sound) < 500 and ear.peak(grumble()) > 60
}
