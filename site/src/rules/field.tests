import ./hearing { Whale }
import ./sea { Point }
import ./voyage

fn center_of(cell: Int) -> Point { Point(middle_of(cell % columns), middle_of(cell / columns)) }

test "the chart's light agrees with what a whale would hear there" {
  puzzle = voyage.puzzles[each(0..10)]
  singers = puzzle.solving_choir()
  for beat in 0..puzzle.scene.beats(singers.limits) {
    lit = layers(puzzle.scene, singers.buoys, beat)
    for cell in 0..columns * rows by 1013 {
      whale = Whale { name: "Test", at: center_of(cell), role: :asleep(1) }
      for heard in puzzle.scene.hearing(whale, singers).notes.filter(it => it.beat == beat) {
        shown = lit.first_where(layer => layer.note == heard.note)?.loudness(cell) else 0.0

        // Steady waves can cancel fully. Real notes that start at different times leave their
        // edges over, and an echo may start much later.
        expect shown.is_near(
          F64(heard.loudness),
          if puzzle.scene.cliff is none { 8.0 } else { 25.0 },
        )
      }
    }
  }
}

test "a wave has gone as far as its age allows, less its delay" {
  buoy = Buoy { at: center_of(0), delay: 30 }
  [layer] = layers(Scene { call: [:low], whales: [] }, [buoy], 0, age: 330) else panic("one note")
  expect layer.loudness(100).is_near(57.1, 0.1) and layer.loudness(101) == 0.0
}

test "with all beats shown, each cell is as loud as in its loudest beat, and that beat leads" {
  puzzle = voyage.puzzles[each(3, 6, 7, 8, 9)]
  var singers = puzzle.solving_choir()

  // Where buoys can rest, this puts two notes in one beat.
  singers.set(1, Buoy { ..singers.buoys[1], rests: 1 })
  beats = puzzle.scene.beats(singers.limits)
  shown = blended_layers(puzzle.scene, singers.buoys, beats)
  by_beat = List.filled_by(beats, beat => layers(puzzle.scene, singers.buoys, beat))
  for cell in 0..columns * rows by 37 {
    loudest_first = by_beat
      .map(lit => waves_in(lit, cell))
      .sorted_by(waves => -(loudness_of(waves) * 1e9).to_int_clamped())
    (loudest, next) = (loudness_of(loudest_first[0]), loudness_of(loudest_first[1]))
    expect shown.sum(layer => layer.shares[cell] * layer.loudness(cell)).is_near(loudest, 1e-6)

    // The loudest beat's own waves are there, and are all that's there unless another comes close.
    waves = waves_in(shown, cell)
    expect loudest_first[0].all(wave => waves.has(wave))
    expect (waves == loudest_first[0]) == (next <= loudest / 4.0)
    most = shown.map(layer => layer.shares[cell]).max() else panic("something is sung")
    leaders = shown.filter(layer => layer.shares[cell] == most)
    expect loudest_first[0].all(wave => waves_in(leaders, cell).has(wave))
  }
}

fn waves_in(lit: [Layer], cell: Int) -> List<(Note, F64, F64)> {
  waves = lit
    .filter(layer => layer.shares[cell] > 0.0)
    .map(layer => (layer.note, layer.cosines[cell], layer.sines[cell]))
  waves.filter(it => it.1 != 0.0 or it.2 != 0.0)
}

fn loudness_of(waves: [(Note, F64, F64)]) -> F64 { waves.sum(it => it.1.hypot(it.2)) }
