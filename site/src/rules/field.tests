import ./hearing { Whale }
import ./sea { Point }
import ./voyage

fn center_of(cell: Int) -> Point { Point(middle_of(cell % columns), middle_of(cell / columns)) }

test "the chart's light agrees with what a whale would hear there" {
  puzzle = voyage.puzzles[each(0..10)]
  singers = puzzle.solving_choir()
  for beat in 0..puzzle.scene.beats(singers) {
    lit = layers(puzzle.scene, singers.buoys, beat)
    for cell in 0..columns * rows by 1013 {
      whale = Whale { name: "Test", at: center_of(cell), role: :asleep(1) }
      for heard in puzzle.scene.hearing(whale, singers).notes.filter(it => it.beat == beat) {
        shown = lit.first_where(layer => layer.note == heard.note)?.loudness(cell) else 0.0

        // Steady waves can cancel fully. Real notes that start at different times leave their
        // edges over, and an echo may start much later.
        expect shown.is_near(
          F64(heard.loudness),
          if puzzle.scene.cliff is none { 8.0 } else { 25.0 },
        )
      }
    }
  }
}

test "a wave has gone as far as its age allows, less its delay" {
  buoy = Buoy { at: center_of(0), delay: 30 }
  [layer] = layers(Scene { call: [:low], whales: [] }, [buoy], 0, age: 330) else panic("one note")
  expect layer.loudness(100).is_near(57.1, 0.1) and layer.loudness(101) == 0.0
}
