import ../rules/choir { Buoy }
import ../rules/sea { Point }
import ../rules/voyage

// In puzzle 4, these make the two beats about as loud as each other south and east of B.
const buoys: List<Buoy> = [Buoy { at: Point(540, 70) }, Buoy { at: Point(610, 150), delay: 99 }]

fn all_beats(tick: F64) -> List<u8> {
  pixels(field.blended_layers(voyage.puzzles[3].scene, buoys, 2), tick)
}

// How far the cell's color is from the middle note's green, toward the low note's blue.
fn blueness(bytes: [u8], cell: Int) -> Int { Int(bytes[cell * 4 + 2]) - Int(bytes[cell * 4 + 1]) }

test "All beats has no edge or speckle where blue meets green" {
  bytes = all_beats(each(0.0, 140.0))
  for row in 1..rows - 1 {
    for column in 1..columns - 1 {
      cell = row * columns + column
      for step in [1, columns] {
        // A blend keeps each cell near the mean of its neighbors. A hard edge here is about 100.
        sides = blueness(bytes, cell - step) + blueness(bytes, cell + step)
        expect (2 * blueness(bytes, cell) - sides).abs() < 50
      }
    }
  }
}

// The light that each cell gains from the call, added up as both notes' ripples go by.
fn light(lit: [Layer]) -> List<F64> {
  var sums = List.filled(columns * rows, 0.0)
  for tick in 0..300 by 20 {
    bytes = pixels(lit, F64(tick))
    for cell, edit sum in sums {
      sum += bytes[cell * 4..cell * 4 + 3].sum(byte => F64(byte))
        - deep.red
        - deep.green
        - deep.blue
    }
  }

  sums
}

test "All beats gives each spot the light of its brighter beat" {
  set_time_limit(120s)
  scene = voyage.puzzles[3].scene
  (low, middle) = (light(field.layers(scene, buoys, 0)), light(field.layers(scene, buoys, 1)))
  for cell, blended in light(field.blended_layers(scene, buoys, 2)) {
    // Blue has 5% more light than green, and each frame's three bytes are rounded down.
    brighter_beat = max(low[cell], middle[cell])
    expect blended.is_near(brighter_beat, 0.05 * brighter_beat + 15.0 * 3.0)
  }
}

test "All beats is dark when nothing is sung" {
  silent = buoys[..each(0, 2)].map(buoy => Buoy { ..buoy, volume: 0 })
  expect pixels(field.blended_layers(voyage.puzzles[3].scene, silent, 2), 0.0) == pixels([], 0.0)
}
