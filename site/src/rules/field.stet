// How loud the call is all over the sea. Adding up samples everywhere would be far too slow, so
// this adds up steady waves instead. It only lights the chart, and no whale is judged by it.
import ./arrivals { strength }
import ./choir { Buoy }
import ./hearing { Scene }
import ./sea { Point, Route }
import ./song { Note, crest }

pub const cell_size = 3
pub const columns = sea.width / cell_size
pub const rows = sea.height / cell_size

// One note's wave in each cell, row by row, as a part that's in step and one that's a quarter late.
pub data Layer { note: Note, cosines: List<F64>, sines: List<F64> }

pub fn Layer.loudness(self, cell: Int) -> F64 {
  (@cosines[cell] * @cosines[cell] + @sines[cell] * @sines[cell]).sqrt()
}

// A layer for each note that's sung in the beat. Waves that take over `age` ticks aren't there yet.
pub fn layers(scene: Scene, buoys: [Buoy], beat: Int, age: Int = song.beat_ticks) -> List<Layer> {
  var found = List<Layer>()
  for note in Note.all {
    singers = buoys.filter(buoy => scene.call.get(beat - buoy.rests) == note)
    if singers.is_empty() { continue }
    var layer = Layer {
      note,
      cosines: List.filled(columns * rows, 0.0),
      sines: List.filled(columns * rows, 0.0),
    }

    for buoy in singers {
      for route in sea.routes(scene.cliff) { layer.add(buoy, route, age) }
    }

    found.push(layer)
  }

  found
}

fn Layer.add(edit self, buoy: Buoy, route: Route, age: Int) {
  (source_x, source_y) = route.source(buoy.at)
  for cell in 0..columns * rows {
    at = center_of(cell)
    distance = sea.length_of(at.x - source_x, at.y - source_y)
    lag = buoy.delay + distance
    if lag > age { continue }
    scale = F64(strength(buoy.volume, route, distance)) / F64(10 * crest)
    @cosines[cell] += scale * F64(@note.cosine_at(lag))
    @sines[cell] += scale * F64(@note.sine_at(lag))
  }
}

pub fn center_of(cell: Int) -> Point {
  Point(cell % columns * cell_size + cell_size / 2, cell / columns * cell_size + cell_size / 2)
}
