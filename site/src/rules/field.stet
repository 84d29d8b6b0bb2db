// How loud the call is all over the sea. Adding up samples everywhere would be far too slow, so
// this adds up steady waves instead. It only lights the chart, and no whale is judged by it.
import ./arrivals { strength, strength_per_loudness }
import ./choir { Buoy }
import ./hearing { Scene }
import ./sea { Route }
import ./song { Note, crest }

pub const cell_size = 3
pub const columns = sea.width / cell_size
pub const rows = sea.height / cell_size

// One note's wave in each cell, row by row, as a part that's in step and one that's a quarter late.
// `shares` says how much of its light shows there, from 0 to 1.
pub data Layer { note: Note, cosines: List<F64>, sines: List<F64>, shares: List<F64> }

pub fn Layer.loudness(self, cell: Int) -> F64 {
  (@cosines[cell] * @cosines[cell] + @sines[cell] * @sines[cell]).sqrt()
}

fn Layer.silent(note: Note) -> Layer {
  Layer {
    note,
    cosines: List.filled(columns * rows, 0.0),
    sines: List.filled(columns * rows, 0.0),
    shares: List.filled(columns * rows, 1.0),
  }
}

// A layer for each note that's sung in the beat. Waves that take over `age` ticks aren't there yet.
pub fn layers(scene: Scene, buoys: [Buoy], beat: Int, age: Int = song.beat_ticks) -> List<Layer> {
  var found = List<Layer>()
  for note in Note.all {
    singers = buoys.filter(buoy => scene.call.get(beat - buoy.rests) == note)
    if singers.is_empty() { continue }
    var layer = Layer.silent(note)
    for buoy in singers {
      for route in sea.routes(scene.cliff) { layer.add(buoy, route, age) }
    }

    found.push(layer)
  }

  found
}

// Every beat's layers, blended so that each cell is as loud as in its loudest beat. Notes that
// share a beat add up, as they do for a sleeper.
pub fn blended_layers(scene: Scene, buoys: [Buoy], beats: Size) -> List<Layer> {
  var by_beat = List.filled_by(beats, beat => layers(scene, buoys, beat))
  var loudnesses = List.filled(beats, 0.0)
  for cell in 0..columns * rows {
    var loudest = 0.0
    for beat, lit in by_beat {
      loudnesses[beat] = lit.sum(layer => layer.loudness(cell))
      loudest = max(loudest, loudnesses[beat])
    }

    total = loudnesses.sum(loudness => weight(loudness, loudest))
    for beat, loudness in loudnesses {
      part = weight(loudness, loudest)
      for edit layer in by_beat[beat] {
        if part == 0.0 {
          layer.shares[cell] = 0.0
          continue
        }

        // A fainter beat lends its color and its ripples, and mustn't dim the cell.
        layer.shares[cell] = part / total
        layer.cosines[cell] *= loudest / loudness
        layer.sines[cell] *= loudest / loudness
      }
    }
  }

  var found = List<Layer>()
  for lit in take by_beat { found.append(lit) }
  found
}

// A beat's color fades out smoothly as it falls behind the loudest, and is gone at a quarter of it.
fn weight(loudness: F64, loudest: F64) -> F64 {
  lead = max(0.0, loudness - loudest / 4.0)
  lead * lead
}

fn Layer.add(edit self, buoy: Buoy, route: Route, age: Int) {
  (x, y) = route.source(buoy.at)
  waves = waves_by_distance(@note, buoy, route, age)
  for row in 0..rows {
    for column in 0..columns {
      wave = waves[sea.length_of(middle_of(column) - x, middle_of(row) - y)]
      @cosines[row * columns + column] += wave.0
      @sines[row * columns + column] += wave.1
    }
  }
}

// There are far fewer distances than cells, so each one's wave is worked out just once.
fn waves_by_distance(note: Note, buoy: Buoy, route: Route, age: Int) -> List<(F64, F64)> {
  List.filled_by(sea.longest_route + 1, distance => {
    lag = buoy.delay + distance
    scale = if lag > age {
      0.0
    } else {
      F64(strength(buoy.volume, route, distance)) / F64(strength_per_loudness * crest)
    }

    (scale * F64(note.cosine_at(lag)), scale * F64(note.sine_at(lag)))
  })
}

fn middle_of(row_or_column: Int) -> Int { row_or_column * cell_size + cell_size / 2 }
