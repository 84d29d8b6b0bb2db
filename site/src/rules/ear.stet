// What a whale makes of a sound. An ear is given only the samples, and knows nothing of buoys.
import ./arrivals { strength_per_loudness }
import ./song { Note, beat_ticks, crest, frame_ticks }

// Loudness is the height of a wave, on a scale where a buoy at full volume is 100 from beside it.
pub const height_per_loudness = strength_per_loudness * crest

pub data HeardNote { beat: Int, note: Note, loudness: Int }

// The loudness of the highest sample. It's rounded up, so that no sample is above it.
pub fn peak(samples: [Int]) -> Int {
  claim every sample in samples { sample.abs() <= result * height_per_loudness }
  claim result == 0 or any sample in samples { sample.abs() > (result - 1) * height_per_loudness }

  var highest = 0
  for sample in samples { highest = max(highest, sample.abs()) }
  highest.ceil_div(height_per_loudness)
}

// How loud each of the three notes gets in each beat, in order of time.
pub fn notes_in(samples: [Int]) -> List<HeardNote> {
  // Every note of every beat is measured once, from that beat's samples alone.
  claim result.size == samples.size / beat_ticks * 3
  claim every i, it in result {
    it.beat == i / 3
      and it.note == Note.all[i % 3]
      and it.loudness
        == loudest_frame(samples[it.beat * beat_ticks..(it.beat + 1) * beat_ticks], it.note)
  }

  var heard = List<HeardNote>()
  for beat in 0..samples.size / beat_ticks {
    part = samples[beat * beat_ticks..(beat + 1) * beat_ticks]
    for note in Note.all {
      heard.push(HeardNote { beat, note, loudness: loudest_frame(part, note) })
    }
  }

  heard
}

fn loudest_frame(samples: [Int], note: Note) -> Int {
  var loudest = 0
  for frame in samples.chunks(frame_ticks) { loudest = max(loudest, loudness_in(frame, note)) }
  loudest
}

// This is one term of a Fourier transform. The other two notes cancel over a frame.
fn loudness_in(frame: [Int], note: Note) -> Int {
  var sines = 0.0, cosines = 0.0
  for tick, sample in frame {
    sines += F64(sample) * F64(note.sine_at(tick))
    cosines += F64(sample) * F64(note.cosine_at(tick))
  }

  height = 2.0 * (sines * sines + cosines * cosines).sqrt() / F64(frame_ticks * crest)
  (height / F64(height_per_loudness)).round().to_int_clamped()
}
