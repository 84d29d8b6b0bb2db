// The notes that a buoy sings. Time is counted in ticks, and a sound has one sample for each tick.
// Samples are whole numbers, so that adding them up is exact.
import math { tau }

pub const ticks_per_second = 20_000
pub const ticks_per_ms = ticks_per_second / 1000

// A call has one note to a beat. The rest of the beat leaves time for the latest echo to end.
pub const beat_ticks = 12_000
pub const note_ticks = 9_600

// Every note fits a whole number of waves in a frame, which is how an ear tells them apart.
pub const frame_ticks = 600

pub table Note | waves_per_frame: Int {
  low          | 10
  middle       | 12
  high         | 15
}

// The height of a wave's crest, before a buoy's strength multiplies it.
pub const crest = 10_000

type Height = Int where -crest <= it <= crest

const sine: List<Height> = List.filled_by(frame_ticks, step => {
  (F64(crest) * (tau * F64(step) / F64(frame_ticks)).sin()).round().to_int_clamped(-crest, crest)
})

pub fn Note.angle_at(self, tick: F64) -> F64 {
  tau * tick * F64(@waves_per_frame) / F64(frame_ticks)
}

pub fn Note.sine_at(self, tick: Size) -> Int { sine[tick * @waves_per_frame % frame_ticks] }

pub fn Note.cosine_at(self, tick: Size) -> Int {
  sine[(tick * @waves_per_frame + frame_ticks / 4) % frame_ticks]
}

// The note's sample, `tick` ticks after it starts. It swells and fades along a parabola.
pub fn Note.sample_at(self, tick: Int) -> Int {
  claim result.abs() <= crest
  claim result == 0 or 0 <= tick < note_ticks

  if tick < 0 or tick >= note_ticks { return 0 }
  @cosine_at(tick) * tick * (note_ticks - tick) / (note_ticks * note_ticks / 4)
}

pub fn in_ms(ticks: Int) -> Text { "{(F64(ticks) / F64(ticks_per_ms)).to_fixed(2)} ms" }
