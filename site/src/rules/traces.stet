// The lines that picture a sound. Each is the points of an SVG shape, with loudness going up.
import ./choir { Bank, longest_delay }
import ./ear { height_per_loudness }
import ./hearing { Hearing }
import ./sea { Cliff, Point }
import ./song { beat_ticks, note_ticks }

// A close-up of the middle of a beat's notes. A note that lags by `lag` has its middle at x = lag.
pub data CloseUp { beat: Int, first_lag: Int, last_lag: Int }

const margin = 20

// It covers every lag that the bank allows, so that it holds still while the buoys are changed.
pub fn CloseUp.new(beat: Int, listener: Point, bank: Bank, cliff: Cliff?) -> CloseUp {
  nearest = sea.distance(bank.center, listener)
  farthest = sea.routes(cliff).map(route => route.length(bank.center, listener)).max() else nearest
  CloseUp {
    beat,
    first_lag: nearest - bank.radius - margin,
    last_lag: farthest + bank.radius + longest_delay + margin,
  }
}

pub fn CloseUp.width(self) -> Int { @last_lag - @first_lag }

pub fn CloseUp.trace(self, sample_at: fn(Int) -> Int) -> Text {
  var points = ""
  for lag in @first_lag..=@last_lag by 2 {
    points.add(point(lag, sample_at(@beat * beat_ticks + note_ticks / 2 + lag)))
  }

  points
}

// The loudness that a picture of the sound reaches to. It has a floor, so that a hush looks small.
pub fn reach(heard: Hearing) -> Int { max(100, max(heard.peak, heard.whale.role.threshold())) + 15 }

const outline_step = 200

// The shape that a sound's crests and troughs fill, with x in ticks.
pub fn outline(samples: [Int]) -> Text {
  var crests = "", troughs = ""
  for start in 0..samples.size by outline_step {
    part = samples[start..min(start + outline_step, samples.size)]
    crests.add(point(start, part.max() else 0))
    troughs = point(start, part.min() else 0) + troughs
  }

  crests + troughs
}

fn point(x: Int, sample: Int) -> Text {
  "{x},{(F64(-sample) / F64(height_per_loudness)).to_fixed(1)} "
}
