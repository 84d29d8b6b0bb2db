// The whales' own voices, which follow the call. No whale is judged by these.
import math { pi, tau }
import ./ear { height_per_loudness }
import ./hearing { Hearing }
import ./song { Note, frame_ticks, ticks_per_second }

// The voice slides from wherever it was to a pitch, and takes `seconds` over it.
data Slide { hertz: F64, seconds: F64 }

// The answer if there is one, and then a grumble if anyone has woken. It may be empty.
pub fn replies(hearings: [Hearing]) -> List<Int> {
  // There's one answer for each whale that answers, and it's that whale's own tune.
  claim answer.calls.size == hearings.count(heard => heard.reaction() == :answers)
  claim before answer(tune) {
    any heard in hearings {
      heard.reaction() == :answers
        and heard.whale.role is :waiting(request)
        and request.tune == tune
    }
  }

  claim grumble.calls.size
    == (if hearings.any(heard => heard.reaction() == :wakes) { 1 } else { 0 })

  // Whales that are still waiting or still asleep make no sound, whatever they've heard.
  claim if hearings.all(heard => heard.reaction() is :keeps_waiting(_) | :sleeps) {
    result.is_empty()
  }

  var samples = List<Int>()
  for heard in hearings {
    if heard.reaction() == :answers and heard.whale.role is :waiting(request) {
      samples.append(answer(request.tune))
    }
  }

  if hearings.any(heard => heard.reaction() == :wakes) { samples.append(grumble()) }
  if samples.is_empty() { samples } else { reverberate(samples) }
}

// The whale scoops up to its tune, sings it back, and ends with a whoop.
fn answer(tune: [Note]) -> List<Int> {
  var slides = List<Slide>()
  for note in tune {
    hertz = F64(note.waves_per_frame * ticks_per_second) / F64(frame_ticks)
    slides += [Slide { hertz, seconds: 0.18 }, Slide { hertz, seconds: 0.42 }]
  }

  slides += [Slide { hertz: 800.0, seconds: 0.55 }, Slide { hertz: 600.0, seconds: 0.65 }]
  voice(220.0, slides, loudness: 78.0, overtones: 0.3)
}

fn grumble() -> List<Int> {
  slides = [Slide { hertz: 150.0, seconds: 0.25 }, Slide { hertz: 75.0, seconds: 0.65 }]
  voice(110.0, slides, loudness: 60.0, overtones: 0.8)
}

// Each overtone is `overtones` times as strong as the one below it.
fn voice(
  first_hertz: F64,
  slides: [Slide],
  loudness: F64 = 100.0,
  overtones: F64 = 0.0,
) -> List<Int> {
  pitches = pitches_along(first_hertz, slides)
  var samples = List<Int>(), angle = 0.0
  for tick, hertz in pitches {
    vibrato = 1.0 + 0.012 * (tau * 5.5 * F64(tick) / F64(ticks_per_second)).sin()
    angle += tau * hertz * vibrato / F64(ticks_per_second)
    wave = angle.sin() + overtones * ((2.0 * angle).sin() + overtones * (3.0 * angle).sin())
    swell = min(1.0, 2.5 * (pi * F64(tick) / F64(pitches.size)).sin())
    samples.push((wave * swell * loudness * F64(height_per_loudness)).to_int_clamped())
  }

  samples
}

fn pitches_along(first_hertz: F64, slides: [Slide]) -> List<F64> {
  var pitches = List<F64>(), from = first_hertz
  for slide in slides {
    ticks = (slide.seconds * F64(ticks_per_second)).to_int_clamped()
    for tick in 0..ticks {
      eased = (1.0 - (pi * F64(tick) / F64(ticks)).cos()) / 2.0
      pitches.push(from + (slide.hertz - from) * eased)
    }

    from = slide.hertz
  }

  pitches
}

// Fading repeats at three unrelated intervals sound like deep water.
fn reverberate(take samples: List<Int>) -> List<Int> {
  samples.grow_by(ticks_per_second * 3 / 2, 0)
  for interval in [1931, 3571, 5903] {
    for tick in interval..samples.size { samples[tick] += samples[tick - interval] * 3 / 10 }
  }

  samples
}
