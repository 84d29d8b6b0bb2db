// The page's only way to make a sound. It's a port so that tests can hear what's played.
import browser
import ./rules/ear { height_per_loudness }
import ./rules/hearing
import ./rules/song { ticks_per_second }

pub port Speaker {
  // A browser allows sound only after a click or a key press, so call this from one.
  wake()
  play(samples: [Int], repeats: Bool)

  // Swaps in a sound of the same length as the one that's playing, without losing its place.
  swap(samples: [Int])
  stop()
}

// Four buoys and their echoes can't be louder than this, so nothing is ever clipped. Every sound
// has this one scale, or a sleeper's hush would be as loud as the call.
const full_scale = hearing.loudest * height_per_loudness

const lead_seconds = 0.03
const fade_seconds = 0.008

data Voice { source: AudioBufferSourceNode, fader: GainNode, began: F64 }

var audio: AudioContext? = none
var voice: Voice? = none

pub data BrowserSpeaker {}

pub BrowserSpeaker is Speaker {
  fn wake(self) { wake_audio() }
  fn play(self, samples: [Int], repeats: Bool) { fade_to(samples, repeats, none) }
  fn swap(self, samples: [Int]) { carry_on_with(samples) }
  fn stop(self) { fall_silent() }
}

action wake_audio() {
  restart if running

  if @audio is none and window.supports("AudioContext") { @audio = AudioContext() }
  context = @audio else return

  // The puzzles can still be played by eye if the browser refuses.
  await context.resume() catch _ {}
}

fn carry_on_with(samples: [Int]) {
  playing = @voice else return
  fade_to(samples, playing.source.loop, playing.began)
}

// The old sound fades out just as the new one fades in, so a swap makes no click.
fn fade_to(samples: [Int], repeats: Bool, began_before: F64?) {
  context = @audio else return
  buffer = buffer_of(samples)
  now = context.current_time + lead_seconds
  began = began_before else now
  fade_out(now)
  if not repeats and now - began >= buffer.duration { return }

  source = AudioBufferSourceNode(context, buffer: buffer, loop_value: repeats)
  fader = GainNode(context, gain: 0)
  fader.gain.set_target_at_time(1, now, fade_seconds)
  source.connect(fader)
  fader.connect(context.destination)
  source.start(now, (now - began).floor_mod(buffer.duration))
  @voice = Voice { source, fader, began }
}

fn fall_silent() {
  if @audio is some(context) { fade_out(context.current_time + lead_seconds) }
}

fn fade_out(at: F64) {
  playing = @voice.take() else return
  playing.fader.gain.set_target_at_time(0, at, fade_seconds)
  playing.source.stop(at + 10.0 * fade_seconds)
}

fn buffer_of(samples: [Int]) -> AudioBuffer {
  buffer = AudioBuffer(length: samples.size, sample_rate: ticks_per_second)
  buffer.copy_to_channel(samples.map(level), 0)
  buffer
}

fn level(sample: Int) -> F32 { F32(F64(sample) / F64(full_scale)) }

expect level(-36_000_000) == -0.5
expect level(hearing.loudest * height_per_loudness) == 1.0
