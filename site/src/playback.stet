// What's being played, and how far it has got.
import ./game
import ./rules/song { ticks_per_ms }
import ./speaker { Speaker }

pub type Stage = quiet | listening

pub var stage = Stage.quiet

// How long this stage has lasted.
var ticks = 0

pub live playhead: Int? = if @stage == :listening { @ticks % game.heard.samples.size } else { none }

// Repeats the call, so that the player can tune the buoys by ear.
pub fn listen() {
  Speaker.wake()
  Speaker.play(game.heard.samples, true)
  enter(:listening)
}

pub fn stop() {
  Speaker.stop()
  enter(:quiet)
}

fn enter(next: Stage) { (@stage, @ticks) = (next, 0) }

task keep_time {
  run while @stage != :quiet
  restart on @stage

  began = Clock.monotonic()
  loop {
    _ = await Window.next_frame()
    @ticks = (Clock.monotonic() - began).ms() * ticks_per_ms
  }
}

task follow_the_listener {
  restart on game.listener, game.singers

  if @stage == :listening { Speaker.swap(game.heard.samples) }
}

task stop_for_a_new_puzzle {
  restart on game.number

  stop()
}
