// What's being played, and how far it has got.
import ./course
import ./game
import ./history
import ./logbook
import ./viewpoint
import ./rules/hearing
import ./rules/song { beat_ticks, ticks_per_ms }
import ./rules/voices
import ./speaker { Speaker }

// Singing goes through the last four stages in turn.
pub type Stage = quiet | listening | spreading | calling | replying | finished

// The call crosses the sea in a blink, so that's shown slowly before it's heard.
const slow_motion = 30
const spreading_time = 1500ms

pub var stage = Stage.quiet

// How long this stage has lasted.
var ticks = 0

// Whether the latest call to be judged earned a star.
pub var earned_star = false

pub live is_singing = @stage is :spreading | :calling
pub live has_outcome = @stage is :replying | :finished

pub live playhead: Int? = match @stage {
  :listening => @ticks % viewpoint.heard.samples.size
  :calling => min(@ticks, viewpoint.heard.samples.size)
  :quiet | :spreading | :replying | :finished => none
}

// The beat that the water shows, and how far its waves have spread.
pub live lit_beat = match @stage {
  :spreading => game.singers.buoys.filter(it => it.volume > 0).map(it => Int(it.rests)).min() else 0
  :calling => min(@ticks / beat_ticks, game.beats - 1)
  :quiet | :listening | :replying | :finished => viewpoint.beat
}

pub live lights_all_beats = viewpoint.shows_all_beats and not @is_singing

pub live spread = if @stage == :spreading { @ticks / slow_motion } else { beat_ticks }

// Repeats the call, so that the player can tune the buoys by ear.
pub fn listen() {
  stop()
  Speaker.wake()
  Speaker.play(viewpoint.heard.samples, true)
  enter(:listening)
}

pub action sing() {
  restart if running

  // Undo can then come back to the buoys that were sung.
  history.end_gesture()

  Speaker.stop()
  Speaker.wake()
  enter(:spreading)
  await sleep(spreading_time)
  enter(:calling)
  await play_through(viewpoint.heard.samples)
  enter(:replying)
  @earned_star = logbook.record_call(course.number, game.hearings, game.is_helped)
  await play_through(voices.replies(game.hearings))
  enter(:finished)
}

pub fn stop() {
  sing.stop()
  Speaker.stop()
  enter(:quiet)
}

pub fn toggle_singing() {
  if @is_singing { stop() } else { sing() }
}

pub fn toggle_listening() {
  if @stage == :listening { stop() } else { listen() }
}

fn play_through(take samples: List<Int>) {
  if samples.is_empty() { return }
  Speaker.play(samples, false)
  await sleep(Duration.from_ms(samples.size / ticks_per_ms))
}

fn enter(next: Stage) { (@stage, @ticks) = (next, 0) }

task keep_time {
  run while @is_singing or @stage == :listening
  restart on @stage

  began = Clock.monotonic()
  loop {
    _ = await Window.next_frame()
    @ticks = (Clock.monotonic() - began).ms() * ticks_per_ms
  }
}

task follow_the_listener {
  restart on viewpoint.listener

  if @stage is :listening | :calling { Speaker.swap(viewpoint.heard.samples) }
}

// A change ends a song, or the whales would be judging a call that hadn't been heard.
task follow_the_buoys {
  restart on game.singers

  if @stage == :listening { Speaker.swap(viewpoint.heard.samples) } else { stop() }
}

task stop_for_a_new_puzzle {
  restart on course.number

  stop()
}
