// Tells whether buoys solve a puzzle, and is quick about it when they don't. A tip has to try over
// a thousand sets of buoys, and there's no time to make and measure all of their samples.
import ./arrivals { Arrival, arrivals_at, mix }
import ./arrow { Arrow }
import ./choir { Buoy }
import ./ear { HeardNote, height_per_loudness }
import ./puzzle { Puzzle }
import ./request { Request }
import ./song { Note, beat_ticks, frame_ticks, note_ticks }

// An ear's measure is a sum over a frame, so it's the difference of two running totals.
// `totals[sung][measured][age]` is that sum for the first `age` samples of a note.
pub type Sieve { totals: List<List<List<Arrow>>> }

pub fn Sieve.new() -> Sieve {
  Sieve { totals: Note.all.map(sung => Note.all.map(measured => running_totals(sung, measured))) }
}

fn running_totals(sung: Note, measured: Note) -> List<Arrow> {
  var totals: List<Arrow> = [Arrow {}]
  for age in 0..note_ticks {
    totals.push(totals[age].plus(Arrow.of(measured, age, F64(sung.sample_at(age)))))
  }

  totals
}

pub fn Sieve.passes(self, puzzle: Puzzle, buoys: [Buoy]) -> Bool {
  // The shortcuts can only say no.
  claim if result { puzzle.is_solved_by(buoys) }

  if not puzzle.limits.allow(buoys) { return false }
  scene = puzzle.scene
  beats = scene.beats(puzzle.limits)
  var sleepers = List<Sleeper>()
  for whale in scene.whales {
    arrivals = arrivals_at(whale.at, buoys, scene.call, scene.cliff)
    match whale.role {
      :waiting(request) => if not @may_answer(request, arrivals, beats) { return false }
      :asleep(limit) => sleepers.push(Sleeper { limit, arrivals })
    }
  }

  not wakes_anyone(sleepers, beats * beat_ticks) and puzzle.is_solved_by(buoys)
}

data Sleeper { limit: Int, arrivals: List<Arrival> }

spec fn Sleeper.hears_all_within(self, ticks: Int) -> Bool {
  every arrival in @arrivals { arrival.start() + note_ticks <= ticks }
}

// Leaps of this size land all over a call, so they soon find a tick that's too loud, if many are.
const leap = 4603
const leaps = 1000

fn wakes_anyone(sleepers: [Sleeper], ticks: Size) -> Bool {
  proved require every sleeper in sleepers { sleeper.hears_all_within(ticks) }

  for count in 0..leaps {
    tick = count * leap % ticks
    for sleeper in sleepers {
      sample = sleeper.arrivals.sum(arrival => arrival.sample_at(tick))
      if sample.abs() > sleeper.limit * height_per_loudness { return true }
    }
  }

  sleepers.any(sleeper => ear.peak(mix(sleeper.arrivals, ticks)) > sleeper.limit)
}

// How loud a note has to be for the whale to notice it. A loudness is rounded before it's judged,
// so half a unit under the need will do.
pub fn line_for(request: Request) -> F64 { F64(request.loudness) - 0.5 }

fn Sieve.may_answer(self, request: Request, arrivals: [Arrival], beats: Int) -> Bool {
  line = line_for(request)
  var guesses = List<Guess>()
  for beat in 0..beats {
    sung = arrivals.filter(it => it.beat == beat)
    for note in Note.all {
      over = @loudness(sung, note) - line
      is_loud: Bool? = if over.abs() <= doubt(sung) { none } else { over > 0.0 }
      guesses.push(Guess { beat, note, is_loud })
    }
  }

  not answered_ways(request, guesses).is_empty()
}

// What an ear measures in one beat's arrivals, before it rounds.
fn Sieve.loudness(self, sung: [Arrival], note: Note) -> F64 {
  var frames = List.filled(beat_ticks / frame_ticks, Arrow {})
  for arrival in sung {
    totals = @totals[Int(arrival.note)][Int(note)]
    turn = Arrow.of(note, arrival.lag, F64(arrival.strength))
    for frame in 0..frames.size {
      age = frame * frame_ticks - arrival.lag
      (from, to) = (age.clamp(0, note_ticks), (age + frame_ticks).clamp(0, note_ticks))
      frames[frame] = frames[frame].plus(totals[to].minus(totals[from]).times(turn))
    }
  }

  var most = 0.0
  for frame in frames { most = max(most, frame.length()) }
  2.0 * most / F64(frame_ticks * height_per_loudness)
}

// An ear's sines and cosines are rounded to 1 part in 10,000. That moves its measure by under 1.5
// parts in 10,000 of the arrivals' loudness, which is a tenth of their strength.
fn doubt(sung: [Arrival]) -> F64 { F64(sung.sum(it => Int(it.strength))) * 0.000015 }

// Whether a note of a beat is loud enough to be noticed, or none if it could go either way.
pub data Guess { beat: Int, note: Note, is_loud: Bool? }

// Each way of settling the guesses that would get an answer, as the notes that are then loud.
pub fn answered_ways(request: Request, guesses: [Guess]) -> List<List<HeardNote>> {
  var ways: List<List<HeardNote>> = [[]]
  for guess in guesses.filter(it => it.is_loud != some(false)) {
    heard = HeardNote { beat: guess.beat, note: guess.note, loudness: request.loudness }
    louder = ways.map(way => way + [heard])
    ways = if guess.is_loud is none { ways + louder } else { louder }
  }

  ways.filter(way => request.flaw(way) is none)
}
