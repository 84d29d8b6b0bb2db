// Where one buoy might go, and how it might be tuned, to finish what the others have begun. It's
// reckoned with steady waves, so these are only leads, which still have to be heard out.
import ./arrivals { Arrival, arrivals_at, strength_per_loudness }
import ./arrow { Arrow }
import ./choir { Bank, Buoy, Change, Delay, Rests, longest_delay }
import ./hearing { Scene }
import ./puzzle { Puzzle }
import ./request { Request }
import ./sea { Point }
import ./sieve { Guess }
import ./song { Note }

// How far apart the places are that are tried.
const spacing = 3

// `leeway` is how wide a range of volumes would seem to do.
data Lead { change: Change, leeway: F64 }

// The likeliest come first.
pub fn leads(puzzle: Puzzle, buoys: [Buoy]) -> List<Change> {
  places = places_on(puzzle.limits.bank)
  turns =
    Note.all.map(note => List.filled_by(longest_delay + 1, delay => Arrow.of(note, delay, 1.0)))
  var found = List<Lead>()
  for index in 0..min(buoys.size + 1, puzzle.limits.buoys) {
    var others: List<Buoy> = buoys
    if index < others.size { _ = others.remove(index) }
    for rests in 0..=puzzle.limits.rests {
      for goals in plans(puzzle, others, rests) {
        for at in places {
          (buoy, leeway) = best_tuning(puzzle.scene, Buoy { at, rests }, goals, turns) else continue
          found.push(Lead { change: Change { index, buoy }, leeway })
        }
      }
    }
  }

  found.sorted_by(lead => -lead.leeway).map(lead => lead.change)
}

fn places_on(bank: Bank) -> List<Point> {
  var places = List<Point>()
  for x in 0..=sea.width by spacing {
    for y in 0..=sea.height by spacing {
      if bank.holds(Point(x, y)) { places.push(Point(x, y)) }
    }
  }

  places
}

// One of the buoy's notes, added to what the others sing, has to be over or under `line` at a
// whale.
data Goal { whale: Point, note: Note, others: Arrow, line: F64, is_over: Bool }

fn Goal.shortfall(self) -> F64 {
  if @is_over { @line - @others.length() } else { @others.length() - @line }
}

// The sets of goals that would each solve the puzzle, for a buoy that rests this long.
fn plans(puzzle: Puzzle, others: [Buoy], rests: Rests) -> List<List<Goal>> {
  scene = puzzle.scene
  sung = List.filled_by(scene.beats(puzzle.limits), beat => scene.call.get(beat - rests))
  var hushes = List<Goal>(), calls = List<List<Goal>>()
  for whale in scene.whales {
    arrivals = arrivals_at(whale.at, others, scene.call, scene.cliff)
    match whale.role {
      :asleep(limit) => hushes.append(to_hush(whale.at, limit, arrivals, sung) else return [])
      :waiting(request) => calls = to_call(whale.at, request, arrivals, sung)
    }
  }

  // The hardest goal rules out the most, so it's tried first.
  calls.map(goals => (hushes + goals).sorted_by(goal => -goal.shortfall()))
}

// `sung` is the buoy's note in each beat. Returns none if the sleeper wakes at some other note.
fn to_hush(whale: Point, limit: Int, arrivals: [Arrival], sung: [Note?]) -> List<Goal>? {
  var goals = List<Goal>()
  for beat, own in sung {
    other_notes = Note.all.filter(note => own != note)
    line = F64(limit) - other_notes.sum(note => wave_of(arrivals, beat, note).length())
    if line < 0.0 { return none }
    note = own else continue
    goals.push(Goal { whale, note, others: wave_of(arrivals, beat, note), line, is_over: false })
  }

  goals
}

// There's a set of goals for each way in which the buoy's notes could complete the tune.
fn to_call(whale: Point, request: Request, arrivals: [Arrival], sung: [Note?]) -> List<List<Goal>> {
  line = sieve.line_for(request)
  var guesses = List<Guess>()
  for beat, own in sung {
    for note in Note.all {
      is_loud = wave_of(arrivals, beat, note).length() >= line
      guesses.push(Guess { beat, note, is_loud: if own == note { none } else { is_loud } })
    }
  }

  open = guesses.filter(it => it.is_loud is none)
  sieve.answered_ways(request, guesses).map(loud => open.map(own => {
    is_over = loud.any(it => it.beat == own.beat and it.note == own.note)
    Goal { whale, note: own.note, others: wave_of(arrivals, own.beat, own.note), line, is_over }
  }))
}

fn wave_of(arrivals: [Arrival], beat: Int, note: Note) -> Arrow {
  var total = Arrow {}
  for it in arrivals {
    if it.beat == beat and it.note == note {
      total = total.plus(Arrow.of(note, it.lag, F64(it.strength) / F64(strength_per_loudness)))
    }
  }

  total
}

// Gives the buoy the delay that leaves the most leeway, and a volume in the middle of that. `turns`
// is how far each delay turns each note's arrow.
fn best_tuning(scene: Scene, buoy: Buoy, goals: [Goal], turns: [List<Arrow>]) -> (Buoy, F64)? {
  // Narrowing makes a new list, so starting from the first goal saves a copy for every place.
  first = try goals.first()
  var tunings = first.narrow(every_tuning, scene, buoy, turns)
  for goal in goals[1..] {
    if tunings.is_empty() { return none }
    tunings = goal.narrow(tunings, scene, buoy, turns)
  }

  best = try tunings.max_by(it => it.high - it.low)
  volume = (50.0 * (best.low + best.high)).round().to_int_clamped(0, 100)
  (Buoy { ..buoy, delay: best.delay, volume }, best.high - best.low)
}

// A delay, and the range of volumes from 0 to 1 that meets the goals so far.
data Tuning { delay: Delay, low: F64 = 0.0, high: F64 = 1.0 }

const every_tuning: List<Tuning> = List.filled_by(longest_delay + 1, delay => Tuning { delay })

// What's left of the buoy's tunings once they have to meet this goal too.
fn Goal.narrow(
  self,
  tunings: [Tuning],
  scene: Scene,
  buoy: Buoy,
  turns: [List<Arrow>],
) -> List<Tuning> {
  own = wave_of(arrivals_at(@whale, [buoy], [@note], scene.cliff), buoy.rests, @note)
  turn_by_delay = turns[Int(@note)]

  // At volume v, the note is under the line where a v² + 2 b v + c < 0. A delay changes only b.
  a = own.dot(own)
  c = @others.dot(@others) - @line * @line
  against = @others.times(Arrow { x: own.x, y: -own.y })
  var left = List<Tuning>()
  for it in tunings {
    b = against.dot(turn_by_delay[it.delay])
    square = b * b - a * c
    if square <= 0.0 {
      if @is_over { left.push(it) }
      continue
    }

    var low = it.low, high = it.high
    (first, last) = ((-b - square.sqrt()) / a, (-b + square.sqrt()) / a)
    if not @is_over {
      (low, high) = (max(low, first), min(high, last))
    } else if first > low {
      high = min(high, first)
    } else {
      low = max(low, last)
    }

    if low < high { left.push(Tuning { ..it, low, high }) }
  }

  left
}
