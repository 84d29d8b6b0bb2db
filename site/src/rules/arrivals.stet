// How the buoys' notes reach a listener, and the sound that they add up to.
import ./choir { Buoy, Volume }
import ./sea { Cliff, Distance, Point, Route }
import ./song { Note, beat_ticks, note_ticks }

// The notes that every buoy sings, one to a beat.
pub type Call = List<Note> where 1 <= it.size <= 4

// A buoy at full volume has a strength of 1000, right beside it, where its loudness is 100.
pub type Strength = Int where 0 <= it <= 1000
pub const strength_per_loudness = 10

const half_strength_distance = 400
const echo_percent = 80

// One note of one buoy, reaching a listener by one route.
pub data Arrival {
  buoy: Int,
  // The note's position in the call.
  position: Int,
  note: Note,
  route: Route,
  beat: Size,
  // How many ticks into its beat the note arrives: the buoy's delay plus the time on the way.
  lag: Size,
  strength: Strength,
}

pub fn Arrival.start(self) -> Int { @beat * beat_ticks + @lag }

pub fn Arrival.sample_at(self, tick: Int) -> Int {
  // It's the note itself, with all of its lag and all of its strength.
  claim every age in 0..note_ticks {
    if tick == @beat * beat_ticks + @lag + age { result == @strength * @note.sample_at(age) }
  }

  claim result.abs() <= @strength * song.crest
  claim result == 0 or @start() <= tick < @start() + note_ticks

  @strength * @note.sample_at(tick - @start())
}

pub fn strength(volume: Volume, route: Route, distance: Distance) -> Strength {
  // It's halved at 400 units, and rounded down.
  spec at_source = volume * (if route is :direct { 10 } else { 8 })
  claim result * (400 + distance) <= at_source * 400 < (result + 1) * (400 + distance)

  // Nothing gains strength on its way, and an echo loses at least a fifth.
  claim result <= at_source

  percent = if route is :direct { 100 } else { echo_percent }
  volume * percent * (half_strength_distance / 10) / (half_strength_distance + distance)
}

pub fn arrivals_at(listener: Point, buoys: [Buoy], call: Call, cliff: Cliff?) -> List<Arrival> {
  // Each buoy contributes one direct arrival per note, and one echo of it if there's a cliff.
  claim every buoy in 0..buoys.size {
    every position in 0..call.size {
      every route: Route {
        is_open = route == :direct or (cliff is some(side) and route == :echo(side))
        count_of(result, buoy, position, route) == (if is_open { 1 } else { 0 })
      }
    }
  }

  // Nothing else arrives.
  claim every arrival in result { was_sung(arrival, listener, buoys, call) }

  // A buoy's notes don't pile up, so in any beat it adds at most one note and its echo.
  claim every beat: Int { strength_in(result, beat) <= 1800 * buoys.size }

  direct = arrivals_by(:direct, listener, buoys, call)
  side = cliff else return direct
  direct + arrivals_by(:echo(side), listener, buoys, call)
}

spec fn count_of(arrivals: [Arrival], buoy: Int, position: Int, route: Route) -> Int {
  arrivals.count(it => it.buoy == buoy and it.position == position and it.route == route)
}

pub spec fn strength_in(arrivals: [Arrival], beat: Int) -> Int {
  arrivals.sum(it => if it.beat == beat { Int(it.strength) } else { 0 })
}

// The arrival is a note of the call from one of the buoys, as late and as faint as it should be.
spec fn was_sung(arrival: Arrival, listener: Point, buoys: [Buoy], call: [Note]) -> Bool {
  buoy = buoys.get(arrival.buoy) else return false
  distance = arrival.route.length(buoy.at, listener)
  call.get(arrival.position) == arrival.note
    and arrival.beat == buoy.rests + arrival.position
    and arrival.lag == buoy.delay + distance
    and arrival.strength == strength(buoy.volume, arrival.route, distance)
}

fn arrivals_by(route: Route, listener: Point, buoys: [Buoy], call: Call) -> List<Arrival> {
  claim has_each_once(result, route, call.size, buoys.size, 0)
  spec strongest = if route is :direct { 1000 } else { 800 }
  claim every beat: Int { strength_in(result, beat) <= strongest * buoys.size }

  var arrivals = List<Arrival>()
  for index, buoy in buoys {
    distance = route.length(buoy.at, listener)
    for position, note in call {
      invariant has_each_once(arrivals, route, call.size, index, position)
      invariant every beat: Int {
        strength_in(arrivals, beat)
          <= strongest * index + (if beat < buoy.rests + position { strongest } else { 0 })
      }

      arrivals.push(Arrival {
        buoy: index,
        position,
        note,
        route,
        beat: buoy.rests + position,
        lag: buoy.delay + distance,
        strength: strength(buoy.volume, route, distance),
      })
    }
  }

  arrivals
}

// The arrivals are all the notes of the first `whole` buoys and `part` notes of the next, once
// each.
spec fn has_each_once(
  arrivals: [Arrival],
  route: Route,
  notes: Int,
  whole: Int,
  part: Int,
) -> Bool {
  every buoy: Int {
    every position: Int {
      every way: Route {
        sung = if 0 <= buoy < whole { notes } else if buoy == whole { part } else { 0 }
        is_due = way == route and 0 <= position < sung
        count_of(arrivals, buoy, position, way) == (if is_due { 1 } else { 0 })
      }
    }
  }
}

pub spec fn sum_at(arrivals: [Arrival], tick: Int) -> Int {
  arrivals.sum(arrival => arrival.sample_at(tick))
}

// No sample is higher than the arrivals of its own beat would make it, if they were all in step.
pub proof fn is_within_strength(arrivals: [Arrival], tick: Int, ticks: Size) {
  require 0 <= tick < ticks and every arrival in arrivals { arrival.beat * beat_ticks < ticks }
  require every arrival in arrivals { arrival.lag + note_ticks <= beat_ticks }
  claim sum_at(arrivals, tick).abs() <= song.crest * strength_in(arrivals, tick / beat_ticks)

  latest = arrivals.last() else return
  (earlier, beat) = (arrivals[..arrivals.size - 1], tick / beat_ticks)
  share = if latest.beat == beat { Int(latest.strength) } else { 0 }
  prove latest.sample_at(tick).abs() <= song.crest * share
  is_within_strength(earlier, tick, ticks)
}

pub fn mix(arrivals: [Arrival], ticks: Size) -> List<Int> {
  // No arrival is cut off by the end of the sound.
  proved require every arrival in arrivals { arrival.start() + note_ticks <= ticks }
  claim result.size == ticks
  claim every tick in 0..ticks { result[tick] == sum_at(arrivals, tick) }

  var samples: List<Int> = List.filled(ticks, 0)
  for done, arrival in arrivals {
    invariant every tick in 0..ticks { samples[tick] == sum_at(arrivals[..done], tick) }

    add_to(edit samples, arrival)
  }

  samples
}

fn add_to(edit samples: [Int], arrival: Arrival) {
  proved require arrival.start() + note_ticks <= samples.size
  claim every tick in 0..samples.size {
    samples[tick] == (old samples)[tick] + arrival.sample_at(tick)
  }

  start = arrival.start()
  for tick in start..start + note_ticks { samples[tick] += arrival.sample_at(tick) }
}
