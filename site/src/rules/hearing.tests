import math { tau }
import ./choir { Bank, Buoy }
import ./song { Note }

const bank = Bank { center: Point(180, 180), radius: 140 }
const singer = Buoy { at: Point(100, 180) }

fn choir_of(buoys: [Buoy]) -> Choir {
  Choir.of(Limits { bank, buoys: 4, rests: 2 }, buoys) else panic("the buoys break the limits")
}

// The whale is 400 units from `singer`, where one buoy has a loudness of 50.
fn reaction(role: Role, call: Call, buoys: [Buoy]) -> Reaction {
  whale = Whale { name: "Test", at: Point(500, 180), role }
  Scene { call, whales: [] }.hearing(whale, choir_of(buoys)).reaction()
}

test "a whale that can't hear one buoy answers two, if they're in step" {
  role = Role.waiting(Request { tune: [:low], loudness: 95 })
  expect reaction(role, [:low], [singer]) == :keeps_waiting(:too_faint)
  expect reaction(role, [:low], [singer, Buoy { ..singer, delay: each(0, 60) }]) == :answers
  expect reaction(role, [:low], [singer, Buoy { ..singer, delay: 30 }])
    == :keeps_waiting(:too_faint)
}

test "loud notes in the wrong order get no answer" {
  role = Role.waiting(Request { tune: [:high, :low], loudness: 40 })
  expect reaction(role, [:high, :low], [singer]) == :answers
  expect reaction(role, [:low, :high], [singer]) == :keeps_waiting(:out_of_order)
}

test "a sleeper wakes just above its limit, unless the sound is canceled" {
  expect reaction(:asleep(50), [:low], [singer]) == :sleeps
  expect reaction(:asleep(49), [:low], [singer]) == :wakes
  expect reaction(:asleep(1), [:low], [singer, Buoy { ..singer, delay: 30 }]) == :sleeps
}

// The sound at one tick, in floating point, sharing no code with the rules.
fn plain_sample(scene: Scene, buoys: [Buoy], at: Point, tick: Int) -> F64 {
  var total = 0.0
  for buoy in buoys {
    (x, y) = (F64(buoy.at.x), F64(buoy.at.y))
    var sources: List<(F64, F64, F64)> = [(x, y, 1.0)]
    if scene.cliff == :north { sources.push((x, 60.0 - y, 0.8)) }
    if scene.cliff == :east { sources.push((1380.0 - x, y, 0.8)) }
    for (from_x, from_y, share) in sources {
      distance = (F64(at.x) - from_x).hypot(F64(at.y) - from_y).round()
      loudness = F64(buoy.volume) * share * 400.0 / (400.0 + distance)
      for position, note in scene.call {
        age = F64(tick - (buoy.rests + position) * 12_000 - buoy.delay) - distance
        swell = max(0.0, 1.0 - (age / 4800.0 - 1.0).powi(2))
        total += loudness * swell * (tau * age / period(note)).cos()
      }
    }
  }

  total
}

table period(note: Note) -> F64 {
  :low    => 60.0
  :middle => 50.0
  :high   => 40.0
}

test "the sound matches a plain model" (
  drawn: (Buoy, Buoy, Buoy),
  call: Call,
  cliff: Cliff?,
  at: Point,
) {
  set_time_limit(120s)
  buoys = [drawn.0, drawn.1, drawn.2].map(buoy => Buoy { ..buoy, at: bank.nearest(buoy.at) })
  scene = Scene { call, cliff, whales: [] }
  heard = scene.hearing(Whale { name: "Test", at, role: :asleep(10) }, choir_of(buoys))
  for tick in 0..heard.samples.size by 397 {
    expect (F64(heard.samples[tick]) / 100_000.0).is_near(plain_sample(scene, buoys, at, tick), 0.7)
  }
}

test "any one whale can spoil a solution, wherever it comes in the scene" {
  whale = Whale { name: "Test", at: Point(500, 180), role: :asleep(50) }
  var scene = Scene { call: [:low], whales: List.filled(5, whale) }
  scene.whales[0].role = :waiting(Request { tune: [:low], loudness: 50 })
  expect is_solved(scene.hearings(choir_of([singer])))

  scene.whales[each(0..5)].role =
    each(Role.asleep(49), Role.waiting(Request { tune: [:low], loudness: 51 }))
  expect not is_solved(scene.hearings(choir_of([singer])))
}

test "four buoys and a whale, all at one spot on the cliff's face, are as loud as it gets" {
  at = Point(180, 30)
  limits = Limits { bank: Bank { center: at, radius: 10 }, buoys: 4 }
  singers = Choir.of(limits, List.filled(4, Buoy { at })) else panic("they're on the bank")
  scene = Scene { call: [:low], cliff: :north, whales: [] }
  expect scene.hearing(Whale { name: "Test", at, role: :asleep(0) }, singers).peak == loudest
}

// The area under a note's swell, from its middle to `age` ticks after its start.
fn swell_until(age: Int) -> F64 {
  from_middle = F64(age.clamp(0, 9600)) / 4800.0 - 1.0
  4800.0 * (from_middle - from_middle.powi(3) / 3.0)
}

// How loud a note gets in a beat, by adding its arrivals as arrows, with no samples and no ear.
fn plain_loudness(arrivals: [Arrival], beat: Int, note: Note) -> F64 {
  var most = 0.0
  for start in 0..12_000 by 600 {
    var across = 0.0, up = 0.0
    for arrival in arrivals.filter(it => it.beat == beat and it.note == note) {
      swell = (swell_until(start + 600 - arrival.lag) - swell_until(start - arrival.lag)) / 600.0
      angle = tau * F64(arrival.lag) / period(note)
      across += F64(arrival.strength) / 10.0 * swell * angle.cos()
      up += F64(arrival.strength) / 10.0 * swell * angle.sin()
    }

    most = max(most, across.hypot(up))
  }

  most
}

test "each note is heard as loud as its arrivals make it" (
  drawn: (Buoy, Buoy, Buoy, Buoy),
  call: Call,
  cliff: Cliff?,
  at: Point,
) {
  set_time_limit(120s)
  buoys =
    [drawn.0, drawn.1, drawn.2, drawn.3].map(buoy => Buoy { ..buoy, at: bank.nearest(buoy.at) })
  scene = Scene { call, cliff, whales: [] }
  heard = scene.hearing(Whale { name: "Test", at, role: :asleep(10) }, choir_of(buoys))
  for it in heard.notes {
    // A note swells within a frame. That moves its own measure by under 0.4%, and leaks under 2.3%
    // into the other notes'. The result is then rounded.
    blur = heard.arrivals
      .filter(sung => sung.beat == it.beat)
      .sum(sung => sung.strength * (if sung.note == it.note { 4 } else { 23 }))
    expected = plain_loudness(heard.arrivals, it.beat, it.note)
    expect F64(it.loudness).is_near(expected, 0.5 + F64(blur) / 10_000.0)
  }
}

test "arrivals that all but cancel, and end within a frame, are measured over the whole frame" {
  singers = choir_of([
    Buoy { at: Point(53, 123), delay: 92 },
    Buoy { at: Point(121, 100), delay: 115, volume: 99 },
    Buoy { at: Point(286, 92), volume: 1 },
  ])
  scene = Scene { call: [:high], cliff: :east, whales: [] }
  heard = scene.hearing(Whale { name: "Test", at: Point(15, 358), role: :asleep(10) }, singers)
  expect heard.notes[2].loudness == 14
  expect plain_loudness(heard.arrivals, 0, :high).is_near(14.27, 0.01)
}
