import ./arrivals { Call }
import ./choir { Bank, Choir, Limits }
import ./hearing { Scene, Whale }
import ./sea { Cliff, Point }
import ./voyage

const bank = Bank { center: Point(180, 180), radius: 140 }
const limits = Limits { bank, buoys: 4, rests: 2 }

test "the sieve agrees with a whale, to the last unit of loudness" (
  drawn: (Buoy, Buoy, Buoy, Buoy),
  call: Call,
  cliff: Cliff?,
  at: Point,
) {
  set_time_limit(120s)
  buoys = [drawn.0, drawn.1, drawn.2, drawn.3].map(it => Buoy { ..it, at: bank.nearest(it.at) })
  singers = Choir.of(limits, buoys) else panic("they're on the bank")
  whale = Whale { name: "Test", at, role: :asleep(10) }
  heard = Scene { call, cliff, whales: [] }.hearing(whale, singers)
  sieve = Sieve()
  for it in heard.notes {
    sung = heard.arrivals.filter(arrival => arrival.beat == it.beat)
    expect sieve.loudness(sung, it.note).is_near(F64(it.loudness), 0.5 + doubt(sung))
  }

  ticks = heard.samples.size
  expect wakes_anyone([Sleeper { limit: heard.peak - 1, arrivals: heard.arrivals }], ticks)
  expect not wakes_anyone([Sleeper { limit: heard.peak, arrivals: heard.arrivals }], ticks)
}

test "each puzzle's solution passes, and its first buoys don't" {
  puzzle = voyage.puzzles[each(0..10)]
  expect Sieve().passes(puzzle, puzzle.solution) and not Sieve().passes(puzzle, puzzle.start)
}

test "notes that could go either way are settled in each way that's answered" {
  guesses: List<Guess> = [
    Guess { beat: 0, note: :low, is_loud: none },
    Guess { beat: 1, note: :high, is_loud: true },
    Guess { beat: 1, note: :low, is_loud: none },
    Guess { beat: 2, note: :low, is_loud: none },
    Guess { beat: 3, note: :low, is_loud: none },
    Guess { beat: 4, note: :low, is_loud: false },
  ]
  ways = answered_ways(Request { tune: [:high, :low], loudness: 50 }, guesses)
  expect ways.map(way => way.map(it => it.beat)) == [[1, 2], [1, 3]]
}
