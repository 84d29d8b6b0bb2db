// The one change that's suggested to a player who's stuck.
import ./berths
import ./choir { Buoy, Change, Choir, longest_delay }
import ./hearing
import ./puzzle { Puzzle }
import ./sieve { Sieve }

pub data Tip {
  change: Change,
  // The rest is how things stand once it's taken. There's a figure for each whale.
  singers: Choir,
  figures: List<Int>,
  solves: Bool,
}

// Returns none if the buoys solve the puzzle as they are.
pub fn for_buoys(puzzle: Puzzle, singers: Choir) -> Tip? {
  sieve = Sieve()
  if hearing.is_solved(puzzle.scene.hearings(singers)) { return none }
  change = by_one_slider(sieve, puzzle, singers.buoys)
    else by_one_buoy(sieve, puzzle, singers.buoys)
    else toward(puzzle.solution, singers.buoys)
  changed = Choir.of(puzzle.limits, change.made_to(singers.buoys))
    else panic("a tip breaks the puzzle's limits")
  hearings = puzzle.scene.hearings(changed)
  Tip {
    change,
    singers: changed,
    figures: hearings.map(heard => heard.figure()),
    solves: hearing.is_solved(hearings),
  }
}

data Nudge { steps: Int, change: Change }

fn by_one_slider(sieve: Sieve, puzzle: Puzzle, buoys: [Buoy]) -> Change? {
  // They're listed in the order that settles ties, which the sort keeps.
  var nudges = List<Nudge>()
  for index, buoy in buoys {
    for delay in 0..=longest_delay { nudges.push(nudge(index, buoy, Buoy { ..buoy, delay })) }
    for volume in 0..=100 { nudges.push(nudge(index, buoy, Buoy { ..buoy, volume })) }
    for rests in 0..=puzzle.limits.rests { nudges.push(nudge(index, buoy, Buoy { ..buoy, rests })) }
  }

  // A buoy that stays silent changes nothing, whenever it sings.
  nudges.retain(it => it.steps > 0 and it.change.buoy.volume + buoys[it.change.index].volume > 0)
  nudges.sort_by(it => it.steps)
  nudges.first_where(it => sieve.passes(puzzle, it.change.made_to(buoys)))?.change
}

fn nudge(index: Size, from: Buoy, to: Buoy) -> Nudge {
  steps =
    (to.delay - from.delay).abs() + (to.volume - from.volume).abs() + (to.rests - from.rests).abs()
  Nudge { steps, change: Change { index, buoy: to } }
}

const most_leads = 100

fn by_one_buoy(sieve: Sieve, puzzle: Puzzle, buoys: [Buoy]) -> Change? {
  leads = berths.leads(puzzle, buoys)
  leads[..min(leads.size, most_leads)].first_where(it => sieve.passes(puzzle, it.made_to(buoys)))
}

// Gives one more buoy its place in the solution. Mooring comes first, since that keeps all of the
// player's buoys for the next tip to build on.
fn toward(solution: [Buoy], buoys: [Buoy]) -> Change {
  if buoys.size < solution.size {
    return Change { index: buoys.size, buoy: solution[buoys.size] }
  }

  for index, buoy in solution {
    if buoys[index] != buoy { return Change { index, buoy } }
  }

  panic("a puzzle's solution doesn't solve it, or leaves a buoy spare")
}
