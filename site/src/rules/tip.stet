// The one change that's suggested to a player who's stuck.
import ./berths
import ./choir { Buoy, Change, Choir, longest_delay }
import ./hearing
import ./puzzle { Puzzle }
import ./sieve { Sieve }

pub data Tip {
  change: Change,
  // The rest is how things stand once it's taken. There's a figure for each whale.
  singers: Choir,
  figures: List<Int>,
  solves: Bool,
}

// Returns none if the buoys solve the puzzle as they are.
pub fn for_buoys(puzzle: Puzzle, singers: Choir) -> Tip? {
  claim (result is none) == hearing.is_solved(puzzle.scene.hearings(singers))

  // It changes or moors just one buoy, within the puzzle's limits.
  claim if result is some(tip) {
    tip.singers.limits == puzzle.limits
      and tip.singers.buoys.size == max(singers.buoys.size, tip.change.index + 1)
      and tip.singers.buoys.size <= singers.buoys.size + 1
      and tip.singers.buoys[tip.change.index] == tip.change.buoy
      and every i, before in singers.buoys {
        i == tip.change.index or tip.singers.buoys[i] == before
      }
  }

  // Its figures and verdict are those of the whales themselves.
  claim if result is some(tip) {
    hearings = puzzle.scene.hearings(tip.singers)
    tip.solves == hearing.is_solved(hearings)
      and tip.figures.size == hearings.size
      and every i, heard in hearings { tip.figures[i] == heard.figure() }
  }

  // If it doesn't solve the puzzle, it really is a step toward the solution.
  claim if result is some(tip) {
    tip.solves
      or astray(puzzle.solution, tip.singers.buoys) < astray(puzzle.solution, singers.buoys)
  }

  sieve = Sieve()
  if hearing.is_solved(puzzle.scene.hearings(singers)) { return none }
  change = by_one_slider(sieve, puzzle, singers.buoys)
    else by_one_buoy(sieve, puzzle, singers.buoys)
    else toward(puzzle.solution, singers.buoys)
  changed = Choir.of(puzzle.limits, change.made_to(singers.buoys))
    else panic("a tip breaks the puzzle's limits")
  hearings = puzzle.scene.hearings(changed)
  Tip {
    change,
    singers: changed,
    figures: hearings.map(heard => heard.figure()),
    solves: hearing.is_solved(hearings),
  }
}

// How many of the solution's buoys aren't in their places. No puzzle has over four.
spec fn astray(solution: [Buoy], buoys: [Buoy]) -> Int {
  range_list(0, 4).count(i => solution.get(i) != buoys.get(i))
}

// Tips stop only when the puzzle is solved, and from any buoys there are never over six in a row.
pub proof fn six_tips_solve(puzzle: Puzzle, choirs: [Choir]) {
  // Each choir is what the tip for the one before it gives.
  require every i in 1..choirs.size { for_buoys(puzzle, choirs[i - 1]) returns _ }
  require every i in 1..choirs.size { for_buoys(puzzle, choirs[i - 1])?.singers == choirs[i] }
  claim choirs.size - 1 <= 6

  // Every tip but the last leaves fewer buoys astray, and there were four at most.
  spec left = choirs.map(it => astray(puzzle.solution, it.buoys))
  if choirs.size > 6 {
    prove 4 >= left[0] > left[1] > left[2] > left[3] > left[4] > left[5] >= 0
  }
}

data Nudge { steps: Int, change: Change }

fn by_one_slider(sieve: Sieve, puzzle: Puzzle, buoys: [Buoy]) -> Change? {
  claim if result is some(change) { puzzle.is_solved_by(change.made_to(buoys)) }

  // They're listed in the order that settles ties, which the sort keeps.
  var nudges = List<Nudge>()
  for index, buoy in buoys {
    for delay in 0..=longest_delay { nudges.push(nudge(index, buoy, Buoy { ..buoy, delay })) }
    for volume in 0..=100 { nudges.push(nudge(index, buoy, Buoy { ..buoy, volume })) }
    for rests in 0..=puzzle.limits.rests { nudges.push(nudge(index, buoy, Buoy { ..buoy, rests })) }
  }

  // A buoy that stays silent changes nothing, whenever it sings.
  nudges.retain(it => it.steps > 0 and it.change.buoy.volume + buoys[it.change.index].volume > 0)
  nudges.sort_by(it => it.steps)
  nudges.first_where(it => sieve.passes(puzzle, it.change.made_to(buoys)))?.change
}

fn nudge(index: Size, from: Buoy, to: Buoy) -> Nudge {
  steps =
    (to.delay - from.delay).abs() + (to.volume - from.volume).abs() + (to.rests - from.rests).abs()
  Nudge { steps, change: Change { index, buoy: to } }
}

const most_leads = 100

fn by_one_buoy(sieve: Sieve, puzzle: Puzzle, buoys: [Buoy]) -> Change? {
  claim if result is some(change) { puzzle.is_solved_by(change.made_to(buoys)) }

  leads = berths.leads(puzzle, buoys)
  leads[..min(leads.size, most_leads)].first_where(it => sieve.passes(puzzle, it.made_to(buoys)))
}

// Gives one more buoy its place in the solution. Mooring comes first, since that keeps all of the
// player's buoys for the next tip to build on.
fn toward(solution: [Buoy], buoys: [Buoy]) -> Change {
  claim result.index <= buoys.size and solution.get(result.index) == result.buoy
  claim buoys.get(result.index) != result.buoy

  if buoys.size < solution.size {
    return Change { index: buoys.size, buoy: solution[buoys.size] }
  }

  for index, buoy in solution {
    if buoys[index] != buoy { return Change { index, buoy } }
  }

  panic("a puzzle's solution doesn't solve it, or leaves a buoy spare")
}
