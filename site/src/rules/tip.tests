import random { Rng }
import ./open_sea
import ./sea { Point }
import ./voyage

fn numbered(number: Int) -> Puzzle {
  if number <= 10 { voyage.puzzles[number - 1] } else { open_sea.numbered(number - 10) }
}

fn choir_in(puzzle: Puzzle, buoys: [Buoy]) -> Choir {
  Choir.of(puzzle.limits, buoys) else panic("the buoys break the limits")
}

fn tip_in(puzzle: Puzzle, buoys: [Buoy]) -> Tip {
  for_buoys(puzzle, choir_in(puzzle, buoys)) else panic("the buoys solve it already")
}

test "of two delays that are 22 steps away, the earlier buoy's is the tip" {
  puzzle = numbered(1)
  [a, b] = puzzle.start else panic("there should be two buoys")
  expect puzzle.is_solved_by([a, Buoy { ..b, delay: 38 }])
  tip = tip_in(puzzle, puzzle.start)
  expect tip.singers.buoys == [Buoy { ..a, delay: 22 }, b]
  expect tip.figures == [90, 20] and tip.solves
}

test "a tie within one buoy goes to its delay before its volume, and then to the lower value" {
  puzzle = numbered(1)
  (a, b) =
    (Buoy { at: Point(130, 156), delay: 146 }, Buoy { at: Point(130, 208), delay: 39, volume: 80 })
  expect puzzle.is_solved_by([Buoy { ..a, volume: 99 }, b])
  expect tip_in(puzzle, [a, b]).singers.buoys == [Buoy { ..a, delay: 147 }, b]

  (c, d) = (Buoy { at: Point(130, 152), delay: 75 }, Buoy { at: Point(130, 208), delay: 41 })
  expect puzzle.is_solved_by([Buoy { ..c, delay: 97 }, d])
  expect tip_in(puzzle, [c, d]).singers.buoys == [Buoy { ..c, delay: 53 }, d]
}

test "a volume or a rest can be the tip" {
  quieter = tip_in(numbered(5), [Buoy { at: Point(169, 143) }])
  expect quieter.singers.buoys == [Buoy { at: Point(169, 143), volume: 97 }]
  expect quieter.figures == [68, 21] and quieter.solves

  later = tip_in(numbered(8), [
    Buoy { at: Point(630, 252), delay: 61, volume: 78 },
    Buoy { at: Point(637, 290), delay: 53, volume: 78 },
    Buoy { at: Point(668, 266), volume: 78, rests: 2 },
    Buoy { at: Point(609, 285), delay: 54, volume: 78, rests: 1 },
  ])
  expect later.change
    == Change { index: 3, buoy: Buoy { at: Point(609, 285), delay: 54, volume: 78, rests: 2 } }
  expect later.figures == [63, 17] and later.solves
}

test "where no slider will do, one buoy is moved and the others stay as they are" {
  puzzle = numbered(7)
  buoys: List<Buoy> = [
    Buoy { at: Point(177, 55), delay: 40, volume: 89 },
    Buoy { at: Point(87, 148) },
    Buoy { at: Point(87, 114), volume: 72 },
  ]
  expect plain_slider_tip(puzzle, buoys) is none
  tip = tip_in(puzzle, buoys)
  index = tip.change.index
  expect tip.solves and tip.singers.buoys[index].at != buoys[index].at
  expect [0, 1, 2].filter(i => tip.singers.buoys[i] != buoys[i]) == [index]
}

test "the search puts back a buoy that's astray or missing, whatever its letter" {
  set_time_limit(120s)
  puzzle = numbered(each(1..=14))
  for lost in 0..puzzle.solution.size {
    var others = puzzle.solution.reversed()
    _ = others.remove(lost)
    for buoys in [others, [Buoy { at: puzzle.limits.bank.center }] + others] {
      change = by_one_buoy(Sieve(), puzzle, buoys) else panic("the search missed")
      expect puzzle.is_solved_by(change.made_to(buoys))
    }
  }
}

test "buoys that solve the puzzle get no tip" {
  puzzle = numbered(each(1..=11))
  expect for_buoys(puzzle, puzzle.solving_choir()) is none
}

// README.md's rule for a slider's tip, with every set of buoys heard out in full. The fewest steps
// win, and a tie goes to the earlier buoy, then to delay, volume and rest, then to the lower value.
fn plain_slider_tip(puzzle: Puzzle, buoys: [Buoy]) -> List<Buoy>? {
  for steps in 1..=160 {
    for index, buoy in buoys {
      for slider in ["delay", "volume", "rest"] {
        for by in [-steps, steps] {
          var tried: List<Buoy> = buoys
          match slider {
            "delay" => tried[index].delay = choir.Delay.of(buoy.delay + by) else continue
            "volume" => tried[index].volume = choir.Volume.of(buoy.volume + by) else continue
            else => tried[index].rests = choir.Rests.of(buoy.rests + by) else continue
          }

          if puzzle.is_solved_by(tried) { return tried }
        }
      }
    }
  }

  none
}

// The solution, with a setting or two knocked out of true until it no longer works.
fn near_miss(edit rng: Rng, puzzle: Puzzle) -> List<Buoy> {
  var buoys = copy puzzle.solution
  while puzzle.is_solved_by(buoys) or rng.below(3) == 0 {
    edit buoy = buoys[rng.below(buoys.size)]
    match rng.below(5) {
      0 => buoy.delay = rng.below(161)
      1 => buoy.delay = (buoy.delay + rng.below(13) - 6).clamp(0, 160)
      2 => buoy.volume = rng.below(11) * 10
      3 => buoy.rests = rng.below(puzzle.limits.rests + 1)
      else => buoy.at = puzzle.limits.bank.walk(buoy.at, sea.Direction.all[rng.below(4)], 4)
    }
  }

  buoys
}

test "the slider's tip is the one that trying every step in turn finds" {
  set_time_limit(120s)
  number = each(1..=12)
  puzzle = numbered(number)
  var rng = random.new(u64(number * 100 + each(0..5)))
  buoys = near_miss(edit rng, puzzle)
  if plain_slider_tip(puzzle, buoys) is some(expected) {
    expect tip_in(puzzle, buoys).singers.buoys == expected
  } else {
    expect by_one_slider(Sieve(), puzzle, buoys) is none
  }
}

fn expect_tips_to_solve(puzzle: Puzzle, buoys: [Buoy]) {
  var singers = choir_in(puzzle, buoys)
  for _ in 0..6 {
    tip = for_buoys(puzzle, singers) else break
    expect [0, 1, 2, 3].count(i => tip.singers.buoys.get(i) != singers.buoys.get(i)) == 1
    expect tip.solves == puzzle.is_solved_by(tip.singers.buoys)
    singers = tip.singers
  }

  expect puzzle.is_solved_by(singers.buoys)
}

test "six tips solve each puzzle from its first buoys, from one of them, and from none" {
  set_time_limit(120s)
  puzzle = numbered(each(1..=14))
  expect_tips_to_solve(puzzle, puzzle.start[..each(puzzle.start.size, 1, 0)])
}

test "six tips solve a puzzle from any buoys" (number: u8, drawn: List<Buoy>) {
  set_time_limit(120s)
  puzzle = numbered(Int(number) % 13 + 1)
  limits = puzzle.limits
  buoys = drawn[..min(drawn.size, limits.buoys)].map(it => Buoy {
    ..it,
    at: limits.bank.nearest(it.at),
    rests: min(it.rests, limits.rests),
  })

  expect_tips_to_solve(puzzle, buoys)
}
