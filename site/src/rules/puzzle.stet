import ./choir { Buoy, Choir, Limits }
import ./ear { height_per_loudness }
import ./hearing { Scene }

// The whale that's being called comes first in the scene, and its sleeping neighbors follow.
pub data Puzzle {
  title: Text,
  brief: Text,
  hint: Text,
  scene: Scene,
  limits: Limits,
  start: List<Buoy>,
  solution: List<Buoy>,
}

// Just one whale is waiting, and it takes a real sound to get its answer.
pub spec fn Puzzle.calls_one_whale(self) -> Bool {
  whales = @scene.whales
  whales.size > 0
    and whales[0].role is :waiting(request)
    and request.tune.size > 0
    and request.loudness > 0
    and every i in 1..whales.size { whales[i].role is :asleep(_) }
}

// So a tip never has to haul a buoy in, on its way to the solution.
pub spec fn Puzzle.leaves_no_buoy_spare(self) -> Bool { @solution.size == @limits.buoys }

// No sleeper's limit is over a third of what the called whale needs.
pub spec fn Puzzle.asks_for_a_hush(self) -> Bool {
  every called in @scene.whales {
    every sleeper in @scene.whales {
      if called.role is :waiting(request) and sleeper.role is :asleep(limit) {
        3 * limit <= request.loudness
      }
    }
  }
}

// No buoys solve such a puzzle while a sleeper hears more than that third, even for one tick.
pub proof fn is_solved_only_in_a_hush(puzzle: Puzzle, singers: Choir) {
  require puzzle.asks_for_a_hush()

  spec hearings = puzzle.scene.hearings(singers)
  claim every called in puzzle.scene.whales {
    every heard in hearings {
      if hearing.is_solved(hearings)
          and called.role is :waiting(request)
          and heard.whale.role is :asleep(_) {
        every sample in heard.samples { 3 * sample.abs() <= request.loudness * height_per_loudness }
      }
    }
  }
}

pub fn Puzzle.starting_choir(self) -> Choir {
  Choir.of(@limits, @start) else panic("a puzzle's first buoys break its limits")
}

pub fn Puzzle.solving_choir(self) -> Choir {
  Choir.of(@limits, @solution) else panic("a puzzle's solution breaks its limits")
}

pub fn Puzzle.is_solved_by(self, buoys: [Buoy]) -> Bool {
  // It's the page's own verdict, from all of the puzzle's whales.
  claim result
    == (Choir.of(@limits, buoys) is some(allowed) and hearing.is_solved(@scene.hearings(allowed)))
  claim if result { @limits.allow(buoys) }

  choir = Choir.of(@limits, buoys) else return false
  hearing.is_solved(@scene.hearings(choir))
}
