import ./choir { Buoy, Choir, Limits }
import ./hearing { Scene }

// The whale that's being called comes first in the scene, and its sleeping neighbors follow.
pub data Puzzle {
  title: Text,
  brief: Text,
  hint: Text,
  scene: Scene,
  limits: Limits,
  start: List<Buoy>,
  solution: List<Buoy>,
}

// Just one whale is waiting, and it takes a real sound to get its answer.
pub spec fn Puzzle.calls_one_whale(self) -> Bool {
  whales = @scene.whales
  whales.size > 0
    and whales[0].role is :waiting(request)
    and request.tune.size > 0
    and request.loudness > 0
    and every i in 1..whales.size { whales[i].role is :asleep(_) }
}

pub fn Puzzle.starting_choir(self) -> Choir {
  Choir.of(@limits, @start) else panic("a puzzle's first buoys break its limits")
}

pub fn Puzzle.solving_choir(self) -> Choir {
  Choir.of(@limits, @solution) else panic("a puzzle's solution breaks its limits")
}

pub fn Puzzle.is_solved_by(self, buoys: [Buoy]) -> Bool {
  // It's the page's own verdict, from all of the puzzle's whales.
  claim result
    == (Choir.of(@limits, buoys) is some(allowed) and hearing.is_solved(@scene.hearings(allowed)))
  claim if result { @limits.allow(buoys) }

  choir = Choir.of(@limits, buoys) else return false
  hearing.is_solved(@scene.hearings(choir))
}
