import ./choir { Buoy, Choir, Limits }
import ./hearing { Scene }

// The whale that's being called comes first in the scene, and its sleeping neighbors follow.
pub data Puzzle {
  title: Text,
  brief: Text,
  hint: Text,
  scene: Scene,
  limits: Limits,
  start: List<Buoy>,
  solution: List<Buoy>,
}

pub fn Puzzle.starting_choir(self) -> Choir {
  Choir.of(@limits, @start) else panic("a puzzle's first buoys break its limits")
}

pub fn Puzzle.solving_choir(self) -> Choir {
  Choir.of(@limits, @solution) else panic("a puzzle's solution breaks its limits")
}

pub fn Puzzle.is_solved_by(self, buoys: [Buoy]) -> Bool {
  claim if result { @limits.allow(buoys) }

  choir = Choir.of(@limits, buoys) else return false
  hearing.is_solved(@scene.hearings(choir))
}
