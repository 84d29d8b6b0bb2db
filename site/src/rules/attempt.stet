// The player's buoys in one puzzle, and whether they've had help.
import ./choir { Choir, Limits }
import ./records { Kept }

// Buoys are saved, undone and redone together with whether they had help, so they can't lose that.
pub data Attempt { singers: Choir, is_helped: Bool }

// Being offered help changes nothing that Undo could take back.
pub fn Attempt.is_a_step_from(self, before: Attempt) -> Bool {
  @singers != before.singers or (before.is_helped and not @is_helped)
}

// Returns none if the set breaks the limits, or is empty, since the last buoy can't be hauled in.
pub fn Attempt.from_kept(set: Kept, limits: Limits) -> Attempt? {
  claim (result is not none) == (set.buoys.size > 0 and limits.allow(set.buoys))
  claim if result is some(it) {
    it.singers.buoys == set.buoys and it.singers.limits == limits and it.is_helped == set.is_helped
  }

  if set.buoys.is_empty() { return none }
  Attempt { singers: try Choir.of(limits, set.buoys), is_helped: set.is_helped }
}

pub fn Attempt.go_back_to(edit self, kept: Attempt) {
  claim @singers == kept.singers

  // Buoys that had help come back with it, and only Start over clears any.
  claim @is_helped == (old @is_helped or (kept.is_helped and kept.singers != old @singers))

  // Whatever it changes, it's a step for Undo to take back.
  claim self == old self or @is_a_step_from(old self)

  if kept.singers == @singers { return }
  self = Attempt { ..kept, is_helped: kept.is_helped or @is_helped }
}
