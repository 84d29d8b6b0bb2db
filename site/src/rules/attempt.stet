// The player's buoys in one puzzle, and whether they've had help.
import ./choir { Buoy, Choir, Limits }
import ./records { Kept }

// Buoys are saved, undone and redone together with whether they had help, so they can't lose that.
pub data Attempt { singers: Choir, is_helped: Bool }

// Being offered help changes nothing that Undo could take back.
pub fn Attempt.is_a_step_from(self, before: Attempt) -> Bool {
  @singers != before.singers or (before.is_helped and not @is_helped)
}

// Returns none if the set breaks the limits, or is empty, since the last buoy can't be hauled in.
pub fn Attempt.from_kept(set: Kept, limits: Limits) -> Attempt? {
  claim (result is not none) == (set.buoys.size > 0 and limits.allow(set.buoys))
  claim if result is some(it) {
    it.singers.buoys == set.buoys and it.singers.limits == limits and it.is_helped == set.is_helped
  }

  if set.buoys.is_empty() { return none }
  Attempt { singers: try Choir.of(limits, set.buoys), is_helped: set.is_helped }
}

pub fn Attempt.go_back_to(edit self, kept: Attempt) {
  claim @singers == kept.singers

  // Buoys that had help come back with it, and only Start over clears any.
  claim @is_helped == (old @is_helped or (kept.is_helped and kept.singers != old @singers))

  // Whatever it changes, it's a step for Undo to take back.
  claim self == old self or @is_a_step_from(old self)

  if kept.singers == @singers { return }
  self = Attempt { ..kept, is_helped: kept.is_helped or @is_helped }
}

// Whether the puzzle was helped in what the player was working from. Either record can be from
// before a Start over: a tab shows the old buoys until it hears of another tab's, and a pointer
// that's holding a buoy or a slider still marks its old place or amount.
pub data Origin { was_shown_helped: Bool, was_held_helped: Bool }

// The stars rest on this: Start over can't part a given value from its help, since a change to a
// buoy brings back the help of whatever it was made from.
pub fn Attempt.change_buoy(edit self, index: Int, origin: Origin, changed: fn(Buoy) -> Buoy) {
  spec is_moored = 0 <= index < old @singers.buoys.size
  claim @is_helped
    == (old @is_helped or origin.was_held_helped or (origin.was_shown_helped and is_moored))

  // Buoys never come out changed and unhelped, if there was help in any of it.
  claim if @singers.buoys != old @singers.buoys and not @is_helped {
    not old @is_helped and origin == Origin { was_shown_helped: false, was_held_helped: false }
  }

  if origin.was_held_helped { @is_helped = true }
  buoy = @singers.buoys.get(index) else return
  @singers.set(index, changed(buoy))
  if origin.was_shown_helped { @is_helped = true }
}
