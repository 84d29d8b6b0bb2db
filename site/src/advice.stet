// The tip that the player has asked for.
import ./changes
import ./course
import ./game
import ./rules/choir { Choir }
import ./rules/tip { Tip }

// There's no tip if the buoys solve the puzzle already.
pub data Advice { puzzle: Int, singers: Choir, tip: Tip? }

var given: Advice? = none

pub live shown: Advice? = if @given is some(advice) and still_holds(advice) { advice } else { none }

// Advice is only for the buoys that it was given for, and a tip doesn't outlast Start over.
fn still_holds(advice: Advice) -> Bool {
  advice.puzzle == course.number
    and advice.singers == game.singers
    and (advice.tip is none or game.is_helped)
}

// Once it's withdrawn, it doesn't come back with those buoys.
task withdraw {
  run while @given is not none and @shown is none

  close()
}

pub fn ask() {
  game.catch_up()
  found = tip.for_buoys(course.puzzle, game.singers)
  @given = Advice { puzzle: course.number, singers: game.singers, tip: found }
  if found is not none { changes.mark_as_helped() }
}

pub fn follow() {
  game.catch_up()
  taken = @shown?.tip else return
  changes.take_help(taken.singers)
  if taken.solves { close() } else { ask() }
}

pub fn close() { @given = none }
