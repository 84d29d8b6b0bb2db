// Keep and Bring back.
import ./course
import ./game
import ./logbook
import ./rules/attempt { Attempt }

live kept: Attempt? = if logbook.kept_in(course.number) is some(set) {
  Attempt.from_kept(set, course.puzzle.limits)
} else {
  none
}

pub live is_kept = @kept?.singers == game.singers
pub live can_bring_back = @kept is not none and not @is_kept

// It doesn't catch up first, or it could keep buoys that the player has never seen.
pub fn keep() {
  claim never uses logbook.record_buoys

  logbook.record_kept(course.number, game.singers.buoys, game.is_helped)
}

pub fn bring_back() {
  game.change(:alone, (edit it) => {
    if @kept is some(set) { it.go_back_to(set) }
  })
}
