// The ways from one puzzle to another.
import ./course
import ./game
import ./logbook
import ./rules/voyage
import ./viewpoint

pub fn open(wanted: Int) {
  if wanted == course.number { return }
  course.turn_to(wanted)
  game.resume()
  viewpoint.reset()
  logbook.record_opening(wanted)
}

// Goes to the next puzzle of the open sea that hasn't been solved.
pub fn sail_on() {
  var next = max(course.number, voyage.puzzles.size) + 1
  while logbook.is_solved(next) { next += 1 }
  open(next)
}

pub live can_sail_back = course.number > voyage.puzzles.size + 1

// Goes to the open sea's puzzle before this one, solved or not.
pub fn sail_back() {
  if @can_sail_back { open(course.number - 1) }
}
