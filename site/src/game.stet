// The player's attempt at the open puzzle, which stays in step with the logbook and other tabs.
import ./course
import ./history { Gesture }
import ./logbook
import ./rules/attempt { Attempt }
import ./rules/choir { Choir }

var attempt = remembered_attempt()
pub live singers = @attempt.singers
pub live is_helped = @attempt.is_helped
pub live hearings = course.puzzle.scene.hearings(@singers)
pub live beats = course.puzzle.scene.beats(@singers.limits)

// Takes up a puzzle that has just been opened, where it was left.
pub fn resume() {
  @attempt = remembered_attempt()
  history.clear()
}

fn remembered_attempt() -> Attempt {
  Attempt { singers: remembered_choir(), is_helped: logbook.is_helped(course.number) }
}

fn remembered_choir() -> Choir {
  buoys = logbook.buoys_in(course.number) else return course.puzzle.starting_choir()
  Choir.of(course.puzzle.limits, buoys) else course.puzzle.starting_choir()
}

task follow_other_tabs {
  restart on logbook.buoys_in(course.number), logbook.is_helped(course.number)

  catch_up()
}

// Takes the buoys that another tab has saved. Undo starts afresh, or it would erase them.
pub fn catch_up() {
  logbook.read_again()
  saved = remembered_attempt()
  if saved == @attempt { return }
  if saved.is_a_step_from(@attempt) { history.clear() }
  @attempt = saved
}

fn remember_buoys() {
  logbook.record_buoys(course.number, @singers.buoys, @is_helped)
}

pub fn change(gesture: Gesture, make_change: fn(edit Attempt)) {
  catch_up()
  var changed = copy @attempt
  make_change(edit changed)
  if changed == @attempt { return }
  if changed.is_a_step_from(@attempt) { history.record(@attempt, gesture) }
  @attempt = changed
  remember_buoys()
}

pub fn step_back() { retrace((edit it) => history.go_back(edit it)) }

pub fn step_forward() { retrace((edit it) => history.go_forward(edit it)) }

// Undo and Redo can bring help back, but only Start over clears it.
fn retrace(take_step: fn(edit Attempt) -> Bool) {
  catch_up()
  var retraced = copy @attempt
  if not take_step(edit retraced) { return }
  @attempt = Attempt { ..retraced, is_helped: retraced.is_helped or @is_helped }
  remember_buoys()
}
