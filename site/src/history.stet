// The steps that Undo and Redo take, in this tab and the open puzzle.
import extra/undo
import ./rules/attempt { Attempt }

var steps = undo.History<Attempt>.new()
pub live can_undo = @steps.can_undo()
pub live can_redo = @steps.can_redo()

// A run of changes to one buoy's place, delay or volume, such as a drag, is undone as one step.
// Any other change stands alone.
pub type Gesture = moving(buoy: Int) | delaying(buoy: Int) | fading(buoy: Int) | alone
var latest = Gesture.alone

pub fn record(before: Attempt, gesture: Gesture) {
  if gesture == :alone or gesture != @latest { @steps.record(before) }
  @latest = gesture
}

// The next change starts a step of its own.
pub fn end_gesture() { @latest = :alone }

pub fn clear() {
  @steps.clear()
  end_gesture()
}

// These two return false if there's no step to take.
pub fn go_back(edit shown: Attempt) -> Bool {
  end_gesture()
  @steps.undo(edit shown)
}

pub fn go_forward(edit shown: Attempt) -> Bool {
  end_gesture()
  @steps.redo(edit shown)
}
