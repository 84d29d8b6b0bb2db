// Which puzzle is open.
import ./logbook
import ./rules/open_sea
import ./rules/voyage

// The voyage's puzzles are numbered from 1, and the open sea's carry on from them.
pub var number = max(1, logbook.last_opened())
pub live is_open_sea = @number > voyage.puzzles.size

pub live puzzle = if @is_open_sea {
  open_sea.numbered(@number - voyage.puzzles.size)
} else {
  voyage.puzzles[@number - 1]
}

// To open a puzzle, call `sailing.open`, which also brings its buoys and whales on show.
pub fn turn_to(wanted: Int) { @number = wanted }
