// The puzzle that's open, and what the player has done with it.
import ./rules/voyage

pub var number = 1
pub var puzzle = voyage.puzzles[0]
pub var choir = voyage.puzzles[0].starting_choir()

pub live hearings = @puzzle.scene.hearings(@choir)

pub fn open(wanted: Int) {
  @number = wanted
  @puzzle = voyage.puzzles[wanted - 1]
  @choir = @puzzle.starting_choir()
}
