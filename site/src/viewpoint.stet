// The whale and the beat that are on show.
import ./game

// The whale at which the player is listening, by its place in the scene.
pub var listener = 0
pub live heard = game.hearings[@listener]

// The beat that the water and the close-up show.
pub var beat = 0

// The water can show every beat at once, while the close-up stays on its own.
pub var shows_all_beats = false

pub fn listen_as(whale: Int) { @listener = whale }

pub fn look_at(chosen: Int) { (@beat, @shows_all_beats) = (chosen, false) }

pub fn toggle_all_beats() { @shows_all_beats = not @shows_all_beats }

pub fn reset() { (@listener, @beat, @shows_all_beats) = (0, 0, false) }
