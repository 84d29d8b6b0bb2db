// The puzzle that's open, and what the player has done with it.
import ./history { Gesture }
import ./logbook
import ./rules/attempt { Attempt }
import ./rules/choir { Buoy, Choir }
import ./rules/open_sea
import ./rules/sea { Direction, Point }
import ./rules/voyage

// The voyage's puzzles are numbered from 1, and the open sea's carry on from them.
pub var number = max(1, logbook.last_opened())
pub live is_open_sea = @number > voyage.puzzles.size

pub live puzzle = if @is_open_sea {
  open_sea.numbered(@number - voyage.puzzles.size)
} else {
  voyage.puzzles[@number - 1]
}

var attempt = remembered_attempt()
pub live singers = @attempt.singers
pub live is_helped = @attempt.is_helped

live kept: Attempt? = if logbook.kept_in(@number) is some(set) {
  Attempt.from_kept(set, @puzzle.limits)
} else {
  none
}

pub live is_kept = @kept?.singers == @singers
pub live can_bring_back = @kept is not none and not @is_kept

pub live hearings = @puzzle.scene.hearings(@singers)

// The whale at which the player is listening, by its place in the scene.
pub var listener = 0
pub live heard = @hearings[@listener]

// The beat that the water and the close-up show.
pub var beat = 0
pub live beats = @puzzle.scene.beats(@singers)

// The water can show every beat at once, while the close-up stays on its own.
pub var shows_all_beats = false

pub fn open(wanted: Int) {
  if wanted == @number { return }
  @number = wanted
  @attempt = remembered_attempt()
  (@listener, @beat, @shows_all_beats) = (0, 0, false)
  history.clear()
  logbook.record_opening(wanted)
}

// Goes to the next puzzle of the open sea that hasn't been solved.
pub fn sail_on() {
  var next = max(@number, voyage.puzzles.size) + 1
  while logbook.is_solved(next) { next += 1 }
  open(next)
}

pub live can_sail_back = @number > voyage.puzzles.size + 1

// Goes to the open sea's puzzle before this one, solved or not.
pub fn sail_back() {
  if @can_sail_back { open(@number - 1) }
}

fn remembered_attempt() -> Attempt {
  Attempt { singers: remembered_choir(), is_helped: logbook.is_helped(@number) }
}

fn remembered_choir() -> Choir {
  buoys = logbook.buoys_in(@number) else return @puzzle.starting_choir()
  Choir.of(@puzzle.limits, buoys) else @puzzle.starting_choir()
}

task follow_other_tabs {
  restart on logbook.buoys_in(@number), logbook.is_helped(@number)

  catch_up()
}

// Takes the buoys that another tab has saved. Undo starts afresh, or it would erase them.
pub fn catch_up() {
  logbook.read_again()
  saved = remembered_attempt()
  if saved == @attempt { return }
  if saved.is_a_step_from(@attempt) { history.clear() }
  @attempt = saved
}

fn remember_buoys() { logbook.record_buoys(@number, @singers.buoys, @is_helped) }

pub fn listen_as(whale: Int) { @listener = whale }

pub fn look_at(chosen: Int) { (@beat, @shows_all_beats) = (chosen, false) }

pub fn toggle_all_beats() { @shows_all_beats = not @shows_all_beats }

pub fn move_buoy(index: Int, to: Point) {
  at = @singers.limits.bank.nearest(to)
  change_buoy(index, :moving(index), buoy => Buoy { ..buoy, at })
}

pub fn walk_buoy(index: Int, direction: Direction, steps: u8) {
  bank = @puzzle.limits.bank
  change_buoy(index, :moving(index), it => Buoy { ..it, at: bank.walk(it.at, direction, steps) })
}

pub fn set_delay(index: Int, ticks: Int) {
  delay = choir.Delay.of(ticks) else return
  change_buoy(index, :delaying(index), buoy => Buoy { ..buoy, delay })
}

pub fn set_volume(index: Int, percent: Int) {
  volume = choir.Volume.of(percent) else return
  change_buoy(index, :fading(index), buoy => Buoy { ..buoy, volume })
}

// Unlike a delay or a volume, each change of a rest is a step of Undo, even within one drag.
pub fn set_rests(index: Int, beats: Int) {
  rests = choir.Rests.of(beats) else return
  change_buoy(index, :alone, buoy => Buoy { ..buoy, rests })
}

pub fn moor() { change(:alone, (edit it) => it.singers.moor()) }

pub fn haul_in() { change(:alone, (edit it) => it.singers.haul_in()) }

pub fn start_over() {
  change(:alone, (edit it) => it = Attempt { singers: @puzzle.starting_choir(), is_helped: false })
}

// It doesn't catch up first, or it could keep buoys that the player has never seen.
pub fn keep() {
  claim never uses logbook.record_buoys

  logbook.record_kept(@number, @singers.buoys, @is_helped)
}

pub fn bring_back() {
  change(:alone, (edit it) => {
    if @kept is some(set) { it.go_back_to(set) }
  })
}

pub fn show_solution() { take_help(@puzzle.solving_choir()) }

pub fn take_help(given: Choir) {
  change(:alone, (edit it) => it = Attempt { singers: given, is_helped: true })
}

pub fn mark_as_helped() { change(:alone, (edit it) => it.is_helped = true) }

pub fn step_back() { retrace((edit it) => history.go_back(edit it)) }

pub fn step_forward() { retrace((edit it) => history.go_forward(edit it)) }

// Undo and Redo can bring help back, but only Start over clears it.
fn retrace(take_step: fn(edit Attempt) -> Bool) {
  catch_up()
  var retraced = copy @attempt
  if not take_step(edit retraced) { return }
  @attempt = Attempt { ..retraced, is_helped: retraced.is_helped or @is_helped }
  remember_buoys()
}

fn change_buoy(index: Int, gesture: Gesture, changed: fn(Buoy) -> Buoy) {
  // The player is working from the buoys on show, though another tab may have started over.
  was_helped = @is_helped
  change(gesture, (edit it) => {
    buoy = it.singers.buoys.get(index) else return
    it.singers.set(index, changed(buoy))
    if was_helped { it.is_helped = true }
  })
}

fn change(gesture: Gesture, make_change: fn(edit Attempt)) {
  catch_up()
  var changed = copy @attempt
  make_change(edit changed)
  if changed == @attempt { return }
  if changed.is_a_step_from(@attempt) { history.record(@attempt, gesture) }
  @attempt = changed
  remember_buoys()
}
