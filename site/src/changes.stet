// The changes that a player can make to the buoys.
import ./course
import ./game
import ./history { Gesture }
import ./rules/attempt { Attempt }
import ./rules/choir { Buoy, Choir }
import ./rules/sea { Direction, Point }

pub fn move_buoy(index: Int, to: Point) {
  at = game.singers.limits.bank.nearest(to)
  change_buoy(index, :moving(index), buoy => Buoy { ..buoy, at })
}

pub fn walk_buoy(index: Int, direction: Direction, steps: u8) {
  bank = course.puzzle.limits.bank
  change_buoy(index, :moving(index), it => Buoy { ..it, at: bank.walk(it.at, direction, steps) })
}

pub table Setting | label: Str {
  delay           | "Delay"
  volume          | "Volume"
  rests           | "Rest"
}

pub fn set(index: Int, setting: Setting, amount: Int) {
  match setting {
    :delay => {
      delay = choir.Delay.of(amount) else return
      change_buoy(index, :delaying(index), buoy => Buoy { ..buoy, delay })
    }
    :volume => {
      volume = choir.Volume.of(amount) else return
      change_buoy(index, :fading(index), buoy => Buoy { ..buoy, volume })
    }
    :rests => {
      // Unlike the other two, each change of a rest is a step of Undo, even within one drag.
      rests = choir.Rests.of(amount) else return
      change_buoy(index, :alone, buoy => Buoy { ..buoy, rests })
    }
  }
}

pub fn moor() { game.change(:alone, (edit it) => it.singers.moor()) }

pub fn haul_in() { game.change(:alone, (edit it) => it.singers.haul_in()) }

pub fn start_over() {
  first = course.puzzle.starting_choir()
  game.change(:alone, (edit it) => it = Attempt { singers: first, is_helped: false })
}

pub fn show_solution() { take_help(course.puzzle.solving_choir()) }

pub fn take_help(given: Choir) {
  game.change(:alone, (edit it) => it = Attempt { singers: given, is_helped: true })
}

pub fn mark_as_helped() { game.change(:alone, (edit it) => it.is_helped = true) }

fn change_buoy(index: Int, gesture: Gesture, changed: fn(Buoy) -> Buoy) {
  // The player is working from the buoys on show, though another tab may have started over.
  was_helped = game.is_helped
  game.change(gesture, (edit it) => {
    buoy = it.singers.buoys.get(index) else return
    it.singers.set(index, changed(buoy))
    if was_helped { it.is_helped = true }
  })
}
