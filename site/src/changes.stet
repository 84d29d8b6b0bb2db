// The changes that a player can make to the buoys.
import ./course
import ./game
import ./history { Gesture }
import ./holds { Control }
import ./rules/attempt { Attempt, Origin }
import ./rules/choir { Buoy, Choir }
import ./rules/sea { Direction, Point }

pub fn drag_buoy(index: Int, to: Point) {
  at = game.singers.limits.bank.nearest(to)
  change_buoy(index, :moving(index), buoy => Buoy { ..buoy, at }, held: :buoy)
}

pub fn walk_buoy(index: Int, direction: Direction, steps: u8) {
  bank = course.puzzle.limits.bank
  change_buoy(index, :moving(index), it => Buoy { ..it, at: bank.walk(it.at, direction, steps) })
}

pub table Setting | label: Str {
  delay           | "Delay"
  volume          | "Volume"
  rests           | "Rest"
}

pub fn set(index: Int, setting: Setting, amount: Int, held: Control? = none) {
  match setting {
    :delay => {
      delay = choir.Delay.of(amount) else return
      change_buoy(index, :delaying(index), buoy => Buoy { ..buoy, delay }, held: held)
    }
    :volume => {
      volume = choir.Volume.of(amount) else return
      change_buoy(index, :fading(index), buoy => Buoy { ..buoy, volume }, held: held)
    }
    :rests => {
      // Unlike the other two, each change of a rest is a step of Undo, even within one drag.
      rests = choir.Rests.of(amount) else return
      change_buoy(index, :alone, buoy => Buoy { ..buoy, rests }, held: held)
    }
  }
}

pub fn moor() { game.change(:alone, (edit it) => it.singers.moor()) }

pub fn haul_in() { game.change(:alone, (edit it) => it.singers.haul_in()) }

pub fn start_over() {
  first = course.puzzle.starting_choir()
  game.change(:alone, (edit it) => it = Attempt { singers: first, is_helped: false })
}

pub fn show_solution() { take_help(course.puzzle.solving_choir()) }

pub fn take_help(given: Choir) {
  game.change(:alone, (edit it) => it = Attempt { singers: given, is_helped: true })
}

pub fn mark_as_helped() { game.change(:alone, (edit it) => it.is_helped = true) }

// `held` is the kind of control that the change came through, if it's one that can be held.
fn change_buoy(index: Int, gesture: Gesture, changed: fn(Buoy) -> Buoy, held: Control? = none) {
  // This has to be read before `game.change` catches up with the other tabs.
  origin = Origin {
    was_shown_helped: game.is_helped,
    was_held_helped: held is some(control) and holds.began_with_help(control),
  }

  game.change(gesture, (edit it) => it.change_buoy(index, origin, changed))
}
