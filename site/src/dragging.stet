// The buoy that a pointer is holding.
import ./game
import ./rules/sea { Point }

// The buoy moves as far as the pointer has since it was pressed, so it doesn't jump when it's held.
data Hold {
  puzzle: Int,
  buoy: Int,
  from: Point,
  was_helped: Bool,
  pointer: Int,
  client_x: F64,
  client_y: F64,
}

var hold: Hold? = none
pub live is_holding = @hold is not none

pub fn grab(buoy: Int, from: Point, event: PointerEvent) {
  if event.button != 0 { return }

  // The first finger keeps its buoy. If the same pointer presses again, its release was missed.
  if @hold is some(held) and held.pointer != event.id { return }
  game.end_gesture()
  @hold = Hold {
    puzzle: game.number,
    buoy,
    from,
    was_helped: game.is_helped,
    pointer: event.id,
    client_x: event.client_x,
    client_y: event.client_y,
  }
}

// The event has to be the chart's, since its width gives the scale.
pub fn follow(event: PointerEvent) {
  held = @hold else return
  if held.pointer != event.id { return }
  scale = F64(sea.width) / event.width
  x = F64(held.from.x) + (event.client_x - held.client_x) * scale
  y = F64(held.from.y) + (event.client_y - held.client_y) * scale

  // If Start over came in the middle of the drag, this brings back a place from before it.
  if held.was_helped { game.mark_as_helped() }
  game.move_buoy(held.buoy, Point.nearest(x, y))
}

// The whole page calls this, so if a context menu takes a release, the next click ends the hold.
pub fn release(event: PointerEvent) {
  if @hold?.pointer == event.id { @hold = none }
}

// The page may never hear the release of a buoy that has gone.
task drop_a_lost_buoy {
  run while @hold is some(held)
    and (held.puzzle != game.number or held.buoy >= game.singers.buoys.size)

  @hold = none
}
