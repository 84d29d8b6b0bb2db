// The buoy, or the sliders, that pointers are holding.
import page
import ./changes
import ./course
import ./game
import ./history
import ./rules/sea { Point }

// The buoy moves as far as the pointer has since it was pressed, so it doesn't jump when it's held.
data Hold {
  puzzle: Int,
  buoy: Int,
  from: Point,
  was_helped: Bool,
  pointer: Int,
  client_x: F64,
  client_y: F64,
}

var hold: Hold? = none
pub live is_holding = @hold is not none

// The buoy that's held, or that a press would take. The browser would pick the one on top.
pub var aimed_at = 0

// The pointer has to be within some buoy's reach, and so it's within the nearest one's.
pub fn aim(event: PointerEvent) {
  if @is_holding { return }
  chart = page.rect("#chart") else panic("the buoys are on the chart")
  scale = F64(sea.width) / chart.width
  at = Point.nearest((event.client_x - chart.x) * scale, (event.client_y - chart.y) * scale)
  @aimed_at = game.singers.nearest_to(at) else panic("the pointer is on a buoy")
}

pub fn grab(event: PointerEvent) {
  if event.button != 0 { return }

  // The first finger keeps its buoy. If the same pointer presses again, its release was missed.
  if @hold is some(held) and held.pointer != event.id { return }
  @hold = none
  aim(event)
  history.end_gesture()
  @hold = Hold {
    puzzle: course.number,
    buoy: @aimed_at,
    from: game.singers.buoys[@aimed_at].at,
    was_helped: game.is_helped,
    pointer: event.id,
    client_x: event.client_x,
    client_y: event.client_y,
  }
}

// The event has to be the chart's, since its width gives the scale.
pub fn follow(event: PointerEvent) {
  held = @hold else return
  if held.pointer != event.id { return }
  scale = F64(sea.width) / event.width
  x = F64(held.from.x) + (event.client_x - held.client_x) * scale
  y = F64(held.from.y) + (event.client_y - held.client_y) * scale

  // If Start over came in the middle of the drag, this brings back a place from before it.
  if held.was_helped { changes.mark_as_helped() }
  changes.move_buoy(held.buoy, Point.nearest(x, y))
}

// The pointers that came down on a slider while the puzzle was helped, and haven't lifted.
var sliding_with_help = Set<Int>()

pub fn grab_slider(event: PointerEvent) {
  if event.button == 0 and game.is_helped { @sliding_with_help.add(event.id) }
}

// If Start over came while a slider was held, the pointer still marks an amount from before it.
pub fn restore_help() {
  if not @sliding_with_help.is_empty() { changes.mark_as_helped() }
}

// Each puzzle has sliders of its own.
task drop_the_sliders {
  restart on course.number

  @sliding_with_help.clear()
}

// The whole page calls this, so if a context menu takes a release, the next click ends the hold.
pub fn release(event: PointerEvent) {
  if @hold?.pointer == event.id { @hold = none }
  _ = @sliding_with_help.swap_remove(event.id)
}

// The page may never hear the release of a buoy that has gone.
task drop_a_lost_buoy {
  run while @hold is some(held)
    and (held.puzzle != course.number or held.buoy >= game.singers.buoys.size)

  @hold = none
}
