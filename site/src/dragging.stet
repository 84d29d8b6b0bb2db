// A buoy that's dragged about the chart.
import page
import ./changes
import ./game
import ./history
import ./holds
import ./rules/sea { Point }

// The buoy that's held, or that a press would take. The browser would pick the one on top.
pub var aimed_at = 0

// Where the latest drag began. The buoy moves as far as the pointer has since then, so it doesn't
// jump when it's held.
data Start { buoy: Point, client_x: F64, client_y: F64 }
var start: Start? = none

// The pointer has to be within some buoy's reach, and so it's within the nearest one's.
pub fn aim(event: PointerEvent) {
  if holds.has_buoy { return }
  chart = page.rect("#chart") else panic("the buoys are on the chart")
  scale = F64(sea.width) / chart.width
  at = Point.nearest((event.client_x - chart.x) * scale, (event.client_y - chart.y) * scale)
  @aimed_at = game.singers.nearest_to(at) else panic("the pointer is on a buoy")
}

pub fn grab(event: PointerEvent) {
  if event.button != 0 { return }

  // The first finger keeps its buoy. If the same pointer presses again, its release was missed.
  if holds.has_buoy and holds.buoy_holder != event.id { return }
  holds.drop_the_buoy()
  aim(event)
  history.end_gesture()
  holds.begin(:buoy, event.id)
  buoy = game.singers.buoys[@aimed_at].at
  @start = Start { buoy, client_x: event.client_x, client_y: event.client_y }
}

// The event has to be the chart's, since its width gives the scale.
pub fn follow(event: PointerEvent) {
  if holds.buoy_holder != event.id { return }
  from = @start else panic("a buoy is held only once it's been grabbed")
  scale = F64(sea.width) / event.width
  x = F64(from.buoy.x) + (event.client_x - from.client_x) * scale
  y = F64(from.buoy.y) + (event.client_y - from.client_y) * scale
  changes.drag_buoy(@aimed_at, Point.nearest(x, y))
}

// The page may never hear the release of a buoy that has gone.
task drop_a_lost_buoy {
  run while holds.has_buoy and @aimed_at >= game.singers.buoys.size

  holds.drop_the_buoy()
}
