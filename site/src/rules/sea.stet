// The sea, seen from above. Sound crosses one unit of it in one tick, so a distance is also a time.
import json { Json }

pub const width = 720
pub const height = 360

// How far a cliff's face stands from the edge of the chart.
pub const cliff_depth = 30

pub type X = Int where 0 <= it <= width
pub type Y = Int where 0 <= it <= height
pub data Point { x: X, y: Y }
pub Point is Json

// No route is longer than this, even by way of a cliff.
pub const longest_route = 1500
pub type Distance = Int where 0 <= it <= longest_route

pub type Cliff = north | east
pub type Route = direct | echo(Cliff)

pub table Direction | x: Int | y: Int {
  left              | -1     | 0
  right             | 1      | 0
  up                | 0      | -1
  down              | 0      | 1
}

pub fn Point.new(x: X, y: Y) -> Point { Point { x, y } }

// The point of the chart that's nearest to a position, which may be outside it.
pub fn Point.nearest(x: F64, y: F64) -> Point {
  Point(x.round().to_int_clamped(0, width), y.round().to_int_clamped(0, height))
}

// The next point in that direction, or none at the chart's edge.
pub fn Point.beside(self, direction: Direction) -> Point? {
  Point(try X.of(@x + direction.x), try Y.of(@y + direction.y))
}

pub fn routes(cliff: Cliff?) -> List<Route> {
  if cliff is some(side) { [:direct, :echo(side)] } else { [:direct] }
}

// Where a sound seems to come from. An echo comes from its singer's mirror image in the cliff.
pub fn Route.source(self, singer: Point) -> (Int, Int) {
  match self {
    :direct => (singer.x, singer.y)
    :echo(:north) => (singer.x, 2 * cliff_depth - singer.y)
    :echo(:east) => (2 * (width - cliff_depth) - singer.x, singer.y)
  }
}

pub fn Route.length(self, singer: Point, listener: Point) -> Distance {
  (x, y) = @source(singer)
  length_of(listener.x - x, listener.y - y)
}

pub fn length_of(across: Int, down: Int) -> Distance {
  F64(across * across + down * down).sqrt().round().to_int_clamped(0, longest_route)
}

pub fn distance(from: Point, to: Point) -> Distance { length_of(to.x - from.x, to.y - from.y) }
