// The player's buoys, and the limits that a puzzle puts on them.
import json { Json }
import math { tau }
import ./sea { Direction, Point }

pub const most_buoys = 4
pub const longest_delay = 160
pub const most_rests = 2

pub type Delay = Int where 0 <= it <= longest_delay
pub type Volume = Int where 0 <= it <= 100
pub type Rests = Int where 0 <= it <= most_rests
pub type BuoyCount = Int where 1 <= it <= most_buoys
pub type Radius = Int where 10 <= it <= 180

// A buoy waits for `rests` whole beats and `delay` more ticks, and then sings the call.
pub data Buoy { at: Point, delay: Delay = 0, volume: Volume = 100, rests: Rests = 0 }
pub Buoy is Json

// A buoy to put in place of the one at `index`, or to moor if that's just past the last.
pub data Change { index: Size, buoy: Buoy }

pub fn Change.made_to(self, buoys: [Buoy]) -> List<Buoy> {
  require @index <= buoys.size
  claim result.size == max(buoys.size, @index + 1) and result[@index] == @buoy
  claim every other, before in buoys { other == @index or result[other] == before }

  var changed: List<Buoy> = buoys
  if @index < changed.size { changed[@index] = @buoy } else { changed.push(@buoy) }
  changed
}

// The round sandbank, which is the only place that's shallow enough to moor in.
pub data Bank { center: Point, radius: Radius }

pub fn Bank.holds(self, point: Point) -> Bool {
  claim result == ((point.x - @center.x).pow(2) + (point.y - @center.y).pow(2) <= @radius.pow(2))

  (across, down) = (point.x - @center.x, point.y - @center.y)
  across * across + down * down <= @radius * @radius
}

// The point itself if it's on the bank, and otherwise a place just inside the nearest edge.
pub fn Bank.nearest(self, point: Point) -> Point {
  if @holds(point) { return point }
  angle = F64(point.y - @center.y).atan2(F64(point.x - @center.x))

  // Staying a unit inside the edge leaves room for rounding.
  @toward(angle, F64(@radius - 1))
}

pub fn Bank.walk(self, from: Point, direction: Direction, steps: u8) -> Point {
  // It goes straight that way, and never backward or too far.
  spec gone = (result.x - from.x).abs() + (result.y - from.y).abs()
  claim gone <= steps
  claim result.x == from.x + gone * direction.x and result.y == from.y + gone * direction.y

  // It stays on the bank, and stops short only where the next step would leave the bank or the sea.
  claim result == from or @holds(result)
  claim every next: Point {
    is_next = next.x == result.x + direction.x and next.y == result.y + direction.y
    if is_next and gone < steps { not @holds(next) }
  }

  var at = from
  for done in 0..Int(steps) {
    invariant at.x == from.x + done * direction.x and at.y == from.y + done * direction.y

    ahead = at.beside(direction) else break
    if not @holds(ahead) { break }
    at = ahead
  }

  at
}

pub fn Bank.toward(self, angle: F64, distance: F64) -> Point {
  Point.nearest(F64(@center.x) + distance * angle.cos(), F64(@center.y) + distance * angle.sin())
}

pub data Limits { bank: Bank, buoys: BuoyCount, rests: Rests = 0 }

pub fn Limits.allow(self, buoys: [Buoy]) -> Bool {
  claim result
    == (buoys.size <= @buoys
      and every buoy in buoys { @bank.holds(buoy.at) and buoy.rests <= @rests })

  buoys.size <= @buoys and buoys.all(buoy => @bank.holds(buoy.at) and buoy.rests <= @rests)
}

pub type Choir { pub readonly limits: Limits, pub readonly buoys: List<Buoy> }
  claim @buoys.size <= @limits.buoys
  claim every buoy in @buoys { @limits.bank.holds(buoy.at) and buoy.rests <= @limits.rests }

pub fn Choir.of(limits: Limits, buoys: [Buoy]) -> Choir? {
  claim (result is none) == not limits.allow(buoys)
  claim if result is some(choir) { choir.buoys == buoys and choir.limits == limits }

  if limits.allow(buoys) { Choir { limits, buoys } } else { none }
}

pub fn Choir.has_room(self) -> Bool { @buoys.size < @limits.buoys }

// The buoy whose center is nearest to a point. A tie goes to the later one, which is drawn on top.
pub fn Choir.nearest_to(self, point: Point) -> Int? {
  claim (result is none) == @buoys.is_empty()
  claim if result is some(index) {
    0 <= index < @buoys.size and every other, buoy in @buoys {
      (least, gap) = (squared_gap(@buoys[index].at, point), squared_gap(buoy.at, point))
      if other > index { least < gap } else { least <= gap }
    }
  }

  least = try @buoys.map(buoy => squared_gap(buoy.at, point)).min()
  @buoys.find_last_where(buoy => squared_gap(buoy.at, point) == least)
}

// Distances are rounded, so they would make ties of their own.
fn squared_gap(from: Point, to: Point) -> Int {
  claim result == (to.x - from.x).pow(2) + (to.y - from.y).pow(2)

  (across, down) = (to.x - from.x, to.y - from.y)
  across * across + down * down
}

// Does nothing if there's no such buoy, or if the new one would break the limits.
pub fn Choir.set(edit self, index: Int, buoy: Buoy) {
  claim @buoys.size == old @buoys.size and @limits == old @limits
  claim every other in 0..@buoys.size { other == index or @buoys[other] == (old @buoys)[other] }
  claim if 0 <= index < @buoys.size
      and @limits.bank.holds(buoy.at)
      and buoy.rests <= @limits.rests {
    @buoys[index] == buoy
  } else {
    identical(self, old self)
  }

  if 0 <= index < @buoys.size and @limits.allow([buoy]) { @buoys[index] = buoy }
}

// Moors one more buoy, well clear of the others.
pub fn Choir.moor(edit self) {
  claim @limits == old @limits
  claim old @buoys.size <= @buoys.size <= old @buoys.size + 1
  claim every i, buoy in old @buoys { @buoys[i] == buoy }

  bank = @limits.bank
  spots = List.filled_by(8, i => bank.toward(tau * F64(i) / 8.0, F64(bank.radius) * 0.6))
  at = spots.max_by(spot => clearance(spot, @buoys)) else bank.center
  if @has_room() and bank.holds(at) { @buoys.push(Buoy { at }) }
}

fn clearance(spot: Point, buoys: [Buoy]) -> Int {
  buoys.map(buoy => sea.distance(spot, buoy.at)).min() else 0
}

// Hauls in the newest buoy, so that the others keep their letters.
pub fn Choir.haul_in(edit self) {
  claim @limits == old @limits
  claim @buoys == (old @buoys)[..max(0, old @buoys.size - 1)]

  _ = @buoys.pop()
}

pub table letter(index: Int) -> Str {
  0    => "A"
  1    => "B"
  2    => "C"
  else => "D"
}
