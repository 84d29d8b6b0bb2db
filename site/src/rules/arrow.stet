// A steady wave, as an arrow whose length is its height and whose angle is how late it is. Waves of
// one note add up as their arrows do.
import ./song { Note }

pub data Arrow { x: F64 = 0.0, y: F64 = 0.0 }

pub fn Arrow.of(note: Note, lag: Int, height: F64) -> Arrow {
  angle = note.angle_at(F64(lag))
  Arrow { x: height * angle.cos(), y: height * angle.sin() }
}

pub fn Arrow.dot(self, other: Arrow) -> F64 { @x * other.x + @y * other.y }

pub fn Arrow.length(self) -> F64 { @dot(self).sqrt() }

pub fn Arrow.plus(self, other: Arrow) -> Arrow { Arrow { x: @x + other.x, y: @y + other.y } }

pub fn Arrow.minus(self, other: Arrow) -> Arrow { Arrow { x: @x - other.x, y: @y - other.y } }

// The lengths are multiplied, and the angles are added.
pub fn Arrow.times(self, other: Arrow) -> Arrow {
  Arrow { x: @x * other.x - @y * other.y, y: @x * other.y + @y * other.x }
}
