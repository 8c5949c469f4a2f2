// Positions and directions on the schematic, in grid squares. Down the screen is positive y.
import ./track { Spot }

pub data Vector { x: F64, y: F64 }

pub fn Vector.of(spot: Spot) -> Vector { Vector { x: F64(spot.x), y: F64(spot.y) } }

pub fn Vector.nearest_spot(self) -> Spot {
  Spot { x: @x.round().to_int_clamped(-500, 500), y: @y.round().to_int_clamped(-500, 500) }
}

pub fn Vector.plus(self, other: Vector) -> Vector { Vector { x: @x + other.x, y: @y + other.y } }
pub fn Vector.minus(self, other: Vector) -> Vector { Vector { x: @x - other.x, y: @y - other.y } }
pub fn Vector.times(self, factor: F64) -> Vector { Vector { x: @x * factor, y: @y * factor } }
pub fn Vector.dot(self, other: Vector) -> F64 { @x * other.x + @y * other.y }
pub fn Vector.length(self) -> F64 { @dot(self).sqrt() }
pub fn Vector.distance_to(self, other: Vector) -> F64 { @minus(other).length() }

pub fn Vector.unit(self) -> Vector {
  length = @length()
  if length == 0.0 { Vector { x: 1.0, y: 0.0 } } else { @times(1.0 / length) }
}

// This is positive if `other` points to the right of this direction.
pub fn Vector.cross(self, other: Vector) -> F64 { @x * other.y - @y * other.x }

// The turn from this direction to another, in radians to the right.
pub fn Vector.turn_to(self, other: Vector) -> F64 { @cross(other).atan2(@dot(other)) }
