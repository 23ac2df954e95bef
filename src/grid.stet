// Whole-number vectors on squared paper. x runs east and y runs north.

// A point where two grid lines cross, or the move from one such point to another.
pub data Vector { x: Int, y: Int }

pub const zero = Vector { x: 0, y: 0 }

pub fn Vector.new(x: Int, y: Int) -> Vector { Vector { x, y } }

pub fn Vector.plus(self, other: Vector) -> Vector { Vector(@x + other.x, @y + other.y) }

pub fn Vector.minus(self, other: Vector) -> Vector { Vector(@x - other.x, @y - other.y) }

expect Vector(1, 2).plus(Vector(3, -5)) == Vector(4, -3)
expect Vector(1, 2).minus(Vector(3, -5)) == Vector(-2, 7)
