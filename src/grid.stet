// Whole-number vectors on squared paper. x runs east and y runs north.

// A point where two grid lines cross, or the move from one such point to another.
pub data Vector { x: Int, y: Int }

pub const zero = Vector { x: 0, y: 0 }

pub fn Vector.new(x: Int, y: Int) -> Vector { Vector { x, y } }

pub fn Vector.plus(self, other: Vector) -> Vector { Vector(@x + other.x, @y + other.y) }

pub fn Vector.minus(self, other: Vector) -> Vector { Vector(@x - other.x, @y - other.y) }

pub fn Vector.times(self, factor: Int) -> Vector { Vector(@x * factor, @y * factor) }

// Positive if `other` points to the left of this vector, and negative if it points to the right.
pub fn Vector.cross(self, other: Vector) -> Int { @x * other.y - @y * other.x }

// The square of the length, which is always a whole number.
pub fn Vector.squared(self) -> Int { @x * @x + @y * @y }

// Returns the points of a rectangle, with its edges, row by row.
pub fn rectangle(low: Vector, high: Vector) -> List<Vector> {
  claim every point: Vector {
    result.has(point) == (low.x <= point.x <= high.x and low.y <= point.y <= high.y)
  }

  var points = List<Vector>()
  for y in low.y..high.y + 1 {
    for x in low.x..high.x + 1 {
      invariant every point: Vector {
        points.has(point)
          == ((low.x <= point.x <= high.x and low.y <= point.y < y)
            or (point.y == y and low.x <= point.x < x))
      }

      points.push(Vector(x, y))
    }
  }

  points
}

// Returns the points that are at most `reach` from this one each way, including itself.
pub fn Vector.around(self, reach: Int) -> List<Vector> {
  rectangle(Vector(@x - reach, @y - reach), Vector(@x + reach, @y + reach))
}

pub fn Vector.neighbors(self) -> [Vector; 4] {
  [Vector(@x + 1, @y), Vector(@x, @y + 1), Vector(@x - 1, @y), Vector(@x, @y - 1)]
}

expect Vector(1, 2).plus(Vector(3, -5)) == Vector(4, -3)
expect Vector(1, 2).minus(Vector(3, -5)) == Vector(-2, 7)
expect Vector(5, 5).around(1).size == 9
