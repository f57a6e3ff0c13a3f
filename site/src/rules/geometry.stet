// Points and shapes on the kitchen floor, seen from above. x runs east, and y runs south.

pub data Vector { x: F64, y: F64 }
pub Vector is vector

pub fn Vector.new(x: Int, y: Int) -> Vector { Vector { x: F64(x), y: F64(y) } }

// The unit vector that's this many degrees clockwise from east.
pub fn Vector.toward(degrees: Int) -> Vector {
  radians = F64(degrees).to_radians()
  Vector { x: radians.cos(), y: radians.sin() }
}

pub fn Vector.dot(self, other: Vector) -> F64 { @x * other.x + @y * other.y }
pub fn Vector.length(self) -> F64 { @dot(self).sqrt() }
pub fn Vector.distance_to(self, other: Vector) -> F64 { (other - self).length() }
pub fn Vector.degrees(self) -> F64 { @y.atan2(@x).to_degrees() }
pub fn Vector.turned_right(self) -> Vector { Vector { x: -@y, y: @x } }
pub fn Vector.mix(self, other: Vector, part: F64) -> Vector { self + (other - self) * part }

// A vector of zero has no direction, and stays zero.
pub fn Vector.unit(self) -> Vector {
  if @length() == 0.0 { self } else { self * (1.0 / @length()) }
}

// A rod is everything within `radius` of a line.
pub type Shape = block(low: Vector, high: Vector) | rod(from: Vector, to: Vector, radius: F64)

pub fn block(x: Int, y: Int, width: Int, height: Int) -> Shape {
  :block(Vector(x, y), Vector(x + width, y + height))
}

pub fn disc(center: Vector, radius: F64) -> Shape { :rod(center, center, radius) }

// The nearest point of a block, or of the line down the middle of a rod.
pub fn Shape.nearest(self, point: Vector) -> Vector {
  match self {
    :block(low, high) => Vector { x: point.x.clamp(low.x, high.x), y: point.y.clamp(low.y, high.y) }
    :rod(from, to, _) => {
      along = (to - from).unit()
      from + along * (point - from).dot(along).clamp(0.0, from.distance_to(to))
    }
  }
}

// How far a point is from the shape's edge. It's zero or less for a point inside.
pub fn Shape.gap(self, point: Vector) -> F64 {
  distance = @nearest(point).distance_to(point)
  if self is :rod(_, _, radius) { distance - radius } else { distance }
}

pub fn Shape.center(self) -> Vector {
  match self {
    :block(from, to) | :rod(from, to, _) => from.mix(to, 0.5)
  }
}

// The width and the height.
pub fn Shape.extent(self) -> Vector {
  match self {
    :block(low, high) => high - low
    :rod(from, to, radius) => {
      Vector { x: (to.x - from.x).abs() + 2.0 * radius, y: (to.y - from.y).abs() + 2.0 * radius }
    }
  }
}

expect block(0, 0, 10, 10).gap(Vector(13, 14)) == 5.0
expect block(0, 0, 10, 10).gap(Vector(5, 5)) == 0.0
expect disc(Vector(0, 0), 2.0).gap(Vector(3, 4)) == 3.0
expect Shape.rod(Vector(0, 0), Vector(10, 0), 1.0).gap(Vector(4, 6)) == 5.0
expect Vector(1, 0).turned_right() == Vector(0, 1)
