// A rectangle with rounded corners, which is centered on the origin and lies east to west.
import ../rules/geometry { Shape, Vector }

pub data Slab { length: F64, width: F64, rounding: F64 }

// How far a point is from its edge. It's zero or less for a point on it.
pub fn Slab.gap(self, at: Vector) -> F64 {
  corner = Vector { x: @length / 2.0 - @rounding, y: @width / 2.0 - @rounding }
  Shape.block(corner * -1.0, corner).gap(at) - @rounding
}

pub view SlabPicture(slab: Slab, ...rect) {
  <rect
    x={-slab.length / 2.0}
    y={-slab.width / 2.0}
    width={slab.length}
    height={slab.width}
    rx={slab.rounding}
    ...
  />
}
