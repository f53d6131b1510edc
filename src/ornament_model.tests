// A slow, obvious ornament. A shape is just the placements that lead to it, outermost first, and
// nothing here calls the growth or the geometry that it checks.
import vectors { vec2 }
import ./placement { Placement, Point }

pub type Route = List<Placement>

pub data Ornament { washes: List<Route>, leaves: List<Route> }

pub fn grow(placements: [Placement], max_shapes: Int) -> Ornament {
  var washes = List<Route>(), leaves: List<Route> = [[]]
  loop {
    top = leaves.map(size_of).max() else panic("there's always a leaf")
    largest = leaves.filter(leaf => not is_smaller(size_of(leaf), top))
    children = largest.flat_map(leaf => placements.map(placed => leaf + [placed]))
    if is_smaller(top, 0.001) or washes.size + leaves.size + children.size > max_shapes {
      return Ornament { washes, leaves }
    }

    leaves = leaves.filter(leaf => is_smaller(size_of(leaf), top)) + children
    washes += largest
  }
}

fn size_of(route: Route) -> F64 {
  var size = 1.0
  for placed in route { size *= F64(placed.scale) }
  size
}

// A product of floats depends a little on their order.
fn is_smaller(size: F64, other: F64) -> Bool { size < other * (1.0 - 1e-12) }

// Returns where a point of the outline ends up in the shape that this route leads to.
pub fn follow(route: [Placement], foot: Point, point: Point) -> Point {
  var moved = point
  for placed in reverse route {
    if placed.is_mirrored { moved.x = 2.0 * foot.x - moved.x }
    away = (moved - foot) * F64(placed.scale)
    angle = F64(placed.turn).to_radians()
    (sin, cos) = (angle.sin(), angle.cos())
    turned = vec2(away.x * cos - away.y * sin, away.x * sin + away.y * cos)
    moved = vec2(F64(placed.x), F64(placed.y)) + turned
  }

  moved
}
