// A slow, obvious count of coverage. It asks of every cell whether each copy is on it, and calls
// none of the geometry that it checks.
import vectors { vec2 }
import ./coverage { Coverage }
import ./placement { Placement, Point }

const cells_across = 160

// Looks at the frame, and `margin` cells beyond each of its sides. The rule is named as in SVG.
pub fn count(rings: [List<Point>], rule: Str, placements: [Placement], margin: Int) -> Coverage {
  var total = Coverage { covered: 0, spill: 0, overlap: 0 }
  for row in -margin..cells_across + margin {
    for column in -margin..cells_across + margin {
      center = center_of(row, column)
      layers = placements.count(placed => holds(rings, rule, undo(placed, rings[0][0], center)))
      if layers == 0 { continue }
      if holds(rings, rule, center) {
        total.covered += 1
        total.overlap += layers - 1
      } else {
        total.spill += layers
      }
    }
  }

  total
}

// The number of cells in the silhouette.
pub fn area(rings: [List<Point>], rule: Str) -> Int {
  var total = 0
  for row in 0..cells_across {
    for column in 0..cells_across {
      if holds(rings, rule, center_of(row, column)) { total += 1 }
    }
  }

  total
}

fn center_of(row: Int, column: Int) -> Point {
  (vec2(F64(column), F64(row)) + 0.5) * 100.0 / F64(cells_across)
}

// Returns the point of the outline that this placement takes to `point`.
fn undo(placed: Placement, foot: Point, point: Point) -> Point {
  away = (point - vec2(F64(placed.x), F64(placed.y))) / F64(placed.scale)
  angle = F64(placed.turn).to_radians()
  (sin, cos) = (angle.sin(), angle.cos())
  (right, down) = (away.x * cos + away.y * sin, away.y * cos - away.x * sin)
  foot + vec2(if placed.is_mirrored { -right } else { right }, down)
}

fn holds(rings: [List<Point>], rule: Str, point: Point) -> Bool {
  var clockwise = 0, counterclockwise = 0
  for ring in rings {
    for at, from in ring {
      to = ring[(at + 1) % ring.size]
      side = (to - from).cross(point - from)
      if from.x <= point.x < to.x and side > 0.0 { clockwise += 1 }
      if to.x <= point.x < from.x and side < 0.0 { counterclockwise += 1 }
    }
  }

  match rule {
    "nonzero" => clockwise != counterclockwise
    "evenodd" => (clockwise + counterclockwise) % 2 == 1
    else => panic("SVG has no other rule")
  }
}
