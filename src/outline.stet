// The artist's outline, flattened to polygons and fitted to the frame. The frame is the square in
// which every position is measured, whatever units the outline was drawn in.
import vectors { vec2 }
import ./curves { Curve }
import ./fill_rule { FillRule }
import ./path_data
import ./placement { Point }
import ./svg_input

pub const frame_size = 100.0

// How far a chord may stray from its curve, as a share of the sketch's size.
const tolerance = 0.0002

// Each ring is a closed polygon.
pub type Outline { pub readonly rings: List<List<Point>>, pub readonly fill_rule: FillRule }
  where rings.size >= 1 and rings[0].size >= 1

pub table Problem | message: LogLine {
  empty           | "the outline is empty"
  out_of_range    | "the outline's numbers are too large or too small to work with"
}

pub Problem is Shown {
  fn text(self) -> LogLine { @message }
}

// Reads path data, a list of points, or an SVG file that holds one of those.
pub fn parse(text: Str) -> Outline {
  source = text.trim_prefix("\u{feff}")
  if source.trim_start().starts_with("<") {
    path = svg_input.only_path(source)
    fit_to_frame(flatten(path_data.parse(path.text)), path.fill_rule)
  } else {
    path_data.check_pairs(source)
    fit_to_frame(flatten(path_data.parse(source)), :nonzero)
  }
}

// The foot is the outline's first point. A copy is placed by its foot, and turns about it.
pub fn Outline.foot(self) -> Point { @rings[0][0] }

fn flatten(subpaths: [List<Curve>]) -> List<List<Point>> {
  controls = subpaths.flat_map(subpath => subpath.flat_map(curve => {
    [curve.start, curve.first_handle, curve.second_handle, curve.end]
  }))

  size = square_around(controls).size
  subpaths.map(
    subpath => [subpath[0].start] + subpath.flat_map(curve => curve.flatten(size * tolerance))
  )
}

fn fit_to_frame(rings: [List<Point>], fill_rule: FillRule) -> Outline {
  square = square_around(rings.join([]))
  zoom = frame_size / square.size
  middle = vec2(frame_size, frame_size) / 2.0
  fitted = rings.map(ring => ring.map(point => middle + (point - square.center) * zoom))
  Outline { rings: fitted, fill_rule }
}

data Square { center: Point, size: F64 }

fn square_around(points: [Point]) -> Square {
  // Lengths are squared on the way to the frame, and those squares have to fit in a float.
  if not points.all(point => point.x.abs() < 1e150 and point.y.abs() < 1e150) {
    fail Problem.out_of_range
  }

  first = points.first() else fail Problem.empty
  var low = first, high = first
  for point in points { (low, high) = (low.min(point), high.max(point)) }

  size = (high - low).max_abs_component()
  if size == 0.0 { fail Problem.empty }
  if size < 1e-150 { fail Problem.out_of_range }
  Square { center: low.mix(high, 0.5), size }
}
