// Cubic Bézier curves. Every kind of segment in an SVG path is turned into these.
import math { pi, tau }
import vectors { vec2 }
import extra/space
import ./placement { Point }

pub data Curve { start: Point, first_handle: Point, second_handle: Point, end: Point }

pub fn line(start: Point, end: Point) -> Curve {
  third = (end - start) / 3.0
  Curve { start, first_handle: start + third, second_handle: end - third, end }
}

pub fn quadratic(start: Point, handle: Point, end: Point) -> Curve {
  first_handle = start.mix(handle, 2.0 / 3.0)
  Curve { start, first_handle, second_handle: end.mix(handle, 2.0 / 3.0), end }
}

pub fn Curve.is_point(self) -> Bool {
  [@first_handle, @second_handle, @end].all(point => point == @start)
}

// Returns the point that's the fraction `t` of the way along, by De Casteljau's method.
pub fn Curve.at(self, t: F64) -> Point {
  middle = @first_handle.mix(@second_handle, t)
  early = @start.mix(@first_handle, t).mix(middle, t)
  late = middle.mix(@second_handle.mix(@end, t), t)
  early.mix(late, t)
}

// Returns points whose chords stay within `tolerance` of the curve, leaving out its start. Wang's
// formula says how many that takes.
pub fn Curve.flatten(self, tolerance: F64) -> List<Point> {
  early_bend = (@start - @first_handle * 2.0 + @second_handle).length()
  late_bend = (@first_handle - @second_handle * 2.0 + @end).length()
  chords = (0.75 * max(early_bend, late_bend) / tolerance).sqrt().ceil().to_int()
    else panic("the tolerance is in proportion to the curve")

  var points = List<Point>()
  for step in 1..chords { points.push(@at(F64(step) / F64(chords))) }
  points.push(@end)
  points
}

// A part of an ellipse, as SVG describes one. `tilt` is in degrees.
pub data Arc { radii: Point, tilt: F64, is_large: Bool, is_clockwise: Bool }

// This follows the SVG standard's implementation notes, including those on radii that don't fit.
pub fn Arc.between(self, start: Point, end: Point) -> List<Curve> {
  if start == end { return [] }
  if @radii.x == 0.0 or @radii.y == 0.0 { return [line(start, end)] }

  // Work in the space where the ellipse is a unit circle, and the chord's middle is the origin.
  tilt = space.direction_from_degrees(@tilt)
  reach = ((start - end) / 2.0).rotate(vec2(tilt.x, -tilt.y)).over(@radii.abs())
  growth = max(reach.length(), 1.0)
  from = reach / growth
  side = if @is_large == @is_clockwise { -1.0 } else { 1.0 }
  center = vec2(from.y, -from.x) * side * max(1.0 / from.length_squared() - 1.0, 0.0).sqrt()

  short_way = 2.0 * from.length().atan2(center.length())
  sweep = if @is_large { tau - short_way } else { short_way }
  pieces = if sweep > pi { 8 } else { 4 }
  step = (if @is_clockwise { sweep } else { -sweep }) / F64(pieces)
  handle = (from - center).rotate(vec2(0.0, 4.0 / 3.0 * (step / 4.0).tan()))

  // Points are measured from the start, since a far-off center would swamp a short arc's digits.
  List.filled_by(pieces, piece => {
    (near_angle, far_angle) = (step * F64(piece), step * F64(piece + 1))
    (near, far) = (chord(from - center, near_angle), chord(from - center, far_angle))
    offsets = [
      near,
      near + handle.rotate(space.direction(near_angle)),
      far - handle.rotate(space.direction(far_angle)),
      far,
    ]
    points = offsets.map(offset => start + offset.times(@radii.abs() * growth).rotate(tilt))
    Curve { start: points[0], first_handle: points[1], second_handle: points[2], end: points[3] }
  })
}

// Returns how far the tip of a radius moves as it turns by this angle.
fn chord(radius: Point, angle: F64) -> Point {
  radius.rotate(vec2(-2.0 * (angle / 2.0).sin().powi(2), angle.sin()))
}
