// Cubic Bézier curves. Every kind of segment in an SVG path is turned into these.
import math { pi, tau }
import vectors { vec2 }
import extra/space
import ./placement { Point }

pub data Curve { start: Point, first_handle: Point, second_handle: Point, end: Point }

pub fn line(start: Point, end: Point) -> Curve {
  third = (end - start) / 3.0
  Curve { start, first_handle: start + third, second_handle: end - third, end }
}

pub fn quadratic(start: Point, handle: Point, end: Point) -> Curve {
  first_handle = start.mix(handle, 2.0 / 3.0)
  Curve { start, first_handle, second_handle: end.mix(handle, 2.0 / 3.0), end }
}

// Returns the point that's the fraction `t` of the way along, by De Casteljau's method.
pub fn Curve.at(self, t: F64) -> Point {
  middle = @first_handle.mix(@second_handle, t)
  early = @start.mix(@first_handle, t).mix(middle, t)
  late = middle.mix(@second_handle.mix(@end, t), t)
  early.mix(late, t)
}

// Returns points whose chords stay within `tolerance` of the curve, leaving out its start. Wang's
// formula says how many that takes.
pub fn Curve.flatten(self, tolerance: F64) -> List<Point> {
  early_bend = (@start - @first_handle * 2.0 + @second_handle).length()
  late_bend = (@first_handle - @second_handle * 2.0 + @end).length()
  chords = (0.75 * max(early_bend, late_bend) / tolerance).sqrt().ceil().to_int()
    else panic("the tolerance is in proportion to the curve")

  var points = List<Point>()
  for step in 1..chords { points.push(@at(F64(step) / F64(chords))) }
  points.push(@end)
  points
}

// A part of an ellipse, as SVG describes one. `tilt` is in degrees.
pub data Arc { radii: Point, tilt: F64, is_large: Bool, is_clockwise: Bool }

// This follows the SVG standard's implementation notes, including those on radii that don't fit.
pub fn Arc.between(self, start: Point, end: Point) -> List<Curve> {
  if start == end { return [] }
  if @radii.x == 0.0 or @radii.y == 0.0 { return [line(start, end)] }

  // Work in the space where the ellipse is a unit circle, and the chord's middle is the origin.
  tilt = space.direction_from_degrees(@tilt)
  reach = ((start - end) / 2.0).rotate(vec2(tilt.x, -tilt.y)).over(@radii.abs())
  growth = max(reach.length(), 1.0)
  from = reach / growth
  side = if @is_large == @is_clockwise { -1.0 } else { 1.0 }
  center = vec2(from.y, -from.x) * side * max(1.0 / from.length_squared() - 1.0, 0.0).sqrt()

  var sweep = space.signed_angle_between(from - center, -from - center)
  if @is_clockwise and sweep < 0.0 { sweep += tau }
  if not @is_clockwise and sweep > 0.0 { sweep -= tau }

  pieces = if sweep.abs() > pi { 8 } else { 4 }
  step = sweep / F64(pieces)
  handle_length = 4.0 / 3.0 * (step / 4.0).tan()
  List.filled_by(pieces, piece => {
    near = (from - center).rotate(space.direction(step * F64(piece)))
    far = near.rotate(space.direction(step))
    on_circle = [
      near,
      near.rotate(vec2(1.0, handle_length)),
      far.rotate(vec2(1.0, -handle_length)),
      far,
    ]
    points = on_circle.map(point => {
      (center + point).times(@radii.abs() * growth).rotate(tilt) + start.mix(end, 0.5)
    })

    Curve { start: points[0], first_handle: points[1], second_handle: points[2], end: points[3] }
  })
}
