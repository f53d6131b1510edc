expect line(vec2(0.0, 0.0), vec2(10.0, 7.0)).flatten(0.001) == [vec2(10.0, 7.0)]

test "a parabola's chords stay within the tolerance" {
  tolerance = each(0.1, 0.001)
  var previous = vec2(-1.0, 1.0)
  for point in quadratic(previous, vec2(0.0, -1.0), vec2(1.0, 1.0)).flatten(tolerance) {
    middle = previous.mix(point, 0.5)
    expect (point.y - point.x * point.x).abs() < 1e-9
    expect (middle.y - middle.x * middle.x).abs() <= tolerance
    previous = point
  }

  expect previous == vec2(1.0, 1.0)
}

fn is_near(a: Point, b: Point) -> Bool { (a - b).length() < 1e-6 }

test "an arc's flags choose among the four ways round two circles" {
  (is_large, is_clockwise, center_y, middle_y) = each(
    (false, true, 3.0, -2.0),
    (false, false, -3.0, 2.0),
    (true, true, -3.0, -8.0),
    (true, false, 3.0, 8.0),
  )
  arc = Arc { radii: vec2(5.0, 5.0), tilt: 0.0, is_large, is_clockwise }
  pieces = arc.between(vec2(0.0, 0.0), vec2(8.0, 0.0))
  expect is_near(pieces[0].start, vec2(0.0, 0.0))
  expect is_near(pieces[pieces.size / 2].start, vec2(4.0, middle_y))
  expect is_near(pieces[pieces.size - 1].end, vec2(8.0, 0.0))
  expect pieces.all(piece => ((piece.at(0.3) - vec2(4.0, center_y)).length() - 5.0).abs() < 0.001)
}

test "a tilted ellipse that's too small grows until it reaches" {
  arc = Arc { radii: vec2(2.0, 1.0), tilt: 90.0, is_large: false, is_clockwise: true }
  pieces = arc.between(vec2(0.0, 0.0), vec2(0.0, 20.0))
  expect is_near(pieces[pieces.size / 2].start, vec2(5.0, 10.0))
}

test "an arc with no radius is a line, and one that goes nowhere is nothing" {
  arc = Arc { radii: vec2(0.0, 1.0), tilt: 0.0, is_large: true, is_clockwise: true }
  expect arc.between(vec2(0.0, 0.0), vec2(3.0, 0.0)) == [line(vec2(0.0, 0.0), vec2(3.0, 0.0))]
  expect arc.between(vec2(3.0, 0.0), vec2(3.0, 0.0)).is_empty()
}

test "an arc of any radius joins its ends, and is as long as it should be" (tilt: i16) {
  set_time_limit(120s)
  (radius, is_large) = (F64(10).powi(each(1..40)), each(false, true))
  (start, end) = (vec2(3.0, 1.0), vec2(9.0, -7.0))
  arc = Arc {
    radii: vec2(radius, radius),
    tilt: F64(tilt),
    is_large,
    is_clockwise: each(false, true),
  }

  short_way = 2.0 * radius * (5.0 / radius).asin()
  expected = if is_large { tau * radius - short_way } else { short_way }

  pieces = arc.between(start, end)
  expect (pieces[0].start - start).length() < expected * 1e-9
  expect (pieces[pieces.size - 1].end - end).length() < expected * 1e-9

  var length = 0.0, previous = start
  for point in pieces.flat_map(piece => piece.flatten(expected * 1e-5)) {
    length += (point - previous).length()
    previous = point
  }

  expect (length / expected - 1.0).abs() < 1e-4
}
