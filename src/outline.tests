import scan
import ./samples { triangle }

test "the outline is centered in the frame, and its longer side fills it" {
  outline = parse(each(triangle, "-1000,80 -980,0 -960,80", "\u{feff}0,8 2,0 4,8"))
  expect outline.rings == [[vec2(25.0, 100.0), vec2(50.0, 0.0), vec2(75.0, 100.0)]]
  expect outline.foot() == vec2(25.0, 100.0)
}

test "a list of points has one ring, even with a blank line in it" {
  expect parse("0,0 9,0 9,9 0,9\n\n3,3 3,6 6,6").rings.map(ring => ring.size) == [7]
}

test "it's the curve that fills the frame, and not its handles" {
  ring = parse("M0 0 Q1 -20 2 0").rings[0]
  expect ring.map(point => point.y).min() is some(top) and top.abs() < 1e-9
}

test "an outline with no size, or an absurd one, is refused" {
  expect parse(each("", "5,5", "5,5 5,5", "<svg><path/></svg>")) fails Problem.empty
  expect parse(
    each("0,0 1e308,0 -1e308,1", "0,0 1e-320,0 0,1e-320", "M0 0A1e300 1e300 0 1 0 1 0")
  ) fails Problem.out_of_range
}

test "damaged path data is refused, or else fits the frame" (position: u8, byte: Ascii) {
  var text = copy "M1 1l1e10 0h1v1c1 0 2 1 2 2s1 2 0 3q1 1 0 2t0 2a1 1 0 0 1 2 0z".bytes
  text[Int(position) % text.size] = byte
  outline = parse(text.utf8_lossy()) catch _ { return }
  expect outline.rings.join([]).all(point => (point - 50.0).max_abs_component() < 50.001)
}

test "an arc with a huge radius is as good as a straight line" {
  ring = parse("M0 8 A1e16 1e16 20 0 1 2 0 L4 8").rings[0]
  expect (ring[0] - vec2(25.0, 100.0)).length() < 0.001
  expect (ring[ring.size - 2] - vec2(50.0, 0.0)).length() < 0.001
}

test "a stray click of the pen doesn't shrink the leaf, or become its foot" {
  expect parse("M20,20 L20,20 z {triangle}") == parse(triangle)
}

test "no subpath that stays on one point changes the outline" (x: i16, y: i16) {
  segment = each("", "l0 0", "h0 v0", "c0 0 0 0 0 0 s0 0 0 0", "q0 0 0 0 t0 0", "a1 1 0 1 1 0 0")
  stray = "M{x}.1 {y}.7 {segment}{each("", "z")}"
  expect parse(each("{stray} {triangle}", "{triangle} {stray}")) == parse(triangle)
}

test "one curve that comes back to its start is an outline" {
  expect parse("M0 0 C-5 -9 5 -9 0 0").rings.size == 1
}

test "a circle stays round, to within a twentieth of a grid cell" {
  ring = parse("M0 0 a7 7 0 0 1 14 0 a7 7 0 0 1 -14 0").rings[0]
  for at in 1..ring.size {
    expect ((ring[at - 1].mix(ring[at], 0.5) - 50.0).length() - 50.0).abs() < 0.03
  }
}

// Lays the numbers out with this many on each line.
fn in_lines(numbers: [Text], counts: [Int]) -> Text {
  (comma, has_last_comma) = (each(",", " ", " ,\t", ""), each(false, true))
  line_end = each("\n", "\r\n", "\r", " # M 1,2,3\n")
  var lines = List<Text>(), used = 0
  for count in counts {
    line = numbers[used..used + count].join(comma)
    lines.push(if count > 0 and has_last_comma { line + comma } else { line })
    used += count
  }

  lines.join(line_end)
}

// Each has a sign, so they can run together.
fn spelled_numbers(count: Int) -> List<Text> {
  List.filled_by(count, at => ["+{at}", "-{at}.5", "+.{at}e1", "-{at}E-1", "+{at}."][at % 5])
}

type PerLine = Int where 0 <= it <= 5
type Counts = List<PerLine> where it.size <= 6

test "points are read just if every line has whole pairs, or else the first that hasn't is named" (
  more: Counts,
) {
  counts = more.map(count => Int(count)) + [4]
  numbers = spelled_numbers(counts.sum())
  text = in_lines(numbers, counts)
  if counts.find_where(count => count % 2 == 1) is some(odd) {
    _ = parse(text) catch scan.ParseError(error) {
      expect error.line == odd + 1 and error.message.contains("pairs")
      return
    }

    panic("it should have been refused")
  }

  expect parse(text) == parse("M" + numbers.join(" "))
}

test "path data with a command, and anything in an SVG, may break its lines anywhere" {
  numbers = spelled_numbers(8)
  first = each(0..=8)
  broken = in_lines(numbers, [first, 8 - first])
  text = each(
    "M{broken}",
    "{broken}\nz",
    "<svg><polygon points='{broken}'/></svg>",
    "<svg><path d='{broken}'/></svg>",
  )
  expect parse(text) == parse("M" + numbers.join(" "))
}

test "a file with more than numbers in it has its own mistake reported" {
  expect parse("1,2,3\n4,5,6\nend") fails scan.ParseError { line: 3, column: 1, .. }
}
