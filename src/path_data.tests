fn ends(text: Str) -> List<List<(F64, F64)>> {
  parse(text).map(subpath => subpath.map(curve => (curve.end.x, curve.end.y)))
}

expect ends("M1 2 L3 4 H9 V8 Z") == [[(3.0, 4.0), (9.0, 4.0), (9.0, 8.0)]]
expect ends("M0 0 4 0 4 4 z m1 1 1 0") == [[(4.0, 0.0), (4.0, 4.0)], [(2.0, 1.0)]]
expect ends("M0 0L1.5.5-2+1e1") == [[(1.5, 0.5), (-2.0, 10.0)]]
expect parse("# Nothing is drawn.\nM1 1 Z").is_empty()

test "a bare list of points is a polygon" {
  expect parse("1,2  # the foot\n3,4\n5,0") == parse("M1 2 L3 4 L5 0")
}

test "small letters are relative to the pen" {
  expect parse("m1 1 l1 0 h1 v1 c1 0 2 1 2 2 s1 2 0 3 q1 1 0 2 t0 2 a1 1 0 0 1 2 0")
    == parse("M1 1 L2 1 H3 V2 C4 2 5 3 5 4 S6 6 5 7 Q6 8 5 9 T5 11 A1 1 0 0 1 7 11")
}

test "S and T mirror the last handle, but only of their own kind of curve" {
  expect parse("M0 0 C0 1 2 1 3 0 S5 5 6 0") == parse("M0 0 C0 1 2 1 3 0 C4 -1 5 5 6 0")
  expect parse("M0 0 Q1 1 2 0 T4 0") == parse("M0 0 Q1 1 2 0 Q3 -1 4 0")
  expect parse("M0 0 Q1 1 2 0 S5 5 6 0") == parse("M0 0 Q1 1 2 0 C2 0 5 5 6 0")
}

test "an arc's flags may run into the next number" {
  expect parse("M0 0a5 5 0 108 0") == parse("M0 0 A 5,5 0 1,0 8,0")
}

test "a mistake is reported with its place" {
  expect parse("M0 0\nL1") fails scan.ParseError { line: 2, column: 3, .. }
  expect parse("M0 0 X1 1") fails scan.ParseError { line: 1, column: 6, .. }
  expect parse("M0 0 1 1 Z 2 2") fails scan.ParseError { line: 1, column: 12, .. }
  expect parse("M0 0 A1 1 0 2 0 1 1") fails scan.ParseError { line: 1, column: 13, .. }
  expect parse("M0 0 1e999 0") fails scan.ParseError { line: 1, column: 6, .. }
  expect parse("M0 0 é") fails scan.ParseError { line: 1, column: 6, .. }
}

test "a comment ends at a carriage return" {
  expect parse("0,8 2,0 4,8 # the stalk\r2,12\r") == parse("0,8 2,0 4,8 2,12")
}

test "lines may end in any way, with or without a comment" {
  ends_of_lines = List.filled_by(3, _ => "{each("", " # 9,9")}{each("\n", "\r\n", "\r")}")
  text = "0,8{ends_of_lines[0]}2,0{ends_of_lines[1]}4,8{ends_of_lines[2]}"
  expect parse(text) == parse("0,8 2,0 4,8")
  expect parse(text + "X") fails scan.ParseError { line: 4, column: 1, .. }
}
