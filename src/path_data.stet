// Reads SVG path data, which is what a <path> has in its `d` attribute. A bare list of points, as a
// <polygon> has, is read as if it began with M.
import scan { Scanner }
import vectors { vec2 }
import ./curves { Arc, Curve }
import ./placement { Point }

const digits = ascii_set("0123456789")
const comments = scan.Comments { line: "#" }

// Returns the curves of each subpath that draws something. A # begins a comment.
pub fn parse(text: Str) -> List<List<Curve>> {
  lines = with_line_feeds(text)
  var scanner = scan.new(lines, comments), pen = Pen {}
  var command: u8 = 'M'
  while scanner.skip_to_token() is some(next) {
    if "MLHVCSQTAZ".has(next.upper_ascii()) {
      command = next
      _ = scanner.next()
    } else if next.is_letter() or command is 'Z' | 'z' {
      fail scanner.error("expected a path command, such as M, L, C or Z")
    }

    pen.follow(command, edit scanner)
    if command == 'M' { command = 'L' }
    if command == 'm' { command = 'l' }
  }

  pen.move_to(pen.position)
  pen.finished
}

// Fails if the text has only numbers and comments, and a line has an odd count of numbers.
pub fn check_pairs(text: Str) {
  lines = with_line_feeds(text)
  var scanner = scan.new(lines, comments), starts = List<Size>()
  while scanner.skip_to_token() is not none {
    starts.push(scanner.offset())
    _ = read_number(edit scanner) catch _ { return }  // It's a command, or a mistake for `parse`.
  }

  for pair in starts.chunks(2) {
    if pair is [x, y] and not lines[x..y].has('\n') { continue }
    fail scanner.error_at(
      pair[0],
      "each line has to hold whole x,y pairs, but a number is left over",
    )
  }
}

// The scanner only ends a line at LF.
fn with_line_feeds(text: Str) -> Text { text.replace("\r\n", "\n").replace("\r", "\n") }

type Pen {
  finished: List<List<Curve>> = [],
  subpath: List<Curve> = [],
  start: Point = vec2(0.0, 0.0),
  position: Point = vec2(0.0, 0.0),
  last_handle: Handle = :corner,
}

// S and T continue smoothly only from a curve of their own kind.
type Handle = corner | cubic(Point) | quadratic(Point)

// Reads one command's numbers, and draws it.
fn Pen.follow(edit self, command: u8, edit scanner: Scanner) {
  from = @position
  base = if command is 'a'..='z' { from } else { vec2(0.0, 0.0) }
  last_handle = replace(edit @last_handle, :corner)
  match command.upper_ascii() {
    'M' => @move_to(base + read_point(edit scanner))
    'L' => @line_to(base + read_point(edit scanner))
    'H' => @line_to(vec2(base.x + read_number(edit scanner), from.y))
    'V' => @line_to(vec2(from.x, base.y + read_number(edit scanner)))
    'C' => @read_cubic(base + read_point(edit scanner), base, edit scanner)
    'Q' => @read_quadratic(base + read_point(edit scanner), base, edit scanner)
    'S' => {
      handle = if last_handle is :cubic(last) { from * 2.0 - last } else { from }
      @read_cubic(handle, base, edit scanner)
    }
    'T' => {
      handle = if last_handle is :quadratic(last) { from * 2.0 - last } else { from }
      @read_quadratic(handle, base, edit scanner)
    }
    'A' => @read_arc(base, edit scanner)
    'Z' => @move_to(@start)  // A silhouette is filled, so every subpath is closed anyway.
    else => panic("the caller has checked the command")
  }
}

fn Pen.move_to(edit self, point: Point) {
  subpath = replace(edit @subpath, [])
  if not subpath.all(curve => curve.is_point()) { @finished.push(subpath) }
  @start = point
  @position = point
}

fn Pen.draw(edit self, curve: Curve) {
  @subpath.push(curve)
  @position = curve.end
}

fn Pen.line_to(edit self, end: Point) { @draw(curves.line(@position, end)) }

fn Pen.read_cubic(edit self, first_handle: Point, base: Point, edit scanner: Scanner) {
  second_handle = base + read_point(edit scanner)
  end = base + read_point(edit scanner)
  @draw(Curve { start: @position, first_handle, second_handle, end })
  @last_handle = :cubic(second_handle)
}

fn Pen.read_quadratic(edit self, handle: Point, base: Point, edit scanner: Scanner) {
  @draw(curves.quadratic(@position, handle, base + read_point(edit scanner)))
  @last_handle = :quadratic(handle)
}

fn Pen.read_arc(edit self, base: Point, edit scanner: Scanner) {
  radii = read_point(edit scanner)
  tilt = read_number(edit scanner)
  is_large = read_flag(edit scanner)
  is_clockwise = read_flag(edit scanner)
  end = base + read_point(edit scanner)
  @subpath.append(Arc { radii, tilt, is_large, is_clockwise }.between(@position, end))
  @position = end
}

fn read_point(edit scanner: Scanner) -> Point {
  x = read_number(edit scanner)
  vec2(x, read_number(edit scanner))
}

// Numbers needn't have anything between them, so "1.5.5-2" is three.
fn read_number(edit scanner: Scanner) -> F64 {
  _ = scanner.skip_to_token()
  start = scanner.offset()
  skip_integer(edit scanner)
  if scanner.eat(".") { scanner.skip_while(digits) }
  if scanner.eat("e") or scanner.eat("E") { skip_integer(edit scanner) }
  number =
    scanner.text_since(start).to_float() else fail scanner.error_at(start, "expected a number")
  _ = scanner.eat_token(",")
  number
}

fn skip_integer(edit scanner: Scanner) {
  _ = scanner.eat("-") or scanner.eat("+")
  scanner.skip_while(digits)
}

fn read_flag(edit scanner: Scanner) -> Bool {
  is_set = scanner.eat_token("1")
  if not is_set and not scanner.eat_token("0") { fail scanner.error("expected 0 or 1") }
  _ = scanner.eat_token(",")
  is_set
}
