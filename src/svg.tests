import ./samples { placement_of }
import ./svg_reader { Label, Page, check_plate, is_near, linked_shapes, read_page }

expect hex(colors.rgb(0, 15, 255)) == "#000fff"
expect [100.0, 0.25, -0.0001].map(value => number(value, 3)) == ["100", "0.25", "0"]

fn triangle() -> Outline { outline.parse(samples.triangle) }

fn stamp(text: Str) -> Stamp {
  Stamp { transform: placement_of(text).transform(triangle().foot()), color: ink }
}

expect path_text(triangle()) == "M25,100 50,0 75,100Z"
expect matrix(stamp("20,30,90,0.5").transform) == "matrix(0,0.5,-0.5,0,70,17.5)"
expect matrix(stamp("20,30,90,0.5,m").transform) == "matrix(0,-0.5,-0.5,0,70,42.5)"

test "a panel shows the whole frame, and zooms out for a copy that leaves it" {
  panel = Panel { center: vec2(200.0, 200.0), size: 400.0 }
  expect matrix(panel.view_of(triangle(), [stamp("25,100,0,0.5")])) == "matrix(4,0,0,4,0,0)"
  expect matrix(panel.view_of(triangle(), [stamp("175,100,0,0.5")])) == "matrix(2,0,0,2,0,100)"
}

test "each shape is written once, back to front" {
  picture = Drawing {
    silhouette: stamp("0,0,0,0.9"),
    copies: [stamp("0,0,0,0.8")],
    washes: [stamp("0,0,0,0.7")],
    leaves: [stamp("0,0,0,0.6"), stamp("0,0,0,0.5")],
  }

  page = write(triangle(), picture)
  shapes = page.lines()
    .filter_map(line => line.strip_prefix(`<use xlink:href="#outline" transform="matrix(`))
  expect shapes.map(shape => shape.cut(',').0) == ["0.9", "0.8", "0.7", "0.6", "0.5"]
  expect page.count("<use") == 5
}

test "a shape is filled with its own color" {
  stamps = [colors.rgb(1, 2, 3), colors.rgb(250, 0, 16)].map(color => Stamp {
    transform: placement.identity,
    color,
  })

  expect uses_of(stamps, picture_link).xml().lines() is [first, second]
    and first.contains(`fill="#010203"`)
    and second.contains(`fill="#fa0010"`)
}

// Writes a picture that has these stamps in both halves, and reads it back.
fn page_of(sketch: Outline, stamps: [Stamp]) -> Page {
  silhouette = Stamp { transform: placement.identity, color: ink }
  picture = Drawing { silhouette, copies: stamps, washes: [silhouette], leaves: stamps }
  read_page(write(sketch, picture))
}

test "every ring is written in its own direction, so that a hole stays a hole" {
  sketch = outline.parse("M0 0 H7 V9 H0 M1 1 V3 Q4 4 3 1 M8 2 L11 3 L9 7")
  rings = page_of(sketch, []).rings
  expect rings.size == 3 and rings.map(ring => ring.size) == sketch.rings.map(ring => ring.size)
  corners = sketch.rings.join([])
  for at, written in rings.join([]) { expect is_near(written, corners[at]) }
}

test "each copy's number is on a dot at its foot" {
  expect page_of(triangle(), [stamp("20,30,90,0.5"), stamp("71.5,-8,-33,0.2")]).dots == [
    Label { text: "1", position: vec2(20.0, 30.0) },
    Label { text: "2", position: vec2(71.5, -8.0) },
  ]
}

test "the ruler's lines and numbers are at the positions that they name" {
  marks = page_of(triangle(), []).ruler_marks
  expect marks.size == 22
  lines = ruler().xml()
  for value in 0..=100 by 10 {
    expect lines.contains("M{value} 0V100") and lines.contains("M0 {value}H100")
    expect marks.filter(mark => mark.text == "{value}").map(mark => mark.position) is [top, side]
      and top.x == F64(value)
      and top.y < 0.0
      and side.x < 0.0
      and (side.y - F64(value)).abs() <= 1.0
  }
}

test "the halves stay side by side on the paper, wherever a copy spills" {
  spilling = stamp("{each(-300, 50, 400)},{each(-300, 90, 400)},30,0.9")
  page = page_of(triangle(), [spilling])
  left = corners_on_paper(page, 0, page.collage)
  right = corners_on_paper(page, 1, page.washes + page.leaves)
  expect (left + right).all(corner => 0.0 < corner.x < 1400.0 and 0.0 < corner.y < 900.0)
  expect left.all(corner => right.all(other => corner.x < other.x))
}

fn corners_on_paper(page: Page, half: Size, shapes: [svg_reader.Matrix]) -> List<Point> {
  shapes.flat_map(shape => page.rings[0].map(corner => page.views[half].apply(shape.apply(corner))))
}

test "the outline itself isn't drawn, and a viewer can follow the links to it" {
  silhouette = Stamp { transform: placement.identity, color: ink }
  page = write(triangle(), Drawing { silhouette, copies: [], washes: [], leaves: [] })
  expect page.contains("<defs><path id=\"outline\" d=\"{path_text(triangle())}\"/></defs>")
  root = page.cut('>').0
  expect root.contains(` xmlns="http://www.w3.org/2000/svg"`)
  expect root.contains(` xmlns:xlink="http://www.w3.org/1999/xlink"`)
}

// Writes a plate with these leaves over the whole outline, checks it, and returns its size.
fn plate_size(sketch: Outline, leaves: [Stamp]) -> (Millimeters, Millimeters) {
  silhouette = Stamp { transform: placement.identity, color: paper }
  copies: List<Stamp> = [stamp("-500,700,0,0.9")]
  picture = Drawing { silhouette, copies, washes: [silhouette], leaves }
  plate = write_plate(sketch, picture)
  expect check_plate(plate.page, write(sketch, picture))
    == vec2(F64(plate.width), F64(plate.height))
  (plate.width, plate.height)
}

test "a plate is cropped to the ornament, and not to the frame or the collage" {
  expect plate_size(triangle(), [stamp("30,100,0,0.5")]) == (54, 104)
}

test "a plate shrinks the ornament to hold a leaf that spills, on any side" {
  expect plate_size(triangle(), [stamp(each("200,100,0,0.5", "-125,100,0,0.5"))]) == (104, 54)
  expect plate_size(triangle(), [stamp(each("30,200,0,0.5", "30,-50,0,0.5"))]) == (29, 104)
}

test "a plate keeps the holes and their rule, and holds an island" {
  rule = each("nonzero", "evenodd")
  rings = "M0 0H5V10H0Z M1 1H4V4H1Z M7 0H8V1Z"
  expect plate_size(outline.parse("<svg><path fill-rule='{rule}' d='{rings}'/></svg>"), [])
    == (84, 104)
}

test "a leaf is on the plate however far off it is" {
  distance = "{each("", "-")}7{"0".repeat(each(2..=12))}"
  leaf = stamp(each("{distance},9,33,0.7", "9,{distance},33,0.7,m", "{distance},{distance},0,0.1"))
  _ = plate_size(triangle(), [leaf])
}

test "a viewer can follow a plate's links to its outline" {
  silhouette = Stamp { transform: placement.identity, color: ink }
  picture = Drawing { silhouette, copies: [], washes: [], leaves: [silhouette] }
  root = write_plate(triangle(), picture).page.cut('>').0
  expect root.contains(` xmlns="http://www.w3.org/2000/svg"`)
  expect root.contains(` xmlns:xlink="http://www.w3.org/1999/xlink"`)
}

// There are so few of these that they often match, or differ only in a corner or the fill rule.
data Sketch { has_long_stalk: Bool, has_wide_hole: Bool, fill_rule: FillRule }

fn Sketch.outline(self) -> Outline {
  stalk = if @has_long_stalk { "10.001" } else { "10" }
  hole = if @has_wide_hole { "7" } else { "6" }
  path = "M5 {stalk}L0 5 5 0 10 5Z M3 4H{hole}V6Z"
  outline.parse("<svg><path fill-rule='{@fill_rule}' d='{path}'/></svg>")
}

test "pasted plates show what they do alone, and so does a picture anywhere among them" (
  plates: List<Sketch>,
  pictured: Sketch,
  place: u8,
) {
  (whole, part) = (stamp("25,100,0,0.9"), stamp("25,100,0,0.5"))
  picture = Drawing { silhouette: whole, copies: [part], washes: [whole], leaves: [part] }
  var files = plates.map(sketch => write_plate(sketch.outline(), picture).page)
  files.insert(Int(place) % (files.size + 1), write(pictured.outline(), picture))
  expect linked_shapes(files.join("")) == files.flat_map(linked_shapes)
}
