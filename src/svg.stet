// Writes a drawing as SVG. The picture has the collage on the left and the ornament on the right,
// and a plate has the ornament alone. The outline is defined once, and each shape is one <use>.
import colors { Color }
import markup
import vectors { vec2 }
import xxh
import ./drawing { Drawing, Stamp, ink, paper, wash_edge }
import ./fill_rule { FillRule }
import ./outline { Outline, frame_size }
import ./placement { Point, Transform }

// The page's own coordinates are in its unit, which is empty for pixels.
data PageSize { width: Str, height: Str, unit: Str }

const picture_page = PageSize { width: "1400", height: "900", unit: "" }

// A square on the page.
data Panel { center: Point, size: F64 }

const collage_panel = Panel { center: vec2(290.0, 450.0), size: 420.0 }
const ornament_panel = Panel { center: vec2(960.0, 450.0), size: 800.0 }

// Its sides are upright and level.
data Rectangle { low: Point, high: Point }

pub type Millimeters = Decimal(6)

pub data Plate { width: Millimeters, height: Millimeters, page: Text }

// Both are in millimeters. The ornament holds the whole outline, so a plate never enlarges it, and
// a rim fits in the margin.
const plate_ornament_size = 100.0
const plate_margin = 2.0

// Each shape links to the outline's definition, whose id is what follows the #. It's a Url, since
// Html takes no text in a link.
const picture_link: Url = "#outline"

pub fn write(outline: Outline, picture: Drawing) -> Text {
  view = ornament_panel.view_of(outline, picture.washes + picture.leaves)
  page = root(
    picture_page,
    "A collage, and the ornament that grows from it",
    definition(outline, picture_link),
    [
      paper_sheet(),
      collage_group(outline, picture),
      ornament_group(picture, matrix(view), picture_link),
    ],
  )
  page.xml()
}

// The page is cropped to the ornament, and one of its units is a millimeter.
pub fn write_plate(outline: Outline, picture: Drawing) -> Plate {
  Rectangle { low, high } = rectangle_around(outline, picture.washes + picture.leaves)
  zoom = plate_ornament_size / (high - low).max_abs_component()
  margin = vec2(plate_margin, plate_margin)
  size = (high - low) * zoom + margin * 2.0
  (width, height) = (millimeters(size.x), millimeters(size.y))
  (across, down) = (width.text().without_trailing_zeros(), height.text().without_trailing_zeros())

  // The zoom keeps all its digits. Rounding it would push a far-flung copy off the page.
  view = "matrix({zoom},0,0,{zoom},{point_text(margin - low * zoom)})"
  link = plate_link(outline)
  page = root(
    PageSize { width: across, height: down, unit: "mm" },
    "An ornament",
    definition(outline, link),
    [ornament_group(picture, view, link)],
  )
  Plate { width, height, page: page.xml() }
}

// Returns a file's <svg> element, whose layers are given back to front.
fn root(size: PageSize, title: Str, definitions: Html, layers: [Html]) -> Html {
  PageSize { width, height, unit } = size
  """
    <svg xmlns="http://www.w3.org/2000/svg" xmlns:xlink="http://www.w3.org/1999/xlink"
      width="{width}{unit}" height="{height}{unit}" viewBox="0 0 {width} {height}" stroke-linejoin="round">
    <title>{title}</title>
    <defs>{definitions}</defs>
    {layers}</svg>

    """
}

// Plates may be pasted into one page, where a link leads to the first element with its id. So the
// id has a hash of the definition, and two plates share one only if either's shape will do.
fn plate_link(outline: Outline) -> Url {
  "#outline-{Int(xxh.xxh64(definition(outline, picture_link).xml()) >> 1)}"
}

fn millimeters(length: F64) -> Millimeters {
  Millimeters.from_float(length, :half_up) else panic("an ornament has at least one shape")
}

// The fill rule goes on the path itself, so that every shape has it, even in another drawing.
fn definition(outline: Outline, link: Url) -> Html {
  // The default rule's attribute is left out.
  rule: FillRule? = if outline.fill_rule is :nonzero { none } else { outline.fill_rule }
  "<path id=\"{link.trim_prefix("#")}\" fill-rule=\"{rule}\" d=\"{path_text(outline)}\"/>"
}

fn paper_sheet() -> Html {
  PageSize { width, height, .. } = picture_page
  "<rect width=\"{width}\" height=\"{height}\" fill=\"{hex(paper)}\"/>\n"
}

fn collage_group(outline: Outline, picture: Drawing) -> Html {
  """
    <g id="collage" transform="{matrix(collage_panel.view_of(outline, picture.copies))}"
      font-family="Georgia, serif" font-size="3" text-anchor="middle" fill="{hex(ink)}">
    <g stroke="{hex(ink)}" stroke-width="0.3">
    {uses_of([picture.silhouette], picture_link)}<g fill-opacity="0.65">
    {uses_of(picture.copies, picture_link)}</g></g>
    {ruler()}
    {foot_labels(outline, picture.copies)}</g>

    """
}

// A rim of paper round each leaf keeps it apart from those that it overlaps.
fn ornament_group(picture: Drawing, view: Str, link: Url) -> Html {
  """
    <g id="ornament" transform="{view}">
    <g id="washes" stroke="{hex(wash_edge)}" stroke-width="0.2">
    {uses_of(picture.washes, link)}</g>
    <g id="leaves" stroke="{hex(paper)}" stroke-width="4" paint-order="stroke">
    {uses_of(picture.leaves, link)}</g></g>

    """
}

// Fits the frame to the panel, along with whatever these stamps spill beyond it.
fn Panel.view_of(self, outline: Outline, stamps: [Stamp]) -> Transform {
  rectangle = rectangle_around(outline, stamps)
  (low, high) =
    (rectangle.low.min(vec2(0.0, 0.0)), rectangle.high.max(vec2(frame_size, frame_size)))
  zoom = @size / (high - low).max_abs_component()
  Transform { origin: @center - low.mix(high, 0.5) * zoom, axis: vec2(zoom, 0.0) }
}

// The smallest rectangle that holds each stamp's outline, without its rim.
fn rectangle_around(outline: Outline, stamps: [Stamp]) -> Rectangle {
  claim every stamp in stamps {
    every ring in outline.rings {
      every corner in ring { not is_beyond(result, stamp.transform.apply(corner)) }
    }
  }

  far = vec2(F64.infinity(), F64.infinity())
  var low = far, high = -far
  for stamp in stamps {
    for ring in outline.rings {
      for corner in ring {
        point = stamp.transform.apply(corner)
        (low, high) = (low.min(point), high.max(point))
      }
    }
  }

  Rectangle { low, high }
}

spec fn is_beyond(rectangle: Rectangle, point: Point) -> Bool {
  point.x < rectangle.low.x
    or point.x > rectangle.high.x
    or point.y < rectangle.low.y
    or point.y > rectangle.high.y
}

fn uses_of(stamps: [Stamp], link: Url) -> Html {
  var elements: Html = ""
  for stamp in stamps {
    (transform, fill) = (matrix(stamp.transform), hex(stamp.color))
    elements.add("<use xlink:href=\"{link}\" transform=\"{transform}\" fill=\"{fill}\"/>\n")
  }

  elements
}

// Rules the frame in tens, so that a position can be read off the collage.
fn ruler() -> Html {
  var lines = "", labels: Html = ""
  for mark in 0..=100 by 10 {
    lines.add("M{mark} 0V100M0 {mark}H100")
    labels.add("<text x='{mark}' y='-2.5'>{mark}</text><text x='-4.5' y='{mark + 1}'>{mark}</text>")
  }

  "<path d='{lines}' stroke='{hex(ink)}' stroke-width='0.1' stroke-opacity='0.4'/>{labels}"
}

// Numbers each copy at its foot.
fn foot_labels(outline: Outline, copies: [Stamp]) -> Html {
  var labels: Html = ""
  for at, stamp in copies {
    foot = stamp.transform.apply(outline.foot())
    labels.add("""
      <g transform="translate({point_text(foot)})"><circle r="2.2"/>
      <text y="1" fill="{hex(paper)}">{at + 1}</text></g>

      """)
  }

  labels
}

fn path_text(outline: Outline) -> Text {
  outline.rings.map(ring => "M{ring.map(point_text).join(" ")}Z").join("")
}

fn point_text(point: Point) -> Text { "{position(point.x)},{position(point.y)}" }

// This runs for every shape, so it makes its text in one piece.
fn matrix(transform: Transform) -> Text {
  axis = transform.axis
  across = if transform.is_mirrored { -axis } else { axis }
  (a, b, c, d) = (number(across.x, 6), number(across.y, 6), number(-axis.y, 6), number(axis.x, 6))
  "matrix({a},{b},{c},{d},{position(transform.origin.x)},{position(transform.origin.y)})"
}

fn position(coordinate: F64) -> Text { number(coordinate, 3) }

fn number(value: F64, places: Int) -> Text {
  text = value.to_fixed(places).without_trailing_zeros()
  if text == "-0" { "0" } else { text }
}

// A Color prints with its alpha, which some drawing programs can't read.
fn hex(color: Color) -> Text { "#{(color.rgba >> 8).hex(6)}" }
