// Reads a picture or a plate back as a viewer would, and calls none of the code that wrote it.
import html
import vectors { vec2 }
import ./placement { Point }

// An SVG transform. Unlike a Transform, it could stretch.
pub data Matrix { x_axis: Point, y_axis: Point, origin: Point }

const unmoved = Matrix { x_axis: vec2(1.0, 0.0), y_axis: vec2(0.0, 1.0), origin: vec2(0.0, 0.0) }

pub fn Matrix.apply(self, point: Point) -> Point { @origin + @x_axis * point.x + @y_axis * point.y }

fn Matrix.after(self, inner: Matrix) -> Matrix {
  linear = Matrix { ..self, origin: vec2(0.0, 0.0) }
  Matrix {
    x_axis: linear.apply(inner.x_axis),
    y_axis: linear.apply(inner.y_axis),
    origin: @apply(inner.origin),
  }
}

pub data Label { text: Text, position: Point }

// Positions are in the frame of their own half, which that half's view takes to the page.
pub data Page {
  size: Point = vec2(0.0, 0.0),
  unit: Text = "",
  elements: Set<Text> = Set(),  // each kind that the file has
  outline_id: Text = "",
  rings: List<List<Point>> = [],
  fill_rules: Set<Text> = Set(),  // each rule that some shape is filled by
  views: List<Matrix> = [],
  collage: List<Matrix> = [],  // the silhouette, and then the copies
  washes: List<Matrix> = [],
  leaves: List<Matrix> = [],
  fills: Map<Text, List<Text>> = Map(),  // the colors of each of those groups' shapes
  dots: List<Label> = [],
  ruler_marks: List<Label> = [],
}

// An open element, with the id of the nearest group that has one.
data Scope { group: Text, matrix: Matrix, fill_rule: Text }

pub fn read_page(svg: Str) -> Page {
  var page = Page {}
  var scopes: List<Scope> = [Scope { group: "", matrix: unmoved, fill_rule: "nonzero" }]
  var dot: Point? = none, outline_rule: Text? = none
  for token in html.tokens(svg) {
    outer = scopes[scopes.size - 1]
    match token {
      :start(tag) => {
        expect tag.name != "style" and tag.get("style") is none  // CSS isn't read here.
        page.elements.add(tag.name)
        if tag.name == "svg" { page.measure(tag) }

        var matrix = outer.matrix.after(matrix_of(tag))
        if tag.get("id") is some("collage" | "ornament") {
          page.views.push(replace(edit matrix, unmoved))
        }

        fill_rule = tag.get("fill-rule") else outer.fill_rule
        scope = Scope { group: tag.get("id") else outer.group, matrix, fill_rule }
        if tag.name == "path" and tag.get("id") is some(id) {
          page.outline_id = id
          page.rings = rings_of(tag, matrix)
          outline_rule = tag.get("fill-rule")
        }

        if tag.name == "use" {
          page.add_use(tag, scope)
          page.fill_rules.add(outline_rule else scope.fill_rule)
        }

        if tag.name == "circle" { dot = matrix.apply(offset_of(tag, "cx", "cy")) }
        if not tag.is_self_closing { scopes.push(scope) }
      }
      :end(_) => _ = scopes.pop()
      :text(text) if text.to_int() is not none => {
        if dot.take() is some(center) {
          expect (outer.matrix.origin - center).length() < 2.0  // A number is on its dot.
          page.dots.push(Label { text, position: center })
        } else {
          page.ruler_marks.push(Label { text, position: outer.matrix.origin })
        }

        expect outer.group == "collage"
      }
      :text(_) | :comment(_) => {}
    }
  }

  expect scopes.size == 1
  page
}

// The viewBox has to match the page, so that a view's positions are in the page's unit.
fn Page.measure(edit self, root: html.Tag) {
  (some(width), some(height)) = (root.get("width"), root.get("height")) else panic("it has a size")
  @unit = if width.ends_with("mm") and height.ends_with("mm") { "mm" } else { "px" }
  (across, down) = (width.trim_suffix(@unit), height.trim_suffix(@unit))
  expect root.get("viewbox") == "0 0 {across} {down}"
  @size = point_of("{across},{down}")
}

fn Page.add_use(edit self, tag: html.Tag, scope: Scope) {
  expect tag.get("xlink:href") == "#{@outline_id}"
  @fills.get_or_insert(scope.group, []).push(tag.get("fill") else panic("a shape has a color"))
  match scope.group {
    "collage" => @collage.push(scope.matrix)
    "washes" => @washes.push(scope.matrix)
    "leaves" => @leaves.push(scope.matrix)
    else => panic("every shape is in one of those groups")
  }
}

// Returns an element's transform, along with the move that its x and y give.
fn matrix_of(tag: html.Tag) -> Matrix {
  moved = Matrix { ..unmoved, origin: offset_of(tag, "x", "y") }
  transform = tag.get("transform") else return moved
  (name, some(arguments)) = transform.trim_suffix(")").cut('(') else panic("it has arguments")
  matrix = match numbers(arguments) {
    [x, y] if name == "translate" => Matrix { ..unmoved, origin: vec2(x, y) }
    [a, b, c, d, x, y] if name == "matrix" => {
      Matrix { x_axis: vec2(a, b), y_axis: vec2(c, d), origin: vec2(x, y) }
    }
    else => panic("the picture has no other kind of transform")
  }

  matrix.after(moved)
}

fn offset_of(tag: html.Tag, x: Str, y: Str) -> Point {
  point_of("{tag.get(x) else "0"},{tag.get(y) else "0"}")
}

fn rings_of(path: html.Tag, matrix: Matrix) -> List<List<Point>> {
  subpaths = path.get("d")?.strip_prefix("M") else panic("a path begins with a move")
  subpaths.split('M').map(subpath => {
    corners = subpath.strip_suffix("Z") else panic("each ring is closed")
    corners.words().map(corner => matrix.apply(point_of(corner)))
  })
}

fn point_of(text: Str) -> Point {
  [x, y] = numbers(text) else panic("a point has two numbers")
  vec2(x, y)
}

fn numbers(text: Str) -> List<F64> {
  text.split(',').map(part => part.to_float() else panic("it's a number"))
}

// Returns the element that each <use> shows. In a web page, that's the first one with its id.
pub fn linked_shapes(page: Str) -> List<html.Tag> {
  var by_id = Map<Text, html.Tag>(), links = List<Text>()
  for token in html.tokens(page) {
    :start(tag) = token else continue
    if tag.get("id") is some(id) and not by_id.has("#{id}") { by_id["#{id}"] = tag }
    if tag.get("xlink:href") is some(link) { links.push(link) }
  }

  links.map(link => copy (by_id.get(link) else panic("a link leads somewhere")))
}

// The file's positions have three decimal places.
pub fn is_near(a: Point, b: Point) -> Bool { (a - b).length() < 0.002 }

// Holds a plate to the picture that it was made with, and returns its size.
pub fn check_plate(plate: Str, picture: Str) -> Point {
  page = read_page(plate)
  expect page.unit == "mm" and page.views.size == 1 and page.collage.is_empty()
  expect page.elements == Set.of(["svg", "title", "defs", "path", "g", "use"])
  expect plate.count("<path") == 1

  // Only the outline's id differs.
  renamed = plate.replace(page.outline_id, "outline")
  expect between(renamed, "<defs>", "</defs>") == between(picture, "<defs>", "</defs>")
  expect ornament_in(renamed) == ornament_in(picture)

  // It's neither stretched, turned nor flipped.
  view = page.views[0]
  zoom = view.x_axis.x
  expect zoom > 0.0 and view.x_axis.y == 0.0 and view.y_axis == vec2(0.0, zoom)

  corners = page.rings.join([])
  points = (page.washes + page.leaves).flat_map(shape => corners.map(corner => {
    view.apply(shape.apply(corner))
  }))

  xs = points.map(point => point.x).sorted_by(x => x)
  ys = points.map(point => point.y).sorted_by(y => y)
  expect is_near(vec2(xs[0], ys[0]), vec2(2.0, 2.0))
  expect is_near(vec2(xs[xs.size - 1], ys[ys.size - 1]), page.size - vec2(2.0, 2.0))
  expect max(page.size.x, page.size.y) == 104.0

  // With round corners, a rim is never more than half its stroke beyond the outline.
  expect plate.cut('>').0.contains(` stroke-linejoin="round"`)
  for (shapes, group) in [(page.washes, "washes"), (page.leaves, "leaves")] {
    tag = between(plate, "<g id=\"{group}\"", ">")
    stroke = between(tag, `stroke-width="`, `"`).to_float() else panic("it's a number")
    expect shapes.all(shape => stroke / 2.0 * shape.x_axis.length() * zoom <= 2.0)
  }

  page.size
}

fn between(text: Str, start: Str, end: Str) -> Str {
  text.cut_text(start).1?.cut_text(end).0 else panic("the file has that part")
}

// All that follows the ornament's own tag, which has the view.
fn ornament_in(svg: Str) -> Str {
  svg.cut_text(`<g id="ornament" `).1?.cut('>').1 else panic("there's an ornament")
}
