import ./samples { triangle }
import ./svg_input { Problem, only_path }

// A square view that fills whatever box it's given.
const filling = "viewBox='0 0 10 10' preserveAspectRatio='none'"

test "a path that its viewport stretches is refused" {
  viewport = "viewBox='0 0 4 8' width='800' height='100' preserveAspectRatio='none'"
  expect only_path("<svg {viewport}><path d='{triangle}'/></svg>") fails Problem.transformed
}

test "a stretched leaf is refused, however its size is given" {
  path = "<path d='{triangle}'/>"
  svg = match each(0..3) {
    0 => {
      size = each(
        "width='200px' height='100'",
        "width='5cm' height='25mm'",
        "style='width:200px;height:100px'",
      )
      "<svg {size} {filling}>{path}</svg>"
    }
    1 => {
      name = each("symbol", "svg")
      named = "<{name} id='s' width='10' height='10' {filling}>{path}</{name}>"
      "<svg><defs>{named}</defs><use href='#s' width='200' height='100'/></svg>"
    }
    else =>
      "<svg width='200' height='100'><metadata><p>x</p></metadata><svg {filling}>{path}</svg></svg>"
  }

  expect only_path(svg) fails Problem.transformed
}

type SmallNumber = Int where 1 <= it <= 4

test "a viewport is refused just if its size and its view differ in proportion" (
  size: (SmallNumber, SmallNumber),
  view: (SmallNumber, SmallNumber),
) {
  (fit, unit) = (each("none", "xMidYMid meet"), each("", "mm"))
  sides = "width='{size.0}{unit}' height='{size.1}{unit}' viewBox='-1, 5, {view.0} {view.1}'"
  viewport = "<svg {sides} preserveAspectRatio='{fit}'><path d='{triangle}'/></svg>"
  svg = each(viewport, "<svg>{viewport}</svg>")
  if fit == "none" and size.0 * view.1 != size.1 * view.0 {
    expect only_path(svg) fails Problem.transformed
  } else {
    expect only_path(svg).text == triangle
  }
}

// CSS's units of fixed length, and how many of each make an inch.
table Unit   | suffix: Str | per_inch: F64 {
  bare       | ""          | 96.0
  pixel      | "px"        | 96.0
  inch       | "in"        | 1.0
  centimeter | "cm"        | 2.54
  millimeter | "MM"        | 25.4
  quarter    | "Q"         | 101.6
  point      | "pt"        | 72.0
  pica       | "pc"        | 6.0
}

data Length { inches: SmallNumber, unit: Unit }

fn Length.text(self) -> Text { "{F64(@inches) * @unit.per_inch}{@unit.suffix}" }

// Gives a viewport one side or both in a stronger place than its own attributes.
fn resized(own: Str, sides: [(Text, Text)]) -> Text {
  attributes = sides.map(((name, value)) => "{name}='{value}'").join(" ")
  style = sides
    .map(((name, value)) => {
      "{name}: {value}{if value.to_float() is none { "" } else { "px" }}"
    })
    .join(";")
  path = "<path d='{triangle}'/>"
  match each(0..3) {
    0 => "<svg {own} style='{style}'><style>svg\{{sides[0].0}:1px}</style>{path}</svg>"
    1 => {
      selector = each("svg", ":root", "g, #Leaf", "svg.big")
      sheet = "<style>{selector} \{ {style} } rect, .small \{ width: 1px; height: 2px }</style>"
      "<svg id='Leaf' class='green big' {own}>{sheet}{path}</svg>"
    }
    else => {
      name = each("symbol", "svg")
      "<svg><defs><{name} id='s' {own}>{path}</{name}></defs><use href='#s' {attributes}/></svg>"
    }
  }
}

test "a viewport is refused just if it stretches, in any units and wherever its size is given" (
  own: (Length, Length),
  stronger: (Length, Length),
  view: (SmallNumber, SmallNumber),
) {
  fit = "viewBox='0 0 {view.0} {view.1}' preserveAspectRatio='none'"
  attributes = "width='{own.0.text()}' height='{own.1.text()}' {fit}"
  viewport = "<svg {attributes}><path d='{triangle}'/></svg>"
  width: (Text, Text) = ("width", stronger.0.text())
  height: (Text, Text) = ("height", stronger.1.text())
  (svg, shown) = match each(0..4) {
    0 => (each(viewport, "<svg>{viewport}</svg>"), own)
    1 => (resized(attributes, [width]), (stronger.0, own.1))
    2 => (resized(attributes, [height]), (own.0, stronger.1))
    else => (resized(attributes, [width, height]), stronger)
  }

  if shown.0.inches * view.1 == shown.1.inches * view.0 {
    expect only_path(svg).text == triangle
  } else {
    expect only_path(svg) fails Problem.transformed
  }
}

// Chromium shows each of these as a square.
test "a viewport that stretches nothing is read" {
  path = "<path d='{triangle}'/>"
  viewport = "<svg SIZE {filling}>{path}</svg>"
  (svg, size) = each(
    (viewport, "width='5cm' height='50mm'"),
    (viewport, "width='10em' height='10em'"),
    (viewport, "style='width:100%;height:auto'"),
    (viewport, "width='9' height='9' style='width:200px;height:auto'"),
    ("<svg>{viewport}</svg>", "width='9' height='9' style='width:200px'"),
    ("<svg><foreignObject>{viewport}</foreignObject></svg>", each("", "width='50'")),
    ("<div>{viewport}</div>", "width='50'"),
    (viewport.replace(path, "<style>svg\{width:200}</style>{path}"), "width='9' height='9'"),
  )
  expect only_path(svg.replace("SIZE", size)).text == triangle
}

test "a size that doesn't count doesn't excuse a stretch" {
  viewport = "<svg id='s' SIZE {filling}><path d='{triangle}'/></svg>"
  wide = "width='2' height='1'"
  (svg, size) = each(
    (viewport, "{wide} style='width:100%;height:auto'"),
    ("<svg>{viewport}</svg>", "{wide} style='width:9px;height:9px'"),
    ("<svg><defs><g id='g'>{viewport}</g></defs><use href='#g' width='9' height='9'/></svg>", wide),
    ("<svg><foreignObject {wide}>{viewport}</foreignObject></svg>", "width='100%' height='100%'"),
    ("<svg><foreignObject {wide}>{viewport}</foreignObject></svg>", "width='auto' height='1'"),
  )
  expect only_path(svg.replace("SIZE", size)) fails Problem.transformed
}

test "sides that can't be compared are refused, but only if the view would fill them" {
  size = each(
    "width='10em' height='50%'",
    "width='10em' height='160'",
    "width='50%' height='50%'",
    "width='100%' height='200'",
    "width='200'",
    "style='width:calc(100px + 1em);height:100px'",
  )

  svg = "<svg {size} {filling}><path d='{triangle}'/></svg>"
  expect only_path(svg) fails Problem.transformed
  expect only_path(svg.replace("'none'", "'xMidYMid'")).text == triangle
}

test "an outermost viewport that fills the window is read" {
  size = each(
    "",
    "width='100%'",
    "width='auto' height=' 100% '",
    "width='2' height='1' style='width:100%;height:100%'",
  )
  expect only_path("<svg {size} {filling}><path d='{triangle}'/></svg>").text == triangle
}

test "a viewport with no size of its own is only stretched inside another" {
  sides = each("", "width='100%' height='100%'")
  svg = "<svg {sides} viewBox='0 0 4 8' preserveAspectRatio='none'><path d='{triangle}'/></svg>"
  expect only_path(svg).text == triangle
  expect only_path("<svg width='9' height='1'>{svg}</svg>") fails Problem.transformed
}

test "a symbol with no size of its own is refused, whatever size its <use> has" {
  symbol = "<symbol id='s' {filling}><path d='{triangle}'/></symbol>"
  expect only_path(
    "<svg>{symbol}<use href='#s' width='9' height='9'/></svg>"
  ) fails Problem.transformed
}
