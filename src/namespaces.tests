import ./samples { triangle }
import ./svg_input { Problem, only_path }

const svg_namespace = "http://www.w3.org/2000/svg"

test "a file whose tags all have a prefix is read" {
  svg = "<ns0:svg xmlns:ns0='{svg_namespace}'><ns0:path d='{triangle}'/></ns0:svg>"
  expect only_path(svg).text == triangle
}

test "a second path or a clip isn't missed because it has a prefix" {
  root = "<svg xmlns='{svg_namespace}' xmlns:svg='{svg_namespace}'>"
  path = "<path d='{triangle}'/>"
  expect only_path("{root}{path}<svg:path d='M0 0H3V3H0Z'/></svg>") fails Problem.not_one_path
  expect only_path("{root}<svg:clipPath>{path}</svg:clipPath></svg>") fails Problem.hidden
}

test "an HTML style sheet counts, with a prefix or without" {
  (prefix, declaration) = each(("", "xmlns"), ("h:", "xmlns:h"))
  sheet =
    "<{prefix}style {declaration}='http://www.w3.org/1999/xhtml'>*\{scale:1 2}</{prefix}style>"
  body = each(sheet, "<foreignObject>{sheet}</foreignObject>")
  expect only_path("<svg>{body}<path d='{triangle}'/></svg>") fails Problem.transformed
}

test "a plain <svg> is read, even if its namespace is wrong or missing" {
  wrong =
    "xmlns='{each("", "https://www.w3.org/2000/svg", "&ns_svg;", "http://www.w3.org/1999/xhtml")}'"
  path = "<path {each("", "xmlns=''", wrong)} d='{triangle}'/>"
  svg = each("<svg {wrong}>{path}</svg>", "<html {wrong}><svg>{path}</svg></html>")
  expect only_path(svg).text == triangle
  expect only_path(
    "<n:svg xmlns:n='urn:notes'><n:path d='{triangle}'/></n:svg>"
  ) fails Problem.not_one_path
}

// Ways to spell a tag of SVG's. The root declares the prefixes that a tag doesn't.
table Spelling | prefix: Str | declaration: Str {
  plain        | ""          | ""
  inherited    | "s:"        | ""
  capital      | "N:"        | ""
  underscore   | "_a.1:"     | ""
  accented     | "é:"        | ""
  entity       | "e:"        | ""
  own          | "own:"      | "xmlns:own='http://www.w3.org/2000/svg'"
  rebound      | "n:"        | "xmlns:n='http://www.w3.org/2000/sv&#103;'"
}

fn spelled_file(root: Spelling, body: Str) -> Text {
  prefixes = ["s", "N", "_a.1", "é"].map(prefix => "xmlns:{prefix}='{svg_namespace}'").join(" ")
  notes = if root is :rebound { "" } else { "xmlns:n='urn:notes'" }
  doctype = "<!DOCTYPE svg [<!ENTITY notes 'urn:notes'><!ENTITY ns_svg \"{svg_namespace}\">]>"
  doctype
    + root.element("svg", "xmlns='{svg_namespace}' {notes} {prefixes} xmlns:e='&ns_svg;'", body)
}

fn Spelling.element(self, name: Str, attributes: Str, content: Str) -> Text {
  "<{@prefix}{name} {attributes} {@declaration}>{content}</{@prefix}{name}>"
}

test "HTML that's left open ends with its <foreignObject>, and a stray end tag ends no namespace" {
  note =
    "<foreignObject><div xmlns='http://www.w3.org/1999/xhtml'>a<br>b<br>c</div></foreignObject>"
  aside = each(note, "</br>")
  spelling = each(Spelling.all)
  path = spelling.element("path", "d='{triangle}'", "")
  expect only_path(spelled_file(:plain, aside + path)).text == triangle

  inner = spelling.element("svg", "viewBox='0 0 4 8' preserveAspectRatio='none'", path)
  expect only_path(spelled_file(:plain, aside + inner)) fails Problem.transformed
}

// Each of these matters to some rule, when it's around the path or beside it.
table Piece   | tag: Str        | attributes: Str                 | content: Str {
  group       | "g"             | "id='leaf' fill-rule='evenodd'" | ""
  viewport    | "svg"           | "viewBox='0 0 4 8' preserveAspectRatio='none'" | ""
  definitions | "defs"          | ""                              | ""
  symbol      | "symbol"        | "id='leaf'"                     | ""
  clip        | "clipPath"      | ""                              | ""
  mask        | "mask"          | ""                              | ""
  marker      | "marker"        | ""                              | ""
  pattern     | "pattern"       | ""                              | ""
  clone       | "use"           | "href='#leaf'"                  | ""
  polygon     | "polygon"       | "points='0,8 2,0 4,8'"          | ""
  holes       | "style"         | ""                              | "<![CDATA[ svg > * \{ fill-rule: evenodd } ]]>"
  squash      | "style"         | ""                              | "*\{scale:1 2}"
  html        | "foreignObject" | ""                              | ""
  title       | "title"         | ""                              | ""
}

type Pieces = List<(Piece, Spelling)> where it.size <= 3

data Layout { root: Spelling, path: Spelling, around: Pieces, beside: Pieces }

fn Layout.body(self) -> Text {
  var body = @path.element("path", "d='{triangle}'", "")
  for (piece, spelling) in @around {
    body = spelling.element(piece.tag, piece.attributes, piece.content + body)
  }

  for (piece, spelling) in @beside {
    body.add(spelling.element(piece.tag, piece.attributes, piece.content))
  }

  body
}

fn outcome(svg: Str) -> Text {
  path = only_path(svg) catch e { return "{e}" }
  "{path}"
}

test "changing only the prefixes of SVG's tags changes nothing" (layout: Layout) {
  plain = Layout {
    root: :plain,
    path: :plain,
    around: layout.around.map(((piece, _)) => (piece, Spelling.plain)),
    beside: layout.beside.map(((piece, _)) => (piece, Spelling.plain)),
  }

  svg = spelled_file(layout.root, layout.body())
  expect outcome(svg) == outcome(spelled_file(:plain, plain.body()))
  expect only_path(svg.first_bytes(svg.size - 1)) fails Problem.cut_short
}

test "a tag of another namespace counts for nothing, however it's spelled" (layout: Layout) {
  (name, rest) =
    each(("path", "d='M0 0H3V3Z'>"), ("style", ">*\{scale:1 2}"), ("use", "href='#leaf'>"))
  (prefix, declaration) = each(
    ("n:", ""),
    ("s:", "xmlns:s='urn:notes'"),
    ("e:", "xmlns:e='&notes;'"),
    ("", "xmlns='urn:notes'"),
    ("undeclared:", ""),
  )

  other = "<{prefix}{name} {declaration} {rest}</{prefix}{name}><g {declaration}/>"
  expect outcome(spelled_file(:plain, other + layout.body()))
    == outcome(spelled_file(:plain, layout.body()))
}
