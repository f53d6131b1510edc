import ./samples { framed, has_hole, triangle }

test "a file that breaks off in its second path isn't taken to have one" {
  expect only_path("<svg><path d='{triangle}'/><path d='M0 0 L") fails Problem.cut_short
}

test "a file is refused wherever it's cut short" {
  svg = "<?xml version='1.0'?><svg><g><path d='{triangle}'/></g><svg></svg><!-- </svg> --></svg>"
  expect only_path(svg).text == triangle
  expect only_path(svg.first_bytes(each(0..svg.size))) fails _
}

test "half a leaf and its mirrored clone aren't read as half a leaf" {
  half = "<path id='half' d='{triangle}'/>"
  expect only_path(
    "<svg>{half}<use href='#half' transform='scale(-1, 1)'/></svg>"
  ) fails Problem.cloned
}

// The path, or a group around it, with the id "leaf".
fn original() -> Text {
  each("<path id='leaf' d='{triangle}'/>", "<g id='leaf'><g><path d='{triangle}'/></g></g>")
}

fn definition() -> Text {
  each("<defs>{original()}</defs>", "<symbol id='leaf'><path d='{triangle}'/></symbol>")
}

fn clone(id: Str, attributes: Str) -> Text {
  "<use {each("href", "xlink:href")}='#{id}' {attributes}/>"
}

// Each way to show the path once, with this transform somewhere on the way to it.
fn shown_under(transform: Str) -> Text {
  attribute = "transform='{transform}'"
  match each(0..4) {
    0 => "<g {attribute}>{original()}</g>"
    1 => definition() + clone("leaf", attribute)
    2 => "<g {attribute}>{clone("leaf", "")}</g>{definition()}"
    else => "<defs><path id='leaf' {attribute} d='{triangle}'/></defs>{clone("leaf", "")}"
  }
}

test "however the path is shown, it may be moved, and other things may be cloned" {
  others = "<circle id='dot' r='1'/><use href='#dot' transform='scale(2)'/>"
  expect only_path("<svg>{shown_under("translate(3)")}{others}</svg>").text == triangle
}

test "however the path is shown, it's refused if it's reshaped" {
  svg = "<svg>{shown_under("scale(3, 1)")}</svg>"
  expect only_path(svg) fails Problem.transformed
}

test "however the path is shown, it's refused if it's shown again" {
  svg = "<svg><g id='all'>{shown_under("")}</g>{clone(each("leaf", "all"), "x='9'")}</svg>"
  expect only_path(svg) fails Problem.cloned
}

// Gives each of twelve places its value, the strongest first. `decoy` goes wherever it can't count.
fn with_fill_rules(values: [Text], decoy: Str) -> Text {
  at = List.filled_by(5, level => {
    "style='fill-rule:{values[2 * level]}' fill-rule='{values[2 * level + 1]}' clip-rule='{decoy}'"
  })

  (path, aside) = ("<path {at[0]} d='{framed}'/>", "fill-rule='{decoy}'")
  use = "<use href='#leaf' {at[2]}/>"
  (definitions, shown) = each(
    ("<g {aside}></g>", "<g {at[2]}><circle {aside}/><g {at[1]}>{path}</g></g>"),
    ("<defs {aside}><g {aside}><g id='leaf' {at[1]}>{path}</g></g></defs>", use),
    ("<g {aside}><symbol id='leaf' {at[1]}>{path}</symbol></g>", use),
    (
      "<defs><g {aside}><path id='leaf' {at[0]} d='{framed}'/></g></defs>",
      "<g {at[2]}><use href='#leaf' {at[1]}/></g>",
    ),
  )

  first_sheet = "<style>path\{fill-rule:{values[11]}}</style>"
  last_sheet = "<style>.other\{fill-rule:{values[10]}} path\{clip-rule:{decoy}}</style>"
  "<svg {at[4]}>{first_sheet}{definitions}<g {at[3]}>{shown}</g>{last_sheet}</svg>"
}

test "the strongest place that gives a fill rule decides, and with none it's nonzero" {
  (rule, other) = each(("evenodd", "nonzero"), ("nonzero", "evenodd"))
  (strongest, no_rule) = (each(0..=12), each("", "inherit"))
  values = List.filled_by(12, at => {
    if at < strongest { "{no_rule}" } else if at == strongest { "{rule}" } else { "{other}" }
  })

  expect has_hole(with_fill_rules(values, decoy: other)) == (strongest < 12 and rule == "evenodd")
}

expect has_hole("<svg><path fill-rule=' EvenOdd ' d='{framed}'/></svg>")

fn is_refused_as_hidden(body: Str) -> Bool {
  _ = only_path("<svg>{body}</svg>") catch e { return "{e}".contains("hidden") }
  false
}

fn not_displayed() -> Str {
  each(
    "display='none'",
    "display=' None '",
    "style='display:none' display='inline'",
    "style='display:inline; DISPLAY : /* inline */ NONE !important'",
  )
}

// Each way to hide what's inside an element, which a child can't undo.
fn hide(content: Str) -> Text {
  inner = each("{content}", "<g display='inline'>{content}</g>")
  match each("g", "clipPath", "mask", "marker", "pattern") {
    "g" => "<g {not_displayed()}>{inner}</g>"
    name => "<{name}>{inner}</{name}>"
  }
}

test "however the path is hidden, it's refused as hidden" {
  body = match each(0..6) {
    0 => hide(original())
    1 => definition() + hide(clone("leaf", ""))
    2 => hide(definition()) + "<use href='#leaf'/>"
    3 => definition() + clone("leaf", not_displayed())
    4 => "<polygon {not_displayed()} points='0,8 2,0 4,8'/>"
    else => "<defs><path id='leaf' {not_displayed()} d='{triangle}'/></defs>{clone("leaf", "")}"
  }

  expect is_refused_as_hidden(body)
}

test "a definition is hidden if no <use> draws it" {
  body = each(
    "{definition()}{each("", "<use href='#other'/>", "<a href='#leaf'/>")}",
    "<g id='all'>{definition()}</g><use href='#all'/>",
    "<defs id='all'>{original()}</defs><use href='#all'/>",
  )
  expect is_refused_as_hidden(body)
}

test "a hidden path is called hidden, even if it's also reshaped or cloned" {
  body = each(
    "<mask transform='scale(2)'>{original()}</mask>",
    "<mask>{original()}</mask><use href='#leaf'/>",
    "{definition()}<mask><use href='#leaf'/><use href='#leaf'/></mask>",
  )
  expect is_refused_as_hidden(body)
}

test "a path that's both shown and used as a clip is still a cloned one" {
  svg = "<svg>{definition()}<use href='#leaf'/><clipPath><use href='#leaf'/></clipPath></svg>"
  expect only_path(svg) fails Problem.cloned
}

test "a path is read, whatever is hidden beside it" {
  other = hide("<circle r='1'/>")
  expect only_path("<svg>{other}{shown_under("")}{other}</svg>").text == triangle
}

test "a visible path is read, though it has a clip or a mask, or a style sheet may hide it" {
  attributes = each(
    "clip-path='url(#a)' mask='url(#b)' marker-end='url(#c)' fill='url(#d)'",
    "display='none' style='display:inline'",
    "style='display:none; display:block; /* ;display:none; */'",
    "style='font-display:none' inkscape:display='none'",
  )

  shown = each("<path {attributes} d='{triangle}'/>", "<g {attributes}>{original()}</g>")
  expect only_path("<svg><style>path\{display:none}</style>{shown}</svg>").text == triangle
}

test "a definition isn't taken for unused because of how its link is spelled" {
  link = each("ns1:href='#leaf'", "href=' #leaf '", "xlink:href='#other' href='#leaf'")
  expect only_path("<svg>{definition()}<use {link}/></svg>").text == triangle
}

test "nor does a clone go unnoticed because of that" {
  expect only_path("<svg>{original()}<use ns1:href=' #leaf'/></svg>") fails Problem.cloned
}

test "visibility, opacity and a <use> in an unused definition hide nothing" {
  body = each(
    "<path visibility='hidden' d='{triangle}'/>",
    "<g style='opacity:0'>{original()}</g>",
    "{definition()}<defs><use href='#leaf'/></defs>",
  )
  expect only_path("<svg>{body}</svg>").text == triangle
}

test "a symbol in a hidden sprite sheet is refused, though its <use> is visible" {
  sheet = "<svg style='display:none'><symbol id='sprite'>{original()}</symbol></svg>"
  expect is_refused_as_hidden("{sheet}<use href='#sprite'/>")
}

test "a whole file with some HTML in it isn't called cut short" {
  path = "<path d='{triangle}'/>"
  xhtml = "xmlns='http://www.w3.org/1999/xhtml'"
  body = each(
    "{path}<foreignObject><{each("textarea", "style")} {xhtml}/></foreignObject>",
    "<metadata><p>x</p></metadata><title/><style/>{path}",
  )
  expect only_path("<svg xmlns='http://www.w3.org/2000/svg'>{body}</svg>").text == triangle
}

// HTML has special rules for most of these, and XML has none.
type Name =
  | g
  | svg
  | metadata
  | desc
  | title
  | foreignobject
  | math
  | p
  | br
  | div
  | style
  | script
  | textarea
  | xmp
  | iframe
  | noembed
  | noframes
  | plaintext

// A part of a well-formed file that has no path in it.
type Aside = empty(Name) | filled(Name, List<Aside>) | words | comment | cdata

fn Aside.text(self) -> Text {
  match self {
    :empty(name) => "<{name}/>"
    :filled(name, parts) => "<{name}>{text_of(parts)}</{name}>"
    :words => "a &lt; b > c"
    :comment => "<!-- > <svg> <path/> </svg> </style> <script> -->"
    :cdata => "<![CDATA[ > <svg> <path/> </svg> </style> <!-- <script> ]]>"
  }
}

fn text_of(asides: [Aside]) -> Text { asides.map(aside => aside.text()).join("") }

test "whatever else a well-formed file has, it's read whole and refused in part" (
  before: List<Aside>,
  after: List<Aside>,
  cut: u16,
) {
  svg = "<svg>{text_of(before)}<path d='{triangle}'/>{text_of(after)}</svg>"
  expect only_path(svg).text == triangle
  expect only_path(svg.first_bytes(svg.size - 1 - Int(cut) % svg.size)) fails _
}

test "an SVG in a web page is read, though the page isn't XML" {
  aside = each(
    "<br><p class=note>1 < 2 &nbsp; & <b>3</p>",
    "<SCRIPT>if (a<b) show('<svg><path/>')</SCRIPT>",
    "<style>/* <path> */</style><title>A <path></title>",
    "<textarea><svg><path d='{triangle}'/></svg></textarea>",
  )

  path = "<PATH class=leaf D='{triangle}'/>"
  page = each(
    "<!DOCTYPE html><html>{aside}<svg>{path}</svg>{aside}",
    "<svg>{path}<foreignObject>{aside}</foreignObject></svg>",
  )
  expect only_path(page).text == triangle
}

const svg_namespace = "http://www.w3.org/2000/svg"

test "a file whose tags all have a prefix is read" {
  svg = "<ns0:svg xmlns:ns0='{svg_namespace}'><ns0:path d='{triangle}'/></ns0:svg>"
  expect only_path(svg).text == triangle
}

test "a second path or a clip isn't missed because it has a prefix" {
  root = "<svg xmlns='{svg_namespace}' xmlns:svg='{svg_namespace}'>"
  path = "<path d='{triangle}'/>"
  expect only_path("{root}{path}<svg:path d='M0 0H3V3H0Z'/></svg>") fails Problem.not_one_path
  expect only_path("{root}<svg:clipPath>{path}</svg:clipPath></svg>") fails Problem.hidden
}

// Ways to spell a tag of SVG's. The root declares the prefixes that a tag doesn't.
table Spelling | prefix: Str | declaration: Str {
  plain        | ""          | ""
  inherited    | "s:"        | ""
  capital      | "N:"        | ""
  underscore   | "_a.1:"     | ""
  accented     | "é:"        | ""
  entity       | "e:"        | ""
  own          | "own:"      | "xmlns:own='http://www.w3.org/2000/svg'"
  rebound      | "n:"        | "xmlns:n='http://www.w3.org/2000/sv&#103;'"
}

fn spelled_file(root: Spelling, body: Str) -> Text {
  prefixes = ["s", "N", "_a.1", "é"].map(prefix => "xmlns:{prefix}='{svg_namespace}'").join(" ")
  notes = if root is :rebound { "" } else { "xmlns:n='urn:notes'" }
  doctype = "<!DOCTYPE svg [<!ENTITY notes 'urn:notes'><!ENTITY ns_svg \"{svg_namespace}\">]>"
  doctype
    + root.element("svg", "xmlns='{svg_namespace}' {notes} {prefixes} xmlns:e='&ns_svg;'", body)
}

fn Spelling.element(self, name: Str, attributes: Str, content: Str) -> Text {
  "<{@prefix}{name} {attributes} {@declaration}>{content}</{@prefix}{name}>"
}

// Each of these matters to some rule, when it's around the path or beside it.
table Piece   | tag: Str        | attributes: Str                 | content: Str {
  group       | "g"             | "id='leaf' fill-rule='evenodd'" | ""
  viewport    | "svg"           | "viewBox='0 0 4 8' preserveAspectRatio='none'" | ""
  definitions | "defs"          | ""                              | ""
  symbol      | "symbol"        | "id='leaf'"                     | ""
  clip        | "clipPath"      | ""                              | ""
  mask        | "mask"          | ""                              | ""
  marker      | "marker"        | ""                              | ""
  pattern     | "pattern"       | ""                              | ""
  clone       | "use"           | "href='#leaf'"                  | ""
  polygon     | "polygon"       | "points='0,8 2,0 4,8'"          | ""
  holes       | "style"         | ""                              | "<![CDATA[ svg > * \{ fill-rule: evenodd } ]]>"
  squash      | "style"         | ""                              | "*\{scale:1 2}"
  html        | "foreignObject" | ""                              | ""
  title       | "title"         | ""                              | ""
}

type Pieces = List<(Piece, Spelling)> where it.size <= 3

data Layout { root: Spelling, path: Spelling, around: Pieces, beside: Pieces }

fn Layout.body(self) -> Text {
  var body = @path.element("path", "d='{triangle}'", "")
  for (piece, spelling) in @around {
    body = spelling.element(piece.tag, piece.attributes, piece.content + body)
  }

  for (piece, spelling) in @beside {
    body.add(spelling.element(piece.tag, piece.attributes, piece.content))
  }

  body
}

fn outcome(svg: Str) -> Text {
  path = only_path(svg) catch e { return "{e}" }
  "{path}"
}

test "changing only the prefixes changes nothing" (layout: Layout) {
  plain = Layout {
    root: :plain,
    path: :plain,
    around: layout.around.map(((piece, _)) => (piece, Spelling.plain)),
    beside: layout.beside.map(((piece, _)) => (piece, Spelling.plain)),
  }

  svg = spelled_file(layout.root, layout.body())
  expect outcome(svg) == outcome(spelled_file(:plain, plain.body()))
  expect only_path(svg.first_bytes(svg.size - 1)) fails Problem.cut_short
}

test "a tag of another namespace counts for nothing, however it's spelled" (layout: Layout) {
  (name, rest) =
    each(("path", "d='M0 0H3V3Z'>"), ("style", ">*\{scale:1 2}"), ("use", "href='#leaf'>"))
  (prefix, declaration) = each(
    ("n:", ""),
    ("s:", "xmlns:s='urn:notes'"),
    ("e:", "xmlns:e='&notes;'"),
    ("", "xmlns='urn:notes'"),
    ("undeclared:", ""),
  )

  other = "<{prefix}{name} {declaration} {rest}</{prefix}{name}><g {declaration}/>"
  expect outcome(spelled_file(:plain, other + layout.body()))
    == outcome(spelled_file(:plain, layout.body()))
}

test "an HTML style sheet counts, with a prefix or without" {
  (prefix, declaration) = each(("", "xmlns"), ("h:", "xmlns:h"))
  sheet =
    "<{prefix}style {declaration}='http://www.w3.org/1999/xhtml'>*\{scale:1 2}</{prefix}style>"
  body = each(sheet, "<foreignObject>{sheet}</foreignObject>")
  expect only_path("<svg>{body}<path d='{triangle}'/></svg>") fails Problem.transformed
}

test "a plain <svg> is read, even if its namespace is wrong or missing" {
  wrong =
    "xmlns='{each("", "https://www.w3.org/2000/svg", "&ns_svg;", "http://www.w3.org/1999/xhtml")}'"
  path = "<path {each("", "xmlns=''", wrong)} d='{triangle}'/>"
  svg = each("<svg {wrong}>{path}</svg>", "<html {wrong}><svg>{path}</svg></html>")
  expect only_path(svg).text == triangle
  expect only_path(
    "<n:svg xmlns:n='urn:notes'><n:path d='{triangle}'/></n:svg>"
  ) fails Problem.not_one_path
}

test "HTML that's left open ends with its <foreignObject>, and a stray end tag ends no namespace" {
  note =
    "<foreignObject><div xmlns='http://www.w3.org/1999/xhtml'>a<br>b<br>c</div></foreignObject>"
  aside = each(note, "</br>")
  spelling = each(Spelling.all)
  path = spelling.element("path", "d='{triangle}'", "")
  expect only_path(spelled_file(:plain, aside + path)).text == triangle

  inner = spelling.element("svg", "viewBox='0 0 4 8' preserveAspectRatio='none'", path)
  expect only_path(spelled_file(:plain, aside + inner)) fails Problem.transformed
}
