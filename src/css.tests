import ./outline
import ./samples { framed, has_hole, triangle }
import ./svg_input { Problem, only_path }

test "a path that a style sheet stretches is refused" {
  expect only_path(
    "<svg><style>path \{ transform: scale(3, 1) }</style><path d='{triangle}'/></svg>"
  ) fails Problem.transformed
}

test "a path that the scale property stretches is refused" {
  expect only_path("<svg><path style='scale: 3 1' d='{triangle}'/></svg>") fails Problem.transformed
}

test "a transform in a style attribute is refused, unless it leaves the outline as it is" {
  styled = "<svg><path d='{triangle}' style='fill: green; STYLE'/></svg>"
  expect outline.parse(styled.replace("STYLE", "transform: scale(2, 1)")) fails Problem.transformed
  harmless = each("transform:translate(3px)", "transform: none", "text-transform: uppercase")
  expect outline.parse(styled.replace("STYLE", harmless)) == outline.parse(triangle)
}

// Applies a declaration to the path, in each place and spelling that CSS allows.
fn styled_with(name: Str, value: Str) -> Text {
  css = each(
    "{name}:{value}",
    "fill: green;\n {name} : {value} !important;",
    "{name}: {value}".upper_ascii(),
    "/* a; b */ {name}: /* translate */ {value}",
  )

  path = "<path class='leaf' d='{triangle}'/>"
  each(
    "<svg><path style='{css}' d='{triangle}'/></svg>",
    "<svg><g style='{css}'><g>{path}</g></g></svg>",
    "<svg style='{css}'>{path}</svg>",
    "<svg><defs><style>.stalk\{fill:red}.leaf\{{css}}</style></defs>{path}</svg>",
    "<svg>{path}<style><![CDATA[ @media all \{ svg > path \{ {css} } } ]]></style></svg>",
  )
}

test "CSS that changes the shape is refused, however it's applied" {
  (name, value) = each(
    ("transform", "translate(1px) skewX(9deg)"),
    ("-webkit-transform", "scale(3, 1)"),
    ("scale", "3 1"),
    ("rotate", "90deg"),
    ("offset", "ray(45deg)"),
    ("offset-path", "ray(45deg)"),
    ("d", `path("M0 0 H5 V5")`),
  )
  expect only_path(styled_with(name, value)) fails Problem.transformed
}

test "CSS that leaves the shape alone is accepted, however it's applied" {
  (name, value) = each(
    ("transform", "translate(1px, 2px) translateX(3px)"),
    ("transform", "none"),
    ("scale", "none"),
    ("translate", "3px"),
    ("transform-origin", "center"),
    ("text-transform", "uppercase"),
    ("stroke-dashoffset", "3"),
  )
  expect only_path(styled_with(name, value)).text == triangle
}

test "a fill rule is read in each place and spelling that CSS allows" {
  expect has_hole(styled_with("fill-rule", "evenodd").replace(triangle, framed))
}

test "the last fill rule in a piece of CSS counts, unless it's in a comment" {
  (first, last) = each(("evenodd", "nonzero"), ("nonzero", "evenodd"))
  css = "fill-rule:{first};fill-rule:{last};fill-rule:inherit;/* ;fill-rule:{first}; */"
  svg = each(
    "<svg><path style='{css}' d='{framed}'/></svg>",
    "<svg><style>path\{{css}}</style><path d='{framed}'/></svg>",
  )
  expect has_hole(svg) == (last == "evenodd")
}

test "text outside a style sheet isn't CSS" {
  before = each("<style/>", "<style></style>")
  expect only_path("<svg>{before}<desc>scale: 2</desc><path d='{triangle}'/></svg>").text
    == triangle
}

test "what one style sheet leaves open hides nothing in the next" {
  first = "<style>.x\{background:{each("url(a", "/* a", "'a")}</style>"
  second = "<style>path\{/**/fill-rule:evenodd}</style>"
  expect has_hole("<svg>{first}{second}<path d='{framed}'/></svg>")
}

test "a CSS string may be continued over a line's end, however that's written" {
  sheet = "<style>.x\{content:'a\\{each("\n", "\r\n", "\r")}/*'} path\{fill-rule:evenodd}</style>"
  expect has_hole("<svg>{sheet}<path d='{framed}'/></svg>")
}

test "a style sheet's rules aren't missed after a url() that has /* in it" {
  sheet = "<style>.x\{background:url(a/*.png)} path\{RULE}</style>"
  svg = "<svg>{sheet}<path d='{framed}'/></svg>"
  expect has_hole(svg.replace("RULE", "fill-rule:evenodd"))
  expect only_path(svg.replace("RULE", "transform:scale(1,.5)")) fails Problem.transformed
}

test "a rule still counts after a url() that isn't closed" {
  expect has_hole("<svg><path style='fill:url(#a;fill-rule:evenodd' d='{framed}'/></svg>")
}

// What would mean something in CSS, if it weren't in an address.
table Mark      | text: Str {
  letter        | "a"
  comment_start | "/*"
  comment_end   | "*/"
  single_quote  | "'"
  double_quote  | "\""
  bracket       | "\\)"
  backslash     | "\\\\"
  url           | "url("
  rules         | "/*;fill-rule:nonzero;scale:2;"
}

// A piece of CSS that gives the path no rule.
type Filler = address(List<Mark>) | quoted_address | comment | string | other_function

fn Filler.text(self) -> Text {
  match self {
    :address(marks) => "background:URL( a{marks.map(mark => mark.text).join("")} );"
    :quoted_address => "background:url( \"a)/*.png\" );"
    :comment => "/* url( ;fill-rule:nonzero;scale:2; */"
    :string => "content:'url(/*';"
    :other_function => "color:my-url(/* );fill-rule:nonzero;scale:2; */);"
  }
}

test "an address hides no rule, and what seems a comment in it gives none" (
  before: List<Filler>,
  after: List<Filler>,
) {
  (start, end) = (before.map(filler => filler.text()), after.map(filler => filler.text()))
  css = "{start.join("")}RULE;{end.join("")}"
  svg = each(
    "<svg><style>path\{{css}}</style><path d='{framed}'/></svg>",
    "<svg><path style='{css.replace("'", "&apos;")}' d='{framed}'/></svg>",
  )
  expect only_path(svg.replace("RULE", "fill-rule:evenodd")).fill_rule == :evenodd
  expect only_path(svg.replace("RULE", "scale:1 2")) fails Problem.transformed
}
