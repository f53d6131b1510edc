const triangle = "M0 8 L2 0 L4 8"

test "a path that a style sheet stretches is refused" {
  expect only_path(
    "<svg><style>path \{ transform: scale(3, 1) }</style><path d='{triangle}'/></svg>"
  ) fails Problem.transformed
}

test "so is one that's stretched by the scale property" {
  expect only_path("<svg><path style='scale: 3 1' d='{triangle}'/></svg>") fails Problem.transformed
}

// Applies a declaration to the path, in each place and spelling that CSS allows.
fn styled_with(name: Str, value: Str) -> Text {
  css = each(
    "{name}:{value}",
    "fill: green;\n {name} : {value} !important;",
    "{name}: {value}".upper_ascii(),
    "/* a; b */ {name}: /* translate */ {value}",
  )

  path = "<path class='leaf' d='{triangle}'/>"
  each(
    "<svg><path style='{css}' d='{triangle}'/></svg>",
    "<svg><g style='{css}'><g>{path}</g></g></svg>",
    "<svg style='{css}'>{path}</svg>",
    "<svg><defs><style>.stalk\{fill:red}.leaf\{{css}}</style></defs>{path}</svg>",
    "<svg>{path}<style><![CDATA[ @media all \{ svg > path \{ {css} } } ]]></style></svg>",
  )
}

test "CSS that changes the shape is refused, however it's applied" {
  (name, value) = each(
    ("transform", "translate(1px) skewX(9deg)"),
    ("-webkit-transform", "scale(3, 1)"),
    ("scale", "3 1"),
    ("rotate", "90deg"),
    ("offset", "ray(45deg)"),
    ("offset-path", "ray(45deg)"),
    ("d", `path("M0 0 H5 V5")`),
  )
  expect only_path(styled_with(name, value)) fails Problem.transformed
}

test "CSS that leaves the shape alone is accepted, however it's applied" {
  (name, value) = each(
    ("transform", "translate(1px, 2px) translateX(3px)"),
    ("transform", "none"),
    ("scale", "none"),
    ("translate", "3px"),
    ("transform-origin", "center"),
    ("text-transform", "uppercase"),
    ("stroke-dashoffset", "3"),
  )
  expect only_path(styled_with(name, value)) == triangle
}

test "text outside a style sheet isn't CSS" {
  before = each("<style/>", "<style></style>")
  expect only_path("<svg>{before}<desc>scale: 2</desc><path d='{triangle}'/></svg>") == triangle
}

test "a file that breaks off in its second path isn't taken to have one" {
  expect only_path("<svg><path d='{triangle}'/><path d='M0 0 L") fails Problem.cut_short
}

test "a file is refused wherever it's cut short" {
  svg = "<?xml version='1.0'?><svg><g><path d='{triangle}'/></g><svg></svg><!-- </svg> --></svg>"
  expect only_path(svg) == triangle
  expect only_path(svg.first_bytes(each(0..svg.size))) fails _
}

test "half a leaf and its mirrored clone aren't read as half a leaf" {
  half = "<path id='half' d='{triangle}'/>"
  expect only_path("<svg>{half}<use href='#half' transform='scale(-1, 1)'/></svg>") fails _
}

test "a path that its viewport stretches is refused" {
  viewport = "viewBox='0 0 4 8' width='800' height='100' preserveAspectRatio='none'"
  expect only_path("<svg {viewport}><path d='{triangle}'/></svg>") fails Problem.transformed
}
