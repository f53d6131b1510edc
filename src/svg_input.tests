// The refusals are tested in the order that only_path makes them, and then the fill rule.
import ./outline
import ./samples { framed, has_hole, triangle }

// The path, or a group around it, with the id "leaf".
fn original() -> Text {
  each("<path id='leaf' d='{triangle}'/>", "<g id='leaf'><g><path d='{triangle}'/></g></g>")
}

fn definition() -> Text {
  each("<defs>{original()}</defs>", "<symbol id='leaf'><path d='{triangle}'/></symbol>")
}

fn clone(id: Str, attributes: Str) -> Text {
  "<use {each("href", "xlink:href")}='#{id}' {attributes}/>"
}

// Each way to show the path once, with this transform somewhere on the way to it.
fn shown_under(transform: Str) -> Text {
  attribute = "transform='{transform}'"
  match each(0..4) {
    0 => "<g {attribute}>{original()}</g>"
    1 => definition() + clone("leaf", attribute)
    2 => "<g {attribute}>{clone("leaf", "")}</g>{definition()}"
    else => "<defs><path id='leaf' {attribute} d='{triangle}'/></defs>{clone("leaf", "")}"
  }
}

test "an SVG file gives its one path or polygon" {
  body = each(
    `<path d="M0 8 L2 0 L4 8"/>`,
    `<polygon points="0,8 2,0 4,8"></polygon>`,
    `<g transform="translate(3, 4)"><path d="M0 8 L2 0 L4 8"/></g>`,
    `<g transform="rotate(9)"></g><!-- <path d=""/> --><path d="M0 8 L2 0 L4 8"/>`,
  )
  expect outline.parse("<?xml version='1.0'?>\n<svg><title>A leaf</title>{body}</svg>")
    == outline.parse(triangle)
}

test "an SVG file with no path, or with two, is refused" {
  path = "<path d='{triangle}'/>"
  expect outline.parse("<svg></svg>") fails Problem.not_one_path
  expect outline.parse("<svg>{path}{path}</svg>") fails Problem.not_one_path
}

fn is_refused_as_hidden(body: Str) -> Bool {
  _ = only_path("<svg>{body}</svg>") catch e { return "{e}".contains("hidden") }
  false
}

fn not_displayed() -> Str {
  each(
    "display='none'",
    "display=' None '",
    "style='display:none' display='inline'",
    "style='display:inline; DISPLAY : /* inline */ NONE !important'",
  )
}

// Each way to hide what's inside an element, which a child can't undo.
fn hide(content: Str) -> Text {
  inner = each("{content}", "<g display='inline'>{content}</g>")
  match each("g", "clipPath", "mask", "marker", "pattern") {
    "g" => "<g {not_displayed()}>{inner}</g>"
    name => "<{name}>{inner}</{name}>"
  }
}

test "however the path is hidden, it's refused as hidden" {
  body = match each(0..6) {
    0 => hide(original())
    1 => definition() + hide(clone("leaf", ""))
    2 => hide(definition()) + "<use href='#leaf'/>"
    3 => definition() + clone("leaf", not_displayed())
    4 => "<polygon {not_displayed()} points='0,8 2,0 4,8'/>"
    else => "<defs><path id='leaf' {not_displayed()} d='{triangle}'/></defs>{clone("leaf", "")}"
  }

  expect is_refused_as_hidden(body)
}

test "a definition is hidden if no <use> draws it" {
  body = each(
    "{definition()}{each("", "<use href='#other'/>", "<a href='#leaf'/>")}",
    "<g id='all'>{definition()}</g><use href='#all'/>",
    "<defs id='all'>{original()}</defs><use href='#all'/>",
  )
  expect is_refused_as_hidden(body)
}

test "a definition isn't taken for unused because of how its link is spelled" {
  link = each("ns1:href='#leaf'", "href=' #leaf '", "xlink:href='#other' href='#leaf'")
  expect only_path("<svg>{definition()}<use {link}/></svg>").text == triangle
}

test "a symbol in a hidden sprite sheet is refused, though its <use> is visible" {
  sheet = "<svg style='display:none'><symbol id='sprite'>{original()}</symbol></svg>"
  expect is_refused_as_hidden("{sheet}<use href='#sprite'/>")
}

test "a hidden path is called hidden, even if it's also reshaped or cloned" {
  body = each(
    "<mask transform='scale(2)'>{original()}</mask>",
    "<mask>{original()}</mask><use href='#leaf'/>",
    "{definition()}<mask><use href='#leaf'/><use href='#leaf'/></mask>",
  )
  expect is_refused_as_hidden(body)
}

test "a path is read, whatever is hidden beside it" {
  other = hide("<circle r='1'/>")
  expect only_path("<svg>{other}{shown_under("")}{other}</svg>").text == triangle
}

test "a visible path is read, though it has a clip or a mask, or a style sheet may hide it" {
  attributes = each(
    "clip-path='url(#a)' mask='url(#b)' marker-end='url(#c)' fill='url(#d)'",
    "display='none' style='display:inline'",
    "style='display:none; display:block; /* ;display:none; */'",
    "style='font-display:none' inkscape:display='none'",
  )

  shown = each("<path {attributes} d='{triangle}'/>", "<g {attributes}>{original()}</g>")
  expect only_path("<svg><style>path\{display:none}</style>{shown}</svg>").text == triangle
}

test "visibility, opacity and a <use> in an unused definition hide nothing" {
  body = each(
    "<path visibility='hidden' d='{triangle}'/>",
    "<g style='opacity:0'>{original()}</g>",
    "{definition()}<defs><use href='#leaf'/></defs>",
  )
  expect only_path("<svg>{body}</svg>").text == triangle
}

test "half a leaf and its mirrored clone aren't read as half a leaf" {
  half = "<path id='half' d='{triangle}'/>"
  expect only_path(
    "<svg>{half}<use href='#half' transform='scale(-1, 1)'/></svg>"
  ) fails Problem.cloned
}

test "however the path is shown, it's refused if it's shown again" {
  svg = "<svg><g id='all'>{shown_under("")}</g>{clone(each("leaf", "all"), "x='9'")}</svg>"
  expect only_path(svg) fails Problem.cloned
}

test "a path that's both shown and used as a clip is refused as cloned" {
  svg = "<svg>{definition()}<use href='#leaf'/><clipPath><use href='#leaf'/></clipPath></svg>"
  expect only_path(svg) fails Problem.cloned
}

test "a clone isn't missed because of how its link is spelled" {
  expect only_path("<svg>{original()}<use ns1:href=' #leaf'/></svg>") fails Problem.cloned
}

test "a transform on the path, or on a group around it, is refused" {
  svg = each(
    "<svg><g transform='translate(0,9) scale(1,-1)'><path d='{triangle}'/></g></svg>",
    "<svg><path transform='rotate(9)' d='{triangle}'/></svg>",
  )
  expect outline.parse(svg) fails Problem.transformed
}

test "however the path is shown, it's refused if it's reshaped" {
  svg = "<svg>{shown_under("scale(3, 1)")}</svg>"
  expect only_path(svg) fails Problem.transformed
}

test "however the path is shown, it may be moved, and other things may be cloned" {
  others = "<circle id='dot' r='1'/><use href='#dot' transform='scale(2)'/>"
  expect only_path("<svg>{shown_under("translate(3)")}{others}</svg>").text == triangle
}

// Gives each of twelve places its value, the strongest first. `decoy` goes wherever it can't count.
fn with_fill_rules(values: [Text], decoy: Str) -> Text {
  at = List.filled_by(5, level => {
    "style='fill-rule:{values[2 * level]}' fill-rule='{values[2 * level + 1]}' clip-rule='{decoy}'"
  })

  (path, aside) = ("<path {at[0]} d='{framed}'/>", "fill-rule='{decoy}'")
  use = "<use href='#leaf' {at[2]}/>"
  (definitions, shown) = each(
    ("<g {aside}></g>", "<g {at[2]}><circle {aside}/><g {at[1]}>{path}</g></g>"),
    ("<defs {aside}><g {aside}><g id='leaf' {at[1]}>{path}</g></g></defs>", use),
    ("<g {aside}><symbol id='leaf' {at[1]}>{path}</symbol></g>", use),
    (
      "<defs><g {aside}><path id='leaf' {at[0]} d='{framed}'/></g></defs>",
      "<g {at[2]}><use href='#leaf' {at[1]}/></g>",
    ),
  )

  first_sheet = "<style>path\{fill-rule:{values[11]}}</style>"
  last_sheet = "<style>.other\{fill-rule:{values[10]}} path\{clip-rule:{decoy}}</style>"
  "<svg {at[4]}>{first_sheet}{definitions}<g {at[3]}>{shown}</g>{last_sheet}</svg>"
}

test "the strongest place that gives a fill rule decides, and with none it's nonzero" {
  (rule, other) = each(("evenodd", "nonzero"), ("nonzero", "evenodd"))
  (strongest, no_rule) = (each(0..=12), each("", "inherit"))
  values = List.filled_by(12, at => {
    if at < strongest { "{no_rule}" } else if at == strongest { "{rule}" } else { "{other}" }
  })

  expect has_hole(with_fill_rules(values, decoy: other)) == (strongest < 12 and rule == "evenodd")
}

test "a fill-rule attribute may be in any case, with spaces around it" {
  expect has_hole("<svg><path fill-rule=' EvenOdd ' d='{framed}'/></svg>")
}
