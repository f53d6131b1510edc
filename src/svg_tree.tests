import ./samples { triangle }
import ./svg_input { Problem, only_path }

test "a file that breaks off in its second path isn't taken to have one" {
  expect only_path("<svg><path d='{triangle}'/><path d='M0 0 L") fails Problem.cut_short
}

test "a file is refused wherever it's cut short" {
  svg = "<?xml version='1.0'?><svg><g><path d='{triangle}'/></g><svg></svg><!-- </svg> --></svg>"
  expect only_path(svg).text == triangle
  expect only_path(svg.first_bytes(each(0..svg.size))) fails _
}

test "a whole file with some HTML in it isn't called cut short" {
  path = "<path d='{triangle}'/>"
  xhtml = "xmlns='http://www.w3.org/1999/xhtml'"
  body = each(
    "{path}<foreignObject><{each("textarea", "style")} {xhtml}/></foreignObject>",
    "<metadata><p>x</p></metadata><title/><style/>{path}",
  )
  expect only_path("<svg xmlns='http://www.w3.org/2000/svg'>{body}</svg>").text == triangle
}

// HTML has special rules for most of these, and XML has none.
type Name =
  | g
  | svg
  | metadata
  | desc
  | title
  | foreignobject
  | math
  | p
  | br
  | div
  | style
  | script
  | textarea
  | xmp
  | iframe
  | noembed
  | noframes
  | plaintext

// A part of a well-formed file that has no path in it.
type Aside = empty(Name) | filled(Name, List<Aside>) | words | comment | cdata

fn Aside.text(self) -> Text {
  match self {
    :empty(name) => "<{name}/>"
    :filled(name, parts) => "<{name}>{text_of(parts)}</{name}>"
    :words => "a &lt; b > c"
    :comment => "<!-- > <svg> <path/> </svg> </style> <script> -->"
    :cdata => "<![CDATA[ > <svg> <path/> </svg> </style> <!-- <script> ]]>"
  }
}

fn text_of(asides: [Aside]) -> Text { asides.map(aside => aside.text()).join("") }

test "whatever else a well-formed file has, it's read whole and refused in part" (
  before: List<Aside>,
  after: List<Aside>,
  cut: u16,
) {
  svg = "<svg>{text_of(before)}<path d='{triangle}'/>{text_of(after)}</svg>"
  expect only_path(svg).text == triangle
  expect only_path(svg.first_bytes(svg.size - 1 - Int(cut) % svg.size)) fails _
}

test "an SVG in a web page is read, though the page isn't XML" {
  aside = each(
    "<br><p class=note>1 < 2 &nbsp; & <b>3</p>",
    "<SCRIPT>if (a<b) show('<svg><path/>')</SCRIPT>",
    "<style>/* <path> */</style><title>A <path></title>",
    "<textarea><svg><path d='{triangle}'/></svg></textarea>",
  )

  path = "<PATH class=leaf D='{triangle}'/>"
  page = each(
    "<!DOCTYPE html><html>{aside}<svg>{path}</svg>{aside}",
    "<svg>{path}<foreignObject>{aside}</foreignObject></svg>",
  )
  expect only_path(page).text == triangle
}

test "a comment ends as HTML's does, but as XML's does inside an SVG's text-only element" {
  (comment, path) = (each("<!-->", "<!-- a --!>"), "<path d='{triangle}'/>")
  expect only_path("<svg>{comment}{path}</svg>").text == triangle

  script = "<script>{comment}</script>{path}--></script>"
  expect only_path("<svg><foreignObject>{script}</foreignObject></svg>") fails Problem.not_one_path
}
