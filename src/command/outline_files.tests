// Which outline files are read and which are refused, through the whole command.
import server/scenarios { read_file, run_command, write_file }
import /src/samples { framed }
import ./tool { gasket, report_of, score_in, with_tool }

const xmlns = "xmlns='http://www.w3.org/2000/svg'"
const diamond = "<path d='M5 10L0 5 5 0 10 5Z'/>"

// In the frame, this has its foot at 30,0, and a half-size copy there covers 2,560 cells.
const strip = "<path d='M0 0H4V10H0Z'/>"

// A square view that fills whatever box it's given.
const filling = "viewBox='0 0 10 10' preserveAspectRatio='none'"

// Returns the score of one fixed copy, once it has checked that the picture was saved.
fn score_of(sketch: Str, placement: Str) -> Int {
  write_file("sketch", sketch)
  report = report_of("sketch -n 1 --fix {placement}")
  expect read_file("out.svg") is not none
  score_in(report)
}

// Returns the message, once it has checked that nothing was printed or saved.
fn refusal_of(sketch: [u8]) -> Text {
  write_file("sketch", sketch)
  write_file("old.svg", "an earlier picture")
  run = run_command("sketch --rounds 1 {each("", "-o old.svg", "-o new.svg", "--plate old.svg")}")
  expect run.exit_code == 2 and run.stdout == ""
  expect read_file("old.svg") == "an earlier picture" and read_file("new.svg") is none
  run.stderr
}

test "an SVG file gives the same picture as its bare path" with scenarios {
  with_tool(() => {
    expect run_command(gasket.replace("square", "square.svg")) == run_command(gasket)
  })
}

test "an even-odd hole counts as outside" with scenarios {
  (sketch, options, score) = each(
    (
      "<svg><path fill-rule='evenodd' d='{framed}'/></svg>",
      "-n 1 --fix 0,0,0,0.5",
      "score 3456: 4416 of 21504 cells",
    ),
    (
      "<svg><g fill-rule='evenodd'><path fill-rule='evenodd' style='fill-rule:nonzero' "
        + "clip-rule='evenodd' d='{framed}'/></g></svg>",
      "-n 1 --fix 0,0,0,0.5",
      "score 6400: 6400 of 25600 cells",
    ),
    (
      "<svg><style>.st0\{fill-rule:evenodd;fill:#060}</style><polygon class='st0' "
        + "points='21.3,95.2 50.1,0 79.4,95.2 2.2,36.7 97.9,36.7'/></svg>",
      "-n 2 --fix 44,36,0,0.3 --fix 71,57,3,0.22",
      " of 5685 cells",
    ),
    (
      "<svg fill-rule='nonzero'><defs><path id='p' d='{framed}'/></defs>"
        + "<g style='FILL-RULE: EvenOdd'><use href='#p'/></g></svg>",
      "-n 2 --fix 0,0,0,0.5 --fix 75,75,0,0.25",
      "score 4800: 5760 of 21504 cells",
    ),
  )
  with_tool(() => {
    write_file("leaf.svg", sketch)
    run = run_command("leaf.svg {options} -o out.svg")
    expect run.exit_code == 0 and run.stdout == ""
    expect run.stderr.contains(score)
  })
}

test "a style sheet gives a hole, though it has a url() with /* in it" with scenarios {
  sheet = "<style>.x\{background:url(a/*.png)} path\{fill-rule:evenodd}</style>"
  sketch = "<svg {xmlns}>{sheet}<path d='{framed}'/></svg>"
  with_tool(() => { expect score_of(sketch, "0,0,0,0.5") == 3456 })
}

test "a prefixed SVG is read with its style sheet, and without another namespace's path"
    with scenarios {
  sketch = "<ns0:svg xmlns:ns0='http://www.w3.org/2000/svg' xmlns:ns1='urn:notes'>"
    + "<ns0:style>.a\{fill-rule:evenodd}</ns0:style><ns1:path d='M0 0H3V3H0Z'/>"
    + "<ns0:path class='a' d='{framed}'/></ns0:svg>"
  with_tool(() => { expect score_of(sketch, "0,0,0,0.5") == 3456 })
}

test "an SVG is read though an entity names its namespace and its sides have two units"
    with scenarios {
  sketch = "<!DOCTYPE svg [<!ENTITY ns_svg \"http://www.w3.org/2000/svg\">]>"
    + "<svg xmlns='&ns_svg;' width='5cm' height='50mm' {filling}>{strip}</svg>"
  with_tool(() => { expect score_of(sketch, "30,0,0,0.5") == 2560 })
}

test "an SVG with an empty HTML element in it is read" with scenarios {
  note = "<foreignObject><textarea xmlns='http://www.w3.org/1999/xhtml'/></foreignObject>"
  with_tool(() => {
    expect score_of("<svg {xmlns}>{strip}{note}</svg>", "30,0,0,0.5") == 2560
  })
}

test "a plain outermost <svg> is read, though its xmlns is wrong" with scenarios {
  with_tool(() => {
    expect score_of("<svg xmlns='urn:wrong'>{strip}</svg>", "30,0,0,0.5") == 2560
  })
}

test "a visible path is read whole, whatever its clip, its fill and its page" with scenarios {
  sketch = "<svg {xmlns} viewBox='0 0 5 5'><clipPath id='c'><circle r='3'/></clipPath>"
    + "<g transform='translate(1,2)'><path clip-path='url(#c)' fill='none' d='m0 0h10v6h-10z'/></g>"
    + "</svg>"
  with_tool(() => { expect score_of(sketch, "0,20,0,0.5") == 3840 })
}

test "half a leaf with a mirrored <use> is refused as repeated" with scenarios {
  sketch = "<svg><path id='half' d='M5 10L0 5 5 0Z'/>"
    + "<use href='#half' transform='matrix(-1,0,0,1,10,0)'/></svg>"
  with_tool(() => { expect refusal_of(sketch).contains("repeated") })
}

test "an SVG is refused if it has a second path with a prefix" with scenarios {
  sketch = "<svg {xmlns} xmlns:svg='http://www.w3.org/2000/svg'>"
    + "{diamond}<svg:path d='M0 0H3V3H0Z'/></svg>"
  with_tool(() => { expect refusal_of(sketch).contains("combine") })
}

test "a leaf is refused if the root, a <use> or an outer viewport stretches it" with scenarios {
  symbol = "<symbol id='s' width='10' height='10' {filling}>{diamond}</symbol>"
  sketch = each(
    "<svg {xmlns} width='200px' height='100' {filling}>{diamond}</svg>",
    "<svg {xmlns} width='200' height='200'>{symbol}<use href='#s' width='200' height='100'/></svg>",
    "<svg {xmlns} width='200' height='100'><metadata><p>x</p></metadata>"
      + "<svg {filling}>{diamond}</svg></svg>",
  )
  with_tool(() => { expect refusal_of(sketch).contains("transform") })
}

test "a path that can't be seen doesn't become the leaf" with scenarios {
  sketch = each(
    "<svg><ellipse rx='3' ry='9'/><defs><clipPath id='a'><path d='M0 0h200v200H0z'/></clipPath>"
      + "</defs></svg>",
    "<svg><defs><path id='p' d='M0 0h200v200H0z'/></defs><clipPath id='c'><use href='#p'/>"
      + "</clipPath><ellipse rx='3' ry='9' clip-path='url(#c)'/></svg>",
    "<svg><ellipse rx='3' ry='9'/><g style='display:none'><g><path d='M0 0h200v200H0z'/></g></g>"
      + "</svg>",
  )
  with_tool(() => { expect refusal_of(sketch).contains("hidden") })
}

test "a file that isn't UTF-8 is refused" with scenarios {
  latin_1 = concat(["<svg><title>caf", [u8(0xe9)], "</title>{diamond}</svg>"])
  with_tool(() => { expect refusal_of(latin_1).contains("UTF-8") })
}

test "rows of three numbers aren't read as pairs" with scenarios {
  with_tool(() => {
    message = refusal_of("# x,y,z\n5,10,0\n0,5,0\n5,0,0\n10,5,0\n")
    expect message.contains("pairs") and message.contains("line 2,")
  })
}
