// These tests run the real main on a simulated machine.
import random
import vectors { vec2 }
import server/scenarios { CommandResult, check_all_or_nothing, read_file, run_command, write_file }
import ./command/checks { check_score, run_and_check_picture }
import ./command/tool {
  Fixes, fix_options, gasket, gasket_report, holed_leaf, holed_leaf_rings, placements_in, report_of,
  score_in, with_tool,
}
import ./samples { framed, grid_of, square }
import ./svg_reader { Matrix, is_near, read_page }

test "it prints the picture or saves the same one, and reports the fit" with scenarios {
  with_tool(() => {
    printed = run_command(gasket)
    expect printed.exit_code == 0 and printed.stderr == gasket_report
    expect printed.stdout.starts_with("<svg ") and printed.stdout.ends_with("</svg>\n")
    expect printed.stdout.count("<use ") == 17
    expect printed.stdout.contains("matrix(0,0.5,-0.5,0,100,50)")     // This is the third copy,
    expect printed.stdout.contains("matrix(-0.25,0,0,-0.25,75,100)")  // and its own third copy.

    expect run_command("{gasket} -o out.svg") == CommandResult { stderr: gasket_report }
    expect read_file("out.svg") == printed.stdout
  })
}

test "an SVG file gives the same picture as its bare path" with scenarios {
  with_tool(() => {
    expect run_command(gasket.replace("square", "square.svg")) == run_command(gasket)
  })
}

test "the file never has more shapes than were asked for" with scenarios {
  limit = each(4, 5, 6, 7, 50)
  with_tool(() => {
    run = run_command("square -n 2 --rounds 1 --shapes {limit}")
    drawn = run.stdout.count("<use ")
    expect 4 <= drawn <= limit and run.stderr.ends_with("\n{drawn} shapes drawn\n")
  })
}

test "fixing the reported placements gives the same picture with any seed" with scenarios {
  with_tool(() => {
    first = run_command("square -n 3 --rounds 3 --shapes 50")
    fixes = fix_options(placements_in(first.stderr))
    expect run_command("square -n 3 --seed 9 --shapes 50 {fixes}").stdout == first.stdout
  })
}

test "the search gets each of its options" with scenarios {
  grid = grid_of(holed_leaf)
  found = fit.best_collage(grid, fit.Request {
    copies: 3,
    fixed: [],
    max_scale: 0.55,
    rounds: 4,
    seed: 7,
  })

  with_tool(() => {
    stderr = run_command("leaf -n 3 --max-scale 0.55 --rounds 4 --seed 7 --shapes 5").stderr
    expect placements_in(stderr) == found.placements
  })
}

test "the picture shows the very outline and placements that were scored" with scenarios {
  seed = each(1..4)
  with_tool(() => {
    report = run_and_check_picture("-n 3 --fix 48,71,4,0.7 --seed {seed}", max_shapes: 90)
    check_score(report, holed_leaf_rings, "nonzero")
  })
}

test "any fixed placements grow into the model's ornament" (fixes: Fixes, spare: u8)
    with scenarios {
  fixed = fixes.map(fix => fix.placement())
  options = "-n {fixed.size} {fix_options(fixed)}"
  with_tool(() => {
    expect placements_in(run_and_check_picture(options, fixed.size + 2 + Int(spare))) == fixed
  })
}

test "placements whose leaves all but coincide grow into the model's ornament" with scenarios {
  with_tool(() => {
    _ = run_and_check_picture("-n 2 --fix 0,0,0,0.1 --fix 0,0,1,0.1", max_shapes: 34)
  })
}

test "a mistake is explained, and nothing is written" with scenarios {
  (arguments, message) = each(
    ("missing", `"missing": no such file or folder`),
    ("blank", "the outline is empty"),
    ("line", "the outline is too thin to hold any copies"),
    ("broken", "expected a number, on line 1, column 8"),
    ("square -n 0", "--copies must be at least 1, and not too large (see --help)"),
    ("square --shapes 6", "--shapes has to be at least 2 more than --copies (see --help)"),
    ("square --max-scale 1", "--max-scale: has to be above 0 and below 1 (see --help)"),
    (
      "square -n 1 --fix 0,0,0,0.5 --fix 9,9,0,0.5",
      "there are more --fix placements than --copies (see --help)",
    ),
    (
      "square --symmetric -n 2 --fix 0,0,0,0.5 --fix 25,0,0,0.5",
      "--copies has to be at least 3, for the fixed copies and their twins",
    ),
    (
      "square --symmetric -n 1 --fix 0,0,0,0.5 --fix 100,0,0,0.5,m",
      "--copies has to be at least 2, for the fixed copies and their twins",
    ),
    (
      "square --symmetric --fix=-9223372036854,0,0,0.5",
      "the twin of copy 1 has numbers that are too large",
    ),
    (
      "square {each("--fix 0,0,0,1", "--mirror --fix 44,88,35,0.6,x")}",
      "--fix has to be X,Y,TURN,SCALE[,m], with at most 6 decimal places and a scale above 0 and below 1 (see --help)",
    ),
  )
  with_tool(() => {
    expect run_command("{arguments} -o out.svg{each("", " --plate p.svg")}")
      == CommandResult { exit_code: 2, stderr: "ferns: {message}\n" }
    expect read_file("out.svg") is none and read_file("p.svg") is none
  })
}

test "the outline's file is never overwritten" with scenarios {
  with_tool(() => {
    expect run_command("{gasket} -o ./square")
      == CommandResult { exit_code: 2, stderr: "ferns: --out would overwrite the outline\n" }
    expect read_file("square") == square
  })
}

test "a picture that can't be saved is a failure" with scenarios {
  with_tool(() => {
    stderr = "ferns: couldn't write the picture: \"no/out.svg\": no such file or folder\n"
    expect run_command("{gasket} -o no/out.svg") == CommandResult { exit_code: 1, stderr }
  })
}

test "whatever fails, the picture is saved whole or not at all" with scenarios {
  with_tool(() => check_all_or_nothing("{gasket} -o out.svg"))
}

test "an even-odd hole counts as outside" with scenarios {
  (sketch, options, score) = each(
    (
      "<svg><path fill-rule='evenodd' d='{framed}'/></svg>",
      "-n 1 --fix 0,0,0,0.5",
      "score 3456: 4416 of 21504 cells",
    ),
    (
      "<svg><g fill-rule='evenodd'><path fill-rule='evenodd' style='fill-rule:nonzero' "
        + "clip-rule='evenodd' d='{framed}'/></g></svg>",
      "-n 1 --fix 0,0,0,0.5",
      "score 6400: 6400 of 25600 cells",
    ),
    (
      "<svg><style>.st0\{fill-rule:evenodd;fill:#060}</style><polygon class='st0' "
        + "points='21.3,95.2 50.1,0 79.4,95.2 2.2,36.7 97.9,36.7'/></svg>",
      "-n 2 --fix 44,36,0,0.3 --fix 71,57,3,0.22",
      " of 5685 cells",
    ),
    (
      "<svg fill-rule='nonzero'><defs><path id='p' d='{framed}'/></defs>"
        + "<g style='FILL-RULE: EvenOdd'><use href='#p'/></g></svg>",
      "-n 2 --fix 0,0,0,0.5 --fix 75,75,0,0.25",
      "score 4800: 5760 of 21504 cells",
    ),
  )
  with_tool(() => {
    write_file("leaf.svg", sketch)
    run = run_command("leaf.svg {options} -o out.svg")
    expect run.exit_code == 0 and run.stdout == ""
    expect run.stderr.contains(score)
  })
}

// The rings cross themselves and each other. They fill the frame and have three decimal places, so
// that nothing is rounded in the picture.
fn tangle(seed: Int) -> Text {
  var rng = random.new(seed)
  numbers = List.filled_by(24, _ => (100.0 * rng.float()).to_fixed(3))
  across = "M0 {numbers[0]} 100 {numbers[1]} {numbers[2..12].join(" ")}Z"
  down = "M{numbers[12]} 0 {numbers[13]} 100 {numbers[14..].join(" ")}Z"
  across + down
}

test "the cells that are scored are those that the picture fills, by either rule" with scenarios {
  (rule, seed, ending) = (each("nonzero", "evenodd"), each(0..4), each("", ",m"))
  with_tool(() => {
    write_file("tangle.svg", "<svg><path fill-rule='{rule}' d='{tangle(seed)}'/></svg>")
    run = run_command("tangle.svg -n 3 --fix 9.3,41.7,17,0.6{ending} --rounds 3 --shapes 20")
    page = read_page(run.stdout)
    expect page.fill_rules.keys() == [rule]
    expect page.washes.size > 0 and page.leaves.size > 0
    check_score(run.stderr, page.rings, rule)
  })
}

// Returns the message, once it has checked that nothing was printed or saved.
fn refusal_of(sketch: Str) -> Text {
  write_file("sketch", sketch)
  write_file("old.svg", "an earlier picture")
  run = run_command("sketch --rounds 1 {each("", "-o old.svg", "-o new.svg", "--plate old.svg")}")
  expect run.exit_code == 2 and run.stdout == ""
  expect read_file("old.svg") == "an earlier picture" and read_file("new.svg") is none
  run.stderr
}

test "a path that can't be seen doesn't become the leaf" with scenarios {
  sketch = each(
    "<svg><ellipse rx='3' ry='9'/><defs><clipPath id='a'><path d='M0 0h200v200H0z'/></clipPath>"
      + "</defs></svg>",
    "<svg><defs><path id='p' d='M0 0h200v200H0z'/></defs><clipPath id='c'><use href='#p'/>"
      + "</clipPath><ellipse rx='3' ry='9' clip-path='url(#c)'/></svg>",
    "<svg><ellipse rx='3' ry='9'/><g style='display:none'><g><path d='M0 0h200v200H0z'/></g></g>"
      + "</svg>",
  )
  with_tool(() => { expect refusal_of(sketch).contains("hidden") })
}

test "rows of three numbers aren't read as pairs" with scenarios {
  with_tool(() => {
    message = refusal_of("# x,y,z\n5,10,0\n0,5,0\n5,0,0\n10,5,0\n")
    expect message.contains("pairs") and message.contains("line 2,")
  })
}

test "a mirrored copy is scored as it's drawn, with its holes" with scenarios {
  with_tool(() => {
    expect report_of("kite -n 1 --fix 44,88,35,0.6,m")
      .starts_with("copy 1: 44,88,35,0.6,m (fixed)\nscore 3537:")

    write_file("window", "M0,10 0,0 10,0 10,10Z M1,5 1,9 4,9 4,5Z\n")
    expect report_of("window -n 1 --fix 55,100,0,0.5,m").contains("2880")
  })
}

// A right triangle's altitude cuts it into two mirror images of itself, and here one is fixed.
test "--mirror fills a gap that only a flipped copy fits" with scenarios {
  with_tool(() => {
    write_file("wedge", "4,0 0,3 0,0")
    command = "wedge -n 2 --fix 0,12.5,53.13,0.6,m --max-scale 0.8 --rounds 150 --shapes 9"
    expect not report_of(command).contains(",m\n")

    mirrored = report_of("{command} --mirror")
    expect mirrored.contains(",m\n") and score_in(mirrored) >= 9600 * 97 / 100
  })
}

test "a fixed copy's twin is added, after those that were given and before the free ones"
    with scenarios {
  with_tool(() => {
    lines = report_of("kite --symmetric -n 5 --fix 30,80,-25,0.4 --rounds 3 --shapes 20").lines()
    expect lines[..2]
      == ["copy 1: 30,80,-25,0.4 (fixed)", "copy 2: 70,80,25,0.4,m (fixed) (twin of 1)"]
    expect not lines[2].contains("fixed")

    fixes = "--fix 42,78,-25,0.4 --fix 47,52,10,0.3,m --fix 58,78,385,0.4,m"
    expect report_of("kite --symmetric -n 4 {fixes}").starts_with("""
      copy 1: 42,78,-25,0.4 (fixed)
      copy 2: 47,52,10,0.3,m (fixed)
      copy 3: 58,78,385,0.4,m (fixed) (twin of 1)
      copy 4: 53,52,-10,0.3 (fixed) (twin of 2)
      score 3432:
      """)
  })
}

test "a middle copy is known by its center line, and not by its foot" with scenarios {
  with_tool(() => {
    write_file("tile", "0,10\n0,0\n10,0\n10,10\n")
    expect score_in(report_of("tile --symmetric -n 1 --fix 25.5,100,0,0.5")) == 6400

    found = report_of("tile --symmetric -n 1 --max-scale 0.5 --rounds 20")
    expect found.starts_with("copy 1: 25,") and score_in(found) == 6400

    refused = run_command("tile --symmetric -n 1 --fix 50,100,0,0.5")
    expect refused.exit_code == 2 and refused.stdout == "" and refused.stderr.contains("twin")
  })
}

test "without --symmetric, no copy is called a twin" with scenarios {
  with_tool(() => {
    expect not report_of("kite -n 2 --fix 30,80,-25,0.4 --fix 70,80,25,0.4,m").contains("twin")
  })
}

// Among these are twins, twins a whole turn apart, and middle copies of the holed leaf.
const symmetric_fixes: List<Text> = [
  "30,80,-25,0.4",
  "70,80,25,0.4,m",
  "70,80,385,0.4,m",
  "50,90,10,0.8",
  "48.5,60,0,0.5",
  "48.2,20,180,0.6,m",
]

type Picks = List<u8> where it.size <= 3
type FreeCount = Int where 1 <= it <= 4

// The options of a symmetric run, apart from its fixed copies, and then those.
fn symmetric_options(picks: Picks, free_count: FreeCount, seed: u8) -> (Text, Text) {
  fixes = picks.map(pick => " --fix {symmetric_fixes[Int(pick) % symmetric_fixes.size]}")
  ("--symmetric -n {2 * picks.size + free_count} --seed {seed}", fixes.join(""))
}

test "a symmetric report gives the same picture again, and so does --mirror" (
  picks: Picks,
  free_count: FreeCount,
  seed: u8,
) with scenarios {
  (options, fixes) = symmetric_options(picks, free_count, seed)
  command = "leaf {options} --rounds 1 --shapes 60"
  with_tool(() => {
    first = run_command("{command}{fixes}")
    expect first.exit_code == 0 and run_command("{command}{fixes} --mirror") == first

    again = run_command("{command} {fix_options(placements_in(first.stderr))}")
    expect again.stdout == first.stdout
    expect again.stderr.replace(" (fixed)", "") == first.stderr.replace(" (fixed)", "")
  })
}

fn across_axis(point: Point) -> Point { vec2(100.0 - point.x, point.y) }

// Whether each shape has a mirror image of its own color. One that only middle copies lead to has
// none, since the leaf is lopsided, but it has to stand on the axis.
fn are_mirrored(shapes: [Matrix], fills: [Text]) -> Bool {
  corners = holed_leaf_rings[0]
  for at, shape in shapes {
    images = corners.map(corner => (corner, across_axis(shape.apply(corner))))
    is_on_axis = images.all(((from, to)) => is_near(shape.apply(across_axis(from)), to))
    has_image = List.filled_by(shapes.size, other => other).any(other => {
      fills[other] == fills[at]
        and images.all(((from, to)) => is_near(shapes[other].apply(from), to))
    })

    if not is_on_axis and not has_image { return false }
  }

  true
}

test "what grows from one twin grows from the other, in its colors, wherever the growth stops" (
  picks: Picks,
  free_count: FreeCount,
  seed: u8,
  spare: u8,
) with scenarios {
  (options, fixes) = symmetric_options(picks, free_count, seed)
  with_tool(() => {
    page =
      read_page(run_command("leaf {options}{fixes} --rounds 1 --shapes {12 + Int(spare)}").stdout)
    expect are_mirrored(page.collage, page.fills["collage"])
    expect are_mirrored(page.washes, page.fills.get("washes") else [])
    expect are_mirrored(page.leaves, page.fills["leaves"])
  })
}

test "a mirrored or symmetric picture shows the very placements that were scored" with scenarios {
  (mode, seed) = (each("--mirror", "--symmetric"), each(1..3))
  with_tool(() => {
    report =
      run_and_check_picture("{mode} -n 5 --fix 45,71,-24,0.5,m --seed {seed}", max_shapes: 150)
    check_score(report, holed_leaf_rings, "nonzero")
  })
}

test "an SVG is read as it's shown, or else refused" with scenarios {
  xmlns = "xmlns='http://www.w3.org/2000/svg'"
  (sketch, x, exit_code, message) = each(
    (
      "<svg {xmlns} width='200px' height='100'"
        + " viewBox='0 0 10 10' preserveAspectRatio='none'><path d='M5 10L0 5 5 0 10 5Z'/>"
        + "</svg>",
      0,
      2,
      "transform",
    ),
    (
      "<svg {xmlns} width='200' height='200'><symbol id='s' width='10' height='10'"
        + " viewBox='0 0 10 10' preserveAspectRatio='none'><path d='M5 10L0 5 5 0 10 5Z'/>"
        + "</symbol><use href='#s' width='200' height='100'/></svg>",
      0,
      2,
      "transform",
    ),
    (
      "<svg {xmlns} width='200' height='100'><metadata><p>x</p></metadata><svg"
        + " viewBox='0 0 10 10' preserveAspectRatio='none'><path d='M5 10L0 5 5 0 10 5Z'/>"
        + "</svg></svg>",
      0,
      2,
      "transform",
    ),
    (
      "<!DOCTYPE svg [<!ENTITY ns_svg \"http://www.w3.org/2000/svg\">]>"
        + "<svg xmlns='&ns_svg;' width='5cm' height='50mm'"
        + " viewBox='0 0 10 10' preserveAspectRatio='none'><path d='M0 0H4V10H0Z'/></svg>",
      30,
      0,
      "score 2560:",
    ),
    (
      "<ns0:svg xmlns:ns0='http://www.w3.org/2000/svg' xmlns:ns1='urn:notes'>"
        + "<ns0:style>.a\{fill-rule:evenodd}</ns0:style><ns1:path d='M0 0H3V3H0Z'/>"
        + "<ns0:path class='a' d='M0 0H10V10H0Z M3 3H7V7H3Z'/></ns0:svg>",
      0,
      0,
      "score 3456:",
    ),
    (
      "<svg {xmlns} xmlns:svg='http://www.w3.org/2000/svg'><path d='M5 10L0 5 5 0 10 5Z'/>"
        + "<svg:path d='M0 0H3V3H0Z'/></svg>",
      0,
      2,
      "combine",
    ),
    (
      "<svg {xmlns}><style>.x\{background:url(a/*.png)} path\{fill-rule:evenodd}</style>"
        + "<path d='M0 0H10V10H0Z M3 3H7V7H3Z'/></svg>",
      0,
      0,
      "score 3456:",
    ),
    (
      "<svg {xmlns}><path d='M0 0H4V10H0Z'/><foreignObject>"
        + "<textarea xmlns='http://www.w3.org/1999/xhtml'/></foreignObject></svg>",
      30,
      0,
      "score 2560:",
    ),
  )
  with_tool(() => {
    write_file("leaf.svg", sketch)
    run = run_command("leaf.svg -n 1 --fix {x},0,0,0.5 -o out.svg")
    expect run.exit_code == exit_code and run.stdout == "" and run.stderr.contains(message)
    expect (read_file("out.svg") is none) == (exit_code == 2)
  })
}
