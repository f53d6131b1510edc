// The command's options, messages and files. Each feature has its own tests in command/.
import server/scenarios { CommandResult, check_all_or_nothing, read_file, run_command, write_file }
import ./command/tool { gasket, gasket_report, holed_leaf, placements_in, with_tool }
import ./samples { framed, grid_of, square }

test "it prints the picture or saves the same one, and reports the fit" with scenarios {
  with_tool(() => {
    printed = run_command(gasket)
    expect printed.exit_code == 0 and printed.stderr == gasket_report
    expect printed.stdout.starts_with("<svg ") and printed.stdout.ends_with("</svg>\n")
    expect printed.stdout.count("<use ") == 17
    expect printed.stdout.contains("matrix(0,0.5,-0.5,0,100,50)")     // This is the third copy,
    expect printed.stdout.contains("matrix(-0.25,0,0,-0.25,75,100)")  // and its own third copy.

    expect run_command("{gasket} -o out.svg") == CommandResult { stderr: gasket_report }
    expect read_file("out.svg") == printed.stdout
  })
}

test "an SVG file gives the same picture as its bare path" with scenarios {
  with_tool(() => {
    expect run_command(gasket.replace("square", "square.svg")) == run_command(gasket)
  })
}

test "the search gets each of its options" with scenarios {
  grid = grid_of(holed_leaf)
  found = fit.best_collage(grid, fit.Request {
    copies: 3,
    fixed: [],
    max_scale: 0.55,
    rounds: 4,
    seed: 7,
  })

  with_tool(() => {
    stderr = run_command("leaf -n 3 --max-scale 0.55 --rounds 4 --seed 7 --shapes 5").stderr
    expect placements_in(stderr) == found.placements
  })
}

test "a mistake is explained, and nothing is written" with scenarios {
  (arguments, message) = each(
    ("missing", `"missing": no such file or folder`),
    ("blank", "the outline is empty"),
    ("line", "the outline is too thin to hold any copies"),
    ("broken", "expected a number, on line 1, column 8"),
    ("square -n 0", "--copies must be at least 1, and not too large (see --help)"),
    ("square --shapes 6", "--shapes has to be at least 2 more than --copies (see --help)"),
    ("square --max-scale 1", "--max-scale: has to be above 0 and below 1 (see --help)"),
    (
      "square -n 1 --fix 0,0,0,0.5 --fix 9,9,0,0.5",
      "there are more --fix placements than --copies (see --help)",
    ),
    (
      "square --symmetric -n 2 --fix 0,0,0,0.5 --fix 25,0,0,0.5",
      "--copies has to be at least 3, for the fixed copies and their twins",
    ),
    (
      "square --symmetric -n 1 --fix 0,0,0,0.5 --fix 100,0,0,0.5,m",
      "--copies has to be at least 2, for the fixed copies and their twins",
    ),
    (
      "square --symmetric --fix=-9223372036854,0,0,0.5",
      "the twin of copy 1 has numbers that are too large",
    ),
    (
      "square {each("--fix 0,0,0,1", "--mirror --fix 44,88,35,0.6,x")}",
      "--fix has to be X,Y,TURN,SCALE[,m], with at most 6 decimal places and a scale above 0 and below 1 (see --help)",
    ),
  )
  with_tool(() => {
    expect run_command("{arguments} -o out.svg{each("", " --plate p.svg")}")
      == CommandResult { exit_code: 2, stderr: "ferns: {message}\n" }
    expect read_file("out.svg") is none and read_file("p.svg") is none
  })
}

test "the outline's file is never overwritten" with scenarios {
  with_tool(() => {
    expect run_command("{gasket} -o ./square")
      == CommandResult { exit_code: 2, stderr: "ferns: --out would overwrite the outline\n" }
    expect read_file("square") == square
  })
}

test "a picture that can't be saved is a failure" with scenarios {
  with_tool(() => {
    stderr = "ferns: couldn't write the picture: \"no/out.svg\": no such file or folder\n"
    expect run_command("{gasket} -o no/out.svg") == CommandResult { exit_code: 1, stderr }
  })
}

test "whatever fails, the picture is saved whole or not at all" with scenarios {
  with_tool(() => check_all_or_nothing("{gasket} -o out.svg"))
}

test "an even-odd hole counts as outside" with scenarios {
  (sketch, options, score) = each(
    (
      "<svg><path fill-rule='evenodd' d='{framed}'/></svg>",
      "-n 1 --fix 0,0,0,0.5",
      "score 3456: 4416 of 21504 cells",
    ),
    (
      "<svg><g fill-rule='evenodd'><path fill-rule='evenodd' style='fill-rule:nonzero' "
        + "clip-rule='evenodd' d='{framed}'/></g></svg>",
      "-n 1 --fix 0,0,0,0.5",
      "score 6400: 6400 of 25600 cells",
    ),
    (
      "<svg><style>.st0\{fill-rule:evenodd;fill:#060}</style><polygon class='st0' "
        + "points='21.3,95.2 50.1,0 79.4,95.2 2.2,36.7 97.9,36.7'/></svg>",
      "-n 2 --fix 44,36,0,0.3 --fix 71,57,3,0.22",
      " of 5685 cells",
    ),
    (
      "<svg fill-rule='nonzero'><defs><path id='p' d='{framed}'/></defs>"
        + "<g style='FILL-RULE: EvenOdd'><use href='#p'/></g></svg>",
      "-n 2 --fix 0,0,0,0.5 --fix 75,75,0,0.25",
      "score 4800: 5760 of 21504 cells",
    ),
  )
  with_tool(() => {
    write_file("leaf.svg", sketch)
    run = run_command("leaf.svg {options} -o out.svg")
    expect run.exit_code == 0 and run.stdout == ""
    expect run.stderr.contains(score)
  })
}

// Returns the message, once it has checked that nothing was printed or saved.
fn refusal_of(sketch: Str) -> Text {
  write_file("sketch", sketch)
  write_file("old.svg", "an earlier picture")
  run = run_command("sketch --rounds 1 {each("", "-o old.svg", "-o new.svg", "--plate old.svg")}")
  expect run.exit_code == 2 and run.stdout == ""
  expect read_file("old.svg") == "an earlier picture" and read_file("new.svg") is none
  run.stderr
}

test "a path that can't be seen doesn't become the leaf" with scenarios {
  sketch = each(
    "<svg><ellipse rx='3' ry='9'/><defs><clipPath id='a'><path d='M0 0h200v200H0z'/></clipPath>"
      + "</defs></svg>",
    "<svg><defs><path id='p' d='M0 0h200v200H0z'/></defs><clipPath id='c'><use href='#p'/>"
      + "</clipPath><ellipse rx='3' ry='9' clip-path='url(#c)'/></svg>",
    "<svg><ellipse rx='3' ry='9'/><g style='display:none'><g><path d='M0 0h200v200H0z'/></g></g>"
      + "</svg>",
  )
  with_tool(() => { expect refusal_of(sketch).contains("hidden") })
}

test "rows of three numbers aren't read as pairs" with scenarios {
  with_tool(() => {
    message = refusal_of("# x,y,z\n5,10,0\n0,5,0\n5,0,0\n10,5,0\n")
    expect message.contains("pairs") and message.contains("line 2,")
  })
}

test "an SVG is read as it's shown, or else refused" with scenarios {
  xmlns = "xmlns='http://www.w3.org/2000/svg'"
  (sketch, x, exit_code, message) = each(
    (
      "<svg {xmlns} width='200px' height='100'"
        + " viewBox='0 0 10 10' preserveAspectRatio='none'><path d='M5 10L0 5 5 0 10 5Z'/>"
        + "</svg>",
      0,
      2,
      "transform",
    ),
    (
      "<svg {xmlns} width='200' height='200'><symbol id='s' width='10' height='10'"
        + " viewBox='0 0 10 10' preserveAspectRatio='none'><path d='M5 10L0 5 5 0 10 5Z'/>"
        + "</symbol><use href='#s' width='200' height='100'/></svg>",
      0,
      2,
      "transform",
    ),
    (
      "<svg {xmlns} width='200' height='100'><metadata><p>x</p></metadata><svg"
        + " viewBox='0 0 10 10' preserveAspectRatio='none'><path d='M5 10L0 5 5 0 10 5Z'/>"
        + "</svg></svg>",
      0,
      2,
      "transform",
    ),
    (
      "<!DOCTYPE svg [<!ENTITY ns_svg \"http://www.w3.org/2000/svg\">]>"
        + "<svg xmlns='&ns_svg;' width='5cm' height='50mm'"
        + " viewBox='0 0 10 10' preserveAspectRatio='none'><path d='M0 0H4V10H0Z'/></svg>",
      30,
      0,
      "score 2560:",
    ),
    (
      "<ns0:svg xmlns:ns0='http://www.w3.org/2000/svg' xmlns:ns1='urn:notes'>"
        + "<ns0:style>.a\{fill-rule:evenodd}</ns0:style><ns1:path d='M0 0H3V3H0Z'/>"
        + "<ns0:path class='a' d='M0 0H10V10H0Z M3 3H7V7H3Z'/></ns0:svg>",
      0,
      0,
      "score 3456:",
    ),
    (
      "<svg {xmlns} xmlns:svg='http://www.w3.org/2000/svg'><path d='M5 10L0 5 5 0 10 5Z'/>"
        + "<svg:path d='M0 0H3V3H0Z'/></svg>",
      0,
      2,
      "combine",
    ),
    (
      "<svg {xmlns}><style>.x\{background:url(a/*.png)} path\{fill-rule:evenodd}</style>"
        + "<path d='M0 0H10V10H0Z M3 3H7V7H3Z'/></svg>",
      0,
      0,
      "score 3456:",
    ),
    (
      "<svg {xmlns}><path d='M0 0H4V10H0Z'/><foreignObject>"
        + "<textarea xmlns='http://www.w3.org/1999/xhtml'/></foreignObject></svg>",
      30,
      0,
      "score 2560:",
    ),
  )
  with_tool(() => {
    write_file("leaf.svg", sketch)
    run = run_command("leaf.svg -n 1 --fix {x},0,0,0.5 -o out.svg")
    expect run.exit_code == exit_code and run.stdout == "" and run.stderr.contains(message)
    expect (read_file("out.svg") is none) == (exit_code == 2)
  })
}
