// The command's options, messages and files. Each feature has its own tests in command/.
import server/scenarios { CommandResult, check_all_or_nothing, read_file, run_command }
import ./command/tool { gasket, gasket_report, holed_leaf, placements_in, with_tool }
import ./samples { grid_of, square }

test "the command prints the picture or saves the same one, and reports the fit" with scenarios {
  with_tool(() => {
    printed = run_command(gasket)
    expect printed.exit_code == 0 and printed.stderr == gasket_report
    expect printed.stdout.starts_with("<svg ") and printed.stdout.ends_with("</svg>\n")
    expect printed.stdout.count("<use ") == 17
    expect printed.stdout.contains("matrix(0,0.5,-0.5,0,100,50)")     // This is the third copy,
    expect printed.stdout.contains("matrix(-0.25,0,0,-0.25,75,100)")  // and its own third copy.

    expect run_command("{gasket} -o out.svg") == CommandResult { stderr: gasket_report }
    expect read_file("out.svg") == printed.stdout
  })
}

test "the search gets each of its options" with scenarios {
  grid = grid_of(holed_leaf)
  found = fit.best_collage(grid, fit.Request {
    copies: 3,
    fixed: [],
    max_scale: 0.55,
    rounds: 4,
    seed: 7,
  })

  with_tool(() => {
    stderr = run_command("leaf -n 3 --max-scale 0.55 --rounds 4 --seed 7 --shapes 5").stderr
    expect placements_in(stderr) == found.placements
  })
}

test "a mistake is explained, and nothing is written" with scenarios {
  (arguments, message) = each(
    ("missing", `"missing": no such file or folder`),
    ("blank", "the outline is empty"),
    ("line", "the outline is too thin to hold any copies"),
    ("broken", "expected a number, on line 1, column 8"),
    ("square -n 0", "--copies must be at least 1, and not too large (see --help)"),
    ("square --shapes 6", "--shapes has to be at least 2 more than --copies (see --help)"),
    ("square --max-scale 1", "--max-scale: has to be above 0 and below 1 (see --help)"),
    (
      "square -n 1 --fix 0,0,0,0.5 --fix 9,9,0,0.5",
      "there are more --fix placements than --copies (see --help)",
    ),
    (
      "square --symmetric -n 2 --fix 0,0,0,0.5 --fix 25,0,0,0.5",
      "--copies has to be at least 3, for the fixed copies and their twins",
    ),
    (
      "square --symmetric -n 1 --fix 0,0,0,0.5 --fix 100,0,0,0.5,m",
      "--copies has to be at least 2, for the fixed copies and their twins",
    ),
    (
      "square --symmetric --fix=-9223372036854,0,0,0.5",
      "the twin of copy 1 has numbers that are too large",
    ),
    (
      "square {each("--fix 0,0,0,1", "--mirror --fix 44,88,35,0.6,x")}",
      "--fix has to be X,Y,TURN,SCALE[,m], with at most 6 decimal places and a scale above 0 and below 1 (see --help)",
    ),
  )
  with_tool(() => {
    expect run_command("{arguments} -o out.svg{each("", " --plate p.svg")}")
      == CommandResult { exit_code: 2, stderr: "ferns: {message}\n" }
    expect read_file("out.svg") is none and read_file("p.svg") is none
  })
}

test "the outline's file is never overwritten" with scenarios {
  with_tool(() => {
    expect run_command("{gasket} -o ./square")
      == CommandResult { exit_code: 2, stderr: "ferns: --out would overwrite the outline\n" }
    expect read_file("square") == square
  })
}

test "a picture that can't be saved is a failure" with scenarios {
  with_tool(() => {
    stderr = "ferns: couldn't write the picture: \"no/out.svg\": no such file or folder\n"
    expect run_command("{gasket} -o no/out.svg") == CommandResult { exit_code: 1, stderr }
  })
}

test "whatever fails, the picture is saved whole or not at all" with scenarios {
  with_tool(() => check_all_or_nothing("{gasket} -o out.svg"))
}
