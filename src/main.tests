// These tests run the real main on a simulated machine.
import server/scenarios { CommandResult, check_all_or_nothing, read_file, run_command }

const square = "M0 0 H1 V1 H0"

fn with_tool(scene: fn()) {
  scenarios.run(
    main,
    autostart: false,
    files: [("square", square), ("line", "0,0 9,9"), ("broken", "M0 0 L1"), ("blank", "")],
    scene,
  )
}

const gasket = "square -n 3 --fix 0,0,0,0.5 --fix 0,50,0,0.5 --fix 100,50,90,0.5 --shapes 20"

const gasket_report = """
  copy 1: 0,0,0,0.5 (fixed)
  copy 2: 0,50,0,0.5 (fixed)
  copy 3: 100,50,90,0.5 (fixed)
  score 19200: 19200 of 25600 cells covered, less 0 of spill and 0 of overlap
  17 shapes drawn

  """

test "it prints the picture or saves the same one, and reports the fit" with scenarios {
  with_tool(() => {
    printed = run_command(gasket)
    expect printed.exit_code == 0 and printed.stderr == gasket_report
    expect printed.stdout.starts_with("<svg ") and printed.stdout.ends_with("</svg>\n")
    expect printed.stdout.count("<use ") == 17
    expect printed.stdout.contains("matrix(0,0.5,-0.5,0,100,50)")     // This is the third copy,
    expect printed.stdout.contains("matrix(-0.25,0,0,-0.25,75,100)")  // and its own third copy.

    expect run_command("{gasket} -o out.svg") == CommandResult { stderr: gasket_report }
    expect read_file("out.svg") == printed.stdout
  })
}

test "the file never has more shapes than were asked for" with scenarios {
  limit = each(4, 5, 6, 7, 50)
  with_tool(() => {
    run = run_command("square -n 2 --rounds 1 --shapes {limit}")
    drawn = run.stdout.count("<use ")
    expect 4 <= drawn <= limit and run.stderr.ends_with("\n{drawn} shapes drawn\n")
  })
}

test "fixing the reported placements gives the same picture with any seed" with scenarios {
  with_tool(() => {
    first = run_command("square -n 3 --rounds 3 --shapes 50")
    fixes = first.stderr.lines()[..3].map(line => "--fix={line.cut_last(' ').1 else ""}").join(" ")
    expect run_command("square -n 3 --seed 9 --shapes 50 {fixes}").stdout == first.stdout
  })
}

test "a mistake is explained, and nothing is written" with scenarios {
  (arguments, message) = each(
    ("missing", `"missing": no such file or folder`),
    ("blank", "the outline is empty"),
    ("line", "the outline is too thin to hold any copies"),
    ("broken", "expected a number, on line 1, column 8"),
    ("square -n 0", "--copies must be at least 1, and not too large (see --help)"),
    ("square --shapes 6", "--shapes has to be at least 2 more than --copies (see --help)"),
    ("square --max-scale 1", "--max-scale: has to be above 0 and below 1 (see --help)"),
    (
      "square -n 1 --fix 0,0,0,0.5 --fix 9,9,0,0.5",
      "there are more --fix placements than --copies (see --help)",
    ),
    (
      "square --fix 0,0,0,1",
      "--fix has to be X,Y,TURN,SCALE, with at most 6 decimal places and a scale above 0 and below 1 (see --help)",
    ),
  )
  with_tool(() => {
    expect run_command("{arguments} -o out.svg")
      == CommandResult { exit_code: 2, stderr: "ferns: {message}\n" }
    expect read_file("out.svg") is none
  })
}

test "the outline's file is never overwritten" with scenarios {
  with_tool(() => {
    expect run_command("{gasket} -o ./square")
      == CommandResult { exit_code: 2, stderr: "ferns: --out would overwrite the outline\n" }
    expect read_file("square") == square
  })
}

test "a picture that can't be saved is a failure" with scenarios {
  with_tool(() => {
    stderr = "ferns: couldn't write the picture: \"no/out.svg\": no such file or folder\n"
    expect run_command("{gasket} -o no/out.svg") == CommandResult { exit_code: 1, stderr }
  })
}

test "whatever fails, the picture is saved whole or not at all" with scenarios {
  with_tool(() => check_all_or_nothing("{gasket} -o out.svg"))
}
