// --plate, through the whole command.
import vectors { vec2 }
import server/scenarios {
  CommandResult, check_all_or_nothing, check_concurrent, read_file, run_command, write_file,
}
import /src/samples { square }
import /src/svg_reader { check_plate, linked_shapes, read_page }
import ./tool { Fixes, fix_options, gasket, gasket_report, report_of, with_tool }

fn contents_of(path: Str) -> Text { read_file(path) else panic("it was saved") }

// Runs a command with and without a plate, and returns the report's extra line.
fn run_and_check_plate(arguments: Str) -> Text {
  plain = run_command(arguments)
  run = run_command("{arguments} --plate p.svg")
  expect run.exit_code == 0 and run.stdout == plain.stdout
  last_line = run.stderr.strip_prefix(plain.stderr) else panic("the fit is reported first")

  plate = contents_of("p.svg")
  write_file("p.svg", "an older plate\n")
  expect run_command("{arguments} -o out.svg --plate p.svg") == CommandResult { stderr: run.stderr }
  expect read_file("out.svg") == plain.stdout and read_file("p.svg") == plate

  size = check_plate(plate, plain.stdout)
  sides = last_line.trim_prefix("plate ").trim_suffix(" mm\n").split('x')
  [width, height] = sides.filter_map(side => side.to_float()) else panic("it has both sides")
  expect (size - vec2(width, height)).max_abs_component() < 0.0500001
  last_line
}

test "a plate has the size that's reported" with scenarios {
  tile = "0,0 10,0 10,10 0,10\n"
  (sketch, options, size) = each(
    ("0,0 4,0 4,10 0,10\n", "-n 1 --fix 40,25,0,0.5 --shapes 4", "44.0x104.0"),
    ("5,6 0,3 5,0 10,3\n", "-n 1 --fix 50,70,0,0.5", "104.0x64.0"),
    (tile, "-n 1 --fix 80,0,0,0.5 --shapes 3", "104.0x104.0"),
    (tile, "-n 1 --fix 80,0,0,0.5 --shapes 5", "104.0x73.0"),
    ("5,10 0,0 10,0\n", "-n 1 --fix 50,10,30,0.5 --shapes 4", "72.6x104.0"),
    (tile, "-n 2 --fix 90,10,0,0.5 --shapes 6 --symmetric", "104.0x59.6"),

    // A half is rounded up, whichever side of it the nearest float is on.
    ("0,0 40.05,0 0,100", "-n 1 --fix 40,25,0,0.5 --shapes 3", "44.1x104.0"),
    ("0,0 100,0 0,40.15", "-n 1 --fix 40,25,0,0.5 --shapes 3", "104.0x44.2"),
  )
  with_tool(() => {
    write_file("leaf.txt", sketch)
    expect run_and_check_plate("leaf.txt {options}") == "plate {size} mm\n"
  })
}

test "an ornament that's divided once gives a plate with one wash and one leaf" with scenarios {
  with_tool(() => {
    write_file("leaf.txt", "0,0 4,0 4,10 0,10\n")
    _ = report_of("leaf.txt -n 1 --fix 40,25,0,0.5 --shapes 4 --plate p.svg")
    page = read_page(contents_of("p.svg"))
    expect page.size == vec2(44.0, 104.0) and page.washes.size == 1 and page.leaves.size == 1
  })
}

test "any fixed placements give a plate of the picture's whole ornament" (fixes: Fixes, spare: u8)
    with scenarios {
  options = fix_options(fixes.map(fix => fix.placement()))
  shapes = fixes.size + 2 + Int(spare)
  with_tool(() => {
    _ = run_and_check_plate("leaf -n {fixes.size} {options} --shapes {shapes}")
  })
}

test "a plate changes no search's fit" with scenarios {
  (mode, seed) = (each("", "--mirror", "--symmetric"), each(1, 2))
  with_tool(() => {
    _ = run_and_check_plate("leaf -n 3 --rounds 3 --shapes 60 --seed {seed} {mode}")
  })
}

test "two plates in one web page each keep their own leaf" with scenarios {
  with_tool(() => {
    _ = report_of("leaf -n 1 --fix 47,60,0,0.5 --shapes 4 --plate first.svg")
    _ = report_of("kite -n 1 --fix 47,60,0,0.5 --shapes 4 --plate second.svg")
    (first, second) = (contents_of("first.svg"), contents_of("second.svg"))
    expect linked_shapes(first + second) == linked_shapes(first) + linked_shapes(second)
  })
}

test "if the plate can't be saved, the picture and its fit stay" with scenarios {
  (plate, message) = each(
    ("missing/p.svg", `"missing/p.svg": no such file or folder`),
    (each("out.svg", "./out.svg"), "--plate would replace the picture"),
    (each("square", "./square"), "--plate would overwrite the outline"),
  )
  with_tool(() => {
    if each(false, true) { write_file("out.svg", "an earlier picture") }
    stderr = "{gasket_report}ferns: couldn't save the plate: {message}\n"
    expect run_command("{gasket} -o out.svg --plate {plate}")
      == CommandResult { exit_code: 1, stderr }
    expect read_file("out.svg") == run_command(gasket).stdout and read_file("square") == square
  })
}

test "if the picture can't be saved, no plate is" with scenarios {
  with_tool(() => {
    write_file("old.svg", "an older plate")
    expect run_command("{gasket} -o no/out.svg --plate {each("old.svg", "new.svg")}")
      == run_command("{gasket} -o no/out.svg")
    expect read_file("old.svg") == "an older plate" and read_file("new.svg") is none
  })
}

test "whatever fails, the plate is saved whole or not at all" with scenarios {
  with_tool(() => {
    if each(false, true) { write_file("p.svg", "an older plate") }
    check_all_or_nothing("{gasket} --plate p.svg")
  })
}

test "two runs may save plates under one name at the same time" with scenarios {
  command = "square -n 1 --shapes 4 --plate p.svg"
  with_tool(() => check_concurrent("{command} --fix 0,0,0,0.5", "{command} --fix 80,0,0,0.5"))
}
