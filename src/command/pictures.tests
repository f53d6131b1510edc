// What the picture shows and the report counts, through the whole command.
import random
import server/scenarios { run_command, write_file }
import /src/svg_reader { read_page }
import ./checks { check_score, run_and_check_picture }
import ./tool { Fixes, fix_options, holed_leaf_rings, placements_in, report_of, with_tool }

test "the picture never has more shapes than were asked for" with scenarios {
  limit = each(4, 5, 6, 7, 50)
  with_tool(() => {
    run = run_command("square -n 2 --rounds 1 --shapes {limit}")
    drawn = run.stdout.count("<use ")
    expect 4 <= drawn <= limit and run.stderr.ends_with("\n{drawn} shapes drawn\n")
  })
}

test "the growth stops at the smallest size, or at one that there's no room to divide"
    with scenarios {
  (options, drawn) = each(
    ("-n 2 --fix 0,0,0,0.5 --fix 50,50,0,0.5 --shapes 5000", 2050),
    ("-n 3 --fix 0,0,0,0.5 --fix 50,0,0,0.5 --fix 0,50,0,0.5 --shapes 367", 125),
  )
  with_tool(() => {
    expect report_of("square {options}").ends_with("\n{drawn} shapes drawn\n")
  })
}

test "fixing the reported placements gives the same picture with any seed" with scenarios {
  with_tool(() => {
    first = run_command("square -n 3 --rounds 3 --shapes 50")
    fixes = fix_options(placements_in(first.stderr))
    expect run_command("square -n 3 --seed 9 --shapes 50 {fixes}").stdout == first.stdout
  })
}

test "the picture shows the very outline and placements that were scored" with scenarios {
  seed = each(1..4)
  with_tool(() => {
    report = run_and_check_picture("-n 3 --fix 48,71,4,0.7 --seed {seed}", max_shapes: 90)
    check_score(report, holed_leaf_rings, "nonzero")
  })
}

test "any fixed placements grow into the model's ornament" (fixes: Fixes, spare: u8)
    with scenarios {
  fixed = fixes.map(fix => fix.placement())
  options = "-n {fixed.size} {fix_options(fixed)}"
  with_tool(() => {
    expect placements_in(run_and_check_picture(options, fixed.size + 2 + Int(spare))) == fixed
  })
}

test "placements whose leaves all but coincide grow into the model's ornament" with scenarios {
  with_tool(() => {
    _ = run_and_check_picture("-n 2 --fix 0,0,0,0.1 --fix 0,0,1,0.1", max_shapes: 34)
  })
}

// The rings cross themselves and each other. They fill the frame and have three decimal places, so
// that nothing is rounded in the picture.
fn tangle(seed: Int) -> Text {
  var rng = random.new(seed)
  numbers = List.filled_by(24, _ => (100.0 * rng.float()).to_fixed(3))
  across = "M0 {numbers[0]} 100 {numbers[1]} {numbers[2..12].join(" ")}Z"
  down = "M{numbers[12]} 0 {numbers[13]} 100 {numbers[14..].join(" ")}Z"
  across + down
}

test "the cells that are scored are those that the picture fills, by either rule" with scenarios {
  (rule, seed, ending) = (each("nonzero", "evenodd"), each(0..4), each("", ",m"))
  with_tool(() => {
    write_file("tangle.svg", "<svg><path fill-rule='{rule}' d='{tangle(seed)}'/></svg>")
    run = run_command("tangle.svg -n 3 --fix 9.3,41.7,17,0.6{ending} --rounds 3 --shapes 20")
    page = read_page(run.stdout)
    expect page.fill_rules.keys() == [rule]
    expect page.washes.size > 0 and page.leaves.size > 0
    check_score(run.stderr, page.rings, rule)
  })
}
