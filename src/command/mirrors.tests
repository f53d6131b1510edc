// Mirrored copies and --symmetric, through the whole command.
import vectors { vec2 }
import server/scenarios { run_command, write_file }
import /src/placement { Point }
import /src/svg_reader { Matrix, is_near, read_page }
import ./checks { check_score, run_and_check_picture }
import ./tool { fix_options, holed_leaf_rings, placements_in, report_of, score_in, with_tool }

test "a mirrored copy is scored as it's drawn, with its holes" with scenarios {
  with_tool(() => {
    expect report_of("kite -n 1 --fix 44,88,35,0.6,m")
      .starts_with("copy 1: 44,88,35,0.6,m (fixed)\nscore 3537:")

    write_file("window", "M0,10 0,0 10,0 10,10Z M1,5 1,9 4,9 4,5Z\n")
    expect report_of("window -n 1 --fix 55,100,0,0.5,m").contains("2880")
  })
}

// A right triangle's altitude cuts it into two mirror images of itself, and here one is fixed.
test "--mirror fills a gap that only a flipped copy fits" with scenarios {
  with_tool(() => {
    write_file("wedge", "4,0 0,3 0,0")
    command = "wedge -n 2 --fix 0,12.5,53.13,0.6,m --max-scale 0.8 --rounds 150 --shapes 9"
    expect not report_of(command).contains(",m\n")

    mirrored = report_of("{command} --mirror")
    expect mirrored.contains(",m\n") and score_in(mirrored) >= 9600 * 97 / 100
  })
}

test "a mirrored or symmetric picture shows the very placements that were scored" with scenarios {
  (mode, seed) = (each("--mirror", "--symmetric"), each(1..3))
  with_tool(() => {
    report =
      run_and_check_picture("{mode} -n 5 --fix 45,71,-24,0.5,m --seed {seed}", max_shapes: 150)
    check_score(report, holed_leaf_rings, "nonzero")
  })
}

test "a fixed copy's twin is added, after those that were given and before the free ones"
    with scenarios {
  with_tool(() => {
    lines = report_of("kite --symmetric -n 5 --fix 30,80,-25,0.4 --rounds 3 --shapes 20").lines()
    expect lines[..2]
      == ["copy 1: 30,80,-25,0.4 (fixed)", "copy 2: 70,80,25,0.4,m (fixed) (twin of 1)"]
    expect not lines[2].contains("fixed")

    fixes = "--fix 42,78,-25,0.4 --fix 47,52,10,0.3,m --fix 58,78,385,0.4,m"
    expect report_of("kite --symmetric -n 4 {fixes}").starts_with("""
      copy 1: 42,78,-25,0.4 (fixed)
      copy 2: 47,52,10,0.3,m (fixed)
      copy 3: 58,78,385,0.4,m (fixed) (twin of 1)
      copy 4: 53,52,-10,0.3 (fixed) (twin of 2)
      score 3432:
      """)
  })
}

test "a middle copy is known by its center line, and not by its foot" with scenarios {
  with_tool(() => {
    write_file("tile", "0,10\n0,0\n10,0\n10,10\n")
    expect score_in(report_of("tile --symmetric -n 1 --fix 25.5,100,0,0.5")) == 6400

    found = report_of("tile --symmetric -n 1 --max-scale 0.5 --rounds 20")
    expect found.starts_with("copy 1: 25,") and score_in(found) == 6400

    refused = run_command("tile --symmetric -n 1 --fix 50,100,0,0.5")
    expect refused.exit_code == 2 and refused.stdout == "" and refused.stderr.contains("twin")
  })
}

test "without --symmetric, no copy is called a twin" with scenarios {
  with_tool(() => {
    expect not report_of("kite -n 2 --fix 30,80,-25,0.4 --fix 70,80,25,0.4,m").contains("twin")
  })
}

// Among these are twins, twins a whole turn apart, and middle copies of the holed leaf.
const symmetric_fixes: List<Text> = [
  "30,80,-25,0.4",
  "70,80,25,0.4,m",
  "70,80,385,0.4,m",
  "50,90,10,0.8",
  "48.5,60,0,0.5",
  "48.2,20,180,0.6,m",
]

type Picks = List<u8> where it.size <= 3
type FreeCount = Int where 1 <= it <= 4

// The options of a symmetric run, apart from its fixed copies, and then those.
fn symmetric_options(picks: Picks, free_count: FreeCount, seed: u8) -> (Text, Text) {
  fixes = picks.map(pick => " --fix {symmetric_fixes[Int(pick) % symmetric_fixes.size]}")
  ("--symmetric -n {2 * picks.size + free_count} --seed {seed}", fixes.join(""))
}

test "a symmetric report gives the same picture again, and so does --mirror" (
  picks: Picks,
  free_count: FreeCount,
  seed: u8,
) with scenarios {
  (options, fixes) = symmetric_options(picks, free_count, seed)
  command = "leaf {options} --rounds 1 --shapes 60"
  with_tool(() => {
    first = run_command("{command}{fixes}")
    expect first.exit_code == 0 and run_command("{command}{fixes} --mirror") == first

    again = run_command("{command} {fix_options(placements_in(first.stderr))}")
    expect again.stdout == first.stdout
    expect again.stderr.replace(" (fixed)", "") == first.stderr.replace(" (fixed)", "")
  })
}

fn across_axis(point: Point) -> Point { vec2(100.0 - point.x, point.y) }

// Whether each shape has a mirror image of its own color. One that only middle copies lead to has
// none, since the leaf is lopsided, but it has to stand on the axis.
fn are_mirrored(shapes: [Matrix], fills: [Text]) -> Bool {
  corners = holed_leaf_rings[0]
  for at, shape in shapes {
    images = corners.map(corner => (corner, across_axis(shape.apply(corner))))
    is_on_axis = images.all(((from, to)) => is_near(shape.apply(across_axis(from)), to))
    has_image = List.filled_by(shapes.size, other => other).any(other => {
      fills[other] == fills[at]
        and images.all(((from, to)) => is_near(shapes[other].apply(from), to))
    })

    if not is_on_axis and not has_image { return false }
  }

  true
}

test "what grows from one twin grows from the other, in its colors, wherever the growth stops" (
  picks: Picks,
  free_count: FreeCount,
  seed: u8,
  spare: u8,
) with scenarios {
  (options, fixes) = symmetric_options(picks, free_count, seed)
  with_tool(() => {
    page =
      read_page(run_command("leaf {options}{fixes} --rounds 1 --shapes {12 + Int(spare)}").stdout)
    expect are_mirrored(page.collage, page.fills["collage"])
    expect are_mirrored(page.washes, page.fills.get("washes") else [])
    expect are_mirrored(page.leaves, page.fills["leaves"])
  })
}
