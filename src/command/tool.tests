// Runs the real main on a simulated machine, for main.tests and the tests in this folder.
import vectors { vec2 }
import server/scenarios { run_command }
import /src/main
import /src/placement { Placement, Point }
import /src/samples { placement_of, square }

// This has a hole and an island, has no symmetry, and has its foot far from 0,0. It fills the frame
// as it is, so the picture should have these very numbers.
pub const holed_leaf = "M47 100 10 41 58 0 78 53Z M41 37 49 66 61 33Z M83 71 90 92 72 88Z"

pub const holed_leaf_rings: List<List<Point>> = [
  [vec2(47.0, 100.0), vec2(10.0, 41.0), vec2(58.0, 0.0), vec2(78.0, 53.0)],
  [vec2(41.0, 37.0), vec2(49.0, 66.0), vec2(61.0, 33.0)],
  [vec2(83.0, 71.0), vec2(90.0, 92.0), vec2(72.0, 88.0)],
]

const kite = "41.3,97.1\n8.2,60.7\n71.9,1.3\n80.6,66.2\n"

// The square again, as a drawing program might save it.
const square_svg = """
  <?xml version="1.0" encoding="UTF-8" standalone="no"?>
  <!-- Created with a drawing program -->
  <!DOCTYPE svg PUBLIC "-//W3C//DTD SVG 1.1//EN" "svg11.dtd">
  <svg xmlns="http://www.w3.org/2000/svg" xmlns:xlink="http://www.w3.org/1999/xlink"
    width="210mm" height="297mm" viewBox="0 0 744.09 1052.36" preserveAspectRatio="none">
    <title>Leaf &amp; stalk</title>
    <defs>
      <style><![CDATA[ /* ink */ .st0 \{ fill: #264032; transform: none; } ]]></style>
      <path id="path1" class="st0" d="m 10,20 h 6.4e1 v 64 l -64,0 z"/>
    </defs>
    <g id="layer1" style="display:inline" transform="translate(-3.5,12)">
      <use xlink:href="#path1"/>
    </g>
  </svg>
  """

pub fn with_tool(scene: fn()) {
  scenarios.run(
    main.main,
    autostart: false,
    files: [
      ("square", square),
      ("square.svg", square_svg),
      ("line", "0,0 9,9"),
      ("broken", "M0 0 L1"),
      ("blank", ""),
      ("leaf", holed_leaf),
      ("kite", kite),
    ],
    scene,
  )
}

pub const gasket = "square -n 3 --fix 0,0,0,0.5 --fix 0,50,0,0.5 --fix 100,50,90,0.5 --shapes 20"

pub const gasket_report = """
  copy 1: 0,0,0,0.5 (fixed)
  copy 2: 0,50,0,0.5 (fixed)
  copy 3: 100,50,90,0.5 (fixed)
  score 19200: 19200 of 25600 cells covered, less 0 of spill and 0 of overlap
  17 shapes drawn

  """

// Returns the report of a command that has to succeed.
pub fn report_of(arguments: Str) -> Text {
  run = run_command("{arguments} -o out.svg")
  expect run.exit_code == 0 and run.stdout == ""
  run.stderr
}

// Reads each line such as "copy 1: 0,0,0,0.5 (fixed)".
pub fn placements_in(report: Str) -> List<Placement> {
  lines = report.lines().filter(line => line.starts_with("copy "))
  lines.map(line => placement_of(line.words().get(2) else panic("a copy has a placement")))
}

pub fn score_in(report: Str) -> Int {
  report.cut_text("score ").1?.cut(':').0.to_int() else panic("a report has a score")
}

pub fn fix_options(placements: [Placement]) -> Text {
  placements.map(placed => "--fix={placed}").join(" ")
}

// A generated placement. With so few scales, shapes often tie for the largest.
pub data Fix { x: i8, y: i8, turn: i16, tenths: Tenths, is_mirrored: Bool }
pub type Tenths = Int where 1 <= it <= 9
pub type Fixes = List<Fix> where 1 <= it.size <= 4

pub fn Fix.placement(self) -> Placement {
  Placement { ..placement_of("{@x},{@y},{@turn},0.{@tenths}"), is_mirrored: @is_mirrored }
}
