// Holds the command's picture and report to the slow models.
import vectors { vec2 }
import server/scenarios { run_command }
import /src/coverage_model
import /src/ornament_model { Route }
import /src/placement { Point }
import /src/svg_reader { Label, Matrix, is_near, read_page }
import ./tool { holed_leaf_rings, placements_in }

// Counts the cells afresh for the placements in a report, and holds its score's line to that count.
pub fn check_score(report: Str, rings: [List<Point>], rule: Str) {
  counted = coverage_model.count(rings, rule, placements_in(report), margin: 120)
  score = counted.covered - counted.spill - counted.overlap
  expect report.contains(
    "\nscore {score}: {counted.covered} of {coverage_model.area(rings, rule)} cells covered, "
      + "less {counted.spill} of spill and {counted.overlap} of overlap\n"
  )
}

// Runs the command on the holed leaf, holds all of its picture to the placements in its report,
// and returns that report.
pub fn run_and_check_picture(options: Str, max_shapes: Int) -> Text {
  run = run_command("leaf {options} --rounds 3 --shapes {max_shapes}")
  expect run.exit_code == 0
  placements = placements_in(run.stderr)
  page = read_page(run.stdout)
  expect page.rings == holed_leaf_rings and page.fill_rules.keys() == ["nonzero"]
  expect page.collage.size == 1 + placements.size and page.dots.size == placements.size
  expect are_drawn([[]], page.collage[..1])
  for at, placed in placements {
    expect are_drawn([[placed]], [page.collage[at + 1]])
    expect page.dots[at] == Label { text: "{at + 1}", position: vec2(F64(placed.x), F64(placed.y)) }
  }

  model = ornament_model.grow(placements, max_shapes - page.collage.size)
  expect are_drawn(model.washes, page.washes)
  expect are_drawn(model.leaves, page.leaves)
  run.stderr
}

// Whether each route's shape is drawn, just as often as there are routes to it, and no other is.
fn are_drawn(routes: [Route], drawn: [Matrix]) -> Bool {
  corners = holed_leaf_rings[0]
  nearby = routes.map(route => {
    places = corners.map(corner => (corner, ornament_model.follow(route, corners[0], corner)))
    List
      .filled_by(drawn.size, at => Int(at))
      .filter(at => places.all(((from, to)) => is_near(drawn[at].apply(from), to)))
  })

  var route_of = Map<Int, Int>()
  for route in 0..routes.size {
    var tried = Set<Int>()
    if not assign_shape(route, nearby, edit route_of, edit tried) { return false }
  }

  route_of.size == drawn.size
}

// Gives a route a nearby shape of its own. Tiny shapes are near several routes, so an earlier route
// may have to move to another.
fn assign_shape(
  route: Int,
  nearby: [List<Int>],
  edit route_of: Map<Int, Int>,
  edit tried: Set<Int>,
) -> Bool {
  if nearby[route].first_where(shape => not route_of.has(shape)) is some(free) {
    route_of[free] = route
    return true
  }

  for shape in nearby[route] {
    if tried.has(shape) { continue }
    tried.add(shape)
    rival = route_of[shape]
    if assign_shape(rival, nearby, edit route_of, edit tried) {
      route_of[shape] = route
      return true
    }
  }

  false
}
