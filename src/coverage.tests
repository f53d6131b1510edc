import random
import ./coverage_model
import ./samples { grid_of, placements_of, square }

fn count_on(path: Str, placements: Str) -> Coverage {
  grid = grid_of(path)
  count(placements_of(placements).map(placed => grid.footprint(placed)))
}

expect grid_of(square).area() == 25_600
expect Grid.of(outline.parse("0,0 9,9")) is none
expect Coverage { covered: 100, spill: 20, overlap: 3 }.score() == 77

test "four half-size squares tile a square" {
  expect count_on(square, "0,0,0,0.5 100,0,90,0.5 100,100,180,0.5 0,100,-90,0.5")
    == Coverage { covered: 25_600, spill: 0, overlap: 0 }
}

test "each extra layer counts as overlap" {
  expect count_on(square, "0,0,0,0.5 0,0,0,0.5 25,0,0,0.5")
    == Coverage { covered: 9600, spill: 0, overlap: 9600 }
}

test "spill is counted beyond the frame, however far away" {
  expect count_on(square, "75,0,0,0.5") == Coverage { covered: 3200, spill: 3200, overlap: 0 }
  expect count_on(square, "9e12,-9e12,0,0.5") == Coverage { covered: 0, spill: 6400, overlap: 0 }
}

test "an inner ring is a hole only if it runs the other way" {
  expect grid_of("M0 0 H4 V4 H0 M1 1 V3 H3 V1").area() == 19_200
  expect grid_of("M0 0 H4 V4 H0 M1 1 H3 V3 H1").area() == 25_600
}

test "by the even-odd rule, a ring that's drawn twice holds nothing" {
  twice = outline.parse("<svg><path fill-rule='evenodd' d='{square} {square}'/></svg>")
  expect Grid.of(twice) is none
}

// The corners are random, so the rings cross themselves and each other.
test "the counts match a model that visits every cell" {
  var rng = random.new(each(0..12))
  mirrored_count = each(0, 2)
  rings = List.filled_by(2, _ => "M" + List.filled_by(10, _ => "{rng.float()}").join(" "))
  grid = grid_of(rings.join(" "))
  placements = List.filled_by(3, at => Placement {
    x: placement.Number.units(rng.below(100_000_000)),
    y: placement.Number.units(rng.below(100_000_000)),
    turn: placement.Number.units(rng.between(-400_000_000, 400_000_000)),
    scale: placement.Number.units(rng.between(300_000, 700_000)),
    is_mirrored: at < mirrored_count,
  })

  expect count(placements.map(placed => grid.footprint(placed)))
    == coverage_model.count(grid.outline.rings, "nonzero", placements, margin: 160)
}
