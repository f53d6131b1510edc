import ./placement { Number }
import ./samples { grid_of, square }

fn quarter(x: Number, y: Number) -> Placement { Placement { x, y, turn: 0, scale: 0.5 } }

test "an adjustment that raises the score is kept" {
  grid = grid_of(square)
  var collage = Collage(grid, [quarter(0, 0)], [quarter(25, 0)])
  expect collage.adjust(1, quarter(50, 0))
  expect collage.placements == [quarter(0, 0), quarter(50, 0)]
  expect collage.coverage == Coverage { covered: 12_800, spill: 0, overlap: 0 }
}

test "an adjustment that spills, overlaps or only ties is dropped" {
  grid = grid_of(square)
  var collage = Collage(grid, [quarter(0, 0)], [quarter(50, 0)])
  expect not collage.adjust(1, each(quarter(60, 0), quarter(40, 0), quarter(50, 50)))
  expect collage.placements == [quarter(0, 0), quarter(50, 0)]
  expect collage.coverage == Coverage { covered: 12_800, spill: 0, overlap: 0 }
}

test "a dropped adjustment leaves no trace in a later count" {
  grid = grid_of(square)
  var collage = Collage(grid, [], [quarter(0, 0), quarter(0, 0)])
  expect not collage.adjust(0, Placement { x: 500, y: 0, turn: 0, scale: 0.9 })
  expect collage.adjust(1, quarter(50, 50))
  expect collage.coverage == Coverage { covered: 12_800, spill: 0, overlap: 0 }
}

fn pair(x: Number, y: Number) -> List<Placement> {
  [quarter(x, y), Placement { ..quarter(100 - x, y), is_mirrored: true }]
}

test "a pair moves in one adjustment, by either twin" {
  (grid, side) = (grid_of(square), each(0, 1))
  var collage = Collage(grid, [], pair(-10, 0), Map.of_pairs([(0, 1), (1, 0)]))
  expect collage.adjust(side, pair(0, 50)[side])
  expect collage.placements == pair(0, 50)
  expect collage.coverage == Coverage { covered: 12_800, spill: 0, overlap: 0 }
}

test "a move that helps one twin is dropped if it does the other more harm" {
  grid = grid_of(square)
  free = pair(-10, 50) + [quarter(500, 0)]
  var collage = Collage(grid, [quarter(50, 0)], free, Map.of_pairs([(1, 2), (2, 1)]))
  expect not collage.adjust(1, quarter(0, 0))
  expect collage.placements[1..] == free

  // Neither twin's dropped move is left in a later count.
  expect collage.adjust(3, quarter(0, 0))
  expect collage.coverage == Coverage { covered: 23_040, spill: 2560, overlap: 0 }
}
