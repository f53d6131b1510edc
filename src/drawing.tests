import ./samples { grid_of, placements_of, square }
import ./symmetry

fn draw_two_halves(max_shapes: Int) -> Drawing {
  grid = grid_of(square)
  draw(Collage(grid, placements_of("0,0,0,0.5 50,50,0,0.5"), []), max_shapes)
}

fn scales(stamps: [Stamp]) -> List<F64> { stamps.map(stamp => stamp.transform.axis.length()) }

test "divided shapes are washes, and the rest are leaves of different colors" {
  drawing = draw_two_halves(10)
  expect scales(drawing.copies) == [0.5, 0.5]
  expect scales(drawing.washes) == [1.0, 0.5, 0.5]
  expect drawing.leaves.map(leaf => leaf.transform.origin.x).sorted_by(x => x)
    == [0.0, 25.0, 50.0, 75.0]
  expect Set.of(drawing.leaves.map(leaf => leaf.color.rgba)).size == 4
}

test "an ornament that's divided once is the collage" {
  drawing = draw_two_halves(each(6..10))
  expect drawing.leaves == drawing.copies and drawing.shape_count() == 6
}

test "with no room to divide, the ornament is the plain outline" {
  drawing = draw_two_halves(each(4, 5))
  expect drawing.washes.is_empty() and scales(drawing.leaves) == [1.0]
}

test "twins have one color, and no other copy has it" {
  grid = grid_of(square)
  given = placements_of("0,0,0,0.5 25,50,0,0.5 0,50,0,0.3")
  pairing = symmetry.pair_off(given, grid.outline.foot())
  copies = draw(Collage(grid, pairing.placements, [], pairing.twins), 20).copies
  expect copies[0].color == copies[3].color and copies[2].color == copies[4].color
  expect Set.of(copies.map(stamp => stamp.color.rgba)).size == 3
}
