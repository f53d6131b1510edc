import vectors { vec2 }
import ./coverage_model
import ./ornament_model
import ./samples { grid_of, lopsided_triangle, placements_of, square }

const quick = Request { copies: 3, fixed: [], max_scale: 0.6, rounds: 5, seed: 1 }

test "the search finds the corner that the fixed copies leave bare" {
  grid = grid_of(square)
  fixed = placements_of("0,0,0,0.5 50,0,0,0.5 50,50,0,0.5")
  found = best_collage(grid, Request { ..quick, copies: 4, fixed, rounds: 200 })
  expect found.placements[..3] == fixed
  expect found.score() >= 25_600 * 99 / 100
}

test "the coverage that's reported is that of the placements that were found" {
  grid = grid_of(lopsided_triangle)
  found = best_collage(grid, Request { ..quick, seed: each(1..4), mode: each(Mode.all) })
  expect found.coverage
    == coverage_model.count(grid.outline.rings, "nonzero", found.placements, margin: 160)
}

test "more rounds never give a lower score" {
  grid = grid_of(lopsided_triangle)
  scores = [0, 1, 2, 5, 20].map(rounds => best_collage(grid, Request { ..quick, rounds }).score())
  expect scores.is_sorted() and scores[0] < scores[4]
}

test "a fixed copy stays put, even where it only does harm" {
  grid = grid_of(lopsided_triangle)
  stray = Placement { x: -500.000001, y: 3, turn: 725, scale: 0.95, is_mirrored: each(false, true) }
  found =
    best_collage(grid, Request { ..quick, fixed: [stray], mode: each(Mode.plain, Mode.mirror) })
  expect found.placements.size == 3 and found.placements[0] == stray
}

test "free copies keep to even the smallest limit on their scale" {
  grid = grid_of(lopsided_triangle)
  found = best_collage(grid, Request { ..quick, max_scale: 0.000001, mode: each(Mode.all) })
  expect found.placements.all(placed => placed.scale == 0.000001)
}

test "the seed decides the result" {
  grid = grid_of(lopsided_triangle)
  first = best_collage(grid, quick).placements
  expect best_collage(grid, quick).placements == first
  expect best_collage(grid, Request { ..quick, seed: 2 }).placements != first
}

// Three copies cover this outline well, and the other two once ended up as specks outside it.
test "spare copies stay visible, and each helps the score" {
  sail =
    "M60 200H58.5V172Q26 184-8 150C16 96 44 36 104 0C100 50 112 104 128 158Q92 186 61.5 172V200"
  grid = grid_of(sail)
  found = best_collage(grid, Request { ..quick, copies: 5, max_scale: 0.7, rounds: 100 })
  for spare in found.placements {
    others = found.placements.filter(placed => placed != spare)
    expect spare.scale >= 0.149 and Collage(grid, others, []).score() < found.score()
  }
}

test "the search climbs from 24 different first guesses" {
  grid = grid_of(lopsided_triangle)
  proposer = Proposer(grid, quick.copies, quick.max_scale)
  guesses =
    List.filled_by(climbs, number => "{first_guess(grid, quick, proposer, number).0.placements}")
  expect Set.of(guesses).size == 24
}

test "mirroring never lowers the score, and a plain search mirrors no free copy" {
  grid = grid_of(lopsided_triangle)
  request = Request { ..quick, seed: each(1..6), rounds: each(0, 5) }
  plain = best_collage(grid, request)
  expect plain.placements.all(placed => not placed.is_mirrored)
  expect best_collage(grid, Request { ..request, mode: :mirror }).score() >= plain.score()
}

test "a symmetric search gives middle copies on the axis, and exact twins" {
  (grid, copies, number) = (grid_of(lopsided_triangle), each(1, 2, 5, 8), each(0..climbs))
  request = Request { ..quick, copies, mode: :symmetric }
  found = climb(grid, request, Proposer(grid, copies, quick.max_scale), number)
  expect found.placements.size == copies
  for at, placed in found.placements {
    expect 1.0 / (3.0 * F64(copies).sqrt()) - 0.0005 <= F64(placed.scale) <= 0.6
    if found.twins.get(at) is some(other) {
      twin = found.placements[other]
      expect (twin.x, twin.y, twin.turn) == (100 - placed.x, placed.y, -placed.turn)
      expect twin.scale == placed.scale and twin.is_mirrored != placed.is_mirrored
    } else {
      center = ornament_model.follow([placed], grid.outline.foot(), vec2(50.0, 50.0))
      expect placed.turn == 0 and not placed.is_mirrored and (center.x - 50.0).abs() <= 0.001
    }
  }
}

// A first guess is all but certain to be bettered, so a copy that's never tried would show.
test "a symmetric climb moves each of its pairs and middle copies" {
  (grid, number) = (grid_of(lopsided_triangle), each(1, 13, 19))
  request = Request { ..quick, copies: 6, rounds: 100, mode: :symmetric }
  proposer = Proposer(grid, request.copies, request.max_scale)
  start = first_guess(grid, request, proposer, number).0.placements
  for at, placed in climb(grid, request, proposer, number).placements { expect placed != start[at] }
}

// A frond's first copy is upright, and this outline puts it on the axis.
test "a free pair never stands where it would be taken for two middle copies" {
  grid = grid_of("5,20 0,12 5,0 10,12")
  request = Request { ..quick, copies: 2, rounds: each(0, 5), mode: :symmetric }
  found = climb(grid, request, Proposer(grid, 2, quick.max_scale), 0)
  expect found.twins.size == 2
  expect symmetry.pair_off(found.placements, grid.outline.foot()).twins == found.twins
}
