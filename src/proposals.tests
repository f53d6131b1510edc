import ./samples { grid_of, lopsided_triangle }

test "every kind of guess keeps to the floor on its scale, unless the limit is lower" (seed: Int) {
  (copies, max_scale, floor) =
    each((1, 0.7, 0.333), (9, 0.7, 0.111), (100, 0.999, 0.033), (4, 0.1, 0.1))
  grid = grid_of(lopsided_triangle)
  proposer = Proposer(grid, copies, to_places(max_scale, 3))
  var rng = random.new(seed)
  var guesses = proposer.frond(copies, edit rng)
  guesses += proposer.scatter(copies, edit rng)
  guesses.push(proposer.afresh(edit rng))
  guesses.push(proposer.near(Placement { x: 50, y: 50, turn: 0, scale: 0.001 }, edit rng))
  guesses.push(proposer.flipped(guesses[0]))
  expect guesses.map(guess => F64(guess.scale)).min() == floor
}

test "a copy that's flipped over keeps its foot and its centroid" {
  grid = grid_of(lopsided_triangle)
  proposer = Proposer(grid, 4, 0.7)
  placed = Placement { x: 30, y: 70, turn: -25, scale: 0.5, is_mirrored: each(false, true) }
  flipped = proposer.flipped(placed)
  expect flipped.is_mirrored != placed.is_mirrored and flipped.position() == placed.position()

  centroids = [placed, flipped].map(side => side.transform(proposer.foot).apply(proposer.centroid))
  expect (centroids[0] - centroids[1]).length() < 0.05
}
