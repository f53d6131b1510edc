import ./outline

test "every kind of guess keeps to the floor on its scale, unless the limit is lower" (seed: Int) {
  (copies, max_scale, floor) =
    each((1, 0.7, 0.333), (9, 0.7, 0.111), (100, 0.999, 0.033), (4, 0.1, 0.1))
  grid = Grid.of(outline.parse("0,97 41,0 89,83")) else panic("it has an area")
  proposer = Proposer(grid, copies, to_places(max_scale, 3))
  var rng = random.new(seed)
  var guesses = proposer.frond(copies, edit rng)
  guesses += proposer.scatter(copies, edit rng)
  guesses.push(proposer.afresh(edit rng))
  guesses.push(proposer.near(Placement { x: 50, y: 50, turn: 0, scale: 0.001 }, edit rng))
  expect guesses.map(guess => F64(guess.scale)).min() == floor
}
