// Guesses at where free copies might go. Nothing here has to be right, since a collage only keeps
// what raises its score.
import random { Rng }
import vectors { vec2 }
import extra/space
import ./coverage { Grid }
import ./placement { Number, Placement, Point, Scale, flip_if }

pub type Proposer {
  pub readonly max_scale: Scale,
  min_scale: F64,
  cells: List<Point>,
  foot: Point,
  centroid: Point,
  tip: Point,  // The farthest cell from the foot.
}

pub fn Proposer.new(grid: Grid, copies: Size, max_scale: Scale) -> Proposer {
  cells = grid.cell_centers()
  foot = grid.outline.foot()
  var sum = vec2(0.0, 0.0)
  for cell in cells { sum += cell }

  tip = cells.max_by(cell => (cell - foot).length()) else panic("a grid has at least one cell")

  // A crowded copy would otherwise shrink to a speck, which the score can't see or steer. The floor
  // is a third of the scale at which equal copies would have the silhouette's area.
  min_scale = 1.0 / (3.0 * F64(copies).sqrt())
  Proposer { max_scale, min_scale, foot, centroid: sum / F64(cells.size), tip, cells }
}

// Lays copies out as a fern does. The first carries on to the tip, and the others branch off the
// midrib below it, to the left and right in turn.
pub fn Proposer.frond(self, copies: Size, edit rng: Rng) -> List<Placement> {
  claim result.size == copies
  claim result.all(placed => placed.scale <= @max_scale and not placed.is_mirrored)

  lead = F64(@max_scale) * uniform(edit rng, 0.7, 1.0)
  midrib = (@tip - @foot) * (1.0 - lead)
  spread = uniform(edit rng, 25.0, 75.0)
  List.filled_by(copies, index => {
    if index == 0 { return @rounded(@foot + midrib, 0.0, lead) }
    height = 1.0 - F64(index) / F64(copies)
    turn = if index % 2 == 0 { spread } else { -spread }
    @rounded(@foot + midrib * height, turn, ((1.0 - lead * lead) / F64(copies - 1)).sqrt())
  })
}

// Drops copies at random, with sizes that would about share out the silhouette.
pub fn Proposer.scatter(self, copies: Size, edit rng: Rng) -> List<Placement> {
  claim result.size == copies
  claim result.all(placed => placed.scale <= @max_scale and not placed.is_mirrored)

  List.filled_by(copies, _ => @anywhere(uniform(edit rng, 0.4, 1.1) / F64(copies).sqrt(), edit rng))
}

// Flips about half of some guesses.
pub fn Proposer.flip_half(self, guesses: [Placement], edit rng: Rng) -> List<Placement> {
  proved require guesses.all(placed => placed.scale <= @max_scale)
  claim result.size == guesses.size and result.all(placed => placed.scale <= @max_scale)

  var flipped = List<Placement>()
  for guess in guesses { flipped.push(@maybe_flipped(guess, 0.5, edit rng)) }
  flipped
}

pub fn Proposer.maybe_flipped(self, placed: Placement, chance: F64, edit rng: Rng) -> Placement {
  claim if placed.scale <= @max_scale { result.scale <= @max_scale }

  if rng.chance(chance) { @flipped(placed) } else { placed }
}

// Flips a copy over where it lies, about the line from its foot to its centroid.
fn Proposer.flipped(self, placed: Placement) -> Placement {
  claim result.scale <= @max_scale

  stalk = @centroid - @foot
  swing = space.signed_angle_between(
    flip_if(not placed.is_mirrored, stalk),
    flip_if(placed.is_mirrored, stalk),
  )
  turned = @rounded(placed.position(), F64(placed.turn) + swing.to_degrees(), F64(placed.scale))
  Placement { ..turned, is_mirrored: not placed.is_mirrored }
}

// Starts a copy afresh. It may be of any size, since a copy that has been crowded out of the
// silhouette can only get back in by fitting a small gap.
pub fn Proposer.afresh(self, edit rng: Rng) -> Placement {
  @anywhere(uniform(edit rng, @min_scale.ln(), F64(@max_scale).ln()).exp(), edit rng)
}

// Drops a copy anywhere on the silhouette, pointing roughly away from the foot.
fn Proposer.anywhere(self, scale: F64, edit rng: Rng) -> Placement {
  center = rng.choice(@cells) else panic("a grid has at least one cell")
  outward = space.signed_angle_between(@centroid - @foot, center - @foot).to_degrees()
  turn = outward + 40.0 * rng.normal()
  @with_centroid_at(center, turn, scale, is_mirrored: false)
}

// Moves, turns and scales a copy by anything from a hair to a leap.
pub fn Proposer.near(self, placed: Placement, edit rng: Rng) -> Placement {
  boldness = uniform(edit rng, -4.0, 0.0).exp()
  shift = vec2(rng.normal(), rng.normal()) * 8.0 * boldness
  turn = F64(placed.turn) + 25.0 * boldness * rng.normal()
  scale = F64(placed.scale) * (0.25 * boldness * rng.normal()).exp()
  @with_centroid_at(
    placed.transform(@foot).apply(@centroid) + shift,
    turn,
    scale,
    placed.is_mirrored,
  )
}

// Places a copy by its centroid, since turning about that disturbs the fewest cells.
fn Proposer.with_centroid_at(
  self,
  center: Point,
  turn: F64,
  scale: F64,
  is_mirrored: Bool,
) -> Placement {
  to_foot = flip_if(is_mirrored, @foot - @centroid).rotate(space.direction_from_degrees(turn))
  Placement { ..@rounded(center + to_foot * @allowed(scale), turn, scale), is_mirrored }
}

fn Proposer.allowed(self, scale: F64) -> F64 { min(max(scale, @min_scale), F64(@max_scale)) }

// Rounds a guess to numbers that are easy to type, and holds its scale to the allowed range.
fn Proposer.rounded(self, position: Point, turn: F64, scale: F64) -> Placement {
  claim result.scale <= @max_scale and not result.is_mirrored

  Placement {
    x: to_places(position.x, 1),
    y: to_places(position.y, 1),
    turn: to_places(turn - 360.0 * (turn / 360.0).round(), 1),
    scale: min(max(to_places(@allowed(scale), 3), 0.001), @max_scale),
  }
}

fn to_places(value: F64, places: Int) -> Number {
  Number.from_float(value, :half_even)?.round(places, :half_even)
    else panic("a guess is near the frame")
}

fn uniform(edit rng: Rng, low: F64, high: F64) -> F64 { low + (high - low) * rng.float() }
