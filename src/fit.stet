// Searches for a collage that covers the silhouette well, by climbing from several first guesses.
import parallel
import random { Rng }
import ./collage { Collage }
import ./coverage { Grid }
import ./placement { Placement, Point, Scale }
import ./proposals { Proposer }
import ./symmetry { Twins }

// How a climb makes its first guess. Only a symmetric one aims for a count of middle copies.
data Opening { layout: Layout, middle_count: Size }
type Layout = frond | scatter

// A leaf usually does best with one or two middle copies.
const middle_counts: [Size] = [0, 0, 1, 1, 1, 1, 2, 2, 2, 3, 4, 6]

// A climb never goes downhill, so it can get stuck. It takes many to find a good peak, so there's
// one for each layout with each of those counts. A climb's number is its index here.
const openings: List<Opening> =
  middle_counts.flat_map(middle_count => Layout.all.map(layout => Opening { layout, middle_count }))

const climbs = openings.size

pub type Copies = Int where 1 <= it <= 1 << 56  // This is a Size, without 0.

pub type Mode =
  | plain      // No free copy is mirrored.
  | mirror     // Any may be.
  | symmetric  // They're middle copies and pairs of twins.

pub data Request {
  copies: Copies,
  fixed: List<Placement>,
  max_scale: Scale,  // This only limits the free copies.
  rounds: Size,      // In each round, a climb tries one adjustment of each free copy or pair.
  seed: Int,
  mode: Mode = :plain,
  twins: Twins = Twins(),  // These are the fixed copies'.
} where fixed.size <= copies

fn Request.free_count(self) -> Size { @copies - @fixed.size }

// How many pairs are among this climb's free copies. An odd one out is one more middle copy.
fn Request.pair_count(self, number: Int) -> Size {
  if @mode is not :symmetric { return 0 }
  middle_count = openings[number].middle_count % (@free_count() + 1)
  (@free_count() - middle_count) / 2
}

// Returns the copies that this climb adjusts in each round. The single ones come first, and then
// the first copy of each pair, which takes its twin with it.
fn Request.leaders(self, number: Int) -> List<Size> {
  claim result.size == @free_count() - @pair_count(number)
  claim result.all(index => @fixed.size <= index < @copies)

  pair_count = @pair_count(number)
  first_pair = @copies - 2 * pair_count
  singles: List<Size> = List.filled_by(first_pair - @fixed.size, single => @fixed.size + single)
  pairs: List<Size> = List.filled_by(pair_count, pair => first_pair + 2 * pair)
  singles + pairs
}

// Whether the fixed copies have been paired off, if the mode calls for that.
pub spec fn Request.is_ready(self, foot: Point) -> Bool {
  if @mode is :symmetric { symmetry.is_symmetric(@fixed, @twins, foot) } else { @twins.is_empty() }
}

// Whether a collage has the copies that were asked for.
pub spec fn Request.is_met_by(self, collage: Collage) -> Bool {
  collage.placements.size == @copies
    and collage.fixed() == @fixed
    and (every at in 0..@fixed.size { collage.twins.get(at) == @twins.get(at) })
    and every at in @fixed.size..@copies {
      @allows(collage.placements[at], collage.twins.has(at), collage.grid.outline.foot())
    }
}

// Whether a free copy may be placed like this.
spec fn Request.allows(self, placed: Placement, has_twin: Bool, foot: Point) -> Bool {
  placed.scale <= @max_scale and match @mode {
    :plain => not has_twin and not placed.is_mirrored
    :mirror => not has_twin
    :symmetric if has_twin => not symmetry.is_on_axis(placed, foot)
    :symmetric => symmetry.is_centered(placed, foot)
  }
}

pub fn best_collage(grid: Grid, request: Request) -> Collage {
  from grid
  proved require request.is_ready(grid.outline.foot())
  claim request.is_met_by(result) and identical(result.grid, grid)
  claim result.score() >= highest_peak(grid, request).score()
  claim if request.mode is :mirror {
    result.score() >= highest_peak(grid, Request { ..request, mode: :plain }).score()
  } else {
    identical(result, highest_peak(grid, request))
  }

  found = highest_peak(grid, request)
  if request.mode is not :mirror { return found }

  // With more freedom, a climb may still end lower, so the plain search is run as well.
  plain = highest_peak(grid, Request { ..request, mode: :plain })
  if found.score() > plain.score() { found } else { plain }
}

pub proof fn mirroring_never_scores_lower(grid: Grid, request: Request) {
  require request.mode is :mirror and request.is_ready(grid.outline.foot())

  claim if best_collage(grid, request) returns mirrored {
    if best_collage(grid, Request { ..request, mode: :plain }) returns plain {
      mirrored.score() >= plain.score()
    }
  }
}

fn highest_peak(grid: Grid, request: Request) -> Collage {
  from grid
  proved require request.is_ready(grid.outline.foot())
  claim request.is_met_by(result) and identical(result.grid, grid)

  // It's as good as every first guess, and as the end of every climb.
  claim every number in 0..climbs {
    guesser = Proposer(grid, request.copies, request.max_scale)
    result.score()
      >= climb(grid, request, guesser, number).score()
      >= first_guess(grid, request, guesser, number).0.score()
  }

  proposer = Proposer(grid, request.copies, request.max_scale)
  peaks = parallel.filled_by(climbs, number => climb(grid, request, proposer, number))
  peaks.max_by(peak => peak.score()) else panic("there's at least one climb")
}

spec fn is_uphill_from(start: Collage, end: Collage) -> Bool {
  end.score() > start.score() or identical(end, start)
}

fn climb(grid: Grid, request: Request, proposer: Proposer, number: Int) -> Collage {
  from grid
  proved require proposer.max_scale == request.max_scale and request.is_ready(grid.outline.foot())
  claim request.is_met_by(result) and identical(result.grid, grid)

  // Either the first guess stands as it was, or the score has risen.
  claim is_uphill_from(first_guess(grid, request, proposer, number).0, result)

  // There's no starting again partway, so each change has to get past `adjust`. No try is skipped.
  claim Collage.new.calls.size == 1
  claim Collage.adjust.calls.size
    == request.rounds * (request.free_count() - request.pair_count(number))

  var (collage, rng) = first_guess(grid, request, proposer, number)
  spec start = collage
  leaders = request.leaders(number)
  for round in 0..request.rounds {
    invariant Collage.adjust.calls.size == round * leaders.size
    invariant request.is_met_by(collage) and is_uphill_from(start, collage)

    for tried, index in leaders {
      invariant Collage.adjust.calls.size == round * leaders.size + tried
      invariant request.is_met_by(collage) and is_uphill_from(start, collage)

      proposed = propose(request, proposer, collage, index, edit rng)
      spec before = collage
      collage.adjust(index, proposed)
      proof stays_met(request, before, collage, index, proposed)
    }
  }

  collage
}

// An allowed move keeps to the request, since a copy's twin is allowed wherever the copy is.
proof fn stays_met(
  request: Request,
  before: Collage,
  after: Collage,
  index: Size,
  proposed: Placement,
) {
  require request.is_met_by(before) and request.fixed.size <= index < request.copies
  require request.allows(proposed, before.twins.has(index), before.grid.outline.foot())
  require identical(after.grid, before.grid) and identical(after.twins, before.twins)
  require after.fixed() == before.fixed() and after.placements.size == before.placements.size
  require every at, placed in after.placements {
    placed == before.placements[at]
      or (at == index and placed == proposed)
      or (after.twins.get(index) == at and symmetry.are_exact_twins(proposed, placed))
  }

  claim request.is_met_by(after)

  if after.twins.get(index) is some(other)
      and symmetry.are_exact_twins(proposed, after.placements[other]) {
    symmetry.a_middle_copy_has_a_middle_image(
      proposed,
      after.placements[other],
      after.grid.outline.foot(),
    )
  }
}

// Returns another place to try for a free copy.
fn propose(
  request: Request,
  proposer: Proposer,
  collage: Collage,
  index: Size,
  edit rng: Rng,
) -> Placement {
  proved require proposer.max_scale == request.max_scale and request.is_met_by(collage)
  proved require request.fixed.size <= index < request.copies
  claim request.allows(result, collage.twins.has(index), collage.grid.outline.foot())

  is_fresh = rng.chance(0.1)
  guess = if is_fresh {
    proposer.afresh(edit rng)
  } else {
    proposer.near(collage.placements[index], edit rng)
  }

  match request.mode {
    :plain => guess
    :mirror => proposer.maybe_flipped(guess, if is_fresh { 0.5 } else { 0.1 }, edit rng)
    :symmetric if collage.twins.has(index) => symmetry.as_paired(guess, collage.grid.outline.foot())
    :symmetric => symmetry.as_middle(guess, collage.grid.outline.foot())
  }
}

// Returns where a climb starts, and the random numbers that it goes on with.
fn first_guess(grid: Grid, request: Request, proposer: Proposer, number: Int) -> (Collage, Rng) {
  from grid
  proved require proposer.max_scale == request.max_scale and request.is_ready(grid.outline.foot())
  claim request.is_met_by(result.0) and identical(result.0.grid, grid)

  var rng = random.stream(request.seed, number)
  guesses = match openings[number].layout {
    :frond => proposer.frond(request.free_count(), edit rng)
    :scatter => proposer.scatter(request.free_count(), edit rng)
  }

  free = match request.mode {
    :plain => guesses
    :mirror => proposer.flip_half(guesses, edit rng)
    :symmetric =>
      return (symmetric_collage(grid, request, guesses, request.pair_count(number)), rng)
  }

  (Collage(grid, request.fixed, free), rng)
}

// Makes the first guesses into middle copies, and every other one of the rest into a pair.
fn symmetric_collage(
  grid: Grid,
  request: Request,
  guesses: [Placement],
  pair_count: Size,
) -> Collage {
  from grid
  proved require request.mode is :symmetric and request.is_ready(grid.outline.foot())
  proved require 2 * pair_count <= guesses.size == request.free_count()
  proved require guesses.all(guess => guess.scale <= request.max_scale)
  claim request.is_met_by(result) and identical(result.grid, grid)
  claim Collage.new.calls.size == 1

  foot = grid.outline.foot()
  var free = guesses[..guesses.size - 2 * pair_count].map(guess => symmetry.as_middle(guess, foot))
  var twins = request.twins
  for done in 0..pair_count {
    invariant free.size == guesses.size - 2 * (pair_count - done)
    invariant symmetry.are_paired(request.fixed + free, twins)
    invariant every given in 0..request.fixed.size { twins.get(given) == request.twins.get(given) }
    invariant collage.splits_no_pair(request.fixed.size, twins)
    invariant every made in 0..free.size {
      request.allows(free[made], twins.has(request.fixed.size + made), foot)
    }

    at = request.fixed.size + free.size
    placed = symmetry.as_paired(guesses[free.size], foot)
    twin = symmetry.twin_of(placed) else panic("a guess is near the frame")
    proof symmetry.a_middle_copy_has_a_middle_image(placed, twin, foot)
    free.push(placed)
    free.push(twin)
    twins[at] = at + 1
    twins[at + 1] = at
  }

  Collage(grid, request.fixed, free, twins)
}
