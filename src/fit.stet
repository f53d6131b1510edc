// Searches for a collage that covers the silhouette well, by climbing from several first guesses.
import parallel
import random { Rng }
import ./collage { Collage }
import ./coverage { Grid }
import ./placement { Placement, Scale }
import ./proposals { Proposer }

// A climb never goes downhill, so it can get stuck. It takes many to find a good peak.
const climbs = 24

pub type Copies = Int where 1 <= it <= 1 << 56  // This is a Size, without 0.

// Whether the search may mirror free copies.
pub type Mode = plain | mirror

pub data Request {
  copies: Copies,
  fixed: List<Placement>,
  max_scale: Scale,  // This only limits the free copies.
  rounds: Size,      // In each round, a climb tries one adjustment of each free copy.
  seed: Int,
  mode: Mode = :plain,
} where fixed.size <= copies

fn Request.free_count(self) -> Size { @copies - @fixed.size }

// Whether a collage has the copies that were asked for.
pub spec fn Request.is_met_by(self, collage: Collage) -> Bool {
  collage.placements.size == @copies
    and collage.fixed() == @fixed
    and every at in @fixed.size..@copies { @allows(collage.placements[at]) }
}

// Whether a free copy may be placed like this.
spec fn Request.allows(self, placed: Placement) -> Bool {
  placed.scale <= @max_scale and match @mode {
    :plain => not placed.is_mirrored
    :mirror => true
  }
}

pub fn best_collage(grid: Grid, request: Request) -> Collage {
  from grid
  claim request.is_met_by(result) and identical(result.grid, grid)
  claim result.score() >= highest_peak(grid, request).score()

  found = highest_peak(grid, request)
  if request.mode is not :mirror { return found }

  // With more freedom, a climb may still end lower, so the plain search is run as well.
  plain = highest_peak(grid, Request { ..request, mode: :plain })
  if found.score() > plain.score() { found } else { plain }
}

pub proof fn mirroring_never_scores_lower(grid: Grid, request: Request) {
  require request.mode is :mirror

  claim best_collage(grid, request).score()
    >= best_collage(grid, Request { ..request, mode: :plain }).score()
}

fn highest_peak(grid: Grid, request: Request) -> Collage {
  from grid
  claim request.is_met_by(result) and identical(result.grid, grid)

  // It's as good as every first guess, and as the end of every climb.
  claim every number in 0..climbs {
    guesser = Proposer(grid, request.copies, request.max_scale)
    result.score()
      >= climb(grid, request, guesser, number).score()
      >= first_guess(grid, request, guesser, number).0.score()
  }

  proposer = Proposer(grid, request.copies, request.max_scale)
  peaks = parallel.filled_by(climbs, number => climb(grid, request, proposer, number))
  peaks.max_by(peak => peak.score()) else panic("there's at least one climb")
}

spec fn is_uphill_from(start: Collage, end: Collage) -> Bool {
  end.score() > start.score() or identical(end, start)
}

fn climb(grid: Grid, request: Request, proposer: Proposer, number: Int) -> Collage {
  from grid
  proved require proposer.max_scale == request.max_scale
  claim request.is_met_by(result) and identical(result.grid, grid)

  // Either the first guess stands as it was, or the score has risen.
  claim is_uphill_from(first_guess(grid, request, proposer, number).0, result)

  // There's no starting again partway, so each change has to get past `adjust`. No try is skipped.
  claim Collage.new.calls.size == 1
  claim Collage.adjust.calls.size == request.rounds * request.free_count()

  var (collage, rng) = first_guess(grid, request, proposer, number)
  spec start = collage
  for round in 0..request.rounds {
    invariant Collage.adjust.calls.size == round * request.free_count()
    invariant request.is_met_by(collage) and is_uphill_from(start, collage)

    for index in request.fixed.size..request.copies {
      invariant Collage.adjust.calls.size
        == round * request.free_count() + index - request.fixed.size
      invariant request.is_met_by(collage) and is_uphill_from(start, collage)

      collage.adjust(index, propose(request, proposer, collage.placements[index], edit rng))
    }
  }

  collage
}

// Returns another place to try for a free copy.
fn propose(request: Request, proposer: Proposer, placed: Placement, edit rng: Rng) -> Placement {
  proved require proposer.max_scale == request.max_scale
  claim if request.allows(placed) { request.allows(result) }

  is_fresh = rng.chance(0.1)
  guess = if is_fresh { proposer.afresh(edit rng) } else { proposer.near(placed, edit rng) }
  match request.mode {
    :plain => guess
    :mirror => if rng.chance(if is_fresh { 0.5 } else { 0.1 }) {
      proposer.flipped(guess)
    } else {
      guess
    }
  }
}

// Returns where a climb starts, and the random numbers that it goes on with.
fn first_guess(grid: Grid, request: Request, proposer: Proposer, number: Int) -> (Collage, Rng) {
  from grid
  proved require proposer.max_scale == request.max_scale
  claim request.is_met_by(result.0) and identical(result.0.grid, grid)

  var rng = random.stream(request.seed, number)
  guesses = if number % 2 == 0 {
    proposer.frond(request.free_count(), edit rng)
  } else {
    proposer.scatter(request.free_count(), edit rng)
  }

  free = match request.mode {
    :plain => guesses
    :mirror => guesses.map(guess => if rng.chance(0.5) { proposer.flipped(guess) } else { guess })
  }

  (Collage(grid, request.fixed, free), rng)
}
