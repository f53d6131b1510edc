// Searches for a collage that covers the silhouette well, by climbing from several first guesses.
import parallel
import random { Rng }
import ./collage { Collage }
import ./coverage { Grid }
import ./placement { Placement, Scale }
import ./proposals { Proposer }

// A climb never goes downhill, so it can get stuck. It takes many to find a good peak.
const climbs = 24

pub type Copies = Int where 1 <= it <= 1 << 56  // This is a Size, without 0.

pub data Request {
  copies: Copies,
  fixed: List<Placement>,
  max_scale: Scale,  // This only limits the free copies.
  rounds: Size,      // In each round, a climb tries one adjustment of each free copy.
  seed: Int,
} where fixed.size <= copies

// Whether a collage has the copies that were asked for.
pub spec fn Request.is_met_by(self, collage: Collage) -> Bool {
  collage.placements.size == @copies
    and collage.fixed() == @fixed
    and every at in @fixed.size..@copies { collage.placements[at].scale <= @max_scale }
}

pub fn best_collage(grid: Grid, request: Request) -> Collage {
  from grid
  claim request.is_met_by(result) and identical(result.grid, grid)

  proposer = Proposer(grid, request.copies, request.max_scale)
  peaks = parallel.filled_by(climbs, number => climb(grid, request, proposer, number))
  peaks.max_by(peak => peak.score()) else panic("there's at least one climb")
}

fn climb(grid: Grid, request: Request, proposer: Proposer, number: Int) -> Collage {
  from grid
  proved require proposer.max_scale == request.max_scale
  claim request.is_met_by(result) and identical(result.grid, grid)

  var rng = random.stream(request.seed, number)
  free_count = request.copies - request.fixed.size
  first_guess = if number % 2 == 0 {
    proposer.frond(free_count, edit rng)
  } else {
    proposer.scatter(free_count, edit rng)
  }

  var collage = Collage(grid, request.fixed, first_guess)
  for _ in 0..request.rounds {
    invariant request.is_met_by(collage)

    for index in request.fixed.size..request.copies {
      invariant request.is_met_by(collage)

      proposed = if rng.chance(0.1) {
        proposer.afresh(edit rng)
      } else {
        proposer.near(collage.placements[index], edit rng)
      }

      collage.adjust(index, proposed)
    }
  }

  collage
}
