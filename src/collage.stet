// A collage is a list of placements, with its coverage. `adjust` is the only way to change one, so
// its rules hold however a search chooses what to try.
import ./coverage { Coverage, Footprint, Grid }
import ./placement { Placement }

pub type Collage {
  pub readonly grid: read Grid,
  pub readonly placements: List<Placement>,
  pub readonly fixed_count: Size,  // The fixed placements come first.
  pub readonly coverage: Coverage,
  footprints: List<Footprint>,  // These are kept so that an adjustment only redraws one copy.
}
  claim @fixed_count <= @placements.size

  // The coverage is always what a fresh count would give.
  claim @footprints == @placements.map(placed => @grid.footprint(placed))
  claim @coverage == coverage.count(@footprints)

  // Nothing moves a fixed copy, and nothing moves another without raising the score.
  claim every method { @fixed() == (old self).fixed() }
  claim every method {
    @placements == old @placements or @score() > (old self).score()
  }

pub fn Collage.new(grid: Grid, fixed: [Placement], free: [Placement]) -> Collage {
  from grid
  claim result.placements == fixed + free and result.fixed() == fixed

  placements = fixed + free
  footprints = placements.map(placed => grid.footprint(placed))
  counted = coverage.count(footprints)
  Collage { grid, placements, fixed_count: fixed.size, coverage: counted, footprints }
}

pub fn Collage.fixed(self) -> [Placement] { @placements[..@fixed_count] }

pub fn Collage.score(self) -> Int { @coverage.score() }

// Moves one free copy if that raises the score, and returns whether it did.
pub fn Collage.adjust(edit self, index: Int, proposed: Placement) -> ignorable Bool {
  proved require @fixed_count <= index < @placements.size

  claim @placements.size == old @placements.size
  claim if result { @score() > (old self).score() } else { identical(self, old self) }
  claim every at in 0..@placements.size {
    @placements[at] == if result and at == index { proposed } else { (old @placements)[at] }
  }

  // One that would raise the score is never refused.
  claim result
    == (coverage.count((old @footprints).with_item_at(index, @grid.footprint(proposed))).score()
      > (old self).score())

  before = replace(edit @footprints[index], @grid.footprint(proposed))
  counted = coverage.count(@footprints)
  if counted.score() <= @coverage.score() {
    @footprints[index] = before
    return false
  }

  @placements[index] = proposed
  @coverage = counted
  true
}
