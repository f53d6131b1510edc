// A collage is a list of placements, with its coverage. `adjust` is the only way to change one, so
// its rules hold however a search chooses what to try.
import ./coverage { Coverage, Footprint, Grid }
import ./placement { Placement }
import ./symmetry { Twins }

pub type Collage {
  pub readonly grid: read Grid,
  pub readonly placements: List<Placement>,
  pub readonly fixed_count: Size,  // The fixed placements come first.
  pub readonly twins: Twins,       // This is empty unless the collage is symmetric.
  pub readonly coverage: Coverage,
  footprints: List<Footprint>,  // These are kept so that an adjustment only redraws what moves.
}
  claim @fixed_count <= @placements.size

  // Twins stay twins, and are both fixed or both free.
  claim symmetry.are_paired(@placements, @twins) and splits_no_pair(@fixed_count, @twins)
  claim every method { identical(@twins, old @twins) }

  // The coverage is always what a fresh count would give.
  claim @footprints == @placements.map(placed => @grid.footprint(placed))
  claim @coverage == coverage.count(@footprints)

  // Nothing moves a fixed copy, and nothing moves another without raising the score.
  claim every method { @fixed() == (old self).fixed() }
  claim every method {
    @placements == old @placements or @score() > (old self).score()
  }

pub spec fn splits_no_pair(fixed_count: Int, twins: Twins) -> Bool {
  every at, other in twins { (at < fixed_count) == (other < fixed_count) }
}

pub fn Collage.new(
  grid: Grid,
  fixed: [Placement],
  free: [Placement],
  twins: Twins = Twins(),
) -> Collage {
  from grid
  proved require symmetry.are_paired(fixed + free, twins) and splits_no_pair(fixed.size, twins)
  claim result.placements == fixed + free and result.fixed() == fixed
  claim identical(result.twins, twins)

  placements = fixed + free
  footprints = placements.map(placed => grid.footprint(placed))
  counted = coverage.count(footprints)
  Collage { grid, placements, fixed_count: fixed.size, twins, coverage: counted, footprints }
}

pub fn Collage.fixed(self) -> [Placement] { @placements[..@fixed_count] }

pub fn Collage.score(self) -> Int { @coverage.score() }

// The footprints that there would be if a copy were moved, along with any twin.
spec fn Collage.footprints_after(self, index: Size, proposed: Placement) -> [Footprint] {
  moved = @footprints.with_item_at(index, @grid.footprint(proposed))
  (some(other), some(twin)) = (@twins.get(index), symmetry.twin_of(proposed)) else return moved
  moved.with_item_at(other, @grid.footprint(twin))
}

// Moves one free copy, along with any twin, if that raises the score. Returns whether it did.
pub fn Collage.adjust(edit self, index: Int, proposed: Placement) -> ignorable Bool {
  proved require @fixed_count <= index < @placements.size

  claim @placements.size == old @placements.size
  claim if result { @score() > (old self).score() } else { identical(self, old self) }
  claim every at in 0..@placements.size {
    if result and @twins.get(index) == at {
      symmetry.are_exact_twins(proposed, @placements[at])
    } else {
      @placements[at] == if result and at == index { proposed } else { (old @placements)[at] }
    }
  }

  // One that would raise the score is never refused.
  claim result
    == (coverage.count((old self).footprints_after(index, proposed)).score() > (old self).score())

  var moves = @moves_for(index, proposed)
  swap_footprints(edit moves, edit @footprints)
  counted = coverage.count(@footprints)
  if counted.score() <= @coverage.score() {
    swap_footprints(edit moves, edit @footprints)
    return false
  }

  for move in moves { @placements[move.index] = move.placed }
  @coverage = counted
  true
}

// Another place for the copy with this index, and its footprint there.
data Move { index: Size, placed: Placement, footprint: Footprint }

// A copy's twin moves with it, to the mirror image of its new place.
fn Collage.moves_for(self, index: Size, proposed: Placement) -> List<Move> {
  own = @move_of(index, proposed)
  other = @twins.get(index) else return [own]
  image = symmetry.twin_of(proposed) else panic("a pair only moves where both twins can be placed")
  [own, @move_of(other, image)]
}

fn Collage.move_of(self, index: Size, placed: Placement) -> Move {
  Move { index, placed, footprint: @grid.footprint(placed) }
}

// Each move keeps the footprint that it replaces, so a second call undoes the first.
fn swap_footprints(edit moves: [Move], edit footprints: [Footprint]) {
  proved require moves.all(move => move.index < footprints.size)
  proved require moves.size == 1 or (moves is [own, twin] and own.index != twin.index)
  claim every at, move in old moves {
    identical(moves[at], Move { ..move, footprint: (old footprints)[move.index] })
  }

  claim identical(footprints, with_moves(old footprints, old moves))

  for edit move in moves { swap(edit move.footprint, edit footprints[move.index]) }
}

// The footprints after a copy's move, and its twin's if there is one.
spec fn with_moves(footprints: [Footprint], moves: [Move]) -> [Footprint] {
  own = moves.get(0) else return footprints
  moved = footprints.with_item_at(own.index, own.footprint)
  twin = moves.get(1) else return moved
  moved.with_item_at(twin.index, twin.footprint)
}
