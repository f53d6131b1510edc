// The rules of a symmetric collage. Each copy either has a twin, which is its mirror image in the
// axis, or is a middle one, which stands on the axis.
import ./placement { Number, Placement, Point, Scale }

// The axis is this x on the ruler. It's also the outline's own center line.
const axis: Number = 50

const half_turn: Number = 180
const full_turn: Number = 360

// Takes the index of each copy that has a twin to its twin's.
pub type Twins = Map<Size, Size>

pub spec fn are_exact_twins(a: Placement, b: Placement) -> Bool {
  a.x.units + b.x.units == 100_000_000
    and a.y == b.y
    and (a.turn.units + b.turn.units) % 360_000_000 == 0
    and a.scale == b.scale
    and a.is_mirrored != b.is_mirrored
}

// How far a copy's center line is right of the axis, in millionths, if the two are parallel.
spec fn distance_from_axis(placed: Placement, foot: Point) -> Int? {
  opaque
  if placed.turn.units % 180_000_000 != 0 { return none }
  offset = try foot_offset(placed.scale, foot)
  flipped = if placed.is_mirrored { offset.units } else { -offset.units }
  turned = if placed.turn.units % 360_000_000 == 0 { flipped } else { -flipped }
  placed.x.units + turned - 50_000_000
}

// Whether it's a middle copy.
pub spec fn is_on_axis(placed: Placement, foot: Point) -> Bool {
  distance_from_axis(placed, foot) is some(distance) and -1_000_000 < distance < 1_000_000
}

// Whether it's a middle copy of the kind that the search may make.
pub spec fn is_centered(placed: Placement, foot: Point) -> Bool {
  placed.turn == 0 and not placed.is_mirrored and distance_from_axis(placed, foot) == 0
}

pub proof fn a_middle_copy_has_a_middle_image(a: Placement, b: Placement, foot: Point) {
  require are_exact_twins(a, b)

  claim is_on_axis(a, foot) == is_on_axis(b, foot)
}

// Whether the twins come in pairs that name each other, and really are twins.
pub spec fn are_paired(placements: [Placement], twins: Twins) -> Bool {
  every at, other in twins {
    at < placements.size
      and other < placements.size
      and twins.get(other) == at
      and are_exact_twins(placements[at], placements[other])
  }
}

// Whether each copy has a twin or is a middle one, and not both.
pub spec fn is_symmetric(placements: [Placement], twins: Twins, foot: Point) -> Bool {
  are_paired(placements, twins)
    and every at, placed in placements { twins.has(at) != is_on_axis(placed, foot) }
}

// Returns none if the twin's numbers are too large to hold.
pub fn twin_of(placed: Placement) -> Placement? {
  claim if result is some(twin) { are_exact_twins(placed, twin) }

  x = try (axis + axis).checked_sub(placed.x)
  turn = try Number.units(0).checked_sub(placed.turn)
  Placement { ..placed, x, turn, is_mirrored: not placed.is_mirrored }
}

fn are_twins(a: Placement, b: Placement) -> Bool {
  claim result == are_exact_twins(a, b)

  a.x.checked_add(b.x) == axis + axis
    and a.y == b.y
    and a.turn.units.floor_mod(full_turn.units)
      == (-(b.turn.units % full_turn.units)).floor_mod(full_turn.units)
    and a.scale == b.scale
    and a.is_mirrored != b.is_mirrored
}

// How far right of its center line an upright, unmirrored copy has its foot. It's rounded, so that
// a float's error can't tip a copy that's exactly 1 from the axis.
fn foot_offset(scale: Scale, foot: Point) -> Number? {
  claim never panics

  Number.from_float((foot.x - F64(axis)) * F64(scale), :half_even)
}

// Returns the X that puts an upright or upside-down copy's center line on the axis.
fn centered_x(scale: Scale, is_reversed: Bool, foot: Point) -> Number {
  offset = foot_offset(scale, foot) else panic("the foot is in the frame")
  if is_reversed { axis - offset } else { axis + offset }
}

pub fn is_middle(placed: Placement, foot: Point) -> Bool {
  claim result == is_on_axis(placed, foot)

  if placed.turn.units % half_turn.units != 0 { return false }

  // A half turn and a mirror each take the foot to the other side of the center line.
  is_upside_down = placed.turn.units % full_turn.units != 0
  center = centered_x(placed.scale, is_upside_down != placed.is_mirrored, foot)
  center - 1 < placed.x < center + 1
}

// Stands a copy upright on the axis, unmirrored.
pub fn as_middle(placed: Placement, foot: Point) -> Placement {
  claim is_centered(result, foot) and result.scale == placed.scale

  x = centered_x(placed.scale, is_reversed: false, foot: foot)
  Placement { x, y: placed.y, turn: 0, scale: placed.scale }
}

// Tilts a copy a little if it would count as a middle one. Otherwise it and its twin would no
// longer be a pair when they're given back to --fix.
pub fn as_paired(placed: Placement, foot: Point) -> Placement {
  claim not is_on_axis(result, foot) and result.scale == placed.scale

  if is_middle(placed, foot) { Placement { ..placed, turn: placed.turn + 0.1 } } else { placed }
}

// Some copies, and which of them are twins.
pub data Pairing { placements: List<Placement>, twins: Twins }

pub type TwinOutOfRange { copy_number: Int }

pub TwinOutOfRange is Shown {
  fn text(self) -> LogLine {
    "the twin of copy {@copy_number} has numbers that are too large"
  }
}

// Pairs each copy that isn't a middle one with the first later twin that's still unpaired. If it
// has none, its twin is added at the end.
pub fn pair_off(given: [Placement], foot: Point) -> Pairing {
  claim if succeeds { is_symmetric(result.placements, result.twins, foot) }
  claim if succeeds {
    result.placements.size >= given.size and result.placements[..given.size] == given
  }

  // Nothing is added but the twins of those that were given.
  claim if succeeds {
    every at in given.size..result.placements.size {
      result.twins.get(at) is some(other) and other < given.size
    }
  }

  var placements = copy given, twins = Twins()
  for at, placed in given {
    invariant placements.size >= given.size and placements[..given.size] == given
    invariant are_paired(placements, twins)
    invariant every paired, _ in twins { not is_on_axis(placements[paired], foot) }
    invariant every done in 0..at { twins.has(done) or is_on_axis(given[done], foot) }
    invariant every added in given.size..placements.size {
      twins.get(added) is some(original) and original < given.size
    }

    if twins.has(at) or is_middle(placed, foot) { continue }

    other = find_twin(given, twins, at) else placements.size
    if other == placements.size {
      placements.push(twin_of(placed) else fail TwinOutOfRange { copy_number: at + 1 })
    }

    proof a_middle_copy_has_a_middle_image(placed, placements[other], foot)
    twins[at] = other
    twins[other] = at
  }

  Pairing { placements, twins }
}

fn find_twin(given: [Placement], twins: Twins, at: Size) -> Size? {
  proved require at < given.size
  claim if result is some(found) {
    at < found < given.size and are_exact_twins(given[at], given[found]) and not twins.has(found)
  }

  // It's the first one there is.
  claim every later in at + 1..(result else given.size) {
    twins.has(later) or not are_exact_twins(given[at], given[later])
  }

  for later in at + 1..given.size {
    if are_twins(given[at], given[later]) and not twins.has(later) { return later }
  }

  none
}
