// The rules of a symmetric collage. Each copy either has a twin, which is its mirror image in the
// axis, or is a middle one, which stands on the axis.
import ./placement { Number, Placement, Point, Scale }

// The axis is this x on the ruler. It's also the outline's own center line.
const axis: Number = 50

const half_turn: Number = 180
const full_turn: Number = 360

// Takes the index of each copy that has a twin to its twin's.
pub type Twins = Map<Size, Size>

pub spec fn are_exact_twins(a: Placement, b: Placement) -> Bool {
  a.x.units + b.x.units == 100_000_000
    and a.y == b.y
    and (a.turn.units + b.turn.units) % 360_000_000 == 0
    and a.scale == b.scale
    and a.is_mirrored != b.is_mirrored
}

// Whether the twins come in pairs that name each other, and really are twins.
pub spec fn are_paired(placements: [Placement], twins: Twins) -> Bool {
  every at, other in twins {
    at < placements.size
      and other < placements.size
      and twins.get(other) == at
      and are_exact_twins(placements[at], placements[other])
  }
}

// Whether each copy has a twin or is a middle one, and not both.
pub spec fn is_symmetric(placements: [Placement], twins: Twins, foot: Point) -> Bool {
  are_paired(placements, twins)
    and every at, placed in placements { twins.has(at) != is_middle(placed, foot) }
}

// Returns none if the twin's numbers are too large to hold.
pub fn twin_of(placed: Placement) -> Placement? {
  claim if result is some(twin) { are_exact_twins(placed, twin) }

  x = try (axis + axis).checked_sub(placed.x)
  turn = try Number.units(0).checked_sub(placed.turn)
  Placement { ..placed, x, turn, is_mirrored: not placed.is_mirrored }
}

fn are_twins(a: Placement, b: Placement) -> Bool {
  claim result == are_exact_twins(a, b)

  a.x.checked_add(b.x) == axis + axis
    and a.y == b.y
    and a.turn.units.floor_mod(full_turn.units)
      == (-(b.turn.units % full_turn.units)).floor_mod(full_turn.units)
    and a.scale == b.scale
    and a.is_mirrored != b.is_mirrored
}

// How far right of its center line an upright, unmirrored copy has its foot. It's rounded, so that
// a float's error can't tip a copy that's exactly 1 from the axis.
fn foot_offset(scale: Scale, foot: Point) -> Number {
  Number.from_float((foot.x - F64(axis)) * F64(scale), :half_even)
    else panic("the foot is in the frame")
}

pub fn is_middle(placed: Placement, foot: Point) -> Bool {
  if placed.turn.units % half_turn.units != 0 { return false }

  // A half turn and a mirror each take the foot to the other side of the center line.
  is_upside_down = placed.turn.units % full_turn.units != 0
  offset = foot_offset(placed.scale, foot)
  centered_x = if is_upside_down == placed.is_mirrored { axis + offset } else { axis - offset }
  centered_x - 1 < placed.x < centered_x + 1
}

// Stands a copy upright on the axis, unmirrored.
pub fn as_middle(placed: Placement, foot: Point) -> Placement {
  claim is_middle(result, foot) and is_centered(result, foot) and result.scale == placed.scale

  Placement { x: axis + foot_offset(placed.scale, foot), y: placed.y, turn: 0, scale: placed.scale }
}

pub spec fn is_centered(placed: Placement, foot: Point) -> Bool {
  placed.turn == 0 and not placed.is_mirrored and placed.x - foot_offset(placed.scale, foot) == axis
}

// Tilts a copy a little if it would count as a middle one. Otherwise it and its twin would no
// longer be a pair when they're given back to --fix.
pub fn as_paired(placed: Placement, foot: Point) -> Placement {
  claim not is_middle(result, foot) and result.scale == placed.scale

  if is_middle(placed, foot) { Placement { ..placed, turn: placed.turn + 0.1 } } else { placed }
}

// Some copies, and which of them are twins.
pub data Pairing { placements: List<Placement>, twins: Twins }

pub type TwinOutOfRange { copy_number: Int }

pub TwinOutOfRange is Shown {
  fn text(self) -> LogLine {
    "the twin of copy {@copy_number} has numbers that are too large"
  }
}

// Pairs each copy that isn't a middle one with the first later twin that's still unpaired. If it
// has none, its twin is added at the end.
pub fn pair_off(given: [Placement], foot: Point) -> Pairing {
  claim if succeeds { is_symmetric(result.placements, result.twins, foot) }
  claim if succeeds {
    result.placements.size >= given.size and result.placements[..given.size] == given
  }

  // Nothing is added but the twins of those that were given.
  claim if succeeds {
    every at in given.size..result.placements.size {
      result.twins.get(at) is some(other) and other < given.size
    }
  }

  var placements = copy given, twins = Twins()
  for at, placed in given {
    if twins.has(at) or is_middle(placed, foot) { continue }

    other = find_twin(given, twins, at) else placements.size
    if other == placements.size {
      placements.push(twin_of(placed) else fail TwinOutOfRange { copy_number: at + 1 })
    }

    twins[at] = other
    twins[other] = at
  }

  Pairing { placements, twins }
}

fn find_twin(given: [Placement], twins: Twins, at: Size) -> Size? {
  proved require at < given.size

  for later in at + 1..given.size {
    if are_twins(given[at], given[later]) and not twins.has(later) { return later }
  }

  none
}
