// Grows the ornament. It starts as the whole outline, and then the largest shape that hasn't yet
// been divided gets a copy of the collage inside it, over and over. Going by size and not by depth
// keeps the leaves even, however much the placements' scales differ.
part proofs/ornament

import ./placement { Placement, Point, Scale, Transform }

// Sizes are whole numbers, so that a copy is always smaller. A float could round back up.
pub const whole = 1_000_000_000_000
pub type Extent = Int where 0 <= it <= whole

// A shape below this size is under a pixel across, and isn't divided.
const finest = whole / 1000

// Sizes that are this close are taken to differ only by rounding.
const rounding_slack = 1000

// A shape is made by applying the placement with this index inside an earlier shape.
pub data Lineage { parent: Size, placement: Size }

pub data Shape { transform: Transform, extent: Extent, lineage: Lineage? }

// An undivided shape waits in a queue, as its size and its index.
type Entry = (Extent, Size)

const outline_shape = Shape { transform: placement.identity, extent: whole, lineage: none }

fn shrink(extent: Extent, scale: Scale) -> Extent {
  claim if extent > 0 { result < extent }
  claim result * 1_000_000 <= extent * 999_999

  extent * scale.units / 1_000_000
}

// Whether every shape but the first is a smaller copy of an earlier one, made by a placement.
pub spec fn are_descended(shapes: [Shape], placements: [Placement], foot: Point) -> Bool {
  shapes.size >= 1 and shapes[0].lineage is none and every at in 1..shapes.size {
    shapes[at].lineage is some(lineage)
      and lineage.parent < at
      and lineage.placement < placements.size
      and is_child(shapes[at], shapes[lineage.parent], placements[lineage.placement], foot)
  }
}

spec fn is_child(child: Shape, parent: Shape, placed: Placement, foot: Point) -> Bool {
  opaque
  child.extent < parent.extent
    and child.extent == parent.extent * placed.scale.units / 1_000_000
    and identical(child.transform, parent.transform.after(placed.transform(foot)))
}

pub spec fn is_divided(shapes: [Shape], at: Int) -> Bool {
  opaque
  any shape in shapes { shape.lineage is some(lineage) and lineage.parent == at }
}

// How many shapes were made by applying one placement inside one parent.
spec fn times_placed(shapes: [Shape], parent: Int, index: Int) -> Int {
  opaque
  shapes.count(
    shape => shape.lineage is some(made) and made.parent == parent and made.placement == index
  )
}

// Whether each divided shape got every placement, just once.
spec fn are_fully_divided(shapes: [Shape], placement_count: Int) -> Bool {
  opaque
  every at in 0..shapes.size {
    every index in 0..placement_count {
      if is_divided(shapes, at) { times_placed(shapes, at, index) == 1 }
    }
  }
}

spec fn is_waiting(shapes: [Shape], at: Int, min_extent: Int) -> Bool {
  shapes.get(at) is some(shape) and shape.extent >= min_extent and not is_divided(shapes, at)
}

// How many shapes there would be after dividing each undivided one of at least this size.
spec fn room_needed(shapes: [Shape], placement_count: Int, min_extent: Int) -> Int {
  opaque
  waiting_count = range_list(0, shapes.size).count(at => is_waiting(shapes, at, min_extent))
  shapes.size + placement_count * waiting_count
}

// Returns the shapes, each after its parent. Those that were divided are among them.
pub fn grow(placements: [Placement], foot: Point, max_shapes: Int) -> List<Shape> {
  require placements.size >= 1, max_shapes >= 1

  claim terminates
  claim 1 <= result.size <= max_shapes
  claim identical(result[0], outline_shape)
  claim are_descended(result, placements, foot)
  claim are_fully_divided(result, placements.size)

  // The largest go first, so shapes of one recorded size are all divided or all left.
  claim every at in 0..result.size {
    every other in 0..result.size {
      if is_divided(result, at) and result[other].extent >= result[at].extent {
        is_divided(result, other)
      }
    }
  }

  claim every at in 0..result.size {
    if is_divided(result, at) { result[at].extent >= finest }
  }

  // A shape is only left if it's too small, or there's no room to divide it with all of its size.
  claim every at in 0..result.size {
    is_divided(result, at)
      or result[at].extent - rounding_slack < finest
      or room_needed(result, placements.size, result[at].extent - rounding_slack) > max_shapes
  }

  var shapes: List<Shape> = [outline_shape], undivided = Heap<Entry>()
  undivided.push((whole, 0), is_larger)

  // Shapes of one size are all divided or all left, or a symmetric design would end up lopsided.
  var batch_extent = whole, batch_start = 1
  spec var queue = undivided.items()
  while undivided.pop(is_larger) is some((extent, parent_at)) {
    decreases max_shapes - shapes.size
    invariant identical(queue, undivided.items()) and is_queue_of(queue, shapes)
    invariant queue.size >= 1 and is_heap(queue, is_larger)
    invariant is_split(shapes, batch_floor(batch_extent), batch_extent)

    // The shapes from before this batch are the result if it's dropped, so they keep the claims.
    invariant are_fully_divided(shapes[..batch_start], placements.size)
      and is_split(shapes[..batch_start], max(finest, batch_extent + 1), batch_extent)

    // If there's no room partway through a batch, there was none for the whole of it.
    invariant room_needed(shapes, placements.size, batch_floor(batch_extent))
      == room_needed(shapes[..batch_start], placements.size, batch_floor(batch_extent))

    spec before = shapes
    spec waiting = undivided.items()
    proof pops_an_undivided_shape(queue, waiting, (extent, parent_at), shapes)
    proof pops_the_largest(queue, (extent, parent_at), shapes)
    if extent < batch_extent - rounding_slack {
      (batch_extent, batch_start) = (extent, shapes.size)
    }

    if extent < finest or placements.size > max_shapes - shapes.size {
      proof needs_room_for_one(shapes, placements.size, parent_at, batch_floor(batch_extent))
      shapes.truncate(batch_start)
      proof smaller_shapes_need_more_room(shapes, placements.size, batch_floor(batch_extent))
      prove is_split(shapes, max(finest, batch_extent + 1), batch_extent)
      break
    }

    divide(edit shapes, edit undivided, parent_at, placements, foot)
    spec queue = undivided.items()
    proof stays_queued(waiting, (extent, parent_at), queue, before, shapes, placements.size)
    proof stays_fully_divided(before, shapes, parent_at, placements.size)
    proof stays_split(before, shapes, parent_at, placements.size, batch_extent)
    proof needs_the_same_room(before, shapes, parent_at, placements.size, batch_extent)
  }

  shapes
}

// Whether a shape is made by the placements with these indexes, outermost first.
pub spec fn is_reached(shapes: [Shape], at: Int, route: [Size]) -> Bool {
  decreases route.size

  shape = shapes.get(at) else return false
  last = route.last() else return at == 0
  shape.lineage is some(made)
    and made.placement == last
    and is_reached(shapes, made.parent, route[..route.size - 1])
}

// Whether two routes are alike in scale at every step, as they are if a copy is swapped for its
// twin.
pub spec fn are_alike(route: [Size], image: [Size], placements: [Placement]) -> Bool {
  route.size == image.size and every step in 0..route.size {
    route[step] < placements.size
      and image[step] < placements.size
      and placements[route[step]].scale == placements[image[step]].scale
  }
}

// Whatever grows from one twin grows from the other, wherever the growth stops.
pub proof fn twins_grow_alike(
  placements: [Placement],
  foot: Point,
  max_shapes: Int,
  at: Int,
  route: [Size],
  image: [Size],
) {
  require placements.size >= 1, max_shapes >= 1, are_alike(route, image, placements)

  claim if grow(placements, foot, max_shapes) returns shapes {
    if is_reached(shapes, at, route) {
      any other in 0..shapes.size {
        is_reached(shapes, other, image)
          and shapes[other].extent == shapes[at].extent
          and is_divided(shapes, other) == is_divided(shapes, at)
      }
    }
  }

  grown = grow(placements, foot, max_shapes)
  if is_reached(grown, at, route) { has_an_image(grown, placements, foot, at, route, image) }
}

// Puts a copy of the collage inside a shape that has just left the queue, and queues the copies.
fn divide(
  edit shapes: List<Shape>,
  edit undivided: Heap<Entry>,
  parent_at: Size,
  placements: [Placement],
  foot: Point,
) {
  proved require parent_at < shapes.size and shapes[parent_at].extent > 0 and placements.size >= 1
  proved require are_descended(shapes, placements, foot) and not is_divided(shapes, parent_at)

  claim are_descended(shapes, placements, foot) and undivided.size >= 1
  claim if is_heap((old undivided).items(), is_larger) { is_heap(undivided.items(), is_larger) }
  claim is_division(old shapes, shapes, parent_at, placements.size)
  claim are_children_queued((old undivided).items(), undivided.items(), shapes, (old shapes).size)

  parent = shapes[parent_at]
  for index, placed in placements {
    child = Shape {
      transform: parent.transform.after(placed.transform(foot)),
      extent: shrink(parent.extent, placed.scale),
      lineage: Lineage { parent: parent_at, placement: index },
    }

    undivided.push((child.extent, shapes.size), is_larger)
    shapes.push(child)
  }
}

fn is_larger(a: Entry, b: Entry) -> Bool { a.0 > b.0 }
