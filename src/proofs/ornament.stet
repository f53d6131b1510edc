// Why `grow` keeps its claims. Most lemmas here carry one fact across the division of one shape.
part of ornament

// Whether `after` is `before`, followed by one child of this parent for each placement.
spec fn is_division(before: [Shape], after: [Shape], parent_at: Int, placement_count: Int) -> Bool {
  0 <= parent_at < before.size
    and placement_count >= 1
    and after.size == before.size + placement_count
    and identical(after[..before.size], before)
    and not is_divided(before, parent_at)
    and (every at in before.size..after.size { not is_divided(before, at) })
    and every at in before.size..after.size {
      after[at].lineage is some(made)
        and made.parent == parent_at
        and made.placement == at - before.size
        and after[at].extent * 1_000_000 <= before[parent_at].extent * 999_999
    }
}

// Whether the queue has each undivided shape once, under its own size, and nothing else.
spec fn is_queue_of(queue: [Entry], shapes: [Shape]) -> Bool {
  opaque
  every entry: Entry {
    queue.count_of(entry) == Int(is_entry_of(entry, shapes) and not is_divided(shapes, entry.1))
  }
}

spec fn is_entry_of(entry: Entry, shapes: [Shape]) -> Bool {
  entry.1 < shapes.size and entry.0 == shapes[entry.1].extent
}

spec fn are_children_queued(
  waiting: [Entry],
  queue: [Entry],
  shapes: [Shape],
  first_child: Int,
) -> Bool {
  every entry: Entry {
    queue.count_of(entry)
      == waiting.count_of(entry) + Int(entry.1 >= first_child and is_entry_of(entry, shapes))
  }
}

proof fn divides_only_the_parent(before: [Shape], after: [Shape], parent_at: Int, count: Int) {
  require is_division(before, after, parent_at, count)

  claim every at in 0..after.size {
    is_divided(after, at) == (at == parent_at or is_divided(before, at))
  }
}

proof fn stays_fully_divided(before: [Shape], after: [Shape], parent_at: Int, count: Int) {
  require is_division(before, after, parent_at, count)
  require are_fully_divided(before, count)

  claim are_fully_divided(after, count)
}

proof fn pops_an_undivided_shape(queue: [Entry], waiting: [Entry], popped: Entry, shapes: [Shape]) {
  require is_queue_of(queue, shapes), is_permutation(waiting + [popped], queue)

  claim is_entry_of(popped, shapes) and not is_divided(shapes, popped.1)
  claim is_queue_of(waiting + [popped], shapes)
}

proof fn stays_queued(
  waiting: [Entry],
  popped: Entry,
  queue: [Entry],
  before: [Shape],
  after: [Shape],
  count: Int,
) {
  require is_division(before, after, popped.1, count), is_entry_of(popped, before)
  require is_queue_of(waiting + [popped], before),
    are_children_queued(waiting, queue, after, before.size)

  claim is_queue_of(queue, after)

  divides_only_the_parent(before, after, popped.1, count)
}

// Whether the divided shapes are all at least one size, and the others are all at most another.
spec fn is_split(shapes: [Shape], min_divided: Int, max_undivided: Int) -> Bool {
  every at in 0..shapes.size {
    if is_divided(shapes, at) {
      shapes[at].extent >= min_divided
    } else {
      shapes[at].extent <= max_undivided
    }
  }
}

proof fn pops_the_largest(queue: [Entry], popped: Entry, shapes: [Shape]) {
  require is_queue_of(queue, shapes), is_minimum(popped, queue, is_larger), shapes.size <= 1 << 56

  claim every at in 0..shapes.size { is_divided(shapes, at) or shapes[at].extent <= popped.0 } by {
    spec entry: Entry = (shapes[at].extent, at)
    count_of_positive(queue, entry)
  }
}

// The smallest size that's divided in one batch with a shape of this size.
spec fn batch_floor(batch_extent: Int) -> Int { max(finest, batch_extent - rounding_slack) }

proof fn stays_split(before: [Shape], after: [Shape], parent_at: Int, count: Int, top: Int) {
  require is_division(before, after, parent_at, count), before[parent_at].extent >= batch_floor(top)
  require is_split(before, batch_floor(top), top)

  claim is_split(after, batch_floor(top), top)
}

// Even the largest scale takes a child out of its parent's batch, so one shape fewer is waiting.
proof fn needs_the_same_room(
  before: [Shape],
  after: [Shape],
  parent_at: Int,
  count: Int,
  top: Int,
) {
  require is_division(before, after, parent_at, count)
  require batch_floor(top) <= before[parent_at].extent <= top

  claim room_needed(after, count, batch_floor(top)) == room_needed(before, count, batch_floor(top))

  floor = batch_floor(top)
  (earlier, children) = (range_list(0, before.size), range_list(before.size, after.size))
  divides_only_the_parent(before, after, parent_at, count)
  range_list_join(0, before.size, after.size)
  count_differs_at(
    earlier,
    parent_at,
    at => is_waiting(before, at, floor),
    at => is_waiting(after, at, floor),
  )
  prove every at in children { not is_waiting(after, at, floor) }
}

proof fn needs_room_for_one(shapes: [Shape], count: Int, next: Int, floor: Int) {
  require count >= 1

  claim if is_waiting(shapes, next, floor) {
    room_needed(shapes, count, floor) >= shapes.size + count
  }

  if is_waiting(shapes, next, floor) { prove range_list(0, shapes.size)[next] == next }
}

proof fn smaller_shapes_need_more_room(shapes: [Shape], count: Int, floor: Int) {
  require count >= 1

  claim every lower in 0..=floor {
    room_needed(shapes, count, lower) >= room_needed(shapes, count, floor)
  }
}

// The parent's image has the parent's size, so it's divided too, and gets every placement.
proof fn has_an_image(
  shapes: [Shape],
  placements: [Placement],
  foot: Point,
  at: Int,
  route: [Size],
  image: [Size],
) {
  require are_descended(shapes, placements, foot), are_fully_divided(shapes, placements.size)
  require every one in 0..shapes.size {
    every other in 0..shapes.size {
      if is_divided(shapes, one) and shapes[other].extent == shapes[one].extent {
        is_divided(shapes, other)
      }
    }
  }

  require are_alike(route, image, placements), is_reached(shapes, at, route)
  decreases route.size

  claim any other in 0..shapes.size {
    is_reached(shapes, other, image) and shapes[other].extent == shapes[at].extent
  }

  if route.size > 0 and shapes[at].lineage is some(made) {
    (last, earlier) = (route.size - 1, image[..route.size - 1])
    has_an_image(shapes, placements, foot, made.parent, route[..last], earlier)
    prove is_divided(shapes, made.parent)
    prove every parent in 0..shapes.size {
      if is_reached(shapes, parent, earlier)
          and shapes[parent].extent == shapes[made.parent].extent {
        any other in 0..shapes.size {
          is_reached(shapes, other, image) and shapes[other].extent == shapes[at].extent
        }
      }
    } by {
      has_a_child(shapes, placements, foot, parent, image[last])
    }
  }
}

proof fn has_a_child(
  shapes: [Shape],
  placements: [Placement],
  foot: Point,
  parent: Int,
  index: Int,
) {
  require are_descended(shapes, placements, foot), are_fully_divided(shapes, placements.size)
  require 0 <= parent < shapes.size, 0 <= index < placements.size

  claim if is_divided(shapes, parent) {
    any child in 0..shapes.size {
      shapes[child].lineage is some(made)
        and made.parent == parent
        and made.placement == index
        and shapes[child].extent
          == shapes[parent].extent * placements[index].scale.units / 1_000_000
    }
  }

  prove if is_divided(shapes, parent) { times_placed(shapes, parent, index) == 1 }
}
