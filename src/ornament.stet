// Grows the ornament. It starts as the whole outline, and then the largest shape that hasn't yet
// been divided gets a copy of the collage inside it, over and over. Going by size and not by depth
// keeps the leaves even, however much the placements' scales differ.
import ./placement { Placement, Point, Scale, Transform }

// Sizes are whole numbers, so that a copy is always smaller. A float could round back up.
pub const whole = 1_000_000_000_000
pub type Extent = Int where 0 <= it <= whole

// A shape below this size is under a pixel across, and isn't divided.
const finest = whole / 1000

// Sizes that are this close are taken to differ only by rounding.
const rounding_slack = 1000

// A shape is made by applying the placement with this index inside an earlier shape.
pub data Lineage { parent: Size, placement: Size }

pub data Shape { transform: Transform, extent: Extent, lineage: Lineage? }

const outline_shape = Shape { transform: placement.identity, extent: whole, lineage: none }

fn shrink(extent: Extent, scale: Scale) -> Extent {
  claim if extent > 0 { result < extent }

  extent * scale.units / 1_000_000
}

// Whether every shape but the first is a smaller copy of an earlier one, made by a placement.
pub spec fn are_descended(shapes: [Shape], placements: [Placement], foot: Point) -> Bool {
  every at in 1..shapes.size {
    shapes[at].lineage is some(lineage)
      and lineage.parent < at
      and lineage.placement < placements.size
      and is_child(shapes[at], shapes[lineage.parent], placements[lineage.placement], foot)
  }
}

spec fn is_child(child: Shape, parent: Shape, placed: Placement, foot: Point) -> Bool {
  opaque
  child.extent < parent.extent
    and identical(child.transform, parent.transform.after(placed.transform(foot)))
}

// Returns the shapes, each after its parent. Those that were divided are among them.
pub fn grow(placements: [Placement], foot: Point, max_shapes: Int) -> List<Shape> {
  require placements.size >= 1, max_shapes >= 1

  claim terminates
  claim 1 <= result.size <= max_shapes
  claim identical(result[0], outline_shape)
  claim are_descended(result, placements, foot)

  var shapes: List<Shape> = [outline_shape], undivided = Heap<(Extent, Size)>()
  undivided.push((whole, 0), is_larger)

  // Shapes of one size are all divided or all left, or a symmetric design would end up lopsided.
  var batch_extent = whole, batch_start = 1
  while undivided.pop(is_larger) is some((extent, parent_at)) {
    decreases max_shapes - shapes.size
    invariant are_descended(shapes, placements, foot)

    parent = shapes[parent_at]
    if extent < batch_extent - rounding_slack {
      (batch_extent, batch_start) = (extent, shapes.size)
    }

    if extent < finest or placements.size > max_shapes - shapes.size {
      shapes.truncate(batch_start)
      break
    }

    for index, placed in placements {
      child = Shape {
        transform: parent.transform.after(placed.transform(foot)),
        extent: shrink(parent.extent, placed.scale),
        lineage: Lineage { parent: parent_at, placement: index },
      }

      undivided.push((child.extent, shapes.size), is_larger)
      shapes.push(child)
    }
  }

  shapes
}

fn is_larger(a: (Extent, Size), b: (Extent, Size)) -> Bool { a.0 > b.0 }
