// Decides which copies of the outline the picture shows, and in what colors.
import colors { Color }
import extra/space
import ./collage { Collage }
import ./ornament { Shape }
import ./placement { Transform }

pub const paper = colors.rgb(251, 247, 236)
pub const ink = colors.rgb(38, 64, 50)
pub const wash_edge = colors.rgb(140, 150, 96)

// One copy of the outline in the picture.
pub data Stamp { transform: Transform, color: Color }

pub data Drawing {
  silhouette: Stamp,
  copies: List<Stamp>,  // the collage, over the silhouette
  washes: List<Stamp>,  // the ornament's divided shapes, which show palely behind its leaves
  leaves: List<Stamp>,  // the ornament's undivided shapes
}

pub fn Drawing.shape_count(self) -> Int { 1 + @copies.size + @washes.size + @leaves.size }

// There has to be room for the silhouette, the collage's copies and one shape of ornament.
pub fn has_room(max_shapes: Int, copies: Size) -> Bool { max_shapes >= copies + 2 }

// Whether the washes are just the divided shapes, and the leaves just the others, in their order.
spec fn are_stamps_of(washes: [Stamp], leaves: [Stamp], shapes: [Shape]) -> Bool {
  identical(washes.map(wash => wash.transform), transforms_of(shapes, shapes.size, divided: true))
    and identical(
      leaves.map(leaf => leaf.transform),
      transforms_of(shapes, shapes.size, divided: false),
    )
}

// Where the divided shapes are, or else the undivided ones, among the first `count`.
spec fn transforms_of(shapes: [Shape], count: Int, divided: Bool) -> [Transform] {
  decreases count

  last = shapes.get(count - 1) else return []
  earlier = transforms_of(shapes, count - 1, divided)
  if ornament.is_divided(shapes, count - 1) == divided {
    earlier + [last.transform]
  } else {
    earlier
  }
}

pub fn draw(collage: Collage, max_shapes: Int) -> Drawing {
  require collage.placements.size >= 1, has_room(max_shapes, collage.placements.size)

  claim 1 + result.copies.size + result.washes.size + result.leaves.size <= max_shapes
  claim result.copies.size == collage.placements.size
  claim every at, placed in collage.placements {
    identical(result.copies[at].transform, placed.transform(collage.grid.outline.foot()))
  }

  claim every at, other in collage.twins { result.copies[at].color == result.copies[other].color }
  claim identical(result.silhouette.transform, placement.identity)

  // The ornament grows from the same placements and foot, in all the room that the collage leaves.
  claim are_stamps_of(
    result.washes,
    result.leaves,
    ornament.grow(
      collage.placements,
      collage.grid.outline.foot(),
      max_shapes - 1 - collage.placements.size,
    ),
  )

  placements = collage.placements
  foot = collage.grid.outline.foot()
  tones = placement_tones(collage)
  copies = List.filled_by(placements.size, at => Stamp {
    transform: placements[at].transform(foot),
    color: leaf_color(tones[at]),
  })

  shapes = ornament.grow(placements, foot, max_shapes - 1 - copies.size)
  (washes, leaves) = paint(shapes, tones)
  silhouette = Stamp { transform: placement.identity, color: wash_color(1.0) }
  Drawing { silhouette, copies, washes, leaves }
}

// Returns the washes and the leaves. A shape takes some of its tone from each placement that led
// to it, so the collage's colors can be found again at every scale.
fn paint(shapes: [Shape], copy_tones: [F64]) -> (List<Stamp>, List<Stamp>) {
  claim result.0.size + result.1.size == shapes.size
  claim are_stamps_of(result.0, result.1, shapes)

  var tones = List.filled(shapes.size, 0.0), is_divided = List.filled(shapes.size, false)
  for at, shape in shapes {
    invariant every other in 0..shapes.size {
      is_divided[other] == ornament.is_divided(shapes[..at], other)
    }

    lineage = shape.lineage else continue
    inherited = tones[lineage.parent]
    pull = max(share_of_whole(shapes[lineage.parent]).powi(2), 0.3)
    tones[at] = inherited + pull * (copy_tones[lineage.placement] - inherited)
    is_divided[lineage.parent] = true
  }

  var washes = List<Stamp>(), leaves = List<Stamp>()
  for at, shape in shapes {
    invariant identical(
      washes.map(wash => wash.transform),
      transforms_of(shapes, at, divided: true),
    )
    invariant identical(
      leaves.map(leaf => leaf.transform),
      transforms_of(shapes, at, divided: false),
    )

    if is_divided[at] {
      washes.push(Stamp { transform: shape.transform, color: wash_color(share_of_whole(shape)) })
    } else {
      leaves.push(Stamp { transform: shape.transform, color: leaf_color(tones[at]) })
    }
  }

  (washes, leaves)
}

fn share_of_whole(shape: Shape) -> F64 { F64(shape.extent) / F64(ornament.whole) }

// Spreads the tones evenly over the copies. Twins share one, so the shapes that grow from them
// match.
fn placement_tones(collage: Collage) -> List<F64> {
  claim result.size == collage.placements.size
  claim every at, other in collage.twins { identical(result[at], result[other]) }

  var ranks = List<Int>(), count = 0
  for at in 0..collage.placements.size {
    invariant ranks.size == at
    invariant every one, twin in collage.twins {
      if one < at and twin < at { ranks[one] == ranks[twin] }
    }

    if collage.twins.get(at) is some(other) and other < at {
      ranks.push(ranks[other])
    } else {
      ranks.push(count)
      count += 1
    }
  }

  ranks.map(rank => (F64(rank) + 0.5) / F64(count))
}

// Tones run from a deep blue-green at 0 to a mossy gold at 1.
fn leaf_color(tone: F64) -> Color {
  hue = space.direction_from_degrees(180.0 - 80.0 * tone) * (0.06 + 0.08 * tone)
  colors.oklab(0.32 + 0.38 * tone, hue.x, hue.y)
}

// A smaller shape's wash is deeper.
fn wash_color(share: F64) -> Color {
  colors.oklab(0.86 + 0.09 * share, -0.03 + 0.025 * share, 0.05 - 0.025 * share)
}
