import vectors { vec2 }
import ./samples { placements_of }

const corner = vec2(0.0, 0.0)

fn with_scales(scales: [Scale]) -> List<Placement> {
  scales.map(scale => Placement { x: 0, y: 0, turn: 0, scale })
}

test "a copy of a copy lies inside it, and turns with it" {
  placements = placements_of("0,0,0,0.5 100,0,90,0.5")
  origins = grow(placements, corner, 7).map(shape => shape.transform.origin)
  expect origins[3..].map(origin => (origin.x, origin.y)).sorted_by(origin => origin)
    == [(0.0, 0.0), (50.0, 0.0), (100.0, 0.0), (100.0, 50.0)]
}

test "the largest shape is divided first" {
  shapes = grow(with_scales([0.2, 0.8]), corner, 8)
  expect shapes.map(shape => shape.extent * 1000 / whole) == [1000, 200, 800, 160, 640, 128, 512]
}

test "a shape is drawn at the size that's recorded for it" {
  placements = placements_of("3,4,17,0.81 60,20,-115,0.37")
  for shape in grow(placements, vec2(50.0, 100.0), 300) {
    expect (shape.transform.axis.length() - F64(shape.extent) / F64(whole)).abs() < 1e-9
  }
}

test "shapes of one size are all divided or all left" {
  (limit, count) = each((1, 1), (3, 1), (4, 4), (12, 4), (13, 13), (39, 13), (40, 40))
  expect grow(with_scales([0.5, 0.5, 0.5]), corner, limit).size == count
}

test "rounding doesn't split shapes of one size" {
  shapes = grow(with_scales([0.712347, 0.523459]), corner, each(20..200))
  parents = Set.of(shapes.filter_map(shape => shape.lineage?.parent))
  smallest_divided = parents.map(at => shapes[at].extent).min() else panic("some were divided")
  for at, shape in shapes {
    expect parents.has(at) or F64(shape.extent) < F64(smallest_divided) * 0.999
  }
}

// 0.625^9 × 0.64^6 is exactly a thousandth, and some orders of those scales round to just below it.
test "rounding doesn't split shapes of the smallest size that's divided" {
  shapes = grow(with_scales([0.625, 0.64]), corner, Int.max_value())
  parents = Set.of(shapes.filter_map(shape => shape.lineage?.parent))
  var fates = Set<Bool>()
  for at, shape in shapes {
    if (shape.transform.axis.length() - 0.001).abs() < 1e-15 { fates.add(parents.has(at)) }
  }

  expect fates.size == 1
}

test "shrinking ends the growth, even with no real limit on shapes" {
  expect grow(with_scales([0.5]), corner, Int.max_value()).size == 11
  expect grow(with_scales([0.5, 0.5]), corner, Int.max_value()).size == 2047
  expect grow(with_scales([0.000001]), corner, Int.max_value()).size == 2
}

test "a placement that barely shrinks is stopped by the limit" {
  expect grow(with_scales([0.999999]), corner, 500).size == 500
}

test "a shape that's divided gets every placement" (first: Scale, others: List<Scale>, spare: u8) {
  placements = with_scales([first] + others)
  lineages = grow(placements, corner, 1 + Int(spare)).filter_map(shape => shape.lineage)
  for _, children in lineages.group_by(lineage => lineage.parent) {
    expect children.map(child => Int(child.placement)) == List.filled_by(placements.size, at => at)
  }
}
