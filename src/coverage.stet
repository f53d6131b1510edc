// Counts how well some copies cover the silhouette, on a grid over the frame. A shape is on a cell
// if it holds the cell's center. The cells go on beyond the frame, so spill is counted there too.
import bitset { BitSet }
import ./outline { Outline, frame_size }
import ./placement { Placement, Point, Transform }

// The number of cells along each side of the frame.
pub const resolution = 160

pub data Coverage {
  covered: Int,  // cells of the silhouette that have a copy on them
  spill: Int,    // cells outside the silhouette, once for each copy on them
  overlap: Int,  // cells of the silhouette, once for each copy on them after the first
}

pub fn Coverage.score(self) -> Int { @covered - @spill - @overlap }

// What one copy lies on: which cells of the silhouette, and how many others.
pub type Footprint { inside: BitSet, inside_count: Size, spill: Int }

pub fn count(footprints: [Footprint]) -> Coverage {
  var reached = BitSet.new(), layers = 0, spill = 0
  for footprint in footprints {
    reached.add_all(footprint.inside)
    layers += footprint.inside_count
    spill += footprint.spill
  }

  covered = reached.count()
  Coverage { covered, spill, overlap: layers - covered }
}

// The frame's cells are numbered row by row.
pub type Grid { pub readonly outline: Outline, silhouette: BitSet }

// Returns none if the outline is too thin to hold any cell.
pub fn Grid.of(take outline: Outline) -> Grid? {
  silhouette = cells_in_frame(spans_of(outline, placement.identity))
  if silhouette.is_empty() { none } else { Grid { outline, silhouette } }
}

// The number of cells in the silhouette, which is the best possible score.
pub fn Grid.area(self) -> Size { @silhouette.count() }

// Returns the center of each cell of the silhouette.
pub fn Grid.cell_centers(self) -> List<Point> {
  @silhouette.list().map(cell => {
    corner = Point { x: F64(cell % resolution), y: F64(cell / resolution) }
    (corner + 0.5) * (frame_size / F64(resolution))
  })
}

pub fn Grid.footprint(self, placed: Placement) -> Footprint {
  spans = spans_of(@outline, placed.transform(@outline.foot()))
  var inside = cells_in_frame(spans)
  inside.retain_all(@silhouette)
  inside_count = inside.count()
  spill = spans.sum(span => span.end - span.start) - inside_count
  Footprint { inside, inside_count, spill }
}

// The cells of one row, from the column `start` up to but not including `end`.
data Span { row: Int, start: Int, end: Int }

fn cells_in_frame(spans: [Span]) -> BitSet {
  var cells = BitSet.new()
  for span in reverse spans {  // With the last cell first, the set only has to grow once.
    (start, end) = (max(span.start, 0), min(span.end, resolution))
    if 0 <= span.row < resolution and start < end {
      _ = cells.add_range(span.row * resolution + start, span.row * resolution + end)
    }
  }

  cells
}

// Fills a copy of the outline row by row. The spans are in order, and don't overlap.
fn spans_of(outline: Outline, transform: Transform) -> List<Span> {
  var crossings = List<Crossing>()
  for ring in outline.rings {
    // In these units, the cells' centers are at whole numbers.
    corners = ring.map(point => transform.apply(point) * (F64(resolution) / frame_size) - 0.5)
    var previous = corners[corners.size - 1]
    for corner in corners {
      add_crossings(edit crossings, previous, corner)
      previous = corner
    }
  }

  crossings.sort_by(crossing => (crossing.row, crossing.column))

  var spans = List<Span>(), winding = 0, start = 0
  for crossing in crossings {
    if not outline.fill_rule.fills(winding) { start = crossing.column }
    winding += crossing.direction
    if not outline.fill_rule.fills(winding) {
      spans.push(Span { row: crossing.row, start, end: crossing.column })
    }
  }

  spans
}

// An edge crosses a row just left of this column's center, going down (1) or up (-1).
data Crossing { row: Int, column: Int, direction: Int }

fn add_crossings(edit crossings: List<Crossing>, from: Point, to: Point) {
  (top, bottom, direction) = if from.y < to.y { (from, to, 1) } else { (to, from, -1) }
  for row in next_center(top.y)..next_center(bottom.y) {
    x = top.x + (bottom.x - top.x) * (F64(row) - top.y) / (bottom.y - top.y)
    crossings.push(Crossing { row, column: next_center(x), direction })
  }
}

fn next_center(coordinate: F64) -> Int {
  coordinate.ceil().to_int() else panic("a placement's numbers are far smaller than an Int's limit")
}
