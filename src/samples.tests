// The outlines that several modules' tests use, and short ways to write a grid or placements.
import ./coverage { Grid }
import ./outline
import ./placement { Placement }

pub const square = "M0 0 H1 V1 H0"

pub const triangle = "M0 8 L2 0 L4 8"

pub const lopsided_triangle = "0,97 41,0 89,83"

// Both rings run the same way, so only the even-odd rule leaves a hole.
pub const framed = "M0 0H10V10H0Z M3 3H7V7H3Z"

pub fn grid_of(sketch: Str) -> Grid { Grid.of(outline.parse(sketch)) else panic("it has an area") }

// Whether a file whose path is `framed` is read with its hole.
pub fn has_hole(svg: Str) -> Bool { grid_of(svg).area() == 21_504 }

// A mistyped placement fails its test.
pub fn placement_of(text: Str) -> Placement {
  Placement.read(text) else panic("a test's placement is written as --fix takes it")
}

// Reads placements that have spaces between them.
pub fn placements_of(text: Str) -> List<Placement> { text.words().map(placement_of) }
