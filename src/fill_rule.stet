// SVG's two ways to say what's inside a path. The cases have SVG's own names.
pub type FillRule = nonzero | evenodd

// Whether a point is inside a path that winds round it this many times, in either direction.
pub fn FillRule.fills(self, winding: Int) -> Bool {
  match self {
    :nonzero => winding != 0
    :evenodd => winding % 2 != 0
  }
}
