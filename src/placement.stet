// A placement says where one shrunken copy of the outline goes. Its numbers are exact decimals, so
// one that's printed can be given back to the command without moving at all.
import vectors { Vec2, vec2 }
import extra/space

// A point in the frame, where x runs to the right and y runs down.
pub type Point = Vec2<F64>

pub type Number = Decimal(6)
pub type Scale = Number where 0 < it < 1, "has to be above 0 and below 1"

// The copy's foot goes to (x, y), and the copy is turned clockwise about it by `turn` degrees. A
// mirrored copy is first flipped left to right about its foot.
pub data Placement { x: Number, y: Number, turn: Number, scale: Scale, is_mirrored: Bool = false }

pub Placement is Shown {
  fn text(self) -> Text {
    numbers = [@x, @y, @turn, @scale].map(number => number.text().without_trailing_zeros())
    numbers.join(",") + if @is_mirrored { ",m" } else { "" }
  }
}

pub Placement is FromText {
  misfit =
    "has to be X,Y,TURN,SCALE[,m], with at most 6 decimal places and a scale above 0 and below 1"

  fn read(text: Str) -> Placement? {
    (start, last) = text.cut_last(',')
    is_mirrored = last?.trim() == "m"
    numbers = if is_mirrored { start } else { text }
    [x, y, turn, scale] = numbers.split(',').map(part => Number.read(part.trim())) else return none
    Placement { x: try x, y: try y, turn: try turn, scale: try Scale.of(try scale), is_mirrored }
  }
}

// A move, a turn and a scaling, ready to apply to points. It takes (0, 0) to `origin`, and (1, 0)
// to `origin + axis`. A mirrored one flips the point left to right first.
pub data Transform { origin: Point, axis: Point, is_mirrored: Bool = false }

pub const identity = Transform { origin: vec2(0.0, 0.0), axis: vec2(1.0, 0.0) }

pub fn flip_if(is_mirrored: Bool, point: Point) -> Point {
  if is_mirrored { vec2(-point.x, point.y) } else { point }
}

pub fn Transform.apply(self, point: Point) -> Point {
  @origin + flip_if(@is_mirrored, point).rotate(@axis)
}

// Returns the transform that applies `inner` first, and then this one.
pub fn Transform.after(self, inner: Transform) -> Transform {
  // Seen in a mirror, the inner turn goes the other way.
  inner_axis = if @is_mirrored { vec2(inner.axis.x, -inner.axis.y) } else { inner.axis }
  Transform {
    origin: @apply(inner.origin),
    axis: inner_axis.rotate(@axis),
    is_mirrored: @is_mirrored != inner.is_mirrored,
  }
}

pub fn Placement.position(self) -> Point { vec2(F64(@x), F64(@y)) }

// Returns the transform that makes this copy of an outline whose foot is at `foot`.
pub fn Placement.transform(self, foot: Point) -> Transform {
  axis = space.direction_from_degrees(F64(@turn)) * F64(@scale)
  origin = @position() - flip_if(@is_mirrored, foot).rotate(axis)
  Transform { origin, axis, is_mirrored: @is_mirrored }
}
