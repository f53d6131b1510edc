import vectors { vec2 }
import ./ornament_model
import ./samples { placement_of, placements_of }

// This is 50 left of the outline's center line.
const corner = vec2(0.0, 100.0)

expect twin_of(placement_of("30,80,-25,0.4")) == placement_of("70,80,25,0.4,m")
expect twin_of(placement_of("120.5,80,0,0.4,m")) == placement_of("-20.5,80,0,0.4")

test "a twin is the copy's mirror image, wherever the foot is" (
  x: i8,
  turn: i16,
  is_mirrored: Bool,
) {
  placed = Placement { ..placement_of("{x},80,{turn},0.4"), is_mirrored }
  twin = twin_of(placed) else panic("it's near the frame")
  (foot, point) = (vec2(31.0, 97.0), vec2(72.0, 13.0))
  image = placed.transform(foot).apply(point)
  expect (twin.transform(foot).apply(point) - vec2(100.0 - image.x, image.y)).length() < 1e-9
}

test "twins match in every number, but for whole turns" {
  placed = placement_of("42,78,-25,0.4")
  expect are_twins(placed, placement_of("58,78,{each(25, 385, -335, 9_000_000_000_025)},0.4,m"))
  expect not are_twins(
    placed,
    placement_of(
      each(
        "58.000001,78,25,0.4,m",
        "58,78.000001,25,0.4,m",
        "58,78,205,0.4,m",
        "58,78,-25,0.4,m",
        "58,78,25,0.400001,m",
        "58,78,25,0.4",
      )
    ),
  )
}

test "a middle copy's center line is upright, and less than 1 from the axis" {
  (x, turn, is_mirrored) =
    (each(23, 24, 25, 26, 73, 74, 75, 76), each(0, 180, -180, 360, 540, 90, 1), each(false, true))
  placed = Placement { ..placement_of("{x}.5,100,{turn},0.5"), is_mirrored }
  ends = [0.0, 100.0].map(y => ornament_model.follow([placed], corner, vec2(50.0, y)))
  expect is_middle(placed, corner)
    == (turn % 180 == 0 and ends.all(end => (end.x - 50.0).abs() < 1.0))
}

// In floats, 0.58 × 50 is a little under 29.
test "a copy that's exactly 1 from the axis isn't a middle one" {
  expect not is_middle(placement_of("{each("20", "22")},100,0,0.58"), corner)
  expect is_middle(placement_of("{each("20.000001", "21.999999")},100,0,0.58"), corner)
}

// Returns the placements that were added, and the number of each copy's twin, or 0.
fn paired(text: Str) -> (Text, List<Int>) {
  given = placements_of(text)
  Pairing { placements, twins } = pair_off(given, corner)
  expect placements[..given.size] == given
  added = placements[given.size..].map(placed => "{placed}").join(" ")
  (added, List.filled_by(placements.size, at => twins.get(at).map(other => other + 1) else 0))
}

const left = "30,80,-25,0.4"
const right = "70,80,25,0.4,m"

expect paired("") == ("", [])
expect paired("25.5,100,0,0.5 74.5,100,0,0.5,m") == ("", [0, 0])
expect paired("{left} {left} {right} {right}") == ("", [3, 4, 1, 2])
expect paired("{left} {left} {right}") == (right, [3, 4, 1, 2])
expect paired("{right} {left} {left}") == (right, [2, 1, 4, 3])
expect paired("1,2,3,0.5,m 25,0,0,0.5 {left}") == ("99,2,-3,0.5 {right}", [4, 0, 5, 1, 3])

test "a twin that no placement could hold is refused" {
  far = placement_of(each("-9223372036755,0,5,0.5", "0,0,-9223372036854.775808,0.5"))
  expect pair_off([placement_of(left), far], corner) fails TwinOutOfRange { copy_number: 2 }
}

test "pairing the result again changes nothing" (picks: List<u8>) {
  kinds = [left, right, "30,80,335,0.4", "25,0,0,0.5", "50,0,0,0.5", "50,0,0,0.5,m"]
  once = pair_off(picks.map(pick => placement_of(kinds[Int(pick) % kinds.size])), corner)
  expect pair_off(once.placements, corner) == once
}
