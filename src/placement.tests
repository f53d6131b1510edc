expect Placement.read("50, 80.5,-30,0.25") == Placement { x: 50, y: 80.5, turn: -30, scale: 0.25 }
expect "{Placement { x: 50, y: 0, turn: -30.5, scale: 0.25 }}" == "50,0,-30.5,0.25"

test "a placement that doesn't shrink the shape is refused" {
  expect Placement.read("0,0,0,{each("1", "1.5", "0", "-0.5", "0.9999999")}") is none
}

test "a placement is refused sooner than rounded or guessed at" {
  expect Placement.read(each("", "1,2,0.5", "1,2,3,0.5,4", "a,2,3,0.5", "0.1234567,2,3,0.5"))
    is none
}

test "a printed placement reads back the same" (placement: Placement) {
  expect Placement.read("{placement}") == placement
}

test "a copy stands on its position, and turns clockwise" {
  transform = Placement { x: 20, y: 30, turn: 90, scale: 0.5 }.transform(vec2(50.0, 100.0))
  expect transform.apply(vec2(50.0, 100.0)) == vec2(20.0, 30.0)
  expect transform.apply(vec2(50.0, 0.0)) == vec2(70.0, 30.0)
}

test "joined transforms act as one after the other" {
  outer = Placement { x: 20, y: 30, turn: 90, scale: 0.5 }.transform(vec2(50.0, 100.0))
  inner = Placement { x: 8, y: 4, turn: 180, scale: 0.25 }.transform(vec2(50.0, 100.0))
  point = vec2(10.0, 70.0)
  expect outer.after(inner).apply(point) == outer.apply(inner.apply(point))
}
