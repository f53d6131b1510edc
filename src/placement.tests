expect Placement.read("50, 80.5,-30,0.25") == Placement { x: 50, y: 80.5, turn: -30, scale: 0.25 }
expect "{Placement { x: 50, y: 0, turn: -30.5, scale: 0.25 }}" == "50,0,-30.5,0.25"

test "a placement that doesn't shrink the shape is refused" {
  expect Placement.read("0,0,0,{each("1", "1.5", "0", "-0.5", "0.9999999")}") is none
}

test "a placement is refused sooner than rounded or guessed at" {
  expect Placement.read(each("", "1,2,0.5", "1,2,3,0.5,4", "a,2,3,0.5", "0.1234567,2,3,0.5"))
    is none
}

expect Placement.read("1,2,3,0.5, m")
  == Placement { x: 1, y: 2, turn: 3, scale: 0.5, is_mirrored: true }

expect "{Placement { x: 1, y: 2, turn: 3, scale: 0.5, is_mirrored: true }}" == "1,2,3,0.5,m"

test "only an m may follow the four numbers" {
  expect Placement.read("1,2,3,0.5,{each("", "x", "M", "mm", "m,", "m,m", "4,m")}") is none
  expect Placement.read(each("m", ",m", "1,2,0.5,m", "1,2,3,0.5m")) is none
}

test "a printed placement reads back the same" (placement: Placement) {
  expect Placement.read("{placement}") == placement
}

test "a copy stands on its position, and turns clockwise" {
  transform = Placement { x: 20, y: 30, turn: 90, scale: 0.5 }.transform(vec2(50.0, 100.0))
  expect transform.apply(vec2(50.0, 100.0)) == vec2(20.0, 30.0)
  expect transform.apply(vec2(50.0, 0.0)) == vec2(70.0, 30.0)
}

test "a mirrored copy is flipped about its foot before it's turned" {
  placed = Placement { x: 20, y: 30, turn: 90, scale: 0.5, is_mirrored: true }
  transform = placed.transform(vec2(40.0, 100.0))
  expect transform.apply(vec2(40.0, 100.0)) == vec2(20.0, 30.0)
  expect transform.apply(vec2(60.0, 0.0)) == vec2(70.0, 20.0)
}

test "joined transforms act as one after the other" {
  foot = vec2(50.0, 100.0)
  outer =
    Placement { x: 20, y: 30, turn: 90, scale: 0.5, is_mirrored: each(false, true) }.transform(foot)
  inner = Placement {
    x: 8,
    y: 4,
    turn: each(180, 90),
    scale: 0.25,
    is_mirrored: each(false, true),
  }.transform(foot)

  point = vec2(10.0, 70.0)
  expect outer.after(inner).apply(point) == outer.apply(inner.apply(point))
}
