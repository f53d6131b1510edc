import ./placement { Placement }

expect hex(colors.rgb(0, 15, 255)) == "#000fff"
expect [100.0, 0.25, -0.0001].map(value => number(value, 3)) == ["100", "0.25", "0"]

fn triangle() -> Outline { outline.parse("0,8 2,0 4,8") }

fn stamp(text: Str) -> Stamp {
  placed = Placement.read(text) else panic("it's valid")
  Stamp { transform: placed.transform(triangle().foot()), color: ink }
}

expect path_text(triangle()) == "M25,100 50,0 75,100Z"
expect matrix(stamp("20,30,90,0.5").transform) == "matrix(0,0.5,-0.5,0,70,17.5)"

test "a panel shows the whole frame, and zooms out for a copy that leaves it" {
  panel = Panel { center: vec2(200.0, 200.0), size: 400.0 }
  expect matrix(panel.view_of(triangle(), [stamp("25,100,0,0.5")])) == "matrix(4,0,0,4,0,0)"
  expect matrix(panel.view_of(triangle(), [stamp("175,100,0,0.5")])) == "matrix(2,0,0,2,0,100)"
}

test "each shape is written once, back to front" {
  picture = Drawing {
    silhouette: stamp("0,0,0,0.9"),
    copies: [stamp("0,0,0,0.8")],
    washes: [stamp("0,0,0,0.7")],
    leaves: [stamp("0,0,0,0.6"), stamp("0,0,0,0.5")],
  }

  page = write(triangle(), picture)
  shapes = page.lines()
    .filter_map(line => line.strip_prefix(`<use xlink:href="#outline" transform="matrix(`))
  expect shapes.map(shape => shape.cut(',').0) == ["0.9", "0.8", "0.7", "0.6", "0.5"]
  expect page.count("<use") == 5
}
