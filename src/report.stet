// What the command tells the artist on standard error, once it has written a picture or a plate.
import ./collage { Collage }
import ./drawing { Drawing }
import ./svg { Millimeters, Plate }

// Each placement is written as --fix takes it.
pub fn of_fit(found: Collage, picture: Drawing) -> Text {
  var text = ""
  for at, placed in found.placements {
    text.add("copy {at + 1}: {placed}{if at < found.fixed_count { " (fixed)" } else { "" }}")
    if found.twins.get(at) is some(other) and other < at { text.add(" (twin of {other + 1})") }
    text.add("\n")
  }

  counted = found.coverage
  text.add("score {counted.score()}: {counted.covered} of {found.grid.area()} cells covered, ")
  text.add("less {counted.spill} of spill and {counted.overlap} of overlap\n")
  text + "{picture.shape_count()} shapes drawn"
}

pub fn of_plate(plate: Plate) -> Text { "plate {rounded(plate.width)}x{rounded(plate.height)} mm" }

type Rounded = Decimal(1)

fn rounded(length: Millimeters) -> Rounded {
  Rounded.from_decimal(length, :half_up) else panic("fewer places always fit")
}
