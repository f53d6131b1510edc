// Decides whether a browser would stretch a viewport's contents.
import ./css { Declaration }
import ./svg_tree { Tag }

const unit_letters = ascii_set_where(c => c.is_letter() or c == '%')

// A drawing program rounds the page's size, so a viewport may be this far out of proportion.
const max_stretch = 0.01

// Whether this is a viewport that's told to fill a box of other proportions than its own, or of
// proportions that can't be known. The clone is the <use> that names it.
pub fn stretches(tag: Tag, clone: Tag?, style_sheets: [Text]) -> Bool {
  proportions = filling_view(tag) else return false
  match box_of(tag, clone, style_sheets) {
    :fits_view => false
    :unknown => true
    :ratio(ratio) => (ratio * proportions.height / proportions.width - 1.0).abs() > max_stretch
  }
}

data View { width: F64, height: F64 }

// Returns none if the view keeps its proportions, whatever box it's in.
fn filling_view(tag: Tag) -> View? {
  if not (try tag.get("preserveaspectratio")).contains("none") { return none }
  view_box = (try tag.get("viewbox")).replace(",", " ")
  [_, _, width, height] = view_box.words().filter_map(word => word.to_float()) else return none
  View { width, height }
}

// The proportions of a viewport's box. A ratio is its width over its height.
type Proportions = ratio(F64) | fits_view | unknown

fn box_of(tag: Tag, clone: Tag?, style_sheets: [Text]) -> Proportions {
  if tag.place is :drawing { inner_box(tag, clone) } else { outer_box(tag, style_sheets) }
}

// CSS doesn't size an inner viewport, but each side of its <use> replaces its own. With no size of
// its own, it fills the viewport around it.
fn inner_box(tag: Tag, clone: Tag?) -> Proportions {
  (width, height) = own_size(tag) else return :unknown
  use = clone else return compare(width, height)
  used = sides_in_attributes(use)
  compare(used.width.length_or(width), used.height.length_or(height))
}

// The box of an <svg> that the window or HTML lays out.
fn outer_box(tag: Tag, style_sheets: [Text]) -> Proportions {
  styled = sides_in_css(tag, style_sheets)

  // In CSS, an automatic side keeps the proportions that the attributes give.
  if styled.has(:automatic) {
    (width, height) = own_size(tag) else return :fits_view
    return compare(width, height)
  }

  // In HTML, a missing side follows the other one.
  sides = styled.over(sides_in_attributes(tag))
  if sides.has(:missing) and tag.place is not :window { return :fits_view }

  // Any other side that has no length fills the room that there is. Filling a window or a web page
  // gives the drawing no proportions, but a <foreignObject> has some of its own.
  (width, height) = (sides.width.length_or("100%"), sides.height.length_or("100%"))
  if width == "100%" and height == "100%" and tag.place is not :foreign_object { return :fits_view }
  compare(width, height)
}

// A width or a height, as one place gives it.
type Side = missing | automatic | length(Text)

fn Side.length_or(self, other: Str) -> Text {
  if self is :length(length) { length } else { other }
}

data Sides { width: Side, height: Side }

fn Sides.has(self, side: Side) -> Bool { @width == side or @height == side }

// Takes each side that's missing here from a weaker place.
fn Sides.over(self, weaker: Sides) -> Sides {
  Sides {
    width: if @width is :missing { weaker.width } else { @width },
    height: if @height is :missing { weaker.height } else { @height },
  }
}

fn sides_in_attributes(tag: Tag) -> Sides {
  Sides { width: side_in_attribute(tag, "width"), height: side_in_attribute(tag, "height") }
}

fn side_in_attribute(tag: Tag, name: Str) -> Side {
  value = (tag.get(name) else return :missing).trim().lower_ascii()
  if value is "" | "auto" { :automatic } else { :length(value) }
}

fn sides_in_css(tag: Tag, style_sheets: [Text]) -> Sides {
  // A length needs a unit in a sheet, though not in an SVG's style attribute.
  rules = style_sheets.flat_map(sheet => css.declarations_for(sheet, selectors_of(tag)))
  style = rules.filter(given => given.value.to_float() is none) + tag.style()
  Sides { width: side_in_css(style, "width"), height: side_in_css(style, "height") }
}

fn side_in_css(style: [Declaration], name: Str) -> Side {
  value = css.values_in(style, name).first() else return :missing
  if value is "auto" | "initial" | "inherit" | "unset" | "revert" {
    :automatic
  } else {
    :length(value)
  }
}

// Returns the width and height in a tag's attributes, if it has both. A percentage won't do, since
// it only gives a share of some other size.
fn own_size(tag: Tag) -> (Text, Text)? {
  Sides { width: :length(width), height: :length(height) } =
    sides_in_attributes(tag) else return none
  if width.ends_with("%") or height.ends_with("%") { none } else { (width, height) }
}

// The simple selectors that match an <svg>.
fn selectors_of(tag: Tag) -> List<Text> {
  var marks: List<Text> = [""]
  if tag.place is :window { marks.push(":root") }
  if tag.get("id") is some(id) { marks.push("#{id}") }
  for class in (tag.get("class") else "").words() { marks.push(".{class}") }
  marks.flat_map(mark => [copy mark, "svg{mark}", "*{mark}"]).map(text => text.lower_ascii())
}

// Percentages can't be compared, since a width's is of another length than a height's.
fn compare(width: Str, height: Str) -> Proportions {
  (some((across, width_unit)), some((down, height_unit))) =
    (read_length(width), read_length(height)) else return :unknown
  if width_unit == height_unit and width_unit != "%" { return :ratio(across / down) }
  (some(width_scale), some(height_scale)) =
    (pixels_in(width_unit), pixels_in(height_unit)) else return :unknown
  :ratio((across * width_scale) / (down * height_scale))
}

// Returns the number and the unit.
fn read_length(length: Str) -> (F64, Str)? {
  unit = length.trim_prefix(length.trim_chars(unit_letters))
  (try length.strip_suffix(unit)?.to_float(), unit)
}

table pixels_in(unit: Str) -> F64? {
  "" or "px" => 1.0
  "in"       => 96.0
  "cm"       => 96.0 / 2.54
  "mm"       => 96.0 / 25.4
  "q"        => 96.0 / 101.6
  "pt"       => 96.0 / 72.0
  "pc"       => 16.0
  else       => none
}
