// Decides whether a browser would stretch a viewport's contents.
import ./css { Declaration }
import ./svg_tree { Tag }

const unit_letters = ascii_set_where(c => c.is_letter() or c == '%')

// A drawing program rounds the page's size, so a viewport may be this far out of proportion.
const max_stretch = 0.01

// Whether this is a viewport that's told to fill a box of other proportions than its own, or of
// proportions that can't be known. The clone is the <use> that names it.
pub fn stretches(tag: Tag, clone: Tag?, style_sheets: [Text]) -> Bool {
  proportions = filling_view(tag) else return false
  match box_of(tag, clone, style_sheets) {
    :fits_view => false
    :unknown => true
    :ratio(ratio) => (ratio * proportions.height / proportions.width - 1.0).abs() > max_stretch
  }
}

data View { width: F64, height: F64 }

// Returns none if the view keeps its proportions, whatever box it's in.
fn filling_view(tag: Tag) -> View? {
  if not (try tag.get("preserveaspectratio")).contains("none") { return none }
  view_box = (try tag.get("viewbox")).replace(",", " ")
  [_, _, width, height] = view_box.words().filter_map(word => word.to_float()) else return none
  View { width, height }
}

// The proportions of a viewport's box. A ratio is its width over its height.
type Proportions = ratio(F64) | fits_view | unknown

fn box_of(tag: Tag, clone: Tag?, style_sheets: [Text]) -> Proportions {
  if tag.place is :drawing { return inner_box(tag, clone) }

  // A length needs a unit in a sheet, though not in an SVG's style attribute.
  rules = style_sheets.flat_map(sheet => css.declarations_for(sheet, selectors_of(tag)))
  style = rules.filter(given => given.value.to_float() is none) + tag.style()
  (styled_width, styled_height) = (styled_side(style, "width"), styled_side(style, "height"))

  // An automatic side keeps the proportions that the attributes give.
  if is_automatic(styled_width) or is_automatic(styled_height) {
    (some(width), some(height)) =
      (own_side(tag, "width"), own_side(tag, "height")) else return :fits_view
    return compare(width, height)
  }

  // A missing side fills the window. In HTML, it follows the other side.
  width = styled_width else outer_side(tag, "width")
  height = styled_height else outer_side(tag, "height")
  if tag.place is not :window and (width is none or height is none) { return :fits_view }
  sides = (width else "100%", height else "100%")
  if sides == ("100%", "100%") and tag.place is not :foreign_object { return :fits_view }
  compare(sides.0, sides.1)
}

// CSS doesn't size an inner viewport. With no size of its own, it fills the one around it.
fn inner_box(tag: Tag, clone: Tag?) -> Proportions {
  (some(width), some(height)) =
    (own_side(tag, "width"), own_side(tag, "height")) else return :unknown
  use = clone else return compare(width, height)
  compare(side(use, "width") else width, side(use, "height") else height)
}

fn side(tag: Tag, name: Str) -> Text? {
  length = (try tag.get(name)).trim().lower_ascii()
  if length is "" | "auto" { none } else { length }
}

// As an attribute, unlike in CSS, `auto` fills the room that there is.
fn outer_side(tag: Tag, name: Str) -> Text? {
  if tag.get(name) is none { none } else { side(tag, name) else "100%" }
}

// A percentage only gives a share of some other size.
fn own_side(tag: Tag, name: Str) -> Text? {
  length = try side(tag, name)
  if length.ends_with("%") { none } else { length }
}

fn styled_side(style: [Declaration], name: Str) -> Text? { css.values_in(style, name).first() }

fn is_automatic(length: Text?) -> Bool {
  length is some("auto" | "initial" | "inherit" | "unset" | "revert")
}

// The simple selectors that match an <svg>.
fn selectors_of(tag: Tag) -> List<Text> {
  var marks: List<Text> = [""]
  if tag.place is :window { marks.push(":root") }
  if tag.get("id") is some(id) { marks.push("#{id}") }
  for class in (tag.get("class") else "").words() { marks.push(".{class}") }
  marks.flat_map(mark => [copy mark, "svg{mark}", "*{mark}"]).map(text => text.lower_ascii())
}

// Percentages can't be compared, since a width's is of another length than a height's.
fn compare(width: Str, height: Str) -> Proportions {
  (some((across, width_unit)), some((down, height_unit))) =
    (read_length(width), read_length(height)) else return :unknown
  if width_unit == height_unit and width_unit != "%" { return :ratio(across / down) }
  (some(width_scale), some(height_scale)) =
    (pixels_in(width_unit), pixels_in(height_unit)) else return :unknown
  :ratio((across * width_scale) / (down * height_scale))
}

// Returns the number and the unit.
fn read_length(length: Str) -> (F64, Str)? {
  unit = length.trim_prefix(length.trim_chars(unit_letters))
  (try length.strip_suffix(unit)?.to_float(), unit)
}

table pixels_in(unit: Str) -> F64? {
  "" or "px" => 1.0
  "in"       => 96.0
  "cm"       => 96.0 / 2.54
  "mm"       => 96.0 / 25.4
  "q"        => 96.0 / 101.6
  "pt"       => 96.0 / 72.0
  "pc"       => 16.0
  else       => none
}
