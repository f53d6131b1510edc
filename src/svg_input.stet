// Finds the outline in an artist's SVG file, and refuses a file that would be misread.
import html
import html/css_syntax

const letters = ascii_set_where(c => c.is_letter())
const declaration_ends = ascii_set(";\{}")

// A drawing program rounds the page's size, so a viewport may be this far out of proportion.
const max_stretch = 0.01

pub table Problem | message: LogLine {
  cut_short       | "the SVG file is cut short"
  not_one_path    | "an SVG file has to have just one <path> or <polygon>, so combine yours into one"
  cloned          | "the outline is repeated by a <use>, so unlink the clones and combine them into one path"
  transformed     | "the outline has a transform, so apply that to its points first"
}

pub Problem is Shown {
  fn text(self) -> LogLine { @message }
}

data Element { tag: html.Tag, parent: Size? }
data Document { elements: List<Element>, style_sheets: Text }

// Returns the data of an SVG file's one path.
pub fn only_path(svg: Str) -> Text {
  document = read_document(svg)
  [path] = document.elements.filter(element => element.tag.name is "path" | "polygon")
    else fail Problem.not_one_path

  // Selectors aren't matched, so any rule of a style sheet is taken to apply to the path.
  if document.tags_that_place(path).any(changes_shape) or css_changes_shape(document.style_sheets) {
    fail Problem.transformed
  }

  path.tag.get("d") else path.tag.get("points") else ""
}

fn read_document(svg: Str) -> Document {
  tokens = html.tokens(svg)
  starts =
    tokens.count(token => token is :start(tag) and tag.name == "svg" and not tag.is_self_closing)
  if tokens.count(token => token is :end("svg")) < starts { fail Problem.cut_short }

  var elements = List<Element>(), style_sheets = ""
  var open: Size? = none
  for token in tokens {
    if token is :start(tag) {
      elements.push(Element { tag, parent: open })
      if not tag.is_self_closing { open = elements.size - 1 }
    } else if open is some(at) {
      if token is :text(text) and elements[at].tag.name == "style" { style_sheets.add(text) }
      if token is :end(_) { open = elements[at].parent }
    }
  }

  Document { elements, style_sheets }
}

// Returns the tags that decide how the path is shown, and fails if it's shown more than once. A
// definition isn't shown where it stands, so it may have one <use>.
fn Document.tags_that_place(self, path: Element) -> List<html.Tag> {
  tags = @ancestry(path)
  match @clones_of(tags) {
    [] => tags
    [clone] if tags.any(tag => tag.name is "defs" | "symbol") => {
      if not @clones_of(@ancestry(clone)).is_empty() { fail Problem.cloned }
      tags + @ancestry(clone)
    }
    else => fail Problem.cloned
  }
}

fn Document.clones_of(self, originals: [html.Tag]) -> List<Element> {
  links = Set.of(originals.filter_map(tag => tag.get("id").map(id => "#{id}")))
  @elements.filter(element => {
    link = element.tag.get("href") else element.tag.get("xlink:href") else return false
    element.tag.name == "use" and links.has(link)
  })
}

// Returns an element's tag, and those of all that it's inside.
fn Document.ancestry(self, element: Element) -> List<html.Tag> {
  var tags: List<html.Tag> = [element.tag], next = element.parent
  while next is some(at) {
    tags.push(@elements[at].tag)
    next = @elements[at].parent
  }

  tags
}

fn changes_shape(tag: html.Tag) -> Bool {
  if tag.get("transform") is some(transform) and not is_plain_move(transform) { return true }
  if tag.get("style") is some(style) and css_changes_shape(style) { return true }
  stretches(tag)
}

// Whether this is a viewport that's told to fill a box of other proportions than its own.
fn stretches(tag: html.Tag) -> Bool {
  fit = tag.get("preserveaspectratio") else return false
  view_box = tag.get("viewbox") else return false
  if not fit.contains("none") { return false }
  [_, _, width, height] =
    view_box.replace(",", " ").words().filter_map(word => word.to_float()) else return false

  // With no size of its own, an inner viewport fills the one around it.
  ratio = aspect_ratio(tag) else return tag.foreign
  (ratio * height / width - 1.0).abs() > max_stretch
}

// Returns none unless the width and the height are lengths in the same unit.
fn aspect_ratio(tag: html.Tag) -> F64? {
  (width, height) = (try tag.get("width"), try tag.get("height"))
  unit = width.trim_prefix(width.trim_chars(letters))
  across = try width.strip_suffix(unit)?.to_float()
  down = try height.strip_suffix(unit)?.to_float()
  across / down
}

// Takes a style attribute or a whole style sheet.
fn css_changes_shape(css: Str) -> Bool {
  plain = css_syntax.strip_comments(css).lower_ascii()
  plain.split_in(declaration_ends).any(declaration => {
    (name, some(rest)) = declaration.cut(':') else return false
    value = rest.cut('!').0.trim()
    match name.trim().trim_prefix("-webkit-") {
      "transform" => not is_plain_move(value)
      "scale" | "rotate" | "offset" | "offset-path" | "d" => value != "none"
      else => false
    }
  })
}

// A plain move makes no difference, since the outline is fitted to the frame anyway.
fn is_plain_move(transform: Str) -> Bool {
  transform.split(')').all(step => step.trim() is "" | "none" or step.contains("translate"))
}
