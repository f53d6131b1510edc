// Finds the outline in an artist's SVG file, and refuses a file that would be misread.
import ./css { Declaration }
import ./fill_rule { FillRule }
import ./svg_tree { Tag }
import ./viewport

pub table Problem | message: LogLine {
  cut_short       | "the SVG file is cut short"
  not_one_path    | "an SVG file has to have just one <path> or <polygon>, so combine yours into one"
  hidden          | "the SVG file's only path is hidden, or is a clip, mask, marker, pattern or unused definition"
  cloned          | "the outline is repeated by a <use>, so unlink the clones and combine them into one path"
  transformed     | "the outline has a transform, so apply that to its points first"
}

pub Problem is Shown {
  fn text(self) -> LogLine { @message }
}

// An element is hidden by its own tag, or by that of any element around it.
data Element { tag: Tag, parent: Size?, is_hidden: Bool }

data Document { elements: List<Element>, style_sheets: List<Text> }

// The text is a path's data or a polygon's points.
pub data FilledPath { text: Text, fill_rule: FillRule }

pub fn only_path(svg: Str) -> FilledPath {
  document = read_document(svg)
  [path] = document.elements.filter(element => element.tag.name is "path" | "polygon")
    else fail Problem.not_one_path
  if not document.shows(path) { fail Problem.hidden }

  if document.reshapes(path) { fail Problem.transformed }

  FilledPath {
    text: path.tag.get("d") else path.tag.get("points") else "",
    fill_rule: document.fill_rule_of(path),
  }
}

fn read_document(svg: Str) -> Document {
  nodes = svg_tree.read(svg) else fail Problem.cut_short
  var elements = List<Element>(), style_sheets = List<Text>()
  for node in take nodes {
    svg_tree.Node { tag, parent, text } = take node
    if tag.name == "style" { style_sheets.push(text) }
    is_hidden = (parent is some(at) and elements[at].is_hidden) or hides(tag)
    elements.push(Element { tag, parent, is_hidden })
  }

  Document { elements, style_sheets }
}

fn hides(tag: Tag) -> Bool {
  tag.name is "clippath" | "mask" | "marker" | "pattern"
    or values_on(tag, "display").first() is some("none")
}

// A definition is only shown by a <use>, which can draw a <symbol> but not a <defs>.
fn Document.shows(self, path: Element) -> Bool {
  if path.is_hidden { return false }
  tags = @ancestry(path)
  holder = tags.find_where(holds_definitions) else return true
  definition = tags[..=holder].filter(tag => tag.name != "defs")
  @clones_of(definition).any(clone => not clone.is_hidden)
}

fn Document.reshapes(self, path: Element) -> Bool {
  tags = @tags_that_place(path)
  clone = @clones_of(tags).first()?.tag
  tags.any(changes_shape) or css_changes_shape(@sheet_rules()) or tags.any(tag => {
    is_cloned = clone is some(use) and used_id(use) == tag.get("id")
    viewport.stretches(tag, if is_cloned { clone } else { none }, @style_sheets)
  })
}

// Selectors aren't matched, so any rule of a style sheet is taken to apply to the path.
fn Document.sheet_rules(self) -> List<Declaration> {
  @style_sheets.flat_map(sheet => css.declarations(sheet))
}

// Returns the tags that decide how the path is shown, and fails if it's shown more than once. A
// definition isn't shown where it stands, so it may have one <use>.
fn Document.tags_that_place(self, path: Element) -> List<Tag> {
  tags = @ancestry(path)
  match @clones_of(tags) {
    [] => tags
    [clone] if tags.any(holds_definitions) => {
      if not @clones_of(@ancestry(clone)).is_empty() { fail Problem.cloned }
      tags + @ancestry(clone)
    }
    else => fail Problem.cloned
  }
}

fn holds_definitions(tag: Tag) -> Bool { tag.name is "defs" | "symbol" }

fn Document.fill_rule_of(self, path: Element) -> FillRule {
  on_tags = @inheritance(path).flat_map(tag => values_on(tag, "fill-rule"))
  values = on_tags + css.values_in(@sheet_rules(), "fill-rule")
  values.filter_map(value => FillRule.from_name(value)).first() else :nonzero
}

// Returns the path's tag and those that it inherits from, nearest first. Above the element that a
// <use> names, those are the <use>'s, and not the ones where that element stands.
fn Document.inheritance(self, path: Element) -> List<Tag> {
  tags = @ancestry(path)
  [clone] = @clones_of(tags) else return tags
  named = tags.find_where(tag => tag.get("id") == used_id(clone.tag)) else panic("it's their clone")
  tags[..=named] + @ancestry(clone)
}

fn Document.clones_of(self, originals: [Tag]) -> List<Element> {
  ids = Set.of(originals.filter_map(tag => tag.get("id")))
  @elements.filter(element => used_id(element.tag) is some(id) and ids.has(id))
}

// Returns the id of the element that a <use> shows. A file may give XLink any prefix.
fn used_id(tag: Tag) -> Str? {
  if tag.name != "use" { return none }
  if tag.get("href") is some(link) { return link.trim().strip_prefix("#") }
  at = try tag.attributes.find_where(((name, _)) => name.ends_with(":href"))
  tag.attributes[at].1.trim().strip_prefix("#")
}

// Returns an element's tag, and those of all that it's inside.
fn Document.ancestry(self, element: Element) -> List<Tag> {
  var tags: List<Tag> = [element.tag], next = element.parent
  while next is some(at) {
    tags.push(@elements[at].tag)
    next = @elements[at].parent
  }

  tags
}

fn changes_shape(tag: Tag) -> Bool {
  if tag.get("transform") is some(transform) and not is_plain_move(transform) { return true }
  css_changes_shape(style_of(tag))
}

fn css_changes_shape(style: [Declaration]) -> Bool {
  style.any(given => match given.name.trim_prefix("-webkit-") {
    "transform" => not is_plain_move(given.value)
    "scale" | "rotate" | "offset" | "offset-path" | "d" => given.value != "none"
    else => false
  })
}

// Returns the values that a tag gives a property, strongest first. Its style beats its attribute.
fn values_on(tag: Tag, property: Str) -> List<Text> {
  var values = css.values_in(style_of(tag), property)
  if tag.get(property) is some(value) { values.push(css.plain(value).trim()) }
  values
}

fn style_of(tag: Tag) -> List<Declaration> { css.declarations(tag.get("style") else "") }

// A plain move makes no difference, since the outline is fitted to the frame anyway.
fn is_plain_move(transform: Str) -> Bool {
  transform.split(')').all(step => step.trim() is "" | "none" or step.contains("translate"))
}
