// Finds the outline in an artist's SVG file, and refuses a file that would be misread.
import ./css { Declaration }
import ./fill_rule { FillRule }
import ./showing { Showing }
import ./svg_tree { Node, Tag }
import ./viewport

pub table Problem | message: LogLine {
  cut_short       | "the SVG file is cut short"
  not_one_path    | "an SVG file has to have just one <path> or <polygon>, so combine yours into one"
  hidden          | "the SVG file's only path is hidden, or is a clip, mask, marker, pattern or unused definition"
  cloned          | "the outline is repeated by a <use>, so unlink the clones and combine them into one path"
  transformed     | "the outline has a transform, so apply that to its points first"
}

pub Problem is Shown {
  fn text(self) -> LogLine { @message }
}

// The text is a path's data or a polygon's points.
pub data FilledPath { text: Text, fill_rule: FillRule }

// A file with several problems is refused for the first of them here.
pub fn only_path(svg: Str) -> FilledPath {
  nodes = svg_tree.read(svg) else fail Problem.cut_short
  path_node = find_only_path(nodes) else fail Problem.not_one_path
  showing = Showing.of(nodes, path_node)
  if showing.is_hidden { fail Problem.hidden }
  if showing.is_repeated { fail Problem.cloned }

  style_sheets =
    nodes.filter_map(node => if node.tag.name == "style" { copy node.text } else { none })
  if is_reshaped(showing, style_sheets) { fail Problem.transformed }

  path = nodes[path_node].tag
  FilledPath {
    text: path.get("d") else path.get("points") else "",
    fill_rule: fill_rule_of(showing, style_sheets),
  }
}

fn find_only_path(nodes: [Node]) -> Size? {
  if nodes.count(is_path) == 1 { nodes.find_where(is_path) } else { none }
}

fn is_path(node: Node) -> Bool { node.tag.name is "path" | "polygon" }

fn is_reshaped(showing: Showing, style_sheets: [Text]) -> Bool {
  tags = showing.placing_tags()
  tags.any(tag => changes_shape(tag))
    or css_changes_shape(rules_in(style_sheets))
    or tags.any(tag => viewport.stretches(tag, showing.use_of(tag), style_sheets))
}

fn fill_rule_of(showing: Showing, style_sheets: [Text]) -> FillRule {
  on_tags = showing.inherited_tags().flat_map(tag => tag.values_of("fill-rule"))
  values = on_tags + css.values_in(rules_in(style_sheets), "fill-rule")
  values.filter_map(value => FillRule.from_name(value)).first() else :nonzero
}

// Selectors aren't matched, so any rule of a style sheet is taken to apply to the path.
fn rules_in(style_sheets: [Text]) -> List<Declaration> {
  style_sheets.flat_map(sheet => css.declarations(sheet))
}

fn changes_shape(tag: Tag) -> Bool {
  if tag.get("transform") is some(transform) and not is_plain_move(transform) { return true }
  css_changes_shape(tag.style())
}

fn css_changes_shape(style: [Declaration]) -> Bool {
  style.any(given => match given.name.trim_prefix("-webkit-") {
    "transform" => not is_plain_move(given.value)
    "scale" | "rotate" | "offset" | "offset-path" | "d" => given.value != "none"
    else => false
  })
}

// A plain move makes no difference, since the outline is fitted to the frame anyway.
fn is_plain_move(transform: Str) -> Bool {
  transform.split(')').all(step => step.trim() is "" | "none" or step.contains("translate"))
}
