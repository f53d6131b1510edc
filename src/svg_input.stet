// Finds the outline in an artist's SVG file, and refuses a file that would be misread.
import html
import html/css_syntax

const declaration_ends = ascii_set(";\{}")

pub table Problem | message: LogLine {
  not_one_path    | "an SVG file has to have just one <path> or <polygon>, so combine yours into one"
  transformed     | "the outline has a transform, so apply that to its points first"
}

pub Problem is Shown {
  fn text(self) -> LogLine { @message }
}

// Returns the data of an SVG file's one path.
pub fn only_path(svg: Str) -> Text {
  var paths = List<Text>(), open_tags = List<html.Tag>(), sheets = ""
  for token in html.tokens(svg) {
    if token is :end(_) { _ = open_tags.pop() }
    if token is :text(text) and open_tags.last()?.name == "style" { sheets.add(text) }
    :start(tag) = token else continue
    if tag.name is "path" | "polygon" {
      if changes_shape(tag) or open_tags.any(changes_shape) { fail Problem.transformed }
      paths.push(tag.get("d") else tag.get("points") else "")
    }

    if not tag.is_self_closing { open_tags.push(tag) }
  }

  [path] = paths else fail Problem.not_one_path

  // Selectors aren't matched, so any rule is taken to apply to the path.
  if css_changes_shape(sheets) { fail Problem.transformed }
  path
}

fn changes_shape(tag: html.Tag) -> Bool {
  if tag.get("transform") is some(transform) and not is_plain_move(transform) { return true }
  tag.get("style") is some(style) and css_changes_shape(style)
}

// Takes a style attribute or a whole style sheet.
fn css_changes_shape(css: Str) -> Bool {
  plain = css_syntax.strip_comments(css).lower_ascii()
  plain.split_in(declaration_ends).any(declaration => {
    (name, some(rest)) = declaration.cut(':') else return false
    value = rest.cut('!').0.trim()
    match name.trim().trim_prefix("-webkit-") {
      "transform" => not is_plain_move(value)
      "scale" | "rotate" | "offset" | "offset-path" | "d" => value != "none"
      else => false
    }
  })
}

// A plain move makes no difference, since the outline is fitted to the frame anyway.
fn is_plain_move(transform: Str) -> Bool {
  transform.split(')').all(step => step.trim() is "" | "none" or step.contains("translate"))
}
