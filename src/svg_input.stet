// Finds the outline in an artist's SVG file, and refuses a file that would be misread.
import html

pub table Problem | message: LogLine {
  not_one_path    | "an SVG file has to have just one <path> or <polygon>, so combine yours into one"
  transformed     | "the outline has a transform, so apply that to its points first"
}

pub Problem is Shown {
  fn text(self) -> LogLine { @message }
}

// Returns the data of an SVG file's one path.
pub fn only_path(svg: Str) -> Text {
  var paths = List<Text>(), open_tags = List<html.Tag>()
  for token in html.tokens(svg) {
    if token is :end(_) { _ = open_tags.pop() }
    :start(tag) = token else continue
    if tag.name is "path" | "polygon" {
      if changes_shape(tag) or open_tags.any(changes_shape) { fail Problem.transformed }
      paths.push(tag.get("d") else tag.get("points") else "")
    }

    if not tag.is_self_closing { open_tags.push(tag) }
  }

  [path] = paths else fail Problem.not_one_path
  path
}

fn changes_shape(tag: html.Tag) -> Bool {
  if tag.get("transform") is some(transform) and not is_plain_move(transform) { return true }
  style = tag.get("style") else return false
  style.split(';').any(declaration => {
    declaration.cut(':') is (name, some(value))
      and name.trim() == "transform"
      and not is_plain_move(value)
  })
}

// A plain move makes no difference, since the outline is fitted to the frame anyway.
fn is_plain_move(transform: Str) -> Bool {
  transform.split(')').all(step => step.trim() is "" | "none" or step.contains("translate"))
}
