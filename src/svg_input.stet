// Finds the outline in an artist's SVG file, and refuses a file that would be misread.
import html
import html/css_syntax

const declaration_ends = ascii_set(";\{}")

pub table Problem | message: LogLine {
  cut_short       | "the SVG file is cut short"
  not_one_path    | "an SVG file has to have just one <path> or <polygon>, so combine yours into one"
  transformed     | "the outline has a transform, so apply that to its points first"
}

pub Problem is Shown {
  fn text(self) -> LogLine { @message }
}

data Element { tag: html.Tag, parent: Size? }
data Document { elements: List<Element>, style_sheets: Text }

// Returns the data of an SVG file's one path.
pub fn only_path(svg: Str) -> Text {
  document = read_document(svg)
  [path] = document.elements.filter(element => element.tag.name is "path" | "polygon")
    else fail Problem.not_one_path

  // Selectors aren't matched, so any rule of a style sheet is taken to apply to the path.
  if document.ancestry(path).any(changes_shape) or css_changes_shape(document.style_sheets) {
    fail Problem.transformed
  }

  path.tag.get("d") else path.tag.get("points") else ""
}

fn read_document(svg: Str) -> Document {
  tokens = html.tokens(svg)
  starts =
    tokens.count(token => token is :start(tag) and tag.name == "svg" and not tag.is_self_closing)
  if tokens.count(token => token is :end("svg")) < starts { fail Problem.cut_short }

  var elements = List<Element>(), style_sheets = ""
  var open: Size? = none
  for token in tokens {
    if token is :start(tag) {
      elements.push(Element { tag, parent: open })
      if not tag.is_self_closing { open = elements.size - 1 }
    } else if open is some(at) {
      if token is :text(text) and elements[at].tag.name == "style" { style_sheets.add(text) }
      if token is :end(_) { open = elements[at].parent }
    }
  }

  Document { elements, style_sheets }
}

// Returns an element's tag, and those of all that it's inside.
fn Document.ancestry(self, element: Element) -> List<html.Tag> {
  var tags: List<html.Tag> = [element.tag], next = element.parent
  while next is some(at) {
    tags.push(@elements[at].tag)
    next = @elements[at].parent
  }

  tags
}

fn changes_shape(tag: html.Tag) -> Bool {
  if tag.get("transform") is some(transform) and not is_plain_move(transform) { return true }
  tag.get("style") is some(style) and css_changes_shape(style)
}

// Takes a style attribute or a whole style sheet.
fn css_changes_shape(css: Str) -> Bool {
  plain = css_syntax.strip_comments(css).lower_ascii()
  plain.split_in(declaration_ends).any(declaration => {
    (name, some(rest)) = declaration.cut(':') else return false
    value = rest.cut('!').0.trim()
    match name.trim().trim_prefix("-webkit-") {
      "transform" => not is_plain_move(value)
      "scale" | "rotate" | "offset" | "offset-path" | "d" => value != "none"
      else => false
    }
  })
}

// A plain move makes no difference, since the outline is fitted to the frame anyway.
fn is_plain_move(transform: Str) -> Bool {
  transform.split(')').all(step => step.trim() is "" | "none" or step.contains("translate"))
}
