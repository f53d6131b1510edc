// Splits an SVG file into its elements. A well-formed file is read as XML. But nothing has to be
// well formed, since the SVG may be part of a web page, or have been copied from one.
import html
import html/scan

const separators = ascii_set(" \t\n\r\u{c}/")
const name_ends = ascii_set(" \t\n\r\u{c}/>")

// Names are in lower case. A tag is in a drawing if SVG lays it out, and not HTML or the window.
pub data Tag { name: Text, attributes: List<(Text, Text)>, is_in_drawing: Bool }

pub fn Tag.get(self, name: Str) -> Str? {
  at = try @attributes.find_where(((other, _)) => other == name)
  @attributes[at].1
}

// The text is what's directly inside the element.
pub data Node { tag: Tag, parent: Size?, text: Text = "" }

// Returns the elements in the file's order, or none if it ends inside an <svg>.
pub fn read(source: Str) -> List<Node>? {
  var reader = Reader { rest: source }
  while not reader.rest.is_empty() { reader.read_next() }
  if reader.open_svgs > 0 { none } else { take reader.nodes }
}

type Reader { rest: Str, nodes: List<Node> = [], open: Size? = none, open_svgs: Int = 0 }

fn Reader.read_next(edit self) {
  if @open_svgs > 0 and @rest.strip_prefix("<![CDATA[") is some(section) {
    (text, after) = section.cut_text("]]>")
    @add_text(text)
    @rest = after else ""
    return
  }

  match scan.markup_at(@rest, 0) {
    :start_tag => if @read_tag("<") is some(written) { @start(written) }
    :end_tag => if @read_tag("</") is some(written) { @end(written.name) }
    :empty_end_tag => _ = @advance("</>".size)
    :comment => _ = @advance(scan.comment(@rest, 0).end)
    :text => @add_text(html.unescape(@advance(1 + @rest.bytes[1..].find_or_end('<'))))
  }
}

// Returns the text that it has passed.
fn Reader.advance(edit self, size: Size) -> Text {
  passed = copy @rest[..size]
  @rest = @rest[size..]
  passed
}

fn Reader.add_text(edit self, text: Str) {
  if @open is some(at) { @nodes[at].text.add(text) }
}

data WrittenTag { name: Text, attributes: List<(Text, Text)>, is_self_closing: Bool }

// Returns none if the file ends inside the tag.
fn Reader.read_tag(edit self, opening: Str) -> WrittenTag? {
  source = replace(edit @rest, "").trim_prefix(opening)
  var at = try source.find_in(name_ends), attributes = List<(Text, Text)>()
  name = source[..at].lower_ascii()
  loop {
    start = source.skip(at, separators)
    if (try source.get(start)) == '>' {
      @rest = source[start + 1..]
      return WrittenTag { name, attributes, is_self_closing: source[at..start].ends_with("/") }
    }

    (found, end) = scan.attribute(source, start)
    value = html.unescape_attribute(source[found.value_start..found.value_end])
    attributes.push((source[found.name_start..found.name_end].lower_ascii(), value))
    at = end
  }
}

fn Reader.start(edit self, take written: WrittenTag) {
  WrittenTag { name, attributes, is_self_closing } = take written
  is_in_drawing = @open is some(at) and holds_drawing(@nodes[at].tag)
  @nodes.push(Node { tag: Tag { name, attributes, is_in_drawing }, parent: @open })
  if is_self_closing { return }

  @open = @nodes.size - 1
  if name == "svg" { @open_svgs += 1 }
  if not is_in_drawing and holds_only_text(name) {
    size = if @open_svgs > 0 {
      xml_content_size(@rest, name)
    } else {
      scan.raw_text_end(@rest, 0, name)
    }

    @add_text(@advance(size))
  }
}

fn Reader.end(edit self, name: Str) {
  if name == "svg" { @open_svgs -= 1 }
  if @open is some(at) { @open = @nodes[at].parent }
}

fn holds_drawing(tag: Tag) -> Bool {
  tag.name == "svg" or (tag.is_in_drawing and tag.name is not "foreignobject" | "desc" | "title")
}

// In HTML, what looks like a tag inside one of these isn't one.
fn holds_only_text(name: Str) -> Bool {
  name is "script" | "style" | "title" | "textarea" | "xmp" | "iframe" | "noembed" | "noframes"
}

// Returns where an element's own end tag is, past any in a comment, CDATA or a nested element.
fn xml_content_size(content: Str, name: Str) -> Size {
  var rest = content, depth = 0
  while rest.cut('<').1 is some(markup) {
    at = content.size - markup.size - 1
    rest = markup
    if markup.strip_prefix("!--") is some(comment) {
      rest = comment.cut_text("-->").1 else ""
    } else if markup.strip_prefix("![CDATA[") is some(section) {
      rest = section.cut_text("]]>").1 else ""
    } else if markup.starts_with("/") and starts_with_name(markup[1..], name) {
      if depth == 0 { return at }
      depth -= 1
    } else if starts_with_name(markup, name) and not scan.is_self_closing(markup) {
      depth += 1
    }
  }

  content.size
}

fn starts_with_name(tag: Str, name: Str) -> Bool {
  tag.get(name.size) is some(next)
    and name_ends.has(next)
    and tag[..name.size].equals_no_case_ascii(name)
}
