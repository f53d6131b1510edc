// Splits an SVG file, or a web page with one in it, into tags and text.
import html
import html/scan

const separators = ascii_set(" \t\n\r\u{c}/")
const name_ends = ascii_set(" \t\n\r\u{c}/>")

// Its names keep their case, since that tells prefixes apart.
pub data WrittenTag { name: Text, attributes: List<(Text, Text)>, is_self_closing: Bool }

pub type Token =
  | start(WrittenTag)
  | end(name: Text)
  | text(Text)
  | declaration(Text)  // such as a doctype, or one of its entities
  | comment

pub type Tokens { rest: Str }

pub fn Tokens.new(source: Str) -> Tokens { Tokens { rest: source } }

// Returns none at the end of the file, even if that's inside a tag. Only an <svg> has CDATA.
pub fn Tokens.read(edit self, is_in_svg: Bool) -> Token? {
  if @rest.is_empty() { return none }
  if is_in_svg and Section.cdata.cut(@rest) is some((text, after)) {
    @rest = after
    return :text(text)
  }

  if opens_tag(@rest, "<") { return :start(try @read_tag("<")) }
  if opens_tag(@rest, "</") { return :end((try @read_tag("</")).name) }

  // This is HTML's idea of a comment, which takes in declarations. Unlike a Section, it also ends
  // at --!>, and <!--> is a whole one.
  if scan.markup_at(@rest, 0) is :comment {
    markup = @advance(scan.comment(@rest, 0).end)
    return if markup.starts_with(Section.comment.opening) { :comment } else { :declaration(markup) }
  }

  :text(html.unescape(@advance(1 + @rest.bytes[1..].find_or_end('<'))))
}

// Returns the content of an element that holds only text, just as it's written.
pub fn Tokens.read_only_text(edit self, name: Str, is_in_svg: Bool) -> Text {
  @advance(
    if is_in_svg { xml_content_size(@rest, name) } else { scan.raw_text_end(@rest, 0, name) }
  )
}

// Returns the text that it has passed.
fn Tokens.advance(edit self, size: Size) -> Str {
  passed = @rest[..size]
  @rest = @rest[size..]
  passed
}

// Unlike HTML's names, XML's may begin with an underscore or a letter of any alphabet.
fn opens_tag(text: Str, opening: Str) -> Bool {
  text.strip_prefix(opening)?.get(0) is some(first)
    and (first.is_letter() or first == '_' or first >= 0x80)
}

// Returns none if the file ends inside the tag.
fn Tokens.read_tag(edit self, opening: Str) -> WrittenTag? {
  source = replace(edit @rest, "").trim_prefix(opening)
  var at = try source.find_in(name_ends), attributes = List<(Text, Text)>()
  name = source[..at]
  loop {
    start = source.skip(at, separators)
    if (try source.get(start)) == '>' {
      @rest = source[start + 1..]
      return WrittenTag { name, attributes, is_self_closing: source[at..start].ends_with("/") }
    }

    (found, end) = scan.attribute(source, start)
    value = html.unescape_attribute(source[found.value_start..found.value_end])
    attributes.push((source[found.name_start..found.name_end], value))
    at = end
  }
}

// The parts of an XML file in which what looks like a tag isn't one.
table Section | opening: Str | closing: Str {
  comment     | "<!--"       | "-->"
  cdata       | "<![CDATA["  | "]]>"
}

// If the text begins with this section, returns its content and what follows it. One that's never
// closed runs to the end.
inline fn Section.cut(self, text: Str) -> (Str, Str)? {
  from text

  (content, after) = (try text.strip_prefix(@opening)).cut_text(@closing)
  (content, after else "")
}

// Returns where an element's own end tag is, past any in a section or a nested element.
fn xml_content_size(content: Str, name: Str) -> Size {
  var rest = content, depth = 0
  while rest.find('<') is some(at) {
    markup = rest[at..]
    if (Section.comment.cut(markup) else Section.cdata.cut(markup)) is some((_, after)) {
      rest = after
      continue
    }

    rest = markup[1..]
    if rest.starts_with("/") and starts_with_name(rest[1..], name) {
      if depth == 0 { return content.size - markup.size }
      depth -= 1
    } else if starts_with_name(rest, name) and not scan.is_self_closing(rest) {
      depth += 1
    }
  }

  content.size
}

fn starts_with_name(tag: Str, name: Str) -> Bool {
  tag.get(name.size) is some(next)
    and name_ends.has(next)
    and tag[..name.size].equals_no_case_ascii(name)
}
