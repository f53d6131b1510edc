// Splits an SVG file into its elements. A well-formed file is read as XML. But nothing has to be
// well formed, since the SVG may be part of a web page, or have been copied from one.
import html
import html/scan
import ./css { Declaration }
import ./namespaces { Namespaces }

const svg_namespace = "http://www.w3.org/2000/svg"
const html_namespace = "http://www.w3.org/1999/xhtml"

const separators = ascii_set(" \t\n\r\u{c}/")
const name_ends = ascii_set(" \t\n\r\u{c}/>")

// What lays an element out. The root has the window, and SVG's own elements are in a drawing. HTML
// lays out the rest, either in a web page or inside an SVG.
pub type Place = window | drawing | web_page | foreign_object

// Names are in lower case. A tag's own has no prefix, and is empty if it means nothing to an SVG.
pub data Tag { name: Text, attributes: List<(Text, Text)>, place: Place }

pub fn Tag.get(self, name: Str) -> Str? {
  at = try @attributes.find_where(((other, _)) => other == name)
  @attributes[at].1
}

pub fn Tag.style(self) -> List<Declaration> { css.declarations(@get("style") else "") }

// Returns the values that the tag gives a property, strongest first. Its style beats its attribute.
pub fn Tag.values_of(self, property: Str) -> List<Text> {
  var values = css.values_in(@style(), property)
  if @get(property) is some(value) { values.push(css.plain(value).trim()) }
  values
}

// The text is what's directly inside the element.
pub data Node { tag: Tag, parent: Size?, text: Text = "" }

// Returns the elements in the file's order, or none if it ends inside an <svg>.
pub fn read(source: Str) -> List<Node>? {
  text = scan.normalize_text(source)
  var reader = Reader { rest: text }
  while not reader.rest.is_empty() { reader.read_next() }
  if reader.open_svgs > 0 { none } else { take reader.nodes }
}

// What an open element sets for its contents.
data Scope { written_name: Text, prefixes: List<Text>, place: Place }

type Reader {
  rest: Str,
  nodes: List<Node> = [],
  parent: Size? = none,
  open_svgs: Int = 0,
  scopes: List<Scope> = [],
  scope_counts: Map<Text, Int> = Map(),  // by name, so that a stray end tag needs no search
  namespaces: Namespaces = Namespaces.new(),
  root_namespace: Text = "",  // that of the outermost <svg>, if it has no prefix
}

fn Reader.read_next(edit self) {
  if @open_svgs > 0 and @rest.strip_prefix("<![CDATA[") is some(section) {
    (text, after) = section.cut_text("]]>")
    @add_text(text)
    @rest = after else ""
  } else if opens_tag(@rest, "<") {
    if @read_tag("<") is some(written) { @start(written) }
  } else if opens_tag(@rest, "</") {
    if @read_tag("</") is some(written) { @end(written.name) }
  } else if scan.markup_at(@rest, 0) is :comment {
    comment = @advance(scan.comment(@rest, 0).end)
    if not comment.starts_with("<!--") { @namespaces.read_entity(comment) }
  } else {
    @add_text(html.unescape(@advance(1 + @rest.bytes[1..].find_or_end('<'))))
  }
}

// Unlike HTML's names, XML's may begin with an underscore or a letter of any alphabet.
fn opens_tag(text: Str, opening: Str) -> Bool {
  text.strip_prefix(opening)?.get(0) is some(first)
    and (first.is_letter() or first == '_' or first >= 0x80)
}

// Returns the text that it has passed.
fn Reader.advance(edit self, size: Size) -> Text {
  passed = copy @rest[..size]
  @rest = @rest[size..]
  passed
}

fn Reader.add_text(edit self, text: Str) {
  if @parent is some(at) { @nodes[at].text.add(text) }
}

// Its names keep their case, since that tells prefixes apart.
data WrittenTag { name: Text, attributes: List<(Text, Text)>, is_self_closing: Bool }

// Returns none if the file ends inside the tag.
fn Reader.read_tag(edit self, opening: Str) -> WrittenTag? {
  source = replace(edit @rest, "").trim_prefix(opening)
  var at = try source.find_in(name_ends), attributes = List<(Text, Text)>()
  name = source[..at]
  loop {
    start = source.skip(at, separators)
    if (try source.get(start)) == '>' {
      @rest = source[start + 1..]
      return WrittenTag { name, attributes, is_self_closing: source[at..start].ends_with("/") }
    }

    (found, end) = scan.attribute(source, start)
    value = html.unescape_attribute(source[found.value_start..found.value_end])
    attributes.push((source[found.name_start..found.name_end], value))
    at = end
  }
}

fn Reader.start(edit self, take written: WrittenTag) {
  prefixes = @namespaces.bind(written.attributes)
  written_name = written.name.lower_ascii()
  if @open_svgs <= 0 and written_name == "svg" { @root_namespace = copy @namespaces.of("") }

  var tag = Tag {
    name: @meaning_of(written.name),
    attributes: take written.attributes,
    place: @scopes.last()?.place else :window,
  }

  for edit attribute in tag.attributes { attribute.0 = attribute.0.lower_ascii() }
  @nodes.push(Node { tag, parent: @parent })
  if written.is_self_closing { return @namespaces.unbind(prefixes) }

  @parent = @nodes.size - 1
  if local_name(written_name) == "svg" { @open_svgs += 1 }
  @scopes.push(Scope { written_name, prefixes, place: place_inside(tag) })
  @scope_counts.increment(written_name)
  if tag.place is not :drawing and holds_only_text(tag.name) { @read_only_text(written_name) }
}

// In a file that isn't well formed, an end tag may match an outer element or none. It always goes
// up one parent, but it ends the scopes that it matches, or a <br> would keep HTML's in force.
fn Reader.end(edit self, name: Str) {
  if local_name(name) == "svg" { @open_svgs -= 1 }
  if @parent is some(at) { @parent = @nodes[at].parent }

  written_name = name.lower_ascii()
  if (@scope_counts.get(written_name) else 0) == 0 { return }
  while @scopes.pop() is some(scope) {
    @namespaces.unbind(scope.prefixes)
    @scope_counts.get_or_insert(scope.written_name, 0) -= 1
    if scope.written_name == written_name { return }
  }
}

fn local_name(name: Str) -> Text { (name.cut(':').1 else name).lower_ascii() }

// A web page needs no xmlns and ignores a wrong one, so a tag with no prefix is also SVG's if it
// has no namespace, or the root's. HTML's <style> applies to an SVG too.
fn Reader.meaning_of(self, written_name: Str) -> Text {
  prefix = if written_name.cut(':') is (before, some(_)) { before } else { "" }
  (namespace, name) = (@namespaces.of(prefix), local_name(written_name))
  is_svg = namespace == svg_namespace
    or (prefix == "" and (namespace == "" or namespace == @root_namespace))
  if is_svg or (namespace == html_namespace and holds_only_text(name)) { name } else { "" }
}

fn Reader.read_only_text(edit self, name: Str) {
  size = if @open_svgs > 0 {
    xml_content_size(@rest, name)
  } else {
    scan.raw_text_end(@rest, 0, name)
  }

  @add_text(@advance(size))
}

fn place_inside(tag: Tag) -> Place {
  if tag.name == "svg" { return :drawing }
  match tag.place {
    :window | :web_page => :web_page
    :drawing if tag.name is not "foreignobject" | "desc" | "title" => :drawing
    :drawing | :foreign_object => :foreign_object
  }
}

// In HTML, what looks like a tag inside one of these isn't one.
fn holds_only_text(name: Str) -> Bool {
  name is "script" | "style" | "title" | "textarea" | "xmp" | "iframe" | "noembed" | "noframes"
}

// Returns where an element's own end tag is, past any in a comment, CDATA or a nested element.
fn xml_content_size(content: Str, name: Str) -> Size {
  var rest = content, depth = 0
  while rest.cut('<').1 is some(markup) {
    at = content.size - markup.size - 1
    rest = markup
    if markup.strip_prefix("!--") is some(comment) {
      rest = comment.cut_text("-->").1 else ""
    } else if markup.strip_prefix("![CDATA[") is some(section) {
      rest = section.cut_text("]]>").1 else ""
    } else if markup.starts_with("/") and starts_with_name(markup[1..], name) {
      if depth == 0 { return at }
      depth -= 1
    } else if starts_with_name(markup, name) and not scan.is_self_closing(markup) {
      depth += 1
    }
  }

  content.size
}

fn starts_with_name(tag: Str, name: Str) -> Bool {
  tag.get(name.size) is some(next)
    and name_ends.has(next)
    and tag[..name.size].equals_no_case_ascii(name)
}
