// Splits an SVG file into its elements. A well-formed file is read as XML. But nothing has to be
// well formed, since the SVG may be part of a web page, or have been copied from one.
import html/scan
import ./css { Declaration }
import ./namespaces { Namespaces }
import ./svg_tokens { Tokens, WrittenTag }

const svg_namespace = "http://www.w3.org/2000/svg"
const html_namespace = "http://www.w3.org/1999/xhtml"

// What lays an element out. The root has the window, and SVG's own elements are in a drawing. HTML
// lays out the rest, either in a web page or inside an SVG.
pub type Place = window | drawing | web_page | foreign_object

// Names are in lower case. A tag's own has no prefix, and is empty if it means nothing to an SVG.
pub data Tag { name: Text, attributes: List<(Text, Text)>, place: Place }

pub fn Tag.get(self, name: Str) -> Str? {
  at = try @attributes.find_where(((other, _)) => other == name)
  @attributes[at].1
}

pub fn Tag.style(self) -> List<Declaration> { css.declarations(@get("style") else "") }

// Returns the values that the tag gives a property, strongest first. Its style beats its attribute.
pub fn Tag.values_of(self, property: Str) -> List<Text> {
  var values = css.values_in(@style(), property)
  if @get(property) is some(value) { values.push(css.plain(value).trim()) }
  values
}

// The text is what's directly inside the element.
pub data Node { tag: Tag, parent: Size?, text: Text = "" }

// Returns the elements in the file's order, or none if it ends inside an <svg>.
pub fn read(source: Str) -> List<Node>? {
  text = scan.normalize_text(source)
  var reader = Reader { tokens: Tokens(text) }
  while reader.tokens.read(reader.is_in_svg()) is some(token) {
    match take token {
      :start(written) => reader.start(written)
      :end(name) => reader.end(name)
      :text(content) => reader.add_text(content)
      :declaration(markup) => reader.namespaces.read_entity(markup)
      :comment => {}
    }
  }

  if reader.is_in_svg() { none } else { take reader.nodes }
}

// In a well-formed file, `parent`, `scopes` and `open_svgs` would all follow from one stack of open
// elements. But an end tag may be missing or stray, and each of the three then needs its own rule.
type Reader {
  tokens: Tokens,
  nodes: List<Node> = [],

  // The element that the next one is inside. Any end tag goes up by one, whatever its name.
  parent: Size? = none,

  // An end tag ends these by its name, or else a <br> that's left open would keep HTML's namespace
  // and layout in force after its <foreignObject>.
  scopes: Scopes = Scopes {},

  // Only <svg> tags change this, so no other end tag can make a file that's cut short seem whole.
  open_svgs: Int = 0,

  namespaces: Namespaces = Namespaces.new(),
  root_namespace: Text = "",  // that of the outermost <svg>, if it has no prefix
}

fn Reader.is_in_svg(self) -> Bool { @open_svgs > 0 }

fn Reader.add_text(edit self, text: Str) {
  if @parent is some(at) { @nodes[at].text.add(text) }
}

fn Reader.start(edit self, take written: WrittenTag) {
  prefixes = @namespaces.bind(written.attributes)
  written_name = written.name.lower_ascii()
  if not @is_in_svg() and written_name == "svg" { @root_namespace = copy @namespaces.of("") }

  var tag = Tag {
    name: @meaning_of(written.name),
    attributes: take written.attributes,
    place: @scopes.place(),
  }

  for edit attribute in tag.attributes { attribute.0 = attribute.0.lower_ascii() }
  @nodes.push(Node { tag, parent: @parent })
  if written.is_self_closing { return @namespaces.unbind(prefixes) }

  @parent = @nodes.size - 1
  @scopes.enter(Scope { written_name, prefixes, place: place_inside(tag) })
  if local_name(written_name) == "svg" { @open_svgs += 1 }

  if tag.place is not :drawing and holds_only_text(tag.name) {
    @add_text(@tokens.read_only_text(written_name, @is_in_svg()))
  }
}

fn Reader.end(edit self, name: Str) {
  if @parent is some(at) { @parent = @nodes[at].parent }
  @scopes.leave(name.lower_ascii(), edit @namespaces)
  if local_name(name) == "svg" { @open_svgs -= 1 }
}

fn local_name(name: Str) -> Text { (name.cut(':').1 else name).lower_ascii() }

// A web page needs no xmlns and ignores a wrong one, so a tag with no prefix is also SVG's if it
// has no namespace, or the root's. HTML's <style> applies to an SVG too.
fn Reader.meaning_of(self, written_name: Str) -> Text {
  prefix = if written_name.cut(':') is (before, some(_)) { before } else { "" }
  (namespace, name) = (@namespaces.of(prefix), local_name(written_name))
  is_svg = namespace == svg_namespace
    or (prefix == "" and (namespace == "" or namespace == @root_namespace))
  if is_svg or (namespace == html_namespace and holds_only_text(name)) { name } else { "" }
}

fn place_inside(tag: Tag) -> Place {
  if tag.name == "svg" { return :drawing }
  match tag.place {
    :window | :web_page => :web_page
    :drawing if tag.name is not "foreignobject" | "desc" | "title" => :drawing
    :drawing | :foreign_object => :foreign_object
  }
}

// In HTML, what looks like a tag inside one of these isn't one.
fn holds_only_text(name: Str) -> Bool {
  name is "script" | "style" | "title" | "textarea" | "xmp" | "iframe" | "noembed" | "noframes"
}

// What an open element sets for its contents.
data Scope { written_name: Text, prefixes: List<Text>, place: Place }

type Scopes {
  open: List<Scope> = [],
  counts: Map<Text, Int> = Map(),  // by name, so that a stray end tag needs no search
}

fn Scopes.place(self) -> Place { @open.last()?.place else :window }

fn Scopes.enter(edit self, take scope: Scope) {
  @counts.increment(scope.written_name)
  @open.push(scope)
}

// Ends the innermost scope of this name, if there is one, and any that are still open inside it.
fn Scopes.leave(edit self, written_name: Str, edit namespaces: Namespaces) {
  if (@counts.get(written_name) else 0) == 0 { return }
  while @open.pop() is some(scope) {
    namespaces.unbind(scope.prefixes)
    @counts.get_or_insert(scope.written_name, 0) -= 1
    if scope.written_name == written_name { return }
  }
}
