// Keeps track of what XML's prefixes stand for, as a file is read. The empty prefix stands for the
// default namespace.
const quotes = ascii_set("'\"")

pub type Namespaces { bindings: Map<Text, List<Text>>, entities: Map<Text, Text> }

pub fn Namespaces.new() -> Namespaces { Namespaces { bindings: Map(), entities: Map() } }

// It's empty if nothing has declared the prefix.
pub fn Namespaces.of(self, prefix: Str) -> Str {
  if @bindings.get(prefix) is some(names) and not names.is_empty() { return names[names.size - 1] }
  ""
}

// Binds the prefixes that a tag declares, and returns them, for `unbind` at the element's end.
pub fn Namespaces.bind(edit self, attributes: [(Text, Text)]) -> List<Text> {
  var prefixes = List<Text>()
  for (name, value) in attributes {
    (word, rest) = name.cut(':')
    if word != "xmlns" { continue }
    prefix = rest else ""
    namespace = if @entities.get(value) is some(meaning) { copy meaning } else { copy value }
    @bindings.get_or_insert(prefix, []).push(namespace)
    prefixes.push(prefix)
  }

  prefixes
}

pub fn Namespaces.unbind(edit self, prefixes: [Text]) {
  for prefix in prefixes { _ = @bindings.get_or_insert(prefix, []).pop() }
}

// Illustrator names its namespaces by entities, as in <!ENTITY ns_svg "http://…">.
pub fn Namespaces.read_entity(edit self, declaration: Str) {
  rest = declaration.cut_text("<!ENTITY").1 else return
  [name, quoted, ..] = rest.trim_suffix(">").words().list() else return
  _ = @entities.get_or_insert("&{name};", quoted.trim_chars(quotes))
}
