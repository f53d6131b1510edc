// Works out how a browser would come to show an SVG's path: where it stands, or through a <use>.
import ./svg_tree { Node, Tag }

// An element's own tag, and then those of all that it's inside.
type Ancestry = List<read Tag>

pub type Showing {
  pub readonly is_hidden: Bool,
  pub readonly is_repeated: Bool,
  path: Ancestry,
  use: Use?,  // The <use> that shows the path, if there's just one.
}

// A <use> names the path or an element around it, which is at `named` in the path's ancestry.
data Use { ancestry: Ancestry, named: Size }

// A <use> that's been found at this node.
data Link { node: Size, named: Size }

pub fn Showing.of(nodes: [Node], path_node: Size) -> Showing {
  // A path that's hidden where it stands counts as hidden, whatever <use> it has.
  (hidden, path) = (hidden_nodes(nodes), ancestry_of(nodes, path_node))
  if hidden[path_node] {
    return Showing { is_hidden: true, is_repeated: false, path, use: none }
  }

  links = links_to(path, nodes)
  use: Use? = if links is [link] {
    Use { ancestry: ancestry_of(nodes, link.node), named: link.named }
  } else {
    none
  }

  holder = path.find_where(tag => tag.name is "defs" | "symbol") else {
    // The path is shown where it stands, so any <use> shows it again.
    return Showing { is_hidden: false, is_repeated: not links.is_empty(), path, use }
  }

  // A definition is only shown by a <use>, which can draw a <symbol> but not a <defs>.
  is_drawn = links.any(link => {
    link.named <= holder and path[link.named].name != "defs" and not hidden[link.node]
  })

  // It's repeated by a second <use>, or by one that repeats the first.
  is_repeated =
    links.size > 1 or (use is some(only) and not links_to(only.ancestry, nodes).is_empty())
  Showing { is_hidden: not is_drawn, is_repeated, path, use }
}

// The tags that could move or reshape the path: all that are around it or its <use>.
pub fn Showing.placing_tags(self) -> List<read Tag> {
  use = @use else return @path
  @path + use.ancestry
}

// The path's tag and those that it inherits from, nearest first. Above the element that a <use>
// names, those are the <use>'s, and not the ones where that element stands.
pub fn Showing.inherited_tags(self) -> List<read Tag> {
  use = @use else return @path
  @path[..=use.named] + use.ancestry
}

// Returns the path's <use>, if that names this tag.
pub fn Showing.use_of(self, tag: Tag) -> read Tag? {
  use = (try @use).ancestry[0]
  if used_id(use) == tag.get("id") { use } else { none }
}

fn ancestry_of(nodes: [Node], node: Size) -> Ancestry {
  var tags = Ancestry(), next: Size? = node
  while next is some(at) {
    tags.push(nodes[at].tag)
    next = nodes[at].parent
  }

  tags
}

// Finds each <use> that names one of these tags. If several have its id, it names the nearest.
fn links_to(ancestry: Ancestry, nodes: [Node]) -> List<Link> {
  var by_id = Map<Str, Size>(), links = List<Link>()
  for at, tag in reverse ancestry {
    if tag.get("id") is some(id) { by_id[id] = at }
  }

  for at, node in nodes {
    if used_id(node.tag) is some(id) and by_id.get(id) is some(named) {
      links.push(Link { node: at, named })
    }
  }

  links
}

// Returns the id of the element that a <use> shows. A file may give XLink any prefix.
fn used_id(tag: Tag) -> Str? {
  if tag.name != "use" { return none }
  if tag.get("href") is some(link) { return link.trim().strip_prefix("#") }
  at = try tag.attributes.find_where(((name, _)) => name.ends_with(":href"))
  tag.attributes[at].1.trim().strip_prefix("#")
}

// Returns whether each node is hidden, by its own tag or that of an element around it. They're
// found in one pass, since a deep file may have a great many <use> elements to ask about.
fn hidden_nodes(nodes: [Node]) -> List<Bool> {
  var hidden = List<Bool>()
  for node in nodes {
    hidden.push((node.parent is some(at) and hidden[at]) or hides(node.tag))
  }

  hidden
}

fn hides(tag: Tag) -> Bool {
  tag.name is "clippath" | "mask" | "marker" | "pattern"
    or tag.values_of("display").first() is some("none")
}
