// What a reader of XML makes of the tags that are written, for claims about a move. Nothing here is
// built, and nothing here uses the code that decides which declarations to write.

import ./mentions { is_mentioned }
import ../tree/names { local_part_of, xml_namespace }
import ../tree/rules { attributes_start, declared_namespace, namespace_at }
import ../tree/tree { Attribute, Kind, Tree }

// The namespace that each prefix stands for.
pub type Namespaces = SpecMap<Text, Text>

pub spec data SeenAttribute { prefix: Text, local: Text, value: Text }

pub spec data SeenNode {
  kind: Kind,
  parent: Int,
  prefix: Text,
  text: Text,  // An element's local name, or the content of any other node.
  attributes: List<SeenAttribute>,
  namespaces: Namespaces,
}

// The nodes so far, in document order. `current` is the innermost that's still open.
pub spec data Seen { nodes: List<SeenNode>, current: Int }

pub spec fn Seen.empty() -> Seen {
  namespaces = SpecMap<Text, Text>().with_entry("", "").with_entry("xml", xml_namespace)
  document = SeenNode {
    kind: :document,
    parent: 0,
    prefix: "",
    text: "",
    attributes: [],
    namespaces,
  }

  Seen { nodes: [document], current: 0 }
}

pub spec fn Seen.node(self, id: Int) -> SeenNode { @nodes.get(id) else Seen.empty().nodes[0] }

pub spec fn Seen.innermost(self) -> SeenNode { @node(@current) }

// A new node inherits its parent's namespaces.
pub spec fn Seen.with_node(self, kind: Kind, prefix: Str, text: Str) -> Seen {
  namespaces = @innermost().namespaces
  node = SeenNode { kind, parent: @current, prefix, text, attributes: [], namespaces }
  Seen { nodes: @nodes + [node], current: if kind == :element { @nodes.size } else { @current } }
}

pub spec fn Seen.with_declaration(self, prefix: Str, namespace: Str) -> Seen {
  element = @innermost()
  @with_innermost(SeenNode {
    ..element,
    namespaces: element.namespaces.with_entry(prefix, namespace),
  })
}

pub spec fn Seen.with_attribute(self, prefix: Str, local: Str, value: Str) -> Seen {
  element = @innermost()
  attributes = element.attributes + [SeenAttribute { prefix, local, value }]
  @with_innermost(SeenNode { ..element, attributes })
}

pub spec fn Seen.with_end_tag(self) -> Seen { Seen { nodes: @nodes, current: @innermost().parent } }

spec fn Seen.with_innermost(self, element: SeenNode) -> Seen {
  if not 0 <= @current < @nodes.size { return self }
  Seen { nodes: @nodes.with_item_at(@current, element), current: @current }
}

// Whether a reader finds the same in `seen` as in a tree's node: the same kind, text, local names
// and values, and the same namespace for each mention, and for each name whatever its prefix is.
pub spec fn SeenNode.is_copy(self, tree: Tree, id: Int) -> Bool {
  opaque

  node = tree.nodes.get(id) else return false
  content = tree.pool.bytes_in(node.content)
  first = attributes_start(tree, id)
  if not @keeps_mentions(tree, id) { return false }
  if node.kind != :element { return @kind == node.kind and @text == content }

  @kind == :element
    and @text == local_part_of(content)
    and @namespaces.get(@prefix) == namespace_in(tree, node.declaration)
    and @attributes.size == attributes_start(tree, id + 1) - first
    and @has_attributes(tree, id)
}

// Whether each prefix that a node mentions stands for the same namespace as it did in the tree.
pub spec fn SeenNode.keeps_mentions(self, tree: Tree, id: Int) -> Bool {
  every prefix: Text {
    if namespace_at(tree, id, prefix) is some(namespace) and is_mentioned(tree, id, prefix) {
      @namespaces.get(prefix) == namespace
    }
  }
}

// Whether each attribute so far is a copy of the element's at the same position.
pub spec fn SeenNode.has_attributes(self, tree: Tree, id: Int) -> Bool {
  every index, seen in @attributes {
    tree.attributes.get(attributes_start(tree, id) + index) is some(attribute)
      and @has_copy(seen, tree, attribute)
  }
}

pub spec fn SeenNode.has_copy(self, seen: SeenAttribute, tree: Tree, attribute: Attribute) -> Bool {
  // The default namespace doesn't apply to an attribute.
  namespace: Str? = if seen.prefix.is_empty() { "" } else { @namespaces.get(seen.prefix) }
  namespace == namespace_in(tree, attribute.declaration)
    and seen.local == local_part_of(tree.pool.bytes_in(attribute.name))
    and seen.value == tree.pool.bytes_in(attribute.value)
    and @keeps_type(tree, attribute.type_declaration)
}

// Whether an xsi:type that has no prefix is still in the same namespace.
pub spec fn SeenNode.keeps_type(self, tree: Tree, declaration: Size?) -> Bool {
  index = declaration else return true
  tree.declarations.get(index) is some(declared)
    and @namespaces.get(declared.prefix) == declared_namespace(tree, index)
}

pub spec fn namespace_in(tree: Tree, declaration: Size?) -> Str {
  if declaration is some(index) { declared_namespace(tree, index) } else { "" }
}

// Whether the nodes from `start` on begin with a copy of an element and all that's in it, nested as
// they were.
pub spec fn Seen.has_element(self, start: Int, tree: Tree, element: Size) -> Bool {
  element < tree.nodes.size and every id in element..tree.nodes[element].end {
    seen = @node(start + id - element)
    seen.is_copy(tree, id)
      and (id == element
        or (id < tree.nodes.size and seen.parent == start + tree.nodes[id].parent - element))
  }
}

// Whether the document is a copy of an element, and nothing else.
pub spec fn Seen.is_lifted(self, tree: Tree, element: Size) -> Bool {
  @has_element(1, tree, element)
    and @node(1).parent == 0
    and @nodes.size == 1 + tree.nodes[element].end - element
    and @current == 0
}

// Whether the document is a copy of an envelope, with an element of `source` added in `parent`
// ahead of the node `at`, and nothing else.
pub spec fn Seen.is_inserted(
  self,
  envelope: Tree,
  parent: Size,
  at: Int,
  source: Tree,
  element: Size,
) -> Bool {
  node = source.nodes.get(element) else return false
  size = node.end - element
  @has_element(at, source, element)
    and @node(at).parent == parent
    and @nodes.size == envelope.nodes.size + size
    and @current == 0
    and every id in 1..envelope.nodes.size {
      seen = @node(moved_id(id, at, size))
      seen.is_copy(envelope, id) and seen.parent == moved_id(envelope.nodes[id].parent, at, size)
    }
}

// A node's id, once `size` others have been put in at `at`.
pub spec fn moved_id(id: Int, at: Int, size: Int) -> Int {
  if id < at { id } else { id + size }
}

// Whether the nodes that there were before are all still as they were.
pub spec fn Seen.extends(self, before: Seen) -> Bool {
  @nodes.size >= before.nodes.size
    and every id in 0..before.nodes.size { identical(@node(id), before.node(id)) }
}

// Whether just one node has been added, inside the one that was open.
pub spec fn Seen.has_added(self, before: Seen) -> Bool {
  @extends(before)
    and @nodes.size == before.nodes.size + 1
    and @node(before.nodes.size).parent == before.current
}

// Whether nothing has changed but the declarations and attributes of the open start tag.
pub spec fn Seen.has_same_tag(self, before: Seen) -> Bool {
  now = @innermost()
  was = before.innermost()
  @current == before.current
    and @nodes.size == before.nodes.size
    and every id in 0..@current { identical(@node(id), before.node(id)) }
    and now.kind == was.kind
    and now.parent == was.parent
    and now.prefix == was.prefix
    and now.text == was.text
}
