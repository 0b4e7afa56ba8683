// A document's nodes, in one list and in the order that they were written. A node's descendants
// come directly after it, so nothing that walks a tree has to recurse.

import ./names
import ./pool { Budget, Pool, Span }
import ./rules { is_complete, is_declared_on, is_indexed, is_nested, is_resolved, is_scoped }

pub type Kind = document | element | text | comment | instruction

pub data Node {
  kind: Kind,
  parent: Size,        // The document node is its own parent.
  end: Size,           // The first node after this one's descendants.
  content: Span,       // An element's name, an instruction's target and data, or the text.
  declaration: Size?,  // The one for an element's name.
  // A node's attributes and declarations end where those of the next node begin.
  first_attribute: Size,
  first_declaration: Size,
}

pub data Attribute {
  name: Span,
  value: Span,
  declaration: Size? = none,  // Only if the name has a prefix, as the default doesn't apply to it.
  type_declaration: Size? = none,  // The default namespace's, for an xsi:type with no prefix.
}

// An `xmlns` or `xmlns:prefix` attribute. `namespace` is a position in the tree's `namespaces`.
pub data Declaration { prefix: Text, namespace: Size }

pub data Tree {
  pool: Pool,
  nodes: List<Node>,
  attributes: List<Attribute>,
  declarations: List<Declaration>,
  namespaces: Set<Text>,
  // For each node, the declaration of each prefix that's in force there. rules.stet defines it.
  scopes: ProofOnly<List<SpecMap<Text, Size>>>,
}

pub const document_node = 0
pub const no_namespace = 0

// The `end` of a node while it's still being read, which is after every node that there can be.
pub const still_open = 1 << 56

// Returns a tree with only the document node. That holds the two declarations which are in force
// without being written, so every element's name has one.
pub fn Tree.new(budget: Budget) -> Tree {
  document = Node {
    kind: :document,
    parent: document_node,
    end: still_open,
    content: Span { start: 0, end: 0 },
    declaration: none,
    first_attribute: 0,
    first_declaration: 0,
  }

  Tree {
    pool: Pool.new(budget),
    nodes: [document],
    attributes: [],
    declarations: [
      Declaration { prefix: "", namespace: no_namespace },
      Declaration { prefix: "xml", namespace: 1 },
    ],
    namespaces: Set.of<Text>(["", names.xml_namespace]),
    scopes: proof_only([SpecMap<Text, Size>().with_entry("", 0).with_entry("xml", 1)]),
  }
}

// Adds a node after all the others. An element is left open.
pub fn Tree.add_node(edit self, kind: Kind, parent: Size, content: Span) {
  proved require is_indexed(self) and is_nested(@nodes) and is_scoped(self) and parent < @nodes.size
  claim is_scoped(self)
  claim every id in 0..(old @nodes).size {
    if is_resolved(old self, id) { is_resolved(self, id) }
  }

  @scopes = proof_only(@scopes + [@scopes.get(parent) else SpecMap<Text, Size>()])
  @nodes.push(Node {
    kind,
    parent,
    end: if kind == :element { still_open } else { @nodes.size + 1 },
    content,
    declaration: none,
    first_attribute: @attributes.size,
    first_declaration: @declarations.size,
  })
}

pub fn Tree.is_element(self, id: Int) -> Bool { @nodes.get(id)?.kind == :element }

pub fn Tree.content(self, id: Size) -> Str { @pool.get(@nodes[id].content) }

// Returns where the attributes of node `id` and all later nodes begin.
pub fn Tree.attributes_from(self, id: Size) -> Size {
  if id < @nodes.size { @nodes[id].first_attribute } else { @attributes.size }
}

pub fn Tree.declarations_from(self, id: Size) -> Size {
  if id < @nodes.size { @nodes[id].first_declaration } else { @declarations.size }
}

pub fn Tree.attributes_of(self, id: Size) -> [Attribute] {
  @attributes[@attributes_from(id)..@attributes_from(id + 1)]
}

pub fn Tree.declarations_of(self, id: Size) -> [Declaration] {
  @declarations[@declarations_from(id)..@declarations_from(id + 1)]
}

// Returns the node that has a declaration.
pub fn Tree.declarer(self, declaration: Size) -> Size {
  proved require is_complete(self) and declaration < @declarations.size
  claim never panics
  claim every id: Int { is_declared_on(self, id, declaration) == (id == result) }
  claim is_declared_on(self, result, declaration)

  @nodes.partition_point(node => node.first_declaration <= declaration) - 1
}

// Returns the namespace of a name that has this declaration, as a position in `namespaces`.
pub fn Tree.namespace_of(self, declaration: Size?) -> Size {
  if declaration is some(index) { @declarations[index].namespace } else { no_namespace }
}

// Returns the size of the prefix of a name that has this declaration.
pub fn Tree.prefix_size(self, declaration: Size?) -> Size {
  if declaration is some(index) { @declarations[index].prefix.size } else { 0 }
}

pub fn Tree.namespace_name(self, namespace: Size) -> Str { @namespaces.key_at(namespace) }

pub fn Tree.first_child(self, id: Size) -> Size? {
  if id + 1 < @nodes[id].end { id + 1 } else { none }
}

pub fn Tree.next_sibling(self, id: Size) -> Size? {
  node = @nodes[id]
  if node.end < @nodes[node.parent].end { node.end } else { none }
}
