// What's true of every tree. The builder is proved to keep these, and the writers rely on them.

import ./names { xml_namespace }
import ./tree { Attribute, Node, Tree, document_node }

pub spec fn is_complete(tree: Tree) -> Bool {
  is_indexed(tree)
    and is_nested(tree.nodes)
    and tree.nodes[document_node].end == tree.nodes.size
    and every node in tree.nodes { node.end <= tree.nodes.size }
    and has_root(tree.nodes)
    and text_in(tree) <= tree.pool.size()
}

pub spec fn has_root(nodes: [Node]) -> Bool {
  any node in nodes { node.kind == :element }
}

// The bytes of text in a tree. A namespace's name is held once, however many names are in it, and
// the built-in declaration of `xml` isn't the document's text.
pub spec fn text_in(tree: Tree) -> Int {
  tree.nodes.sum(node => node.content.size())
    + tree.attributes.sum(attribute => attribute.name.size() + attribute.value.size())
    + tree.declarations.sum(declaration => declaration.prefix.size)
    + tree.namespaces.items().sum(namespace => namespace.key.size)
    - "xml".size
    - xml_namespace.size
}

// Every span and position refers to something that the tree has.
pub spec fn is_indexed(tree: Tree) -> Bool {
  tree.nodes.size > 0
    and has_built_ins(tree)
    and every node in tree.nodes { node_is_indexed(tree, node) }
    and every attribute in tree.attributes { attribute_is_indexed(tree, attribute) }
    and every declaration in tree.declarations { declaration.namespace < tree.namespaces.size }
    and every later in 0..tree.nodes.size {
      every earlier in 0..later {
        tree.nodes[earlier].first_attribute <= tree.nodes[later].first_attribute
          and tree.nodes[earlier].first_declaration <= tree.nodes[later].first_declaration
      }
    }
}

// A tree begins with the two declarations that are in force without being written.
spec fn has_built_ins(tree: Tree) -> Bool {
  tree.namespaces.size >= 2
    and tree.namespace_name(0) == ""
    and tree.namespace_name(1) == xml_namespace
    and tree.declarations.size >= 2
    and tree.declarations[0].prefix == ""
    and tree.declarations[1].prefix == "xml"
}

spec fn node_is_indexed(tree: Tree, node: Node) -> Bool {
  tree.pool.holds(node.content)
    and is_declaration(tree, node.declaration)
    and node.first_attribute <= tree.attributes.size
    and node.first_declaration <= tree.declarations.size
}

pub spec fn attribute_is_indexed(tree: Tree, attribute: Attribute) -> Bool {
  tree.pool.holds(attribute.name)
    and tree.pool.holds(attribute.value)
    and is_declaration(tree, attribute.declaration)
    and is_declaration(tree, attribute.value_declaration)
}

pub spec fn is_declaration(tree: Tree, declaration: Size?) -> Bool {
  if declaration is some(index) { index < tree.declarations.size } else { true }
}

// Each node lies within its parent, which is the innermost node around it.
pub spec fn is_nested(nodes: [Node]) -> Bool {
  nodes.size > 0
    and nodes[document_node].kind == :document
    and nodes[document_node].parent == document_node
    and every id in 1..nodes.size {
      node = nodes[id]
      node.parent < id < node.end <= nodes[node.parent].end
        and node.kind != :document
        and (node.kind == :element or node.end == id + 1)
    }
    and every id in 1..nodes.size {
      every around in 0..id { nodes[around].end <= id or around <= nodes[id].parent }
    }
}
