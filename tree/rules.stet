// What's true of every tree. The builder is proved to keep these, and the writers rely on them.

import ./tree { Attribute, Node, Tree, document_node }

pub spec fn is_complete(tree: Tree) -> Bool {
  is_indexed(tree)
    and is_nested(tree.nodes)
    and tree.nodes[document_node].end == tree.nodes.size
    and every node in tree.nodes { node.end <= tree.nodes.size }
    and has_root(tree.nodes)
}

pub spec fn has_root(nodes: [Node]) -> Bool {
  any node in nodes { node.kind == :element }
}

// Every span and position refers to something that the tree has.
pub spec fn is_indexed(tree: Tree) -> Bool {
  tree.nodes.size > 0
    and tree.namespaces.size > 0
    and every node in tree.nodes { node_is_indexed(tree, node) }
    and every attribute in tree.attributes { attribute_is_indexed(tree, attribute) }
    and every declaration in tree.declarations { declaration.namespace < tree.namespaces.size }
    and every later in 0..tree.nodes.size {
      every earlier in 0..later {
        tree.nodes[earlier].first_attribute <= tree.nodes[later].first_attribute
          and tree.nodes[earlier].first_declaration <= tree.nodes[later].first_declaration
      }
    }
}

spec fn node_is_indexed(tree: Tree, node: Node) -> Bool {
  tree.pool.holds(node.content)
    and is_declaration(tree, node.declaration)
    and node.first_attribute <= tree.attributes.size
    and node.first_declaration <= tree.declarations.size
}

pub spec fn attribute_is_indexed(tree: Tree, attribute: Attribute) -> Bool {
  tree.pool.holds(attribute.name)
    and tree.pool.holds(attribute.value)
    and is_declaration(tree, attribute.declaration)
    and is_declaration(tree, attribute.value_declaration)
}

pub spec fn is_declaration(tree: Tree, declaration: Size?) -> Bool {
  if declaration is some(index) { index < tree.declarations.size } else { true }
}

// Each node lies within its parent, which is the innermost node around it.
pub spec fn is_nested(nodes: [Node]) -> Bool {
  nodes.size > 0
    and nodes[document_node].kind == :document
    and nodes[document_node].parent == document_node
    and every id in 1..nodes.size {
      node = nodes[id]
      node.parent < id < node.end <= nodes[node.parent].end
        and node.kind != :document
        and (node.kind == :element or node.end == id + 1)
    }
    and every id in 1..nodes.size {
      every around in 0..id { nodes[around].end <= id or around <= nodes[id].parent }
    }
}
