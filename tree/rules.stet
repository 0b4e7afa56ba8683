// What's true of every tree. The builder is proved to keep these, and the writers rely on them.

import ./names { prefix_of, xml_namespace }
import ./pool { Span }
import ./tree { Attribute, Declaration, Node, Tree, document_node }

pub spec fn is_complete(tree: Tree) -> Bool {
  is_indexed(tree)
    and is_nested(tree.nodes)
    and tree.nodes[document_node].end == tree.nodes.size
    and every node in tree.nodes { node.end <= tree.nodes.size }
    and has_root(tree.nodes)
    and has_namespaces(tree)
    and text_in(tree) <= tree.pool.size()
}

pub spec fn has_namespaces(tree: Tree) -> Bool {
  opaque

  is_scoped(tree) and every id in 0..tree.nodes.size { is_resolved(tree, id) }
}

pub spec fn has_root(nodes: [Node]) -> Bool {
  any node in nodes { node.kind == :element }
}

// The bytes of text in a tree. A namespace's name is held once, however many names are in it, and
// the built-in declaration of `xml` isn't the document's text.
pub spec fn text_in(tree: Tree) -> Int {
  tree.nodes.sum(node => node.content.size())
    + tree.attributes.sum(attribute => attribute.name.size() + attribute.value.size())
    + tree.declarations.sum(declaration => declaration.prefix.size)
    + tree.namespaces.items().sum(namespace => namespace.key.size)
    - "xml".size
    - xml_namespace.size
}

// Every span and position refers to something that the tree has.
pub spec fn is_indexed(tree: Tree) -> Bool {
  tree.nodes.size > 0
    and has_built_ins(tree)
    and every node in tree.nodes { node_is_indexed(tree, node) }
    and every attribute in tree.attributes { attribute_is_indexed(tree, attribute) }
    and every declaration in tree.declarations { declaration.namespace < tree.namespaces.size }
    and every later in 0..tree.nodes.size {
      every earlier in 0..later {
        tree.nodes[earlier].first_attribute <= tree.nodes[later].first_attribute
          and tree.nodes[earlier].first_declaration <= tree.nodes[later].first_declaration
      }
    }
}

// A tree begins with the two declarations that are in force without being written.
spec fn has_built_ins(tree: Tree) -> Bool {
  tree.namespaces.size >= 2
    and tree.namespace_name(0) == ""
    and tree.namespace_name(1) == xml_namespace
    and tree.declarations.size >= 2
    and tree.declarations[0] == Declaration { prefix: "", namespace: 0 }
    and tree.declarations[1] == Declaration { prefix: "xml", namespace: 1 }
}

spec fn node_is_indexed(tree: Tree, node: Node) -> Bool {
  tree.pool.holds(node.content)
    and is_declaration(tree, node.declaration)
    and node.first_attribute <= tree.attributes.size
    and node.first_declaration <= tree.declarations.size
}

pub spec fn attribute_is_indexed(tree: Tree, attribute: Attribute) -> Bool {
  tree.pool.holds(attribute.name)
    and tree.pool.holds(attribute.value)
    and is_declaration(tree, attribute.declaration)
    and is_declaration(tree, attribute.type_declaration)
}

pub spec fn is_declaration(tree: Tree, declaration: Size?) -> Bool {
  if declaration is some(index) { index < tree.declarations.size } else { true }
}

// Each node lies within its parent, which is the innermost node around it.
pub spec fn is_nested(nodes: [Node]) -> Bool {
  nodes.size > 0
    and nodes[document_node].kind == :document
    and nodes[document_node].parent == document_node
    and every id in 1..nodes.size {
      node = nodes[id]
      node.parent < id < node.end <= nodes[node.parent].end
        and node.kind != :document
        and (node.kind == :element or node.end == id + 1)
    }
    and every id in 1..nodes.size {
      every around in 0..id {
        nodes[around].end <= id
          or (around <= nodes[id].parent and nodes[id].end <= nodes[around].end)
      }
    }
}

// A node's declarations are those from here up to where the next node's begin.
pub spec fn declarations_start(tree: Tree, id: Int) -> Int {
  if 0 <= id < tree.nodes.size { tree.nodes[id].first_declaration } else { tree.declarations.size }
}

pub spec fn attributes_start(tree: Tree, id: Int) -> Int {
  if 0 <= id < tree.nodes.size { tree.nodes[id].first_attribute } else { tree.attributes.size }
}

// The declaration that a prefix refers to at a node.
pub spec fn declaration_at(tree: Tree, id: Int, prefix: Str) -> Size? {
  if 0 <= id < tree.scopes.size { tree.scopes[id].get(prefix) } else { none }
}

pub spec fn is_in_force(tree: Tree, id: Int, index: Int) -> Bool {
  0 <= index < tree.declarations.size
    and declaration_at(tree, id, tree.declarations[index].prefix) is some(found)
    and found == index
}

pub spec fn is_declared_on(tree: Tree, id: Int, index: Int) -> Bool {
  0 <= id < tree.nodes.size
    and declarations_start(tree, id) <= index < declarations_start(tree, id + 1)
}

// The namespace that a prefix stands for at a node.
pub spec fn namespace_at(tree: Tree, id: Int, prefix: Str) -> Str? {
  index = declaration_at(tree, id, prefix) else return none
  declared_namespace(tree, index)
}

pub spec fn declared_namespace(tree: Tree, index: Int) -> Str {
  declaration = tree.declarations.get(index) else return ""
  if declaration.namespace < tree.namespaces.size {
    tree.namespace_name(declaration.namespace)
  } else {
    ""
  }
}

// The rule of XML's namespaces: at each node, a prefix refers to the node's own declaration if it
// has one, and otherwise to what it does at the parent. Only an element can add any.
pub spec fn is_scoped(tree: Tree) -> Bool {
  tree.scopes.size == tree.nodes.size
    and declarations_start(tree, 0) == 0
    and declarations_start(tree, 1) == 2
    and every id in 1..tree.nodes.size {
      tree.nodes[id].kind == :element
        or declarations_start(tree, id) == declarations_start(tree, id + 1)
    }
    and every id in 0..tree.nodes.size {
      every index in declarations_start(tree, id)..declarations_start(tree, id + 1) {
        is_in_force(tree, id, index)
      }
    }
    and every id in 0..tree.nodes.size {
      every prefix: Text { is_own_or_inherited(tree, id, prefix) }
    }
}

spec fn is_own_or_inherited(tree: Tree, id: Int, prefix: Str) -> Bool {
  require 0 <= id < tree.nodes.size

  inherited = declaration_at(tree, tree.nodes[id].parent, prefix)
  index = declaration_at(tree, id, prefix) else return inherited is none
  index < declarations_start(tree, id + 1)
    and index < tree.declarations.size
    and tree.declarations[index].prefix == prefix
    and (index >= declarations_start(tree, id) or inherited == index)
}

// Each name in a node refers to the declaration of its prefix that's in force there.
pub spec fn is_resolved(tree: Tree, id: Int) -> Bool {
  require 0 <= id < tree.nodes.size

  node = tree.nodes[id]
  is_none_or_in_force(tree, id, node.declaration)
    and (node.kind != :element or declares(tree, node.declaration, node.content))
    and every index in attributes_start(tree, id)..attributes_start(tree, id + 1) {
      index < tree.attributes.size and attribute_is_resolved(tree, id, tree.attributes[index])
    }
}

pub spec fn attribute_is_resolved(tree: Tree, id: Int, attribute: Attribute) -> Bool {
  is_none_or_in_force(tree, id, attribute.declaration)
    and is_none_or_in_force(tree, id, attribute.type_declaration)
    and if prefix_of(tree.pool.bytes_in(attribute.name)).is_empty() {
      attribute.declaration is none
    } else {
      declares(tree, attribute.declaration, attribute.name)
    }
}

pub spec fn is_none_or_in_force(tree: Tree, id: Int, declaration: Size?) -> Bool {
  if declaration is some(index) { is_in_force(tree, id, index) } else { true }
}

// Whether there's a declaration, and it's of this name's prefix.
pub spec fn declares(tree: Tree, declaration: Size?, name: Span) -> Bool {
  declaration is some(index)
    and index < tree.declarations.size
    and tree.declarations[index].prefix == prefix_of(tree.pool.bytes_in(name))
}

// A declaration is only in force inside the element that has it.
pub proof fn is_inside_declarer(tree: Tree, element: Size, id: Size, index: Size) {
  require is_complete(tree) and element < tree.nodes.size and id < tree.nodes.size
  require declarations_start(tree, element) <= index < declarations_start(tree, element + 1)
  require is_in_force(tree, id, index)
  decreases id
  claim element <= id < tree.nodes[element].end

  if id > element {
    is_inside_declarer(tree, element, tree.nodes[id].parent, index)
  }
}
