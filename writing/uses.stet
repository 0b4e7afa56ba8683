// Finds the declarations that an element's names, values and text depend on.

import ./mentions { Colons, is_mentioned }
import ../tree/indexed { IndexedTree }
import ../tree/rules { attributes_start, is_in_force }
import ../tree/tree { Tree }

// Whether a node or one of its attributes has a name that needs this declaration.
pub spec fn name_needs(tree: Tree, id: Int, index: Size) -> Bool {
  opaque

  0 <= id < tree.nodes.size
    and ((tree.nodes[id].kind == :element and tree.nodes[id].declaration == index)
      or any at in attributes_start(tree, id)..attributes_start(tree, id + 1) {
        at < tree.attributes.size and tree.attributes[at].declaration == index
      })
}

// Whether a node's text, or the value of one of its attributes, needs this declaration.
pub spec fn value_needs(tree: Tree, id: Int, index: Size) -> Bool {
  opaque

  0 <= id < tree.nodes.size
    and ((is_in_force(tree, id, index) and is_mentioned(tree, id, tree.declarations[index].prefix))
      or any at in attributes_start(tree, id)..attributes_start(tree, id + 1) {
        at < tree.attributes.size and tree.attributes[at].type_declaration == index
      })
}

// The declarations that an element and its descendants refer to.
pub data Uses {
  by_names: Set<Size> = Set(),
  by_values: Set<Size> = Set(),  // For a mention in a value or a text, or for an xsi:type.
}

pub fn Uses.in_order(self) -> List<Size> {
  claim every index: Size {
    result.has(index) == (@by_names.has(index) or @by_values.has(index))
  }

  claim every later in 0..result.size {
    every earlier in 0..later { result[earlier] <= result[later] }
  }

  @by_names.union(@by_values).into_list().sorted()
}

pub fn find_uses(source: IndexedTree, element: Size) -> Uses {
  spec tree = source.tree
  proved require element < tree.nodes.size
  claim every index: Size {
    result.by_names.has(index)
      == any id in element..tree.nodes[element].end { name_needs(tree, id, index) }
  }

  claim every index: Size {
    result.by_values.has(index)
      == any id in element..tree.nodes[element].end { value_needs(tree, id, index) }
  }

  claim every index in result.by_names { index < tree.declarations.size }
  claim every index in result.by_values { index < tree.declarations.size }

  end = source.tree.nodes[element].end
  var uses = Uses {}
  for id in element..end { uses.add_node(source, id) }

  uses
}

fn Uses.add_node(edit self, source: IndexedTree, id: Size) {
  spec tree = source.tree
  proved require id < tree.nodes.size
  claim never panics
  claim every index: Size {
    @by_names.has(index) == ((old @by_names).has(index) or name_needs(tree, id, index))
  }

  claim every index: Size {
    @by_values.has(index) == ((old @by_values).has(index) or value_needs(tree, id, index))
  }

  node = source.tree.nodes[id]
  if node.kind == :element and node.declaration is some(index) { @by_names.add(index) }

  spec names = @by_names
  spec values = @by_values
  (first, end) = (source.tree.attributes_from(id), source.tree.attributes_from(id + 1))
  for next in first..end {
    invariant every index: Size {
      @by_names.has(index)
        == (names.has(index) or any at in first..next {
          at < tree.attributes.size and tree.attributes[at].declaration == index
        })
    }

    invariant every index: Size {
      @by_values.has(index)
        == (values.has(index) or any at in first..next {
          at < tree.attributes.size and tree.attributes[at].type_declaration == index
        })
    }

    attribute = source.tree.attributes[next]
    if attribute.declaration is some(index) { @by_names.add(index) }
    if attribute.type_declaration is some(index) { @by_values.add(index) }
  }

  // Many nodes have nothing to search, and this test costs less than starting to.
  if node.kind == :text or first < end { @add_mentions(source, id) }
}

// Whether a node's text, or one of its values, mentions this declaration.
spec fn mentions(tree: Tree, id: Int, index: Size) -> Bool {
  is_in_force(tree, id, index) and is_mentioned(tree, id, tree.declarations[index].prefix)
}

fn Uses.add_mentions(edit self, source: IndexedTree, id: Size) {
  spec tree = source.tree
  proved require id < tree.nodes.size
  claim never panics
  claim terminates
  claim every index: Size {
    @by_values.has(index) == ((old @by_values).has(index) or mentions(tree, id, index))
  }

  var colons = Colons.new(source.tree, id)
  while colons.next() is some(colon) {
    invariant every index: Size {
      (@by_values.has(index)
          or (is_in_force(tree, id, index) and colons.will_find(tree.declarations[index].prefix)))
        == ((old @by_values).has(index) or mentions(tree, id, index))
    }

    decreases (colons.values_left(), colons.bytes_left())

    if colon.prefix() is some(prefix) and source.prefixes.get(id, prefix) is some(index) {
      @by_values.add(index)
    }
  }
}
