// The terms and lemmas for the proof that an envelope is written as it was, around its addition.

part of envelope

// Whether a step is one of the tree's, and is directly inside the element `parent`.
pub spec fn is_place(tree: Tree, parent: Size, place: Step) -> Bool {
  tree.nodes.get(parent)?.kind == :element and match place {
    :end_tag(id) => id == parent
    :start_tag(id) =>
      tree.nodes.get(id) is some(node) and node.parent == parent and node.kind == :element
    :leaf(id) =>
      tree.nodes.get(id) is some(node) and node.parent == parent and node.kind != :element
  }
}

spec fn has_passed(walk: Steps, place: Step) -> Bool {
  match place {
    :start_tag(id) | :leaf(id) => id < walk.upcoming
    :end_tag(id) => walk.nodes.get(id) is some(node)
      and (node.end < walk.upcoming or (node.end == walk.upcoming and walk.innermost() < id))
  }
}

spec fn has_namespaces_of(namespaces: Namespaces, tree: Tree, id: Int) -> Bool {
  every prefix: Text { namespaces.get(prefix) == namespace_at(tree, id, prefix) }
}

// Whether the declarations of a start tag have been written up to `end`.
spec fn has_declared(namespaces: Namespaces, tree: Tree, id: Size, end: Int) -> Bool {
  id < tree.nodes.size and every prefix: Text {
    is_still_to_come = declaration_at(tree, id, prefix) is some(index) and index >= end
    is_still_to_come or namespaces.get(prefix) == namespace_at(tree, id, prefix)
  }
}

pub spec fn is_kept(seen: SeenNode, tree: Tree, id: Int) -> Bool {
  opaque

  claim if result {
    has_namespaces_of(seen.namespaces, tree, id) and (id == 0 or seen.is_copy(tree, id))
  }

  node = tree.nodes.get(id) else return false
  has_namespaces_of(seen.namespaces, tree, id)
    and (id == 0 or seen.is_copy(tree, id))
    and (node.kind != :element or seen.prefix == prefix_of(tree.pool.bytes_in(node.content)))
}

// Whether the first `count` nodes have been written, leaving room for `size` others at `at`.
spec fn has_nodes(seen: Seen, tree: Tree, count: Int, at: Int, size: Int) -> Bool {
  count <= tree.nodes.size and every id in 0..count {
    node = seen.node(moved_id(id, at, size))
    is_kept(node, tree, id) and node.parent == moved_id(tree.nodes[id].parent, at, size)
  }
}

spec fn has_addition(seen: Seen, parent: Size, at: Int, source: Tree, element: Size) -> Bool {
  opaque

  seen.has_element(at, source, element) and seen.node(at).parent == parent
}

proof fn addition_stays(
  seen: Seen,
  before: Seen,
  parent: Size,
  at: Int,
  source: Tree,
  element: Size,
) {
  require has_addition(before, parent, at, source, element) and seen.extends(before)
  require element < source.nodes.size
    and 0 <= at < at + source.nodes[element].end - element <= before.nodes.size
  claim has_addition(seen, parent, at, source, element)
}

pub proof fn starts_with_built_ins(tree: Tree) {
  require is_complete(tree)
  claim is_kept(Seen.empty().innermost(), tree, document_node)
}
