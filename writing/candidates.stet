// Finds the prefix that an envelope has for a namespace at a node. It may have any number of them,
// and hide any number again, so they're kept in order from one search to the next.
//
// Going to another node only visits the elements in between. A rewrite takes its places in document
// order, so all of its searches together visit each element at most twice.

part proofs/candidates

import ../tree/indexed { IndexedTree }
import ../tree/rules {
  declaration_at, declarations_start, is_complete, is_declared_on, is_in_force,
}
import ../tree/tree { Tree, document_node }

// A declaration of a prefix, and the element that has it.
data Candidate { element: Size, declaration: Size }

// Each namespace's heap has all of its prefixes that are in force at `node`. It may have others,
// which are dropped when they come to the top.
pub type Candidates { node: Size = document_node, heaps: Map<Size, Heap<Candidate>> = Map() }

pub fn Candidates.new() -> Candidates {
  claim every tree: Tree {
    if is_complete(tree) { result.agrees(tree) }
  }

  Candidates {}
}

// Whether a declaration has a prefix, and isn't built in.
spec fn is_written_prefix(tree: Tree, index: Int) -> Bool {
  index >= declarations_start(tree, document_node + 1)
    and tree.declarations.get(index) is some(declaration)
    and not declaration.prefix.is_empty()
}

// Whether a declaration gives a namespace a prefix at a node.
pub spec fn is_candidate(tree: Tree, node: Int, namespace: Int, index: Int) -> Bool {
  is_in_force(tree, node, index)
    and is_written_prefix(tree, index)
    and tree.declarations[index].namespace == namespace
}

// Whether it does, and no other that does is on an inner element, or earlier on the same one.
spec fn is_first(tree: Tree, node: Int, namespace: Int, index: Int) -> Bool {
  opaque

  is_candidate(tree, node, namespace, index) and any element in 0..tree.nodes.size {
    is_declared_on(tree, element, index) and every other in 0..tree.declarations.size {
      if is_candidate(tree, node, namespace, other) {
        other < declarations_start(tree, element)
          or index <= other < declarations_start(tree, element + 1)
      }
    }
  }
}

pub spec fn first_candidate(tree: Tree, node: Int, namespace: Int) -> Int? {
  opaque

  claim if result is some(index) {
    is_candidate(tree, node, namespace, index) and is_first(tree, node, namespace, index)
  }

  claim if result is none {
    every index in 0..tree.declarations.size { not is_first(tree, node, namespace, index) }
  }

  range_list(0, tree.declarations.size).find_where(index => is_first(tree, node, namespace, index))
}

pub spec fn Candidates.agrees(self, tree: Tree) -> Bool {
  opaque

  @node < tree.nodes.size and @are_in_order(tree) and every index in 0..tree.declarations.size {
    if is_candidate(tree, @node, tree.declarations[index].namespace, index) { @has(tree, index) }
  }
}

// Returns the declaration to use for a namespace at a node.
pub fn Candidates.first(edit self, envelope: IndexedTree, node: Size, namespace: Size) -> Size? {
  spec tree = envelope.tree
  proved require node < tree.nodes.size and @agrees(tree)
  claim never panics
  claim terminates
  claim result == first_candidate(tree, node, namespace) and @agrees(tree)

  @move_to(envelope, node)
  edit heap = @heaps.get(namespace) else return none
  drop_to_first(edit heap, envelope, node, namespace)
}

// Drops what's no longer in force from the top of a namespace's heap, and returns what's left
// there.
fn drop_to_first(
  edit heap: Heap<Candidate>,
  envelope: IndexedTree,
  node: Size,
  namespace: Size,
) -> Size? {
  spec tree = envelope.tree
  proved require node < tree.nodes.size
  proved require is_heap_for(heap.items(), tree, namespace)
    and has_all(heap.items(), tree, node, namespace)
  claim never panics
  claim terminates
  claim is_heap_for(heap.items(), tree, namespace) and has_all(heap.items(), tree, node, namespace)
  claim result == first_candidate(tree, node, namespace)

  while heap.peek() is some(top) {
    invariant is_heap_for(heap.items(), tree, namespace)
      and has_all(heap.items(), tree, node, namespace)
    decreases heap.size

    index = top.declaration
    if envelope.prefixes.get(node, envelope.tree.declarations[index].prefix) == index {
      proof top_is_first(heap.items(), tree, node, namespace)
      return index
    }

    heap.pop(comes_first)
  }

  none
}

// A prefix can only differ between two nodes if it's declared on the way from one to the other.
fn Candidates.move_to(edit self, envelope: IndexedTree, node: Size) {
  spec tree = envelope.tree
  proved require node < tree.nodes.size and @agrees(tree)
  claim never panics
  claim terminates
  claim @node == node and @agrees(tree)

  var (earlier, later) = (min(@node, node), max(@node, node))
  while earlier != later {
    invariant 0 <= earlier <= later < tree.nodes.size and @are_in_order(tree)
    invariant @has_all_but(tree, node, earlier, later)
    decreases earlier + later

    @add_declared(envelope, node, later)
    parent = envelope.tree.nodes[later].parent
    (earlier, later) = (min(earlier, parent), max(earlier, parent))
  }

  @node = node
}

// Adds what each prefix that an element declares refers to at a node.
fn Candidates.add_declared(edit self, envelope: IndexedTree, node: Size, element: Size) {
  spec tree = envelope.tree
  proved require node < tree.nodes.size and element < tree.nodes.size and @are_in_order(tree)
  claim never panics
  claim @are_in_order(tree) and @keeps(old self, tree)
  claim @has_declared(tree, node, element, declarations_start(tree, element + 1))

  for own in envelope.tree.declarations_from(element)..envelope.tree.declarations_from(
    element + 1
  ) {
    invariant @are_in_order(tree)
      and @keeps(old self, tree)
      and @has_declared(tree, node, element, own)

    if envelope.prefixes.get(node, envelope.tree.declarations[own].prefix) is some(index) {
      @add(envelope.tree, index)
    }
  }
}

fn Candidates.add(edit self, tree: Tree, index: Size) {
  proved require is_complete(tree) and index < tree.declarations.size and @are_in_order(tree)
  claim never panics
  claim @are_in_order(tree) and @keeps(old self, tree)
  claim if is_written_prefix(tree, index) { @has(tree, index) }

  declaration = tree.declarations[index]
  element = tree.declarer(index)
  if declaration.prefix.is_empty() or element == document_node { return }

  candidate = Candidate { element, declaration: index }
  @heaps.get_or_insert(declaration.namespace, Heap()).push(candidate, comes_first)
}

// Of the elements around one node, an inner one has a greater id.
fn comes_first(a: Candidate, b: Candidate) -> Bool {
  a.element > b.element or (a.element == b.element and a.declaration < b.declaration)
}
