// Finds the prefix that an envelope has for a namespace at a node. It may have any number of them,
// and hide any number again, so they're kept in order from one search to the next.
//
// Going to another node only visits the elements in between. A rewrite takes its places in document
// order, so all of its searches together visit each element at most twice.

import ../tree/prefixes { Prefixes }
import ../tree/rules { is_complete }
import ../tree/tree { Tree, document_node }

// A declaration of a prefix, and the element that has it.
data Candidate { element: Size, declaration: Size }

// Each namespace's heap has all of its prefixes that are in force at `node`. It may have others,
// which are dropped when they come to the top.
pub type Candidates { node: Size = document_node, heaps: Map<Size, Heap<Candidate>> = Map() }

pub fn Candidates.new() -> Candidates { Candidates {} }

// Returns the declaration to use for a namespace at a node. Of those with a prefix that are in
// force there, it's the innermost, and the first of those on one element.
pub fn Candidates.first(
  edit self,
  tree: Tree,
  prefixes: Prefixes,
  node: Size,
  namespace: Size,
) -> Size? {
  proved require is_complete(tree) and prefixes.agrees(tree, tree.nodes.size)
  proved require node < tree.nodes.size

  @move_to(tree, prefixes, node)
  edit heap = @heaps.get(namespace) else return none
  while heap.peek() is some(top) {
    index = top.declaration
    if prefixes.get(node, tree.declarations[index].prefix) == index { return index }
    heap.pop(comes_first)
  }

  none
}

// A prefix can only differ between two nodes if it's declared on the way from one to the other.
fn Candidates.move_to(edit self, tree: Tree, prefixes: Prefixes, node: Size) {
  var (earlier, later) = (min(@node, node), max(@node, node))
  while earlier != later {
    for declaration in tree.declarations_of(later) {
      if prefixes.get(node, declaration.prefix) is some(index) { @add(tree, index) }
    }

    parent = tree.nodes[later].parent
    (earlier, later) = (min(earlier, parent), max(earlier, parent))
  }

  @node = node
}

fn Candidates.add(edit self, tree: Tree, index: Size) {
  declaration = tree.declarations[index]
  if declaration.prefix.is_empty() { return }

  candidate = Candidate { element: tree.declarer(index), declaration: index }
  @heaps.get_or_insert(declaration.namespace, Heap()).push(candidate, comes_first)
}

// Of the elements around one node, an inner one has a greater id.
fn comes_first(a: Candidate, b: Candidate) -> Bool {
  a.element > b.element or (a.element == b.element and a.declaration < b.declaration)
}
