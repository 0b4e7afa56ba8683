// The terms and lemmas for the proof that a search finds the first candidate, whatever came before.

part of candidates

spec fn is_heap_for(items: [Candidate], tree: Tree, namespace: Size) -> Bool {
  is_heap(items, comes_first) and every item in items {
    is_written_prefix(tree, item.declaration)
      and is_declared_on(tree, item.element, item.declaration)
      and tree.declarations[item.declaration].namespace == namespace
  }
}

spec fn lists(items: [Candidate], index: Int) -> Bool {
  any item in items { item.declaration == index }
}

spec fn has_all(items: [Candidate], tree: Tree, node: Size, namespace: Size) -> Bool {
  every index in 0..tree.declarations.size {
    if is_candidate(tree, node, namespace, index) { lists(items, index) }
  }
}

spec fn Candidates.are_in_order(self, tree: Tree) -> Bool {
  every namespace, heap in @heaps { is_heap_for(heap.items(), tree, namespace) }
}

spec fn Candidates.has(self, tree: Tree, index: Int) -> Bool {
  opaque

  tree.declarations.get(index) is some(declaration)
    and @heaps.get(declaration.namespace) is some(heap)
    and lists(heap.items(), index)
}

spec fn Candidates.keeps(self, before: Candidates, tree: Tree) -> Bool {
  every index in 0..tree.declarations.size {
    if before.has(tree, index) { @has(tree, index) }
  }
}

// Whether it has what an element's prefixes refer to at a node, up to its declaration at `end`.
spec fn Candidates.has_declared(self, tree: Tree, node: Size, element: Size, end: Int) -> Bool {
  every index in 0..tree.declarations.size {
    if is_candidate(tree, node, tree.declarations[index].namespace, index)
        and declaration_at(tree, element, tree.declarations[index].prefix) is some(own)
        and declarations_start(tree, element) <= own < end {
      @has(tree, index)
    }
  }
}

// Whether it has each candidate at a node, unless its prefix differs between the nodes `a` and `b`.
spec fn Candidates.has_all_but(self, tree: Tree, node: Size, a: Int, b: Int) -> Bool {
  every index in 0..tree.declarations.size {
    prefix = tree.declarations[index].prefix
    if is_candidate(tree, node, tree.declarations[index].namespace, index)
        and declaration_at(tree, a, prefix) == declaration_at(tree, b, prefix) {
      @has(tree, index)
    }
  }
}

proof fn top_is_first(items: [Candidate], tree: Tree, node: Size, namespace: Size) {
  require is_complete(tree)
    and is_heap_for(items, tree, namespace)
    and has_all(items, tree, node, namespace)
  require items.size > 0 and is_in_force(tree, node, items[0].declaration)
  claim first_candidate(tree, node, namespace) == items[0].declaration

  prove every at in 0..items.size { not comes_first(items[at], items[0]) } by {
    is_below_top(items, at)
  }

  prove is_first(tree, node, namespace, items[0].declaration)
}

proof fn is_below_top(items: [Candidate], at: Int) {
  require is_heap(items, comes_first) and 0 <= at < items.size
  decreases at
  claim not comes_first(items[at], items[0])

  if at > 0 { is_below_top(items, (at - 1) / 2) }
}
