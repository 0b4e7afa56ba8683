// The terms and lemmas for the proof that a search only skips prefixes that are bound, and ends.

part of runs

spec fn holds(tree: Tree, prefix: Str, first: Int, run: Run) -> Bool {
  run.size > 0
    and every id in run.start..run.end { are_bound(tree, id, prefix, first, first + run.size) }
}

// Each bound prefix has a declaration of its own.
proof fn few_are_bound(tree: Tree, node: Int, prefix: Str, first: Int, end: Int) {
  require is_complete(tree) and 0 <= node < tree.nodes.size
  require first <= end and are_bound(tree, node, prefix, first, end)
  claim end - first <= tree.declarations.size

  declared = tree.declarations.map(each => each.prefix.bytes)
  prove every number in first..end { declared.has(prefix.bytes + signed_decimal(number)) } by {
    is_declared(tree, node, prefix, number)
  }

  pigeonhole(range_list(first, end), number => prefix.bytes + signed_decimal(number), declared)
}

pub proof fn is_declared(tree: Tree, node: Int, prefix: Str, number: Int) {
  require is_complete(tree) and 0 <= node < tree.nodes.size and is_bound(tree, node, prefix, number)
  claim tree.declarations.map(each => each.prefix.bytes).has(prefix.bytes + signed_decimal(number))

  prove declaration_at(tree, node, "{prefix}{number}") is some(index)
    and index < tree.declarations.size
    and tree.declarations[index].prefix == "{prefix}{number}"
}

// A descendant can declare a prefix again, but can't unbind it.
proof fn stays_bound(tree: Tree, element: Size, id: Size, prefix: Str) {
  require is_complete(tree)
    and element < tree.nodes.size
    and element <= id < tree.nodes[element].end
  require declaration_at(tree, element, prefix) is not none
  decreases id
  claim declaration_at(tree, id, prefix) is not none

  if id > element { stays_bound(tree, element, tree.nodes[id].parent, prefix) }
}
