// Finds the declaration that a prefix refers to at any node of a finished tree. It doesn't visit
// the node's ancestors or their declarations, since a sender chooses how many of those there are.

import ./rules { declaration_at, declarations_start, is_complete, namespace_at }
import ./tree { Tree, document_node }

// From the node `start` on, a prefix refers to this declaration.
data Change { start: Size, declaration: Size? }

pub type Prefixes { changes: Map<Text, List<Change>> = Map(), reached: Size = 0 }
  claim every _, list in @changes { is_ordered(list, @reached) }

spec fn is_ordered(changes: [Change], reached: Size) -> Bool {
  every later, change in changes {
    change.start <= reached and every earlier in 0..later { changes[earlier].start <= change.start }
  }
}

// Of the changes that a node has reached, the last one counts.
spec fn in_force(changes: [Change], id: Int) -> Size? {
  last = changes.last() else return none
  if last.start <= id { last.declaration } else { in_force(changes[..changes.size - 1], id) }
}

spec fn Prefixes.at(self, id: Int, prefix: Str) -> Size? {
  opaque

  changes = @changes.get(prefix) else return none
  in_force(changes, id)
}

pub spec fn Prefixes.count(self) -> Int { @changes.size }

pub spec fn Prefixes.text_at(self, position: Int) -> Str {
  if 0 <= position < @count() { @changes.key_at(position) } else { "" }
}

pub spec fn Prefixes.position_of(self, prefix: Str) -> Int? {
  claim match result {
    some(position) => 0 <= position < @count() and @text_at(position) == prefix
    none => every id: Int { @at(id, prefix) is none }
  }

  @changes.position(prefix)
}

// Whether the answers are right for the nodes before `end`.
pub spec fn Prefixes.agrees(self, tree: Tree, end: Int) -> Bool {
  opaque

  every id in 0..end {
    every prefix: Text { @at(id, prefix) == declaration_at(tree, id, prefix) }
  }
}

// Whether the answers from the node `start` on are those that are right for `node`.
spec fn Prefixes.continues(self, tree: Tree, start: Int, node: Int) -> Bool {
  every id in start..tree.nodes.size {
    every prefix: Text { @at(id, prefix) == declaration_at(tree, node, prefix) }
  }
}

pub fn Prefixes.new(tree: Tree) -> Prefixes {
  proved require is_complete(tree)
  claim never panics
  claim terminates
  claim result.agrees(tree, tree.nodes.size)

  var prefixes = Prefixes {}
  prefixes.enter(tree, document_node)
  for id in 1..tree.nodes.size {
    invariant prefixes.reached < id
      and prefixes.agrees(tree, id)
      and prefixes.continues(tree, id, id - 1)

    // The nodes that end here lead up from the one before to this one's parent.
    var ended = id - 1
    while ended > tree.nodes[id].parent {
      invariant tree.nodes[id].parent <= ended < id and prefixes.reached <= id

      // Earlier nodes keep their answers, and later ones have those of the node that we've reached.
      invariant prefixes.agrees(tree, id) and prefixes.continues(tree, id, ended)
      decreases ended

      prefixes.leave(tree, ended, id)
      ended = tree.nodes[ended].parent
    }

    prefixes.enter(tree, id)
  }

  prefixes
}

// Returns the namespace that a prefix stands for at a node.
pub fn Prefixes.resolve(self, tree: Tree, id: Size, prefix: Str) -> Str? {
  from tree
  proved require is_complete(tree) and @agrees(tree, tree.nodes.size) and id < tree.nodes.size
  claim never panics
  claim result == namespace_at(tree, id, prefix)

  tree.namespace_name(tree.namespace_of(try @get(id, prefix)))
}

// Returns the declaration that a prefix refers to at a node.
pub fn Prefixes.get(self, id: Size, prefix: Str) -> Size? {
  claim never panics
  claim result == @at(id, prefix)

  @get_by_position(id, try @position(prefix))
}

// Returns a prefix's position among those that the tree declares. From then on, it needn't matter
// how long the prefix is.
pub fn Prefixes.position(self, prefix: Str) -> Size? {
  claim never panics
  claim result == @position_of(prefix)

  @changes.position(prefix)
}

pub fn Prefixes.text(self, position: Size) -> Str {
  proved require position < @count()
  claim never panics
  claim result == @text_at(position)

  @changes.key_at(position)
}

// Returns the position of the prefix that's made of the one at `stem` and then a number.
pub fn Prefixes.numbered(self, stem: Size, number: Int) -> Size? {
  proved require stem < @count()
  claim never panics
  claim result == @position_of("{@text_at(stem)}{number}")

  @position("{@text(stem)}{number}")
}

pub fn Prefixes.get_by_position(self, id: Size, position: Size) -> Size? {
  proved require position < @count()
  claim never panics
  claim result == @at(id, @text_at(position))

  changes = @changes.value_at(position)
  count = changes.partition_point(change => change.start <= id)
  if count == 0 { none } else { changes[count - 1].declaration }
}

// Puts a node's own declarations in force.
fn Prefixes.enter(edit self, tree: Tree, node: Size) {
  proved require is_complete(tree) and @reached <= node < tree.nodes.size
  proved require @agrees(tree, node)
  proved require if node == document_node {
    @changes.is_empty()
  } else {
    @continues(tree, node, tree.nodes[node].parent)
  }

  claim never panics
  claim @reached <= node and @agrees(tree, node) and @continues(tree, node, node)

  for index in tree.declarations_from(node)..tree.declarations_from(node + 1) {
    invariant @reached <= node and @agrees(tree, node)
    invariant every id in node..tree.nodes.size {
      every prefix: Text {
        @at(id, prefix)
          == if is_among(tree, node, prefix, index) {
            declaration_at(tree, node, prefix)
          } else {
            (old self).at(id, prefix)
          }
      }
    }

    @record(tree.declarations[index].prefix, Change { start: node, declaration: index })
  }
}

// Puts back what a node's declarations hid, from the node `start` on.
fn Prefixes.leave(edit self, tree: Tree, node: Size, start: Size) {
  proved require is_complete(tree) and 0 < node < start < tree.nodes.size and @reached <= start
  proved require @agrees(tree, start) and @continues(tree, start, node)
  claim never panics
  claim @reached <= start and @agrees(tree, start)
  claim @continues(tree, start, tree.nodes[node].parent)

  parent = tree.nodes[node].parent
  for index in tree.declarations_from(node)..tree.declarations_from(node + 1) {
    invariant @reached <= start and @agrees(tree, start)
    invariant every id in start..tree.nodes.size {
      every prefix: Text {
        @at(id, prefix) == declaration_at(
          tree,
          if is_among(tree, node, prefix, index) { parent } else { node },
          prefix,
        )
      }
    }

    prefix = tree.declarations[index].prefix
    @record(prefix, Change { start, declaration: @get(parent, prefix) })
  }
}

// Whether one of a node's own declarations, before the one at `end`, is of this prefix.
spec fn is_among(tree: Tree, node: Size, prefix: Str, end: Int) -> Bool {
  declaration_at(tree, node, prefix) is some(index)
    and declarations_start(tree, node) <= index < end
}

fn Prefixes.record(edit self, prefix: Str, change: Change) {
  proved require @reached <= change.start
  claim never panics
  claim @reached == change.start
  claim every id: Int {
    every other: Text {
      @at(id, other)
        == if other == prefix and id >= change.start {
          change.declaration
        } else {
          (old self).at(id, other)
        }
    }
  }

  @reached = change.start
  @changes.get_or_insert(prefix, []).push(change)
}
