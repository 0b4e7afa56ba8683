// Finds where a moved element hides the envelope's prefixes. A declaration that a value needs is
// written as it is, so a name that adopted the same prefix would change its namespace.

import ./around { Around }
import ../tree/rules { declaration_at, is_complete, is_declared_on, is_in_force }
import ../tree/tree { Tree }

// The nodes at which each of the envelope's declarations is hidden.
pub type Hidden { nodes: Map<Size, Nodes> = Map() }

pub spec fn Hidden.covers(self, declaration: Size, id: Int) -> Bool {
  @nodes.get(declaration) is some(nodes) and nodes.covers(id)
}

// Whether a declaration is on a node or one of its ancestors.
pub spec fn is_declared_around(tree: Tree, id: Int, index: Size) -> Bool {
  opaque

  any outer in 0..tree.nodes.size {
    is_declared_on(tree, outer, index) and outer <= id < tree.nodes[outer].end
  }
}

// Whether a node is inside a declaration of this prefix that a value needs, and that the place
// doesn't share.
pub spec fn is_hidden(
  tree: Tree,
  id: Int,
  prefix: Str,
  by_values: Set<Size>,
  shared: Set<Size>,
) -> Bool {
  any index in by_values {
    not shared.has(index)
      and tree.declarations.get(index)?.prefix == prefix
      and is_declared_around(tree, id, index)
  }
}

pub fn Hidden.nowhere() -> Hidden { Hidden {} }

// `shared` has the declarations that the place has already, which hide nothing.
pub fn Hidden.new(tree: Tree, by_values: Set<Size>, shared: Set<Size>, around: Around) -> Hidden {
  proved require is_complete(tree) and every index in by_values { index < tree.declarations.size }
  claim never panics
  claim every own: Size {
    every id: Int {
      if is_in_force(around.envelope.tree, around.parent, own) {
        result.covers(own, id)
          == is_hidden(tree, id, around.envelope.tree.declarations[own].prefix, by_values, shared)
      }
    }
  }

  hiders = by_values.difference(shared).into_list().sorted()
  var hidden = Hidden {}
  for count, index in hiders {
    invariant every _, nodes in hidden.nodes {
      every later in count..hiders.size { nodes.last_start() <= tree.declarer(hiders[later]) }
    }

    invariant every own: Size {
      every id: Int {
        hidden.covers(own, id) == any k in 0..count {
          declaration_at(around.envelope.tree, around.parent, tree.declarations[hiders[k]].prefix)
              == own
            and is_declared_around(tree, id, hiders[k])
        }
      }
    }

    if around.declaration_of(tree.declarations[index].prefix) is some(own) {
      element = tree.declarer(index)
      hidden.nodes.get_or_insert(own, Nodes {}).add(element, tree.nodes[element].end)
    }
  }

  hidden
}

pub fn Hidden.is_empty(self) -> Bool { @nodes.is_empty() }

// Whether one of the envelope's declarations is hidden at a node of the moved element.
pub fn Hidden.has(self, declaration: Size, id: Size) -> Bool {
  claim never panics
  claim result == @covers(declaration, id)

  @nodes.get(declaration) is some(nodes) and nodes.has(id)
}

data Range { start: Size, end: Size }

// A set of nodes.
type Nodes { ranges: List<Range> = [] }
  // Each range reaches as far as those before it, so only the last to have begun need be looked at.
  claim every later, range in @ranges {
    every earlier in 0..later {
      @ranges[earlier].start <= range.start and @ranges[earlier].end <= range.end
    }
  }

spec fn Nodes.covers(self, id: Int) -> Bool {
  opaque

  any range in @ranges { range.start <= id < range.end }
}

spec fn Nodes.last_start(self) -> Int { @ranges.last()?.start else 0 }

// Adds the nodes from `start` up to `end`.
fn Nodes.add(edit self, start: Size, end: Size) {
  proved require @last_start() <= start
  claim @last_start() == start
  claim every id: Int { @covers(id) == ((old self).covers(id) or start <= id < end) }

  @ranges.push(Range { start, end: max(end, @ranges.last()?.end else 0) })
}

fn Nodes.has(self, id: Size) -> Bool {
  claim never panics
  claim result == @covers(id)

  count = @ranges.partition_point(range => range.start <= id)
  count > 0 and id < @ranges[count - 1].end
}
