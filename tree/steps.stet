// Visits part of a tree in the order that it's written.

import ./rules { is_nested }
import ./tree { Node, Tree }

pub type Step = start_tag(Size) | end_tag(Size) | leaf(Size)

pub fn Step.node(self) -> Size {
  match self {
    :start_tag(id) | :end_tag(id) | :leaf(id) => id
  }
}

pub type Steps {
  pub readonly nodes: [Node],
  pub readonly upcoming: Size,
  pub readonly end: Size,
  pub readonly open: List<Size> = [],
  pub readonly first: ProofOnly<Size>,
}
  claim are_subtrees(@nodes, @first, @end) and @first <= @upcoming <= @end
  // The open elements lead down to the upcoming node, and the nodes after the innermost have ended.
  claim every k, id in @open {
    @first <= id < @upcoming <= @nodes[id].end
      and @nodes[id].kind == :element
      and @nodes[id].parent == if k == 0 { @nodes[@first].parent } else { @open[k - 1] }
  }
  claim every id in @first..@upcoming {
    @nodes[id].end <= @upcoming or (@open.size > 0 and id <= @open[@open.size - 1])
  }

// Whether the nodes from `first` up to `end` are some children of one parent, with all that's in
// them.
pub spec fn are_subtrees(nodes: [Node], first: Size, end: Size) -> Bool {
  is_nested(nodes) and 0 < first < end <= nodes.size and every id in first..end {
    nodes[id].end <= end and (nodes[id].parent >= first or nodes[id].parent == nodes[first].parent)
  }
}

// The node that the upcoming one is in.
pub spec fn Steps.innermost(self) -> Int { @open.last() else @nodes[@first].parent }

pub spec fn Steps.left(self) -> Int { 2 * (@end - @upcoming) + @open.size }

// Returns the steps for the nodes from `first` up to `end`.
pub fn steps(tree: Tree, first: Size, end: Size) -> Steps {
  proved require are_subtrees(tree.nodes, first, end)

  Steps { nodes: tree.nodes, upcoming: first, end, first: proof_only(first) }
}

pub Steps is Iterator {
  fn next(edit self) -> Step? {
    spec was = old self
    claim never panics
    claim @nodes == was.nodes and @first == was.first and @end == was.end
    claim match result {
      some(:start_tag(id)) => was.comes_to(id)
        and @nodes[id].kind == :element
        and @upcoming == id + 1
        and @open == was.open + [id]
      some(:leaf(id)) => was.comes_to(id)
        and @nodes[id].kind != :element
        and @upcoming == id + 1
        and @open == was.open
      some(:end_tag(id)) =>
        was.open == @open + [id] and @upcoming == was.upcoming and @nodes[id].end == @upcoming
      none =>
        @open.is_empty() and was.open.is_empty() and @upcoming == @end and was.upcoming == @end
    }

    if @open.last() is some(element) and @nodes[element].end == @upcoming {
      @open.pop()
      return :end_tag(element)
    }

    id = @upcoming
    if id >= @end { return none }

    @upcoming += 1
    if @nodes[id].kind != :element { return :leaf(id) }
    @open.push(id)
    :start_tag(id)
  }
}

// Passes over the rest of the innermost open element, and its end tag.
pub fn Steps.skip_rest(edit self) {
  spec was = old self
  proved require not @open.is_empty()
  claim never panics
  claim @nodes == was.nodes and @first == was.first and @end == was.end
  claim @open == was.open[..was.open.size - 1] and @upcoming == @nodes[was.innermost()].end

  element = @open.pop() else panic("an element is open")
  @upcoming = @nodes[element].end
}

spec fn Steps.comes_to(self, id: Size) -> Bool {
  id == @upcoming and id < @end and @nodes[id].parent == @innermost()
}
