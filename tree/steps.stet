// Visits part of a tree in the order that it's written.

import ./tree { Tree }

pub type Step = start_tag(Size) | end_tag(Size) | leaf(Size)

pub type Steps { tree: read Tree, upcoming: Size, end: Size, open: List<Size> = [] }

// Returns the steps for the nodes from `first` up to `end`, which have to be whole subtrees.
pub fn steps(tree: Tree, first: Size, end: Size) -> Steps { Steps { tree, upcoming: first, end } }

pub Steps is Iterator {
  fn next(edit self) -> Step? {
    if @open.last() is some(element) and @tree.nodes[element].end == @upcoming {
      @open.pop()
      return :end_tag(element)
    }

    id = @upcoming
    if id >= @end { return none }

    @upcoming += 1
    if @tree.nodes[id].kind != :element { return :leaf(id) }
    @open.push(id)
    :start_tag(id)
  }
}
