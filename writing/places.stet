// The places in an envelope where an element can go.

import ../tree/steps { Step }
import ../tree/tree { Tree }

// Where an element goes in an envelope.
pub type Place =
  | last_in(Int)  // After everything else in this element.
  | before(Int)   // Directly before this node, in the same parent.

// The element that a place is in, if it's in one.
pub spec fn parent_at(tree: Tree, place: Place) -> Size? {
  parent = match place {
    :last_in(id) => id
    :before(id) => tree.nodes.get(id)?.parent else -1
  }

  if 0 <= parent < tree.nodes.size and tree.nodes[parent].kind == :element { parent } else { none }
}

// The id of the first node that comes after a place.
pub spec fn node_after(tree: Tree, place: Place) -> Int {
  match place {
    :last_in(id) => tree.nodes.get(id)?.end else 0
    :before(id) => id
  }
}

// Returns the element that a place is in, and the step that comes directly after the place.
pub fn find_place(tree: Tree, place: Place) -> (Size, Step)? {
  match place {
    :last_in(id) => if tree.is_element(id) { (id, :end_tag(id)) } else { none }
    :before(id) => {
      node = try tree.nodes.get(id)
      if not tree.is_element(node.parent) { return none }
      (node.parent, if node.kind == :element { :start_tag(id) } else { :leaf(id) })
    }
  }
}

// Returns the first node that begins at or after a step.
pub fn next_node(tree: Tree, step: Step) -> Size {
  match step {
    :start_tag(id) | :leaf(id) => id
    :end_tag(id) => tree.nodes[id].end
  }
}
