// The edits that a caller asks for in a rewrite, and why it may be refused.

import ./places { Place }
import ../tree/indexed { IndexedTree }

// An element of one of a rewrite's sources. `source` is a position in their list, from 0.
pub data Element { source: Int, id: Int }

pub data Addition { place: Place, element: Element }

pub data Replacement { node: Int, element: Element }

// One change to an envelope. A node is taken out with all that's in it.
pub type Edit = add(Addition) | remove(Int) | replace(Replacement)

// The first three have the position in the list, from 0, of the first such edit.
pub type RewriteError =
  | not_an_element(Int)  // What it moves isn't an element of one of the sources.
  | bad_place(Int)       // Its place or its node isn't inside one of the envelope's elements.
  | conflict(Int)        // That's inside what's taken out, or an earlier edit takes out its node.
  | too_large            // The text would have more bytes than the limit.

pub data Rewrite { envelope: read IndexedTree, sources: List<read IndexedTree>, edits: [Edit] }

// Returns where an edit is made. One that takes out a node is made before that node.
pub fn Edit.place(self) -> Place {
  match self {
    :add(addition) => addition.place
    :remove(node) => :before(node)
    :replace(replacement) => :before(replacement.node)
  }
}

// Returns the element that an edit puts in, if it puts one in.
pub fn Edit.element(self) -> Element? {
  match self {
    :add(addition) => addition.element
    :remove(_) => none
    :replace(replacement) => replacement.element
  }
}

// Returns the node that an edit takes out, if it takes one out.
pub fn Edit.node(self) -> Int? {
  match self {
    :add(_) => none
    :remove(node) => node
    :replace(replacement) => replacement.node
  }
}
