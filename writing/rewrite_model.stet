// What a rewrite has to do, for claims about it. Nothing here is built, and nothing here uses the
// code that checks or orders its edits.

import ./edits { Edit, Rewrite, RewriteError }
import ./model { Seen }
import ./places { node_after, parent_at }

// Whether an edit removes or replaces this node of the envelope, or an element that it's in.
pub spec fn is_taken_out(rewrite: Rewrite, id: Int) -> Bool {
  opaque

  any each in rewrite.edits {
    each.node() is some(node)
      and rewrite.envelope.tree.nodes.get(node) is some(gone)
      and node <= id < gone.end
  }
}

pub spec fn lacks_element(rewrite: Rewrite, each: Edit) -> Bool {
  element = each.element() else return false
  source = rewrite.sources.get(element.source) else return true
  source.tree.nodes.get(element.id)?.kind != :element
}

// Whether there's an edit at this position, and it's bad by itself.
pub spec fn is_bad(rewrite: Rewrite, position: Int) -> Bool {
  each = rewrite.edits.get(position) else return false
  lacks_element(rewrite, each) or parent_at(rewrite.envelope.tree, each.place()) is none
}

pub spec fn is_in_conflict(rewrite: Rewrite, position: Int) -> Bool {
  each = rewrite.edits.get(position) else return false
  (parent_at(rewrite.envelope.tree, each.place()) is some(parent) and is_taken_out(rewrite, parent))
    or (each.node() is some(node)
      and any earlier in 0..position { rewrite.edits[earlier].node() == node })
}

pub spec fn none_is_bad(rewrite: Rewrite, end: Int) -> Bool {
  every position in 0..end { not is_bad(rewrite, position) }
}

pub spec fn none_is_in_conflict(rewrite: Rewrite, end: Int) -> Bool {
  every position in 0..end { not is_in_conflict(rewrite, position) }
}

pub spec fn is_allowed(rewrite: Rewrite) -> Bool {
  none_is_bad(rewrite, rewrite.edits.size) and none_is_in_conflict(rewrite, rewrite.edits.size)
}

// Whether this is the first reason that applies, as far as the edits alone can say.
pub spec fn is_reason(rewrite: Rewrite, error: RewriteError) -> Bool {
  match error {
    :not_an_element(at) =>
      is_bad(rewrite, at) and none_is_bad(rewrite, at) and lacks_element(rewrite, rewrite.edits[at])
    :bad_place(at) => is_bad(rewrite, at)
      and none_is_bad(rewrite, at)
      and not lacks_element(rewrite, rewrite.edits[at])
    :conflict(at) => none_is_bad(rewrite, rewrite.edits.size)
      and is_in_conflict(rewrite, at)
      and none_is_in_conflict(rewrite, at)
    :too_large => is_allowed(rewrite)
  }
}

// A piece of a result: one of the envelope's nodes without its children, or all of the element that
// the edit at a position puts in.
pub spec type Part = kept(Int) | moved(Int)

pub spec fn is_part(rewrite: Rewrite, part: Part) -> Bool {
  match part {
    :kept(id) => 0 <= id < rewrite.envelope.tree.nodes.size and not is_taken_out(rewrite, id)
    :moved(position) => rewrite.edits.get(position) is some(each) and each.element() is not none
  }
}

// The node of the envelope that a part goes in.
pub spec fn parent_of(rewrite: Rewrite, part: Part) -> Int {
  match part {
    :kept(id) => rewrite.envelope.tree.nodes.get(id)?.parent else 0
    :moved(position) => {
      each = rewrite.edits.get(position) else return 0
      parent_at(rewrite.envelope.tree, each.place()) else 0
    }
  }
}

// The parts come in this order. Ahead of each of the envelope's nodes there's first what goes last
// in the elements that end there, from the innermost out. Then come the elements added before it in
// the list's order, and then its replacement or itself.
pub spec fn rank(rewrite: Rewrite, part: Part) -> (Int, Int, Int, Int) {
  outward = -parent_of(rewrite, part)
  match part {
    :kept(id) => (id, outward, 2, 0)
    :moved(position) => {
      each = rewrite.edits.get(position) else return (0, 0, 0, 0)
      next = node_after(rewrite.envelope.tree, each.place())
      (next, outward, if each is :add(_) { 0 } else { 1 }, position)
    }
  }
}

// How many nodes a part has.
pub spec fn size_of(rewrite: Rewrite, part: Part) -> Int {
  match part {
    :kept(_) => 1
    :moved(position) => {
      element = rewrite.edits.get(position)?.element() else return 0
      source = rewrite.sources.get(element.source) else return 0
      node = source.tree.nodes.get(element.id) else return 0
      node.end - element.id
    }
  }
}

// A part, and the id that its first node has in the result.
pub spec data Piece { part: Part, start: Int }

pub spec data Layout { pieces: List<Piece> }

// Whether a reader finds at a piece just what its part had in the envelope or the source.
pub spec fn is_copied(seen: Seen, rewrite: Rewrite, piece: Piece) -> Bool {
  opaque

  match piece.part {
    :kept(id) => id == 0 or seen.node(piece.start).is_copy(rewrite.envelope.tree, id)
    :moved(position) => {
      element = rewrite.edits.get(position)?.element() else return false
      source = rewrite.sources.get(element.source) else return false
      0 <= element.id < source.tree.nodes.size
        and seen.has_element(piece.start, source.tree, element.id)
    }
  }
}

pub spec fn has_piece(pieces: [Piece], part: Part, start: Int) -> Bool {
  any piece in pieces { piece.part == part and piece.start == start }
}

pub spec fn has_part(pieces: [Piece], part: Part) -> Bool {
  any piece in pieces { piece.part == part }
}

// Whether the pieces follow each other with no gap, in order and so with no repeat, and make up all
// of the first `size` nodes.
pub spec fn are_in_a_row(pieces: [Piece], rewrite: Rewrite, size: Int) -> Bool {
  last = pieces.last() else return false
  pieces[0].start == 0
    and last.start + size_of(rewrite, last.part) == size
    and every k in 1..pieces.size {
      before = pieces[k - 1]
      pieces[k].start == before.start + size_of(rewrite, before.part)
        and rank(rewrite, before.part) < rank(rewrite, pieces[k].part)
    }
}

// Whether the nodes so far are these pieces, each a copy of a part and inside the right parent.
pub spec fn is_made_of(seen: Seen, rewrite: Rewrite, pieces: [Piece]) -> Bool {
  opaque

  are_in_a_row(pieces, rewrite, seen.nodes.size) and every piece in pieces {
    is_part(rewrite, piece.part)
      and 0 <= piece.start < piece.start + size_of(rewrite, piece.part) <= seen.nodes.size
      and is_copied(seen, rewrite, piece)
      and has_piece(pieces, :kept(parent_of(rewrite, piece.part)), seen.node(piece.start).parent)
  }
}

// Whether the document has each part of a rewrite once, at its place, and nothing else.
pub spec fn is_rewritten(seen: Seen, rewrite: Rewrite) -> Bool {
  opaque

  seen.current == 0 and any layout: Layout { lays_out(layout, seen, rewrite) }
}

pub spec fn lays_out(layout: Layout, seen: Seen, rewrite: Rewrite) -> Bool {
  opaque

  is_made_of(seen, rewrite, layout.pieces) and every part: Part {
    if is_part(rewrite, part) { has_part(layout.pieces, part) }
  }
}
