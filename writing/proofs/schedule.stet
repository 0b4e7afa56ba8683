// The terms for the proof that a schedule has each of a rewrite's edits, in order.

part of schedule

// Whether a move is the one for the edit at its position.
pub spec fn Move.is_for(self, rewrite: Rewrite) -> Bool {
  each = rewrite.edits.get(@position) else return false
  each.element() == @element
    and not lacks_element(rewrite, each)
    and parent_at(rewrite.envelope.tree, each.place()) == @parent
    and node_after(rewrite.envelope.tree, each.place()) == @next
    and @is_replacement == (each is not :add(_))
}

// Whether there's one move for each edit before `end` that has an element, and no other.
pub spec fn are_moves_for(moves: [Move], rewrite: Rewrite, end: Int) -> Bool {
  every move in moves { move.is_for(rewrite) and move.position < end }
    and every position in 0..end {
      if is_part(rewrite, :moved(position)) {
        any move in moves { move.position == position }
      }
    }
    and every later in 0..moves.size {
      every earlier in 0..later { moves[earlier].position != moves[later].position }
    }
}

pub spec fn are_in_order(moves: [Move]) -> Bool {
  every later in 0..moves.size {
    every earlier in 0..later { moves[earlier].rank() < moves[later].rank() }
  }
}

pub spec fn marks_gone(is_gone: [Bool], rewrite: Rewrite) -> Bool {
  is_gone.size == rewrite.envelope.tree.nodes.size
    and every id in 0..is_gone.size { is_gone[id] == is_taken_out(rewrite, id) }
}

// Whether one of the edits before `end` takes out this very node.
spec fn is_named(rewrite: Rewrite, id: Int, end: Int) -> Bool {
  any position in 0..end {
    position < rewrite.edits.size and rewrite.edits[position].node() == id
  }
}

// A node is taken out by an edit of its own, or with its parent.
proof fn goes_with_parent(rewrite: Rewrite, id: Size) {
  require 0 < id < rewrite.envelope.tree.nodes.size
  claim is_taken_out(rewrite, id)
    == (is_named(rewrite, id, rewrite.edits.size)
      or is_taken_out(rewrite, rewrite.envelope.tree.nodes[id].parent))
}

pub proof fn document_stays(rewrite: Rewrite) {
  require none_is_bad(rewrite, rewrite.edits.size)
  claim not is_taken_out(rewrite, 0)
}
