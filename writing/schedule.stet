// Checks a rewrite's edits, and puts them in the order that the envelope is written.

part proofs/schedule

import ./edits { Element, Rewrite, RewriteError }
import ./places { find_place, next_node, node_after, parent_at }
import ./rewrite_model { is_allowed, is_part, is_reason, is_taken_out, lacks_element, none_is_bad }

// An element to write inside `parent`, ahead of the envelope's node `next`.
pub data Move { next: Size, parent: Size, is_replacement: Bool, position: Size, element: Element }

pub data Schedule {
  is_gone: List<Bool>,  // Whether each of the envelope's nodes is taken out.
  moves: List<Move>,
}

pub spec fn Schedule.is_for(self, rewrite: Rewrite) -> Bool {
  is_allowed(rewrite)
    and marks_gone(@is_gone, rewrite)
    and are_moves_for(@moves, rewrite, rewrite.edits.size)
    and are_in_order(@moves)
}

pub fn Schedule.new(rewrite: Rewrite) -> Schedule fails RewriteError {
  claim never panics
  claim terminates
  claim if succeeds { result.is_for(rewrite) }
  claim if fails RewriteError(error) { is_reason(rewrite, error) and error != :too_large }

  var moves = list_moves(rewrite)
  is_gone = find_gone(rewrite)
  refuse_conflicts(rewrite, is_gone)

  put_in_order(edit moves, rewrite)
  Schedule { is_gone, moves }
}

fn put_in_order(edit moves: List<Move>, rewrite: Rewrite) {
  proved require are_moves_for(moves, rewrite, rewrite.edits.size)
  claim are_moves_for(moves, rewrite, rewrite.edits.size) and are_in_order(moves)

  moves.sort_by(move => move.rank())
}

// Of the places ahead of one node, a deeper one comes first, and its parent has a greater id.
pub fn Move.rank(self) -> (Size, Int, Bool, Size) { (@next, -@parent, @is_replacement, @position) }

// Fails at the first edit that's bad by itself.
fn list_moves(rewrite: Rewrite) -> List<Move> fails RewriteError {
  claim never panics
  claim if succeeds { none_is_bad(rewrite, rewrite.edits.size) }
  claim if succeeds { are_moves_for(result, rewrite, rewrite.edits.size) }
  claim if fails RewriteError(error) { is_reason(rewrite, error) and error != :too_large }

  var moves = List<Move>()
  for position, each in rewrite.edits {
    invariant none_is_bad(rewrite, position) and are_moves_for(moves, rewrite, position)

    if each.element() is some(element) and not has_element(rewrite, element) {
      fail :not_an_element(position)
    }

    (parent, step) = find_place(rewrite.envelope.tree, each.place()) else fail :bad_place(position)
    if each.element() is some(element) {
      next = next_node(rewrite.envelope.tree, step)
      moves.push(Move { next, parent, is_replacement: each is :replace(_), position, element })
    }
  }

  moves
}

fn has_element(rewrite: Rewrite, element: Element) -> Bool {
  rewrite.sources.get(element.source) is some(source) and source.tree.is_element(element.id)
}

fn find_gone(rewrite: Rewrite) -> List<Bool> {
  proved require none_is_bad(rewrite, rewrite.edits.size)
  claim never panics
  claim marks_gone(result, rewrite)

  nodes = rewrite.envelope.tree.nodes
  var is_gone = List.filled(nodes.size, false)
  for position, each in rewrite.edits {
    invariant every id in 0..nodes.size { is_gone[id] == is_named(rewrite, id, position) }

    if each.node() is some(id) { is_gone[id] = true }
  }

  for id in 1..nodes.size {
    invariant every done in 0..id { is_gone[done] == is_taken_out(rewrite, done) }
    invariant every later in id..nodes.size {
      is_gone[later] == is_named(rewrite, later, rewrite.edits.size)
    }

    // A parent comes before its children, so one pass marks all that's inside it.
    proof goes_with_parent(rewrite, id)
    if is_gone[nodes[id].parent] { is_gone[id] = true }
  }

  is_gone
}

fn refuse_conflicts(rewrite: Rewrite, is_gone: [Bool]) fails RewriteError {
  proved require none_is_bad(rewrite, rewrite.edits.size)
  proved require marks_gone(is_gone, rewrite)
  claim never panics
  claim if succeeds { is_allowed(rewrite) }
  claim if fails RewriteError(error) { is_reason(rewrite, error) and error != :too_large }

  // Whether an earlier edit removes or replaces each node.
  var was_named = List.filled(is_gone.size, false)
  for position, each in rewrite.edits {
    invariant every id in 0..was_named.size { was_named[id] == is_named(rewrite, id, position) }

    (parent, _) =
      find_place(rewrite.envelope.tree, each.place()) else panic("its place was checked")
    if is_gone[parent] { fail :conflict(position) }
    if each.node() is some(id) {
      if was_named[id] { fail :conflict(position) }
      was_named[id] = true
    }
  }
}
