// Checks a rewrite's edits, and puts them in the order that the envelope is written.

import ./edits { Element, Rewrite, RewriteError }
import ./places { find_place, next_node }

// An element to write inside `parent`, ahead of the envelope's node `next`.
pub data Move { next: Size, parent: Size, is_replacement: Bool, position: Size, element: Element }

pub data Schedule {
  is_gone: List<Bool>,  // Whether each of the envelope's nodes is taken out.
  moves: List<Move>,
}

pub fn Schedule.new(rewrite: Rewrite) -> Schedule fails RewriteError {
  var moves = list_moves(rewrite)
  is_gone = find_gone(rewrite)
  refuse_conflicts(rewrite, is_gone)

  moves.sort_by(move => move.rank())
  Schedule { is_gone, moves }
}

// Of the places ahead of one node, a deeper one comes first, and its parent has a greater id.
fn Move.rank(self) -> (Size, Int, Bool, Size) { (@next, -@parent, @is_replacement, @position) }

// Fails at the first edit that's bad by itself.
fn list_moves(rewrite: Rewrite) -> List<Move> fails RewriteError {
  var moves = List<Move>()
  for position, each in rewrite.edits {
    if each.element() is some(element) and not has_element(rewrite, element) {
      fail :not_an_element(position)
    }

    (parent, step) = find_place(rewrite.envelope, each.place()) else fail :bad_place(position)
    if each.element() is some(element) {
      next = next_node(rewrite.envelope, step)
      moves.push(Move { next, parent, is_replacement: each is :replace(_), position, element })
    }
  }

  moves
}

fn has_element(rewrite: Rewrite, element: Element) -> Bool {
  rewrite.sources.get(element.source) is some(source) and source.tree.is_element(element.id)
}

fn find_gone(rewrite: Rewrite) -> List<Bool> {
  nodes = rewrite.envelope.nodes
  var is_gone = List.filled(nodes.size, false)
  for each in rewrite.edits {
    if each.node() is some(id) { is_gone[id] = true }
  }

  for id in 1..nodes.size {
    if is_gone[nodes[id].parent] { is_gone[id] = true }
  }

  is_gone
}

fn refuse_conflicts(rewrite: Rewrite, is_gone: [Bool]) fails RewriteError {
  var is_taken = List.filled(is_gone.size, false)
  for position, each in rewrite.edits {
    (parent, _) = find_place(rewrite.envelope, each.place()) else panic("its place was checked")
    if is_gone[parent] { fail :conflict(position) }
    if each.node() is some(id) {
      if is_taken[id] { fail :conflict(position) }
      is_taken[id] = true
    }
  }
}
