// The terms and lemmas for the proof that a rewrite writes each of its parts once, in order.
//
// A place in the envelope is known by the node after it and the element that it's in. The walk
// comes to each place that isn't taken out, in the order of their ranks, so it passes no move by.

part of rewrite

// Whether a move is at a place that's still there.
spec fn is_placed(move: Move, rewrite: Rewrite) -> Bool {
  tree = rewrite.envelope.tree
  tree.is_element(move.parent)
    and not is_taken_out(rewrite, move.parent)
    and move.parent < move.next <= tree.nodes[move.parent].end
    and (move.next == tree.nodes[move.parent].end
      or tree.nodes.get(move.next)?.parent == move.parent)
}

// Whether a move is at the place that's ahead of `next` in `parent`, or at a later one.
spec fn is_from(move: Move, next: Int, parent: Int) -> Bool {
  move.next > next or (move.next == next and move.parent <= parent)
}

// Whether each of a rewrite's sources is matched with its envelope, at the source's own position.
spec fn are_for(matches: [Matches], rewrite: Rewrite) -> Bool {
  matches.size == rewrite.sources.size and every k, each in matches {
    identical(each.source, rewrite.sources[k]) and identical(each.envelope, rewrite.envelope)
  }
}

// Whether just a move's element has been written, inside the one that was open.
spec fn has_moved(seen: Seen, before: Seen, rewrite: Rewrite, move: Move) -> Bool {
  piece = Piece { part: :moved(move.position), start: before.nodes.size }
  seen.extends(before)
    and piece.start < seen.nodes.size == piece.start + size_of(rewrite, piece.part)
    and is_copied(seen, rewrite, piece)
    and seen.node(piece.start).parent == before.current
    and seen.current == before.current
}

// The walk is ahead of the node `next` in `parent`, and has made the first `done` moves.
spec data Progress { next: Int, parent: Int, done: Int, pieces: List<Piece>, last: Part }

spec fn Progress.start() -> Progress {
  Progress {
    next: 1,
    parent: 0,
    done: 0,
    pieces: [Piece { part: :kept(0), start: 0 }],
    last: :kept(0),
  }
}

spec fn Progress.with_part(self, part: Part, before: Seen) -> Progress {
  Progress { ..self, pieces: @pieces + [Piece { part, start: before.nodes.size }], last: part }
}

spec fn Progress.with_move(self, move: Move, before: Seen) -> Progress {
  Progress { ..@with_part(:moved(move.position), before), done: @done + 1 }
}

spec fn Progress.with_node(self, tree: Tree, before: Seen) -> Progress {
  parent = if tree.nodes.get(@next)?.kind == :element { @next } else { @parent }
  Progress { ..@with_part(:kept(@next), before), next: @next + 1, parent }
}

spec fn Progress.with_end_tag(self, tree: Tree) -> Progress {
  Progress { ..self, parent: tree.nodes.get(@parent)?.parent else 0 }
}

spec fn Progress.holds(self, seen: Seen, rewrite: Rewrite, schedule: Schedule) -> Bool {
  opaque

  has_written(seen, rewrite, @pieces, @last)
    and has_piece(@pieces, :kept(@parent), seen.current)
    and 0 <= @done <= schedule.moves.size
    and @has_all(rewrite, schedule.moves)
    and @is_ahead_of_rest(rewrite, schedule.moves)
}

// Whether the pieces have all that the walk has passed.
spec fn Progress.has_all(self, rewrite: Rewrite, moves: [Move]) -> Bool {
  every id in 0..@next { is_taken_out(rewrite, id) or has_part(@pieces, :kept(id)) }
    and every k, move in moves { k >= @done or has_part(@pieces, :moved(move.position)) }
}

// Whether the walk hasn't passed any other move, and all that's left comes after the last piece.
spec fn Progress.is_ahead_of_rest(self, rewrite: Rewrite, moves: [Move]) -> Bool {
  last = rank(rewrite, @last)
  last < (@next, -@parent, 2, 0) and every k, move in moves {
    k < @done or (is_from(move, @next, @parent) and last < rank_of(move))
  }
}

// Whether the moves that are left are all at later places.
spec fn Progress.has_no_move(self, rewrite: Rewrite, moves: [Move]) -> Bool {
  every k, move in moves {
    k < @done or (is_placed(move, rewrite) and is_from(move, @next, @parent - 1))
  }
}

spec fn rank_of(move: Move) -> (Int, Int, Int, Int) {
  (move.next, -move.parent, if move.is_replacement { 1 } else { 0 }, move.position)
}

// Whether what's been written is these pieces, of which `last` is the last.
spec fn has_written(seen: Seen, rewrite: Rewrite, pieces: [Piece], last: Part) -> Bool {
  opaque

  is_made_of(seen, rewrite, pieces)
    and pieces.last() is some(end)
    and end.part == last
    and every piece in pieces {
      if piece.part is :kept(id) {
        is_kept(seen.node(piece.start), rewrite.envelope.tree, id) and (id > 0 or piece.start == 0)
      }
    }
}

proof fn starts_with_document(rewrite: Rewrite, schedule: Schedule) {
  require schedule.is_for(rewrite)
  claim Progress.start().holds(Seen.empty(), rewrite, schedule)

  pieces = Progress.start().pieces
  starts_with_built_ins(rewrite.envelope.tree)
  document_stays(rewrite)
  prove is_made_of(Seen.empty(), rewrite, pieces)
}

proof fn can_write(at: Progress, seen: Seen, rewrite: Rewrite, schedule: Schedule) {
  require at.holds(seen, rewrite, schedule)
  claim 0 <= seen.current < seen.nodes.size
    and is_kept(seen.innermost(), rewrite.envelope.tree, at.parent)
  claim not is_taken_out(rewrite, at.parent)
}

// If the next move isn't at this place, then none is.
proof fn is_clear(at: Progress, seen: Seen, rewrite: Rewrite, schedule: Schedule) {
  require schedule.is_for(rewrite)
  require at.holds(seen, rewrite, schedule)
  require if schedule.moves.get(at.done) is some(move) {
    at.parent == 0 or move.next != at.next or move.parent != at.parent
  }

  claim at.has_no_move(rewrite, schedule.moves)
}

proof fn after_move(at: Progress, seen: Seen, before: Seen, rewrite: Rewrite, schedule: Schedule) {
  require schedule.is_for(rewrite)
  require at.holds(before, rewrite, schedule) and 0 <= at.done < schedule.moves.size

  move = schedule.moves[at.done]

  require move.next == at.next and move.parent == at.parent
  require has_moved(seen, before, rewrite, move)

  claim at.with_move(move, before).holds(seen, rewrite, schedule)

  can_move(rewrite, move)
  adds_piece(seen, before, rewrite, at.pieces, at.last, :moved(move.position))
}

proof fn after_node(at: Progress, seen: Seen, before: Seen, rewrite: Rewrite, schedule: Schedule) {
  tree = rewrite.envelope.tree

  require 0 < at.next < tree.nodes.size and tree.nodes[at.next].parent == at.parent
  require at.holds(before, rewrite, schedule) and at.has_no_move(rewrite, schedule.moves)
  require not is_taken_out(rewrite, at.next) and seen.has_added(before)
  require is_kept(seen.node(before.nodes.size), tree, at.next)
  require seen.current
    == if tree.nodes[at.next].kind == :element { before.nodes.size } else { before.current }

  claim at.with_node(tree, before).holds(seen, rewrite, schedule)

  adds_piece(seen, before, rewrite, at.pieces, at.last, :kept(at.next))
}

proof fn after_end_tag(at: Progress, before: Seen, rewrite: Rewrite, schedule: Schedule) {
  tree = rewrite.envelope.tree

  require 0 < at.parent < tree.nodes.size and tree.nodes[at.parent].end == at.next
  require at.holds(before, rewrite, schedule) and at.has_no_move(rewrite, schedule.moves)

  claim at.with_end_tag(tree).holds(before.with_end_tag(), rewrite, schedule)

  finds_kept(before, rewrite, at.pieces, at.last, at.parent, before.current)
  ends_tag(before, rewrite, at.pieces, at.last)
}

// No move is inside what's taken out, so passing over that loses none.
proof fn after_skip(at: Progress, seen: Seen, rewrite: Rewrite, schedule: Schedule) {
  tree = rewrite.envelope.tree

  require 0 < at.next < tree.nodes.size and tree.nodes[at.next].parent == at.parent
  require at.holds(seen, rewrite, schedule) and at.has_no_move(rewrite, schedule.moves)
  require is_taken_out(rewrite, at.next)

  after = Progress { ..at, next: tree.nodes[at.next].end }
  claim after.holds(seen, rewrite, schedule)
}

proof fn can_move(rewrite: Rewrite, move: Move) {
  require is_allowed(rewrite) and move.is_for(rewrite)
  claim is_placed(move, rewrite)
  claim rank(rewrite, :moved(move.position)) == rank_of(move)
}

// The piece of one of the envelope's nodes has its namespaces, and is inside that of its parent.
proof fn finds_kept(
  seen: Seen,
  rewrite: Rewrite,
  pieces: [Piece],
  last: Part,
  id: Int,
  start: Int,
) {
  require has_written(seen, rewrite, pieces, last) and has_piece(pieces, :kept(id), start)
  claim 0 <= start < seen.nodes.size and is_kept(seen.node(start), rewrite.envelope.tree, id)
  claim not is_taken_out(rewrite, id) and (id > 0 or start == 0)
  claim has_piece(pieces, :kept(parent_of(rewrite, :kept(id))), seen.node(start).parent)
}

proof fn copy_stays(seen: Seen, before: Seen, rewrite: Rewrite, piece: Piece) {
  require is_copied(before, rewrite, piece) and seen.extends(before)
  require 0 <= piece.start < piece.start + size_of(rewrite, piece.part) <= before.nodes.size
  claim is_copied(seen, rewrite, piece)
}

proof fn ends_tag(before: Seen, rewrite: Rewrite, pieces: [Piece], last: Part) {
  require has_written(before, rewrite, pieces, last)
  claim has_written(before.with_end_tag(), rewrite, pieces, last)

  seen = before.with_end_tag()
  prove every piece in pieces { is_copied(seen, rewrite, piece) } by {
    copy_stays(seen, before, rewrite, piece)
  }
}

proof fn adds_piece(
  seen: Seen,
  before: Seen,
  rewrite: Rewrite,
  pieces: [Piece],
  last: Part,
  part: Part,
) {
  added = Piece { part, start: before.nodes.size }

  require has_written(before, rewrite, pieces, last) and seen.extends(before)
  require is_part(rewrite, part) and rank(rewrite, last) < rank(rewrite, part)
  require before.nodes.size < seen.nodes.size == before.nodes.size + size_of(rewrite, part)
  require is_copied(seen, rewrite, added)
  require has_piece(pieces, :kept(parent_of(rewrite, part)), seen.node(added.start).parent)
  require if part is :kept(id) {
    id > 0 and is_kept(seen.node(added.start), rewrite.envelope.tree, id)
  }

  claim has_written(seen, rewrite, pieces + [added], part)
  claim has_piece(pieces + [added], part, added.start)
  claim has_piece(pieces + [added], :kept(parent_of(rewrite, part)), seen.node(added.start).parent)

  all = pieces + [added]
  prove every piece in pieces { is_copied(seen, rewrite, piece) } by {
    copy_stays(seen, before, rewrite, piece)
  }

  prove are_in_a_row(all, rewrite, seen.nodes.size)
  prove every piece in pieces {
    has_piece(all, :kept(parent_of(rewrite, piece.part)), seen.node(piece.start).parent)
  }

  prove is_made_of(seen, rewrite, all)
}

proof fn is_whole(at: Progress, seen: Seen, rewrite: Rewrite, schedule: Schedule) {
  require schedule.is_for(rewrite)
  require at.holds(seen, rewrite, schedule) and at.has_no_move(rewrite, schedule.moves)
  require at.next == rewrite.envelope.tree.nodes.size and at.parent == 0
  claim is_rewritten(seen, rewrite)

  prove lays_out(Layout { pieces: at.pieces }, seen, rewrite)
}
