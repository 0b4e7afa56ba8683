// Writes an envelope with many edits made, in one walk through it.

part proofs/rewrite

import ./around { Around }
import ./edits { Rewrite, RewriteError }
import ./envelope { is_kept, starts_with_built_ins, write_step }
import ./fragment { write_fragment }
import ./matches { Matches }
import ./model { Seen }
import ./output { Output }
import ./rewrite_model {
  Layout, Part, Piece, are_in_a_row, has_part, has_piece, is_allowed, is_copied, is_made_of,
  is_part, is_rewritten, is_taken_out, lays_out, parent_of, rank, size_of,
}
import ./schedule { Move, Schedule, document_stays }
import ../tree/rules { is_complete }
import ../tree/steps { steps }
import ../tree/tree { Tree, document_node }

// It gives up at the first tag, leaf or moved element that takes the text over the limit.
pub fn write_rewritten(edit out: Output, rewrite: Rewrite, schedule: Schedule, limit: Int)
    fails RewriteError {
  proved require schedule.is_for(rewrite)
  proved require identical(out.seen, Seen.empty())
  claim never panics
  claim terminates
  claim if succeeds { is_rewritten(out.seen, rewrite) and out.size() <= limit }
  claim if fails { fails :too_large }

  tree = rewrite.envelope.tree
  var around = Around.new(rewrite.envelope, document_node)
  var matches = rewrite.sources.map(source => Matches.new(source, rewrite.envelope))
  var walk = steps(tree, document_node + 1, tree.nodes.size), done = 0
  spec var at = Progress.start()
  proof starts_with_document(rewrite, schedule)
  while out.size() <= limit {
    invariant identical(around.envelope, rewrite.envelope) and are_for(matches, rewrite)
    invariant at.next == walk.upcoming and at.parent == walk.innermost() and at.done == done
    invariant 0 <= done <= schedule.moves.size and at.holds(out.seen, rewrite, schedule)
    decreases walk.left() + schedule.moves.size - done

    spec before = out.seen
    proof can_write(at, before, rewrite, schedule)
    if schedule.moves.get(done) is some(move)
        and move.next == walk.upcoming
        and move.parent == walk.open.last() {
      around.move_to(move.parent)
      write_move(edit out, rewrite, move, edit around, edit matches, limit)
      done += 1
      proof after_move(at, out.seen, before, rewrite, schedule)
      spec at = at.with_move(move, before)
      continue
    }

    proof is_clear(at, before, rewrite, schedule)
    step = walk.next() else {
      proof is_whole(at, before, rewrite, schedule)
      return
    }

    id = step.node()
    if schedule.is_gone[id] {
      if step is :start_tag(_) { walk.skip_rest() }
      proof after_skip(at, before, rewrite, schedule)
      spec at = Progress { ..at, next: walk.upcoming }
      continue
    }

    if has_more_text(tree, id, id + 1, limit) { break }
    write_step(edit out, tree, step)
    proof if step is :end_tag(_) {
      after_end_tag(at, before, rewrite, schedule)
    } else {
      after_node(at, out.seen, before, rewrite, schedule)
    }

    spec at = if step is :end_tag(_) { at.with_end_tag(tree) } else { at.with_node(tree, before) }
  }

  fail :too_large
}

fn write_move(
  edit out: Output,
  rewrite: Rewrite,
  move: Move,
  edit around: Around,
  edit matches: [Matches],
  limit: Int,
) fails RewriteError {
  spec before = old out.seen
  proved require move.is_for(rewrite)
    and identical(around.envelope, rewrite.envelope)
    and are_for(matches, rewrite)
  proved require 0 <= before.current < before.nodes.size and limit >= 0
  proved require is_kept(before.innermost(), rewrite.envelope.tree, around.parent)
  claim never panics
  claim terminates
  claim identical(around.envelope, rewrite.envelope) and are_for(matches, rewrite)
  claim if succeeds { has_moved(out.seen, before, rewrite, move) }
  claim if fails { fails :too_large }

  source = rewrite.sources[move.element.source]
  id = move.element.id
  if has_more_text(source.tree, id, source.tree.nodes[id].end, limit) { fail :too_large }

  write_fragment(edit out, id, edit around, edit matches[move.element.source])
}

// Whether the nodes from `first` up to `end` are sure to take more than `limit` bytes. This looks
// at no more than that many, so that we needn't go through a huge element or text just to refuse
// it. A name's prefix doesn't count, since the name may adopt a shorter one.
fn has_more_text(tree: Tree, first: Size, end: Size, limit: Int) -> Bool {
  proved require is_complete(tree) and first <= end <= tree.nodes.size and limit >= 0
  claim never panics

  if tree.pool.size() <= limit - (end - first) { return false }  // Even the whole tree has no more.

  var left = limit
  for id in first..end {
    size = tree.content(id).size - tree.prefix_size(tree.nodes[id].declaration)
    left -= max(size, 1)  // Even an empty comment takes a byte.
    if left < 0 { return true }

    for attribute in tree.attributes_of(id) {
      name_size = tree.pool.get(attribute.name).size - tree.prefix_size(attribute.declaration)
      left -= max(name_size, 1) + tree.pool.get(attribute.value).size
      if left < 0 { return true }
    }
  }

  false
}
