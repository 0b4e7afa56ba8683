// Writes an envelope with many edits made, in one walk through it.

import ./around { Around, Matches }
import ./edits { Rewrite, RewriteError }
import ./envelope { write_step }
import ./fragment { write_fragment }
import ./output { Output }
import ./schedule { Schedule }
import ../tree/prefixes { Prefixes }
import ../tree/steps { steps }
import ../tree/tree { Tree, document_node }

// It gives up at the first tag, leaf or moved element that takes the text over the limit.
pub fn write_rewritten(
  edit out: Output,
  rewrite: Rewrite,
  prefixes: Prefixes,
  schedule: Schedule,
  limit: Int,
) fails RewriteError {
  tree = rewrite.envelope
  var around = Around.new(tree, prefixes, document_node)
  var matches = List.filled(rewrite.sources.size, Matches.new())
  var walk = steps(tree, document_node + 1, tree.nodes.size), done = 0
  while out.size() <= limit {
    if schedule.moves.get(done) is some(move)
        and move.next == walk.upcoming
        and move.parent == walk.open.last() {
      source = rewrite.sources[move.element.source]
      id = move.element.id
      if has_more_text(source.tree, id, source.tree.nodes[id].end, limit) { break }

      around.move_to(move.parent)
      write_fragment(
        edit out,
        source.tree,
        source.prefixes,
        id,
        edit around,
        edit matches[move.element.source],
      )
      done += 1
    } else {
      step = walk.next() else return
      id = step.node()
      if schedule.is_gone[id] { continue }
      if has_more_text(tree, id, id + 1, limit) { break }

      write_step(edit out, tree, step)
    }
  }

  fail :too_large
}

// Whether the nodes from `first` up to `end` are sure to take more than `limit` bytes. This looks
// at no more than that many, so that we needn't go through a huge element or text just to refuse
// it.
fn has_more_text(tree: Tree, first: Size, end: Size, limit: Int) -> Bool {
  var left = limit
  for id in first..end {
    left -= max(tree.content(id).size, 1)  // Even an empty comment takes a byte.
    if left < 0 { return true }

    for attribute in tree.attributes_of(id) {
      left -= tree.pool.get(attribute.name).size + tree.pool.get(attribute.value).size
      if left < 0 { return true }
    }
  }

  false
}
