// Writes an envelope with many edits made, in one walk through it.

import ./around { Around, Matches }
import ./edits { Rewrite, RewriteError }
import ./envelope { write_step }
import ./fragment { write_fragment }
import ./output { Output }
import ./schedule { Schedule }
import ../tree/prefixes { Prefixes }
import ../tree/steps { steps }
import ../tree/tree { document_node }

// It gives up at the first tag, leaf or moved element that takes the text over the limit.
pub fn write_rewritten(
  edit out: Output,
  rewrite: Rewrite,
  prefixes: Prefixes,
  schedule: Schedule,
  limit: Int,
) fails RewriteError {
  tree = rewrite.envelope
  var around = Around.new(tree, prefixes, document_node)
  var matches = List.filled(rewrite.sources.size, Matches.new())
  var walk = steps(tree, document_node + 1, tree.nodes.size), done = 0
  while out.size() <= limit {
    if schedule.moves.get(done) is some(move)
        and move.next == walk.upcoming
        and move.parent == walk.open.last() {
      source = rewrite.sources[move.element.source]
      around.move_to(move.parent)
      write_fragment(
        edit out,
        source.tree,
        source.prefixes,
        move.element.id,
        edit around,
        edit matches[move.element.source],
      )
      done += 1
    } else {
      step = walk.next() else return
      if not schedule.is_gone[step.node()] { write_step(edit out, tree, step) }
    }
  }

  fail :too_large
}
