// What a rewrite has to do, for claims about it. Nothing here is built, and nothing here uses the
// code that checks or orders its edits.

import ./edits { Edit, Rewrite, RewriteError }
import ./places { node_after, parent_at }

// Whether an edit removes or replaces this node of the envelope, or an element that it's in.
pub spec fn is_taken_out(rewrite: Rewrite, id: Int) -> Bool {
  opaque

  any each in rewrite.edits {
    each.node() is some(node)
      and rewrite.envelope.nodes.get(node) is some(taken)
      and node <= id < taken.end
  }
}

pub spec fn lacks_element(rewrite: Rewrite, each: Edit) -> Bool {
  element = each.element() else return false
  source = rewrite.sources.get(element.source) else return true
  source.tree.nodes.get(element.id)?.kind != :element
}

// Whether there's an edit at this position, and it's bad by itself.
pub spec fn is_bad(rewrite: Rewrite, position: Int) -> Bool {
  each = rewrite.edits.get(position) else return false
  lacks_element(rewrite, each) or parent_at(rewrite.envelope, each.place()) is none
}

pub spec fn is_in_conflict(rewrite: Rewrite, position: Int) -> Bool {
  each = rewrite.edits.get(position) else return false
  (parent_at(rewrite.envelope, each.place()) is some(parent) and is_taken_out(rewrite, parent))
    or (each.node() is some(node)
      and any earlier in 0..position { rewrite.edits[earlier].node() == node })
}

pub spec fn none_is_bad(rewrite: Rewrite, end: Int) -> Bool {
  every position in 0..end { not is_bad(rewrite, position) }
}

pub spec fn none_is_in_conflict(rewrite: Rewrite, end: Int) -> Bool {
  every position in 0..end { not is_in_conflict(rewrite, position) }
}

pub spec fn is_allowed(rewrite: Rewrite) -> Bool {
  none_is_bad(rewrite, rewrite.edits.size) and none_is_in_conflict(rewrite, rewrite.edits.size)
}

// Whether this is the first reason that applies, as far as the edits alone can say.
pub spec fn is_reason(rewrite: Rewrite, error: RewriteError) -> Bool {
  match error {
    :not_an_element(at) =>
      is_bad(rewrite, at) and none_is_bad(rewrite, at) and lacks_element(rewrite, rewrite.edits[at])
    :bad_place(at) => is_bad(rewrite, at)
      and none_is_bad(rewrite, at)
      and not lacks_element(rewrite, rewrite.edits[at])
    :conflict(at) => none_is_bad(rewrite, rewrite.edits.size)
      and is_in_conflict(rewrite, at)
      and none_is_in_conflict(rewrite, at)
    :too_large => is_allowed(rewrite)
  }
}

// A piece of a result: one of the envelope's nodes without its children, or all of the element that
// the edit at a position puts in.
pub spec type Part = kept(Int) | moved(Int)

pub spec fn is_part(rewrite: Rewrite, part: Part) -> Bool {
  match part {
    :kept(id) => 0 <= id < rewrite.envelope.nodes.size and not is_taken_out(rewrite, id)
    :moved(position) => rewrite.edits.get(position) is some(each) and each.element() is not none
  }
}

// The node of the envelope that a part goes in.
pub spec fn parent_of(rewrite: Rewrite, part: Part) -> Int {
  match part {
    :kept(id) => rewrite.envelope.nodes.get(id)?.parent else 0
    :moved(position) => {
      each = rewrite.edits.get(position) else return 0
      parent_at(rewrite.envelope, each.place()) else 0
    }
  }
}

// The parts come in this order. Ahead of each of the envelope's nodes there's first what goes last
// in the elements that end there, from the innermost out. Then come the elements added before it in
// the list's order, and then its replacement or itself.
pub spec fn rank(rewrite: Rewrite, part: Part) -> (Int, Int, Int, Int) {
  outward = -parent_of(rewrite, part)
  match part {
    :kept(id) => (id, outward, 2, 0)
    :moved(position) => {
      each = rewrite.edits.get(position) else return (0, 0, 0, 0)
      next = node_after(rewrite.envelope, each.place())
      (next, outward, if each is :add(_) { 0 } else { 1 }, position)
    }
  }
}
