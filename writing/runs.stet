// Finds the first of p1, p2 and so on that an envelope doesn't bind at a node. It may bind any
// number of them, so the runs that one search goes through are kept for later ones to skip.
//
// A run's size is a power of two that divides its first number. So when the walk leaves an element,
// each of its declarations spoils only a few runs, which are soon made again from their halves.

part proofs/runs

import ../tree/indexed { IndexedTree }
import ../tree/prefixes { Prefixes }
import ../tree/rules { declaration_at, is_complete, is_in_force, is_inside_declarer }
import ../tree/tree { Tree }

// `size` numbers in a row, whose prefixes are bound at each of the nodes from `start` up to `end`.
data Run { size: Int, start: Size, end: Size }

// A key is a prefix's position and a number, since a sender chooses how long the prefix is.
pub type Runs {
  known: Map<(Size, Int), Run>,        // Each run is kept under its first number.
  positions: Map<(Size, Int), Size?>,  // Where the envelope has the prefix that a key spells.
}

pub fn Runs.new() -> Runs { Runs { known: Map(), positions: Map() } }

// Whether a prefix is bound at a node with each of the numbers from `first` up to `end` after it.
pub spec fn are_bound(tree: Tree, node: Int, prefix: Str, first: Int, end: Int) -> Bool {
  every number in first..end { is_bound(tree, node, prefix, number) }
}

pub spec fn is_bound(tree: Tree, node: Int, prefix: Str, number: Int) -> Bool {
  opaque

  Int.min_value() <= number <= Int.max_value()
    and declaration_at(tree, node, "{prefix}{number}") is not none
}

pub spec fn Runs.agrees(self, envelope: IndexedTree) -> Bool {
  prefixes = envelope.prefixes
  every key, run in @known {
    key.0 < prefixes.count() and holds(envelope.tree, prefixes.text_at(key.0), key.1, run)
  }
    and every key, position in @positions {
      key.0 < prefixes.count()
        and position == prefixes.position_of("{prefixes.text_at(key.0)}{key.1}")
    }
}

// Returns the first number from `first` on that makes a prefix which isn't bound at a node, after
// the one at the position `stem`.
pub fn Runs.first_unbound(
  edit self,
  envelope: IndexedTree,
  node: Size,
  stem: Size,
  first: Int,
) -> Int {
  spec tree = envelope.tree
  spec prefix = envelope.prefixes.text_at(stem)
  proved require @agrees(envelope)
  proved require node < tree.nodes.size
    and stem < envelope.prefixes.count()
    and 0 < first <= 1 << 60
  claim never panics
  claim terminates
  claim result >= first and are_bound(tree, node, prefix, first, result)
  claim not is_bound(tree, node, prefix, result) and @agrees(envelope)

  var number = first
  while @position(envelope.prefixes, stem, number) is some(position)
      and envelope.prefixes.get_by_position(node, position) is some(declaration) {
    invariant number >= first and are_bound(tree, node, prefix, first, number) and @agrees(envelope)
    decreases first + tree.declarations.size - number

    known = @get(node, stem, number) else lone_run(envelope.tree, node, declaration)
    prove holds(tree, prefix, number, known)
    run = @longest(envelope, node, stem, number, known)
    proof few_are_bound(tree, node, prefix, first, number + run.size)
    @known[(stem, number)] = run
    number += run.size
  }

  number
}

// A search may ask about the same prefix for each edit, and pass it over without writing it.
inline fn Runs.position(edit self, prefixes: Prefixes, stem: Size, number: Int) -> Size? {
  @positions.get_or_insert_by((stem, number), () => prefixes.numbered(stem, number))
}

// Doubles the run that begins at a number, for as long as the other half is known.
fn Runs.longest(
  self,
  envelope: IndexedTree,
  node: Size,
  stem: Size,
  number: Int,
  shorter: Run,
) -> Run {
  spec tree = envelope.tree
  spec prefix = envelope.prefixes.text_at(stem)
  proved require node < tree.nodes.size and stem < envelope.prefixes.count()
  proved require @agrees(envelope) and 0 < number <= 1 << 61
  proved require holds(tree, prefix, number, shorter) and shorter.covers(node)
  claim never panics
  claim terminates
  claim holds(tree, prefix, number, result) and result.covers(node)

  var run = shorter
  proof few_are_bound(tree, node, prefix, number, number + run.size)
  while number % (2 * run.size) == 0
      and @get(node, stem, number + run.size) is some(half)
      and half.size == run.size {
    invariant holds(tree, prefix, number, run) and run.covers(node)
    invariant run.size <= tree.declarations.size
    decreases tree.declarations.size - run.size

    run = Run { size: 2 * run.size, start: max(run.start, half.start), end: min(run.end, half.end) }
    proof few_are_bound(tree, node, prefix, number, number + run.size)
  }

  run
}

// Returns the run that begins at a number, if it's known to hold at a node.
fn Runs.get(self, node: Size, stem: Size, number: Int) -> Run? {
  run = try @known.get((stem, number))
  if run.covers(node) { run } else { none }
}

fn Run.covers(self, node: Size) -> Bool { @start <= node < @end }

// A prefix is bound all through the element that declares it.
fn lone_run(tree: Tree, node: Size, declaration: Size) -> Run {
  proved require is_complete(tree)
    and node < tree.nodes.size
    and is_in_force(tree, node, declaration)
  claim never panics
  claim result.size == 1 and result.covers(node)
  claim every id in result.start..result.end {
    declaration_at(tree, id, tree.declarations[declaration].prefix) is not none
  }

  element = tree.declarer(declaration)
  proof is_inside_declarer(tree, element, node, declaration)
  prove every id in element..tree.nodes[element].end {
    declaration_at(tree, id, tree.declarations[declaration].prefix) is not none
  } by {
    stays_bound(tree, element, id, tree.declarations[declaration].prefix)
  }

  Run { size: 1, start: element, end: tree.nodes[element].end }
}
