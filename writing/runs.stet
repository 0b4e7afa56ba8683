// Finds the first of p1, p2 and so on that an envelope doesn't bind at a node. It may bind any
// number of them, so the runs that one search goes through are kept for later ones to skip.
//
// A run's size is a power of two that divides its first number. So when the walk leaves an element,
// each of its declarations spoils only a few runs, which are soon made again from their halves.

import ../tree/prefixes { Prefixes }
import ../tree/tree { Tree }

// `size` numbers in a row, whose prefixes are bound at each of the nodes from `start` up to `end`.
data Run { size: Int, start: Size, end: Size }

// Each run is kept under its prefix and its first number.
pub type Runs { known: Map<(Text, Int), Run> }

pub fn Runs.new() -> Runs { Runs { known: Map() } }

// Returns the first number from `first` on that makes a prefix which isn't bound at a node.
pub fn Runs.first_unbound(
  edit self,
  tree: Tree,
  prefixes: Prefixes,
  node: Size,
  prefix: Str,
  first: Int,
) -> Int {
  var number = first
  while prefixes.get(node, "{prefix}{number}") is some(declaration) {
    run = @longest(
      node,
      prefix,
      number,
      @get(node, prefix, number) else lone_run(tree, declaration),
    )
    @known[(prefix, number)] = run
    number += run.size
  }

  number
}

// Doubles the run that begins at a number, for as long as the other half is known.
fn Runs.longest(self, node: Size, prefix: Str, number: Int, shorter: Run) -> Run {
  var run = shorter
  while number % (2 * run.size) == 0
      and @get(node, prefix, number + run.size) is some(half)
      and half.size == run.size {
    run = Run { size: 2 * run.size, start: max(run.start, half.start), end: min(run.end, half.end) }
  }

  run
}

// Returns the run that begins at a number, if it's known to hold at a node.
fn Runs.get(self, node: Size, prefix: Str, number: Int) -> Run? {
  run = try @known.get((prefix, number))
  if run.start <= node < run.end { run } else { none }
}

// A prefix is bound all through the element that declares it.
fn lone_run(tree: Tree, declaration: Size) -> Run {
  element = tree.nodes.partition_point(node => node.first_declaration <= declaration) - 1
  Run { size: 1, start: element, end: tree.nodes[element].end }
}
