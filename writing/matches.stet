// Finds a source's namespaces and prefixes by their positions. A sender chooses how long they are,
// and they may never be written, so a long one isn't compared again for each element that's moved.

part proofs/matches

import ../tree/indexed { IndexedTree }
import ../tree/rules { declaration_at, is_in_force }

// Each asks for a position, in the document that it names. What it holds is the source's.
type Question =
  | namespace_in_envelope(Size)      // The namespace at this position.
  | prefix_in_envelope(Size)         // This declaration's prefix.
  | prefix_in_source(Size)           // The same.
  | numbered_in_source((Size, Int))  // The prefix at this position, with a number after it.

// One source and one envelope, and the answers about them as far as anyone has asked.
pub type Matches {
  pub readonly source: read IndexedTree,
  pub readonly envelope: read IndexedTree,
  answers: Map<Question, Size?> = Map(),
}
  claim are_answers(@source, @envelope, @answers)
  claim every method {
    identical(@source, old @source) and identical(@envelope, old @envelope)
  }

pub fn Matches.new(source: IndexedTree, envelope: IndexedTree) -> Matches {
  Matches { source, envelope }
}

// Returns where the envelope has one of the source's namespaces.
pub fn Matches.namespace_in_envelope(edit self, namespace: Size) -> Size? {
  proved require namespace < @source.tree.namespaces.size
  claim never panics
  claim result == @envelope.tree.namespaces.position(@source.tree.namespace_name(namespace))

  @ask(:namespace_in_envelope(namespace))
}

// Returns the envelope's declaration at a node for the prefix of one of the source's.
pub fn Matches.declaration_in_envelope(edit self, node: Size, index: Size) -> Size? {
  proved require node < @envelope.tree.nodes.size and index < @source.tree.declarations.size
  claim never panics
  claim result == declaration_at(@envelope.tree, node, @source.tree.declarations[index].prefix)

  position = try @ask(:prefix_in_envelope(index))
  @envelope.prefixes.get_by_position(node, position)
}

// Returns the position of a declaration's prefix in the source.
pub fn Matches.prefix_in_source(edit self, index: Size) -> Size {
  proved require index < @source.tree.declarations.size
  claim never panics
  claim @source.prefixes.position_of(@source.tree.declarations[index].prefix) == result

  prove is_in_force(@source.tree, @source.tree.declarer(index), index)
  @ask(:prefix_in_source(index)) else panic("a declared prefix has a position")
}

// Returns the position in the source of a declaration's prefix with a number after it.
pub fn Matches.numbered_in_source(edit self, index: Size, number: Int) -> Size? {
  proved require index < @source.tree.declarations.size
  claim never panics
  claim result == @source.prefixes.position_of("{@source.tree.declarations[index].prefix}{number}")

  stem = @prefix_in_source(index)
  @ask(:numbered_in_source((stem, number)))
}

fn Matches.ask(edit self, question: Question) -> Size? {
  proved require can_ask(@source, question)
  claim never panics
  claim is_answer(@source, @envelope, question, result)

  if @answers.get(question) is some(known) { return known }
  tree = @source.tree
  answer: Size? = match question {
    :namespace_in_envelope(namespace) =>
      @envelope.tree.namespaces.position(tree.namespace_name(namespace))
    :prefix_in_envelope(index) => @envelope.prefixes.position(tree.declarations[index].prefix)
    :prefix_in_source(index) => @source.prefixes.position(tree.declarations[index].prefix)
    :numbered_in_source((stem, number)) => @source.prefixes.numbered(stem, number)
  }

  is_worth_keeping = match question {
    :namespace_in_envelope(namespace) => is_long(tree.namespace_name(namespace))
    :prefix_in_envelope(index) | :prefix_in_source(index) =>
      is_long(tree.declarations[index].prefix)
    // There's no end to the prefixes that the source lacks, and one that's asked about is written.
    :numbered_in_source((stem, _)) => answer is not none and is_long(@source.prefixes.text(stem))
  }

  if is_worth_keeping { @answers[question] = answer }
  answer
}

// A shorter name is about as quick to look up as a kept answer is.
fn is_long(name: Str) -> Bool { name.size > 100 }
