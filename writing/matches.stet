// Finds a source's namespaces and prefixes by their positions. A sender chooses how long they are,
// and they may never be written, so a long one isn't compared again for each element that's moved.

part proofs/matches

import ../tree/prefixes { Prefixes }
import ../tree/rules { declaration_at, is_complete, is_in_force }
import ../tree/tree { Tree }

type Question =
  | namespace(Size)        // Where does the envelope have this namespace?
  | in_envelope(Size)      // Where does it have this declaration's prefix?
  | in_source(Size)        // Where does the source have that?
  | numbered((Size, Int))  // Where does it have the prefix at this position, plus a number?

// The answers for one source and one envelope, as far as anyone has asked.
pub type Matches {
  pub readonly source_prefixes: read Prefixes,
  envelope_prefixes: read Prefixes,
  answers: Map<Question, Size?> = Map(),
}
  claim every method {
    identical(@source_prefixes, old @source_prefixes)
      and identical(@envelope_prefixes, old @envelope_prefixes)
  }

pub fn Matches.new(source_prefixes: Prefixes, envelope_prefixes: Prefixes) -> Matches {
  claim every source: Tree {
    every envelope: Tree {
      if source_prefixes.agrees(source, source.nodes.size)
          and envelope_prefixes.agrees(envelope, envelope.nodes.size) {
        result.agrees(source, envelope)
      }
    }
  }

  Matches { source_prefixes, envelope_prefixes }
}

pub spec fn Matches.agrees(self, source: Tree, envelope: Tree) -> Bool {
  @source_prefixes.agrees(source, source.nodes.size)
    and @envelope_prefixes.agrees(envelope, envelope.nodes.size)
    and @has_answers(source, envelope)
}

// Returns where the envelope has one of the source's namespaces.
pub fn Matches.namespace(edit self, source: Tree, envelope: Tree, namespace: Size) -> Size? {
  proved require @agrees(source, envelope) and namespace < source.namespaces.size
  claim never panics
  claim result == envelope.namespaces.position(source.namespace_name(namespace))
  claim @agrees(source, envelope)

  @ask(source, envelope, :namespace(namespace))
}

// Returns the envelope's declaration at a node for the prefix of one of the source's.
pub fn Matches.declaration(
  edit self,
  source: Tree,
  envelope: Tree,
  node: Size,
  index: Size,
) -> Size? {
  proved require @agrees(source, envelope)
    and node < envelope.nodes.size
    and index < source.declarations.size
  claim never panics
  claim result == declaration_at(envelope, node, source.declarations[index].prefix)
  claim @agrees(source, envelope)

  position = try @ask(source, envelope, :in_envelope(index))
  @envelope_prefixes.get_by_position(node, position)
}

// Returns the position of a declaration's prefix in the source.
pub fn Matches.position(edit self, source: Tree, envelope: Tree, index: Size) -> Size {
  proved require @agrees(source, envelope)
    and is_complete(source)
    and index < source.declarations.size
  claim never panics
  claim @source_prefixes.position_of(source.declarations[index].prefix) == result
  claim @agrees(source, envelope)

  prove is_in_force(source, source.declarer(index), index)
  @ask(source, envelope, :in_source(index)) else panic("a declared prefix has a position")
}

// Returns the position in the source of a declaration's prefix with a number after it.
pub fn Matches.numbered(
  edit self,
  source: Tree,
  envelope: Tree,
  index: Size,
  number: Int,
) -> Size? {
  proved require @agrees(source, envelope)
    and is_complete(source)
    and index < source.declarations.size
  claim never panics
  claim result == @source_prefixes.position_of("{source.declarations[index].prefix}{number}")
  claim @agrees(source, envelope)

  stem = @position(source, envelope, index)
  @ask(source, envelope, :numbered((stem, number)))
}

fn Matches.ask(edit self, source: Tree, envelope: Tree, question: Question) -> Size? {
  proved require @has_answers(source, envelope) and @can_ask(source, question)
  claim never panics
  claim @is_answer(source, envelope, question, result) and @has_answers(source, envelope)

  if @answers.get(question) is some(known) { return known }
  answer: Size? = match question {
    :namespace(namespace) => envelope.namespaces.position(source.namespace_name(namespace))
    :in_envelope(index) => @envelope_prefixes.position(source.declarations[index].prefix)
    :in_source(index) => @source_prefixes.position(source.declarations[index].prefix)
    :numbered((stem, number)) => @source_prefixes.numbered(stem, number)
  }

  is_worth_keeping = match question {
    :namespace(namespace) => is_long(source.namespace_name(namespace))
    :in_envelope(index) | :in_source(index) => is_long(source.declarations[index].prefix)
    // There's no end to the prefixes that the source lacks, and one that's asked about is written.
    :numbered((stem, _)) => answer is not none and is_long(@source_prefixes.text(stem))
  }

  if is_worth_keeping { @answers[question] = answer }
  answer
}

// A shorter name is about as quick to look up as a kept answer is.
fn is_long(name: Str) -> Bool { name.size > 100 }
