// What the prefixes stand for at the place that an element moves to. They're looked up one at a
// time, so a move costs the same however many ancestors and declarations surround its place.

import ./candidates { Candidates, first_candidate }
import ./matches { Matches }
import ./runs { Runs, are_bound, is_bound }
import ../tree/indexed { IndexedTree }
import ../tree/rules { declaration_at, declared_namespace, is_in_force, namespace_at }
import ../tree/tree { Tree, document_node }

// A place that's directly inside `parent`.
pub type Around {
  pub readonly envelope: read IndexedTree,
  pub readonly parent: Size,
  runs: Runs,
  candidates: Candidates,
}
  claim @parent < @envelope.tree.nodes.size
    and @runs.agrees(@envelope)
    and @candidates.agrees(@envelope.tree)
  claim every method { identical(@envelope, old @envelope) }

pub fn Around.new(envelope: IndexedTree, parent: Size) -> Around {
  proved require parent < envelope.tree.nodes.size

  Around { envelope, parent, runs: Runs.new(), candidates: Candidates.new() }
}

// Goes to another place in the same envelope, and keeps what has been found out about that.
pub fn Around.move_to(edit self, parent: Size) {
  proved require parent < @envelope.tree.nodes.size

  @parent = parent
}

pub spec fn Around.get(self, prefix: Str) -> Str? { namespace_at(@envelope.tree, @parent, prefix) }

// The prefix that an envelope has for a namespace directly inside `parent`, if it has one.
pub spec fn offered_prefix(envelope: Tree, parent: Size, namespace: Str) -> Str? {
  opaque

  claim if result is some(prefix) {
    not prefix.is_empty() and namespace_at(envelope, parent, prefix) == namespace
  }

  position = envelope.namespaces.position(namespace) else return none
  index = first_candidate(envelope, parent, position) else return none
  envelope.declarations[index].prefix
}

pub fn Around.has(self, prefix: Str) -> Bool {
  claim never panics
  claim result == (@get(prefix) is not none)

  @envelope.prefixes.get(@parent, prefix) is not none
}

// Returns the envelope's declaration of a prefix here.
pub fn Around.declaration_of(self, prefix: Str) -> Size? {
  claim never panics
  claim result == declaration_at(@envelope.tree, @parent, prefix)

  @envelope.prefixes.get(@parent, prefix)
}

// Returns the envelope's declaration whose prefix is to stand for one of a source's namespaces.
pub fn Around.declaration_for(edit self, namespace: Size, edit matches: Matches) -> Size? {
  spec source = (old matches).source.tree
  spec offered = offered_prefix((old @envelope).tree, old @parent, source.namespace_name(namespace))
  proved require identical(matches.envelope, @envelope) and namespace < source.namespaces.size
  claim never panics
  claim terminates
  claim match result {
    some(index) => is_in_force(@envelope.tree, @parent, index)
      and offered == @envelope.tree.declarations[index].prefix
    none => offered is none
  }

  claim @parent == old @parent

  if @parent == document_node { return none }  // A lifted element has no envelope.

  @candidates.first(@envelope, @parent, try matches.namespace_in_envelope(namespace))
}

// Returns the first number from `first` on that makes a prefix which isn't bound here, after the
// envelope's prefix at the position `stem`.
pub fn Around.first_unbound(edit self, stem: Size, first: Int) -> Int {
  spec prefix = (old @envelope.prefixes).text_at(stem)
  proved require stem < @envelope.prefixes.count() and 0 < first <= 1 << 60
  claim never panics
  claim terminates
  claim result >= first and are_bound(@envelope.tree, @parent, prefix, first, result)
  claim not is_bound(@envelope.tree, @parent, prefix, result) and @parent == old @parent

  @runs.first_unbound(@envelope, @parent, stem, first)
}

// Whether one of a source's declarations says what's already so here.
pub fn Around.shares(self, index: Size, edit matches: Matches) -> Bool {
  spec source = (old matches).source.tree
  proved require identical(matches.envelope, @envelope) and index < source.declarations.size
  claim never panics
  claim result == (@get(source.declarations[index].prefix) == declared_namespace(source, index))

  own = matches.declaration_in_envelope(@parent, index) else return false
  prove declaration_at(@envelope.tree, @parent, source.declarations[index].prefix) == own
  prove own < @envelope.tree.declarations.size
  matches.namespace_in_envelope(matches.source.tree.namespace_of(index))
    == @envelope.tree.namespace_of(own)
}
