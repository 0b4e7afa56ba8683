// What the prefixes stand for at the place that an element moves to. They're looked up one at a
// time, so a move costs the same however many ancestors and declarations surround its place.

import ./candidates { Candidates, first_candidate }
import ./matches { Matches }
import ./runs { Runs, are_bound, is_bound }
import ../tree/prefixes { Prefixes }
import ../tree/rules { declaration_at, declared_namespace, is_complete, is_in_force, namespace_at }
import ../tree/tree { Tree, document_node }

// A place that's directly inside `parent`.
pub type Around {
  pub readonly tree: read Tree,
  pub readonly prefixes: read Prefixes,
  pub readonly parent: Size,
  runs: Runs,
  candidates: Candidates,
}
  claim is_complete(@tree) and @prefixes.agrees(@tree, @tree.nodes.size)
  claim @parent < @tree.nodes.size and @runs.agrees(@tree, @prefixes) and @candidates.agrees(@tree)
  claim every method {
    identical(@tree, old @tree) and identical(@prefixes, old @prefixes)
  }

pub fn Around.new(tree: Tree, prefixes: Prefixes, parent: Size) -> Around {
  proved require is_complete(tree) and prefixes.agrees(tree, tree.nodes.size)
  proved require parent < tree.nodes.size

  Around { tree, prefixes, parent, runs: Runs.new(), candidates: Candidates.new() }
}

// Goes to another place in the same envelope, and keeps what has been found out about that.
pub fn Around.move_to(edit self, parent: Size) {
  proved require parent < @tree.nodes.size

  @parent = parent
}

pub spec fn Around.get(self, prefix: Str) -> Str? { namespace_at(@tree, @parent, prefix) }

// The prefix that an envelope has for a namespace directly inside `parent`, if it has one.
pub spec fn offered_prefix(envelope: Tree, parent: Size, namespace: Str) -> Str? {
  opaque

  claim if result is some(prefix) {
    not prefix.is_empty() and namespace_at(envelope, parent, prefix) == namespace
  }

  position = envelope.namespaces.position(namespace) else return none
  index = first_candidate(envelope, parent, position) else return none
  envelope.declarations[index].prefix
}

pub fn Around.has(self, prefix: Str) -> Bool {
  claim never panics
  claim result == (@get(prefix) is not none)

  @prefixes.get(@parent, prefix) is not none
}

// Returns the envelope's declaration of a prefix here.
pub fn Around.declaration_of(self, prefix: Str) -> Size? {
  claim never panics
  claim result == declaration_at(@tree, @parent, prefix)

  @prefixes.get(@parent, prefix)
}

// Returns the envelope's declaration whose prefix is to stand for one of `source`'s namespaces.
pub fn Around.declaration_for(
  edit self,
  source: Tree,
  namespace: Size,
  edit matches: Matches,
) -> Size? {
  spec offered = offered_prefix(old @tree, old @parent, source.namespace_name(namespace))
  proved require matches.agrees(source, @tree) and namespace < source.namespaces.size
  claim never panics
  claim terminates
  claim match result {
    some(index) =>
      is_in_force(@tree, @parent, index) and offered == @tree.declarations[index].prefix
    none => offered is none
  }

  claim matches.agrees(source, @tree) and @parent == old @parent

  if @parent == document_node { return none }  // A lifted element has no envelope.

  @candidates.first(@tree, @prefixes, @parent, try matches.namespace(source, @tree, namespace))
}

// Returns the first number from `first` on that makes a prefix which isn't bound here, after the
// envelope's prefix at the position `stem`.
pub fn Around.first_unbound(edit self, stem: Size, first: Int) -> Int {
  spec prefix = (old @prefixes).text_at(stem)
  proved require stem < @prefixes.count() and 0 < first <= 1 << 60
  claim never panics
  claim terminates
  claim result >= first and are_bound(@tree, @parent, prefix, first, result)
  claim not is_bound(@tree, @parent, prefix, result) and @parent == old @parent

  @runs.first_unbound(@tree, @prefixes, @parent, stem, first)
}

// Whether a declaration of `source` says what's already so here.
pub fn Around.shares(self, source: Tree, index: Size, edit matches: Matches) -> Bool {
  proved require is_complete(source) and index < source.declarations.size
  proved require matches.agrees(source, @tree)
  claim never panics
  claim result == (@get(source.declarations[index].prefix) == declared_namespace(source, index))
  claim matches.agrees(source, @tree)

  declaration = source.declarations[index]
  own = matches.declaration(source, @tree, @parent, index) else return false
  prove declaration_at(@tree, @parent, declaration.prefix) == own
  prove own < @tree.declarations.size
  matches.namespace(source, @tree, declaration.namespace) == @tree.namespace_of(own)
}
