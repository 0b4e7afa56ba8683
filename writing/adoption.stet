// Decides which of a moved element's names adopt the envelope's prefix for their namespace.

part proofs/adoption

import ./around { Around, offered_prefix }
import ./hidden { Hidden, is_hidden }
import ./matches { Matches }
import ./uses { Uses, name_needs }
import ../tree/rules {
  attributes_start, declared_namespace, is_complete, is_in_force, namespace_at,
}
import ../tree/tree { Tree }

// The envelope's prefix for a namespace, and its declaration there. The envelope chooses how long a
// prefix is, so it's copied once for a move, and never compared for each name.
data Offer { prefix: Text, declaration: Size }

pub type Adoption {
  adopters: Set<Size> = Set(),       // The declarations whose names adopt a prefix if they can.
  offers: Map<Size, Offer> = Map(),  // By the namespace's position in the source.
  hidden: Hidden = Hidden.nowhere(),
}

// The envelope's prefix that a name adopts at a node, if it has this declaration.
pub spec fn Adoption.prefix_for(self, tree: Tree, id: Int, index: Size) -> Str? {
  opaque

  declaration = tree.declarations.get(index) else return none
  offer = @offers.get(declaration.namespace) else return none
  if @adopters.has(index) and not @hidden.covers(offer.declaration, id) {
    offer.prefix
  } else {
    none
  }
}

// Whether a node has a name with this declaration, and that doesn't adopt the envelope's prefix.
pub spec fn Adoption.keeps_own(self, tree: Tree, id: Int, index: Size) -> Bool {
  name_needs(tree, id, index) and @prefix_for(tree, id, index) is none
}

// The prefix that a name with this declaration should adopt directly inside an envelope's `parent`,
// unless it's hidden. A name without a prefix gets none, and nor does one that's right already.
pub spec fn wanted_prefix(tree: Tree, index: Size, envelope: Tree, parent: Size) -> Str? {
  own = tree.declarations.get(index)?.prefix else return none
  namespace = declared_namespace(tree, index)
  if own.is_empty() or namespace_at(envelope, parent, own) == namespace { return none }
  offered_prefix(envelope, parent, namespace)
}

// Whether just the names of some declarations adopt the prefixes that they want, where they can.
pub spec fn Adoption.follows(
  self,
  tree: Tree,
  uses: Uses,
  shared: Set<Size>,
  envelope: Tree,
  parent: Size,
) -> Bool {
  every id: Int {
    every index: Size {
      wanted = wanted_prefix(tree, index, envelope, parent)
      can_adopt = uses.by_names.has(index)
        and wanted is some(prefix)
        and not is_hidden(tree, id, prefix, uses.by_values, shared)
      @prefix_for(tree, id, index) == if can_adopt { wanted } else { none }
    }
  }
}

pub spec fn Adoption.is_for(self, tree: Tree) -> Bool {
  opaque

  every index in @adopters {
    index < tree.declarations.size and @offers.has(tree.declarations[index].namespace)
  }
}

// `shared` has the declarations that the place has already.
pub fn Adoption.new(
  uses: Uses,
  shared: Set<Size>,
  edit around: Around,
  edit matches: Matches,
) -> Adoption {
  spec tree = (old matches).source.tree
  spec envelope = (old around).envelope.tree
  spec parent = (old around).parent
  proved require identical(matches.envelope, around.envelope)
  proved require every index in uses.by_values { index < tree.declarations.size }
  proved require every index in uses.by_names {
    index < tree.declarations.size
      and shared.has(index)
        == (around.get(tree.declarations[index].prefix) == declared_namespace(tree, index))
  }

  claim never panics
  claim terminates
  claim result.is_for(tree)
  claim result.follows(tree, uses, shared, envelope, parent)

  source = matches.source
  var adoption = Adoption {}
  for index in uses.by_names {
    invariant adoption.has_offers(tree, envelope, parent)
    invariant every each: Size {
      adoption.adopters.has(each)
        == (uses.by_names.has(each)
          and not _rest.has(each)
          and wanted_prefix(tree, each, envelope, parent) is not none)
    }

    if not shared.has(index) and not source.tree.declarations[index].prefix.is_empty() {
      adoption.add(index, edit around, edit matches)
    }
  }

  if not adoption.adopters.is_empty() {
    adoption.hidden = Hidden.new(source.tree, uses.by_values, shared, around)
  }

  adoption
}

fn Adoption.add(edit self, index: Size, edit around: Around, edit matches: Matches) {
  spec tree = (old matches).source.tree
  spec envelope = (old around).envelope.tree
  spec parent = (old around).parent
  proved require identical(matches.envelope, around.envelope)
  proved require index < tree.declarations.size and @has_offers(tree, envelope, parent)
  claim never panics
  claim terminates
  claim @has_offers(tree, envelope, parent)
  claim every each: Size {
    @adopters.has(each)
      == ((old @adopters).has(each)
        or (each == index
          and offered_prefix(envelope, parent, declared_namespace(tree, index)) is not none))
  }

  namespace = matches.source.tree.namespace_of(index)
  if not @offers.has(namespace) {
    declaration = around.declaration_for(namespace, edit matches) else return
    @offers[namespace] = Offer {
      prefix: around.envelope.tree.declarations[declaration].prefix,
      declaration,
    }
  }

  @adopters.add(index)
}

// Returns the envelope's prefix for a name at a node that has this declaration, if it adopts one.
// This is asked for every name, and many moves adopt nothing. So that test is inlined, and only
// the others pay for a call to `look_up`.
pub inline fn Adoption.prefix(self, tree: Tree, id: Size, index: Size) -> Str? {
  from self
  proved require @is_for(tree)
  claim never panics
  claim result == @prefix_for(tree, id, index)

  if @adopters.is_empty() { none } else { @look_up(tree, id, index) }
}

fn Adoption.look_up(self, tree: Tree, id: Size, index: Size) -> Str? {
  from self
  proved require @is_for(tree)
  claim never panics
  claim result == @prefix_for(tree, id, index)

  if not @adopters.has(index) { return none }
  offer = try @offers.get(tree.namespace_of(index))
  if @hidden.has(offer.declaration, id) { none } else { offer.prefix }
}

// Returns the declarations whose names in an element all adopt the envelope's prefix.
pub fn Adoption.given_up(self, tree: Tree, element: Size) -> Set<Size> {
  proved require is_complete(tree) and element < tree.nodes.size and @is_for(tree)
  claim never panics
  claim every index: Size {
    if any id in element..tree.nodes[element].end { name_needs(tree, id, index) } {
      result.has(index)
        == not any id in element..tree.nodes[element].end { @keeps_own(tree, id, index) }
    }
  }

  var given_up = copy @adopters
  if @hidden.is_empty() { return given_up }

  for id in element..tree.nodes[element].end {
    invariant every index: Size {
      given_up.has(index)
        == (@adopters.has(index)
          and not any earlier in element..id { @keeps_own(tree, earlier, index) })
    }

    @remove_kept(edit given_up, tree, id)
  }

  given_up
}

fn Adoption.remove_kept(self, edit declarations: Set<Size>, tree: Tree, id: Size) {
  proved require is_complete(tree) and id < tree.nodes.size and @is_for(tree)
  claim never panics
  claim every index: Size {
    declarations.has(index) == ((old declarations).has(index) and not @keeps_own(tree, id, index))
  }

  node = tree.nodes[id]
  if node.kind == :element
      and node.declaration is some(index)
      and @prefix(tree, id, index) is none {
    declarations.swap_remove(index)
  }

  spec first = attributes_start(tree, id)
  spec before = declarations
  for count, attribute in tree.attributes_of(id) {
    invariant every index: Size {
      declarations.has(index)
        == (before.has(index)
          and not (@prefix_for(tree, id, index) is none and any at in first..first + count {
            at < tree.attributes.size and tree.attributes[at].declaration == index
          }))
    }

    if attribute.declaration is some(index) and @prefix(tree, id, index) is none {
      declarations.swap_remove(index)
    }
  }
}
