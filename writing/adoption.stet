// Decides which of a moved element's names take the envelope's prefix for their namespace.
//
// A declaration that a value mentions is written as it is, and may hide one of the envelope's
// prefixes. A name that took that prefix there would change its namespace, so it doesn't take it.

import ./around { Around, Matches }
import ../tree/tree { Tree }

// The envelope's prefix for a namespace, and its declaration there. The envelope chooses how long a
// prefix is, so it's copied once for a move, and never compared for each name.
data Offer { prefix: Text, declaration: Size }

pub type Adoption {
  takers: Set<Size> = Set(),         // The declarations whose names take a prefix where they can.
  offers: Map<Size, Offer> = Map(),  // By the namespace's position in the source.
  hidden: Map<Size, Nodes> = Map(),  // Where each of the envelope's declarations is hidden.
}

// `shared` has the declarations that the place has already, and `mentioned` those that values need.
pub fn Adoption.new(
  tree: Tree,
  named: Set<Size>,
  mentioned: Set<Size>,
  shared: Set<Size>,
  edit around: Around,
  edit matches: Matches,
) -> Adoption {
  var adoption = Adoption {}
  for index in named {
    if not shared.has(index) and not tree.declarations[index].prefix.is_empty() {
      adoption.add(tree, index, edit around, edit matches)
    }
  }

  if not adoption.takers.is_empty() {
    adoption.hidden = find_hidden(tree, mentioned.difference(shared).into_list().sorted(), around)
  }

  adoption
}

fn Adoption.add(edit self, tree: Tree, index: Size, edit around: Around, edit matches: Matches) {
  namespace = tree.namespace_of(index)
  if not @offers.has(namespace) {
    declaration = around.declaration_for(tree, namespace, edit matches) else return
    @offers[namespace] = Offer { prefix: around.tree.declarations[declaration].prefix, declaration }
  }

  @takers.add(index)
}

// Returns the envelope's prefix for a name at a node that has this declaration, if it takes one.
pub inline fn Adoption.prefix(self, tree: Tree, id: Size, index: Size) -> Str? {
  from self

  if @takers.is_empty() { none } else { @look_up(tree, id, index) }
}

fn Adoption.look_up(self, tree: Tree, id: Size, index: Size) -> Str? {
  from self

  if not @takers.has(index) { return none }
  offer = try @offers.get(tree.namespace_of(index))
  if @hidden.get(offer.declaration) is some(nodes) and nodes.has(id) { return none }
  offer.prefix
}

// Returns the declarations whose names in an element all take the envelope's prefix.
pub fn Adoption.given_up(self, tree: Tree, element: Size) -> Set<Size> {
  var given_up = copy @takers
  if @hidden.is_empty() { return given_up }

  for id in element..tree.nodes[element].end {
    if tree.nodes[id].declaration is some(index) and @prefix(tree, id, index) is none {
      given_up.swap_remove(index)
    }

    for attribute in tree.attributes_of(id) {
      if attribute.declaration is some(index) and @prefix(tree, id, index) is none {
        given_up.swap_remove(index)
      }
    }
  }

  given_up
}

// Returns where some declarations, which are in document order, hide those at the place.
fn find_hidden(tree: Tree, declarations: [Size], around: Around) -> Map<Size, Nodes> {
  var hidden = Map<Size, Nodes>()
  for index in declarations {
    if around.declaration_of(tree.declarations[index].prefix) is some(own) {
      element = tree.declarer(index)
      hidden.get_or_insert(own, Nodes {}).add(element, tree.nodes[element].end)
    }
  }

  hidden
}

data Range { start: Size, end: Size }

// A set of nodes. Each range reaches at least as far as the one before it.
type Nodes { ranges: List<Range> = [] }

// Adds the nodes from `start` up to `end`.
fn Nodes.add(edit self, start: Size, end: Size) {
  @ranges.push(Range { start, end: max(end, @ranges.last()?.end else 0) })
}

fn Nodes.has(self, id: Size) -> Bool {
  count = @ranges.partition_point(range => range.start <= id)
  count > 0 and id < @ranges[count - 1].end
}
