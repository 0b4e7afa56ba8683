// Decides which of a tree's namespace declarations go with an element, and under which prefixes.

part proofs/plan

import ./adoption { Adoption, wanted_prefix }
import ./around { Around }
import ./hidden { is_declared_around, is_hidden }
import ./matches { Matches }
import ./mentions {
  has_prefix, is_mentioned, is_numbered, is_prefix_at, numbered_mentions, prefix_at,
}
import ./runs { is_bound, is_declared, is_inside_declarer }
import ../tree/pool { Span }
import ../tree/prefixes { Prefixes }
import ../tree/rules {
  attributes_start, declared_namespace, is_complete, is_in_force, namespace_at,
}
import ../tree/tree { Tree }

pub type Plan {
  pub readonly used: List<Size>,    // The declarations that are still needed, in document order.
  pub readonly shared: Set<Size>,   // Those of them that the new place has already.
  renamed: Map<Size, Text>,         // The new prefix of each declaration that needs one.
  pub readonly adoption: Adoption,  // The names that take the envelope's prefix instead.
}

// Whether a node or one of its attributes has a name that needs this declaration.
pub spec fn name_needs(tree: Tree, id: Int, index: Size) -> Bool {
  opaque

  0 <= id < tree.nodes.size
    and ((tree.nodes[id].kind == :element and tree.nodes[id].declaration == index)
      or any at in attributes_start(tree, id)..attributes_start(tree, id + 1) {
        at < tree.attributes.size and tree.attributes[at].declaration == index
      })
}

// Whether a node's text, or the value of one of its attributes, needs this declaration.
pub spec fn value_needs(tree: Tree, id: Int, index: Size) -> Bool {
  opaque

  0 <= id < tree.nodes.size
    and ((is_in_force(tree, id, index) and is_mentioned(tree, id, tree.declarations[index].prefix))
      or any at in attributes_start(tree, id)..attributes_start(tree, id + 1) {
        at < tree.attributes.size and tree.attributes[at].type_declaration == index
      })
}

pub spec fn Plan.prefix_for(self, tree: Tree, index: Size) -> Str {
  opaque

  @renamed.get(index) else tree.declarations.get(index)?.prefix else ""
}

// Whether one of the used declarations is to bind this prefix to this namespace.
pub spec fn Plan.binds(self, tree: Tree, prefix: Str, namespace: Size) -> Bool {
  any index in @used {
    @prefix_for(tree, index) == prefix and tree.declarations.get(index)?.namespace == namespace
  }
}

// A used declaration is shared just if its planned prefix stands for its namespace in `around`.
pub spec fn Plan.knows_shared(self, tree: Tree, around: Around) -> Bool {
  every index in @shared { @used.has(index) } and every index in @used {
    index < tree.declarations.size
      and @shared.has(index)
        == (around.get(@prefix_for(tree, index)) == declared_namespace(tree, index))
  }
}

// The plan has the declarations that the element's nodes need, in order, and no others. A name that
// takes the envelope's prefix needs none.
pub spec fn Plan.has_what_is_needed(self, tree: Tree, element: Size) -> Bool {
  element < tree.nodes.size
    and every later in 0..@used.size {
      every earlier in 0..later { @used[earlier] <= @used[later] }
    }
    and every id in element..tree.nodes[element].end {
      every index: Size {
        if @adoption.keeps_own(tree, id, index) or value_needs(tree, id, index) { @used.has(index) }
      }
    }
    and every index in @used {
      any id in element..tree.nodes[element].end {
        @adoption.keeps_own(tree, id, index) or value_needs(tree, id, index)
      }
    }
}

// Renaming never merges two prefixes, never adds or removes one, and leaves those of values alone.
pub spec fn Plan.renames_safely(self, tree: Tree, element: Size) -> Bool {
  element < tree.nodes.size
    and every index in @used {
      index < tree.declarations.size
        and @prefix_for(tree, index).is_empty() == tree.declarations[index].prefix.is_empty()
    }
    and every a in @used {
      every b in @used {
        if @prefix_for(tree, a) == @prefix_for(tree, b) {
          tree.declarations[a].prefix == tree.declarations[b].prefix
        }
      }
    }
    and every id in element..tree.nodes[element].end {
      every index in @used {
        if value_needs(tree, id, index) {
          @prefix_for(tree, index) == tree.declarations[index].prefix
        }
      }
    }
}

// A prefix changes just if it would hide another namespace in `around`, and no value needs it.
spec fn Plan.renames_clashes(self, tree: Tree, element: Size, around: Around) -> Bool {
  element < tree.nodes.size and every index in @used {
    prefix = tree.declarations.get(index)?.prefix else ""
    (@prefix_for(tree, index) != prefix)
      == (not prefix.is_empty()
        and around.get(prefix) is not none
        and around.get(prefix) != declared_namespace(tree, index)
        and not any id in element..tree.nodes[element].end { value_needs(tree, id, index) })
  }
}

// Whether a declaration around a node gives a prefix to another namespace, and a value needs it.
spec fn is_captured(tree: Tree, element: Size, id: Int, prefix: Str, namespace: Str) -> Bool {
  opaque

  element < tree.nodes.size and any index in 0..tree.declarations.size {
    tree.declarations[index].prefix == prefix
      and declared_namespace(tree, index) != namespace
      and is_declared_around(tree, id, index)
      and any user in element..tree.nodes[element].end { value_needs(tree, user, index) }
  }
}

// Each name takes the envelope's prefix for its namespace, unless that would be captured.
spec fn Plan.adopts_prefixes(
  self,
  tree: Tree,
  element: Size,
  envelope: Tree,
  parent: Size,
) -> Bool {
  opaque

  element < tree.nodes.size and every id in element..tree.nodes[element].end {
    every index: Size {
      wanted = wanted_prefix(tree, index, envelope, parent)
      is_blocked = wanted is some(prefix)
        and is_captured(tree, element, id, prefix, declared_namespace(tree, index))
      if name_needs(tree, id, index) {
        @adoption.prefix_for(tree, id, index) == if is_blocked { none } else { wanted }
      }
    }
  }
}

// A prefix that's adopted stands for its name's namespace at the place.
pub spec fn Plan.adopts_from(self, tree: Tree, envelope: Tree, parent: Size) -> Bool {
  opaque

  every id: Int {
    every index: Size {
      if @adoption.prefix_for(tree, id, index) is some(prefix) {
        namespace_at(envelope, parent, prefix) == declared_namespace(tree, index)
      }
    }
  }
}

// Nothing that's written on the way down to a name changes what its adopted prefix stands for.
pub spec fn Plan.adopts_safely(self, tree: Tree) -> Bool {
  opaque

  @adoption.is_for(tree) and every id in 0..tree.nodes.size {
    every index: Size {
      if @adoption.prefix_for(tree, id, index) is some(prefix) {
        not prefix.is_empty()
          and @adoption.prefix_for(tree, tree.nodes[id].parent, index) == prefix
          and every other in @used {
            if is_in_force(tree, id, other) and @prefix_for(tree, other) == prefix {
              declared_namespace(tree, other) == declared_namespace(tree, index)
            }
          }
      }
    }
  }
}

// Plans how to write an element at the place `around`.
pub fn Plan.new(
  tree: Tree,
  prefixes: Prefixes,
  element: Size,
  edit around: Around,
  edit matches: Matches,
) -> Plan {
  proved require matches.agrees(tree, around.tree)
  proved require prefixes.agrees(tree, tree.nodes.size)
  proved require is_complete(tree) and element < tree.nodes.size
  claim never panics
  claim result.has_what_is_needed(tree, element)
  claim result.renames_safely(tree, element)
  claim result.renames_clashes(tree, element, around)
  claim result.adopts_prefixes(tree, element, around.tree, around.parent)
  claim result.adopts_from(tree, around.tree, around.parent) and result.adopts_safely(tree)
  claim result.knows_shared(tree, around) and matches.agrees(tree, around.tree)
  claim identical(around.tree, (old around).tree) and around.parent == (old around).parent

  // A new prefix can't capture a name, since neither the envelope nor the element uses it.
  claim every _, prefix in result.renamed { around.get(prefix) is none }
  claim every _, prefix in result.renamed {
    every index in result.used { tree.declarations[index].prefix != prefix }
  }

  // A prefix that's given up doesn't become free.
  claim every _, prefix in result.renamed {
    every id in element..tree.nodes[element].end {
      every index in 0..tree.declarations.size {
        if name_needs(tree, id, index) { tree.declarations[index].prefix != prefix }
      }
    }
  }

  // Declaring a new prefix gives no meaning to a value or a text.
  claim every _, prefix in result.renamed {
    every id in element..tree.nodes[element].end { not is_mentioned(tree, id, prefix) }
  }

  found = find_uses(tree, prefixes, element)
  var used = found.in_order()
  prove every index in used { index < tree.declarations.size }
  shared = find_shared(tree, used, around, edit matches)

  adoption = Adoption.new(tree, found.by_names, found.by_values, shared, edit around, edit matches)
  leave_out(edit used, adoption.given_up(tree, element), found.by_values)

  // We never change a value, so its prefix has to stay, even if that hides the envelope's.
  clashing = find_clashes(tree, used, found.by_values, shared, around)
  var renamed = Map<Size, Text>()
  if not clashing.is_empty() {
    taken = taken_prefixes(tree, element, found.in_order(), around.tree, edit matches)
    renamed = rename(tree, clashing, taken, edit around, edit matches)
  }

  plan = Plan { used, shared, renamed, adoption }
  proof adoption_is_right(plan, tree, element, found, around.tree, around.parent)
  proof adoption_is_safe(plan, tree, found, around.tree, around.parent)
  plan
}

// A declaration that a value needs stays, even if its names have all given it up.
fn leave_out(edit used: List<Size>, given_up: Set<Size>, by_values: Set<Size>) {
  proved require every later in 0..used.size {
    every earlier in 0..later { used[earlier] <= used[later] }
  }

  claim every later in 0..used.size {
    every earlier in 0..later { used[earlier] <= used[later] }
  }

  claim every index: Size {
    used.has(index) == ((old used).has(index) and (by_values.has(index) or not given_up.has(index)))
  }

  if given_up.is_empty() { return }
  used.retain(index => by_values.has(index) or not given_up.has(index))
}

// Returns the prefix to write for a declaration, and for each name that still refers to it.
pub fn Plan.prefix(self, tree: Tree, declaration: Size) -> Str {
  claim result == @prefix_for(tree, declaration)

  @renamed.get(declaration) else tree.declarations[declaration].prefix
}

// The declarations that an element and its descendants refer to.
data Uses { by_names: Set<Size> = Set(), by_values: Set<Size> = Set() }

fn Uses.in_order(self) -> List<Size> {
  claim every index: Size {
    result.has(index) == (@by_names.has(index) or @by_values.has(index))
  }

  claim every later in 0..result.size {
    every earlier in 0..later { result[earlier] <= result[later] }
  }

  @by_names.union(@by_values).into_list().sorted()
}

fn find_uses(tree: Tree, prefixes: Prefixes, element: Size) -> Uses {
  proved require prefixes.agrees(tree, tree.nodes.size)
  proved require is_complete(tree) and element < tree.nodes.size
  claim every index: Size {
    result.by_names.has(index)
      == any id in element..tree.nodes[element].end { name_needs(tree, id, index) }
  }

  claim every index: Size {
    result.by_values.has(index)
      == any id in element..tree.nodes[element].end { value_needs(tree, id, index) }
  }

  end = tree.nodes[element].end
  var found = Uses {}
  for id in element..end { found.add_node(tree, prefixes, id) }

  found
}

fn Uses.add_node(edit self, tree: Tree, prefixes: Prefixes, id: Size) {
  proved require prefixes.agrees(tree, tree.nodes.size)
  proved require is_complete(tree) and id < tree.nodes.size
  claim never panics
  claim every index: Size {
    @by_names.has(index) == ((old @by_names).has(index) or name_needs(tree, id, index))
  }

  claim every index: Size {
    @by_values.has(index) == ((old @by_values).has(index) or value_needs(tree, id, index))
  }

  node = tree.nodes[id]
  if node.kind == :element and node.declaration is some(index) { @by_names.add(index) }
  if node.kind == :text { @add_mentions(tree, prefixes, id, node.content) }

  spec first = attributes_start(tree, id)
  spec names = @by_names
  spec values = @by_values
  for count, attribute in tree.attributes_of(id) {
    invariant every index: Size {
      @by_names.has(index)
        == (names.has(index) or any at in first..first + count {
          at < tree.attributes.size and tree.attributes[at].declaration == index
        })
    }

    invariant every index: Size {
      @by_values.has(index)
        == (values.has(index) or any at in first..first + count {
          at < tree.attributes.size
            and (tree.attributes[at].type_declaration == index
              or mentions(tree, id, tree.attributes[at].value, index))
        })
    }

    if attribute.declaration is some(index) { @by_names.add(index) }
    if attribute.type_declaration is some(index) { @by_values.add(index) }
    @add_mentions(tree, prefixes, id, attribute.value)
  }
}

// Whether a value or a text at a node mentions this declaration.
spec fn mentions(tree: Tree, id: Int, value: Span, index: Size) -> Bool {
  is_in_force(tree, id, index)
    and has_prefix(tree.pool.bytes_in(value), tree.declarations[index].prefix)
}

fn Uses.add_mentions(edit self, tree: Tree, prefixes: Prefixes, id: Size, value: Span) {
  proved require is_complete(tree) and id < tree.nodes.size and tree.pool.holds(value)
  proved require prefixes.agrees(tree, tree.nodes.size)
  claim never panics
  claim terminates
  claim every index: Size {
    @by_values.has(index) == ((old @by_values).has(index) or mentions(tree, id, value, index))
  }

  text = tree.pool.get(value)
  var searched = 0
  while text.bytes[searched..].find(':') is some(distance) {
    invariant 0 <= searched <= text.size
    invariant every index: Size {
      @by_values.has(index)
        == ((old @by_values).has(index)
          or (is_in_force(tree, id, index) and any at in 0..searched {
            text[at] == ':' and is_prefix_at(text, at, tree.declarations[index].prefix)
          }))
    }

    decreases text.size - searched

    colon = searched + distance
    if prefix_at(text, colon) is some(prefix) and prefixes.get(id, prefix) is some(index) {
      @by_values.add(index)
    }

    searched = colon + 1
  }
}

fn find_shared(tree: Tree, used: [Size], around: Around, edit matches: Matches) -> Set<Size> {
  proved require matches.agrees(tree, around.tree)
  proved require is_complete(tree) and every index in used { index < tree.declarations.size }
  claim never panics
  claim matches.agrees(tree, around.tree)
  claim every index in result { used.has(index) }
  claim every index in used {
    result.has(index)
      == (around.get(tree.declarations[index].prefix) == declared_namespace(tree, index))
  }

  var shared = Set<Size>()
  for index in used {
    if around.shares(tree, index, edit matches) { shared.add(index) }
  }

  shared
}

// The default namespace has no prefix to rename, so it's simply declared again.
fn find_clashes(
  tree: Tree,
  used: [Size],
  fixed: Set<Size>,
  shared: Set<Size>,
  around: Around,
) -> List<Size> {
  proved require every index in used { index < tree.declarations.size }
  claim every index in result { used.has(index) }
  claim every index in used {
    prefix = tree.declarations[index].prefix
    result.has(index)
      == (not fixed.has(index)
        and not shared.has(index)
        and not prefix.is_empty()
        and around.get(prefix) is not none)
  }

  used.filter(index => {
    prefix = tree.declarations[index].prefix
    not fixed.has(index) and not shared.has(index) and not prefix.is_empty() and around.has(prefix)
  })
}

// The prefixes that a renaming can't use.
data Taken {
  declared: Set<Size> = Set(),  // The source's. They may be given up, so these are just positions.
  written: Set<Text>,           // Those that would be mentioned, and the new ones so far.
}

spec fn Taken.has(self, prefixes: Prefixes, prefix: Str) -> Bool {
  @written.has(prefix)
    or (prefixes.position_of(prefix) is some(position) and @declared.has(position))
}

fn taken_prefixes(
  tree: Tree,
  element: Size,
  used: [Size],
  envelope: Tree,
  edit matches: Matches,
) -> Taken {
  proved require is_complete(tree) and element < tree.nodes.size and matches.agrees(tree, envelope)
  proved require every index in used { index < tree.declarations.size }
  claim never panics
  claim matches.agrees(tree, envelope)
  claim every index in used {
    result.has(matches.source_prefixes, tree.declarations[index].prefix)
  }

  claim every id in element..tree.nodes[element].end {
    every prefix: Text {
      if is_numbered(prefix) and is_mentioned(tree, id, prefix) { result.written.has(prefix) }
    }
  }

  var taken = Taken { written: numbered_mentions(tree, element) }
  for index in used { taken.declared.add(matches.position(tree, envelope, index)) }
  taken
}

// Gives each declaration a new prefix. Those that had the same prefix still do.
fn rename(
  tree: Tree,
  declarations: [Size],
  take taken: Taken,
  edit around: Around,
  edit matches: Matches,
) -> Map<Size, Text> {
  spec prefixes = (old matches).source_prefixes
  proved require is_complete(tree) and matches.agrees(tree, around.tree)
  proved require every index in declarations {
    index < tree.declarations.size and around.get(tree.declarations[index].prefix) is not none
  }

  claim never panics
  claim terminates
  claim matches.agrees(tree, around.tree) and identical(matches.source_prefixes, prefixes)
  claim identical(around.tree, (old around).tree) and around.parent == (old around).parent
  claim every index, _ in result { declarations.has(index) and index < tree.declarations.size }
  claim every index in declarations { result.has(index) }

  // A new prefix is never one that's in use, and no two prefixes get the same one.
  claim every _, prefix in result { around.get(prefix) is none }
  claim every _, prefix in result {
    not (old taken).has(prefixes, prefix) and is_numbered(prefix)
  }

  claim every a, for_a in result {
    every b, for_b in result {
      if for_a == for_b { tree.declarations[a].prefix == tree.declarations[b].prefix }
    }
  }

  var replacements = Map<Text, Text>(), renamed = Map<Size, Text>()
  for index in declarations {
    invariant matches.agrees(tree, around.tree) and identical(matches.source_prefixes, prefixes)
    invariant identical(around.tree, (old around).tree) and around.parent == (old around).parent
    invariant every each in (old taken).written { taken.written.has(each) }
    invariant identical(taken.declared, (old taken).declared)
    invariant every _, each in replacements {
      taken.written.has(each)
        and not (old taken).has(prefixes, each)
        and around.get(each) is none
        and is_numbered(each)
    }

    invariant every a, for_a in replacements {
      every b, for_b in replacements { a == b or for_a != for_b }
    }

    invariant every each, prefix in renamed {
      each < tree.declarations.size and replacements.get(tree.declarations[each].prefix) == prefix
    }

    prefix = tree.declarations[index].prefix
    if not replacements.has(prefix) {
      replacement = unused_prefix(tree, index, taken, edit around, edit matches)
      taken.written.add(replacement)
      replacements[prefix] = replacement
    }

    renamed[index] = replacements[prefix]
  }

  renamed
}

// Returns the first of p1, p2 and so on that's neither taken nor bound in `around`, for a
// declaration of a prefix p that's bound there.
fn unused_prefix(
  tree: Tree,
  index: Size,
  taken: Taken,
  edit around: Around,
  edit matches: Matches,
) -> Text {
  spec prefixes = (old matches).source_prefixes
  proved require is_complete(tree)
    and matches.agrees(tree, around.tree)
    and index < tree.declarations.size
  proved require around.get(tree.declarations[index].prefix) is not none
  claim never panics
  claim terminates
  claim matches.agrees(tree, around.tree) and identical(matches.source_prefixes, prefixes)
  claim identical(around.tree, (old around).tree) and around.parent == (old around).parent
  claim not taken.has(prefixes, result) and around.get(result) is none and is_numbered(result)

  prefix = tree.declarations[index].prefix
  stem = around.prefixes.position(prefix) else panic("the envelope has a prefix that clashes")
  var number = 0
  loop {
    invariant matches.agrees(tree, around.tree)
      and identical(matches.source_prefixes, prefixes)
      and identical(around.prefixes, (old around).prefixes)
    invariant identical(around.tree, (old around).tree) and around.parent == (old around).parent
    invariant 0 <= number <= taken.written.size + prefixes.count() + around.tree.declarations.size
    invariant every tried in 1..number + 1 {
      is_used(prefix, tried, taken, prefixes, around.tree, around.parent)
    }

    decreases taken.written.size + prefixes.count() + around.tree.declarations.size - number

    number = around.first_unbound(stem, number + 1)
    if not (matches.numbered(tree, around.tree, index, number) is some(position)
        and taken.declared.has(position)) {
      candidate = "{prefix}{number}"
      if not taken.written.has(candidate) { return candidate }
    }

    proof few_are_used(prefix, number, taken, prefixes, around.tree, around.parent)
  }
}

spec fn is_used(
  prefix: Str,
  number: Int,
  taken: Taken,
  prefixes: Prefixes,
  envelope: Tree,
  node: Size,
) -> Bool {
  is_bound(envelope, node, prefix, number)
    or (0 <= number <= Int.max_value() and taken.has(prefixes, "{prefix}{number}"))
}

proof fn few_are_used(
  prefix: Str,
  last: Int,
  taken: Taken,
  prefixes: Prefixes,
  envelope: Tree,
  node: Size,
) {
  require is_complete(envelope) and node < envelope.nodes.size and last >= 0
  require every number in 1..last + 1 { is_used(prefix, number, taken, prefixes, envelope, node) }
  claim last <= taken.written.size + prefixes.count() + envelope.declarations.size

  keys = taken.written.items().map(each => each.key.bytes)
    + range_list(0, prefixes.count()).map(position => prefixes.text_at(position).bytes)
    + envelope.declarations.map(each => each.prefix.bytes)
  prove every number in 1..last + 1 { keys.has(prefix.bytes + signed_decimal(number)) } by {
    if is_bound(envelope, node, prefix, number) { is_declared(envelope, node, prefix, number) }
    if prefixes.position_of("{prefix}{number}") is some(position) {
      prove keys[taken.written.size + position] == prefix.bytes + signed_decimal(number)
    }
  }

  pigeonhole(range_list(1, last + 1), number => prefix.bytes + signed_decimal(number), keys)
}
