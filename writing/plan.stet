// Decides which of a tree's namespace declarations go with an element, and under which prefixes.

part proofs/plan

import ./adoption { Adoption, wanted_prefix }
import ./around { Around }
import ./hidden { is_declared_around, is_hidden }
import ./matches { Matches }
import ./mentions { is_mentioned }
import ./renaming { rename, find_reserved }
import ./uses { Uses, find_uses, name_needs, value_needs }
import ../tree/rules {
  declared_namespace, is_complete, is_in_force, is_inside_declarer, namespace_at,
}
import ../tree/tree { Tree }

pub type Plan {
  pub readonly used: List<Size>,    // The declarations that are still needed, in document order.
  pub readonly shared: Set<Size>,   // Those of them that the new place has already.
  renamed: Map<Size, Text>,         // The new prefix of each declaration that needs one.
  pub readonly adoption: Adoption,  // The names that adopt the envelope's prefix instead.
}

pub spec fn Plan.prefix_for(self, tree: Tree, index: Size) -> Str {
  opaque

  @renamed.get(index) else tree.declarations.get(index)?.prefix else ""
}

// Whether one of the used declarations is to bind this prefix to this namespace.
pub spec fn Plan.binds(self, tree: Tree, prefix: Str, namespace: Size) -> Bool {
  any index in @used {
    @prefix_for(tree, index) == prefix and tree.declarations.get(index)?.namespace == namespace
  }
}

// A used declaration is shared just if its planned prefix stands for its namespace in `around`.
pub spec fn Plan.knows_shared(self, tree: Tree, around: Around) -> Bool {
  every index in @shared { @used.has(index) } and every index in @used {
    index < tree.declarations.size
      and @shared.has(index)
        == (around.get(@prefix_for(tree, index)) == declared_namespace(tree, index))
  }
}

// The plan has the declarations that the element's nodes need, in order, and no others. A name that
// adopts the envelope's prefix needs none.
pub spec fn Plan.has_what_is_needed(self, tree: Tree, element: Size) -> Bool {
  element < tree.nodes.size
    and every later in 0..@used.size {
      every earlier in 0..later { @used[earlier] <= @used[later] }
    }
    and every id in element..tree.nodes[element].end {
      every index: Size {
        if @adoption.keeps_own(tree, id, index) or value_needs(tree, id, index) { @used.has(index) }
      }
    }
    and every index in @used {
      any id in element..tree.nodes[element].end {
        @adoption.keeps_own(tree, id, index) or value_needs(tree, id, index)
      }
    }
}

// Renaming never merges two prefixes, never adds or removes one, and leaves those of values alone.
pub spec fn Plan.renames_safely(self, tree: Tree, element: Size) -> Bool {
  element < tree.nodes.size
    and every index in @used {
      index < tree.declarations.size
        and @prefix_for(tree, index).is_empty() == tree.declarations[index].prefix.is_empty()
    }
    and every a in @used {
      every b in @used {
        if @prefix_for(tree, a) == @prefix_for(tree, b) {
          tree.declarations[a].prefix == tree.declarations[b].prefix
        }
      }
    }
    and every id in element..tree.nodes[element].end {
      every index in @used {
        if value_needs(tree, id, index) {
          @prefix_for(tree, index) == tree.declarations[index].prefix
        }
      }
    }
}

// A prefix changes just if it would hide another namespace in `around`, and no value needs it.
spec fn Plan.renames_clashes(self, tree: Tree, element: Size, around: Around) -> Bool {
  element < tree.nodes.size and every index in @used {
    prefix = tree.declarations.get(index)?.prefix else ""
    (@prefix_for(tree, index) != prefix)
      == (not prefix.is_empty()
        and around.get(prefix) is not none
        and around.get(prefix) != declared_namespace(tree, index)
        and not any id in element..tree.nodes[element].end { value_needs(tree, id, index) })
  }
}

// Whether a declaration around a node gives a prefix to another namespace, and a value needs it.
spec fn is_captured(tree: Tree, element: Size, id: Int, prefix: Str, namespace: Str) -> Bool {
  opaque

  element < tree.nodes.size and any index in 0..tree.declarations.size {
    tree.declarations[index].prefix == prefix
      and declared_namespace(tree, index) != namespace
      and is_declared_around(tree, id, index)
      and any user in element..tree.nodes[element].end { value_needs(tree, user, index) }
  }
}

// Each name adopts the envelope's prefix for its namespace, unless that would be captured.
spec fn Plan.adopts_prefixes(
  self,
  tree: Tree,
  element: Size,
  envelope: Tree,
  parent: Size,
) -> Bool {
  opaque

  element < tree.nodes.size and every id in element..tree.nodes[element].end {
    every index: Size {
      wanted = wanted_prefix(tree, index, envelope, parent)
      is_blocked = wanted is some(prefix)
        and is_captured(tree, element, id, prefix, declared_namespace(tree, index))
      if name_needs(tree, id, index) {
        @adoption.prefix_for(tree, id, index) == if is_blocked { none } else { wanted }
      }
    }
  }
}

// A prefix that's adopted stands for its name's namespace at the place.
pub spec fn Plan.adopts_from(self, tree: Tree, envelope: Tree, parent: Size) -> Bool {
  opaque

  every id: Int {
    every index: Size {
      if @adoption.prefix_for(tree, id, index) is some(prefix) {
        namespace_at(envelope, parent, prefix) == declared_namespace(tree, index)
      }
    }
  }
}

// Nothing that's written on the way down to a name changes what its adopted prefix stands for.
pub spec fn Plan.adopts_safely(self, tree: Tree) -> Bool {
  opaque

  @adoption.is_for(tree) and every id in 0..tree.nodes.size {
    every index: Size {
      if @adoption.prefix_for(tree, id, index) is some(prefix) {
        not prefix.is_empty()
          and @adoption.prefix_for(tree, tree.nodes[id].parent, index) == prefix
          and every other in @used {
            if is_in_force(tree, id, other) and @prefix_for(tree, other) == prefix {
              declared_namespace(tree, other) == declared_namespace(tree, index)
            }
          }
      }
    }
  }
}

// Plans how to write an element of `matches.source` at the place `around`.
pub fn Plan.new(element: Size, edit around: Around, edit matches: Matches) -> Plan {
  spec tree = (old matches).source.tree
  spec envelope = (old around).envelope.tree
  spec parent = (old around).parent
  proved require identical(matches.envelope, around.envelope) and element < tree.nodes.size
  claim never panics
  claim result.has_what_is_needed(tree, element)
  claim result.renames_safely(tree, element)
  claim result.renames_clashes(tree, element, around)
  claim result.adopts_prefixes(tree, element, envelope, parent)
  claim result.adopts_from(tree, envelope, parent) and result.adopts_safely(tree)
  claim result.knows_shared(tree, around)
  claim identical(around.envelope.tree, envelope) and around.parent == parent

  // A new prefix can't capture a name, since neither the envelope nor the element uses it.
  claim every _, prefix in result.renamed { around.get(prefix) is none }
  claim every _, prefix in result.renamed {
    every index in result.used { tree.declarations[index].prefix != prefix }
  }

  // A prefix that's given up doesn't become free.
  claim every _, prefix in result.renamed {
    every id in element..tree.nodes[element].end {
      every index in 0..tree.declarations.size {
        if name_needs(tree, id, index) { tree.declarations[index].prefix != prefix }
      }
    }
  }

  // Declaring a new prefix gives no meaning to a value or a text.
  claim every _, prefix in result.renamed {
    every id in element..tree.nodes[element].end { not is_mentioned(tree, id, prefix) }
  }

  source = matches.source
  uses = find_uses(source, element)
  var used = uses.in_order()
  prove every index in used { index < tree.declarations.size }
  shared = find_shared(used, around, edit matches)
  prove every index: Size {
    if uses.by_names.has(index) or uses.by_values.has(index) {
      shared.has(index)
        == (namespace_at(envelope, parent, tree.declarations[index].prefix)
          == declared_namespace(tree, index))
    }
  }

  adoption = Adoption.new(uses, shared, edit around, edit matches)
  leave_out(edit used, adoption.given_up(source.tree, element), uses.by_values)
  prove every index in shared { used.has(index) }
  prove every index in used { uses.by_names.has(index) or uses.by_values.has(index) }

  // We never change a value, so its prefix has to stay, even if that hides the envelope's.
  clashing = find_clashes(source.tree, used, uses.by_values, shared, around)
  var renamed = Map<Size, Text>()
  if not clashing.is_empty() {
    reserved = find_reserved(element, uses.in_order(), edit matches)
    renamed = rename(clashing, reserved, edit around, edit matches)
  }

  prove every _, prefix in renamed {
    every index: Size {
      if uses.by_names.has(index) or uses.by_values.has(index) {
        tree.declarations[index].prefix != prefix
      }
    }
  }

  prove every a, for_a in renamed {
    every b, for_b in renamed {
      if for_a == for_b { tree.declarations[a].prefix == tree.declarations[b].prefix }
    }
  }

  prove around.parent == parent and identical(around.envelope.tree, envelope)
  plan = Plan { used, shared, renamed, adoption }
  proof adoption_is_right(plan, tree, element, uses, envelope, parent)
  proof adoption_is_safe(plan, tree, uses, envelope, parent)
  plan
}

// A declaration that a value needs stays, even if its names have all given it up.
fn leave_out(edit used: List<Size>, given_up: Set<Size>, by_values: Set<Size>) {
  proved require every later in 0..used.size {
    every earlier in 0..later { used[earlier] <= used[later] }
  }

  claim every later in 0..used.size {
    every earlier in 0..later { used[earlier] <= used[later] }
  }

  claim every index: Size {
    used.has(index) == ((old used).has(index) and (by_values.has(index) or not given_up.has(index)))
  }

  if given_up.is_empty() { return }
  used.retain(index => by_values.has(index) or not given_up.has(index))
}

// Returns the prefix to write for a declaration, and for each name that still refers to it.
pub fn Plan.prefix(self, tree: Tree, declaration: Size) -> Str {
  claim result == @prefix_for(tree, declaration)

  @renamed.get(declaration) else tree.declarations[declaration].prefix
}

fn find_shared(used: [Size], around: Around, edit matches: Matches) -> Set<Size> {
  spec tree = (old matches).source.tree
  proved require identical(matches.envelope, around.envelope)
  proved require every index in used { index < tree.declarations.size }
  claim never panics
  claim every index in result { used.has(index) }
  claim every index in used {
    result.has(index)
      == (around.get(tree.declarations[index].prefix) == declared_namespace(tree, index))
  }

  var shared = Set<Size>()
  for index in used {
    if around.shares(index, edit matches) { shared.add(index) }
  }

  shared
}

// The default namespace has no prefix to rename, so it's simply declared again.
fn find_clashes(
  tree: Tree,
  used: [Size],
  by_values: Set<Size>,
  shared: Set<Size>,
  around: Around,
) -> List<Size> {
  proved require every index in used { index < tree.declarations.size }
  claim every index in result { used.has(index) }
  claim every index in used {
    prefix = tree.declarations[index].prefix
    result.has(index)
      == (not by_values.has(index)
        and not shared.has(index)
        and not prefix.is_empty()
        and around.get(prefix) is not none)
  }

  used.filter(index => {
    prefix = tree.declarations[index].prefix
    not by_values.has(index)
      and not shared.has(index)
      and not prefix.is_empty()
      and around.has(prefix)
  })
}
