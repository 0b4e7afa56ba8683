// The lemmas for the proof that names adopt the envelope's prefixes just where that's safe.

part of plan

// Whether a plan's adoption was made from these uses and its own `shared`, for a place.
spec fn Plan.is_adopted(self, tree: Tree, uses: Uses, envelope: Tree, parent: Size) -> Bool {
  @adoption.follows(tree, uses, @shared, envelope, parent) and every index in uses.by_values {
    index < tree.declarations.size
      and @shared.has(index)
        == (namespace_at(envelope, parent, tree.declarations[index].prefix)
          == declared_namespace(tree, index))
  }
}

proof fn adoption_is_right(
  plan: Plan,
  tree: Tree,
  element: Size,
  uses: Uses,
  envelope: Tree,
  parent: Size,
) {
  require element < tree.nodes.size and plan.is_adopted(tree, uses, envelope, parent)
  require every index: Size {
    uses.by_names.has(index)
      == any id in element..tree.nodes[element].end { name_needs(tree, id, index) }
  }

  require every index: Size {
    uses.by_values.has(index)
      == any id in element..tree.nodes[element].end { value_needs(tree, id, index) }
  }

  claim plan.adopts_prefixes(tree, element, envelope, parent)
  claim plan.adopts_from(tree, envelope, parent)

  prove every id in element..tree.nodes[element].end {
    every index: Size {
      if wanted_prefix(tree, index, envelope, parent) is some(prefix) {
        is_hidden(tree, id, prefix, uses.by_values, plan.shared)
          == is_captured(tree, element, id, prefix, declared_namespace(tree, index))
      }
    }
  } by {
    if wanted_prefix(tree, index, envelope, parent) is some(wanted) {
      prove namespace_at(envelope, parent, wanted) == declared_namespace(tree, index)
      prove if is_hidden(tree, id, wanted, uses.by_values, plan.shared) {
        is_captured(tree, element, id, wanted, declared_namespace(tree, index))
      }

      prove if is_captured(tree, element, id, wanted, declared_namespace(tree, index)) {
        is_hidden(tree, id, wanted, uses.by_values, plan.shared)
      }
    }
  }
}

// Only a declaration that a value needs is written under a prefix that the envelope has for
// something else.
proof fn adoption_is_safe(plan: Plan, tree: Tree, uses: Uses, envelope: Tree, parent: Size) {
  require is_complete(tree)
    and plan.adoption.is_for(tree)
    and plan.is_adopted(tree, uses, envelope, parent)
  require every index in plan.used {
    prefix = plan.prefix_for(tree, index)
    there = namespace_at(envelope, parent, prefix)
    prefix.is_empty()
      or there is none
      or there == declared_namespace(tree, index)
      or (uses.by_values.has(index) and prefix == tree.declarations.get(index)?.prefix)
  }

  claim plan.adopts_safely(tree)

  prove every id in 0..tree.nodes.size {
    every index: Size {
      if is_in_force(tree, id, index) { is_declared_around(tree, id, index) }
    }
  } by {
    is_inside_declarer(tree, tree.declarer(index), id, index)
  }

  prove every id in 0..tree.nodes.size {
    every index: Size {
      if is_declared_around(tree, tree.nodes[id].parent, index) {
        is_declared_around(tree, id, index)
      }
    }
  }

  prove every id in 0..tree.nodes.size {
    every other in plan.used {
      prefix = plan.prefix_for(tree, other)
      there = namespace_at(envelope, parent, prefix)
      if is_in_force(tree, id, other)
          and not prefix.is_empty()
          and there is not none
          and there != declared_namespace(tree, other) {
        uses.by_values.has(other)
          and not plan.shared.has(other)
          and is_hidden(tree, id, prefix, uses.by_values, plan.shared)
      }
    }
  }
}
