// The terms and lemmas for the proof that writing an element keeps every namespace in it.
//
// At each node, every used declaration that's in force in the tree is in force in the output too,
// under its planned prefix. A node inherits that from its parent, and its own declarations can't
// undo it, since the plan never gives two prefixes the same name. An adopted prefix is inherited
// from the place in the same way, down to where a mention hides it.

part of fragment

spec fn is_planned(tree: Tree, plan: Plan, element: Size) -> Bool {
  opaque

  claim if result {
    0 < element < tree.nodes.size
      and tree.nodes[element].end <= tree.nodes.size
      and plan.adoption.is_for(tree)
  }

  is_complete(tree)
    and 0 < element < tree.nodes.size
    and plan.has_what_is_needed(tree, element)
    and plan.renames_safely(tree, element)
    and plan.adopts_safely(tree)
}

spec fn Writer.has_node(self, id: Int) -> Bool { @element <= id < @tree.nodes[@element].end }

// Whether just the declarations that come before this node have been dealt with.
spec fn Writer.has_reached(self, id: Int) -> Bool {
  if id == @element { return @reached == 0 }
  every k, index in @plan.used { (k < @reached) == (index < declarations_start(@tree, id)) }
}

// Whether a declaration's planned prefix stands for its namespace.
spec fn is_bound(tree: Tree, plan: Plan, declaration: Size?, namespaces: Namespaces) -> Bool {
  index = declaration else return true
  index < tree.declarations.size
    and namespaces.get(plan.prefix_for(tree, index)) == declared_namespace(tree, index)
}

// Whether each prefix that a name at this node could adopt stands for that name's namespace.
spec fn has_adopted(tree: Tree, plan: Plan, id: Int, namespaces: Namespaces) -> Bool {
  opaque

  every index: Size {
    if plan.adoption.prefix_for(tree, id, index) is some(prefix) {
      namespaces.get(prefix) == declared_namespace(tree, index)
    }
  }
}

// The prefix for a name at a node that has this declaration.
spec fn name_prefix(tree: Tree, plan: Plan, id: Int, index: Size) -> Str {
  plan.adoption.prefix_for(tree, id, index) else plan.prefix_for(tree, index)
}

// Whether a name at a node has a prefix that stands for its namespace.
spec fn can_name(
  tree: Tree,
  plan: Plan,
  id: Int,
  declaration: Size?,
  namespaces: Namespaces,
) -> Bool {
  index = declaration else return true
  index < tree.declarations.size
    and namespaces.get(name_prefix(tree, plan, id, index)) == declared_namespace(tree, index)
    and (plan.adoption.prefix_for(tree, id, index) is not none or plan.used.has(index))
}

// Whether the adopted prefixes are bound at a node, and so is each of the first `count` used
// declarations that's in force there.
spec fn covers(tree: Tree, plan: Plan, id: Int, count: Int, namespaces: Namespaces) -> Bool {
  has_adopted(tree, plan, id, namespaces) and every k, index in plan.used {
    if k < count and is_in_force(tree, id, index) { is_bound(tree, plan, index, namespaces) }
  }
}

spec fn is_written(tree: Tree, plan: Plan, id: Int, seen: SeenNode) -> Bool {
  opaque

  claim if result { seen.is_copy(tree, id) }

  node = tree.nodes.get(id) else return false
  seen.is_copy(tree, id)
    and covers(tree, plan, id, plan.used.size, seen.namespaces)
    and (node.kind != :element
      or (node.declaration is some(index) and seen.prefix == name_prefix(tree, plan, id, index)))
}

// The declaration for an element's name is in force, and in the plan unless the name gives it up.
proof fn can_write_node(tree: Tree, plan: Plan, element: Size, id: Size) {
  require is_planned(tree, plan, element) and element <= id < tree.nodes[element].end

  node = tree.nodes[id]
  claim id < tree.nodes.size and tree.pool.holds(node.content)
  claim node.kind != :document and (node.kind != :element or node.declaration is not none)
  claim if node.kind == :element and node.declaration is some(index) {
    (plan.adoption.prefix_for(tree, id, index) is not none or plan.used.has(index))
      and is_in_force(tree, id, index)
  }

  claim node.kind != :element or declares(tree, node.declaration, node.content)
  claim node.kind == :element or declarations_start(tree, id) == declarations_start(tree, id + 1)

  prove is_resolved(tree, id)
}

proof fn can_write_attribute(
  tree: Tree,
  plan: Plan,
  element: Size,
  id: Size,
  at: Int,
  namespaces: Namespaces,
) {
  require is_planned(tree, plan, element) and element <= id < tree.nodes[element].end
  require attributes_start(tree, id) <= at < attributes_start(tree, id + 1)
    and at < tree.attributes.size
  require covers(tree, plan, id, plan.used.size, namespaces)

  attribute = tree.attributes[at]
  claim can_name(tree, plan, id, attribute.declaration, namespaces)
  claim attribute_is_resolved(tree, id, attribute)
  claim if attribute.declaration is some(index) {
    not name_prefix(tree, plan, id, index).is_empty()
  }

  claim if attribute.type_declaration is some(index) {
    is_bound(tree, plan, index, namespaces)
      and plan.prefix_for(tree, index) == tree.declarations[index].prefix
  }

  prove is_resolved(tree, id)
  prove if attribute.declaration is some(index) {
    name_needs(tree, id, index)
      and (plan.adoption.prefix_for(tree, id, index) is not none or plan.used.has(index))
  }

  prove if attribute.type_declaration is some(index) {
    value_needs(tree, id, index) and plan.used.has(index)
  }
}

// A mentioned declaration is in the plan under its own prefix, so binding the plan keeps it.
proof fn mentions_are_kept(tree: Tree, plan: Plan, element: Size, id: Size, seen: SeenNode) {
  require is_planned(tree, plan, element) and element <= id < tree.nodes[element].end
  require covers(tree, plan, id, plan.used.size, seen.namespaces)
  claim seen.keeps_mentions(tree, id)

  prove every prefix: Text {
    if declaration_at(tree, id, prefix) is some(index) and is_mentioned(tree, id, prefix) {
      is_in_force(tree, id, index)
        and tree.declarations[index].prefix == prefix
        and value_needs(tree, id, index)
        and plan.used.has(index)
        and plan.prefix_for(tree, index) == prefix
    }
  }
}

// What was bound for a node's parent will do for the declarations that come before the node.
proof fn inherits(tree: Tree, plan: Plan, element: Size, id: Size, parent: SeenNode) {
  require is_planned(tree, plan, element) and element < id < tree.nodes[element].end
  require is_written(tree, plan, tree.nodes[id].parent, parent)
  claim has_adopted(tree, plan, id, parent.namespaces)
  claim every index in plan.used {
    if is_in_force(tree, id, index)
        and (index < declarations_start(tree, id) or tree.nodes[id].kind != :element) {
      is_bound(tree, plan, index, parent.namespaces)
    }
  }

  prove every index in plan.used {
    if is_in_force(tree, id, index)
        and (index < declarations_start(tree, id) or tree.nodes[id].kind != :element) {
      is_in_force(tree, tree.nodes[id].parent, index)
    }
  }
}

// The declarations that a start tag writes are all in force at it, and have different prefixes.
proof fn can_declare(tree: Tree, plan: Plan, element: Size, id: Size) {
  require is_planned(tree, plan, element) and element <= id < tree.nodes[element].end
  claim every later in 0..plan.used.size {
    every earlier in 0..later { plan.used[earlier] <= plan.used[later] }
  }

  claim every index in plan.used {
    if is_in_force(tree, id, index) { index < declarations_start(tree, id + 1) }
  }

  claim every index in plan.used {
    if index < declarations_start(tree, id + 1)
        and (id == element or index >= declarations_start(tree, id)) {
      is_in_force(tree, id, index)
    }
  }

  claim every a in plan.used {
    every b in plan.used {
      if is_in_force(tree, id, a) and is_in_force(tree, id, b) and a != b {
        plan.prefix_for(tree, a) != plan.prefix_for(tree, b)
      }
    }
  }

  prove every index in plan.used {
    if index < declarations_start(tree, element + 1) { is_in_force(tree, element, index) }
  } by {
    prove every user in element..tree.nodes[element].end {
      if name_needs(tree, user, index) or value_needs(tree, user, index) {
        is_in_force(tree, element, index)
      }
    } by {
      prove is_resolved(tree, user)
      comes_through(tree, element, user, index)
    }
  }
}

proof fn keeps_adopted(
  tree: Tree,
  plan: Plan,
  element: Size,
  id: Size,
  index: Size,
  namespaces: Namespaces,
) {
  require is_planned(tree, plan, element) and element <= id < tree.nodes[element].end
  require plan.used.has(index)
    and is_in_force(tree, id, index)
    and has_adopted(tree, plan, id, namespaces)
  claim has_adopted(
    tree,
    plan,
    id,
    namespaces.with_entry(plan.prefix_for(tree, index), declared_namespace(tree, index)),
  )
}

// A declaration from outside an element only reaches the nodes in it by way of the element.
proof fn comes_through(tree: Tree, element: Size, id: Size, index: Size) {
  require is_complete(tree)
    and element < tree.nodes.size
    and element <= id < tree.nodes[element].end
  require is_in_force(tree, id, index) and index < declarations_start(tree, element + 1)
  decreases id
  claim is_in_force(tree, element, index)

  if id > element { comes_through(tree, element, tree.nodes[id].parent, index) }
}
