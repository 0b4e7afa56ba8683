// Writes one element away from the ancestors that gave it its namespaces.

part proofs/fragment

import ./around { Around }
import ./declared { Declared }
import ./matches { Matches }
import ./mentions { is_mentioned }
import ./model { Namespaces, Seen, SeenNode }
import ./output { Output }
import ./plan { Plan }
import ./uses { name_needs, value_needs }
import ../tree/names { local_part_of, prefix_of }
import ../tree/rules {
  attribute_is_resolved, attributes_start, declaration_at, declarations_start, declared_namespace,
  declares, is_complete, is_declaration, is_in_force, is_indexed, is_resolved,
}
import ../tree/steps { are_subtrees, steps }
import ../tree/tree { Tree }

type Writer {
  tree: read Tree,
  plan: read Plan,
  declared: Declared,
  reached: Size = 0,  // How many of the plan's declarations have been dealt with.
  element: ProofOnly<Size>,
}
  claim is_indexed(@tree) and is_planned(@tree, @plan, @element)
  claim identical(@declared.tree, @tree) and identical(@declared.plan, @plan)
  claim @reached <= @plan.used.size
  claim every method {
    identical(@tree, old @tree) and identical(@plan, old @plan) and @element == old @element
  }

// Writes an element of `matches.source` at the place `around`.
pub fn write_fragment(edit out: Output, element: Size, edit around: Around, edit matches: Matches) {
  spec source = (old matches).source.tree
  spec before = old out.seen
  spec start = before.nodes.size
  proved require identical(matches.envelope, around.envelope)
  proved require element < source.nodes.size and source.nodes[element].kind == :element
  proved require 0 <= before.current < start
  proved require every prefix: Text {
    around.get(prefix) == before.innermost().namespaces.get(prefix)
  }

  claim never panics
  claim terminates
  claim out.seen.extends(before) and out.seen.current == before.current
  claim out.seen.nodes.size == start + source.nodes[element].end - element
  claim out.seen.has_element(start, source, element)
    and out.seen.node(start).parent == before.current

  tree = matches.source.tree
  plan = Plan.new(element, edit around, edit matches)
  declared = Declared.new(tree, plan, around, proof_only(out.seen.innermost().namespaces))
  prove has_adopted(tree, plan, element, declared.current)
  var writer = Writer { tree, plan, declared, element: proof_only(element) }
  var walk = steps(tree, element, tree.nodes[element].end)
  spec shift = start - element
  loop {
    // The declarations are dealt with in step with the walk.
    invariant writer.has_reached(walk.upcoming)
    invariant out.seen.extends(before) and out.seen.nodes.size == shift + walk.upcoming
    invariant out.seen.current
      == if walk.open.is_empty() { before.current } else { shift + walk.innermost() }
    invariant every id in element..walk.upcoming {
      is_written(tree, plan, id, out.seen.node(shift + id))
        and out.seen.node(shift + id).parent
          == if id == element { before.current } else { shift + tree.nodes[id].parent }
    }

    invariant identical(writer.declared.current, out.seen.innermost().namespaces)
    invariant writer.declared.outer.size == walk.open.size
    invariant every k, id in walk.open {
      identical(
        writer.declared.outer[k],
        out.seen.node(out.seen.node(shift + id).parent).namespaces,
      )
    }

    decreases walk.left()

    match walk.next() {
      some(:start_tag(id)) => writer.start_tag(edit out, id)
      some(:end_tag(id)) => writer.end_tag(edit out, id)
      some(:leaf(id)) => writer.leaf(edit out, id)
      none => return
    }
  }
}

fn Writer.start_tag(edit self, edit out: Output, id: Size) {
  spec before = old out.seen
  proved require @has_node(id) and @tree.nodes[id].kind == :element and @has_reached(id)
  proved require identical(@declared.current, before.innermost().namespaces)
  proved require if id == @element {
    has_adopted(@tree, @plan, id, @declared.current)
  } else {
    is_written(@tree, @plan, @tree.nodes[id].parent, before.innermost())
  }

  claim never panics
  claim @has_reached(id + 1) and is_written(@tree, @plan, id, out.seen.innermost())
  claim out.seen.has_added(before) and out.seen.current == before.nodes.size
  claim identical(@declared.current, out.seen.innermost().namespaces)
  claim identical(@declared.outer, old @declared.outer + [old @declared.current])

  proof can_write_node(@tree, @plan, @element, id)
  declaration = @tree.nodes[id].declaration else panic("an element's name has a declaration")
  prefix = @plan.adoption.prefix(@tree, id, declaration) else @plan.prefix(@tree, declaration)
  out.start_tag(prefix, local_part(@tree, @tree.content(id), declaration))
  @declared.start_element()
  proof if id != @element { inherits(@tree, @plan, @element, id, before.innermost()) }
  @write_declarations(edit out, id)
  @write_attributes(edit out, id)
  proof mentions_are_kept(@tree, @plan, @element, id, out.seen.innermost())
}

// Writes the used declarations up to the end of a start tag, apart from those already in force. The
// first element gets its ancestors' declarations in this way, and each other one just its own.
fn Writer.write_declarations(edit self, edit out: Output, id: Size) {
  spec before = old out.seen
  proved require @has_node(id) and @has_reached(id) and out.is_in_tag()
  proved require identical(@declared.current, before.innermost().namespaces)
  proved require covers(@tree, @plan, id, @reached, @declared.current)
  claim never panics
  claim @has_reached(id + 1) and covers(@tree, @plan, id, @plan.used.size, @declared.current)
  claim out.is_in_tag()
    and out.seen.has_same_tag(before)
    and out.seen.innermost().attributes == before.innermost().attributes
  claim identical(@declared.current, out.seen.innermost().namespaces)
  claim identical(@declared.outer, old @declared.outer)

  proof can_declare(@tree, @plan, @element, id)
  end = @tree.declarations_from(id + 1)
  while @plan.used.get(@reached) is some(index) and index < end {
    // Binding one declaration never undoes another that's in force here.
    invariant covers(@tree, @plan, id, @reached, @declared.current)
    invariant out.is_in_tag()
      and out.seen.has_same_tag(before)
      and out.seen.innermost().attributes == before.innermost().attributes
    invariant identical(@declared.current, out.seen.innermost().namespaces)
    invariant identical(@declared.outer, old @declared.outer)
    decreases @plan.used.size - @reached

    prove is_in_force(@tree, id, index)
    proof keeps_adopted(@tree, @plan, @element, id, index, @declared.current)
    @reached += 1
    prefix = @plan.prefix(@tree, index)
    namespace = @tree.namespace_of(index)
    if not @declared.stands_for(prefix, namespace) {
      @declared.bind(prefix, namespace)
      out.declaration(prefix, @tree.namespace_name(namespace))
    }
  }
}

fn Writer.write_attributes(self, edit out: Output, id: Size) {
  spec before = old out.seen
  proved require @has_node(id) and out.is_in_tag() and before.innermost().attributes.is_empty()
  proved require identical(@declared.current, before.innermost().namespaces)
  proved require covers(@tree, @plan, id, @plan.used.size, @declared.current)
  claim never panics
  claim out.seen.has_same_tag(before)
    and identical(@declared.current, out.seen.innermost().namespaces)
  claim out.seen.innermost().attributes.size
    == attributes_start(@tree, id + 1) - attributes_start(@tree, id)
  claim out.seen.innermost().has_attributes(@tree, id)

  for count, attribute in @tree.attributes_of(id) {
    invariant out.is_in_tag()
      and out.seen.has_same_tag(before)
      and identical(@declared.current, out.seen.innermost().namespaces)
    invariant out.seen.innermost().attributes.size == count
      and out.seen.innermost().has_attributes(@tree, id)

    proof can_write_attribute(
      @tree,
      @plan,
      @element,
      id,
      attributes_start(@tree, id) + count,
      @declared.current,
    )
    local = local_part(@tree, @tree.pool.get(attribute.name), attribute.declaration)
    out.attribute(@prefix(id, attribute.declaration), local, @tree.pool.get(attribute.value))
  }
}

fn Writer.end_tag(edit self, edit out: Output, id: Size) {
  spec before = old out.seen
  proved require @has_node(id)
    and @tree.nodes[id].kind == :element
    and not @declared.outer.is_empty()
  proved require identical(@declared.current, before.innermost().namespaces)
  proved require is_written(@tree, @plan, id, before.innermost())
  claim never panics
  claim identical(out.seen, before.with_end_tag()) and @reached == old @reached
  claim identical(old @declared.outer, @declared.outer + [@declared.current])

  proof can_write_node(@tree, @plan, @element, id)
  declaration = @tree.nodes[id].declaration
  out.end_tag(@prefix(id, declaration), local_part(@tree, @tree.content(id), declaration))
  @declared.end_element()
}

fn Writer.leaf(self, edit out: Output, id: Size) {
  spec before = old out.seen
  proved require @has_node(id)
    and id > @element
    and @tree.nodes[id].kind != :element
    and @has_reached(id)
  proved require is_written(@tree, @plan, @tree.nodes[id].parent, before.innermost())
  claim never panics
  claim out.seen.has_added(before) and out.seen.current == before.current and @has_reached(id + 1)
  claim is_written(@tree, @plan, id, out.seen.node(before.nodes.size))

  proof can_write_node(@tree, @plan, @element, id)
  proof inherits(@tree, @plan, @element, id, before.innermost())
  out.leaf(@tree.nodes[id].kind, @tree.content(id))
  proof mentions_are_kept(@tree, @plan, @element, id, out.seen.node(before.nodes.size))
}

// Returns the prefix to write for a name at a node that has this declaration. The panic is proved
// never to happen, and is kept since a name in the wrong namespace would go unnoticed. An adopted
// prefix isn't looked up, or counting a text that's too large would cost as much as writing it.
fn Writer.prefix(self, id: Size, declaration: Size?) -> Str {
  proved require can_name(@tree, @plan, id, declaration, @declared.current)
  claim never panics
  claim result == if declaration is some(index) { name_prefix(@tree, @plan, id, index) } else { "" }

  index = declaration else return ""
  if @plan.adoption.prefix(@tree, id, index) is some(adopted) { return adopted }

  prefix = @plan.prefix(@tree, index)
  if not @declared.stands_for(prefix, @tree.namespace_of(index)) {
    panic("a name would change its namespace")
  }

  prefix
}

// Returns the local part of a name that has this declaration. It doesn't go through the prefix,
// which may be long, and may not be written.
fn local_part(tree: Tree, name: Str, declaration: Size?) -> Str {
  proved require is_declaration(tree, declaration)
  proved require match declaration {
    some(index) => tree.declarations[index].prefix == prefix_of(name)
    none => prefix_of(name).is_empty()
  }

  claim never panics
  claim result == local_part_of(name)

  name[tree.prefix_size(declaration)..].trim_prefix(":")
}
