// Writes a whole document with all of its declarations, and with an element added at one place.

part proofs/envelope

import ./around { Around }
import ./fragment { write_fragment }
import ./matches { Matches }
import ./model { Namespaces, Seen, SeenNode, moved_id }
import ./output { Output }
import ./places { next_node }
import ../tree/indexed { IndexedTree }
import ../tree/names { local_part_of, prefix_of, split_name }
import ../tree/rules {
  attributes_start, declaration_at, declarations_start, declared_namespace, is_complete, is_indexed,
  is_resolved, namespace_at,
}
import ../tree/steps { Step, Steps, steps }
import ../tree/tree { Tree, document_node }

// Writes an element of `source` just before the step `place`, which is directly inside `parent`.
pub fn write_envelope(
  edit out: Output,
  envelope: IndexedTree,
  parent: Size,
  place: Step,
  source: IndexedTree,
  element: Size,
) {
  spec at = next_node(envelope.tree, place)
  spec size = source.tree.nodes[element].end - element
  proved require element < source.tree.nodes.size and source.tree.nodes[element].kind == :element
  proved require is_place(envelope.tree, parent, place) and identical(out.seen, Seen.empty())
  claim never panics
  claim terminates
  claim out.seen.is_inserted(envelope.tree, parent, at, source.tree, element)

  tree = envelope.tree
  var walk = steps(tree, document_node + 1, tree.nodes.size)
  proof starts_with_built_ins(tree)
  spec var added = 0
  loop {
    invariant walk.nodes == tree.nodes and walk.first == 1 and walk.end == tree.nodes.size
    invariant added == if has_passed(walk, place) { size } else { 0 }
    invariant added == 0
      or (at <= walk.upcoming and has_addition(out.seen, parent, at, source.tree, element))
    invariant out.seen.nodes.size == walk.upcoming + added and (added > 0 or walk.upcoming <= at)
    invariant out.seen.current == moved_id(walk.innermost(), at, size)
    invariant has_nodes(out.seen, tree, walk.upcoming, at, size)
    decreases walk.left()

    spec inside = walk.innermost()
    spec upcoming = walk.upcoming
    step = walk.next() else break
    if step == place {
      prove added == 0 and inside == parent and upcoming == at
      var around = Around.new(envelope, parent)
      var matches = Matches.new(source, envelope)
      write_fragment(edit out, element, edit around, edit matches)
      spec added = size
      prove has_nodes(out.seen, tree, upcoming, at, size)
      prove has_addition(out.seen, parent, at, source.tree, element)
    }

    spec before = out.seen
    prove is_kept(before.innermost(), tree, inside)
    write_step(edit out, tree, step)

    proof if added > 0 {
      addition_stays(out.seen, before, parent, at, source.tree, element)
    }
  }
}

// Writes one of an envelope's own tags or leaves, as it is.
pub inline fn write_step(edit out: Output, tree: Tree, step: Step) {
  spec before = old out.seen
  spec node = step.node()
  proved require is_complete(tree) and 0 < node < tree.nodes.size
  proved require (step is :leaf(_)) == (tree.nodes[node].kind != :element)
  proved require is_kept(
    before.innermost(),
    tree,
    if step is :end_tag(_) { node } else { tree.nodes[node].parent },
  )
  claim never panics
  claim if step is :end_tag(_) {
    identical(out.seen, before.with_end_tag())
  } else {
    out.seen.has_added(before)
      and out.seen.current == (if step is :leaf(_) { before.current } else { before.nodes.size })
      and is_kept(out.seen.node(before.nodes.size), tree, node)
  }

  match step {
    :start_tag(id) => write_start_tag(edit out, tree, id)
    :end_tag(id) => write_end_tag(edit out, tree, id)
    :leaf(id) => write_leaf(edit out, tree, id)
  }
}

fn write_start_tag(edit out: Output, tree: Tree, id: Size) {
  spec before = old out.seen
  proved require is_complete(tree) and id < tree.nodes.size and tree.nodes[id].kind == :element
  proved require is_kept(before.innermost(), tree, tree.nodes[id].parent)
  claim never panics
  claim out.seen.has_added(before) and out.seen.current == before.nodes.size
  claim is_kept(out.seen.innermost(), tree, id)

  (prefix, local) = split_name(tree.content(id))
  out.start_tag(prefix, local)
  write_declarations(edit out, tree, id)
  write_attributes(edit out, tree, id)
  prove is_resolved(tree, id)
}

fn write_declarations(edit out: Output, tree: Tree, id: Size) {
  spec before = old out.seen
  proved require is_complete(tree) and 0 < id < tree.nodes.size and out.is_in_tag()
  proved require has_namespaces_of(before.innermost().namespaces, tree, tree.nodes[id].parent)
  claim never panics
  claim out.is_in_tag()
    and out.seen.has_same_tag(before)
    and out.seen.innermost().attributes == before.innermost().attributes
  claim has_namespaces_of(out.seen.innermost().namespaces, tree, id)

  for count, declaration in tree.declarations_of(id) {
    invariant out.is_in_tag()
      and out.seen.has_same_tag(before)
      and out.seen.innermost().attributes == before.innermost().attributes
    invariant has_declared(
      out.seen.innermost().namespaces,
      tree,
      id,
      declarations_start(tree, id) + count,
    )

    out.declaration(declaration.prefix, tree.namespace_name(declaration.namespace))
  }
}

fn write_attributes(edit out: Output, tree: Tree, id: Size) {
  spec before = old out.seen
  proved require is_complete(tree) and id < tree.nodes.size and out.is_in_tag()
  proved require before.innermost().attributes.is_empty()
    and has_namespaces_of(before.innermost().namespaces, tree, id)
  claim never panics
  claim out.seen.has_same_tag(before)
    and identical(out.seen.innermost().namespaces, before.innermost().namespaces)
  claim out.seen.innermost().attributes.size
    == attributes_start(tree, id + 1) - attributes_start(tree, id)
  claim out.seen.innermost().has_attributes(tree, id)

  prove is_resolved(tree, id)
  for count, attribute in tree.attributes_of(id) {
    invariant out.is_in_tag()
      and out.seen.has_same_tag(before)
      and identical(out.seen.innermost().namespaces, before.innermost().namespaces)
    invariant out.seen.innermost().attributes.size == count
      and out.seen.innermost().has_attributes(tree, id)

    prove attribute == tree.attributes[attributes_start(tree, id) + count]
    (prefix, local) = split_name(tree.pool.get(attribute.name))
    out.attribute(prefix, local, tree.pool.get(attribute.value))
  }
}

fn write_end_tag(edit out: Output, tree: Tree, id: Size) {
  proved require is_indexed(tree) and 0 < id < tree.nodes.size and tree.nodes[id].kind == :element
  proved require is_kept(out.seen.innermost(), tree, id)
  claim never panics
  claim identical(out.seen, (old out.seen).with_end_tag())

  (prefix, local) = split_name(tree.content(id))
  out.end_tag(prefix, local)
}

fn write_leaf(edit out: Output, tree: Tree, id: Size) {
  spec before = old out.seen
  proved require is_complete(tree) and 0 < id < tree.nodes.size and tree.nodes[id].kind != :element
  proved require is_kept(before.innermost(), tree, tree.nodes[id].parent)
  claim never panics
  claim out.seen.has_added(before) and out.seen.current == before.current
  claim is_kept(out.seen.node(before.nodes.size), tree, id)

  prove is_resolved(tree, id)
  out.leaf(tree.nodes[id].kind, tree.content(id))
}
