// Writes a whole document with all of its declarations, and with something added at one place.

import ./output { Output }
import ../tree/names { split_name }
import ../tree/steps { Step, steps }
import ../tree/tree { Tree, document_node }

// Calls `write_addition` just before it writes `place`.
pub fn write_envelope(edit out: Output, tree: Tree, place: Step, write_addition: fn(edit Output)) {
  for step in steps(tree, document_node + 1, tree.nodes.size) {
    if step == place { write_addition(edit out) }

    match step {
      :start_tag(id) => write_start_tag(edit out, tree, id)
      :end_tag(id) => {
        (prefix, local) = split_name(tree.content(id))
        out.end_tag(prefix, local)
      }
      :leaf(id) => out.leaf(tree.nodes[id].kind, tree.content(id))
    }
  }
}

fn write_start_tag(edit out: Output, tree: Tree, id: Size) {
  (prefix, local) = split_name(tree.content(id))
  out.start_tag(prefix, local)
  for declaration in tree.declarations_of(id) {
    out.declaration(declaration.prefix, tree.namespace_name(declaration.namespace))
  }

  for attribute in tree.attributes_of(id) {
    (attribute_prefix, attribute_local) = split_name(tree.pool.get(attribute.name))
    out.attribute(attribute_prefix, attribute_local, tree.pool.get(attribute.value))
  }
}
