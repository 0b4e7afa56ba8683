// Decides which of a tree's namespace declarations go with an element.

import ../tree/tree { Tree }

// Returns the declarations that an element and its descendants refer to, in document order.
pub fn used_declarations(tree: Tree, element: Size) -> List<Size> {
  end = tree.nodes[element].end
  var used = Set<Size>()
  for node in tree.nodes[element..end] {
    if node.declaration is some(index) { used.add(index) }
  }

  for attribute in tree.attributes[tree.attributes_from(element)..tree.attributes_from(end)] {
    if attribute.declaration is some(index) { used.add(index) }
  }

  used.into_list().sorted()
}
