// Proves that `text_size` counts all the text that a caller can get from a document.

part of xmlfrag

// All the text that a caller can get from a node and its attributes, apart from namespaces' names.
spec fn Document.text_given(self, id: Size) -> Int {
  opaque

  node = @node(id) else return 0
  node.name.prefix.size
    + node.name.local.size
    + node.text.size
    + range_list(0, node.attribute_count).sum(index => @attribute_text_given(id, index))
}

spec fn Document.attribute_text_given(self, element: Size, index: Int) -> Int {
  attribute = @attribute(element, index) else return 0
  attribute.name.prefix.size + attribute.name.local.size + attribute.value.size
}

// Whatever a caller gets from the first `count` nodes and their attributes is part of `text_size`.
pub proof fn all_text_is_counted(document: Document, count: Size) {
  require count <= document.indexed.tree.nodes.size
  claim range_list(0, count).sum(id => document.text_given(id)) <= document.text_size()

  tree = document.indexed.tree
  text_is_from_spans(document, count)
  built_ins_are_held(tree)
  prove tree.nodes[..count].sum(node => node.content.size())
    <= tree.nodes.sum(node => node.content.size())
  prove tree.attributes[..tree.attributes_from(count)].sum(
    attribute => attribute.name.size() + attribute.value.size()
  ) <= tree.attributes.sum(attribute => attribute.name.size() + attribute.value.size())
}

proof fn built_ins_are_held(tree: Tree) {
  require is_complete(tree)
  claim tree.declarations.sum(declaration => declaration.prefix.size) >= "xml".size
  claim tree.namespaces.items().sum(namespace => namespace.key.size) >= xml_namespace.size
}

proof fn text_is_from_spans(document: Document, count: Size) {
  require count <= document.indexed.tree.nodes.size

  tree = document.indexed.tree
  claim range_list(0, count).sum(id => document.text_given(id))
    <= tree.nodes[..count].sum(node => node.content.size())
      + tree.attributes[..tree.attributes_from(count)].sum(
        attribute => attribute.name.size() + attribute.value.size()
      )

  if count > 0 {
    text_is_from_spans(document, count - 1)
    node_text_is_from_spans(document, count - 1)
  }
}

proof fn node_text_is_from_spans(document: Document, id: Size) {
  require id < document.indexed.tree.nodes.size

  tree = document.indexed.tree
  claim document.text_given(id)
    <= tree.nodes[id].content.size()
      + tree.attributes_of(id).sum(attribute => attribute.name.size() + attribute.value.size())
}
