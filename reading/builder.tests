// Returns a builder that's inside one element, whose attribute i is at offset 10 + i.
fn inside(name: Str, attributes: [(Str, Str)]) -> Builder {
  var builder = Builder.new(1000)
  builder.begin_start_tag(name, 3)
  for i, (attribute, value) in attributes { builder.add_attribute(attribute, value, 10 + i) }
  builder.end_start_tag()
  builder
}

fn Tree.namespace_text(self, declaration: Size?) -> Str {
  @namespace_name(@namespace_of(declaration))
}

test "the default namespace applies to an element, and not to its attributes" {
  tree = inside("a", [("p:x", ""), ("y", ""), ("xml:lang", ""), ("xmlns", "D"), ("xmlns:p", "P")])
    .finish()
  expect tree.namespace_text(tree.nodes[1].declaration) == "D"
  expect tree.attributes.map(each => tree.namespace_text(each.declaration))
    == ["P", "", xml_namespace]
}

test "a declaration ends with its element" {
  var builder = inside("p:a", [("xmlns:p", "P")])
  builder.end_element("p:a", 20)
  builder.begin_start_tag("p:b", 30)
  expect builder.end_start_tag() fails Fault { problem: :bad_namespace, at: 30, .. }
}

test "a reserved or empty namespace can't be declared" {
  bad = each(
    ("xmlns:p", ""),
    ("xmlns:xml", "P"),
    ("xmlns:p", xml_namespace),
    ("xmlns", xml_namespace),
    ("xmlns:xmlns", "P"),
    ("xmlns", xmlns_namespace),
  )

  expect inside("a", [bad]) fails Fault { problem: :bad_namespace, at: 10, .. }
  expect inside("a", [("xmlns:xml", xml_namespace), ("xmlns", "")]) succeeds
}

test "an attribute can't be given twice, even under two prefixes" {
  (first, second) = each(("x", "x"), ("p:x", "q:x"), ("xmlns", "xmlns"), ("xmlns:r", "xmlns:r"))
  expect inside("a", [
    ("xmlns:p", "P"),
    ("xmlns:q", "P"),
    (first, "1"),
    (second, "2"),
  ]) fails Fault { problem: :duplicate_attribute, at: 13, .. }
  expect inside("a", [("xmlns:p", "P"), ("xmlns", "P"), ("x", "1"), ("p:x", "2")]) succeeds
}

test "a mismatched tag has both offsets" {
  var builder = inside("a", [])
  expect builder.end_element("b", 20) fails Fault {
    problem: :mismatched_tag,
    at: 20,
    opened_at: some(3),
    ..,
  }
}

test "text is joined up until the next markup" {
  var builder = inside("a", [])
  for piece in ["x", "", "y"] { builder.add_text(piece) }
  builder.add_comment("c")
  builder.add_text("z")
  builder.end_element("a", 20)

  tree = builder.finish()
  expect List.filled_by(tree.nodes.size, id => tree.content(id)) == ["", "a", "xy", "c", "z"]
  expect tree.first_child(1) == 2 and tree.next_sibling(2) == 3 and tree.next_sibling(4) is none
}
