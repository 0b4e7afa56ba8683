import ../../reading/faults { Problem }
import ../../writing/edits { Addition, Edit, Element, Replacement, RewriteError }
import ../../writing/places { Place }
import ../../xmlfrag { Document, Name, parse }

pub const roomy = 1_000_000

// Describes a document without its prefixes, as in `{urn:a}order[id=7]("text")`.
pub fn outline(xml: [u8]) -> Text { children_outline(parse(xml, roomy), 0) }

pub fn node_outline(document: Document, id: Int) -> Text {
  node = document.node(id) else panic("there's no node {id}")
  match node.kind {
    :document => children_outline(document, id)
    :text => "\"{node.text}\""
    :comment => "!{node.text}!"
    :instruction => "?{node.name.local}|{node.text}?"
    :element => {
      var text = long_name(node.name)
      for index in 0..node.attribute_count {
        attribute = document.attribute(id, index) else panic("there's no attribute {index}")
        text.add("[{long_name(attribute.name)}={attribute.value}]")
      }

      "{text}({children_outline(document, id)})"
    }
  }
}

fn children_outline(document: Document, parent: Int) -> Text {
  var parts = List<Text>(), next = document.node(parent)?.first_child
  while next is some(id) {
    parts.push(node_outline(document, id))
    next = document.node(id)?.next_sibling
  }

  parts.join(" ")
}

fn long_name(name: Name) -> Text {
  if name.namespace_name.is_empty() { name.local } else { "\{{name.namespace_name}}{name.local}" }
}

// Returns why a document is refused, and the line and column.
pub fn refusal(xml: [u8], budget: Int = roomy) -> (Problem, Int, Int)? {
  _ = parse(xml, budget) catch e { return (e.problem, e.at.line, e.at.column) }
  none
}

// Returns a document that has these declarations, and whose root is on line 2.
pub fn with_subset(subset: Str, root: Str) -> Text { "<!DOCTYPE a [{subset}]>\n{root}" }

pub fn expanded(subset: Str, root: Str) -> Text { outline(with_subset(subset, root)) }

pub fn refused(subset: Str, root: Str) -> Text {
  (problem, line, column) = refusal(with_subset(subset, root)) else return "accepted"
  "{problem.name} {line}:{column}"
}

// Returns the id of the first element that has this local name.
fn id_of(document: Document, local: Str) -> Int {
  var id = 0
  while document.node(id) is some(node) {
    if node.kind == :element and node.name.local == local { return id }
    id += 1
  }

  panic("there's no element {local}")
}

pub fn without_declaration(xml: Str) -> Text {
  xml.strip_prefix("<?xml version=\"1.0\" encoding=\"UTF-8\"?>\n")
    else panic("it has no declaration")
}

// Returns the id of the element that has this local name, or without one, of the root.
fn chosen(document: Document, local: Str?) -> Int {
  if local is some(name) { id_of(document, name) } else { document.root() }
}

// Inserts an element last in one of an envelope's. Each is the root, unless its name is given.
pub fn inserted(xml: [u8], envelope_xml: [u8], element: Str? = none, parent: Str? = none) -> Text {
  source = parse(xml, roomy)
  envelope = parse(envelope_xml, roomy)
  place: Place = :last_in(chosen(envelope, parent))
  without_declaration(envelope.insert(place, source, chosen(source, element)))
}

// Lifts the root, unless another element's name is given.
pub fn lifted(xml: Str, element: Str? = none) -> Text {
  document = parse(xml, roomy)
  without_declaration(document.lift(chosen(document, element)))
}

pub fn add(place: Place, id: Int, source: Int = 0) -> Edit {
  :add(Addition { place, element: Element { source, id } })
}

pub fn replace_by(node: Int, id: Int, source: Int = 0) -> Edit {
  :replace(Replacement { node, element: Element { source, id } })
}

// Returns a rewrite's text after its declaration, or why it's refused.
pub fn rewritten(envelope: Str, sources: [Str], edits: [Edit], limit: Int = 1000) -> Text {
  documents = sources.map(xml => parse(xml, roomy))
  text = parse(envelope, roomy).rewrite(documents, edits, limit) catch RewriteError(e) {
    return "{e}"
  }

  without_declaration(text)
}
