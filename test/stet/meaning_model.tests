// A plain model of what a node means: its names' namespaces, its values and text, and what their
// mentions stand for. It leaves out the prefixes of names, which a move may change.

import ./helpers { roomy }
import ./samples { schema }
import ../../writing/places { Place }
import ../../xmlfrag { Document, parse }

// Says what each of a value's mentions stands for. It knows only the characters that samples use.
fn value_meaning(document: Document, element: Int, value: Str) -> Text {
  chars = value.char_list()
  var meaning = "", run = ""
  for at, c in chars {
    if c == ':'
        and chars.get(at + 1) is some('*' | 'a'..='z' | '_' | 'é' | '😀')
        and not run.is_empty()
        and document.resolve_prefix(element, run) is some(namespace) {
      meaning.add("{run} in {namespace};")
    }

    if c is 'a'..='z' | '_' | 'é' | '😀' | '1'..='3' | '-' | '.' | '·' {
      run.push_char(c)
    } else {
      run.clear()
    }
  }

  meaning
}

// Returns what a node means by the library's reading, with `addition` at its place.
pub fn meaning_of(document: Document, id: Int, place: Place? = none, addition: Str = "") -> Text {
  node = document.node(id) else panic("there's no node {id}")
  var meaning = "{if place == :before(id) { addition } else { "" }}"
  if node.kind != :element {
    meaning.add("({node.kind.name} {node.text})")
    if node.kind == :text and node.parent is some(parent) {
      meaning.add(value_meaning(document, parent, node.text))
    }

    return meaning
  }

  meaning.add("<{node.name.namespace_name} {node.name.local}")
  for index in 0..node.attribute_count {
    each = document.attribute(id, index) else panic("there's no attribute {index}")
    meaning.add(" [{each.name.namespace_name} {each.name.local}={each.value}]")
    meaning.add(value_meaning(document, id, each.value))
    if each.name.namespace_name == schema and each.name.local == "type" {
      meaning.add("in {document.resolve_prefix(id, "") else "nothing"}")
    }
  }

  meaning.add(">")
  var next = node.first_child
  while next is some(child) {
    meaning.add(meaning_of(document, child, place, addition))
    next = document.node(child)?.next_sibling
  }

  "{meaning}{if place == :last_in(id) { addition } else { "" }}</>"
}

pub fn meaning_of_text(xml: Str) -> Text? {
  meaning_of(parse(xml, roomy) catch _ { return none }, 1)
}
