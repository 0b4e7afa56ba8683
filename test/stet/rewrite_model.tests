// A slow model of a rewrite. It finds a refusal by trying each reason on each edit in turn, and
// makes the text from what lone inserts write, so it uses none of the library's code for rewrites.

import ./helpers { roomy }
import ./samples { joined }
import ../../writing/edits { Addition, Edit, Element, Replacement, RewriteError }
import ../../writing/places { Place }
import ../../xmlfrag { Document, parse }

// A rewrite's arguments, and how many nodes each source has. The envelope is the first source.
pub data Model { sources: List<Document>, sizes: List<Int>, edits: List<Edit> = [] }

fn Model.is_element(self, element: Element) -> Bool {
  @sources[element.source].node(element.id)?.kind == :element
}

// Returns the elements that an edit is inside, from the innermost out.
fn Model.ancestors(self, each: Edit) -> List<Int> {
  var next: Int? = match each {
    :add(Addition { place: :last_in(id), .. }) => id
    :add(Addition { place: :before(id), .. })
      | :remove(id)
      | :replace(Replacement { node: id, .. }) => @sources[0].node(id)?.parent
  }

  var found = List<Int>()
  while next is some(id) and @is_element(Element { source: 0, id }) {
    found.push(id)
    next = @sources[0].node(id)?.parent
  }

  found
}

fn takes_out(edits: [Edit], id: Int) -> Bool {
  edits.any(each => each is :remove(node) | :replace(Replacement { node, .. }) and node == id)
}

// Returns why the rewrite is refused, whatever its limit is.
pub fn Model.refusal(self) -> RewriteError? {
  for position, each in @edits {
    if each is :add(Addition { element, .. }) | :replace(Replacement { element, .. })
        and not @is_element(element) {
      return :not_an_element(position)
    }

    if @ancestors(each).is_empty() { return :bad_place(position) }
  }

  for position, each in @edits {
    is_repeat = each is :remove(node) | :replace(Replacement { node, .. })
      and takes_out(@edits[..position], node)
    if is_repeat or @ancestors(each).any(id => takes_out(@edits, id)) { return :conflict(position) }
  }

  none
}

// Returns the envelope's text on each side of a place.
fn Model.sides(self, place: Place) -> (Text, Text) {
  marker = `<z:z xmlns:z="Z"/>`
  text = @sources[0].insert(place, parse(marker, roomy), 1)
  (before, after) = text.cut_text(marker)
  (before, after else panic("the marker was inserted"))
}

// Returns what a lone insert writes for an element.
fn Model.inserted(self, place: Place, element: Element) -> Text {
  (before, after) = @sides(place)
  text = @sources[0].insert(place, @sources[element.source], element.id)
  text[before.size..text.size - after.size]
}

fn Model.added(self, place: Place) -> Text {
  var text = ""
  for each in @edits {
    if each is :add(addition) and addition.place == place {
      text.add(@inserted(place, addition.element))
    }
  }

  text
}

// Returns the text for a node of the envelope, and for what's added before it.
pub fn Model.written(self, id: Int) -> Text {
  added = @added(:before(id))
  for each in @edits {
    if each == :remove(id) { return added }
    if each is :replace(replacement) and replacement.node == id {
      return added + @inserted(:before(id), replacement.element)
    }
  }

  node = @sources[0].node(id) else panic("there's no node {id}")
  if node.kind == :text { return added + node.text }
  if node.kind == :comment { return "{added}<!--{node.text}-->" }
  if node.kind == :instruction { return "{added}<?{node.name.local} {node.text}?>" }

  var inside = "", next = node.first_child
  while next is some(child) {
    inside.add(@written(child))
    next = @sources[0].node(child)?.next_sibling
  }

  inside.add(@added(:last_in(id)))
  (before, _) = @sides(if node.first_child is some(child) { :before(child) } else { :last_in(id) })
  tag = before[(before.bytes.find_last('<') else panic("a start tag comes first"))..before.size - 1]
  end_tag = "</{joined(node.name.prefix, node.name.local)}>"
  if inside.is_empty() { "{added}{tag}/>" } else { "{added}{tag}>{inside}{end_tag}" }
}
