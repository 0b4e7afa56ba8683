// Reads a DOCTYPE, and keeps what affects the tree. A document isn't validated against it.

import scan { Scanner }
import ./attribute_lists { AttributeLists, read_attribute_list }
import ./entities { Entities, Expansion }
import ./faults { Fault, malformed }
import ./tokens { after_spaces }
import ./unused_declarations { skip_element, skip_notation }
import ../tree/names

pub data Doctype { entities: Entities, attribute_lists: AttributeLists = Map() }

// A parameter entity that's being read. Its text is a copy, since it may declare more entities.
type Included { text: Text, done: Size = 0 } where done <= text.size

const ends_literal_text = ascii_set("&%")

// What follows the name in a DOCTYPE, given the text after `<!DOCTYPE`.
spec fn after_root_name(text: [u8]) -> [u8] {
  named = after_spaces(text)
  after_spaces(named[names.qualified_name_size(named)..])
}

// What follows the name in an entity's declaration, given the text after `<!ENTITY`.
spec fn after_entity_name(text: [u8]) -> [u8] {
  start = after_spaces(text)
  named = if start.first() == '%' { after_spaces(start[1..]) } else { start }
  after_spaces(named[names.simple_name_size(named)..])
}

// Reads the DOCTYPE if one comes next.
pub fn read_doctype(
  edit input: Scanner,
  edit expansion: Expansion,
  is_standalone: Bool,
) -> Doctype {
  // A DOCTYPE that's accepted has no external id.
  claim if succeeds and (old input).rest.starts_with("<!DOCTYPE") {
    after_root_name((old input).rest.bytes["<!DOCTYPE".size..]).first() is some('[' | '>')
  }

  var doctype = Doctype { entities: Entities.new(is_standalone) }
  if not input.eat("<!DOCTYPE") { return doctype }

  tokens.expect_spaces(edit input)
  _ = tokens.qualified_name(edit input)
  tokens.eat_spaces(edit input)
  refuse_external(input, "the DTD")
  if input.eat("[") {
    tokens.eat_spaces(edit input)
    while not input.eat("]") {
      decreases input.remaining()

      at = input.offset()
      if parameter_reference(edit input) is some(name) {
        doctype.include(name, edit expansion) catch fault { fail Fault { ..fault, at } }
      } else {
        doctype.read_declaration(edit input, edit expansion)
      }

      tokens.eat_spaces(edit input)
    }

    tokens.eat_spaces(edit input)
  }

  tokens.expect_text(edit input, ">")
  doctype
}

// Fails if an external id comes next. Skipping one instead would silently change what the
// document says, since its entities and default attributes would be missing.
fn refuse_external(input: Scanner, what: Str) {
  claim if input.rest.starts_with("SYSTEM") or input.rest.starts_with("PUBLIC") {
    fails Fault { problem: :external_entity, .. }
  } else {
    succeeds
  }

  if input.rest.starts_with("SYSTEM") or input.rest.starts_with("PUBLIC") {
    fail Fault { problem: :external_entity, message: "{what} is external", at: input.offset() }
  }
}

// Reads a reference such as `%name;` if one comes next, and returns its key in Entities.
fn parameter_reference(edit input: Scanner) -> Text? {
  if not input.eat("%") { return none }

  name = tokens.simple_name(edit input)
  tokens.expect_text(edit input, ";")
  "%{name}"
}

// Reads the declarations that a parameter entity holds. Its faults are for the caller to place.
fn Doctype.include(edit self, name: Str, edit expansion: Expansion) {
  claim never panics

  var open: List<Included> = [Included { text: expansion.enter(@entities, name, 0) }]
  while not open.is_empty() {
    invariant open.size <= expansion.depth()
    invariant every each in open { each.text.bytes.is_boundary(each.done) }
    decreases (expansion.left() + open.sum(each => each.text.size - each.done), open.size)

    edit innermost = open[open.size - 1]
    var input = scan.new(innermost.text[innermost.done..])
    tokens.eat_spaces(edit input)
    if input.is_at_end() {
      open.pop()
      expansion.leave()
      continue
    }

    inner = parameter_reference(edit input)
    if inner is none { @read_declaration(edit input, edit expansion) }

    // This step only shortens the search for a proof.
    prove tokens.is_aligned(input)
      and innermost.text.bytes.is_boundary(innermost.done + input.offset())
    innermost.done += input.offset()
    if inner is some(key) {
      open.push(Included { text: expansion.enter(@entities, key, 0) })
    }
  }
}

fn Doctype.read_declaration(edit self, edit input: Scanner, edit expansion: Expansion) {
  claim never panics
  claim if succeeds { expansion.depth() == old expansion.depth() }

  // An entity that's accepted has a quoted value, where an external one has its id.
  claim if succeeds and (old input).rest.starts_with("<!ENTITY") {
    after_entity_name((old input).rest.bytes["<!ENTITY".size..]).first() is some('"' | '\'')
  }

  claim if succeeds { tokens.is_after(input, old input) }
  claim expansion.left() <= old expansion.left()

  if input.rest.starts_with("<!--") {
    _ = tokens.comment(edit input)
    return
  }

  if input.rest.starts_with("<?") {
    _ = tokens.instruction(edit input)
    return
  }

  if input.eat("<!ENTITY") {
    @read_entity(edit input, expansion.is_in_entity())
  } else if input.eat("<!ATTLIST") {
    read_attribute_list(edit input, @entities, edit expansion, edit @attribute_lists)
  } else if input.eat("<!ELEMENT") {
    skip_element(edit input)
  } else if input.eat("<!NOTATION") {
    skip_notation(edit input)
  } else {
    fail tokens.expected(input, "a declaration")
  }

  tokens.eat_spaces(edit input)
  tokens.expect_text(edit input, ">")
}

fn Doctype.read_entity(edit self, edit input: Scanner, is_included: Bool) {
  claim if succeeds { tokens.is_after(input, old input) }
  claim if succeeds {
    after_entity_name((old input).rest).first() is some('"' | '\'')
  }

  tokens.expect_spaces(edit input)
  is_parameter = input.eat("%")
  if is_parameter { tokens.expect_spaces(edit input) }
  written = tokens.simple_name(edit input)
  name: Text = if is_parameter { "%{written}" } else { written }
  tokens.expect_spaces(edit input)
  prove input.rest == after_entity_name((old input).rest)
  refuse_external(input, "the entity {name}")

  start = input.offset() + 1
  literal = tokens.quoted(edit input)
  replacement = replacement_text(literal) catch fault {
    fail Fault { ..fault, at: start + fault.at }
  }

  @entities.declare(name, replacement, is_included)
}

// Replaces references to characters. Those to entities are left until this one is used.
fn replacement_text(literal: Str) -> Text {
  claim if fails Fault { at, .. } { at <= literal.size }

  var input = scan.new(literal), text = ""
  loop {
    text.add(input.eat_until_one_of(ends_literal_text))
    next = input.peek_byte() else return text
    if next == '%' {
      fail malformed(input.offset(), "an entity's value can't contain '%'")
    }

    match tokens.reference(edit input) {
      :character(character) => text.push_char(character)
      :entity(name) => text.add("&{name};")
    }
  }
}
