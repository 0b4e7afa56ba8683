// Reads the small pieces of XML's grammar, which documents and DOCTYPEs share.

import scan { Scanner }
import ./faults { Fault, malformed }
import ../tree/names

pub type Reference = character(Char) | entity(Str)

const hex_digits = ascii_set("0123456789abcdefABCDEF")

// Whether what's left for a scanner to read is the end of its text.
pub spec fn is_aligned(input: Scanner) -> Bool {
  input.rest.bytes == input.text.bytes[input.offset()..]
}

// Whether a scanner has only moved forward, in the same text.
pub spec fn is_at_or_after(now: Scanner, before: Scanner) -> Bool {
  now.text == before.text
    and now.rest.size <= before.rest.size
    and (is_aligned(now) or not is_aligned(before))
}

pub spec fn is_after(now: Scanner, before: Scanner) -> Bool {
  is_at_or_after(now, before) and now.rest.size < before.rest.size
}

pub spec fn after_spaces(text: [u8]) -> [u8] { text[text.skip(0, names.spaces)..] }

// Skips white space, and returns whether there was any.
pub fn eat_spaces(edit input: Scanner) -> ignorable Bool {
  claim is_at_or_after(input, old input)

  not input.eat_while(names.spaces).is_empty()
}

pub fn expect_spaces(edit input: Scanner) {
  claim is_at_or_after(input, old input)
  claim input.rest == after_spaces((old input).rest)

  if not eat_spaces(edit input) { fail expected(input, "a space") }
}

pub fn expect_text(edit input: Scanner, text: Str) {
  claim is_at_or_after(input, old input)

  if not input.eat(text) { fail expected(input, "'{text}'") }
}

pub fn expect_equals(edit input: Scanner) {
  eat_spaces(edit input)
  expect_text(edit input, "=")
  eat_spaces(edit input)
}

pub fn expected(input: Scanner, what: Str) -> Fault { malformed(input.offset(), "expected {what}") }

// Reads the name of an element or an attribute, which may have a prefix.
pub fn qualified_name(edit input: Scanner) -> Str {
  claim if succeeds { is_after(input, old input) }

  name_of_size(edit input, names.qualified_name_size(input.rest))
}

// Reads the name of anything else, which can't have one.
pub fn simple_name(edit input: Scanner) -> Str {
  claim if succeeds {
    input.rest == (old input).rest.bytes[names.simple_name_size((old input).rest)..]
  }

  claim if succeeds { is_after(input, old input) }

  name_of_size(edit input, names.simple_name_size(input.rest))
}

fn name_of_size(edit input: Scanner, size: Size) -> Str {
  proved require input.rest.is_boundary(size)
  claim if succeeds { input.rest == (old input).rest.bytes[size..] }
  claim if succeeds { is_after(input, old input) }

  if size == 0 { fail expected(input, "a name") }

  name = input.rest.first_bytes(size)
  _ = input.eat(name)
  if input.peek_byte() == ':' {
    fail Fault { problem: :bad_namespace, message: "misplaced ':' in a name", at: input.offset() }
  }

  name
}

// Reads text between quotes of either kind, and returns it as it's written.
pub fn quoted(edit input: Scanner) -> Str {
  claim if succeeds { is_after(input, old input) }
  claim if succeeds { (old input).rest.bytes.first() is some('"' | '\'') }

  if input.eat("\"") { return through(edit input, "\"") }
  if input.eat("'") { return through(edit input, "'") }
  fail expected(input, "a quoted value")
}

// Consumes everything up to and including `end`, and returns what came before it.
pub fn through(edit input: Scanner, end: Str) -> Str {
  from input
  claim is_at_or_after(input, old input)

  start = input.offset()
  text = input.eat_until_text(end)
  if not input.eat(end) { fail malformed(start, "there's no closing {end}") }
  text
}

// The name in the end tag that a text begins with, if it begins with a whole one.
pub spec fn end_tag_name(text: [u8]) -> [u8]? {
  named = try text.strip_prefix("</")
  size = names.qualified_name_size(named)
  if size > 0 and after_spaces(named[size..]).first() == '>' { named[..size] } else { none }
}

// Reads an end tag, and returns its name.
pub fn end_tag(edit input: Scanner) -> Str {
  claim if end_tag_name((old input).rest) is some(name) { succeeds and result == name }
  claim if succeeds {
    is_after(input, old input) and (old input).rest.starts_with("</")
  }

  expect_text(edit input, "</")
  name = qualified_name(edit input)
  eat_spaces(edit input)
  expect_text(edit input, ">")
  name
}

// Reads a comment, and returns its text.
pub fn comment(edit input: Scanner) -> Str {
  claim if succeeds { is_after(input, old input) }

  expect_text(edit input, "<!--")
  text = through(edit input, "--")
  if not input.eat(">") {
    fail malformed(input.offset(), "a comment can't contain '--'")
  }

  text
}

// Reads a processing instruction, and returns its target and its data.
pub fn instruction(edit input: Scanner) -> (Str, Str) {
  claim if succeeds { is_after(input, old input) }

  start = input.offset()
  expect_text(edit input, "<?")
  target = simple_name(edit input)
  if target.bytes.equals_no_case_ascii("xml") {
    fail malformed(start, "an XML declaration can only be at the very start")
  }

  if input.eat("?>") { return (target, "") }
  expect_spaces(edit input)
  (target, through(edit input, "?>"))
}

// Reads a reference, such as `&#38;` or `&name;`.
pub fn reference(edit input: Scanner) -> Reference {
  start = input.offset()
  expect_text(edit input, "&")
  if not input.eat("#") {
    name = simple_name(edit input)
    expect_text(edit input, ";")
    return :entity(name)
  }

  radix = if input.eat("x") { 16 } else { 10 }
  character = numbered_char(input.eat_while(hex_digits), radix)
    else fail malformed(start, "this isn't the number of a character that XML allows")

  expect_text(edit input, ";")
  :character(character)
}

fn numbered_char(digits: Str, radix: Int) -> Char? {
  require 2 <= radix <= 36

  character = try Char.of(try u32.of(try digits.bytes.parse_digits(radix)))
  if names.is_xml_char(character) { character } else { none }
}

// Reads a reference, and gives the character if it's to one of the five built-in entities.
pub fn resolved_reference(edit input: Scanner) -> Reference {
  match reference(edit input) {
    :entity("lt") => :character('<')
    :entity("gt") => :character('>')
    :entity("amp") => :character('&')
    :entity("apos") => :character('\'')
    :entity("quot") => :character('"')
    other => other
  }
}
