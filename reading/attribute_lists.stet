// Reads a DOCTYPE's ATTLIST declarations. They can't be skipped, since they change attributes'
// values and add defaults, which may be namespace declarations.

import scan { Scanner }
import ./entities { Entities, Expansion }
import ./faults { malformed }
import ./tokens
import ./values { read_value }
import ../tree/names

pub data Default { name: Text, value: Text }

// What's declared about the attributes of one type of element.
pub type AttributeList {
  is_tokens: Map<Text, Bool> = Map(),
  pub readonly defaults: List<Default> = [],
}

// Each list, by its element's name as that's written.
pub type AttributeLists = Map<Text, AttributeList>

// Leaves single spaces between the words of a value, if its attribute is declared to hold tokens.
pub fn AttributeList.normalize(self, name: Str, edit value: Text) {
  if @is_tokens.get(name) == true {
    value = value.split(' ').filter(word => not word.is_empty()).join(" ")
  }
}

// Reads what follows `<!ATTLIST`, up to the closing `>`.
pub fn read_attribute_list(
  edit input: Scanner,
  entities: Entities,
  edit expansion: Expansion,
  edit lists: AttributeLists,
) {
  claim if succeeds { expansion.depth() == old expansion.depth() }
  claim expansion.left() <= old expansion.left()
  claim if succeeds { tokens.is_at_or_after(input, old input) }

  tokens.expect_spaces(edit input)
  edit list = lists.get_or_insert(tokens.qualified_name(edit input), AttributeList {})
  while tokens.eat_spaces(edit input) and input.peek_byte() != '>' {
    name = tokens.qualified_name(edit input)
    tokens.expect_spaces(edit input)
    is_tokens = read_type(edit input)
    tokens.expect_spaces(edit input)

    var value = ""
    has_default = not (input.eat("#REQUIRED") or input.eat("#IMPLIED"))
    if has_default {
      if input.eat("#FIXED") { tokens.expect_spaces(edit input) }
      read_value(edit input, entities, edit expansion, edit value)
    }

    // XML says that the first declaration of an attribute is the one that counts.
    if list.is_tokens.has(name) { continue }
    list.is_tokens[name] = is_tokens
    list.normalize(name, edit value)
    if has_default { list.defaults.push(Default { name, value }) }
  }
}

// Reads an attribute's type, and returns whether it holds tokens, as all but CDATA do.
fn read_type(edit input: Scanner) -> Bool {
  claim if succeeds { tokens.is_at_or_after(input, old input) }

  if input.peek_byte() == '(' {
    read_choices(edit input, skip_name_token)
    return true
  }

  at = input.offset()
  match tokens.simple_name(edit input) {
    "CDATA" => return false
    "ID" | "IDREF" | "IDREFS" | "ENTITY" | "ENTITIES" | "NMTOKEN" | "NMTOKENS" => {}
    "NOTATION" => {
      tokens.expect_spaces(edit input)
      read_choices(edit input, (edit choice) => { _ = tokens.simple_name(edit choice) })
    }
    else => fail malformed(at, "expected an attribute's type")
  }

  true
}

// Reads a list such as `(a | b)`.
fn read_choices<E>(edit input: Scanner, read_choice: fn(edit Scanner) fails E) {
  tokens.expect_text(edit input, "(")
  loop {
    tokens.eat_spaces(edit input)
    read_choice(edit input)
    tokens.eat_spaces(edit input)
    if not input.eat("|") { break }
  }

  tokens.expect_text(edit input, ")")
}

fn skip_name_token(edit input: Scanner) {
  token = input.eat_chars_while(c => c == ':' or names.is_name_char(c))
  if token.is_empty() { fail tokens.expected(input, "a name token") }
}
