// Reads the XML declaration, as in <?xml version="1.0" encoding="UTF-8"?>.

import scan { Scanner }
import ./faults { malformed }
import ./tokens
import ../tree/names

pub data Settings { encoding: Str? = none, is_standalone: Bool = false }

// Reads the declaration if there is one, and returns what it says.
pub fn read_declaration(edit input: Scanner) -> Settings {
  if not input.rest.starts_with("<?xml") { return Settings {} }
  if not (input.rest.get(5) is some(next) and names.spaces.has(next)) { return Settings {} }

  tokens.expect_text(edit input, "<?xml")
  if setting(edit input, "version", is_version) is none { fail tokens.expected(input, "a version") }
  encoding = setting(edit input, "encoding", is_encoding_name)
  standalone = setting(edit input, "standalone", value => value is "yes" | "no")
  tokens.eat_spaces(edit input)
  tokens.expect_text(edit input, "?>")
  Settings { encoding, is_standalone: standalone == "yes" }
}

// Reads ` name="value"` if that comes next, and returns the value.
fn setting(edit input: Scanner, name: Str, is_valid: fn(Str) -> Bool) -> Str? {
  from input

  after_spaces = input.rest.trim_start_chars(names.spaces)
  if not after_spaces.starts_with(name) { return none }

  tokens.expect_spaces(edit input)
  tokens.expect_text(edit input, name)
  tokens.expect_equals(edit input)
  at = input.offset()
  value = tokens.quoted(edit input)
  if not is_valid(value) { fail malformed(at, "this isn't a valid value for {name}") }
  value
}

// XML 1.0 says to read any version 1.x as if it were 1.0.
fn is_version(value: Str) -> Bool {
  value.strip_prefix("1.") is some(minor)
    and not minor.is_empty()
    and minor.bytes.all(c => c.is_digit())
}

fn is_encoding_name(value: Str) -> Bool {
  value.get(0) is some('a'..='z' | 'A'..='Z')
    and value.bytes.all(c => c is 'a'..='z' | 'A'..='Z' | '0'..='9' | '.' | '_' | '-')
}
