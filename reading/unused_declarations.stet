// Checks the syntax of ELEMENT and NOTATION declarations, which have no effect on the tree.

import scan { Scanner }
import ./faults { malformed }
import ./tokens

const public_id_chars =
  ascii_set_where(c => c.is_letter() or c.is_digit() or " \r\n-'()+,./:=?;!*#@$_%".has(c))

// Reads what follows `<!ELEMENT`, up to the closing `>`.
pub fn skip_element(edit input: Scanner) {
  claim if succeeds { tokens.is_at_or_after(input, old input) }

  tokens.expect_spaces(edit input)
  _ = tokens.qualified_name(edit input)
  tokens.expect_spaces(edit input)
  if input.eat("EMPTY") or input.eat("ANY") { return }

  tokens.expect_text(edit input, "(")
  tokens.eat_spaces(edit input)
  if input.eat("#PCDATA") { skip_mixed(edit input) } else { skip_children(edit input) }
}

// Reads the rest of a model such as `(#PCDATA | a | b)*`.
fn skip_mixed(edit input: Scanner) {
  claim if succeeds { tokens.is_at_or_after(input, old input) }

  tokens.eat_spaces(edit input)
  if input.eat(")*") or input.eat(")") { return }

  while input.eat("|") {
    tokens.eat_spaces(edit input)
    _ = tokens.qualified_name(edit input)
    tokens.eat_spaces(edit input)
  }

  tokens.expect_text(edit input, ")*")
}

// Reads the rest of a model such as `(a, (b | c)*)`, after its first parenthesis.
fn skip_children(edit input: Scanner) {
  claim if succeeds { tokens.is_at_or_after(input, old input) }

  // The innermost group's separator once it has one, and those of the groups around it.
  var separator: Char? = none
  var outer = List<Char?>()
  loop {
    invariant tokens.is_at_or_after(input, old input)
    decreases input.remaining()

    tokens.eat_spaces(edit input)
    if input.eat("(") {
      outer.push(separator.take())
      continue
    }

    _ = tokens.qualified_name(edit input)
    skip_repetition(edit input)
    tokens.eat_spaces(edit input)
    while input.eat(")") {
      skip_repetition(edit input)
      separator = outer.pop() else return
      tokens.eat_spaces(edit input)
    }

    at = input.offset()
    next = input.next()
    if next is not some(',' | '|') or (separator is not none and separator != next) {
      fail malformed(at, "expected ')' or this group's separator")
    }

    separator = copy next
  }
}

fn skip_repetition(edit input: Scanner) { _ = input.eat("?") or input.eat("*") or input.eat("+") }

// Reads what follows `<!NOTATION`, up to the closing `>`. A notation's ids only name a format, so
// it isn't an external entity.
pub fn skip_notation(edit input: Scanner) {
  claim if succeeds { tokens.is_at_or_after(input, old input) }

  tokens.expect_spaces(edit input)
  _ = tokens.simple_name(edit input)
  tokens.expect_spaces(edit input)
  if input.eat("SYSTEM") {
    tokens.expect_spaces(edit input)
    _ = tokens.quoted(edit input)
    return
  }

  tokens.expect_text(edit input, "PUBLIC")
  tokens.expect_spaces(edit input)
  at = input.offset()
  if not tokens.quoted(edit input).bytes.all(c => public_id_chars.has(c)) {
    fail malformed(at, "this isn't a valid public id")
  }

  if tokens.eat_spaces(edit input) and input.peek_byte() != '>' { _ = tokens.quoted(edit input) }
}
