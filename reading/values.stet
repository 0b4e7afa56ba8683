// Turns an attribute's value, as it's written, into the text that it stands for.

import scan { Scanner }
import ./faults { Fault, malformed }
import ./tokens

const special = ascii_set("<&\t\n\r")

// Reads a quoted value, and adds its text to `value`. References are replaced, and each tab or
// line break that isn't written as one becomes a space.
pub fn read_value(edit input: Scanner, edit value: Text) {
  start = input.offset() + 1
  var inside = scan.new(tokens.quoted(edit input))
  expand(edit inside, edit value) catch fault { fail Fault { ..fault, at: start + fault.at } }
}

fn expand(edit input: Scanner, edit value: Text) {
  loop {
    value.add(input.eat_until_one_of(special))
    at = input.offset()
    next = input.peek_byte() else return
    match next {
      '<' => fail malformed(at, "an attribute's value can't contain '<'")
      '&' => value.push_char(tokens.referred_char(edit input))
      else => {
        _ = input.next()
        value.push(' ')
      }
    }
  }
}
