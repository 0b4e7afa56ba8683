// Turns an attribute's value, as it's written, into the text that it stands for.

import scan { Scanner }
import ./entities { Entities, Expansion }
import ./faults { Fault, malformed }
import ./inputs { Inputs }
import ./tokens

const special = ascii_set("<&\t\n\r")

// Reads a quoted value, and adds its text to `value`. References are replaced, and each tab or
// line break that isn't written as one becomes a space.
pub fn read_value(
  edit input: Scanner,
  entities: Entities,
  edit expansion: Expansion,
  edit value: Text,
) {
  claim never panics
  claim if succeeds { expansion.depth() == old expansion.depth() }
  claim if succeeds { tokens.is_after(input, old input) }
  claim expansion.left() <= old expansion.left()

  start = input.offset() + 1
  var inputs = Inputs.new(scan.new(tokens.quoted(edit input)))
  {
    loop {
      invariant expansion.depth() == old expansion.depth() + inputs.depth()
      decreases (expansion.left() + inputs.unread(), inputs.depth())

      value.add(inputs.current.eat_until_one_of(special))
      at = inputs.current.offset()
      match inputs.current.peek_byte() {
        none if inputs.is_in_entity() => {
          inputs.pop()
          expansion.leave()
        }
        none => return
        some('<') => fail malformed(at, "an attribute's value can't contain '<'")
        some('&') => match tokens.resolved_reference(edit inputs.current) {
          :character(character) => value.push_char(character)
          :entity(name) => inputs.push(scan.new(expansion.enter(entities, name, at)), at)
        }
        some(_) => {
          _ = inputs.current.next()
          value.push(' ')
        }
      }
    }
  } catch fault {
    fail Fault { ..fault, at: start + inputs.placed(fault).at }
  }
}
