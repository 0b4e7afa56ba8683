// A text, and the replacement texts that are being read in the middle of it. They're kept in a
// list and not on the call stack, since a document decides how deep they go.

import scan { Scanner }
import ./faults { Fault }

pub type Inputs {
  pub current: Scanner,
  suspended: List<Scanner> = [],
  reference_at: Size = 0,  // The offset of the outermost reference that's being expanded.
}

pub fn Inputs.new(take outermost: Scanner) -> Inputs { Inputs { current: outermost } }

pub fn Inputs.is_in_entity(self) -> Bool { not @suspended.is_empty() }

pub spec fn Inputs.depth(self) -> Int { @suspended.size }

// How many bytes are still to be read, in all of the texts.
pub spec fn Inputs.unread(self) -> Int {
  @current.remaining() + @suspended.sum(input => input.remaining())
}

// Whether `placed` leaves a fault at this offset where it is.
pub spec fn Inputs.is_outermost(self, at: Size) -> Bool {
  @suspended.is_empty() or at == @reference_at
}

// Returns the offset in the outermost text that has been reached.
pub fn Inputs.offset(self) -> Size { @place(@current.offset()) }

// Moves a fault from the current text to the outermost one.
pub fn Inputs.placed(self, take fault: Fault) -> Fault { Fault { ..fault, at: @place(fault.at) } }

// Switches to the replacement text of a reference that began at `at` in the current text.
pub fn Inputs.push(edit self, take replacement: Scanner, at: Size) {
  @reference_at = @place(at)
  @suspended.push(replace(edit @current, replacement))
}

pub fn Inputs.pop(edit self) {
  @current = @suspended.pop() else panic("no entity is being read")
}

fn Inputs.place(self, at: Size) -> Size {
  if @is_in_entity() { @reference_at } else { at }
}
