// Why a document is refused, and where.

import scan

pub type Problem =
  | malformed         // It breaks a rule of XML that has no case of its own.
  | mismatched_tag    // An end tag names another element than the one that's open.
  | unclosed_element  // The document, or an entity, ends inside an element that it began.
  | duplicate_attribute
  | bad_namespace  // A prefix isn't declared, or a declaration breaks the rules of namespaces.
  | bad_encoding   // The encoding isn't supported, or the bytes aren't valid in it.
  | undeclared_entity
  | recursive_entity
  | external_entity
  | over_budget

// A place in a document. Both numbers start at 1, and a column counts characters.
pub data Position { line: Int, column: Int }

// The reason that a document was refused. A fault inside an entity is placed at the reference in
// the document that led to it.
pub data ReadError {
  problem: Problem,
  message: Text,  // A sentence for a log. It doesn't give the positions.
  at: Position,
  opened_at: Position?,  // The start tag, for a mismatched tag or an unclosed element.
}

// A ReadError whose places are still byte offsets in the text that's being read.
pub data Fault { problem: Problem, message: Text, at: Size, opened_at: Size? = none }

pub fn malformed(at: Size, message: Str) -> Fault { Fault { problem: :malformed, message, at } }

pub fn over_budget(at: Size, budget: Int) -> Fault {
  Fault {
    problem: :over_budget,
    message: "the document expands past its budget of {budget} bytes",
    at,
  }
}

// Turns a fault's offsets into lines and columns of `text`.
pub fn Fault.locate(self, text: Str) -> ReadError {
  ReadError {
    problem: @problem,
    message: @message,
    at: position(text, @at),
    opened_at: @opened_at.map(offset => position(text, offset)),
  }
}

pub fn position(text: Str, offset: Size) -> Position {
  claim if offset <= text.size {
    result.line == 1 + text.bytes[..offset].count(byte => byte == '\n')
  }

  claim if text.bytes.is_boundary(offset) {
    before = text.bytes[..offset]
    line = if before.find_last('\n') is some(end) { before[end + 1..] } else { before }
    result.column == 1 + line.char_count()
  }

  found = scan.position(text, offset)
  Position { line: found.line, column: found.column }
}

test position {
  "", 0           => Position { line: 1, column: 1 }
  "ab\ncd", 2     => Position { line: 1, column: 3 }
  "ab\ncd", 3     => Position { line: 2, column: 1 }
  "a\n\néé<b>", 7 => Position { line: 3, column: 3 }
}
