// Reads a document's text into a tree.

import scan { Scanner }
import ./builder { Builder }
import ./declaration { read_declaration }
import ./faults { malformed, over_budget }
import ./tokens
import ./values
import ../tree/pool { Budget, OverBudget }
import ../tree/tree { Tree }

const ends_text = ascii_set("<&")

type Reader {
  input: Scanner,
  builder: Builder,
  value: Text = "",  // Room for one attribute's value, which is used again for each.
}

pub fn read_tree(text: Str, budget: Budget) -> Tree {
  var reader = Reader { input: scan.new(text), builder: Builder.new(budget) }
  reader.read_document() catch OverBudget(_) { fail over_budget(reader.input.offset(), budget) }
  (take reader.builder).finish()
}

fn Reader.read_document(edit self) {
  read_declaration(edit @input)
  @read_outside_root()
  if @input.peek_byte() != '<' { fail tokens.expected(@input, "the root element") }

  @read_start_tag()
  while @builder.depth() > 0 { @read_content() }

  @read_outside_root()
  if not @input.is_at_end() {
    fail tokens.expected(@input, "nothing more after the root element")
  }
}

// Reads the white space, comments and instructions that may surround the root element.
fn Reader.read_outside_root(edit self) {
  tokens.eat_spaces(edit @input)
  while @read_comment_or_instruction() { tokens.eat_spaces(edit @input) }
}

// Returns false if neither comes next.
fn Reader.read_comment_or_instruction(edit self) -> Bool {
  if @input.rest.starts_with("<!--") {
    @builder.add_comment(tokens.comment(edit @input))
  } else if @input.rest.starts_with("<?") {
    (target, data) = tokens.instruction(edit @input)
    @builder.add_instruction(target, data)
  } else {
    return false
  }

  true
}

// Reads the next piece of an element's content.
fn Reader.read_content(edit self) {
  next = @input.peek_byte() else fail @builder.unclosed(@input.offset())
  match next {
    '<' => @read_markup()
    '&' => @builder.add_text("{tokens.referred_char(edit @input)}")
    else => @read_text()
  }
}

fn Reader.read_text(edit self) {
  start = @input.offset()
  text = @input.eat_until_one_of(ends_text)
  if text.bytes.find_bytes("]]>") is some(index) {
    fail malformed(start + index, "text can't contain ']]>'")
  }

  @builder.add_text(text)
}

fn Reader.read_markup(edit self) {
  if @input.rest.starts_with("</") {
    @read_end_tag()
  } else if @input.eat("<![CDATA[") {
    @builder.add_text(tokens.through(edit @input, "]]>"))
  } else if not @read_comment_or_instruction() {
    @read_start_tag()
  }
}

fn Reader.read_start_tag(edit self) {
  at = @input.offset()
  tokens.expect_text(edit @input, "<")
  name = tokens.qualified_name(edit @input)
  @builder.begin_start_tag(name, at)
  while tokens.eat_spaces(edit @input) and @input.peek_byte() is not (some('>') | some('/')) {
    @read_attribute()
  }

  is_empty = @input.eat("/")
  tokens.expect_text(edit @input, ">")
  @builder.end_start_tag()
  if is_empty { @builder.end_element(name, at) }
}

fn Reader.read_attribute(edit self) {
  at = @input.offset()
  name = tokens.qualified_name(edit @input)
  tokens.expect_equals(edit @input)
  @value.clear()
  values.read_value(edit @input, edit @value)
  @builder.add_attribute(name, @value, at)
}

fn Reader.read_end_tag(edit self) {
  at = @input.offset()
  tokens.expect_text(edit @input, "</")
  name = tokens.qualified_name(edit @input)
  tokens.eat_spaces(edit @input)
  tokens.expect_text(edit @input, ">")
  @builder.end_element(name, at)
}
