// Reads a document's text into a tree.

import scan { Scanner }
import ./attribute_lists { AttributeList }
import ./builder { Builder }
import ./declaration { read_declaration }
import ./doctype { Doctype, read_doctype }
import ./encoding { with_plain_line_ends }
import ./entities { Expansion }
import ./faults { Fault, malformed, over_budget }
import ./inputs { Inputs }
import ./tokens
import ./values { read_value }
import ../tree/pool { Budget, OverBudget }
import ../tree/rules { is_complete }
import ../tree/tree { Tree }

const ends_text = ascii_set("<&")

// Reads the root element.
type Reader {
  inputs: Inputs,
  doctype: read Doctype,
  expansion: Expansion,
  entity_depths: List<Size> = [],  // How many elements were open as each current entity began.
  value: Text = "",                // Room for one attribute's value, which is used again for each.
}

// The three lists of the entities that are being read agree.
spec fn Reader.is_in_step(self) -> Bool {
  @entity_depths.size == @inputs.depth() and @inputs.depth() <= @expansion.depth()
}

// Whether `own` is the builder's report of a mismatched tag, at the place that reading has reached.
spec fn Reader.passes_on(self, own: Fault, fault: Fault) -> Bool {
  own == fault
    and fault.problem == :mismatched_tag
    and fault.opened_at is not none
    and @inputs.is_outermost(fault.at)
}

// Entering an entity moves its text from the budget to the inputs, so this never grows.
spec fn Reader.work_left(self) -> Int { @expansion.left() + @inputs.unread() }

pub fn read_tree(text: Str, budget: Budget) -> Tree fails Fault {
  claim every Builder.end_element failed fault {
    fails Fault { problem: :mismatched_tag, at, opened_at, .. }
      and at == fault.at
      and opened_at == fault.opened_at
      and opened_at is not none
  }

  claim if succeeds { is_complete(result) and result.pool.budget == budget }

  var input = scan.new(text), builder = Builder.new(budget), expansion = Expansion.new(budget)
  is_standalone = read_declaration(edit input).is_standalone
  read_outside_root(edit input, edit builder)
  doctype = read_doctype(edit input, edit expansion, is_standalone)
  read_outside_root(edit input, edit builder)
  if input.peek_byte() != '<' { fail tokens.expected(input, "the root element") }

  var reader = Reader { inputs: Inputs.new(input), doctype, expansion }
  reader.read_root(edit builder) catch failure {
    fail match failure {
      Fault(fault) => reader.inputs.placed(fault)
      OverBudget(_) => over_budget(reader.inputs.offset(), budget)
    }
  }

  edit rest = reader.inputs.current
  read_outside_root(edit rest, edit builder)
  if not rest.is_at_end() {
    fail tokens.expected(rest, "nothing more after the root element")
  }

  builder.finish()
}

// Reads the white space, comments and instructions that may surround the root element.
fn read_outside_root(edit input: Scanner, edit builder: Builder) {
  proved require not builder.in_tag()
  claim if succeeds {
    not builder.in_tag() and builder.depth() == old builder.depth()
  }

  loop {
    tokens.eat_spaces(edit input)
    was_read = read_comment_or_instruction(edit input, edit builder) catch OverBudget(_) {
      fail over_budget(input.offset(), builder.budget())
    }

    if not was_read { return }
  }
}

// Returns false if neither comes next.
fn read_comment_or_instruction(edit input: Scanner, edit builder: Builder) -> Bool {
  proved require not builder.in_tag()
  claim if succeeds {
    not builder.in_tag() and builder.depth() == old builder.depth()
  }

  // An entity can put a CR in these. It couldn't be escaped there, so a move would change it.
  if input.rest.starts_with("<!--") {
    builder.add_comment(with_plain_line_ends(tokens.comment(edit input)))
  } else if input.rest.starts_with("<?") {
    (target, data) = tokens.instruction(edit input)
    builder.add_instruction(target, with_plain_line_ends(data))
  } else {
    return false
  }

  true
}

fn Reader.read_root(edit self, edit builder: Builder) {
  proved require not builder.in_tag() and @is_in_step()
  claim every Builder.end_element failed fault { fails Fault(own) and @passes_on(own, fault) }
  claim never panics
  claim if succeeds {
    not builder.in_tag() and builder.depth() == 0 and builder.has_root()
  }

  @read_start_tag(edit builder)
  while builder.depth() > 0 {
    invariant Builder.end_element never failed
    invariant @is_in_step() and not builder.in_tag() and builder.has_root()
    decreases (@work_left(), @inputs.depth())

    match @inputs.current.peek_byte() {
      none => @end_entity(builder)
      some('<') => @read_markup(edit builder)
      some('&') => @read_reference(edit builder)
      some(_) => builder.add_text(read_text(edit @inputs.current))
    }
  }
}

fn read_text(edit input: Scanner) -> Str {
  start = input.offset()
  text = input.eat_until_one_of(ends_text)
  if text.bytes.find_bytes("]]>") is some(index) {
    fail malformed(start + index, "text can't contain ']]>'")
  }

  text
}

fn Reader.read_reference(edit self, edit builder: Builder) {
  proved require not builder.in_tag() and builder.depth() > 0 and @is_in_step()
  claim if succeeds { @is_in_step() and not builder.in_tag() }
  claim if succeeds { @work_left() < (old self).work_left() }

  at = @inputs.current.offset()
  match tokens.resolved_reference(edit @inputs.current) {
    :character(character) => builder.add_text("{character}")
    :entity(name) => {
      @inputs.push(scan.new(@expansion.enter(@doctype.entities, name, at)), at)
      @entity_depths.push(builder.depth())
    }
  }
}

// Handles the end of the current text, which has to be an entity that closed all that it opened.
fn Reader.end_entity(edit self, builder: Builder) {
  proved require builder.depth() > 0

  if @entity_depths.pop() != builder.depth() { fail builder.unclosed(@inputs.offset()) }
  @inputs.pop()
  @expansion.leave()
}

fn Reader.read_markup(edit self, edit builder: Builder) {
  proved require not builder.in_tag() and builder.depth() > 0 and @is_in_step()
  claim every Builder.end_element failed fault { fails Fault(own) and @passes_on(own, fault) }
  claim if succeeds { @is_in_step() and not builder.in_tag() }
  claim if succeeds { @work_left() < (old self).work_left() }

  if @inputs.current.rest.starts_with("</") {
    @read_end_tag(edit builder)
  } else if @inputs.current.eat("<![CDATA[") {
    builder.add_text(tokens.through(edit @inputs.current, "]]>"))
  } else if not read_comment_or_instruction(edit @inputs.current, edit builder) {
    @read_start_tag(edit builder)
  }
}

fn Reader.read_start_tag(edit self, edit builder: Builder) {
  proved require not builder.in_tag() and @is_in_step()
  claim every Builder.end_element failed fault { fails Fault(own) and @passes_on(own, fault) }
  claim if succeeds {
    @is_in_step() and not builder.in_tag() and builder.has_root()
  }

  // A tag's offset is that of its `<`, or of the reference that led to it.
  claim before Builder.begin_start_tag(_, _, at) {
    at == (old @inputs).offset() and (old @inputs).current.rest.starts_with("<")
  }

  claim if succeeds { @work_left() < (old self).work_left() }

  at = @inputs.offset()
  tokens.expect_text(edit @inputs.current, "<")
  name = tokens.qualified_name(edit @inputs.current)
  builder.begin_start_tag(name, at)
  if @doctype.attribute_lists.get(name) is some(list) {
    @read_declared_attributes(edit builder, list, at)
  } else {
    while has_another_attribute(edit @inputs.current) {
      invariant @work_left() < (old self).work_left()
      decreases @work_left()

      _ = @read_attribute(edit builder, none)
    }
  }

  is_empty = @inputs.current.eat("/")
  tokens.expect_text(edit @inputs.current, ">")
  builder.end_start_tag()
  if is_empty { builder.end_element(name, at) }
}

fn has_another_attribute(edit input: Scanner) -> Bool {
  tokens.eat_spaces(edit input) and input.peek_byte() is not some('>' | '/')
}

// Reads the attributes of the tag at `at`, and adds the defaults for those that it leaves out.
fn Reader.read_declared_attributes(
  edit self,
  edit builder: Builder,
  list: AttributeList,
  at: Size,
) {
  proved require builder.in_tag() and @is_in_step()
  claim if succeeds { @is_in_step() and builder.in_tag() }
  claim if succeeds { @work_left() <= (old self).work_left() }

  var given = Set<Str>()
  while has_another_attribute(edit @inputs.current) {
    decreases @work_left()

    given.put(@read_attribute(edit builder, list))
  }

  for each in list.defaults {
    if not given.has(each.name) { builder.add_attribute(each.name, each.value, at) }
  }
}

// Reads one attribute, and returns its name.
fn Reader.read_attribute(edit self, edit builder: Builder, list: read AttributeList?) -> Str {
  from self
  proved require builder.in_tag() and @is_in_step()
  claim if succeeds { @is_in_step() and builder.in_tag() }
  claim if succeeds { @work_left() < (old self).work_left() }

  at = @inputs.offset()
  name = tokens.qualified_name(edit @inputs.current)
  tokens.expect_equals(edit @inputs.current)
  @value.clear()
  read_value(edit @inputs.current, @doctype.entities, edit @expansion, edit @value)
  if list is some(declared) { declared.normalize(name, edit @value) }
  builder.add_attribute(name, @value, at)
  name
}

fn Reader.read_end_tag(edit self, edit builder: Builder) {
  proved require not builder.in_tag() and builder.depth() > 0 and @is_in_step()

  // No other fault hides an end tag that names the wrong element.
  claim if tokens.end_tag_name((old @inputs).current.rest) is some(name)
      and name != (old builder).open_name() {
    Builder.end_element failed _
  }

  claim every Builder.end_element failed fault { fails Fault(own) and @passes_on(own, fault) }
  claim if succeeds { @is_in_step() and not builder.in_tag() }
  claim if succeeds { Builder.end_element returned _ }
  claim before Builder.end_element(_, _, at) {
    at == (old @inputs).offset() and (old @inputs).current.rest.starts_with("</")
  }

  claim if succeeds { @work_left() < (old self).work_left() }

  at = @inputs.offset()
  began_outside = @entity_depths.last() == builder.depth()
  name = tokens.end_tag(edit @inputs.current)
  builder.end_element(name, at)
  if began_outside {
    fail malformed(at, "an entity can't close an element that began outside it")
  }
}
