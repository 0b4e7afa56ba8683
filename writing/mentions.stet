// The prefixes that values and text mention, as in path="/m:order/m:id". Only a schema could say
// what's meant as a name, so we go by looks.

import ../tree/names { is_name_char, is_name_start }
import ../tree/rules { attributes_start, is_complete, is_indexed }
import ../tree/tree { Tree }

// Whether a text node, or one of an element's values, mentions a prefix, given that it's declared
// there.
pub spec fn is_mentioned(tree: Tree, id: Int, prefix: [u8]) -> Bool {
  opaque

  node = tree.nodes.get(id) else return false
  (node.kind == :text and has_prefix(tree.pool.bytes_in(node.content), prefix))
    or any at in attributes_start(tree, id)..attributes_start(tree, id + 1) {
      at < tree.attributes.size
        and has_prefix(tree.pool.bytes_in(tree.attributes[at].value), prefix)
    }
}

pub spec fn has_prefix(text: [u8], prefix: [u8]) -> Bool {
  opaque

  any colon in 0..text.size { text[colon] == ':' and is_prefix_at(text, colon, prefix) }
}

// Whether `prefix` is the whole run of name characters before a colon, and `*` or the start of a
// name comes after that colon.
pub spec fn is_prefix_at(text: [u8], colon: Int, prefix: [u8]) -> Bool {
  opaque

  start = colon - prefix.size
  0 <= start < colon < text.size
    and text[start..colon] == prefix
    and is_whole_run(text, start, colon)
    and char_at(text, colon + 1) is some(next)
    and (next == '*' or is_name_start(next))
}

// Whether there are only name characters from `start` up to `end`, and none just before them.
spec fn is_whole_run(text: [u8], start: Int, end: Int) -> Bool {
  text.is_boundary(start)
    and every at in start..end {
      if text.is_boundary(at) { is_name_char_at(text, at) }
    }
    and (start == 0 or any at in 0..start {
      utf8_whole(text, at) and at + utf8_width(text[at]) == start and not is_name_char_at(text, at)
    })
}

spec fn is_name_char_at(text: [u8], at: Int) -> Bool {
  opaque

  char_at(text, at) is some(c) and is_name_char(c)
}

// The character that begins at an offset, if one does.
spec fn char_at(text: [u8], at: Int) -> Char? {
  if not (0 <= at < text.size and utf8_whole(text, at)) { return none }
  Char.of(try u32.of(utf8_point(text, at)))
}

// A colon in a value or a text, which is where a mention can be.
pub type Colon { pub readonly text: Str, pub readonly at: Size }
  claim @at < @text.size and @text[@at] == ':'

// Goes through the colons in a text node, or in the values of an element's attributes. A move does
// that for each of its nodes, so the steps are inlined.
pub type Colons {
  tree: read Tree,
  text: Str,           // The text or the value that's being searched.
  searched: Size = 0,  // How many of its bytes have been.
  next_attribute: Size,
  end_attribute: Size,
}
  claim is_indexed(@tree) and @searched <= @text.size
  claim @next_attribute <= @end_attribute <= @tree.attributes.size

// Whether a prefix is at one of the colons that are still to come.
pub spec fn Colons.will_find(self, prefix: [u8]) -> Bool {
  opaque

  any colon in @searched..@text.size { @text[colon] == ':' and is_prefix_at(@text, colon, prefix) }
    or any at in @next_attribute..@end_attribute {
      has_prefix(@tree.pool.bytes_in(@tree.attributes[at].value), prefix)
    }
}

pub spec fn Colons.values_left(self) -> Int { @end_attribute - @next_attribute }

pub spec fn Colons.bytes_left(self) -> Int { @text.size - @searched }

pub inline fn Colons.new(tree: Tree, id: Size) -> Colons {
  proved require is_complete(tree) and id < tree.nodes.size
  claim never panics
  claim every prefix: Text { result.will_find(prefix) == is_mentioned(tree, id, prefix) }

  Colons {
    tree,
    text: if tree.nodes[id].kind == :text { tree.content(id) } else { "" },
    next_attribute: tree.attributes_from(id),
    end_attribute: tree.attributes_from(id + 1),
  }
}

pub inline fn Colons.next(edit self) -> Colon? {
  spec was = old self
  claim never panics
  claim terminates
  claim every prefix: Text {
    was.will_find(prefix)
      == (result is some(colon)
        and (is_prefix_at(colon.text, colon.at, prefix) or @will_find(prefix)))
  }

  claim result is none or (@values_left(), @bytes_left()) < (was.values_left(), was.bytes_left())

  loop {
    invariant every prefix: Text { @will_find(prefix) == was.will_find(prefix) }
    decreases @values_left()

    if @text.bytes[@searched..].find(':') is some(distance) {
      at = @searched + distance
      @searched = at + 1
      return Colon { text: @text, at }
    }

    if @next_attribute == @end_attribute { return none }
    @text = @tree.pool.get(@tree.attributes[@next_attribute].value)
    @searched = 0
    @next_attribute += 1
  }
}

pub fn Colon.follows_digit(self) -> Bool { @at > 0 and @text[@at - 1].is_digit() }

// Returns what looks like a prefix here, whether or not it's declared. It reads back no further
// than the colon before, so trying every colon takes time in proportion to the text.
pub inline fn Colon.prefix(self) -> Str? {
  claim never panics
  claim terminates
  claim every prefix: Text { is_prefix_at(@text, @at, prefix) == (result == prefix) }

  var after = @text[@at + 1..]
  next = try after.next_char()
  if next != '*' and not is_name_start(next) { return none }

  start = run_start(@text, @at)
  if start == @at { none } else { @text[start..@at] }
}

// Returns where the run of name characters that ends at `end` begins.
fn run_start(text: Str, end: Size) -> Size {
  proved require text.is_boundary(end)
  claim never panics
  claim terminates
  claim result <= end and is_whole_run(text, result, end)

  var before = text[..end]
  loop {
    invariant before.size <= end
      and text.is_boundary(before.size)
      and before == text.bytes[..before.size]
    invariant every at in before.size..end {
      if text.is_boundary(at) { is_name_char_at(text, at) }
    }

    decreases before.size

    start = before.size
    last = before.next_back() else return start
    if not is_name_char(last) { return start }
  }
}
