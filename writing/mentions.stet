// The prefixes that values and text mention, as in path="/m:order/m:id". Only a schema could say
// what's meant as a name, so we go by looks.

import ../tree/names { is_name_char, is_name_start }
import ../tree/rules { attributes_start, is_complete }
import ../tree/tree { Tree }

// Whether a text node, or one of an element's values, mentions a prefix, given that it's declared
// there.
pub spec fn is_mentioned(tree: Tree, id: Int, prefix: [u8]) -> Bool {
  opaque

  node = tree.nodes.get(id) else return false
  (node.kind == :text and has_prefix(tree.pool.bytes_in(node.content), prefix))
    or any at in attributes_start(tree, id)..attributes_start(tree, id + 1) {
      at < tree.attributes.size
        and has_prefix(tree.pool.bytes_in(tree.attributes[at].value), prefix)
    }
}

pub spec fn has_prefix(text: [u8], prefix: [u8]) -> Bool {
  opaque

  any colon in 0..text.size { text[colon] == ':' and is_prefix_at(text, colon, prefix) }
}

// Whether `prefix` is the whole run of name characters before a colon, and `*` or the start of a
// name comes after that colon.
pub spec fn is_prefix_at(text: [u8], colon: Int, prefix: [u8]) -> Bool {
  opaque

  start = colon - prefix.size
  0 <= start < colon < text.size
    and text[start..colon] == prefix
    and is_whole_run(text, start, colon)
    and char_at(text, colon + 1) is some(next)
    and (next == '*' or is_name_start(next))
}

// Whether there are only name characters from `start` up to `end`, and none just before them.
spec fn is_whole_run(text: [u8], start: Int, end: Int) -> Bool {
  text.is_boundary(start)
    and every at in start..end {
      if text.is_boundary(at) { is_name_char_at(text, at) }
    }
    and (start == 0 or any at in 0..start {
      utf8_whole(text, at) and at + utf8_width(text[at]) == start and not is_name_char_at(text, at)
    })
}

spec fn is_name_char_at(text: [u8], at: Int) -> Bool {
  opaque

  char_at(text, at) is some(c) and is_name_char(c)
}

// The character that begins at an offset, if one does.
spec fn char_at(text: [u8], at: Int) -> Char? {
  if not (0 <= at < text.size and utf8_whole(text, at)) { return none }
  Char.of(try u32.of(utf8_point(text, at)))
}

// Whether a prefix ends in a digit, as those that a renaming makes do.
pub spec fn is_numbered(prefix: [u8]) -> Bool { prefix.last() is some('0'..='9') }

// Returns the numbered prefixes that an element would mention, if they were declared.
pub fn numbered_mentions(tree: Tree, element: Size) -> Set<Text> {
  proved require is_complete(tree) and element < tree.nodes.size
  claim never panics
  claim terminates
  claim every id in element..tree.nodes[element].end {
    every prefix: Text {
      if is_numbered(prefix) and is_mentioned(tree, id, prefix) { result.has(prefix) }
    }
  }

  var found = Set<Text>()
  for id in element..tree.nodes[element].end { add_numbered_at(edit found, tree, id) }

  found
}

fn add_numbered_at(edit found: Set<Text>, tree: Tree, id: Size) {
  proved require is_complete(tree) and id < tree.nodes.size
  claim never panics
  claim terminates
  claim every prefix: Text {
    found.has(prefix)
      == ((old found).has(prefix) or (is_numbered(prefix) and is_mentioned(tree, id, prefix)))
  }

  if tree.nodes[id].kind == :text { add_numbered(edit found, tree.content(id)) }

  spec first = attributes_start(tree, id)
  spec before = found
  for count, attribute in tree.attributes_of(id) {
    invariant every prefix: Text {
      found.has(prefix)
        == (before.has(prefix)
          or (is_numbered(prefix) and any at in first..first + count {
            at < tree.attributes.size
              and has_prefix(tree.pool.bytes_in(tree.attributes[at].value), prefix)
          }))
    }

    add_numbered(edit found, tree.pool.get(attribute.value))
  }
}

fn add_numbered(edit found: Set<Text>, text: Str) {
  claim never panics
  claim terminates
  claim every prefix: Text {
    found.has(prefix)
      == ((old found).has(prefix) or (is_numbered(prefix) and has_prefix(text, prefix)))
  }

  var searched = 0
  while text.bytes[searched..].find(':') is some(distance) {
    invariant every prefix: Text {
      found.has(prefix)
        == ((old found).has(prefix)
          or (is_numbered(prefix)
            and any at in 0..searched { text[at] == ':' and is_prefix_at(text, at, prefix) }))
    }

    decreases text.size - searched

    colon = searched + distance
    if colon > 0 and text[colon - 1].is_digit() and prefix_at(text, colon) is some(prefix) {
      found.add(prefix)
    }

    searched = colon + 1
  }
}

// Returns what looks like a prefix at a colon, whether or not it's declared. It reads back no
// further than the colon before, so trying every colon takes time in proportion to the text.
pub fn prefix_at(text: Str, colon: Size) -> Str? {
  proved require colon < text.size and text[colon] == ':'
  claim never panics
  claim terminates
  claim every prefix: Text { is_prefix_at(text, colon, prefix) == (result == prefix) }

  var after = text[colon + 1..]
  next = try after.next_char()
  if next != '*' and not is_name_start(next) { return none }

  start = run_start(text, colon)
  if start == colon { none } else { text[start..colon] }
}

// Returns where the run of name characters that ends at `end` begins.
fn run_start(text: Str, end: Size) -> Size {
  proved require text.is_boundary(end)
  claim never panics
  claim terminates
  claim result <= end and is_whole_run(text, result, end)

  var before = text[..end]
  loop {
    invariant before.size <= end
      and text.is_boundary(before.size)
      and before == text.bytes[..before.size]
    invariant every at in before.size..end {
      if text.is_boundary(at) { is_name_char_at(text, at) }
    }

    decreases before.size

    start = before.size
    last = before.next_back() else return start
    if not is_name_char(last) { return start }
  }
}
