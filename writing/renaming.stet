// Makes up a new prefix for each one that clashes with the envelope's, as in p1 for p.

part proofs/renaming

import ./around { Around }
import ./matches { Matches }
import ./mentions { Colons, is_mentioned }
import ./runs { is_bound, is_declared }
import ../tree/prefixes { Prefixes }
import ../tree/rules { is_complete }
import ../tree/tree { Tree }

// The prefixes that a renaming can't use.
pub data Reserved {
  by_position: Set<Size> = Set(),  // The element's own, which may be long, and given up.
  by_text: Set<Text>,              // Those that would be mentioned, and the new ones so far.
}

spec fn Reserved.has(self, prefixes: Prefixes, prefix: Str) -> Bool {
  @by_text.has(prefix)
    or (prefixes.position_of(prefix) is some(position) and @by_position.has(position))
}

// `used` has all the declarations that the element uses, even those that it gives up.
pub fn find_reserved(element: Size, used: [Size], edit matches: Matches) -> Reserved {
  spec tree = (old matches).source.tree
  proved require element < tree.nodes.size
  proved require every index in used { index < tree.declarations.size }
  claim never panics
  claim every index in used {
    result.has(matches.source.prefixes, tree.declarations[index].prefix)
  }

  claim every id in element..tree.nodes[element].end {
    every prefix: Text {
      if is_numbered(prefix) and is_mentioned(tree, id, prefix) { result.by_text.has(prefix) }
    }
  }

  var reserved = Reserved { by_text: numbered_mentions(matches.source.tree, element) }
  for index in used { reserved.by_position.add(matches.prefix_in_source(index)) }
  reserved
}

// Whether a prefix ends in a digit, as those that a renaming makes do.
pub spec fn is_numbered(prefix: [u8]) -> Bool { prefix.last() is some('0'..='9') }

// Returns the numbered prefixes that an element would mention, if they were declared.
fn numbered_mentions(tree: Tree, element: Size) -> Set<Text> {
  proved require is_complete(tree) and element < tree.nodes.size
  claim never panics
  claim terminates
  claim every id in element..tree.nodes[element].end {
    every prefix: Text {
      if is_numbered(prefix) and is_mentioned(tree, id, prefix) { result.has(prefix) }
    }
  }

  var found = Set<Text>()
  for id in element..tree.nodes[element].end { add_numbered_at(edit found, tree, id) }

  found
}

fn add_numbered_at(edit found: Set<Text>, tree: Tree, id: Size) {
  proved require is_complete(tree) and id < tree.nodes.size
  claim never panics
  claim terminates
  claim every prefix: Text {
    found.has(prefix)
      == ((old found).has(prefix) or (is_numbered(prefix) and is_mentioned(tree, id, prefix)))
  }

  var colons = Colons.new(tree, id)
  while colons.next() is some(colon) {
    invariant every prefix: Text {
      (found.has(prefix) or (is_numbered(prefix) and colons.will_find(prefix)))
        == ((old found).has(prefix) or (is_numbered(prefix) and is_mentioned(tree, id, prefix)))
    }

    decreases (colons.values_left(), colons.bytes_left())

    if colon.follows_digit() and colon.prefix() is some(prefix) { found.add(prefix) }
  }
}

// Gives each declaration a new prefix. Those that had the same prefix still do.
pub fn rename(
  declarations: [Size],
  take reserved: Reserved,
  edit around: Around,
  edit matches: Matches,
) -> Map<Size, Text> {
  spec tree = (old matches).source.tree
  spec prefixes = (old matches).source.prefixes
  proved require identical(matches.envelope, around.envelope)
  proved require every index in declarations {
    index < tree.declarations.size and around.get(tree.declarations[index].prefix) is not none
  }

  claim never panics
  claim terminates
  claim every index, _ in result { declarations.has(index) and index < tree.declarations.size }
  claim every index in declarations { result.has(index) }

  // A new prefix is never one that's in use, and no two prefixes get the same one.
  claim every _, prefix in result { around.get(prefix) is none }
  claim every _, prefix in result {
    not (old reserved).has(prefixes, prefix) and is_numbered(prefix)
  }

  claim every a, for_a in result {
    every b, for_b in result {
      if for_a == for_b { tree.declarations[a].prefix == tree.declarations[b].prefix }
    }
  }

  var replacements = Map<Text, Text>(), renamed = Map<Size, Text>()
  for index in declarations {
    invariant every each in (old reserved).by_text { reserved.by_text.has(each) }
    invariant identical(reserved.by_position, (old reserved).by_position)
    invariant every _, each in replacements {
      reserved.by_text.has(each)
        and not (old reserved).has(prefixes, each)
        and around.get(each) is none
        and is_numbered(each)
    }

    invariant every a, for_a in replacements {
      every b, for_b in replacements { a == b or for_a != for_b }
    }

    invariant every each, prefix in renamed {
      each < tree.declarations.size and replacements.get(tree.declarations[each].prefix) == prefix
    }

    prefix = matches.source.tree.declarations[index].prefix
    if not replacements.has(prefix) {
      replacement = unused_prefix(index, reserved, edit around, edit matches)
      reserved.by_text.add(replacement)
      replacements[prefix] = replacement
    }

    renamed[index] = replacements[prefix]
  }

  renamed
}

// Returns the first of p1, p2 and so on that's neither reserved nor bound in `around`, for a
// declaration of a prefix p that's bound there.
fn unused_prefix(
  index: Size,
  reserved: Reserved,
  edit around: Around,
  edit matches: Matches,
) -> Text {
  spec tree = (old matches).source.tree
  spec prefixes = (old matches).source.prefixes
  spec envelope = (old around).envelope.tree
  proved require identical(matches.envelope, around.envelope) and index < tree.declarations.size
  proved require around.get(tree.declarations[index].prefix) is not none
  claim never panics
  claim terminates
  claim not reserved.has(prefixes, result) and around.get(result) is none and is_numbered(result)

  prefix = matches.source.tree.declarations[index].prefix
  stem =
    around.envelope.prefixes.position(prefix) else panic("the envelope has a prefix that clashes")
  var number = 0
  loop {
    invariant 0 <= number <= reserved.by_text.size + prefixes.count() + envelope.declarations.size
    invariant every tried in 1..number + 1 {
      is_used(prefix, tried, reserved, prefixes, envelope, around.parent)
    }

    decreases reserved.by_text.size + prefixes.count() + envelope.declarations.size - number

    number = around.first_unbound(stem, number + 1)
    if not (matches.numbered_in_source(index, number) is some(position)
        and reserved.by_position.has(position)) {
      candidate = "{prefix}{number}"
      if not reserved.by_text.has(candidate) { return candidate }
    }

    proof few_are_used(prefix, number, reserved, prefixes, envelope, around.parent)
  }
}
