// The terms and lemmas for the proof that the search for a new prefix ends.

part of renaming

spec fn is_used(
  prefix: Str,
  number: Int,
  reserved: Reserved,
  prefixes: Prefixes,
  envelope: Tree,
  node: Size,
) -> Bool {
  is_bound(envelope, node, prefix, number)
    or (0 <= number <= Int.max_value() and reserved.has(prefixes, "{prefix}{number}"))
}

proof fn few_are_used(
  prefix: Str,
  last: Int,
  reserved: Reserved,
  prefixes: Prefixes,
  envelope: Tree,
  node: Size,
) {
  require is_complete(envelope) and node < envelope.nodes.size and last >= 0
  require every number in 1..last + 1 {
    is_used(prefix, number, reserved, prefixes, envelope, node)
  }

  claim last <= reserved.by_text.size + prefixes.count() + envelope.declarations.size

  keys = reserved.by_text.items().map(each => each.key.bytes)
    + range_list(0, prefixes.count()).map(position => prefixes.text_at(position).bytes)
    + envelope.declarations.map(each => each.prefix.bytes)
  prove every number in 1..last + 1 { keys.has(prefix.bytes + signed_decimal(number)) } by {
    if is_bound(envelope, node, prefix, number) { is_declared(envelope, node, prefix, number) }
    if prefixes.position_of("{prefix}{number}") is some(position) {
      prove keys[reserved.by_text.size + position] == prefix.bytes + signed_decimal(number)
    }
  }

  pigeonhole(range_list(1, last + 1), number => prefix.bytes + signed_decimal(number), keys)
}
