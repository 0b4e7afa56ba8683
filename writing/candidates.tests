import random { Rng }
import ../reading/reader { read_tree }

// Returns the prefix that's found for the namespace N at each of some nodes, in one search after
// another.
fn found(xml: Str, nodes: [Size]) -> List<Text> {
  envelope = IndexedTree.new(read_tree(xml, 100_000))
  tree = envelope.tree
  namespace = tree.namespaces.position("N") else panic("N is declared")
  var candidates = Candidates.new(), answers = List<Text>()
  for node in nodes {
    index = candidates.first(envelope, node, namespace)
    answers.push(if index is some(at) { tree.declarations[at].prefix } else { "-" })
  }

  answers
}

test "the innermost prefix is found, and the first of those on one element" {
  xml = `<e xmlns:a="N"><f xmlns="N" xmlns:z="N" xmlns:b="N"/><g xmlns="N"/></e>`
  expect found(xml, [1, 2, 3, 0]) == ["a", "z", "a", "-"]
}

test "a prefix is passed over for as long as it's hidden" {
  xml = `<e xmlns:a="N" xmlns:b="N"><f xmlns:a="X"><g xmlns:b="X"/></f><h/></e>`
  expect found(xml, [2, 3, 4, 3, 2, 1]) == ["b", "-", "a", "-", "b", "a"]
}

// Returns a random element, and adds the answer for each element in it to `expected`. `outer` has
// the prefixes for N around it, the best first.
fn nested(edit rng: Rng, outer: [Text], depth: Int, edit expected: List<Text>) -> Text {
  var declared: List<Text> = ["a", "b", "c", "d", "e"], own = List<Text>(), xml = "<e xmlns='N'"
  rng.shuffle(edit declared)
  declared.truncate(rng.below(4))
  for prefix in declared {
    namespace = if rng.below(2) == 0 { "N" } else { "X" }
    xml.add(" xmlns:{prefix}='{namespace}'")
    if namespace == "N" { own.push(prefix) }
  }

  in_force = own + outer.filter(prefix => not declared.has(prefix))
  expected.push(in_force.first() else "-")
  xml.add(">")
  for _ in 0..rng.below(depth + 1) {
    xml.add(nested(edit rng, in_force, depth - 1, edit expected))
  }

  "{xml}</e>"
}

test "an answer doesn't depend on the searches before it" (seed: u64) {
  var rng = random.new(seed), expected: List<Text> = ["-"]
  xml = nested(edit rng, [], 5, edit expected)
  nodes: List<Size> = List.filled_by(50, _ => rng.below(expected.size))
  expect found(xml, nodes) == nodes.map(node => expected[node])
}
