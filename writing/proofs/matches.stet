// The terms for the proof that each kept answer is right.

part of matches

spec fn are_answers(
  source: IndexedTree,
  envelope: IndexedTree,
  answers: Map<Question, Size?>,
) -> Bool {
  opaque

  every question, answer in answers { is_answer(source, envelope, question, answer) }
}

spec fn can_ask(source: IndexedTree, question: Question) -> Bool {
  match question {
    :namespace_in_envelope(namespace) => namespace < source.tree.namespaces.size
    :prefix_in_envelope(index) | :prefix_in_source(index) => index < source.tree.declarations.size
    :numbered_in_source((stem, _)) => stem < source.prefixes.count()
  }
}

spec fn is_answer(
  source: IndexedTree,
  envelope: IndexedTree,
  question: Question,
  answer: Size?,
) -> Bool {
  tree = source.tree
  can_ask(source, question) and match question {
    :namespace_in_envelope(namespace) =>
      answer == envelope.tree.namespaces.position(tree.namespace_name(namespace))
    :prefix_in_envelope(index) =>
      answer == envelope.prefixes.position_of(tree.declarations[index].prefix)
    :prefix_in_source(index) =>
      answer == source.prefixes.position_of(tree.declarations[index].prefix)
    :numbered_in_source((stem, number)) =>
      answer == source.prefixes.position_of("{source.prefixes.text_at(stem)}{number}")
  }
}
