// The terms for the proof that each kept answer is right.

part of matches

spec fn Matches.has_answers(self, source: Tree, envelope: Tree) -> Bool {
  opaque

  every question, answer in @answers { @is_answer(source, envelope, question, answer) }
}

spec fn Matches.can_ask(self, source: Tree, question: Question) -> Bool {
  match question {
    :namespace(namespace) => namespace < source.namespaces.size
    :in_envelope(index) | :in_source(index) => index < source.declarations.size
    :numbered((stem, _)) => stem < @source_prefixes.count()
  }
}

spec fn Matches.is_answer(
  self,
  source: Tree,
  envelope: Tree,
  question: Question,
  answer: Size?,
) -> Bool {
  @can_ask(source, question) and match question {
    :namespace(namespace) =>
      answer == envelope.namespaces.position(source.namespace_name(namespace))
    :in_envelope(index) =>
      answer == @envelope_prefixes.position_of(source.declarations[index].prefix)
    :in_source(index) => answer == @source_prefixes.position_of(source.declarations[index].prefix)
    :numbered((stem, number)) =>
      answer == @source_prefixes.position_of("{@source_prefixes.text_at(stem)}{number}")
  }
}
