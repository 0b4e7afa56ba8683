// A prefix that the library makes up never changes what a value or a text mentions.

import random
import ./helpers { inserted, roomy, without_declaration }
import ../../writing/edits { Addition, Edit, Element }
import ../../xmlfrag { parse }

const envelope = `<B xmlns:p="urn:2"/>`

test "a new prefix isn't one that a value would mention" {
  expect inserted(`<p:a xmlns:p="urn:1" t="p1:x"/>`, envelope)
    == `<B xmlns:p="urn:2"><p2:a xmlns:p2="urn:1" t="p1:x"/></B>`
}

test "in a rewrite, only an element's own texts and values keep a prefix from it" {
  sources = [
    parse(`<p:a xmlns:p="urn:1"><b>/p1:x/p2:*</b><!--p3:x--></p:a>`, roomy),
    parse(`<p:c xmlns:p="urn:1"/>`, roomy),
  ]
  edits: List<Edit> = List.filled_by(2, source => :add(Addition {
    place: :last_in(1),
    element: Element { source, id: 1 },
  }))

  expect without_declaration(parse(envelope, roomy).rewrite(sources, edits, roomy))
    == `<B xmlns:p="urn:2"><p3:a xmlns:p3="urn:1"><b>/p1:x/p2:*</b><!--p3:x--></p3:a>`
      + `<p1:c xmlns:p1="urn:1"/></B>`
}

test "a near miss, or a value that's left behind, leaves a prefix free" {
  expect inserted(
    `<E t="p1:x"><p:a xmlns:p="urn:1" u="p1" v="xp1:x" w="p1:2"/></E>`,
    envelope,
    element: "a",
  ) == `<B xmlns:p="urn:2"><p1:a xmlns:p1="urn:1" u="p1" v="xp1:x" w="p1:2"/></B>`
}

test "a prefix that isn't declared still gets the envelope's meaning" {
  expect inserted(`<a t="p:x"/>`, envelope) == `<B xmlns:p="urn:2"><a t="p:x"/></B>`
}

test "a new prefix is the first that no value or text would mention" (seed: u64) {
  var rng = random.new(seed), inside = "", mentioned = Set<Int>()
  for _ in 0..rng.below(60) {
    number = 1 + rng.below(12)
    word = "p{number}"
    mentions = [`<b v="{}:x"/>`, `<b><c>é/{}:*</c></b>`, `<b p:v="q:r {}:é"/>`, `<b>a:{}:x</b>`]
    misses = [
      `<b v="{} x{}:x {}:1"/>`,
      `<!--{}:x--><?t {}:x?>`,
      `<b xmlns:{}="{}:x"/>`,
      `<b>{}<!---->:x</b>`,
    ]
    is_mention = rng.below(2) == 0
    if is_mention { mentioned.add(number) }
    inside.add((if is_mention { mentions } else { misses })[rng.below(4)].replace(`{}`, word))
  }

  var free = 1
  while mentioned.has(free) { free += 1 }
  expect inserted("<p:a xmlns:p='urn:1'>{inside}</p:a>", envelope)
    .starts_with("<B xmlns:p=\"urn:2\"><p{free}:a ")
}
