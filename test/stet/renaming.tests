// A prefix that clashes gets the first free one of p1, p2 and so on. That never changes what a
// value or a text mentions.

import random { Rng }
import ./helpers { add, inserted, rewritten, roomy }

const envelope = `<B xmlns:p="urn:2"/>`

test "a prefix that means something else in the envelope is renamed" {
  expect inserted(
    `<e xmlns:p="A"><p:m p:x="1"><p:n/></p:m></e>`,
    `<p:body xmlns:p="B"/>`,
    element: "m",
  ) == `<p:body xmlns:p="B"><p1:m xmlns:p1="A" p1:x="1"><p1:n/></p1:m></p:body>`
}

test "a new prefix is one that neither side uses" {
  xml = `<p:m xmlns:p="A" xmlns:p1="C"><p2:n xmlns:p2="D" p:x="" p1:x=""/></p:m>`
  expect inserted(xml, `<body xmlns:p="B" xmlns:p1="B" xmlns:p3="B"/>`)
    .contains(`<p4:m xmlns:p4="A" xmlns:p11="C"><p2:n xmlns:p2="D" p4:x="" p11:x=""/></p4:m>`)
}

test "two prefixes never get the same new one" {
  var start = `<B xmlns:p="urn:2"`
  for number in 1..=10 { start.add(" xmlns:p{number}=\"urn:2\"") }
  expect inserted(`<p:a xmlns:p="urn:1" xmlns:p1="urn:3" p1:b=""/>`, "{start}/>")
    == start + `><p11:a xmlns:p11="urn:1" xmlns:p12="urn:3" p12:b=""/></B>`
}

test "a prefix is renamed only where it clashes" {
  expect inserted(
    `<p:m xmlns:p="A"><p:n xmlns:p="B"><p:o xmlns:p="C"/></p:n></p:m>`,
    `<body xmlns:p="B"/>`,
  ) == `<body xmlns:p="B"><p1:m xmlns:p1="A"><p:n><p1:o xmlns:p1="C"/></p:n></p1:m></body>`
}

test "only the bindings at the place can clash" {
  expect inserted(
    `<p:m xmlns:p="A"/>`,
    `<e xmlns:p="B"><f xmlns:p="C"/><body xmlns:p="A"/></e>`,
    parent: "body",
  ).contains(`<body xmlns:p="A"><p:m/></body>`)
}

test "a new prefix isn't one that a value would mention" {
  expect inserted(`<p:a xmlns:p="urn:1" t="p1:x"/>`, envelope)
    == `<B xmlns:p="urn:2"><p2:a xmlns:p2="urn:1" t="p1:x"/></B>`
}

test "a default attribute, or a text that's made of pieces, keeps a prefix from being new" {
  doctype = `<!DOCTYPE E [<!ATTLIST p:a t CDATA "p1:x">]>`
  xml = doctype + `<E><p:a xmlns:p="urn:1">p2&#58;<![CDATA[y]]></p:a></E>`
  expect inserted(xml, envelope, element: "a")
    == `<B xmlns:p="urn:2"><p3:a xmlns:p3="urn:1" t="p1:x">p2:y</p3:a></B>`
}

test "in a rewrite, only an element's own texts and values keep a prefix from it" {
  sources = [`<p:a xmlns:p="urn:1"><b>/p1:x/p2:*</b><!--p3:x--></p:a>`, `<p:c xmlns:p="urn:1"/>`]

  expect rewritten(envelope, sources, [add(:last_in(1), 1), add(:last_in(1), 1, 1)])
    == `<B xmlns:p="urn:2"><p3:a xmlns:p3="urn:1"><b>/p1:x/p2:*</b><!--p3:x--></p3:a>`
      + `<p1:c xmlns:p1="urn:1"/></B>`
}

test "a near miss, or a value that's left behind, leaves a prefix free" {
  expect inserted(
    `<E t="p1:x"><p:a xmlns:p="urn:1" u="p1" v="xp1:x" w="p1:2"/></E>`,
    envelope,
    element: "a",
  ) == `<B xmlns:p="urn:2"><p1:a xmlns:p1="urn:1" u="p1" v="xp1:x" w="p1:2"/></B>`
}

test "a new prefix is the first that no value or text would mention" (seed: u64) {
  var rng = random.new(seed), inside = "", mentioned = Set<Int>()
  for _ in 0..rng.below(60) {
    number = 1 + rng.below(12)
    word = "p{number}"
    mentions = [`<b v="{}:x"/>`, `<b><c>é/{}:*</c></b>`, `<b p:v="q:r {}:é"/>`, `<b>a:{}:x</b>`]
    misses = [
      `<b v="{} x{}:x {}:1"/>`,
      `<!--{}:x--><?t {}:x?>`,
      `<b xmlns:{}="{}:x"/>`,
      `<b>{}<!---->:x</b>`,
    ]
    is_mention = rng.below(2) == 0
    if is_mention { mentioned.add(number) }
    inside.add((if is_mention { mentions } else { misses })[rng.below(4)].replace(`{}`, word))
  }

  var free = 1
  while mentioned.has(free) { free += 1 }
  expect inserted("<p:a xmlns:p='urn:1'>{inside}</p:a>", envelope)
    .starts_with("<B xmlns:p=\"urn:2\"><p{free}:a ")
}

// Returns a random element that binds many of p1 to p39, and its text once p:a is added last in it
// and in each of its descendants. That element keeps p3 and p16 for itself.
fn crowded(edit rng: Rng, outer: Set<Int>, depth: Int) -> (Text, Text) {
  var bound = copy outer, xml = `<e xmlns:p="E"`
  share = 1 + rng.below(9)
  for number in 1..40 {
    if rng.below(10) < share {
      bound.add(number)
      xml.add(" xmlns:p{number}=\"N{number}\"")
    }
  }

  xml.add(">")
  var expected = copy xml
  for _ in 0..rng.below(depth + 1) {
    (child, rewritten_child) = crowded(edit rng, bound, depth - 1)
    xml.add(child)
    expected.add(rewritten_child)
  }

  var free = 1
  while bound.has(free) or free is 3 | 16 { free += 1 }
  kept =
    [3, 16].filter(number => not bound.has(number)).map(number => " xmlns:p{number}=\"N{number}\"")
  added = "<p{free}:a xmlns:p{free}=\"P\"{kept.join("")} p3:x=\"\" p16:y=\"\"/>"
  ("{xml}</e>", "{expected}{added}</e>")
}

test "a new prefix is the first that's free at its own place" (seed: u64) {
  var rng = random.new(seed)
  (xml, expected) = crowded(edit rng, Set(), 4)
  source = `<p:a xmlns:p="P" xmlns:p3="N3" xmlns:p16="N16" p3:x="" p16:y=""/>`
  edits = List.filled_by(xml.count("<e"), index => add(:last_in(index + 1), 1))
  expect rewritten(xml, [source], edits, roomy) == expected
}
