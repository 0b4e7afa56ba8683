// Moves every element of random documents, whose few prefixes and namespaces often collide.

import random { Rng }
import ./helpers { roomy }
import ../xmlfrag { Document, Place, parse }

const prefixes: List<Text> = ["", "p", "q", "p1"]
const namespaces: List<Text> = ["A", "B", "C"]

// A document, and what each of its elements means, in document order. The meanings are worked out
// here, with none of the library's code.
data Sample { xml: Text = "", meanings: List<Text> = [] }

fn sample(edit rng: Rng) -> Sample {
  var made = Sample {}
  _ = made.add_element(edit rng, Map.of_pairs([("", "")]), 3)
  made
}

fn pick(edit rng: Rng, choices: [Text]) -> Text { choices[rng.below(choices.size)] }

fn joined(prefix: Str, local: Str) -> Text {
  if prefix.is_empty() { local } else { "{prefix}:{local}" }
}

// Adds a random element, and returns its meaning.
fn Sample.add_element(edit self, edit rng: Rng, outer: Map<Text, Text>, depth: Int) -> Text {
  var scope = copy outer, declarations = ""
  for prefix in prefixes {
    if rng.below(3) > 0 { continue }
    scope[prefix] = if prefix.is_empty() and rng.below(3) == 0 {
      ""
    } else {
      pick(edit rng, namespaces)
    }

    declarations.add(
      " {if prefix.is_empty() { "xmlns" } else { "xmlns:{prefix}" }}='{scope[prefix]}'"
    )
  }

  position = @meanings.size
  @meanings.push("")
  own = pick(edit rng, scope.keys())
  @xml.add("<{joined(own, "e")}")
  var meaning = "<{scope[own]} e"
  for index in 0..rng.below(3) {
    prefix = pick(edit rng, scope.keys())
    named = if rng.below(4) == 0 { pick(edit rng, scope.keys()) } else { "" }
    @xml.add(" {joined(prefix, "a{index}")}='{joined(named, "v")}'")
    meaning.add(
      " [{if prefix.is_empty() { "" } else { scope[prefix] }} a{index}={joined(named, "v")}]"
    )
    if not named.is_empty() { meaning.add("in {scope[named]}") }
  }

  @xml.add("{declarations}>")
  meaning.add(">")
  for _ in 0..rng.below(depth + 1) { meaning.add(@add_element(edit rng, scope, depth - 1)) }
  @xml.add("</{joined(own, "e")}>")
  @meanings[position] = "{meaning}</>"
  "{meaning}</>"
}

// Returns what an element means by the library's reading, with `addition` at its place.
fn meaning_of(document: Document, id: Int, place: Place? = none, addition: Str = "") -> Text {
  node = document.node(id) else panic("there's no node {id}")
  var meaning = "{if place == :before(id) { addition } else { "" }}"
  meaning.add("<{node.name.namespace_name} {node.name.local}")
  for index in 0..node.attribute_count {
    each = document.attribute(id, index) else panic("there's no attribute {index}")
    meaning.add(" [{each.name.namespace_name} {each.name.local}={each.value}]")
    if each.value.strip_suffix(":v") is some(prefix) {
      meaning.add("in {document.resolve_prefix(id, prefix) else "nothing"}")
    }
  }

  meaning.add(">")
  var next = node.first_child
  while next is some(child) {
    meaning.add(meaning_of(document, child, place, addition))
    next = document.node(child)?.next_sibling
  }

  "{meaning}{if place == :last_in(id) { addition } else { "" }}</>"
}

fn meaning_of_text(xml: Str) -> Text? {
  meaning_of(parse(xml, roomy) catch _ { return none }, 1)
}

test "every name is read in the namespace that the model gives it" (seed: u64) {
  var rng = random.new(seed)
  made = sample(edit rng)
  document = parse(made.xml, roomy)
  for index, meaning in made.meanings { expect meaning_of(document, index + 1) == meaning }
}

test "a lifted element means the same, and needs each of its declarations" (seed: u64) {
  var rng = random.new(seed)
  made = sample(edit rng)
  document = parse(made.xml, roomy)
  for index, meaning in made.meanings {
    xml = document.lift(index + 1)
    expect meaning_of_text(xml) == meaning
    for start in xml.bytes.find_all_bytes(" xmlns") {
      [_, _, after] = xml[start..].split_n('"', 3) else panic("a declaration has two quotes")
      expect meaning_of_text("{xml[..start]}{after}") != meaning
    }
  }
}

test "an inserted element means the same, and so does its envelope" (seed: u64) {
  var rng = random.new(seed)
  made = sample(edit rng)
  outer = sample(edit rng)
  source = parse(made.xml, roomy)
  envelope = parse(outer.xml, roomy)
  for index, meaning in made.meanings {
    target = rng.below(outer.meanings.size) + 1
    place: Place = if target > 1 and rng.below(2) == 0 { :before(target) } else { :last_in(target) }
    expect meaning_of_text(envelope.insert(place, source, index + 1))
      == meaning_of(envelope, 1, place, meaning)
  }
}

test "any text survives a move" (chars: List<Char>) {
  allowed =
    chars.filter(c => c is '\t' | '\n' | '\r' or (Int(c) >= 32 and Int(c) is not 0xFFFE | 0xFFFF))
  written = allowed.map(c => "&#{Int(c)};").join("")
  moved = parse(parse("<a x='{written}'>.{written}</a>", roomy).lift(1), roomy)
  expect moved.attribute(1, 0)?.value == Text.from_chars(allowed)
  expect moved.node(2)?.text == ".{Text.from_chars(allowed)}"
}
