// Reads, lifts and inserts every element of random documents.

import random
import ./helpers { roomy, without_declaration }
import ./meaning_model { meaning_of, meaning_of_text }
import ./samples { namespaces, pick, prefixes, sample }
import ../../writing/places { Place }
import ../../xmlfrag { Document, Name, parse }

// Expects that taking out any declaration from the offset `first` on changes what `xml` means.
fn expect_needed(xml: Str, first: Int) {
  meaning = meaning_of_text(xml)
  for start in xml.bytes.find_all_bytes(" xmlns") {
    if start < first { continue }
    [_, _, after] = xml[start..].split_n('"', 3) else panic("a declaration has two quotes")
    expect meaning_of_text("{xml[..start]}{after}") != meaning
  }
}

test "every name is read in the namespace that the model gives it" (seed: u64) {
  var rng = random.new(seed)
  made = sample(edit rng)
  document = parse(made.xml, roomy)
  for id, meaning in made.meanings { expect meaning_of(document, id) == meaning }
}

test "a lifted element means the same, and needs each of its declarations" (seed: u64) {
  var rng = random.new(seed)
  made = sample(edit rng)
  document = parse(made.xml, roomy)
  for id, meaning in made.meanings {
    xml = document.lift(id)
    expect meaning_of_text(xml) == meaning
    expect_needed(xml, 0)
  }
}

test "an inserted element means the same, and so does its envelope" (seed: u64) {
  var rng = random.new(seed)
  made = sample(edit rng)
  outer = sample(edit rng)
  source = parse(made.xml, roomy)
  envelope = parse(outer.xml, roomy)
  for id, meaning in made.meanings {
    target = rng.below(outer.last_id) + 1
    is_before = not outer.meanings.has(target) or (target > 1 and rng.below(2) == 0)
    place: Place = if is_before { :before(target) } else { :last_in(target) }
    expect meaning_of_text(envelope.insert(place, source, id))
      == meaning_of(envelope, 1, place, meaning)
  }
}

// Lists the names of the elements and attributes from node `first` on, each with its node.
fn names_from(document: Document, first: Int) -> List<(Int, Name)> {
  var names = List<(Int, Name)>(), id = first
  while document.node(id) is some(node) {
    if node.kind == :element { names.push((id, node.name)) }
    for index in 0..node.attribute_count {
      attribute = document.attribute(id, index) else panic("there's no attribute {index}")
      names.push((id, attribute.name))
    }

    id += 1
  }

  names
}

test "a lifted element keeps its own prefixes" (seed: u64) {
  var rng = random.new(seed)
  made = sample(edit rng)
  document = parse(made.xml, roomy)
  for id, _ in made.meanings {
    names = names_from(document, id)
    for index, (_, name) in names_from(parse(document.lift(id), roomy), 1) {
      expect name == names[index].1
    }
  }
}

// Whether a prefix stands for what it does in the root all the way down to an element.
fn is_never_hidden(document: Document, id: Int, prefix: Str) -> Bool {
  parent = document.node(id)?.parent else panic("there's no element {id}")
  id == 1
    or (document.resolve_prefix(id, prefix) == document.resolve_prefix(1, prefix)
      and is_never_hidden(document, parent, prefix))
}

test "an insert adopts what it can, renames just what clashes, and adds only needed declarations" (
  seed: u64,
) {
  var rng = random.new(seed), start_tag = "<e"
  made = sample(edit rng)
  for prefix in prefixes[1..] {
    if rng.below(3) > 0 {
      start_tag.add(" xmlns:{prefix}=\"{pick(edit rng, namespaces)}\"")
    }
  }

  source = parse(made.xml, roomy)
  envelope = parse("{start_tag}/>", roomy)
  xml = without_declaration(envelope.insert(:last_in(1), source, 1))
  moved = parse(xml, roomy)
  names = names_from(moved, 2)
  for index, (_, name) in names_from(source, 1) {
    (id, written) = names[index]
    there = envelope.resolve_prefix(1, name.prefix)
    offered =
      prefixes[1..].first_where(prefix => envelope.resolve_prefix(1, prefix) == name.namespace_name)
    if name.prefix.is_empty() or there == name.namespace_name {
      expect written.prefix == name.prefix
    } else if offered is some(prefix) and is_never_hidden(moved, id, prefix) {
      expect written.prefix == prefix
    } else if there is none {
      expect written.prefix == name.prefix
    } else if not made.mentioned.has((name.prefix, name.namespace_name)) {
      expect envelope.resolve_prefix(1, written.prefix) is none
    }
  }

  expect_needed(xml, start_tag.size)
}
