// Moves every element of random documents, whose few prefixes and namespaces often collide.

import random { Rng }
import ./helpers { roomy, without_declaration }
import ../../writing/edits { Addition, Edit, Element, Replacement, RewriteError }
import ../../writing/places { Place }
import ../../xmlfrag { Document, Name, parse }

const prefixes: List<Text> = ["", "p", "q", "p1"]
const made_up: List<Text> = ["p2", "p3", "q1", "q2", "p11"]  // Only a renaming declares these.
const schema = "http://www.w3.org/2001/XMLSchema-instance"
const namespaces: List<Text> = ["A", "B", schema]

// A document, and what each of its elements means, by its id. The meanings are worked out here,
// with none of the library's code.
data Sample {
  xml: Text = "",
  meanings: Map<Int, Text> = Map(),
  mentioned: Set<(Text, Text)> = Set(),  // The prefix and the namespace of each mention.
  last_id: Int = 0,
}

fn sample(edit rng: Rng) -> Sample {
  var made = Sample {}
  _ = made.add_element(edit rng, Map.of_pairs([("", "")]), 3)
  made
}

fn pick(edit rng: Rng, choices: [Text]) -> Text { choices[rng.below(choices.size)] }

fn joined(prefix: Str, local: Str) -> Text {
  if prefix.is_empty() { local } else { "{prefix}:{local}" }
}

// Adds a random element, and returns its meaning.
fn Sample.add_element(edit self, edit rng: Rng, outer: Map<Text, Text>, depth: Int) -> Text {
  var scope = copy outer, declarations = ""
  for prefix in prefixes {
    if rng.below(3) > 0 { continue }
    scope[prefix] = if prefix.is_empty() and rng.below(3) == 0 {
      ""
    } else {
      pick(edit rng, namespaces)
    }

    declarations.add(
      " {if prefix.is_empty() { "xmlns" } else { "xmlns:{prefix}" }}='{scope[prefix]}'"
    )
  }

  @last_id += 1
  id = @last_id
  own = pick(edit rng, scope.keys())
  @xml.add("<{joined(own, "e")}")
  var meaning = "<{scope[own]} e"
  for index in 0..rng.below(3) {
    prefix = pick(edit rng, scope.keys())
    (value, mentions) = @draw_value(edit rng, scope)
    @xml.add(" {joined(prefix, "a{index}")}='{value}'")
    meaning.add(
      " [{if prefix.is_empty() { "" } else { scope[prefix] }} a{index}={value}]{mentions}"
    )
  }

  // A schema's type is a name even without a prefix, and is then in the default namespace.
  typed = pick(edit rng, scope.keys())
  if not typed.is_empty() and rng.below(2) == 0 {
    @xml.add(" {typed}:type='T'")
    meaning.add(" [{scope[typed]} type=T]")
    if scope[typed] == schema { meaning.add("in {scope[""]}") }
  }

  @xml.add("{declarations}>")
  meaning.add(">{@add_leaves(edit rng, scope)}")
  for _ in 0..rng.below(depth + 1) {
    meaning.add(@add_element(edit rng, scope, depth - 1))
    meaning.add(@add_leaves(edit rng, scope))
  }

  @xml.add("</{joined(own, "e")}>")
  @meanings[id] = "{meaning}</>"
  "{meaning}</>"
}

// Returns a few words that mention a prefix or nearly do, and what their mentions mean.
fn Sample.draw_value(edit self, edit rng: Rng, scope: Map<Text, Text>) -> (Text, Text) {
  var words = List<Text>(), meaning = ""
  for _ in 0..=rng.below(3) {
    prefix = pick(edit rng, scope.keys())
    match rng.below(4) {
      0 => words.push("{pick(edit rng, ["x", "1", "-", "x.", "é", "·"])}{prefix}:v")
      1 | 2 => words.push("{prefix}{pick(edit rng, ["v", ":", ":1", ":·", "::v", " :v", "://"])}")
      else => {
        words.push("{prefix}:{pick(edit rng, ["v", "*", "_", "é", "😀"])}")
        if not prefix.is_empty() {
          meaning.add("{prefix} in {scope[prefix]};")
          @mentioned.add((prefix, scope[prefix]))
        }
      }
    }
  }

  if rng.below(3) == 0 { words.push("{pick(edit rng, made_up)}:v") }
  (words.join(pick(edit rng, [" ", "/", "[@", "×", "→", "::"])), meaning)
}

// May add a text, and then a comment or an instruction. Returns their meaning.
fn Sample.add_leaves(edit self, edit rng: Rng, scope: Map<Text, Text>) -> Text {
  var meaning = ""
  if rng.below(3) == 0 {
    (value, mentions) = @draw_value(edit rng, scope)
    space = pick(edit rng, ["", "\n "])
    @last_id += 1
    @xml.add("{space}{value.replace(":", pick(edit rng, [":", "&#58;", "<![CDATA[:]]>"]))}{space}")
    meaning.add("(text {space}{value}{space}){mentions}")
  }

  if rng.below(6) == 0 {
    is_comment = rng.below(2) == 0
    @last_id += 1
    @xml.add(if is_comment { "<!--p:v-->" } else { "<?t p:v?>" })
    meaning.add(if is_comment { "(comment p:v)" } else { "(instruction p:v)" })
  }

  meaning
}

// Says what each of a value's mentions stands for. It knows only the characters that samples use.
fn value_meaning(document: Document, element: Int, value: Str) -> Text {
  chars = value.char_list()
  var meaning = "", run = ""
  for at, c in chars {
    if c == ':'
        and chars.get(at + 1) is some('*' | 'a'..='z' | '_' | 'é' | '😀')
        and not run.is_empty()
        and document.resolve_prefix(element, run) is some(namespace) {
      meaning.add("{run} in {namespace};")
    }

    if c is 'a'..='z' | '_' | 'é' | '😀' | '1'..='3' | '-' | '.' | '·' {
      run.push_char(c)
    } else {
      run.clear()
    }
  }

  meaning
}

// Returns what a node means by the library's reading, with `addition` at its place.
fn meaning_of(document: Document, id: Int, place: Place? = none, addition: Str = "") -> Text {
  node = document.node(id) else panic("there's no node {id}")
  var meaning = "{if place == :before(id) { addition } else { "" }}"
  if node.kind != :element {
    meaning.add("({node.kind.name} {node.text})")
    if node.kind == :text and node.parent is some(parent) {
      meaning.add(value_meaning(document, parent, node.text))
    }

    return meaning
  }

  meaning.add("<{node.name.namespace_name} {node.name.local}")
  for index in 0..node.attribute_count {
    each = document.attribute(id, index) else panic("there's no attribute {index}")
    meaning.add(" [{each.name.namespace_name} {each.name.local}={each.value}]")
    meaning.add(value_meaning(document, id, each.value))
    if each.name.namespace_name == schema and each.name.local == "type" {
      meaning.add("in {document.resolve_prefix(id, "") else "nothing"}")
    }
  }

  meaning.add(">")
  var next = node.first_child
  while next is some(child) {
    meaning.add(meaning_of(document, child, place, addition))
    next = document.node(child)?.next_sibling
  }

  "{meaning}{if place == :last_in(id) { addition } else { "" }}</>"
}

fn meaning_of_text(xml: Str) -> Text? {
  meaning_of(parse(xml, roomy) catch _ { return none }, 1)
}

// Expects that taking out any declaration from the offset `first` on changes what `xml` means.
fn expect_needed(xml: Str, first: Int) {
  meaning = meaning_of_text(xml)
  for start in xml.bytes.find_all_bytes(" xmlns") {
    if start < first { continue }
    [_, _, after] = xml[start..].split_n('"', 3) else panic("a declaration has two quotes")
    expect meaning_of_text("{xml[..start]}{after}") != meaning
  }
}

test "every name is read in the namespace that the model gives it" (seed: u64) {
  var rng = random.new(seed)
  made = sample(edit rng)
  document = parse(made.xml, roomy)
  for id, meaning in made.meanings { expect meaning_of(document, id) == meaning }
}

test "a lifted element means the same, and needs each of its declarations" (seed: u64) {
  var rng = random.new(seed)
  made = sample(edit rng)
  document = parse(made.xml, roomy)
  for id, meaning in made.meanings {
    xml = document.lift(id)
    expect meaning_of_text(xml) == meaning
    expect_needed(xml, 0)
  }
}

test "an inserted element means the same, and so does its envelope" (seed: u64) {
  var rng = random.new(seed)
  made = sample(edit rng)
  outer = sample(edit rng)
  source = parse(made.xml, roomy)
  envelope = parse(outer.xml, roomy)
  for id, meaning in made.meanings {
    target = rng.below(outer.last_id) + 1
    is_before = not outer.meanings.has(target) or (target > 1 and rng.below(2) == 0)
    place: Place = if is_before { :before(target) } else { :last_in(target) }
    expect meaning_of_text(envelope.insert(place, source, id))
      == meaning_of(envelope, 1, place, meaning)
  }
}

// Lists the names of the elements and attributes from node `first` on, each with its node.
fn names_from(document: Document, first: Int) -> List<(Int, Name)> {
  var names = List<(Int, Name)>(), id = first
  while document.node(id) is some(node) {
    if node.kind == :element { names.push((id, node.name)) }
    for index in 0..node.attribute_count {
      attribute = document.attribute(id, index) else panic("there's no attribute {index}")
      names.push((id, attribute.name))
    }

    id += 1
  }

  names
}

test "a lifted element keeps its own prefixes" (seed: u64) {
  var rng = random.new(seed)
  made = sample(edit rng)
  document = parse(made.xml, roomy)
  for id, _ in made.meanings {
    names = names_from(document, id)
    for index, (_, name) in names_from(parse(document.lift(id), roomy), 1) {
      expect name == names[index].1
    }
  }
}

// Whether a prefix stands for what it does in the root all the way down to an element.
fn is_never_hidden(document: Document, id: Int, prefix: Str) -> Bool {
  parent = document.node(id)?.parent else panic("there's no element {id}")
  id == 1
    or (document.resolve_prefix(id, prefix) == document.resolve_prefix(1, prefix)
      and is_never_hidden(document, parent, prefix))
}

test "an insert adopts what it can, renames just what clashes, and adds only needed declarations" (
  seed: u64,
) {
  var rng = random.new(seed), start_tag = "<e"
  made = sample(edit rng)
  for prefix in prefixes[1..] {
    if rng.below(3) > 0 {
      start_tag.add(" xmlns:{prefix}=\"{pick(edit rng, namespaces)}\"")
    }
  }

  source = parse(made.xml, roomy)
  envelope = parse("{start_tag}/>", roomy)
  xml = without_declaration(envelope.insert(:last_in(1), source, 1))
  moved = parse(xml, roomy)
  names = names_from(moved, 2)
  for index, (_, name) in names_from(source, 1) {
    (id, written) = names[index]
    there = envelope.resolve_prefix(1, name.prefix)
    offered =
      prefixes[1..].first_where(prefix => envelope.resolve_prefix(1, prefix) == name.namespace_name)
    if name.prefix.is_empty() or there == name.namespace_name {
      expect written.prefix == name.prefix
    } else if offered is some(prefix) and is_never_hidden(moved, id, prefix) {
      expect written.prefix == prefix
    } else if there is none {
      expect written.prefix == name.prefix
    } else if not made.mentioned.has((name.prefix, name.namespace_name)) {
      expect envelope.resolve_prefix(1, written.prefix) is none
    }
  }

  expect_needed(xml, start_tag.size)
}

// Says what a rewrite does in the ticket's words, slowly. The envelope is the first source.
data Model { sources: List<Document>, sizes: List<Int>, edits: List<Edit> = [] }

fn draw_model(edit rng: Rng) -> Model {
  samples = List.filled_by(3, _ => sample(edit rng))
  Model {
    sources: samples.map(made => parse(made.xml, roomy)),
    sizes: samples.map(made => made.last_id + 1),
  }
}

// Returns any edit, whose ids may be a little out of range.
fn Model.draw_edit(self, edit rng: Rng) -> Edit {
  node = rng.below(@sizes[0] + 2) - 1
  source = rng.below(@sizes.size)
  element = Element { source, id: rng.below(@sizes[source] + 1) }
  match rng.below(6) {
    0 => :remove(node)
    1 => :replace(Replacement { node, element })
    2 | 3 => :add(Addition { place: :before(node), element })
    else => :add(Addition { place: :last_in(node), element })
  }
}

fn Model.is_element(self, element: Element) -> Bool {
  @sources[element.source].node(element.id)?.kind == :element
}

// Returns the elements that an edit is inside, from the innermost out.
fn Model.ancestors(self, each: Edit) -> List<Int> {
  var next: Int? = match each {
    :add(Addition { place: :last_in(id), .. }) => id
    :add(Addition { place: :before(id), .. })
      | :remove(id)
      | :replace(Replacement { node: id, .. }) => @sources[0].node(id)?.parent
  }

  var found = List<Int>()
  while next is some(id) and @is_element(Element { source: 0, id }) {
    found.push(id)
    next = @sources[0].node(id)?.parent
  }

  found
}

fn takes_out(edits: [Edit], id: Int) -> Bool {
  edits.any(each => each is :remove(node) | :replace(Replacement { node, .. }) and node == id)
}

fn Model.refusal(self) -> RewriteError? {
  for position, each in @edits {
    if each is :add(Addition { element, .. }) | :replace(Replacement { element, .. })
        and not @is_element(element) {
      return :not_an_element(position)
    }

    if @ancestors(each).is_empty() { return :bad_place(position) }
  }

  for position, each in @edits {
    is_repeat = each is :remove(node) | :replace(Replacement { node, .. })
      and takes_out(@edits[..position], node)
    if is_repeat or @ancestors(each).any(id => takes_out(@edits, id)) { return :conflict(position) }
  }

  none
}

// Returns the envelope's text on each side of a place.
fn Model.sides(self, place: Place) -> (Text, Text) {
  marker = `<z:z xmlns:z="Z"/>`
  text = @sources[0].insert(place, parse(marker, roomy), 1)
  (before, after) = text.cut_text(marker)
  (before, after else panic("the marker was inserted"))
}

// Returns what a lone insert writes for an element.
fn Model.inserted(self, place: Place, element: Element) -> Text {
  (before, after) = @sides(place)
  text = @sources[0].insert(place, @sources[element.source], element.id)
  text[before.size..text.size - after.size]
}

fn Model.added(self, place: Place) -> Text {
  var text = ""
  for each in @edits {
    if each is :add(addition) and addition.place == place {
      text.add(@inserted(place, addition.element))
    }
  }

  text
}

// Returns the text for a node of the envelope, and for what's added before it.
fn Model.written(self, id: Int) -> Text {
  added = @added(:before(id))
  for each in @edits {
    if each == :remove(id) { return added }
    if each is :replace(replacement) and replacement.node == id {
      return added + @inserted(:before(id), replacement.element)
    }
  }

  node = @sources[0].node(id) else panic("there's no node {id}")
  if node.kind == :text { return added + node.text }
  if node.kind == :comment { return "{added}<!--{node.text}-->" }
  if node.kind == :instruction { return "{added}<?{node.name.local} {node.text}?>" }

  var inside = "", next = node.first_child
  while next is some(child) {
    inside.add(@written(child))
    next = @sources[0].node(child)?.next_sibling
  }

  inside.add(@added(:last_in(id)))
  (before, _) = @sides(if node.first_child is some(child) { :before(child) } else { :last_in(id) })
  tag = before[(before.bytes.find_last('<') else panic("a start tag comes first"))..before.size - 1]
  end_tag = "</{joined(node.name.prefix, node.name.local)}>"
  if inside.is_empty() { "{added}{tag}/>" } else { "{added}{tag}>{inside}{end_tag}" }
}

fn Model.rewrite(self, limit: Int) -> Text { @sources[0].rewrite(@sources, @edits, limit) }

test "a rewrite writes what lone inserts would, and fits just its own size" (seed: u64) {
  var rng = random.new(seed)
  var model = draw_model(edit rng)
  for _ in 0..rng.below(60) {
    model.edits.insert(rng.below(model.edits.size + 1), model.draw_edit(edit rng))
    while model.refusal() is some(:not_an_element(at) | :bad_place(at) | :conflict(at)) {
      model.edits.remove(at)
    }
  }

  text = model.rewrite(roomy)
  expect without_declaration(text) == model.written(1)
  expect meaning_of_text(text) is not none
  expect model.rewrite(text.size) == text
  expect model.rewrite(each(text.size - 1, rng.below(text.size))) fails :too_large
}

test "a rewrite is refused for the first reason that applies" (seed: u64) {
  var rng = random.new(seed)
  var model = draw_model(edit rng)
  for _ in 0..30 {
    model.edits.insert(rng.below(model.edits.size + 1), model.draw_edit(edit rng))
    expected = model.refusal() else :too_large
    expect model.rewrite(0) fails RewriteError(reason) and reason == expected

    // Some bad edits are kept for a while, to compete with later ones.
    if expected is :not_an_element(at) | :bad_place(at) and rng.below(4) > 0 {
      model.edits.remove(at)
    }
  }
}
