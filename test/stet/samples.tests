// Makes random documents, whose few prefixes and namespaces often collide.

import random { Rng }

pub const prefixes: List<Text> = ["", "p", "q", "p1"]
const made_up: List<Text> = ["p2", "p3", "q1", "q2", "p11"]  // Only a renaming declares these.
pub const schema = "http://www.w3.org/2001/XMLSchema-instance"
pub const namespaces: List<Text> = ["A", "B", schema]

// A document, and what each of its elements means, by its id. The meanings are worked out here,
// with none of the library's code.
pub data Sample {
  xml: Text = "",
  meanings: Map<Int, Text> = Map(),
  mentioned: Set<(Text, Text)> = Set(),  // The prefix and the namespace of each mention.
  last_id: Int = 0,
}

pub fn sample(edit rng: Rng) -> Sample {
  var made = Sample {}
  _ = made.add_element(edit rng, Map.of_pairs([("", "")]), 3)
  made
}

pub fn pick(edit rng: Rng, choices: [Text]) -> Text { choices[rng.below(choices.size)] }

pub fn joined(prefix: Str, local: Str) -> Text {
  if prefix.is_empty() { local } else { "{prefix}:{local}" }
}

// Adds a random element, and returns its meaning.
fn Sample.add_element(edit self, edit rng: Rng, outer: Map<Text, Text>, depth: Int) -> Text {
  var scope = copy outer, declarations = ""
  for prefix in prefixes {
    if rng.below(3) > 0 { continue }
    scope[prefix] = if prefix.is_empty() and rng.below(3) == 0 {
      ""
    } else {
      pick(edit rng, namespaces)
    }

    declarations.add(
      " {if prefix.is_empty() { "xmlns" } else { "xmlns:{prefix}" }}='{scope[prefix]}'"
    )
  }

  @last_id += 1
  id = @last_id
  own = pick(edit rng, scope.keys())
  @xml.add("<{joined(own, "e")}")
  var meaning = "<{scope[own]} e"
  for index in 0..rng.below(3) {
    prefix = pick(edit rng, scope.keys())
    (value, mentions) = @draw_value(edit rng, scope)
    @xml.add(" {joined(prefix, "a{index}")}='{value}'")
    meaning.add(
      " [{if prefix.is_empty() { "" } else { scope[prefix] }} a{index}={value}]{mentions}"
    )
  }

  // A schema's type is a name even without a prefix, and is then in the default namespace.
  typed = pick(edit rng, scope.keys())
  if not typed.is_empty() and rng.below(2) == 0 {
    @xml.add(" {typed}:type='T'")
    meaning.add(" [{scope[typed]} type=T]")
    if scope[typed] == schema { meaning.add("in {scope[""]}") }
  }

  @xml.add("{declarations}>")
  meaning.add(">{@add_leaves(edit rng, scope)}")
  for _ in 0..rng.below(depth + 1) {
    meaning.add(@add_element(edit rng, scope, depth - 1))
    meaning.add(@add_leaves(edit rng, scope))
  }

  @xml.add("</{joined(own, "e")}>")
  @meanings[id] = "{meaning}</>"
  "{meaning}</>"
}

// Returns a few words that mention a prefix or nearly do, and what their mentions mean.
fn Sample.draw_value(edit self, edit rng: Rng, scope: Map<Text, Text>) -> (Text, Text) {
  var words = List<Text>(), meaning = ""
  for _ in 0..=rng.below(3) {
    prefix = pick(edit rng, scope.keys())
    match rng.below(4) {
      0 => words.push("{pick(edit rng, ["x", "1", "-", "x.", "é", "·"])}{prefix}:v")
      1 | 2 => words.push("{prefix}{pick(edit rng, ["v", ":", ":1", ":·", "::v", " :v", "://"])}")
      else => {
        words.push("{prefix}:{pick(edit rng, ["v", "*", "_", "é", "😀"])}")
        if not prefix.is_empty() {
          meaning.add("{prefix} in {scope[prefix]};")
          @mentioned.add((prefix, scope[prefix]))
        }
      }
    }
  }

  if rng.below(3) == 0 { words.push("{pick(edit rng, made_up)}:v") }
  (words.join(pick(edit rng, [" ", "/", "[@", "×", "→", "::"])), meaning)
}

// May add a text, and then a comment or an instruction. Returns their meaning.
fn Sample.add_leaves(edit self, edit rng: Rng, scope: Map<Text, Text>) -> Text {
  var meaning = ""
  if rng.below(3) == 0 {
    (value, mentions) = @draw_value(edit rng, scope)
    space = pick(edit rng, ["", "\n "])
    @last_id += 1
    @xml.add("{space}{value.replace(":", pick(edit rng, [":", "&#58;", "<![CDATA[:]]>"]))}{space}")
    meaning.add("(text {space}{value}{space}){mentions}")
  }

  if rng.below(6) == 0 {
    is_comment = rng.below(2) == 0
    @last_id += 1
    @xml.add(if is_comment { "<!--p:v-->" } else { "<?t p:v?>" })
    meaning.add(if is_comment { "(comment p:v)" } else { "(instruction p:v)" })
  }

  meaning
}
