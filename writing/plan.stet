// Decides which of a tree's namespace declarations go with an element, and under which prefixes.

import ../tree/tree { Bindings, Tree }

pub type Plan {
  pub readonly used: List<Size>,  // The declarations that something refers to, in document order.
  renamed: Map<Size, Text>,       // The new prefix of each declaration that needs one.
}

// Plans how to write an element at a place where the bindings in `around` are in force.
pub fn Plan.new(tree: Tree, element: Size, around: Bindings) -> Plan {
  // A new prefix can't capture a name, since neither the envelope nor the element uses it.
  claim every _, prefix in result.renamed { not around.has(prefix) }
  claim every _, prefix in result.renamed {
    every index in result.used { tree.declarations[index].prefix != prefix }
  }

  found = find_uses(tree, element)
  used = found.by_names.union(found.by_values).into_list().sorted()

  // We never change a value, so its prefix has to stay, even if that hides the envelope's.
  clashing = used.filter(index => not found.by_values.has(index) and clashes(tree, index, around))
  Plan { used, renamed: rename(tree, clashing, taken_prefixes(tree, used, around)) }
}

// Returns the prefix to write for a declaration, and for each name that refers to it.
pub fn Plan.prefix(self, tree: Tree, declaration: Size) -> Str {
  @renamed.get(declaration) else tree.declarations[declaration].prefix
}

// The declarations that an element and its descendants refer to.
data Uses { by_names: Set<Size> = Set(), by_values: Set<Size> = Set() }

fn find_uses(tree: Tree, element: Size) -> Uses {
  end = tree.nodes[element].end
  var found = Uses {}
  for node in tree.nodes[element..end] {
    index = node.declaration else continue
    if node.kind == :element { found.by_names.add(index) } else { found.by_values.add(index) }
  }

  for attribute in tree.attributes[tree.attributes_from(element)..tree.attributes_from(end)] {
    if attribute.declaration is some(index) { found.by_names.add(index) }
    if attribute.value_declaration is some(index) { found.by_values.add(index) }
  }

  found
}

// The default namespace has no prefix to rename, so it's simply declared again.
fn clashes(tree: Tree, index: Size, around: Bindings) -> Bool {
  declaration = tree.declarations[index]
  not declaration.prefix.is_empty()
    and around.get(declaration.prefix) is some(other)
    and other != tree.namespace_name(declaration.namespace)
}

fn taken_prefixes(tree: Tree, used: [Size], around: Bindings) -> Set<Text> {
  claim every prefix, _ in around { result.has(prefix) }
  claim every index in used {
    index < tree.declarations.size and result.has(tree.declarations[index].prefix)
  }

  var taken = Set<Text>()
  for prefix, _ in around { taken.add(prefix) }
  for index in used { taken.add(tree.declarations[index].prefix) }
  taken
}

// Gives each declaration a new prefix. Those that had the same prefix still do.
fn rename(tree: Tree, declarations: [Size], taken: Set<Text>) -> Map<Size, Text> {
  claim every _, prefix in result { not taken.has(prefix) }

  replacements =
    replace_prefixes(declarations.map(index => tree.declarations[index].prefix), copy taken)
  var renamed = Map<Size, Text>()
  for index in declarations {
    renamed[index] = replacements[tree.declarations[index].prefix]
  }

  renamed
}

// Chooses a replacement for each of some prefixes, which may be listed more than once.
fn replace_prefixes(prefixes: [Text], take taken: Set<Text>) -> Map<Text, Text> {
  claim every prefix in prefixes { result.has(prefix) }

  // A new prefix is never one that's in use, and no two prefixes get the same one.
  claim every _, replacement in result { not (old taken).has(replacement) }
  claim every a, for_a in result {
    every b, for_b in result { a == b or for_a != for_b }
  }

  var replacements = Map<Text, Text>()
  for prefix in prefixes {
    invariant every each in old taken { taken.has(each) }
    invariant every _, each in replacements { taken.has(each) and not (old taken).has(each) }

    if replacements.has(prefix) { continue }
    replacement = unused_prefix(prefix, taken)
    taken.add(replacement)
    replacements[prefix] = replacement
  }

  replacements
}

// Returns the first of p1, p2 and so on that isn't taken, for a prefix p.
fn unused_prefix(prefix: Str, taken: Set<Text>) -> Text {
  claim not taken.has(result)

  for number in 1..=taken.size + 1 {
    candidate = "{prefix}{number}"
    if not taken.has(candidate) { return candidate }
  }

  panic("there were more candidates than taken prefixes")
}
