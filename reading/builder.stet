// Builds a tree from tags and text, checking that the tags match and resolving each prefix.

import ./faults { Fault }
import ../tree/names {
  is_simple_name, schema_instance_namespace, split_name, xml_namespace, xmlns_namespace,
}
import ../tree/pool { Budget, Span }
import ../tree/rules {
  attribute_is_indexed, attribute_is_resolved, declaration_at, declares, has_root, is_complete,
  is_declaration, is_in_force, is_indexed, is_nested, is_none_or_in_force, is_resolved, is_scoped,
  namespace_at, text_in,
}
import ../tree/scope { Scope }
import ../tree/tree { Attribute, Declaration, Kind, Node, Tree, document_node, still_open }

// An element whose end tag hasn't come yet. `at` is the offset of its start tag.
type Open { id: Size, at: Size, scope_mark: Size }

pub type Builder {
  tree: Tree,
  scope: Scope,  // Gives each prefix's declaration.
  open: List<Open> = [],
  text_start: Size? = none,            // Where the text since the last markup begins in the pool.
  attribute_offsets: List<Size> = [],  // For the start tag that's being read.
  is_in_tag: ProofOnly<Bool> = proof_only(false),
}
  claim is_indexed(@tree) and is_nested(@tree.nodes)
  claim are_open(@tree.nodes, @open)
  claim every k, element in @open {
    element.scope_mark <= @scope.mark()
      and every outer in 0..k { @open[outer].scope_mark <= element.scope_mark }
  }
  claim is_scoped(@tree)
  claim every id in 0..@tree.nodes.size {
    is_resolved(@tree, id) or (@is_in_tag and id == @tree.nodes.size - 1)
  }
  // The scope is that of the innermost element, and each mark gives back that of a parent.
  claim every prefix: Text {
    @scope.get_at(@scope.mark(), prefix) == declaration_at(@tree, innermost_id(@open), prefix)
  }
  claim every element in @open {
    every prefix: Text {
      @scope.get_at(element.scope_mark, prefix)
        == declaration_at(@tree, @tree.nodes[element.id].parent, prefix)
    }
  }
  claim if @text_start is some(start) { @tree.pool.is_boundary(start) }
  claim text_in(@tree) <= (@text_start else @tree.pool.size())
  claim if @is_in_tag {
    @text_start is none
      and @open.size > 0
      and innermost_id(@open) == @tree.nodes.size - 1
      and @attribute_offsets.size
        == @tree.attributes.size - @tree.nodes[@tree.nodes.size - 1].first_attribute
  }
  claim every method { @tree.pool.budget == old @tree.pool.budget }
  claim every method {
    if has_root(old @tree.nodes) { has_root(@tree.nodes) }
  }

fn innermost_id(open: [Open]) -> Size { open.last()?.id else document_node }

// The open elements lead down from the document, and every node after the innermost has ended.
spec fn are_open(nodes: [Node], open: [Open]) -> Bool {
  nodes.size > 0
    and nodes[document_node].end == still_open
    and every k, element in open {
      0 < element.id < nodes.size
        and nodes[element.id].kind == :element
        and nodes[element.id].end == still_open
        and nodes[element.id].parent == if k == 0 { document_node } else { open[k - 1].id }
    }
    and every id in innermost_id(open) + 1..nodes.size { nodes[id].end <= nodes.size }
}

// Whether a start tag has been begun and not ended.
pub spec fn Builder.in_tag(self) -> Bool { @is_in_tag }

// The name of the innermost open element, as it's written.
pub spec fn Builder.open_name(self) -> [u8] {
  node = @tree.nodes.get(innermost_id(@open)) else return []
  @tree.pool.bytes_in(node.content)
}

pub spec fn Builder.has_root(self) -> Bool { has_root(@tree.nodes) }

pub fn Builder.new(budget: Budget) -> Builder {
  claim result.budget() == budget and result.depth() == 0 and not result.in_tag()

  tree = Tree.new(budget)
  var scope = Scope.new()
  for index, declaration in tree.declarations { scope.bind(declaration.prefix, index) }
  Builder { tree, scope }
}

pub fn Builder.finish(take self) -> Tree {
  proved require not @in_tag() and @depth() == 0 and @has_root()
  claim is_complete(result) and result.pool.budget == @budget()

  @tree.nodes[document_node].end = @tree.nodes.size
  take @tree
}

pub fn Builder.budget(self) -> Budget { @tree.pool.budget }

// Returns how many elements are open.
pub fn Builder.depth(self) -> Size { @open.size }

// Adds character data. Pieces that have no markup between them become one node.
pub fn Builder.add_text(edit self, piece: Str) {
  proved require not @in_tag()
  claim never panics
  claim not @in_tag() and @depth() == (old self).depth()

  if piece.is_empty() { return }

  span = @tree.pool.add(piece)
  if @text_start is none { @text_start = span.start }
}

pub fn Builder.add_comment(edit self, text: Str) {
  proved require not @in_tag()
  claim never panics
  claim not @in_tag() and @depth() == (old self).depth()

  @add_markup(:comment, text)
}

pub fn Builder.add_instruction(edit self, target: Str, data: Str) {
  proved require not @in_tag()
  claim never panics
  claim not @in_tag() and @depth() == (old self).depth()

  @add_markup(:instruction, if data.is_empty() { target } else { "{target} {data}" })
}

// Begins an element. Its attributes have to follow, and then `end_start_tag`.
pub fn Builder.begin_start_tag(edit self, name: Str, at: Size) {
  proved require not @in_tag()
  claim never panics
  claim if succeeds { @in_tag() and @has_root() }
  claim if succeeds {
    @open.size == (old @open).size + 1 and @open.last()?.at == at
  }

  @end_text()
  span = @tree.pool.add(name)
  prove every id in 0..@tree.nodes.size { is_resolved(@tree, id) }
  @tree.add_node(:element, innermost_id(@open), span)
  @open.push(Open { id: @tree.nodes.size - 1, at, scope_mark: @scope.mark() })
  @attribute_offsets.clear()
  @is_in_tag = proof_only(true)
}

pub fn Builder.add_attribute(edit self, name: Str, value: Str, at: Size) {
  proved require @in_tag()
  claim never panics
  claim @in_tag() and @depth() == (old self).depth()

  // A declaration binds its own prefix to its own value.
  claim if succeeds and name == "xmlns" { namespace_at(@tree, innermost_id(@open), "") == value }
  claim if succeeds and name.strip_prefix("xmlns:") is some(prefix) {
    namespace_at(@tree, innermost_id(@open), prefix) == value
  }

  // A declaration goes through the pool too, so that the budget counts it.
  attribute = Attribute { name: @tree.pool.add(name), value: @tree.pool.add(value) }
  if name == "xmlns" { return @declare("", value, at) }
  if name.strip_prefix("xmlns:") is some(prefix) { return @declare(prefix, value, at) }

  @tree.attributes.push(attribute)
  @attribute_offsets.push(at)
}

// Resolves the tag's prefixes. That has to wait until now, since a declaration may come after an
// attribute that uses it.
pub fn Builder.end_start_tag(edit self) {
  proved require @in_tag()
  claim never panics
  claim if succeeds { not @in_tag() and @depth() == (old self).depth() }

  element = @innermost()
  (prefix, _) = split_name(@tree.content(element.id))
  @tree.nodes[element.id].declaration = @resolve(prefix, element.at)

  first = @tree.attributes_from(element.id)
  for index in first..@tree.attributes.size {
    invariant @is_in_tag
      and @open == old @open
      and @tree.attributes.size == (old @tree).attributes.size
    invariant every done in first..index {
      attribute_is_resolved(@tree, element.id, @tree.attributes[done])
    }

    @tree.attributes[index] = @resolved(@tree.attributes[index], @attribute_offsets[index - first])
  }

  attributes = @tree.attributes[first..]
  if find_repeat(@tree, attributes) is some(index) {
    fail duplicate(@tree.pool.get(attributes[index].name), @attribute_offsets[index])
  }

  @is_in_tag = proof_only(false)
}

// Ends the innermost open element, given the name in an end tag and that tag's offset.
pub fn Builder.end_element(edit self, name: Str, at: Size) {
  proved require not @in_tag() and @depth() > 0
  claim never panics
  claim not @in_tag()
  spec start_tag = (old self).innermost()
  claim if name == (old @tree).content(start_tag.id) {
    succeeds
  } else {
    fails Fault { problem: :mismatched_tag, at: end_at, opened_at, .. }
      and end_at == at
      and opened_at == start_tag.at
  }

  element = @innermost()
  if name != @tree.content(element.id) {
    message = "the end tag </{name}> doesn't match the start tag <{@tree.content(element.id)}>"
    fail Fault { problem: :mismatched_tag, message, at, opened_at: element.at }
  }

  @end_text()
  @tree.nodes[element.id].end = @tree.nodes.size
  @scope.restore(element.scope_mark)
  @open.pop()
}

// Returns the fault for input that ends at `at`, inside the innermost open element.
pub fn Builder.unclosed(self, at: Size) -> Fault {
  proved require @depth() > 0
  claim never panics

  element = @innermost()
  message = "the element <{@tree.content(element.id)}> is never closed"
  Fault { problem: :unclosed_element, message, at, opened_at: element.at }
}

fn Builder.innermost(self) -> Open { @open.last() else panic("no element is open") }

fn Builder.add_markup(edit self, kind: Kind, content: Str) {
  proved require not @in_tag() and kind is :comment | :instruction
  claim never panics
  claim not @in_tag() and @open == old @open

  @end_text()
  span = @tree.pool.add(content)
  @tree.add_node(kind, innermost_id(@open), span)
}

fn Builder.end_text(edit self) {
  proved require not @in_tag()
  claim never panics
  claim not @in_tag() and @open == old @open and @text_start is none

  start = @text_start.take() else return
  @tree.add_node(:text, innermost_id(@open), Span { start, end: @tree.pool.size() })
}

fn Builder.declare(edit self, prefix: Str, namespace: Str, at: Size) {
  claim if succeeds {
    namespace_at(@tree, innermost_id(@open), prefix) == namespace
  }

  proved require text_in(@tree) + prefix.size + namespace.size <= @tree.pool.size()
  proved require @in_tag()

  if declaration_problem(prefix, namespace) is some(message) {
    fail Fault { problem: :bad_namespace, message, at }
  }

  if @scope.get(prefix) is some(earlier) and earlier >= @tree.declarations_from(@innermost().id) {
    fail duplicate(if prefix.is_empty() { "xmlns" } else { "xmlns:{prefix}" }, at)
  }

  @tree.namespaces.add(namespace)
  position = @tree.namespaces.position(namespace) else panic("it was just added")
  @scope.bind(prefix, @tree.declarations.size)
  @tree.scopes = proof_only(
    @tree.scopes[..@tree.scopes.size - 1]
      + [@tree.scopes[@tree.scopes.size - 1].with_entry(prefix, @tree.declarations.size)]
  )
  @tree.declarations.push(Declaration { prefix, namespace: position })
}

fn Builder.resolved(self, attribute: Attribute, at: Size) -> Attribute {
  proved require attribute_is_indexed(@tree, attribute)
  claim never panics
  claim if succeeds {
    attribute_is_indexed(@tree, result)
      and attribute_is_resolved(@tree, innermost_id(@open), result)
      and result.name == attribute.name
      and result.value == attribute.value
  }

  (prefix, local) = split_name(@tree.pool.get(attribute.name))
  declaration: Size? = if prefix.is_empty() { none } else { @resolve(prefix, at) }

  // A schema's type is a name even without a prefix, and is then in the default namespace.
  is_bare_type = local == "type"
    and @tree.namespace_name(@tree.namespace_of(declaration)) == schema_instance_namespace
    and is_simple_name(@tree.pool.get(attribute.value))
  type_declaration = if is_bare_type { @scope.get("") } else { none }
  Attribute { ..attribute, declaration, type_declaration }
}

fn Builder.resolve(self, prefix: Str, at: Size) -> Size {
  claim if succeeds {
    is_in_force(@tree, innermost_id(@open), result) and @tree.declarations[result].prefix == prefix
  }

  @scope.get(prefix)
    else fail Fault { problem: :bad_namespace, message: "the prefix {prefix} isn't declared", at }
}

fn declaration_problem(prefix: Str, namespace: Str) -> Text? {
  if prefix == "xmlns" or namespace == xmlns_namespace {
    "neither the prefix xmlns nor its namespace can be declared"
  } else if (prefix == "xml") != (namespace == xml_namespace) {
    "the prefix xml and its namespace can only be bound to each other"
  } else if namespace.is_empty() and not prefix.is_empty() {
    "the prefix {prefix} can't have an empty namespace"
  } else {
    none
  }
}

// Finds the first attribute that has the same namespace and local name as an earlier one.
fn find_repeat(tree: Tree, attributes: [Attribute]) -> Size? {
  if attributes.size < 2 { return none }

  var seen = Set<(Size, Str)>()
  for index, attribute in attributes {
    (_, local) = split_name(tree.pool.get(attribute.name))
    if not seen.put((tree.namespace_of(attribute.declaration), local)) { return index }
  }

  none
}

fn duplicate(name: Str, at: Size) -> Fault {
  Fault { problem: :duplicate_attribute, message: "the attribute {name} is given twice", at }
}
