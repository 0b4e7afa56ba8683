// Reads XML within a budget, and moves elements between documents without changing their
// namespaces.

part proofs/counted_text

import ./reading/builder
import ./reading/doctype
import ./reading/encoding
import ./reading/entities { Expansion }
import ./reading/faults { ReadError, over_budget, position }
import ./reading/reader
import ./tree/indexed { IndexedTree }
import ./tree/names { local_part_of, split_name, xml_namespace }
import ./tree/pool { Budget }
import ./tree/rules { is_complete, namespace_at }
import ./tree/tree { Kind, Tree, document_node }
import ./writing/around { Around }
import ./writing/edits { Edit, Rewrite, RewriteError }
import ./writing/envelope { write_envelope }
import ./writing/fragment { write_fragment }
import ./writing/matches { Matches }
import ./writing/model { namespace_in }
import ./writing/output { Output }
import ./writing/places { Place, find_place, node_after, parent_at }
import ./writing/rewrite { write_rewritten }
import ./writing/rewrite_model { is_allowed, is_reason, is_rewritten }
import ./writing/schedule { Schedule }

// A checked document. It never changes, and doesn't refer to the bytes that it was read from. Its
// nodes have ids that count up in document order, from 0 for the document itself.
pub type Document { indexed: IndexedTree, root_id: Size }

// The name of an element or an attribute. A namespace or a prefix that it doesn't have is empty.
pub data Name { namespace_name: Str, prefix: Str, local: Str }

pub data Attribute { name: Name, value: Str }

pub data Node {
  kind: Kind,
  name: Name,            // An element's name, or in `local` an instruction's target.
  text: Str,             // The text of a text node or a comment, or an instruction's data.
  attribute_count: Int,  // Namespace declarations aren't counted as attributes.
  parent: Int?,
  first_child: Int?,
  next_sibling: Int?,
}

pub type MoveError =
  | not_an_element  // The id of what's to be moved isn't an element's.
  | bad_place       // The place isn't inside one of the envelope's elements.

// Reads a whole document. It's refused if its text would come to more than `budget` bytes, or if
// expanding its entities would mean reading more than that many bytes of replacement text.
export fn parse(bytes: [u8], budget: Int) -> Document fails ReadError uses nothing {
  claim never panics
  claim terminates
  claim if succeeds { result.text_size() <= budget }

  // All replacement text goes into one count, whose limit is the caller's budget.
  claim before Expansion.new(limit) { limit == budget }
  claim Expansion.new.calls.size <= 1

  // Nothing skips a DOCTYPE or a declaration that's refused, even inside a parameter entity.
  claim if succeeds { doctype.read_doctype never failed }
  claim if succeeds { doctype.Doctype.read_declaration never failed }
  claim if doctype.refuse_external failed _ { fails ReadError { problem: :external_entity, .. } }

  // The caller gets the positions of both tags whenever an end tag doesn't match.
  claim every builder.Builder.end_element failed fault {
    text = encoding.decode(bytes)
    fails ReadError { problem: :mismatched_tag, at, opened_at: some(opened_at), .. }
      and at == position(text, fault.at)
      and fault.opened_at is some(start)
      and opened_at == position(text, start)
  }

  limit = Budget.of(budget) else fail over_budget(0, budget).locate("")
  text = encoding.decode(bytes)
  indexed(reader.read_tree(text, limit) catch fault { fail fault.locate(text) })
}

// Works out once what a caller may ask for at every node.
fn indexed(take tree: Tree) -> Document {
  proved require is_complete(tree)
  claim never panics
  claim result.text_size() == (old tree).pool.size()

  root_id = tree.nodes.find_where(node => node.kind == :element) else panic("a document has a root")
  Document { indexed: IndexedTree.new(tree), root_id }
}

// Returns how many bytes of text the document holds. That's all of its names, values, namespace
// declarations, character data, comments and instructions, in UTF-8 and with entities expanded.
export fn Document.text_size(self) -> Int { @indexed.tree.pool.size() }

// Returns the id of the root element.
export fn Document.root(self) -> Int {
  claim never panics
  claim terminates
  claim never allocates

  @root_id
}

// Returns the node that has this id, if there is one.
export fn Document.node(self, id: Int) -> Node? {
  claim never panics
  claim terminates
  claim never allocates

  claim if result is some(found) and found.kind == :element {
    found.name.namespace_name == namespace_at(@indexed.tree, id, found.name.prefix)
  }

  node = try @indexed.tree.nodes.get(id)
  content = @indexed.tree.content(id)
  (name, text) = match node.kind {
    :element => (@name(content, node.declaration), "")
    :instruction => {
      (target, data) = content.cut(' ')
      (@name(target, none), data else "")
    }
    :document | :text | :comment => (@name("", none), content)
  }

  Node {
    kind: node.kind,
    name,
    text,
    attribute_count: @indexed.tree.attributes_of(id).size,
    parent: if id == document_node { none } else { node.parent },
    first_child: @indexed.tree.first_child(id),
    next_sibling: @indexed.tree.next_sibling(id),
  }
}

// Returns an element's attribute by its position, which starts at 0.
export fn Document.attribute(self, element: Int, index: Int) -> Attribute? {
  claim never panics
  claim terminates
  claim never allocates

  claim if result is some(found) {
    name = found.name
    name.namespace_name
      == if name.prefix.is_empty() { "" } else { namespace_at(@indexed.tree, element, name.prefix) }
  }

  if not @is_element(element) { return none }

  attribute = try @indexed.tree.attributes_of(element).get(index)
  Attribute {
    name: @name(@indexed.tree.pool.get(attribute.name), attribute.declaration),
    value: @indexed.tree.pool.get(attribute.value),
  }
}

// Returns the id of the first child element that has this name, whatever its prefix is.
export fn Document.find_child(self, parent: Int, namespace_name: Str, local: Str) -> Int? {
  claim never panics
  claim terminates
  claim never allocates

  claim if result is some(id) { @is_child(id, parent, namespace_name, local) }
  claim every id in 0..(result else @indexed.tree.nodes.size) {
    not @is_child(id, parent, namespace_name, local)
  }

  // A sender chooses how long a namespace's name is, so it isn't compared again for each child.
  namespace = try @indexed.tree.namespaces.position(namespace_name)
  var next = (try @node(parent)).first_child
  while next is some(id) {
    invariant if next is some(child) { child < @indexed.tree.nodes.size }
    invariant if next is some(child) { child > 0 and @indexed.tree.nodes[child].parent == parent }
    invariant every earlier in 0..(next else @indexed.tree.nodes.size) {
      not @is_child(earlier, parent, namespace_name, local)
    }

    decreases @indexed.tree.nodes.size - (next else @indexed.tree.nodes.size)

    if @is_element(id)
        and @indexed.tree.namespace_of(@indexed.tree.nodes[id].declaration) == namespace
        and split_name(@indexed.tree.content(id)).1 == local {
      return id
    }

    next = @indexed.tree.next_sibling(id)
  }

  none
}

// Whether a node is an element that has this parent and this name.
spec fn Document.is_child(self, id: Int, parent: Int, namespace_name: Str, local: Str) -> Bool {
  node = @indexed.tree.nodes.get(id) else return false
  node.kind == :element
    and node.parent == parent
    and namespace_in(@indexed.tree, node.declaration) == namespace_name
    and local_part_of(@indexed.tree.pool.bytes_in(node.content)) == local
}

// Returns the namespace that a prefix stands for in an element, which is useful for a value such as
// xsi:type="p:Order". The empty prefix gives the default namespace, which is empty if there's none.
export fn Document.resolve_prefix(self, element: Int, prefix: Str) -> Str? {
  from self
  claim never panics
  claim terminates
  claim never allocates
  claim if @is_element(element) { result == namespace_at(@indexed.tree, element, prefix) }

  if @is_element(element) {
    @indexed.prefixes.resolve(@indexed.tree, element, prefix)
  } else {
    none
  }
}

// Writes an element as a document of its own, in UTF-8, with just the namespace declarations that
// it needs.
export fn Document.lift(self, element: Int) -> Text fails MoveError uses nothing {
  claim never panics
  claim terminates
  claim fails == not @is_element(element)

  // What's written is the element and nothing else, with every name and mention in the namespace
  // that it had.
  claim before Output.finish(out) { element >= 0 and out.seen.is_lifted(@indexed.tree, element) }
  claim if succeeds { Output.finish returned result }

  if not @is_element(element) { fail :not_an_element }
  var out = Output.new()
  var around = Around.new(@indexed, document_node)
  var matches = Matches.new(@indexed, @indexed)
  write_fragment(edit out, element, edit around, edit matches)
  out.finish()
}

// Writes this document in UTF-8, with an element of `source` added at `place`. Its names take
// this document's prefixes for their namespaces there, where they can. Any other prefix that stands
// for another namespace there is renamed, as from p to p1, unless a value or a text mentions it.
// Neither document is changed, and they may be the same one.
export fn Document.insert(self, place: Place, source: Document, element: Int) -> Text
    fails MoveError uses nothing {
  claim never panics
  claim terminates
  claim succeeds == (source.is_element(element) and parent_at(@indexed.tree, place) is not none)

  // What's written is the envelope with the element at its place, and with every name and mention
  // of both in the namespace that it had.
  claim before Output.finish(out) {
    parent_at(@indexed.tree, place) is some(parent)
      and element >= 0
      and out.seen.is_inserted(
        @indexed.tree,
        parent,
        node_after(@indexed.tree, place),
        source.indexed.tree,
        element,
      )
  }

  claim if succeeds { Output.finish returned result }

  if not source.is_element(element) { fail :not_an_element }
  (parent, next_step) = find_place(@indexed.tree, place) else fail :bad_place

  var out = Output.new()
  write_envelope(edit out, @indexed, parent, next_step, source.indexed, element)
  out.finish()
}

// Writes this document in UTF-8 with every edit made, unless that would take more than `limit`
// bytes. An edit names a source by its position in `sources`, which may have this document too. No
// document is changed, and every id means a document as it was read.
export fn Document.rewrite(self, sources: [Document], edits: [Edit], limit: Int) -> Text
    fails RewriteError uses nothing {
  spec asked = @with_edits(sources, edits)
  claim never panics
  claim terminates
  claim if succeeds { is_allowed(asked) and result.size <= limit }
  claim if fails RewriteError(error) { is_reason(asked, error) }

  // What's written has each node that isn't taken out and each element that's put in, once and at
  // its place, with every name and mention in the namespace that it had.
  claim before Output.finish(out) { is_rewritten(out.seen, asked) }
  claim if succeeds { Output.finish returned result }

  rewrite = @with_edits(sources, edits)
  schedule = Schedule.new(rewrite)

  // Counting first means that a refusal holds no text, and a result takes just its own size.
  var counter = Output.counter()
  write_rewritten(edit counter, rewrite, schedule, limit)

  var out = Output.new(counter.size())
  write_rewritten(edit out, rewrite, schedule, limit)
  out.finish()
}

fn Document.with_edits(self, sources: [Document], edits: [Edit]) -> Rewrite {
  claim identical(result.envelope, @indexed) and result.edits == edits
  claim result.sources.size == sources.size
  claim every k, source in sources { identical(result.sources[k], source.indexed) }

  var borrowed = List<read IndexedTree>()
  borrowed.reserve(sources.size)
  for source in sources { borrowed.push(source.indexed) }
  Rewrite { envelope: @indexed, sources: borrowed, edits }
}

fn Document.is_element(self, id: Int) -> Bool { @indexed.tree.is_element(id) }

fn Document.name(self, written: Str, declaration: Size?) -> Name {
  (prefix, local) = split_name(written)
  Name {
    namespace_name: @indexed.tree.namespace_name(@indexed.tree.namespace_of(declaration)),
    prefix,
    local,
  }
}
