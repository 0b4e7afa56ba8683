// Writes a document's markup and text as UTF-8.

import ./model { Seen }
import ../tree/tree { Kind }

// A reader would change a CR in any text, and a tab or an LF in a value, unless they're escaped.
const escaped_in_text = ascii_set("&<>\r")
const escaped_in_value = ascii_set("&<\"\t\n\r")

const xml_declaration = "<?xml version=\"1.0\" encoding=\"UTF-8\"?>\n"

type Count = Int where it >= 0

// A start tag is left open until we know whether its element is empty.
pub type Output {
  text: Text,
  is_counter: Bool = false,  // A counter's text stays empty, and its bytes are only counted.
  counted: Count = 0,
  is_tag_open: Bool = false,
  // What a reader makes of `text`. That the two agree isn't proved, so tests compare with expat.
  pub readonly seen: ProofOnly<Seen> = proof_only(Seen.empty()),
}

// `size` is how many bytes to make room for, if that's known.
pub fn Output.new(size: Int = 0) -> Output {
  var text = ""
  text.reserve(size)
  text.add(xml_declaration)
  Output { text }
}

// Returns an output that finds how large a text would be, and keeps none of it.
pub fn Output.counter() -> Output {
  Output { text: "", is_counter: true, counted: xml_declaration.size }
}

pub spec fn Output.is_in_tag(self) -> Bool {
  @is_tag_open and @seen.current == @seen.nodes.size - 1 >= 0
}

pub fn Output.size(self) -> Int {
  if @is_counter { @counted } else { @text.size }
}

pub fn Output.finish(take self) -> Text {
  proved require not @is_counter

  take @text
}

pub fn Output.start_tag(edit self, prefix: Str, local: Str) {
  @close_start_tag()
  @push('<')
  @add_name(prefix, local)
  @is_tag_open = true
  @seen = proof_only(@seen.with_node(:element, prefix, local))
}

pub fn Output.declaration(edit self, prefix: Str, namespace: Str) {
  if prefix.is_empty() {
    @add_pair("", "xmlns", namespace)
  } else {
    @add_pair("xmlns", prefix, namespace)
  }

  @seen = proof_only(@seen.with_declaration(prefix, namespace))
}

pub fn Output.attribute(edit self, prefix: Str, local: Str, value: Str) {
  @add_pair(prefix, local, value)
  @seen = proof_only(@seen.with_attribute(prefix, local, value))
}

pub fn Output.end_tag(edit self, prefix: Str, local: Str) {
  proved require @seen.innermost().prefix == prefix and @seen.innermost().text == local

  @seen = proof_only(@seen.with_end_tag())
  if replace(edit @is_tag_open, false) { return @add("/>") }

  @add("</")
  @add_name(prefix, local)
  @push('>')
}

// Writes a node that can't have children.
pub fn Output.leaf(edit self, kind: Kind, content: Str) {
  @close_start_tag()
  @seen = proof_only(@seen.with_node(kind, "", content))
  match kind {
    :text => @add_escaped(content, escaped_in_text)
    :comment => @add_between("<!--", content, "-->")
    :instruction => @add_between("<?", content, "?>")
    :document | :element => panic("a {kind} isn't a leaf")
  }
}

fn Output.close_start_tag(edit self) {
  if replace(edit @is_tag_open, false) { @push('>') }
}

fn Output.add_pair(edit self, prefix: Str, local: Str, value: Str) {
  require @is_tag_open

  @push(' ')
  @add_name(prefix, local)
  @add("=\"")
  @add_escaped(value, escaped_in_value)
  @push('"')
}

fn Output.add_name(edit self, prefix: Str, local: Str) {
  if not prefix.is_empty() {
    @add(prefix)
    @push(':')
  }

  @add(local)
}

fn Output.add_between(edit self, opening: Str, content: Str, closing: Str) {
  @add(opening)
  @add(content)
  @add(closing)
}

fn Output.add_escaped(edit self, text: Str, special: AsciiSet) {
  claim never panics
  claim terminates

  var rest = text
  loop {
    (plain, after) = rest.cut_in(special)
    @add(plain)
    remaining = after else return
    match rest[plain.size] {
      '&' => @add("&amp;")
      '<' => @add("&lt;")
      '>' => @add("&gt;")
      '"' => @add("&quot;")
      other => @add("&#{other};")
    }

    rest = remaining
  }
}

inline fn Output.add(edit self, piece: Str) {
  if @is_counter { @count(piece.size) } else { @text.add(piece) }
}

inline fn Output.push(edit self, c: u8) {
  require c < 128

  if @is_counter { @count(1) } else { @text.push(c) }
}

// No limit is greater than the greatest Int, so there's no need to count past it.
fn Output.count(edit self, size: Size) { @counted = @counted.saturating_add(size) }

test "what a reader would change is escaped" {
  var out = Output { text: "" }
  out.start_tag("p", "a")
  out.attribute("", "x", "é&<>\"'\t\n\r")
  out.leaf(:text, "é&<]]>\"\t\n\r")
  out.start_tag("", "b")
  out.end_tag("", "b")
  out.end_tag("p", "a")
  expect out.finish()
    == "<p:a x=\"é&amp;&lt;>&quot;'&#9;&#10;&#13;\">é&amp;&lt;]]&gt;\"\t\n&#13;<b/></p:a>"
}
