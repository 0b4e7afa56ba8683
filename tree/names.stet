// The characters and names that XML 1.0 (fifth edition) and its namespaces allow.

pub const xml_namespace = "http://www.w3.org/XML/1998/namespace"
pub const xmlns_namespace = "http://www.w3.org/2000/xmlns/"
pub const schema_instance_namespace = "http://www.w3.org/2001/XMLSchema-instance"

pub const spaces = ascii_set(" \t\n\r")

const ascii_name_chars = ascii_set_where(c => is_name_char(Char(c)))

pub fn is_xml_char(c: Char) -> Bool {
  Int(c) is 0x9 | 0xA | 0xD | 0x20..=0xD7FF | 0xE000..=0xFFFD | 0x10000..=0x10FFFF
}

// This and is_name_char leave out the colon, which only comes between a prefix and a local name.
pub fn is_name_start(c: Char) -> Bool {
  if Int(c) < 0x80 { return c is 'a'..='z' | 'A'..='Z' | '_' }

  Int(c) is 0xC0..=0xD6 | 0xD8..=0xF6 | 0xF8..=0x2FF | 0x370..=0x37D | 0x37F..=0x1FFF
    or Int(c) is 0x200C..=0x200D | 0x2070..=0x218F | 0x2C00..=0x2FEF | 0x3001..=0xD7FF
    or Int(c) is 0xF900..=0xFDCF | 0xFDF0..=0xFFFD | 0x10000..=0xEFFFF
}

pub fn is_name_char(c: Char) -> Bool {
  is_name_start(c) or c is '0'..='9' | '-' | '.' or Int(c) is 0xB7 | 0x300..=0x36F | 0x203F..=0x2040
}

// Returns the size of the name without a colon that `text` begins with, or 0 if there's none.
pub fn simple_name_size(text: [u8]) -> Size {
  claim result <= text.size
  claim if is_utf8(text) { text.is_boundary(result) }

  (first, _) = text.decode_char(0) else return 0
  if not is_name_start(first) { return 0 }

  var end = 0
  loop {
    end = text.skip(end, ascii_name_chars)
    (next, size) = text.decode_char(end) else return end
    if Int(next) < 0x80 or not is_name_char(next) { return end }
    end += size
  }
}

// Returns the size of the `local` or `prefix:local` that `text` begins with, or 0 if there's none.
pub fn qualified_name_size(text: [u8]) -> Size {
  claim result <= text.size
  claim if is_utf8(text) { text.is_boundary(result) }

  first = simple_name_size(text)
  if first == 0 or text.get(first) != ':' { return first }

  second = simple_name_size(text[first + 1..])
  if second == 0 { first } else { first + 1 + second }
}

pub spec fn prefix_of(name: [u8]) -> [u8] {
  opaque

  if name.find(':') is some(colon) { name[..colon] } else { [] }
}

pub spec fn local_part_of(name: [u8]) -> [u8] {
  opaque

  if name.find(':') is some(colon) { name[colon + 1..] } else { name }
}

// Returns a name's prefix, which is empty if it has none, and its local part.
pub fn split_name(name: Str) -> (Str, Str) {
  claim result.0 == prefix_of(name) and result.1 == local_part_of(name)

  (first, second) = name.cut(':')
  if second is some(local) { (first, local) } else { ("", first) }
}

// Whether `text` is just a name without a prefix, and perhaps some white space.
pub fn is_simple_name(text: Str) -> Bool {
  name = text.trim_chars(spaces)
  not name.is_empty() and simple_name_size(name) == name.size
}

test qualified_name_size {
  ""         => 0
  "a"        => 1
  "a-1.b_ c" => 6
  "1a"       => 0
  ":a"       => 0
  "a:"       => 1
  "a:1"      => 1
  "a:b:c"    => 3
  "é:aé·b>"  => 9
  "·a"       => 0
  "a×"       => 1
}

expect split_name("soap:Body") == ("soap", "Body") and split_name("Body") == ("", "Body")
