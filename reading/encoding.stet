// Turns a document's bytes into UTF-8 text that has only XML's characters, and whose lines end
// with LF. None of that changes a character's line or column.

import scan
import ./declaration { read_declaration }
import ./faults { Fault, Problem, ReadError }
import ../tree/names

type Encoding = utf8 | utf16_little | utf16_big | latin1 | ascii

const controls = ascii_set_where(c => not names.is_xml_char(Char(c)))

pub fn decode(bytes: [u8]) -> Text fails ReadError {
  claim never panics

  if detect(bytes) is some((encoding, body)) {
    text = to_text(body, encoding)
    if declared_name(text) is some(name) and not is_called(encoding, name) {
      fail contradicted(name)
    }

    return text
  }

  // The remaining encodings agree on ASCII, so the declaration can be read before we know which.
  head = bytes.first_items(bytes.find_or_end('>') + 1)
  name = declared_name(with_plain_line_ends(head.utf8_lossy())) else "UTF-8"
  encoding = Encoding.all.first_where(each => is_called(each, name))
    else fail error_after("", :bad_encoding, "the encoding {name} isn't supported")

  if encoding is :utf16_little | :utf16_big { fail contradicted(name) }
  to_text(bytes, encoding)
}

// Returns the encoding if the first bytes settle it, and what follows any byte order mark.
fn detect(bytes: [u8]) -> (Encoding, [u8])? {
  match bytes {
    [0xEF, 0xBB, 0xBF, ..] => (:utf8, bytes[3..])
    [0xFF, 0xFE, ..] => (:utf16_little, bytes[2..])
    [0xFE, 0xFF, ..] => (:utf16_big, bytes[2..])
    ['<', 0, ..] => (:utf16_little, bytes)
    [0, '<', ..] => (:utf16_big, bytes)
    else => none
  }
}

fn is_called(encoding: Encoding, name: Str) -> Bool {
  upper = name.upper_ascii()
  match encoding {
    :utf8 => upper is "UTF-8" | "UTF8"
    :utf16_little => upper is "UTF-16" | "UTF-16LE"
    :utf16_big => upper is "UTF-16" | "UTF-16BE"
    :latin1 => upper is "ISO-8859-1" | "LATIN1"
    :ascii => upper is "US-ASCII" | "ASCII"
  }
}

fn declared_name(text: Str) -> Text? fails ReadError {
  var input = scan.new(text)
  read_declaration(edit input).encoding catch fault { fail fault.locate(text) }
}

fn to_text(bytes: [u8], encoding: Encoding) -> Text fails ReadError {
  text = with_plain_line_ends(match encoding {
    :utf8 => bytes.utf8() else fail invalid_after(bytes[..utf8_size(bytes)].utf8_lossy(), "UTF-8")
    :utf16_little => from_utf16(bytes, pair => pair.load_le16(0))
    :utf16_big => from_utf16(bytes, pair => pair.load_be16(0))
    :latin1 => Text.from_latin1(bytes)
    :ascii => from_ascii(bytes)
  })

  if find_forbidden(text) is some(at) {
    fail error_after(text.first_bytes(at), :malformed, "XML doesn't allow this character")
  }

  text
}

fn utf8_size(bytes: [u8]) -> Size { bytes.find_invalid_utf8() else bytes.size }

fn from_ascii(bytes: [u8]) -> Text fails ReadError {
  if bytes.find_where(byte => byte >= 0x80) is some(at) {
    fail invalid_after(Text.from_latin1(bytes[..at]), "US-ASCII")
  }

  Text.from_latin1(bytes)
}

fn from_utf16(bytes: [u8], load: fn([u8]) -> u16) -> Text fails ReadError {
  units = List.filled_by(bytes.size / 2, i => load(bytes[2 * i..]))
  var valid = 0
  while valid < units.size {
    match units[valid..] {
      [0xD800..=0xDBFF, 0xDC00..=0xDFFF, ..] => valid += 2
      [0xD800..=0xDFFF, ..] => break
      else => valid += 1
    }
  }

  text = Text.from_utf16(units[..valid])
  if 2 * valid != bytes.size { fail invalid_after(text, "UTF-16") }
  text
}

pub fn with_plain_line_ends(take text: Text) -> Text {
  if text.has('\r') { text.replace("\r\n", "\n").replace("\r", "\n") } else { text }
}

// Finds the first character that XML forbids. Valid UTF-8 has no surrogates, which leaves these.
fn find_forbidden(text: [u8]) -> Int? {
  found = [text.find_in(controls), text.find_bytes("\u{FFFE}"), text.find_bytes("\u{FFFF}")]
  found.filter_map(at => at).min()
}

fn contradicted(name: Str) -> ReadError {
  error_after("", :bad_encoding, "the document says that it's in {name}, but it isn't")
}

fn invalid_after(before: Str, encoding: Str) -> ReadError {
  error_after(before, :bad_encoding, "these bytes aren't valid {encoding}")
}

// Returns an error for the character that follows the text `before`.
fn error_after(before: Str, problem: Problem, message: Str) -> ReadError {
  text = with_plain_line_ends(before)
  Fault { problem, message, at: text.size }.locate(text)
}
