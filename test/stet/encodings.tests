import ./helpers { inserted, outline, refusal }

fn declaring(encoding: Str) -> Text { "<?xml version='1.0' encoding='{encoding}'?>" }

fn utf16(text: Str, is_big: Bool) -> List<u8> {
  var bytes = List<u8>()
  for unit in text.to_utf16() {
    if is_big { bytes.put_be16(unit) } else { bytes.put_le16(unit) }
  }

  bytes
}

test outline {
  `<?xml version="1.0"?><a/>`         => "a()"
  `<?xml version = '1.1' encoding="utf-8" standalone='no' ?><a/>` => "a()"
  `<?xml-model x?><a/>`               => "?xml-model|x? a()"
  "\u{FEFF}<a>\u{FEFF}</a>"           => "a(\"\u{FEFF}\")"
  "<a x='1\r\n2'>\r\n\r\r\n&#13;</a>" => "a[x=1 2](\"\n\n\n\r\")"
}

test refusal {
  ` <?xml version="1.0"?><a/>`                       => (:malformed, 1, 2)
  `<?xml ?><a/>`                                     => (:malformed, 1, 6)
  `<?xml version="2.0"?><a/>`                        => (:malformed, 1, 15)
  `<?xml version="1.0"encoding="UTF-8"?><a/>`        => (:malformed, 1, 20)
  `<?xml version="1.0" encoding=""?><a/>`            => (:malformed, 1, 30)
  "<?xml\rversion='1.0'\r\nstandalone='maybe'?><a/>" => (:malformed, 3, 12)
  "<a>\r\r\né\u{1}</a>"                              => (:malformed, 3, 2)
  "<a>\u{FFFF}\u{0}</a>"                             => (:malformed, 1, 4)
  "<a>\u{FFFE}</a>"                                  => (:malformed, 1, 4)
}

test "UTF-16 is read in either byte order, with or without a mark" {
  start = each("\u{FEFF}", "\u{FEFF}{declaring("UTF-16")}", declaring("utf-16"))
  expect outline(utf16("{start}<é>😀</é>", each(true, false))) == `é("😀")`
}

test "Latin-1 and ASCII are read if they're declared" {
  expect outline(concat([declaring("ISO-8859-1"), "<a>", [0xE9], "</a>"])) == `a("é")`
  expect outline("{declaring("US-ASCII")}<a>&#233;</a>") == `a("é")`
}

test "bytes that aren't valid in the encoding are refused where they are" {
  expect refusal(concat(["<a>\ré", [0xE9], "</a>"])) == (:bad_encoding, 2, 2)
  expect refusal("{declaring("US-ASCII")}\n<a>é</a>") == (:bad_encoding, 2, 4)
  expect refusal(concat([utf16("<a>", true), [0xD8, 0], utf16("</a>", true)]))
    == (:bad_encoding, 1, 4)
  expect refusal(concat([utf16("<a/>", false), " "])) == (:bad_encoding, 1, 5)
}

test "an encoding that's unknown, or isn't the document's, is refused" {
  expect refusal("{declaring(each("Shift_JIS", "UTF-16"))}<a/>") == (:bad_encoding, 1, 1)
  expect refusal("\u{FEFF}{declaring("ISO-8859-1")}<a/>") == (:bad_encoding, 1, 1)
  expect refusal(utf16("{declaring(each("UTF-8", "UTF-16LE"))}<a/>", true)) == (:bad_encoding, 1, 1)
}

test "a prefix clashes whatever encodings it was read from, and the result is UTF-8" {
  acute: [u8] = [0xE9]
  start = concat([declaring("ISO-8859-1"), "<", acute, ":a xmlns:", acute, `="urn:1">`])
  source = concat([start, [0xFC], "</", acute, ":a>"])
  envelope = utf16("\u{FEFF}<B xmlns:é='urn:2'/>", each(true, false))
  expect inserted(source, envelope) == `<B xmlns:é="urn:2"><é1:a xmlns:é1="urn:1">ü</é1:a></B>`
}
