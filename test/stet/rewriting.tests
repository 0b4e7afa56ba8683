// A rewrite makes each edit at its place, or is refused for the first reason that applies.

import ./helpers { add, replace_by, rewritten, roomy, without_declaration }
import ../../writing/edits { Edit }
import ../../xmlfrag { parse }

test "a header is added, a placeholder replaced and a credential removed" {
  start = `<B xmlns="urn:bus" xmlns:m="urn:routing">`
  envelope = "{start}<H><m:key>secret</m:key></H><Body><slot/></Body></B>"
  order = `<E xmlns:m="urn:orders"><m:o><n>1</n></m:o></E>`
  header = `<m:to xmlns:m="urn:routing">billing</m:to>`
  expect rewritten(
    envelope,
    [order, header],
    [replace_by(6, 2), :remove(3), add(:last_in(2), 1, 1)],
  )
    == "{start}<H><m:to>billing</m:to></H>"
      + `<Body><m1:o xmlns="" xmlns:m1="urn:orders"><n>1</n></m1:o></Body></B>`
}

test "additions come in the list's order, and ahead of a replacement" {
  edits: List<Edit> = [
    add(:last_in(1), 2),
    replace_by(3, 3),
    add(:before(3), 5),
    add(:before(3), 4),
    :remove(4),
    add(:last_in(1), 2),
  ]

  expect rewritten("<B>t<x/><!--k-->u</B>", ["<E><a/><b/><c/><d/></E>"], edits)
    == "<B>t<d/><c/><b/>u<a/><a/></B>"
}

test "places that are only apart by end tags are kept apart" {
  edits = [add(:before(4), 2), add(:last_in(2), 3), add(:last_in(3), 4), add(:last_in(1), 5)]
  expect rewritten("<B><x><y/></x>t</B>", ["<E><a/><b/><c/><d/></E>"], edits)
    == "<B><x><y><c/></y><b/></x><a/>t<d/></B>"
}

test "each element gets its own prefixes, and a replaced node's declarations don't count" {
  envelope = `<B xmlns:m="urn:0"><x xmlns:m="urn:1" xmlns:m1="urn:9"/></B>`
  sources = [`<E xmlns:m="urn:1"><m:a/><m:b p="/m:c"/></E>`, `<m:a xmlns:m="urn:2"/>`]
  edits = [replace_by(2, 2), add(:last_in(1), 1, 1), add(:last_in(1), 3)]
  expect rewritten(envelope, sources, edits)
    == `<B xmlns:m="urn:0"><m1:a xmlns:m1="urn:1"/><m1:a xmlns:m1="urn:2"/>`
      + `<m:b xmlns:m="urn:1" p="/m:c"/></B>`
}

test "an element of the envelope comes whole, whatever other edits do to it" {
  documents = [parse(`<B><w xmlns:p="urn:p"><p:a><z/></p:a></w><y><z/></y></B>`, roomy)]
  text = documents[0].rewrite(documents, [replace_by(2, 3), :remove(6), add(:last_in(1), 5)], 1000)
  expect without_declaration(text) == `<B><p:a xmlns:p="urn:p"><z/></p:a><y/><y><z/></y></B>`
}

test "what remains keeps its declarations and its white space" {
  envelope = "<!--k--><B xmlns:u=\"U\">\n <u:x/> ]]<?p?>&gt;\n</B><?q?>"
  expect rewritten(envelope, [], []) == envelope
  expect rewritten(envelope, [], [:remove(6), :remove(4)])
    == "<!--k--><B xmlns:u=\"U\">\n  ]]&gt;\n</B><?q?>"
}

// The comment is node 1, and B, x and y are 2, 3 and 4.
fn refusal(edits: [Edit]) -> Text { rewritten("<!--k--><B><x><y/></x></B>", ["<a/>"], edits, 0) }

test refusal {
  [add(:last_in(3), 1), :remove(3)]       => "conflict(0)"
  [:remove(3), :remove(4)]                => "conflict(1)"
  [:remove(4), replace_by(4, 1)]          => "conflict(1)"
  [:remove(4), :remove(3), :remove(3)]    => "conflict(0)"
  [add(:last_in(4), 1), replace_by(3, 1)] => "conflict(0)"
  [replace_by(3, 1), add(:before(4), 1)]  => "conflict(1)"
  [:remove(3), :remove(3), :remove(1)]    => "bad_place(2)"
  [:remove(2)]                            => "bad_place(0)"
  [:remove(0)]                            => "bad_place(0)"
  [:remove(-1)]                           => "bad_place(0)"
  [replace_by(5, 1)]                      => "bad_place(0)"
  [add(:last_in(1), 1), replace_by(3, 0)] => "bad_place(0)"
  [replace_by(2, 0)]                      => "not_an_element(0)"
  [:remove(3), add(:before(3), 2)]        => "not_an_element(1)"
  [add(:last_in(2), 1, 1)]                => "not_an_element(0)"
  [add(:last_in(2), 1, -1)]               => "not_an_element(0)"
  [add(:before(3), 1), :remove(3)]        => "too_large"
}

test "the limit counts bytes as they're written, with the declaration" {
  expect rewritten("<B>é></B>", [], [], each(52, Int.max_value())) == "<B>é&gt;</B>"
  expect rewritten("<B>é></B>", [], [], each(51, -1, Int.min_value())) == "too_large"
}

test "what's taken out doesn't count toward the limit" {
  expect rewritten("<B><x>{"t".repeat(1000)}</x></B>", [], [:remove(2)], 43) == "<B/>"
}

test "the limit counts the envelope's prefix, however long the element's own was" {
  prefix = each("ns2", "n".repeat(100))
  envelope = `<B xmlns:o="urn:1"><slot/></B>`
  sources = ["<{prefix}:x xmlns:{prefix}='urn:1'/>", "<x xmlns:{prefix}='urn:1' {prefix}:a=''/>"]
  expect rewritten(envelope, [sources[0]], [replace_by(2, 1)], 68)
    == `<B xmlns:o="urn:1"><o:x/></B>`
  expect rewritten(envelope, [sources[0]], [replace_by(2, 1)], 67) == "too_large"
  expect rewritten(envelope, [sources[1]], [replace_by(2, 1)], 73)
    == `<B xmlns:o="urn:1"><x o:a=""/></B>`
  expect rewritten(envelope, [sources[1]], [replace_by(2, 1)], 72) == "too_large"
}
