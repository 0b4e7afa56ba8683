import ./helpers { outline, refusal, roomy }
import ../../reading/faults { Position, ReadError }
import ../../xmlfrag { Name, parse }

test outline {
  `<a/>`                                      => `a()`
  `<a x = '1' y="'>" ></a >`                  => `a[x=1][y='>]()`
  `<a>x&lt;&#233;<![CDATA[<&]]]>y]]</a>`      => `a("x<é<&]y]]")`
  `<a><![CDATA[]]></a>`                       => `a()`
  ` <!--c--> <?p d e?><a> <?q?></a> <!---->`  => `!c! ?p|d e? a(" " ?q|?) !!`
  "<a x='1\n\t2&#10;&amp;'/>"                 => "a[x=1  2\n&]()"
  `<a xmlns="A"><b xmlns=""><c/></b><d/></a>` => `{A}a(b(c()) {A}d())`
  `<p:a xmlns:p="A"><p:b p:x="" xmlns:p="B"/><p:c/></p:a>` => `{A}a({B}b[{B}x=]() {A}c())`
}

test refusal {
  ""                  => (:malformed, 1, 1)
  `text`              => (:malformed, 1, 1)
  `<a/><b/>`          => (:malformed, 1, 5)
  `<a/>x`             => (:malformed, 1, 5)
  `</a>`              => (:malformed, 1, 2)
  `<a x/>`            => (:malformed, 1, 5)
  `<a x=1/>`          => (:malformed, 1, 6)
  `<a x="1"y="2"/>`   => (:malformed, 1, 9)
  `<a x="1<"/>`       => (:malformed, 1, 8)
  `<a x="&"/>`        => (:malformed, 1, 8)
  `<a/ >`             => (:malformed, 1, 4)
  `<a>x]]></a>`       => (:malformed, 1, 5)
  `<a>&amp</a>`       => (:malformed, 1, 8)
  `<a><![CDATA[x</a>` => (:malformed, 1, 13)
  `<a>&nbsp;</a>`     => (:undeclared_entity, 1, 4)
  `<a x="&nbsp;"/>`   => (:undeclared_entity, 1, 7)
  `<a x="" x=""/>`    => (:duplicate_attribute, 1, 9)
  "<a>\n <p:b/></a>"  => (:bad_namespace, 2, 2)
  `<a p:x=""/>`       => (:bad_namespace, 1, 4)
  `<xmlns:a/>`        => (:bad_namespace, 1, 1)
}

test "a mismatched tag is reported with both positions" {
  expect parse("<order>\n  <é/><item>\n</order>", roomy) fails ReadError {
    problem: :mismatched_tag,
    message: "the end tag </order> doesn't match the start tag <item>",
    at: Position { line: 3, column: 1 },
    opened_at: some(Position { line: 2, column: 7 }),
  }
}

type Filler = letter | wide_letter | line_feed | carriage_return | both_line_ends | element

// Adds some content, and moves `at` past it.
fn fill(edit xml: Text, edit at: Position, fillers: [Filler]) {
  for filler in fillers {
    (text, width) = match filler {
      :letter => ("x", 1)
      :wide_letter => ("😀", 1)
      :element => ("<b>&lt;</b>", 11)
      :line_feed => ("x\n", 0)
      :carriage_return => ("\r", 0)
      :both_line_ends => ("\r\n", 0)
    }

    xml.add(text)
    if width == 0 { at = Position { line: at.line + 1, column: 1 } } else { at.column += width }
  }
}

test "both positions are right whatever is around the tags" (first: [Filler], second: [Filler]) {
  var xml = "<a>", at = Position { line: 1, column: 4 }
  fill(edit xml, edit at, first)
  start = at
  xml.add("<b>")
  at.column += 3
  fill(edit xml, edit at, second)
  _ = parse("{xml}</a>", roomy) catch e {
    expect e.problem == :mismatched_tag and e.at == at and e.opened_at == start
    return
  }

  panic("it was accepted")
}

test "tags have to be spelled alike, even if their prefixes mean the same" {
  expect refusal(`<p:a xmlns:p="A" xmlns:q="A"></q:a>`) == (:mismatched_tag, 1, 30)
}

test "an element that's never closed is reported with both positions" {
  expect parse("<a>\n<b>x", roomy) fails ReadError {
    problem: :unclosed_element,
    at: Position { line: 2, column: 5 },
    opened_at: some(Position { line: 2, column: 1 }),
    ..,
  }
}

test "the budget counts every name, value and text, to the byte" {
  xml = `<p:a xmlns:p="A" x="&lt;">é<!--c--><?t d?></p:a>`
  size = "p:a xmlns:p A x < é c".replace(" ", "").size + "t d".size
  expect parse(xml, size).text_size() == size
  expect parse(xml, each(-1..size)) fails ReadError { problem: :over_budget, .. }
  expect parse(xml, Int.max_value()) succeeds
}

test "a caller finds its way by ids" {
  document = parse(`<?b?><a xmlns:p="P"><?b?><b/><p:b p:x="1"/></a>`, roomy)
  expect document.root() == 2
  expect document.find_child(2, "", "b") == 4 and document.find_child(2, "P", "b") == 5
  expect document.find_child(2, "P", "a") is none and document.find_child(2, "Q", "b") is none
  expect document.node(5)?.name == Name { namespace_name: "P", prefix: "p", local: "b" }
  expect document.node(5)?.parent == 2 and document.node(0)?.parent is none
  expect document.attribute(5, 0)?.value == "1" and document.attribute(5, each(-1, 1)) is none
}

test "a caller can resolve a value's prefix" {
  document = parse(`<a xmlns:p="A"><b xmlns:p="B" xmlns="D"/><c/></a>`, roomy)
  expect document.resolve_prefix(2, "p") == "B" and document.resolve_prefix(3, "p") == "A"
  expect document.resolve_prefix(2, "") == "D" and document.resolve_prefix(3, "") == ""
  expect document.resolve_prefix(2, "q") is none and document.resolve_prefix(4, "p") is none
}

test "an id that the document doesn't have finds nothing" {
  document = parse(`<a x="1"/>`, roomy)
  id = each(-1, 2, Int.max_value(), Int.min_value())
  expect document.node(id) is none and document.attribute(id, 0) is none
  expect document.find_child(id, "", "a") is none
}

test "a comment outside the root counts against the budget" {
  expect refusal("<!--long--><a/>", 3) == (:over_budget, 1, 12)
  expect refusal("<a/><!--long-->", 4) == (:over_budget, 1, 16)
}
