import ./helpers { expanded, refusal, refused, roomy, with_subset }
import ../../reading/faults { Position, ReadError }
import ../../xmlfrag { parse }

test expanded {
  `<!ENTITY e "x"> <!--c--> <?p?>`, `<a>1&e;2&e;</a>`                          => `a("1x2x")`
  `<!ENTITY e "&f;&f;"><!ENTITY f "x">`, `<a y="&e;">&e;</a>`                  => `a[y=xx]("xx")`
  `<!ENTITY e "1"><!ENTITY e "2">`, `<a>&e;</a>`                               => `a("1")`
  `<!ENTITY e "&#38;#60;&lt;&#60;b/>">`, `<a>&e;</a>`                          => `a("<<" b())`
  `<!ENTITY e "<p:b>x</p:b>">`, `<a xmlns:p="1">&e;<c xmlns:p="2">&e;</c></a>` => `a({1}b("x") c({2}b("x")))`
  `<!ENTITY e "urn:e">`, `<a xmlns="&e;"/>`                                    => `{urn:e}a()`
  `<!ENTITY e '"&#10;&#13;&#38;#9;'>`, `<a y="&e;"/>`                          => "a[y=\"  \t]()"
  `<!ENTITY e "&e;&missing;<">`, `<a/>`                                        => `a()`
  `<!ENTITY lt "x">`, `<a>&lt;&gt;&apos;&quot;</a>`                            => `a("<>'"")`
}

test refused {
  `<!ENTITY e "&f;">`, `<a>x&e;</a>`                 => "undeclared_entity 2:5"
  `<!ENTITY e "&f;"><!ENTITY f "&e;">`, `<a>&e;</a>` => "recursive_entity 2:4"
  `<!ENTITY e "<b x='&e;'/>">`, `<a>&e;</a>`         => "recursive_entity 2:4"
  `<!ENTITY e "xx&e;">`, `<a y="1&e;"/>`             => "recursive_entity 2:8"
  `<!ENTITY e "&#60;">`, `<a y="&e;"/>`              => "malformed 2:7"
  `<!ENTITY e "<b>">`, `<a>&e;</b></a>`              => "unclosed_element 2:4"
  `<!ENTITY e "</b><b>">`, `<a><b>&e;</b></a>`       => "malformed 2:7"
  `<!ENTITY e "<b">`, `<a>&e;/></a>`                 => "malformed 2:4"
  `<!ENTITY e "<a/>">`, `&e;`                        => "malformed 2:1"
  `<!ENTITY e "a&b">`, `<a/>`                        => "malformed 1:29"
  `<!ENTITY e "5%">`, `<a/>`                         => "malformed 1:27"
  `<!ENTITY p:e "">`, `<a/>`                         => "bad_namespace 1:24"
  `<b/>`, `<a/>`                                     => "malformed 1:14"
}

test "a mismatched tag inside an entity is placed at the reference" {
  expect parse(with_subset(`<!ENTITY e "<b></c>">`, "<a>&e;</a>"), roomy) fails ReadError {
    problem: :mismatched_tag,
    at: Position { line: 2, column: 4 },
    opened_at: some(Position { line: 2, column: 4 }),
    ..,
  }
}

test "an entity's end tag that doesn't match an element outside it has both positions" {
  xml = with_subset("<!ENTITY e '</{each("a", "c")}>'>", "<a><b>&e;</b></a>")
  expect parse(xml, roomy) fails ReadError {
    problem: :mismatched_tag,
    at: Position { line: 2, column: 7 },
    opened_at: some(Position { line: 2, column: 4 }),
    ..,
  }
}

test "an external entity is refused, even if it's never used" {
  id = each(`SYSTEM "file:///etc/passwd"`, `PUBLIC "p" "e.xml"`, `SYSTEM "e.gif" NDATA gif`)
  root = each("<a/>", "<a>&e;</a>", "<a x='&e;'/>")
  expect refused("<!ENTITY e {id}>", root) == "external_entity 1:25"
  expect refused("<!ENTITY e ''><!ENTITY e {id}>", root) == "external_entity 1:39"
  expect refusal("<!DOCTYPE a {id}>{root}") == (:external_entity, 1, 13)
}

// Returns a subset in which the entity e30 stands for 10^30 copies of `leaf`.
fn bomb(leaf: Str) -> Text {
  var subset = "<!ENTITY e0 '{leaf}'>"
  for level in 1..=30 {
    subset.add("<!ENTITY e{level} '{"&e{level - 1};".repeat(10)}'>")
  }

  subset
}

test "a bomb is refused, even if it expands to nothing" {
  xml = with_subset(bomb(each("lol", "")), each("<a x='&e30;'/>", "<a   >&e30;</a>"))
  expect refusal(xml, 10_000) == (:over_budget, 2, 7)
}

test "expanded text may fill the budget exactly" {
  xml = with_subset(`<!ENTITY e "0123456789">`, "<a>{"&e;".repeat(10)}</a>")
  expect parse(xml, 101).text_size() == 101
  expect refusal(xml, 100) == (:over_budget, 2, 31)
}

test "replacement text may fill the budget exactly" {
  xml = with_subset(`<!ENTITY e "&f;&f;"><!ENTITY f "x">`, "<a>&e;&e;</a>")
  expect parse(xml, 16).text_size() == 5
  expect refusal(xml, 15) == (:over_budget, 2, 7)
}
