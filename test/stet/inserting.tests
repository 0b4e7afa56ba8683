// An insert puts an element at the place asked for, and keeps all of the envelope.

import ./helpers { inserted, roomy, without_declaration }
import ../../writing/places { Place }
import ../../xmlfrag { MoveError, parse }

test "a declaration that the envelope already has isn't repeated" {
  expect inserted(
    `<m xmlns="D" xmlns:p="A" p:x=""/>`,
    `<e xmlns:p="A"><body xmlns="D"/></e>`,
    parent: "body",
  ) == `<e xmlns:p="A"><body xmlns="D"><m p:x=""/></body></e>`
}

test "the envelope's default namespace doesn't capture an element" {
  envelope = `<body xmlns="E"/>`
  expect inserted(`<m/>`, envelope) == `<body xmlns="E"><m xmlns=""/></body>`
  expect inserted(`<m xmlns="D"/>`, envelope) == `<body xmlns="E"><m xmlns="D"/></body>`
  expect inserted(`<p:m xmlns:p="A"><n/></p:m>`, envelope)
    == `<body xmlns="E"><p:m xmlns="" xmlns:p="A"><n/></p:m></body>`
}

test "the envelope keeps all that it had, with its DOCTYPE applied" {
  envelope = `<!DOCTYPE body [<!ATTLIST m xmlns CDATA "X"><!ATTLIST body x CDATA "1">]>`
    + `<!--c--><body xmlns:u="U">&lt;</body><?p?>`

  expect inserted(`<m/>`, envelope) == `<!--c--><body xmlns:u="U" x="1">&lt;<m/></body><?p?>`
}

test "the xml: attributes of an element's ancestors stay behind" {
  xml = `<E xml:lang="de" xml:base="/a/"><x xml:space="preserve" href="y"/></E>`
  expect inserted(xml, `<B xml:lang="en"/>`, element: "x")
    == `<B xml:lang="en"><x xml:space="preserve" href="y"/></B>`
}

fn placed(place: Place) -> Text {
  envelope = parse(`<!--c--><e>t<f xmlns="F"/></e>`, roomy)
  text = envelope.insert(place, parse("<m/>", roomy), 1) catch MoveError(e) { return e.name }
  without_declaration(text).trim_prefix("<!--c-->")
}

test placed {
  :last_in(2) => `<e>t<f xmlns="F"/><m/></e>`
  :last_in(4) => `<e>t<f xmlns="F"><m xmlns=""/></f></e>`
  :before(3)  => `<e><m/>t<f xmlns="F"/></e>`
  :before(4)  => `<e>t<m/><f xmlns="F"/></e>`
  :last_in(0) => "bad_place"
  :last_in(3) => "bad_place"
  :last_in(5) => "bad_place"
  :before(-1) => "bad_place"
  :before(0)  => "bad_place"
  :before(1)  => "bad_place"
  :before(2)  => "bad_place"
}

test "a document can be its own envelope" {
  document = parse("<a>t</a>", roomy)
  expect without_declaration(document.insert(:last_in(1), document, 1)) == "<a>t<a>t</a></a>"
  expect document.insert(:last_in(1), document, each(-1, 0, 2, 3)) fails :not_an_element
}
