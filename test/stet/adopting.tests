// A moved name takes the prefix that the envelope has for its namespace.

import ./helpers { inserted, lifted, roomy, without_declaration }
import ../../xmlfrag { parse }

// Returns what's written for a source's root when it's inserted in a root with these declarations.
fn moved(xml: Str, declarations: Str) -> Text {
  text = parse("<B {declarations}/>", roomy).insert(:last_in(1), parse(xml, roomy), 1)
  inside = without_declaration(text).strip_prefix("<B {declarations}>")?.strip_suffix("</B>")
  inside else panic("the envelope has changed")
}

test "names take the envelope's prefix in an insert, and keep their own in a lift" {
  source = parse(
    `<E xmlns:ns2="urn:orders"><ns2:order ns2:id="7"><ns2:line>tea</ns2:line></ns2:order></E>`,
    roomy,
  )

  expect without_declaration(
    parse(`<B xmlns:o="urn:orders"/>`, roomy).insert(:last_in(1), source, 2)
  ) == `<B xmlns:o="urn:orders"><o:order o:id="7"><o:line>tea</o:line></o:order></B>`
  expect without_declaration(source.lift(2))
    == `<ns2:order xmlns:ns2="urn:orders" ns2:id="7"><ns2:line>tea</ns2:line></ns2:order>`
  expect lifted(`<e xmlns:a="N" xmlns:b="N"><b:m a:x=""/></e>`)
    == `<b:m xmlns:a="N" xmlns:b="N" a:x=""/>`
}

test "a declaration inside the element is left out too" {
  xml = `<a:x xmlns:a="urn:1"><b:y xmlns:b="urn:1"/><c:z xmlns:c="urn:2"/></a:x>`
  expect moved(xml, `xmlns:o="urn:1"`) == `<o:x><o:y/><c:z xmlns:c="urn:2"/></o:x>`
}

test "the envelope's prefix comes ahead of renaming, and what's given up isn't free" {
  xml =
    `<m:order xmlns:m="urn:orders" xmlns:m1="urn:tax" xmlns:r="urn:rates" m1:vat="20" r:band="A"/>`
  expect moved(xml, `xmlns:m="urn:routing" xmlns:o="urn:orders"`)
    == `<o:order xmlns:m1="urn:tax" xmlns:r="urn:rates" m1:vat="20" r:band="A"/>`
  expect moved(xml, `xmlns:m="urn:routing" xmlns:t="urn:tax"`)
    == `<m2:order xmlns:m2="urn:orders" xmlns:r="urn:rates" t:vat="20" r:band="A"/>`
}

test "the default namespace plays no part" {
  expect moved(`<p:x xmlns:p="urn:1"><y xmlns="urn:2"/></p:x>`, `xmlns="urn:1" xmlns:o="urn:2"`)
    == `<p:x xmlns:p="urn:1"><y xmlns="urn:2"/></p:x>`
  expect moved(`<p:x xmlns:p="N" p:a=""/>`, `xmlns="N" xmlns:o="N"`) == `<o:x o:a=""/>`
}

test "a prefix that the envelope has hidden at the place isn't taken" {
  xml = `<p:m xmlns:p="N"/>`
  expect inserted(xml, `<e xmlns:o="N"><body xmlns:o="X"/></e>`).contains(xml)
  expect inserted(xml, `<e xmlns:o="N" xmlns:k="N"><body xmlns:o="X"/></e>`).contains("<k:m/>")
}

test "the element's own use of the envelope's prefix captures no name" {
  expect moved(`<a:x xmlns:a="1" xmlns:b="2" b:y=""/>`, `xmlns:a="2" xmlns:b="1"`)
    == `<b:x a:y=""/>`
  expect moved(`<o:x xmlns:o="2"><a:y xmlns:a="1"/></o:x>`, `xmlns:o="1"`)
    == `<o1:x xmlns:o1="2"><o:y/></o1:x>`
}

test "a mentioned declaration stays, though its names take the envelope's prefix" {
  expect moved(`<a:x xmlns:a="1" type="a:T"><a:y/></a:x>`, `xmlns:o="1"`)
    == `<o:x xmlns:a="1" type="a:T"><o:y/></o:x>`
  expect moved(`<a:x xmlns:a="1">a:v</a:x>`, `xmlns:a="2" xmlns:o="1"`)
    == `<o:x xmlns:a="1">a:v</o:x>`
  expect moved(`<a:x xmlns:a="1" xmlns:o="1">o:v</a:x>`, `xmlns:o="1"`) == `<o:x>o:v</o:x>`
}

test "a name doesn't take a prefix that a mention hides" {
  xml = each(
    `<a:x xmlns:a="1" xmlns:o="2" v="o:v"/>`,
    `<x xmlns:o="2">o:v<o:y xmlns:o="1"/></x>`,
    `<x xmlns:o="2">o:v<y xmlns:o="3">o:v</y><a:z xmlns:a="1"/></x>`,
  )

  expect moved(xml, each(`xmlns:o="1"`, `xmlns:o="1" xmlns:k="1"`)) == xml
}

test "a prefix is renamed if it clashes, and the envelope's is hidden" {
  expect moved(`<p:x xmlns:p="1" xmlns:o="2" v="o:v"/>`, `xmlns:o="1" xmlns:p="3"`)
    == `<p1:x xmlns:p1="1" xmlns:o="2" v="o:v"/>`
}

test "a prefix is hidden just inside the element that has the mentioned declaration" {
  expect moved(`<a:x xmlns:a="1"><y xmlns:o="2">o:v</y><a:z/></a:x>`, `xmlns:o="1"`)
    == `<o:x><y xmlns:o="2">o:v</y><o:z/></o:x>`
  expect moved(`<a:x xmlns:a="1"><y xmlns:o="2" a:b="o:v"/><a:z/></a:x>`, `xmlns:o="1"`)
    == `<o:x xmlns:a="1"><y xmlns:o="2" a:b="o:v"/><o:z/></o:x>`
}

test "a prefix stays hidden below a declaration of it that's left out" {
  expect moved(`<x xmlns:o="2">o:v<a:y xmlns:a="1" xmlns:o="1"/></x>`, `xmlns:o="1"`)
    == `<x xmlns:o="2">o:v<a:y xmlns:a="1"/></x>`
}

test "a mentioned declaration from an ancestor hides a prefix in all of the element" {
  expect inserted(`<e xmlns:a="1" xmlns:o="2"><a:m><n>o:v</n></a:m></e>`, `<body xmlns:o="1"/>`)
    == `<body xmlns:o="1"><a:m xmlns:a="1" xmlns:o="2"><n>o:v</n></a:m></body>`
}
