// A moved name takes the prefix that the envelope has for its namespace.

import ./helpers { add, inserted, lifted, rewritten, roomy }

test "names take the envelope's prefix in an insert, and keep their own in a lift" {
  xml = `<E xmlns:ns2="urn:orders"><ns2:order ns2:id="7"><ns2:line>tea</ns2:line></ns2:order></E>`
  expect inserted(xml, `<B xmlns:o="urn:orders"/>`, element: "order")
    == `<B xmlns:o="urn:orders"><o:order o:id="7"><o:line>tea</o:line></o:order></B>`
  expect lifted(xml, "order")
    == `<ns2:order xmlns:ns2="urn:orders" ns2:id="7"><ns2:line>tea</ns2:line></ns2:order>`
  expect lifted(`<e xmlns:a="N" xmlns:b="N"><b:m a:x=""/></e>`, "m")
    == `<b:m xmlns:a="N" xmlns:b="N" a:x=""/>`
}

test "a declaration inside the element is left out too" {
  xml = `<a:x xmlns:a="urn:1"><b:y xmlns:b="urn:1"/><c:z xmlns:c="urn:2"/></a:x>`
  expect inserted(xml, `<B xmlns:o="urn:1"/>`)
    == `<B xmlns:o="urn:1"><o:x><o:y/><c:z xmlns:c="urn:2"/></o:x></B>`
}

test "the envelope's prefix comes ahead of renaming, and what's given up isn't free" {
  xml =
    `<m:order xmlns:m="urn:orders" xmlns:m1="urn:tax" xmlns:r="urn:rates" m1:vat="20" r:band="A"/>`
  expect inserted(xml, `<B xmlns:m="urn:routing" xmlns:o="urn:orders"/>`)
    == `<B xmlns:m="urn:routing" xmlns:o="urn:orders">`
      + `<o:order xmlns:m1="urn:tax" xmlns:r="urn:rates" m1:vat="20" r:band="A"/></B>`
  expect inserted(xml, `<B xmlns:m="urn:routing" xmlns:t="urn:tax"/>`)
    == `<B xmlns:m="urn:routing" xmlns:t="urn:tax">`
      + `<m2:order xmlns:m2="urn:orders" xmlns:r="urn:rates" t:vat="20" r:band="A"/></B>`
}

test "the default namespace plays no part" {
  expect inserted(
    `<p:x xmlns:p="urn:1"><y xmlns="urn:2"/></p:x>`,
    `<B xmlns="urn:1" xmlns:o="urn:2"/>`,
  ) == `<B xmlns="urn:1" xmlns:o="urn:2"><p:x xmlns:p="urn:1"><y xmlns="urn:2"/></p:x></B>`
  expect inserted(`<p:x xmlns:p="N" p:a=""/>`, `<B xmlns="N" xmlns:o="N"/>`)
    == `<B xmlns="N" xmlns:o="N"><o:x o:a=""/></B>`
}

test "a prefix that the envelope has hidden at the place isn't taken" {
  xml = `<p:m xmlns:p="N"/>`
  expect inserted(xml, `<e xmlns:o="N"><body xmlns:o="X"/></e>`, parent: "body").contains(xml)
  expect inserted(xml, `<e xmlns:o="N" xmlns:k="N"><body xmlns:o="X"/></e>`, parent: "body")
    .contains("<k:m/>")
}

test "the element's own use of the envelope's prefix captures no name" {
  expect inserted(`<a:x xmlns:a="1" xmlns:b="2" b:y=""/>`, `<B xmlns:a="2" xmlns:b="1"/>`)
    == `<B xmlns:a="2" xmlns:b="1"><b:x a:y=""/></B>`
  expect inserted(`<o:x xmlns:o="2"><a:y xmlns:a="1"/></o:x>`, `<B xmlns:o="1"/>`)
    == `<B xmlns:o="1"><o1:x xmlns:o1="2"><o:y/></o1:x></B>`
}

test "a mentioned declaration stays, though its names take the envelope's prefix" {
  expect inserted(`<a:x xmlns:a="1" type="a:T"><a:y/></a:x>`, `<B xmlns:o="1"/>`)
    == `<B xmlns:o="1"><o:x xmlns:a="1" type="a:T"><o:y/></o:x></B>`
  expect inserted(`<a:x xmlns:a="1">a:v</a:x>`, `<B xmlns:a="2" xmlns:o="1"/>`)
    == `<B xmlns:a="2" xmlns:o="1"><o:x xmlns:a="1">a:v</o:x></B>`
  expect inserted(`<a:x xmlns:a="1" xmlns:o="1">o:v</a:x>`, `<B xmlns:o="1"/>`)
    == `<B xmlns:o="1"><o:x>o:v</o:x></B>`
}

test "an xsi:type takes the envelope's prefix, and still keeps its default namespace" {
  xsi = "http://www.w3.org/2001/XMLSchema-instance"
  xml = "<E xmlns='urn:t' xmlns:i='{xsi}'><p:a xmlns:p='urn:1' i:type='T'/></E>"
  start = "<B xmlns=\"urn:bus\" xmlns:xsi=\"{xsi}\" xmlns:o=\"urn:1\""
  expect inserted(xml, "{start}/>", element: "a")
    == start + `><o:a xmlns="urn:t" xsi:type="T"/></B>`
}

test "a name doesn't take a prefix that a mention hides" {
  xml = each(
    `<a:x xmlns:a="1" xmlns:o="2" v="o:v"/>`,
    `<x xmlns:o="2">o:v<o:y xmlns:o="1"/></x>`,
    `<x xmlns:o="2">o:v<y xmlns:o="3">o:v</y><a:z xmlns:a="1"/></x>`,
  )

  declarations = each(`xmlns:o="1"`, `xmlns:o="1" xmlns:k="1"`)
  expect inserted(xml, "<B {declarations}/>") == "<B {declarations}>{xml}</B>"
}

test "a prefix is renamed if it clashes, and the envelope's is hidden" {
  expect inserted(`<p:x xmlns:p="1" xmlns:o="2" v="o:v"/>`, `<B xmlns:o="1" xmlns:p="3"/>`)
    == `<B xmlns:o="1" xmlns:p="3"><p1:x xmlns:p1="1" xmlns:o="2" v="o:v"/></B>`
}

test "a prefix is hidden just inside the element that has the mentioned declaration" {
  expect inserted(`<a:x xmlns:a="1"><y xmlns:o="2">o:v</y><a:z/></a:x>`, `<B xmlns:o="1"/>`)
    == `<B xmlns:o="1"><o:x><y xmlns:o="2">o:v</y><o:z/></o:x></B>`
  expect inserted(`<a:x xmlns:a="1"><y xmlns:o="2" a:b="o:v"/><a:z/></a:x>`, `<B xmlns:o="1"/>`)
    == `<B xmlns:o="1"><o:x xmlns:a="1"><y xmlns:o="2" a:b="o:v"/><o:z/></o:x></B>`
}

test "a prefix stays hidden below a declaration of it that's left out" {
  expect inserted(`<x xmlns:o="2">o:v<a:y xmlns:a="1" xmlns:o="1"/></x>`, `<B xmlns:o="1"/>`)
    == `<B xmlns:o="1"><x xmlns:o="2">o:v<a:y xmlns:a="1"/></x></B>`
}

test "a mentioned declaration from an ancestor hides a prefix in all of the element" {
  expect inserted(
    `<e xmlns:a="1" xmlns:o="2"><a:m><n>o:v</n></a:m></e>`,
    `<body xmlns:o="1"/>`,
    element: "m",
  ) == `<body xmlns:o="1"><a:m xmlns:a="1" xmlns:o="2"><n>o:v</n></a:m></body>`
}

test "each element takes the envelope's best prefix at its own place" {
  envelope = `<B xmlns:a="urn:1"><C xmlns:z="urn:1" xmlns:b="urn:1"/></B>`
  sources = [`<p:x xmlns:p="urn:1"/>`, `<a:y xmlns:a="urn:1"/>`]
  edits = [add(:before(2), 1), add(:last_in(2), 1), add(:last_in(2), 1, 1)]
  expect rewritten(envelope, sources, edits)
    == `<B xmlns:a="urn:1"><a:x/><C xmlns:z="urn:1" xmlns:b="urn:1"><z:x/><a:y/></C></B>`
}

// A rewrite keeps what it finds out about a prefix of over 100 bytes.
test "a long prefix is given up, renamed, shared or declared, as each place needs" {
  long = "p".repeat(each(100, 101))
  envelope = `<B><a xmlns:o="urn:1"/><b xmlns:P="urn:2"/><c xmlns:P="urn:1"/><d/></B>`
  source = `<P:x xmlns:P="urn:1"/>`
  edits = [2, 3, 4, 5].map(parent => add(:last_in(parent), 1))
  expected = `<B><a xmlns:o="urn:1"><o:x/></a><b xmlns:P="urn:2"><P1:x xmlns:P1="urn:1"/></b>`
    + `<c xmlns:P="urn:1"><P:x/></c><d><P:x xmlns:P="urn:1"/></d></B>`

  expect rewritten(envelope.replace("P", long), [source.replace("P", long)], edits, roomy)
    == expected.replace("P", long)
}
