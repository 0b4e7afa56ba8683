// A prefix that's mentioned anywhere in a value or a text keeps its namespace in a move.

import ./helpers { inserted, lifted, rewritten }

const xsi = `xmlns:i="http://www.w3.org/2001/XMLSchema-instance"`

test "a value or a text that's a prefixed name takes its declaration along" {
  expect lifted(`<e xmlns:p="P" xmlns:q="Q"><m x="p:a"> q:b </m></e>`, "m")
    == `<m xmlns:p="P" xmlns:q="Q" x="p:a"> q:b </m>`
  expect lifted(`<m xmlns:p="P">p<![CDATA[:]]>&#97;<n xmlns:p="Q"/></m>`)
    == `<m xmlns:p="P">p:a<n/></m>`
  expect lifted(`<e xmlns:p="P"><m x="p:a b"/></e>`, "m") == `<m xmlns:p="P" x="p:a b"/>`
}

test "a prefix in a longer value takes its declaration along" {
  around = `<E xmlns:enc="urn:enc" xmlns:xsd="urn:xsd" xmlns:u="urn:u">`
  expect lifted(around + `<list enc:arrayType="xsd:int[2]"/></E>`, "list")
    == `<list xmlns:enc="urn:enc" xmlns:xsd="urn:xsd" enc:arrayType="xsd:int[2]"/>`
}

test "one text can mention several prefixes" {
  around = `<E xmlns:a="urn:a" xmlns:b="urn:b" xmlns:c="urn:c" xmlns:child="urn:d">`
  expect lifted(around + `<f>child::a:x[@b:y]/c:*</f></E>`, "f")
    == `<f xmlns:a="urn:a" xmlns:b="urn:b" xmlns:c="urn:c">child::a:x[@b:y]/c:*</f>`
}

test "a mention refers to the innermost declaration of its prefix" {
  expect inserted(
    `<E xmlns:m="urn:1"><m:a><b xmlns:m="urn:2">sum(m:x)</b></m:a></E>`,
    `<B xmlns:m="urn:3"/>`,
    element: "a",
  ) == `<B xmlns:m="urn:3"><m1:a xmlns:m1="urn:1"><b xmlns:m="urn:2">sum(m:x)</b></m1:a></B>`
}

test "a mention is found in the text as the tree holds it" {
  doctype = `<!DOCTYPE E [<!ENTITY p "é">]>`
  expect lifted(doctype + `<E xmlns:é="urn:e"><f>/&p;&#58;<![CDATA[a<1]]></f></E>`, "f")
    == `<f xmlns:é="urn:e">/é:a&lt;1</f>`
}

test "a default attribute can mention a prefix" {
  expect lifted(`<!DOCTYPE E [<!ATTLIST f x CDATA "/m:a">]><E xmlns:m="M"><f/></E>`, "f")
    == `<f xmlns:m="M" x="/m:a"/>`
}

test "other values need no declaration" {
  value = each("p", "p:", "p:1", "p :a", "p://a", "q:a", "xml:a")
  expect lifted("<e xmlns:p='P'><m x='{value}'>{value}</m></e>", "m")
    == "<m x=\"{value}\">{value}</m>"
}

test "near misses, comments, instructions and declarations mention nothing" {
  child = `<k:f xmlns:k="m:k" u="http://x/item:a">m: 1, m:2, a.m:b<!--m:c--><?t m:d?></k:f>`
  expect lifted("<E xmlns:m=\"urn:m\" xmlns:http=\"urn:h\">{child}</E>", "f") == child
}

test "only a schema's type needs the default namespace without a prefix" {
  around = "<e xmlns='D' xmlns:p='P' {xsi}>"
  expect lifted("{around}<p:m i:type='T'/></e>", "m")
    == "<p:m xmlns=\"D\" xmlns:p=\"P\" {xsi} i:type=\"T\"/>"
  expect lifted("{around}<p:m type='T' p:type='T'>T</p:m></e>", "m")
    == `<p:m xmlns:p="P" type="T" p:type="T">T</p:m>`
  expect inserted("<i:m {xsi} i:type='T'/>", "<body xmlns='E'/>").contains(`<i:m xmlns="" `)
}

test "a prefix that a value needs isn't renamed" {
  expect inserted(`<p:m xmlns:p="A" xmlns:q="A" q:x="p:a"/>`, `<body xmlns:p="B" xmlns:q="B"/>`)
    == `<body xmlns:p="B" xmlns:q="B"><p:m xmlns:p="A" xmlns:q1="A" q1:x="p:a"/></body>`
}

test "a prefix that a text needs isn't renamed" {
  expect inserted(`<e xmlns:s="urn:a"><m>s:Server</m></e>`, `<body xmlns:s="urn:b"/>`, element: "m")
    == `<body xmlns:s="urn:b"><m xmlns:s="urn:a">s:Server</m></body>`
}

test "a mentioned prefix isn't renamed, and hides the envelope's" {
  expect inserted(
    `<E xmlns:m="urn:orders"><m:rule path="/m:order/m:id"/></E>`,
    `<B xmlns:m="urn:routing"/>`,
    element: "rule",
  ) == `<B xmlns:m="urn:routing"><m:rule xmlns:m="urn:orders" path="/m:order/m:id"/></B>`
}

// The rest are the limits that README.md lists.

test "a schema's own unprefixed names aren't noticed" {
  xml = `<xs:element xmlns:xs="urn:xs" xmlns="urn:orders" type="Order"/>`
  expect lifted(xml) == `<xs:element xmlns:xs="urn:xs" type="Order"/>`
}

test "a prefix with no colon, or a mention that a comment cuts in two, isn't noticed" {
  child = each(`<f Ignorable="w14"/>`, `<f>w14<!---->:a</f>`, `<f>w14:<!---->a</f>`)
  expect lifted("<E xmlns:w14='W'>{child}</E>", "f") == child
}

test "a mention straight after a minus isn't noticed" {
  expect lifted(`<E xmlns:m="urn:m" xmlns:n="urn:n"><x s="5-m:a" t="5 - n:a"/></E>`, "x")
    == `<x xmlns:n="urn:n" s="5-m:a" t="5 - n:a"/>`
}

test "a prefix that isn't declared still gets the envelope's meaning" {
  expect inserted(`<a t="p:x"/>`, `<B xmlns:p="urn:2"/>`) == `<B xmlns:p="urn:2"><a t="p:x"/></B>`
}

test "a removal can bring two texts together" {
  expect rewritten(`<B xmlns:p="P">x<!--c-->p:a</B>`, [], [:remove(3)]) == `<B xmlns:p="P">xp:a</B>`
}
