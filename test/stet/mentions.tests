// A prefix that's mentioned anywhere in a value or a text keeps its namespace in a move.

import ./helpers { inserted, lifted }

test "a prefix in a longer value takes its declaration along" {
  around = `<E xmlns:enc="urn:enc" xmlns:xsd="urn:xsd" xmlns:u="urn:u">`
  expect lifted(around + `<list enc:arrayType="xsd:int[2]"/></E>`, "list")
    == `<list xmlns:enc="urn:enc" xmlns:xsd="urn:xsd" enc:arrayType="xsd:int[2]"/>`
}

test "a mentioned prefix isn't renamed, and hides the envelope's" {
  expect inserted(
    `<E xmlns:m="urn:orders"><m:rule path="/m:order/m:id"/></E>`,
    `<B xmlns:m="urn:routing"/>`,
    element: "rule",
  ) == `<B xmlns:m="urn:routing"><m:rule xmlns:m="urn:orders" path="/m:order/m:id"/></B>`
}

test "one text can mention several prefixes" {
  around = `<E xmlns:a="urn:a" xmlns:b="urn:b" xmlns:c="urn:c" xmlns:child="urn:d">`
  expect lifted(around + `<f>child::a:x[@b:y]/c:*</f></E>`, "f")
    == `<f xmlns:a="urn:a" xmlns:b="urn:b" xmlns:c="urn:c">child::a:x[@b:y]/c:*</f>`
}

test "near misses, comments, instructions and declarations mention nothing" {
  child = `<k:f xmlns:k="m:k" u="http://x/item:a">m: 1, m:2, a.m:b<!--m:c--><?t m:d?></k:f>`
  expect lifted("<E xmlns:m=\"urn:m\" xmlns:http=\"urn:h\">{child}</E>", "f") == child
}

test "a mention refers to the innermost declaration of its prefix" {
  expect inserted(
    `<E xmlns:m="urn:1"><m:a><b xmlns:m="urn:2">sum(m:x)</b></m:a></E>`,
    `<B xmlns:m="urn:3"/>`,
    element: "a",
  ) == `<B xmlns:m="urn:3"><m1:a xmlns:m1="urn:1"><b xmlns:m="urn:2">sum(m:x)</b></m1:a></B>`
}

test "a mention is found in the text as the tree holds it" {
  doctype = `<!DOCTYPE E [<!ENTITY p "é">]>`
  expect lifted(doctype + `<E xmlns:é="urn:e"><f>/&p;&#58;<![CDATA[a<1]]></f></E>`, "f")
    == `<f xmlns:é="urn:e">/é:a&lt;1</f>`
}

test "a default attribute can mention a prefix" {
  expect lifted(`<!DOCTYPE E [<!ATTLIST f x CDATA "/m:a">]><E xmlns:m="M"><f/></E>`, "f")
    == `<f xmlns:m="M" x="/m:a"/>`
}

test "a prefix with no colon, or a mention that a comment cuts in two, isn't noticed" {
  child = each(`<f Ignorable="w14"/>`, `<f>w14<!---->:a</f>`, `<f>w14:<!---->a</f>`)
  expect lifted("<E xmlns:w14='W'>{child}</E>", "f") == child
}
