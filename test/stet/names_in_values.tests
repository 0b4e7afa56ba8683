import ./helpers { inserted, lifted, roomy }
import ../../xmlfrag { parse }

const xsi = `xmlns:i="http://www.w3.org/2001/XMLSchema-instance"`

test "a value or a text that's a prefixed name takes its declaration along" {
  expect lifted(`<e xmlns:p="P" xmlns:q="Q"><m x="p:a"> q:b </m></e>`, "m")
    == `<m xmlns:p="P" xmlns:q="Q" x="p:a"> q:b </m>`
  expect lifted(`<m xmlns:p="P">p<![CDATA[:]]>&#97;<n xmlns:p="Q"/></m>`)
    == `<m xmlns:p="P">p:a<n/></m>`
  expect lifted(`<e xmlns:p="P"><m x="p:a b"/></e>`, "m") == `<m xmlns:p="P" x="p:a b"/>`
}

test "other values need no declaration" {
  value = each("p", "p:", "p:1", "p :a", "p://a", "q:a", "xml:a")
  expect lifted("<e xmlns:p='P'><m x='{value}'>{value}</m></e>", "m")
    == "<m x=\"{value}\">{value}</m>"
}

test "only a schema's type needs the default namespace without a prefix" {
  around = "<e xmlns='D' xmlns:p='P' {xsi}>"
  expect lifted("{around}<p:m i:type='T'/></e>", "m")
    == "<p:m xmlns=\"D\" xmlns:p=\"P\" {xsi} i:type=\"T\"/>"
  expect lifted("{around}<p:m type='T' p:type='T'>T</p:m></e>", "m")
    == `<p:m xmlns:p="P" type="T" p:type="T">T</p:m>`
  expect inserted("<i:m {xsi} i:type='T'/>", "<body xmlns='E'/>").contains(`<i:m xmlns="" `)
}

test "a prefix that a value needs isn't renamed" {
  expect inserted(`<p:m xmlns:p="A" xmlns:q="A" q:x="p:a"/>`, `<body xmlns:p="B" xmlns:q="B"/>`)
    == `<body xmlns:p="B" xmlns:q="B"><p:m xmlns:p="A" xmlns:q1="A" q1:x="p:a"/></body>`
}

test "a prefix that a text needs isn't renamed" {
  expect inserted(`<e xmlns:s="urn:a"><m>s:Server</m></e>`, `<body xmlns:s="urn:b"/>`, element: "m")
    == `<body xmlns:s="urn:b"><m xmlns:s="urn:a">s:Server</m></body>`
}

test "a caller can resolve a value's prefix" {
  document = parse(`<a xmlns:p="A"><b xmlns:p="B" xmlns="D"/><c/></a>`, roomy)
  expect document.resolve_prefix(2, "p") == "B" and document.resolve_prefix(3, "p") == "A"
  expect document.resolve_prefix(2, "") == "D" and document.resolve_prefix(3, "") == ""
  expect document.resolve_prefix(2, "q") is none and document.resolve_prefix(4, "p") is none
}

test "a schema's own unprefixed names aren't noticed" {
  xml = `<xs:element xmlns:xs="urn:xs" xmlns="urn:orders" type="Order"/>`
  expect lifted(xml) == `<xs:element xmlns:xs="urn:xs" type="Order"/>`
}
