// A lifted element has all of its content, and just the declarations that it needs.

import ./helpers { lifted, outline, roomy, with_subset }
import ../../xmlfrag { parse }

test "an element takes its content, and nothing from around it" {
  xml = `<!DOCTYPE e [<!ENTITY t "&lt;">]><e>1<m x='&t;'>&t;<!--c--><?p d?><n></n></m>2</e>`
  expect lifted(xml, "m") == `<m x="&lt;">&lt;<!--c--><?p d?><n/></m>`
}

test "the ancestors' declarations that are used go on the new root" {
  xml = `<e xmlns="D" xmlns:a="A" xmlns:b="B" xmlns:c="C"><a:m><n/><n b:x=""/></a:m><c:o/></e>`
  expect lifted(xml, "m") == `<a:m xmlns="D" xmlns:a="A" xmlns:b="B"><n/><n b:x=""/></a:m>`
}

test "only the nearest declaration of a prefix is used" {
  expect lifted(`<e xmlns:a="1"><f xmlns:a="2"><a:m/></f></e>`, "m") == `<a:m xmlns:a="2"/>`
  expect lifted(`<e xmlns:a="1"><m><a:n xmlns:a="2"/></m></e>`, "m") == `<m><a:n xmlns:a="2"/></m>`
  expect lifted(`<e xmlns:a="1"><m><a:n xmlns:a="2"/><a:o/></m></e>`, "m")
    == `<m xmlns:a="1"><a:n xmlns:a="2"/><a:o/></m>`
}

test "a declaration that's unused or repeats another is left out" {
  expect lifted(`<a:m xmlns:a="A" xmlns:b="B"><a:n xmlns:a="A" xmlns="D"/></a:m>`)
    == `<a:m xmlns:a="A"><a:n/></a:m>`
  expect lifted(`<e xmlns="D"><m xmlns="" x=""/></e>`, "m") == `<m x=""/>`
  expect lifted(`<m xmlns:xml="http://www.w3.org/XML/1998/namespace" xml:lang="en"/>`)
    == `<m xml:lang="en"/>`
}

test "an element in no namespace stays in none" {
  expect lifted(`<e xmlns="D"><m><n xmlns=""/></m></e>`, "m") == `<m xmlns="D"><n xmlns=""/></m>`
}

test "a namespace's name is escaped" {
  expect lifted(`<e xmlns='"&amp;&#10;'><m/></e>`, "m") == `<m xmlns="&quot;&amp;&#10;"/>`
}

test "only an element can be lifted" {
  expect parse("<a>text<!--c--></a>", roomy).lift(each(-1, 0, 2, 3, 4)) fails :not_an_element
}

test "a comment or an instruction from an entity is the same after a move" {
  markup = each("<!--1&#13;2-->", "<?p 1&#13;&#10;2?>")
  xml = with_subset("<!ENTITY e '{markup}'>", "<m>&e;</m>")
  expect outline(lifted(xml, "m")) == outline(xml)
}

test "any text survives a move" (chars: List<Char>) {
  allowed =
    chars.filter(c => c is '\t' | '\n' | '\r' or (Int(c) >= 32 and Int(c) is not 0xFFFE | 0xFFFF))
  written = allowed.map(c => "&#{Int(c)};").join("")
  moved = parse(parse("<a x='{written}'>.{written}</a>", roomy).lift(1), roomy)
  expect moved.attribute(1, 0)?.value == Text.from_chars(allowed)
  expect moved.node(2)?.text == ".{Text.from_chars(allowed)}"
}
