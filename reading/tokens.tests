test "a name ends at the first character that can't be in one" {
  var input = scan.new("soap:Body id")
  expect qualified_name(edit input) == "soap:Body"
  expect input.rest == " id"
}

test "a colon only comes between a prefix and a local name" {
  var input = scan.new(each("a:", "a:b:c", "a::b", "a:1"))
  expect qualified_name(edit input) fails Fault { problem: :bad_namespace, .. }
}

test "a value ends at the kind of quote that began it" {
  var input = scan.new(`'a"b'"c'd""e`)
  expect quoted(edit input) == `a"b`
  expect quoted(edit input) == "c'd"
  expect quoted(edit input) fails Fault { problem: :malformed, at: 11, .. }
}

test "a comment can't contain two hyphens" {
  var good = scan.new("<!-- a-b -->"), bad = scan.new(each("<!-- a--b -->", "<!--a--->", "<!-->"))
  expect comment(edit good) == " a-b "
  expect comment(edit bad) fails Fault { problem: :malformed, .. }
}

test "an instruction has a target, which can't be xml" {
  var input = scan.new("<?xml-style  a?b ?><?go?><?XmL a?>")
  expect instruction(edit input) == ("xml-style", "a?b ")
  expect instruction(edit input) == ("go", "")
  expect instruction(edit input) fails Fault { problem: :malformed, at: 25, .. }
}

test "a reference is to a character or an entity" {
  var input = scan.new("&#233;&#x1F600;&#000000000000000000000065;&total;")
  expect reference(edit input) == :character('é')
  expect reference(edit input) == :character('😀')
  expect reference(edit input) == :character('A')
  expect reference(edit input) == :entity("total")
}

test "a reference to a character that XML forbids is refused" {
  digits = each("", "0", "8", "1a", "X41", "xD800", "xFFFE", "x110000", "99999999999999999999")
  var input = scan.new("&#{digits};")
  expect reference(edit input) fails Fault { problem: :malformed, at: 0, .. }
}
