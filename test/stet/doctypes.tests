import ./helpers { expanded, refusal, refused, with_subset }
import ../../reading/faults { Problem }

test expanded {
  `<!ATTLIST a x CDATA "1" y CDATA #FIXED '2' z ID #IMPLIED>`, `<a x="0"/>`     => `a[x=0][y=2]()`
  `<!ATTLIST b x CDATA "1"><!ATTLIST b x ID "2" y ID "3" >`, `<a><b/></a>`      => `a(b[x=1][y=3]())`
  `<!ATTLIST a x CDATA #REQUIRED x CDATA "1"><!ATTLIST a>`, `<a/>`              => `a()`
  `<!ENTITY e " 1 "><!ATTLIST a x (1|b:c) "&e;">`, `<a/>`                       => `a[x=1]()`
  `<!ATTLIST a x NMTOKENS #IMPLIED y CDATA #IMPLIED>`, `<a x=" 1  2 " y=" 1"/>` => `a[x=1 2][y= 1]()`
  `<!ATTLIST a x NOTATION ( m | n ) #IMPLIED>`, `<a x=" m&#9;"/>`               => "a[x=m\t]()"
  `<!ATTLIST p:a xmlns:p CDATA "P" p:x CDATA "1">`, `<p:a/>`                    => `{P}a[{P}x=1]()`
  `<!ATTLIST a xmlns CDATA "A">`, `<a><a xmlns="B"/></a>`                       => `{A}a({B}a())`
}

test refused {
  `<!ATTLIST a x TEXT "1">`, `<a/>`                  => "malformed 1:28"
  `<!ATTLIST a x (1|) "1">`, `<a/>`                  => "malformed 1:31"
  `<!ATTLIST a x CDATA>`, `<a/>`                     => "malformed 1:33"
  `<!ATTLIST a x CDATA "<">`, `<a/>`                 => "malformed 1:35"
  `<!ATTLIST a x CDATA "&e;"><!ENTITY e "">`, `<a/>` => "undeclared_entity 1:35"
  `<!ATTLIST a p:x CDATA "1">`, `<a/>`               => "bad_namespace 2:1"
}

test "a default counts against the budget each time that it's used" {
  xml = with_subset(`<!ATTLIST b x CDATA "12345678">`, "<a>{"<b/>".repeat(10)}</a>")
  expect refusal(xml, 101) is none
  expect refusal(xml, 100) == (:over_budget, 2, 42)
}

test "an element's declaration is read, and isn't enforced" {
  model =
    each("EMPTY", "ANY ", "(#PCDATA)", "( #PCDATA | b |p:c )*", "(b)+", "( b? , ((c|d)* | e) ,f )")
  expect expanded("<!ELEMENT a {model}>", "<a><z/></a>") == "a(z())"
}

test "an element's declaration has to be well-formed" {
  model =
    each("", "b", "()", "(#PCDATA|b)", "(b|#PCDATA)", "(b,c|d)", "(b,(c|d)|e)", "((b)", "(b *)")
  expect refused("<!ELEMENT a {model}>", "<a/>").starts_with("malformed")
}

test "a notation isn't an external entity" {
  id = each(`SYSTEM "gif"`, `PUBLIC "-//GIF" `, `PUBLIC 'a' 'b'`)
  expect expanded("<!NOTATION gif {id}>", "<a/>") == "a()"
  expect refused(`<!NOTATION gif PUBLIC "<">`, "<a/>") == "malformed 1:36"
}

test "a parameter entity holds declarations, and references to others" {
  subset = """
    <!ENTITY % inner "<!ENTITY e 'x'>">
    <!ENTITY % e " &#37;inner; <!ATTLIST a y CDATA '&e;'> ">
    %e;%e;
    """

  expect expanded(subset, "<a>&e;</a>") == `a[y=x]("x")`
}

// Says why a document is refused, if it's standalone and a parameter entity declares its entity e.
fn standalone_problem(more: Str, root: Str) -> Problem? {
  xml = with_subset("<!ENTITY % p '<!ENTITY e \"x\">'>%p;{more}", root)
  expect refusal("<?xml version='1.0' standalone='no'?>{xml}") is none
  refusal("<?xml version='1.0' standalone='yes'?>{xml}")?.0
}

test standalone_problem {
  "", `<a/>`                           => none
  "", `<a>&e;</a>`                     => :undeclared_entity
  "", `<a x="&e;"/>`                   => :undeclared_entity
  `<!ENTITY f "&e;">`, `<a>&f;</a>`    => :undeclared_entity
  `<!ATTLIST a x CDATA "&e;">`, `<a/>` => :undeclared_entity
  `<!ENTITY % q "<!ATTLIST a x CDATA '&e;'>">%q;`, `<a/>` => none
  `<!ENTITY e "y">`, `<a>&e;</a>`      => none
  `<!ENTITY % q "<!ENTITY &#37; r ''>">%q;%r;`, `<a/>` => none
  `<!ENTITY f ""><!ENTITY % q "<!ENTITY f ''>">%q;`, `<a>&f;</a>` => none
}

test "a fault in a parameter entity is placed at the reference" {
  expect refused("%p;", "<a/>") == "undeclared_entity 1:14"
  expect refused("<!ENTITY % p '&#37;p;'>\n%p;", "<a/>") == "recursive_entity 2:1"
  expect refused("<!ENTITY % p '<!ELEMENT a'>\n%p; ANY>", "<a/>") == "malformed 2:1"
  expect refused("<!ENTITY % p ']>'>\n%p;", "<a/>") == "malformed 2:1"
}

test "an external entity can't be a parameter entity, or hide in one" {
  expect refused(`<!ENTITY % p SYSTEM "p.dtd">`, "<a/>") == "external_entity 1:27"
  expect refused("<!ENTITY % p '<!ENTITY e &#83;YSTEM \"e\">'>\n%p;", "<a/>")
    == "external_entity 2:1"
}

test "a bomb of parameter entities is refused" {
  var subset = "<!ENTITY % p0 ''>"
  for level in 1..=30 {
    subset.add("<!ENTITY % p{level} '{"&#37;p{level - 1};".repeat(10)}'>")
  }

  expect refusal(with_subset("{subset}\n%p30;", "<a/>"), 10_000) == (:over_budget, 2, 1)
}
