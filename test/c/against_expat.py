"""Compares the library with expat, on samples, damaged copies of them, and documents made of entities.

The two have to accept the same documents and find the same trees, and expat has to find the same
element in whatever the library lifts or inserts. Each prefix that a value or a text mentions has to
keep its namespace too.

    against_expat.py DUMP [COUNT]
"""
import random
import re
import subprocess
import sys
from xml.parsers import expat

SAMPLES = [
    """<?xml version="1.0" standalone='no'?><!--c--><?p d?><a x='1' y = "&lt;\t&#10;">é\r\n<b/></a> """,
    """<p:a xmlns:p="P" xmlns="D"><b p:x="" x="p:v"><p:c xmlns:p="Q" xmlns=""><d xml:lang="en"/>"""
    """</p:c></b><q:e xmlns:q="P" p:y="" q:z=""/></p:a>""",
    """<a>x<![CDATA[<&]]]]>&#x5D;&gt;<!-- - --><?p  ? ?>&quot;]]&#13;</a>""",
    """<!DOCTYPE a [<!ENTITY e "x&f;<b y='&f;'>&#38;#60;</b>"><!ENTITY f '&#9;"'>]><a z="&f;">&e;&f;</a>""",
    """<!DOCTYPE a [<!ATTLIST a x CDATA " 1 " y NMTOKENS ' m  n ' z (m|n) #IMPLIED>"""
    """<!ATTLIST p:b xmlns:p CDATA #FIXED "P" n NOTATION (g) #REQUIRED>]><a z=" m"><p:b/></a>""",
    """<!DOCTYPE a [<!ELEMENT a (b?,(c|d)*,e+)> <!ELEMENT b (#PCDATA|c)*><!ELEMENT c EMPTY>"""
    """<!NOTATION g PUBLIC "g" 'h'><!--c--><?p d?>] ><a/>""",
    """<!DOCTYPE a [<!ENTITY % p "<!ENTITY e 'x'>"><!ENTITY % q ' &#37;p; '>%q;]><a>&e;</a>""",
    """<a xmlns:p="P" xmlns:q="Q"><b>p:v</b><q:c p:x="q:v"> p:v <p:d xmlns:p="E"/>q:v</q:c></a>""",
    """<p:a xmlns:p="P" xmlns:q="Q" xmlns:é="R"><p:b x="/p:v[q:*]"/><q:c>f::é:v|p:q:v, x-q:v</q:c></p:a>""",
]

# It binds the samples' prefixes to other namespaces, and has taken their first replacements.
ENVELOPE = """<p:e xmlns="E" xmlns:p="E" xmlns:q="P" xmlns:p1="Q" q:x="p1:v">q:v</p:e>"""

# A run of name characters that looks like a prefix. It knows only the characters that are drawn here.
MENTION = re.compile(r"([\w😀.-]+):(?=[*😀]|[^\W\d])")

PIECES = list("<>&;'\"=/!?-[]():|,*%# \n\rabefpqx1é\x01") + [
    "<b>", "</b>", "<b/>", "&e;", "&f;", "%p;", "&#60;", "&#38;", "]]>", "--", "p:", "xml", "xmlns",
    " xmlns=''", " xmlns:p='Q'", " xmlns:q='P'", " x='2'", " p:x='2'", " SYSTEM ",
]


def damaged(rng):
    text = rng.choice(SAMPLES)
    for _ in range(rng.randint(1, 3)):
        at, other = rng.randrange(len(text)), rng.randrange(len(text))
        piece = rng.choice(["", rng.choice(PIECES), text[other : other + rng.randint(1, 12)]])
        text = text[:at] + piece + text[at + rng.choice([0, 0, 1, 1, 2, 6]) :]
    return text


class Assembled:
    """Draws a document that's mostly made of entities, which can hold what can't be written directly.

    It refers only to entities that it has declared, since expat skips some that aren't.
    """

    CHARACTERS = list("x \t\n\r>]?é😀\x85") + ["\r\n", "p:v", "&#13;", "&#10;", "&#9;", "&lt;", "&#38;"]

    def __init__(self, rng):
        self.rng, self.references, self.count = rng, [], 0

    def document(self):
        start = self.rng.choice(["", *(f"<?xml version='1.0' standalone='{word}'?>" for word in ["yes", "no"])])
        return f"{start}<!DOCTYPE a [{self.subset(2)}{self.subset(1)}]><a xmlns:p='P'>{self.content(2)}</a>"

    def some(self, *makers):
        return "".join(self.rng.choice(makers)() for _ in range(self.rng.randint(0, 3)))

    def text(self):
        return self.some(lambda: self.rng.choice(self.CHARACTERS + 3 * self.references))

    def content(self, depth):
        return self.some(
            self.text,
            lambda: f"<!--{self.text()}-->",
            lambda: f"<?t {self.text()}?>",
            lambda: f"<![CDATA[{self.text()}]]>",
            lambda: f"<p:b x='{self.text()}'>{self.content(depth - 1) if depth else ''}</p:b>",
        )

    def subset(self, depth):
        def general():
            name, declaration = self.entity("", self.rng.choice([self.text(), self.content(1)]))
            self.references.append(f"&{name};")
            return declaration

        def parameter():
            name, declaration = self.entity("% ", self.subset(depth - 1) if depth else "")
            return f"{declaration}%{name};"

        def default():
            kind = self.rng.choice(["CDATA", "NMTOKENS"])
            return f"<!ATTLIST p:b {self.rng.choice(['x', 'p:y'])} {kind} '{self.text()}'>"

        return self.some(general, general, parameter, default)

    def entity(self, mark, replacement):
        self.count += 1
        literal = re.sub('[&%"\r]', lambda found: f"&#{ord(found[0])};", replacement)
        return f"e{self.count}", f'<!ENTITY {mark}e{self.count} "{literal}">'


def node(kind, name="", text="", attributes=()):
    namespace, _, local = name.rpartition("\x01")
    return (kind, namespace, local, text, list(attributes), [])


def read_with_expat(data, scopes=None):
    """Returns a document's tree, or None if it's refused.

    It adds each element's bindings to `scopes`, under the id() of that element.
    """
    stack, in_doctype, declared = [node("document")], [], {}
    scopes = {} if scopes is None else scopes

    def add(child):
        if not in_doctype:
            stack[-1][5].append(child)

    def start(name, flat):
        attributes = [node("", key, value)[1:4] for key, value in zip(flat[::2], flat[1::2])]
        add(node("element", name, "", attributes))
        stack.append(stack[-1][5][-1])
        scopes[id(stack[-1])] = {**scopes.get(id(stack[-2]), {}), **declared}
        declared.clear()

    def text(piece):
        siblings = stack[-1][5]
        before = siblings.pop()[3] if siblings and siblings[-1][0] == "text" else ""
        add(node("text", "", before + piece))

    def refuse_if(condition):
        if condition:
            raise expat.ExpatError()

    def start_doctype(name, system_id, *_):
        refuse_if(system_id is not None)
        in_doctype.append(True)

    parser = expat.ParserCreate(namespace_separator="\x01")
    parser.ordered_attributes = True
    parser.SetParamEntityParsing(expat.XML_PARAM_ENTITY_PARSING_ALWAYS)
    parser.StartElementHandler, parser.EndElementHandler = start, lambda _: stack.pop()
    parser.StartNamespaceDeclHandler = declared.__setitem__
    parser.CharacterDataHandler = text
    parser.CommentHandler = lambda content: add(node("comment", "", content))
    parser.ProcessingInstructionHandler = lambda target, rest: add(node("instruction", target, rest))
    parser.StartDoctypeDeclHandler, parser.EndDoctypeDeclHandler = start_doctype, in_doctype.clear

    # By itself, expat lets external and undeclared entities pass, and doesn't check the version.
    parser.EntityDeclHandler = lambda name, is_parameter, value, *_: refuse_if(value is None)
    parser.SkippedEntityHandler = lambda *_: refuse_if(True)
    parser.XmlDeclHandler = lambda version, *_: refuse_if(not re.fullmatch(r"1\.[0-9]+", version))
    try:
        parser.Parse(data, True)
    except expat.ExpatError:
        return None
    return stack[0]


def read_dump(fields, kind, moves):
    """Reads one node of dump.c's output, and adds each element's three moves to `moves`."""
    tree = (kind, next(fields), next(fields), next(fields), [], [])
    while (word := next(fields)) != "end":
        if word == "attribute":
            tree[4].append((next(fields), next(fields), next(fields)))
        else:
            tree[5].append(read_dump(fields, word, moves))
    if kind == "element":
        moves.append((tree, next(fields), next(fields), next(fields)))
    return tree


def elements(tree):
    """Lists the elements in a tree, each after its descendants, as dump.c does."""
    inner = [element for child in tree[5] for element in elements(child)]
    return inner + [tree] if tree[0] == "element" else inner


def root(document):
    return elements(document)[-1]


def value_namespaces(tree, scopes):
    """Lists the namespace of each prefix in a value or a text, or None if it's undeclared."""
    return [
        scopes[id(element)].get(prefix)
        for element in elements(tree)
        for value in [each[2] for each in element[4]] + [each[3] for each in element[5] if each[0] == "text"]
        for prefix in MENTION.findall(value)
    ]


def is_moved(element, namespaces, envelope, written):
    """Says whether `written` is the element, either alone or at the end of the envelope's root."""
    scopes = {}
    found = read_with_expat(written, scopes)
    if envelope:
        top = [(*each[:5], each[5] + [element]) if each[0] == "element" else each for each in envelope[5]]
    else:
        top = [element]
    if found != (*node("document")[:5], top):
        return False
    moved = root(found)[5][-1] if envelope else root(found)
    return all(was in (None, now) for was, now in zip(namespaces, value_namespaces(moved, scopes), strict=True))


def difference(data, fields, envelope):
    scopes = {}
    expected = read_with_expat(data, scopes)
    if next(fields) == "refused":
        message = next(fields)
        return expected and f"only expat accepts it: {message}"

    moves = []
    tree = read_dump(fields, "document", moves)
    if tree != expected:
        return f"the library finds {tree}, and expat finds {expected}"

    for original, (element, *texts) in zip(elements(expected), moves, strict=True):
        namespaces = value_namespaces(original, scopes)
        for around, written in zip([None, tree, envelope], texts):
            if not is_moved(element, namespaces, around, written):
                return f"an element is moved as {written!r}"


def main(dump, count="115000"):
    rng = random.Random(1)
    documents = [text.encode(encoding) for text in SAMPLES for encoding in ["utf-8", "utf-16"]]
    assert all(read_with_expat(data) for data in documents)
    documents += [damaged(rng).encode() for _ in range(int(count))]
    documents += [Assembled(rng).document().encode() for _ in range(int(count) // 10)]

    request = b"".join(b"%d\n%s" % (len(data), data) for data in documents)
    output = subprocess.run([dump, ENVELOPE], input=request, stdout=subprocess.PIPE, check=True).stdout
    fields = iter(output.decode().split("\0"))
    envelope = read_with_expat(ENVELOPE)
    failures = [(data, why) for data in documents if (why := difference(data, fields, envelope))]
    for data, why in failures[:20]:
        print(f"{data!r}\n    {why}")
    refused = output.count(b"refused\0")
    print(f"{len(failures)} of {len(documents)} documents differ from expat. {refused} were refused.")
    return 1 if failures else 0


sys.exit(main(*sys.argv[1:]))
