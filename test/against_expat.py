"""Compares the library with expat, on sample documents and on damaged copies of them.

The two have to accept the same documents and find the same trees, and expat has to find the same
element in whatever the library lifts or inserts.

    against_expat.py DUMP [COUNT]
"""
import random
import re
import subprocess
import sys
from xml.parsers import expat

SAMPLES = [
    """<?xml version="1.0" standalone='no'?><!--c--><?p d?><a x='1' y = "&lt;\t&#10;">é\r\n<b/></a> """,
    """<p:a xmlns:p="P" xmlns="D"><b p:x="" x="p:v"><p:c xmlns:p="Q" xmlns=""><d xml:lang="en"/>"""
    """</p:c></b><q:e xmlns:q="P" p:y="" q:z=""/></p:a>""",
    """<a>x<![CDATA[<&]]]]>&#x5D;&gt;<!-- - --><?p  ? ?>&quot;]]&#13;</a>""",
    """<!DOCTYPE a [<!ENTITY e "x&f;<b y='&f;'>&#38;#60;</b>"><!ENTITY f '&#9;"'>]><a z="&f;">&e;&f;</a>""",
    """<!DOCTYPE a [<!ATTLIST a x CDATA " 1 " y NMTOKENS ' m  n ' z (m|n) #IMPLIED>"""
    """<!ATTLIST p:b xmlns:p CDATA #FIXED "P" n NOTATION (g) #REQUIRED>]><a z=" m"><p:b/></a>""",
    """<!DOCTYPE a [<!ELEMENT a (b?,(c|d)*,e+)> <!ELEMENT b (#PCDATA|c)*><!ELEMENT c EMPTY>"""
    """<!NOTATION g PUBLIC "g" 'h'><!--c--><?p d?>] ><a/>""",
    """<!DOCTYPE a [<!ENTITY % p "<!ENTITY e 'x'>"><!ENTITY % q ' &#37;p; '>%q;]><a>&e;</a>""",
]

PIECES = list("<>&;'\"=/!?-[]():|,*%# \n\rabefpqx1é\x01") + [
    "<b>", "</b>", "<b/>", "&e;", "&f;", "%p;", "&#60;", "&#38;", "]]>", "--", "p:", "xml", "xmlns",
    " xmlns=''", " xmlns:p='Q'", " xmlns:q='P'", " x='2'", " p:x='2'", " SYSTEM ",
]


def damaged(rng):
    text = rng.choice(SAMPLES)
    for _ in range(rng.randint(1, 3)):
        at, other = rng.randrange(len(text)), rng.randrange(len(text))
        piece = rng.choice(["", rng.choice(PIECES), text[other : other + rng.randint(1, 12)]])
        text = text[:at] + piece + text[at + rng.choice([0, 0, 1, 1, 2, 6]) :]
    return text


def node(kind, name="", text="", attributes=()):
    namespace, _, local = name.rpartition("\x01")
    return (kind, namespace, local, text, list(attributes), [])


def read_with_expat(data):
    """Returns a document's tree, or None if it's refused."""
    stack, in_doctype = [node("document")], []

    def add(child):
        if not in_doctype:
            stack[-1][5].append(child)

    def start(name, flat):
        attributes = [node("", key, value)[1:4] for key, value in zip(flat[::2], flat[1::2])]
        add(node("element", name, "", attributes))
        stack.append(stack[-1][5][-1])

    def text(piece):
        siblings = stack[-1][5]
        before = siblings.pop()[3] if siblings and siblings[-1][0] == "text" else ""
        add(node("text", "", before + piece))

    def refuse_if(condition):
        if condition:
            raise expat.ExpatError()

    def start_doctype(name, system_id, *_):
        refuse_if(system_id is not None)
        in_doctype.append(True)

    parser = expat.ParserCreate(namespace_separator="\x01")
    parser.ordered_attributes = True
    parser.SetParamEntityParsing(expat.XML_PARAM_ENTITY_PARSING_ALWAYS)
    parser.StartElementHandler, parser.EndElementHandler = start, lambda _: stack.pop()
    parser.CharacterDataHandler = text
    parser.CommentHandler = lambda content: add(node("comment", "", content))
    parser.ProcessingInstructionHandler = lambda target, rest: add(node("instruction", target, rest))
    parser.StartDoctypeDeclHandler, parser.EndDoctypeDeclHandler = start_doctype, in_doctype.clear

    # By itself, expat lets external and undeclared entities pass, and doesn't check the version.
    parser.EntityDeclHandler = lambda name, is_parameter, value, *_: refuse_if(value is None)
    parser.SkippedEntityHandler = lambda *_: refuse_if(True)
    parser.XmlDeclHandler = lambda version, *_: refuse_if(not re.fullmatch(r"1\.[0-9]+", version))
    try:
        parser.Parse(data, True)
    except expat.ExpatError:
        return None
    return stack[0]


def read_dump(fields, kind, moves):
    """Reads one node of dump.c's output, and adds each element's two moves to `moves`."""
    tree = (kind, next(fields), next(fields), next(fields), [], [])
    while (word := next(fields)) != "end":
        if word == "attribute":
            tree[4].append((next(fields), next(fields), next(fields)))
        else:
            tree[5].append(read_dump(fields, word, moves))
    if kind == "element":
        moves.append((tree, next(fields), next(fields)))
    return tree


def difference(data, fields):
    expected = read_with_expat(data)
    if next(fields) == "refused":
        message = next(fields)
        return expected and f"only expat accepts it: {message}"

    moves = []
    tree = read_dump(fields, "document", moves)
    if tree != expected:
        return f"the library finds {tree}, and expat finds {expected}"

    for element, lifted, inserted in moves:
        if read_with_expat(lifted) != (*tree[:5], [element]):
            return f"an element is lifted as {lifted!r}"
        top = [(*each[:5], each[5] + [element]) if each[0] == "element" else each for each in tree[5]]
        if read_with_expat(inserted) != (*tree[:5], top):
            return f"an element is inserted as {inserted!r}"


def main(dump, count="100000"):
    rng = random.Random(1)
    documents = [text.encode(encoding) for text in SAMPLES for encoding in ["utf-8", "utf-16"]]
    assert all(read_with_expat(data) for data in documents)
    documents += [damaged(rng).encode() for _ in range(int(count))]

    request = b"".join(b"%d\n%s" % (len(data), data) for data in documents)
    output = subprocess.run([dump], input=request, stdout=subprocess.PIPE, check=True).stdout
    fields = iter(output.decode().split("\0"))
    failures = [(data, why) for data in documents if (why := difference(data, fields))]
    for data, why in failures[:20]:
        print(f"{data!r}\n    {why}")
    refused = output.count(b"refused\0")
    print(f"{len(failures)} of {len(documents)} documents differ from expat. {refused} were refused.")
    return 1 if failures else 0


sys.exit(main(*sys.argv[1:]))
