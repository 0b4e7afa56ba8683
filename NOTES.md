# Notes

## Open questions
None.

## Rules that must always hold
1. A lift, an insert or a rewrite never changes the namespace of any element, attribute or mention, nor any text or value. README.md says what a mention is. A prefix that the library makes up never changes what a value or a text mentions.
2. An insert or a rewrite makes every edit exactly once, or is refused. All of the envelope that no edit takes out is kept, in order and unchanged, even a declaration that nothing uses.
3. A lifted element carries the namespace declarations that a name, a mention or an `xsi:type` in it needs, and no others.
4. Each element in a rewrite gets the prefixes and declarations that a lone insert at its place would give it.
5. Expanded text never exceeds my byte budget, and a rewrite's text never exceeds my limit.
6. External entities are always refused. No document makes the library open a file or a connection.
7. Only well-formed XML gives me a tree, and a mismatched tag is reported with the positions of both tags.
8. If I use heaps and threads as README.md says, no message crashes or hangs my daemon, or spoils another's result.
9. What an element has in its source, but which isn't written, may cost time once in a rewrite, and not again for each edit that uses it.

## Other rules

### Reading
- Documents are XML 1.0, fifth edition, with namespaces. One that says it's version 1.1 is read as 1.0.
- Input may be UTF-8, UTF-16, ISO-8859-1 or US-ASCII. Another encoding is refused, and so is a declaration that the bytes contradict.
- Lines and columns start at 1, and a column counts characters. A tag's position is that of its `<`. A fault inside an entity is placed at the reference in the document, and going over the budget is placed where reading stopped.
- An element that's never closed is reported with both positions too. An end tag that's itself ill-formed, as in `</b c>` or `</b:>`, or that comes after the root, has only one.
- The budget counts names, values, namespace declarations, character data, comments and instructions, whether or not an entity made them. A UTF-8 document without a DOCTYPE always fits a budget of its own size, and a negative budget refuses every document.
- Declaring an external entity refuses the document, even if it's never used. So does a DOCTYPE that names an external DTD.
- A DOCTYPE's internal entities, default attributes and token types are applied, but nothing is validated against it.
- An entity that isn't declared is always an error, and the five built-in ones can't be redefined.
- A standalone document can't refer to a general entity that only a parameter entity declares, except from inside one. expat is stricter than XML here, and refuses a few that we accept.
- Neighboring text, CDATA sections and references become one text node. White space inside the root is kept.
- A carriage return that an entity puts in a comment or an instruction is read as a line end, like one that's written there, since XML couldn't escape it in a move.
- Looking things up allocates nothing, and takes little longer in a large document, though `find_child` goes through the parent's children. A document's names that are in one namespace all have the same `namespace_name.data`.

### Moving
- Output is UTF-8, and never has a DOCTYPE, not even an envelope's. It has the same content as the input, but not the same bytes: declarations come before attributes, quotes are double, CDATA is escaped, and an empty element is `<a/>`. A signature over the original bytes won't survive.
- The budget doesn't limit what `lift` and `insert` write, which escaping can make six times as large, and a long prefix of the envelope's larger still.
- The declarations that a moved element needs from its ancestors go on that element. Those inside it stay where they are, unless they're unused or already in force.
- `xml:lang`, `xml:space` and `xml:base` on an element's ancestors don't move with it, and those of its new envelope apply to it.
- A lifted element keeps its own prefixes. In an insert or a rewrite, a name takes the envelope's prefix for its namespace at that place, unless its own stands for that namespace there already. Of several, it takes the innermost, and the first of those on one element. Its own declaration is left out, unless a mention or another name still needs it.
- A mentioned declaration that clashes hides the envelope's prefix all through the element that it's written on. A name there is written as if the envelope had no prefix for its namespace, even if the envelope has a second one.
- A prefix clashes if the envelope binds it to another namespace at the place of insertion. Unless it's mentioned or can take the envelope's prefix, `p` becomes the first of `p1`, `p2` and so on that's free. A prefix that was given up for the envelope's isn't free, and nor is one that any value or text in the moved element would mention, were it declared.
- No name gains or loses a prefix, so the default namespace plays no part in those choices. It's declared again if it differs.
- The time that a move takes is in proportion to the document's size and the text written, however many mentions it has.

### Rewriting
- Every id means a document as it was read, whatever the other edits do. The envelope may be one of the sources.
- A replacement's place is before the node that it replaces. Elements that are added at the same place come in the list's order, and ahead of the replacement of the node that they're before. Otherwise the list's order makes no difference to the text.
- A refusal gives no text. It's for the first edit that's bad by itself, as `not_an_element` or else `bad_place`, or else for the first `conflict`, or else `too_large`. An edit whose source isn't in the list is `not_an_element`. One is in conflict if its place or node is inside an element that any edit takes out, or an earlier edit takes out the same node. The limit counts the XML declaration too.
- A rewrite's time grows with the envelope, the list, the elements moved and the text given, added together. Refusing one as too large doesn't cost the time of writing it.

### The sample caller
- A Body is a child of the root, in the root's namespace. A message with a second Body is refused before either is looked into, with `FILE: there's more than one Body`. Of an envelope's, the first is used.
- With an envelope, it moves all the child elements of the message's Body, in order, to the end of the envelope's Body. Without one, it refuses several: it prints nothing, says `FILE: the Body holds more than one element`, and exits with 1. Either way, text, comments and instructions beside the elements are passed over, and a Body with no element is refused.
- It gives up on a result of more than 256 MB in an envelope, with `FILE: the result is too large`. It also gives up on a message that needs more than 256 MB of memory, or 512 MB with that result, and on an envelope that needs more than 256 MB of its own. A MB is 2^20 bytes here.
