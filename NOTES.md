# Notes

## Open questions
None.

## Rules that must always hold
1. A lift, an insert or a rewrite never changes the namespace of any element, attribute or mention, nor any text or value. README.md says what a mention is. A prefix that the library makes up never changes what a value or a text mentions.
2. An insert or a rewrite makes every edit exactly once, or is refused. All of the envelope that no edit takes out is kept, in order and unchanged, even a declaration that nothing uses.
3. A lifted element carries the namespace declarations that a name, a mention or an `xsi:type` in it needs, and no others.
4. Each element in a rewrite gets the prefixes and declarations that a lone insert at its place would give it.
5. Expanded text never exceeds my byte budget, and a rewrite's text never exceeds my limit.
6. External entities are always refused. No document makes the library open a file or a connection.
7. Only well-formed XML gives me a tree, and a mismatched tag is reported with the positions of both tags.
8. If I use heaps and threads as README.md says, no message crashes or hangs my daemon, or spoils another's result.
9. What an element has in its source, but which isn't written, may cost time once in a rewrite, and not again for each edit that uses it.

## Other rules

### Reading
- Documents are XML 1.0, fifth edition, with namespaces. One that says it's version 1.1 is read as 1.0.
- Input may be UTF-8, UTF-16, ISO-8859-1 or US-ASCII. Another encoding is refused, and so is a declaration that the bytes contradict.
- Lines and columns start at 1, and a column counts characters. A tag's position is that of its `<`. A fault inside an entity is placed at the reference in the document, and going over the budget is placed where reading stopped.
- An element that's never closed is reported with both positions too. An end tag that's itself ill-formed, as in `</b c>` or `</b:>`, or that comes after the root, has only one.
- A negative budget refuses every document.
- Declaring an external entity refuses the document, even if it's never used. So does a DOCTYPE that names an external DTD.
- A DOCTYPE's internal entities, default attributes and token types are applied, but nothing is validated against it.
- An entity that isn't declared is always an error, and the five built-in ones can't be redefined.
- A standalone document can't refer to a general entity that only a parameter entity declares, except from inside one. expat is stricter than XML here, and refuses a few that we accept.
- Neighboring text, CDATA sections and references become one text node. White space inside the root is kept.
- A carriage return that an entity puts in a comment or an instruction is read as a line end, like one that's written there, since XML couldn't escape it in a move.

### Moving
- Output is UTF-8, and never has a DOCTYPE, not even an envelope's. It has the same content as the input, but not the same bytes: declarations come before attributes, quotes are double, CDATA is escaped, and an empty element is `<a/>`. A signature over the original bytes won't survive.
- The budget doesn't limit what `lift` and `insert` write, which escaping can make six times as large, and a long prefix of the envelope's larger still.
- The declarations that a moved element needs from its ancestors go on that element. Those inside it stay where they are, unless they're unused or already in force.
- `xml:lang`, `xml:space` and `xml:base` on an element's ancestors don't move with it, and those of its new envelope apply to it. A value such as `p:x`, whose prefix wasn't declared, mentions nothing, and gets whatever the envelope has for `p` at its new place.
- Where a mentioned declaration hides the envelope's prefix for a namespace, a name is written as if the envelope had no prefix for it, even if the envelope has a second one. Names elsewhere in the moved element still take the prefix.
- A prefix clashes if the envelope binds it to another namespace at the place of insertion. If it's renamed, `p` becomes the first of `p1`, `p2` and so on that's free, and one that was given up for the envelope's isn't free. The default namespace is declared again if it differs.
- The time that a move takes is in proportion to the document's size and the text written, however many mentions it has.

### Rewriting
- A replacement's place is before the node that it replaces. Elements that are added at the same place come in the list's order, and ahead of the replacement of the node that they're before. Otherwise the list's order makes no difference to the text.
- An edit that names a source which isn't in the list is refused as `not_an_element`.
- Refusing a rewrite as too large doesn't cost the time of writing it.

### The sample caller
- A Body is a child of the root, in the root's namespace. A message with a second Body is refused before either is looked into, with `FILE: there's more than one Body`. Of an envelope's, the first is used.
- With an envelope, it moves all the child elements of the message's Body, in order, to the end of the envelope's Body. Without one, it refuses several: it prints nothing, says `FILE: the Body holds more than one element`, and exits with 1. Either way, text, comments and instructions beside the elements are passed over, and a Body with no element is refused.
- It gives up on a result of more than 256 MB in an envelope, with `FILE: the result is too large`. It also gives up on a message that needs more than 256 MB of memory, or 512 MB with that result, and on an envelope that needs more than 256 MB of its own. A MB is 2^20 bytes here.
