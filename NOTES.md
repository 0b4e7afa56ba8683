# Notes

## Open questions
1. **What should the sample caller do with a message that has a second Body?** SOAP allows only one. It reads the first, and passes over a second as it does a Header, so a payload there is dropped without a word. The alternative is to refuse such a message.

## Rules that must always hold
1. Moving an element never changes the namespace of any element or attribute within it.
2. Moving an element changes none of its text, and nothing in the envelope that it goes into.
3. A lifted element carries the namespace declarations that a name, a mention or an `xsi:type` in it needs, and no others.
4. Expanded text never exceeds my byte budget.
5. External entities are always refused. No document makes the library open a file or a connection.
6. A mismatched tag is reported with the positions of both tags.
7. Only well-formed XML gives me a tree, and no document crashes or hangs my daemon.
8. Every prefix that a value or a text mentions stands for the same namespace after a move as before it. README.md says what a mention is.

## Other rules
- Documents are XML 1.0, fifth edition, with namespaces. One that says it's version 1.1 is read as 1.0.
- Input may be UTF-8, UTF-16, ISO-8859-1 or US-ASCII. Another encoding is refused, and so is a declaration that the bytes contradict. Output is always UTF-8.
- Lines and columns start at 1, and a column counts characters. A tag's position is that of its `<`.
- A fault inside an entity is placed at the reference in the document. Going over the budget is placed where reading stopped.
- An element that's never closed is reported with both positions too. An end tag that's itself ill-formed, as in `</b c>` or `</b:>`, or that comes after the root, has only one.
- The budget counts all the text in the tree, whether or not an entity made it. The same number separately limits how much replacement text is read.
- The budget doesn't count the tree's structure. So 1,400 bytes can take 600 MB under a budget of 10 MB, and only a heap's `limit` stops that.
- The budget doesn't limit what `lift` and `insert` write, which escaping can make six times as large.
- Declaring an external entity refuses the document, even if it's never used. So does a DOCTYPE that names an external DTD.
- A negative budget refuses every document.
- A DOCTYPE's internal entities, default attributes and token types are applied, but nothing is validated against it. It's never written, not even for an envelope.
- An entity that isn't declared is always an error, and the five built-in ones can't be redefined.
- A standalone document can't refer to a general entity that only a parameter entity declares, except from inside one. expat is stricter than XML here, and refuses a few that we accept.
- Neighboring text, CDATA sections and references become one text node. White space inside the root is kept.
- A carriage return that an entity puts in a comment or an instruction is read as a line end, like one that's written there, since XML couldn't escape it in a move.
- Output has the same content as the input, but not the same bytes: declarations come before attributes, quotes are double, CDATA is escaped, and an empty element is `<a/>`. A signature over the original bytes won't survive.
- The declarations that a moved element needs from its ancestors go on that element. Those inside it stay where they are, unless they're unused or already in force.
- `xml:lang`, `xml:space` and `xml:base` on an element's ancestors don't move with it, and those of its new envelope apply to it. A value such as `p:x`, whose prefix wasn't declared, mentions nothing, and gets whatever `p` stands for at its new place.
- A prefix clashes if the envelope binds it to another namespace at the place of insertion. `p` becomes the first of `p1`, `p2` and so on that's free. The default namespace is never given a prefix, and is declared again if it differs.
- The time that a move takes is in proportion to the document's size, however many mentions it has.
- An envelope keeps all of its own declarations, used or not.
- The sample caller refuses a message whose Body has more than one child element, with or without an envelope. It prints nothing, says `FILE: the Body holds more than one element`, and exits with 1. Text, comments and instructions beside a single element are passed over, and the envelope's own Body may hold any number of elements.
- The sample caller gives up on a message that needs more than 256 MB.
