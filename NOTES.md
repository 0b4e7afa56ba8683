# Notes

## Open questions
None.

## Rules that must always hold
1. Moving an element never changes the namespace of any element or attribute within it.
2. Moving an element changes none of its text, and nothing in the envelope that it goes into.
3. A lifted element carries the namespace declarations that a name, a mention or an `xsi:type` in it needs, and no others.
4. Expanded text never exceeds my byte budget.
5. External entities are always refused. No document makes the library open a file or a connection.
6. A mismatched tag is reported with the positions of both tags.
7. Only well-formed XML gives me a tree, and no document crashes or hangs my daemon.
8. Every prefix that a value or a text mentions stands for the same namespace after a move as before it. README.md says what a mention is.
9. A rewrite makes every edit exactly once, or is refused. All of the envelope that no edit takes out is kept, in order and unchanged.
10. A rewrite changes the namespace of no element, attribute or mention, and none of a moved element's text.
11. A rewrite's text never exceeds my limit.
12. Each element in a rewrite gets the prefixes and declarations that a lone insert at its place would give it.
13. If I use heaps and threads as README.md says, no message crashes my daemon or spoils another's result.
14. What an element has in its source, but which isn't written, may cost time once in a rewrite, and not again for each edit that uses it.
15. A prefix that the library makes up never changes what a value or a text mentions.

## Other rules
- Documents are XML 1.0, fifth edition, with namespaces. One that says it's version 1.1 is read as 1.0.
- Input may be UTF-8, UTF-16, ISO-8859-1 or US-ASCII. Another encoding is refused, and so is a declaration that the bytes contradict. Output is always UTF-8.
- Lines and columns start at 1, and a column counts characters. A tag's position is that of its `<`.
- A fault inside an entity is placed at the reference in the document. Going over the budget is placed where reading stopped.
- An element that's never closed is reported with both positions too. An end tag that's itself ill-formed, as in `</b c>` or `</b:>`, or that comes after the root, has only one.
- The budget counts all the text in the tree, whether or not an entity made it. The same number separately limits how much replacement text is read.
- The budget doesn't count the tree's structure. So 1,400 bytes can take 600 MB under a budget of 10 MB, and only a heap's `limit` stops that.
- The budget doesn't limit what `lift` and `insert` write, which escaping can make six times as large, and a long prefix of the envelope's larger still. Only a rewrite has a limit on its text.
- Declaring an external entity refuses the document, even if it's never used. So does a DOCTYPE that names an external DTD.
- A negative budget refuses every document.
- A DOCTYPE's internal entities, default attributes and token types are applied, but nothing is validated against it. It's never written, not even for an envelope.
- An entity that isn't declared is always an error, and the five built-in ones can't be redefined.
- A standalone document can't refer to a general entity that only a parameter entity declares, except from inside one. expat is stricter than XML here, and refuses a few that we accept.
- Neighboring text, CDATA sections and references become one text node. White space inside the root is kept.
- A carriage return that an entity puts in a comment or an instruction is read as a line end, like one that's written there, since XML couldn't escape it in a move.
- Output has the same content as the input, but not the same bytes: declarations come before attributes, quotes are double, CDATA is escaped, and an empty element is `<a/>`. A signature over the original bytes won't survive.
- The declarations that a moved element needs from its ancestors go on that element. Those inside it stay where they are, unless they're unused or already in force.
- `xml:lang`, `xml:space` and `xml:base` on an element's ancestors don't move with it, and those of its new envelope apply to it. A value such as `p:x`, whose prefix wasn't declared, mentions nothing, and gets whatever the envelope has for `p` at its new place.
- In an insert or a rewrite, a moved name takes the envelope's prefix for its namespace, if there's one at the place of insertion. Its own declaration, wherever that was, is left out unless a mention or another name still needs it.
- A prefix that stands for the same namespace at that place already stays. Otherwise a name takes the envelope's that's declared innermost, and the first of those on one element. The default namespace plays no part on either side, so no name gains or loses a prefix.
- A mentioned declaration that clashes hides the envelope's prefix all through the element that it's written on. No name there takes that prefix, and names elsewhere in the moved element still do. A name there is written as if the envelope had no prefix for its namespace, even if the envelope has a second one.
- A prefix clashes if the envelope binds it to another namespace at the place of insertion. Unless it can take the envelope's prefix, `p` becomes the first of `p1`, `p2` and so on that's free. A prefix that was given up for the envelope's isn't free, and nor is one that any value or text in the moved element would mention, were it declared. The default namespace is never given a prefix, and is declared again if it differs.
- The time that a move takes is in proportion to the document's size and the text written, however many mentions it has.
- An envelope keeps all of its own declarations, used or not.
- In a rewrite, elements that are added at the same place come in the list's order, and ahead of the replacement of the node that they're before. Otherwise the list's order makes no difference to the text.
- A replacement's place is before the node that it replaces.
- A rewrite is refused for the first edit that's bad by itself, or else for the first that's in conflict, or else for being too large. An edit that names a source which isn't in the list has moved what's not an element.
- A rewrite's time grows with the envelope, the list and the elements moved, added together. Refusing one as too large doesn't cost the time or the memory of writing it.
- With an envelope, the sample caller moves all the child elements of the message's Body, in order, to the end of the envelope's Body. Without one, it refuses several: it prints nothing, says `FILE: the Body holds more than one element`, and exits with 1. Either way, text, comments and instructions beside the elements are passed over, and a Body with no element is refused.
- The sample caller refuses a message with a second Body before it looks inside either, with `FILE: there's more than one Body`. Of an envelope's, it uses the first. A Body is a child of the root, in the root's namespace.
- The sample caller gives up on a result of more than 256 MB in an envelope, with `FILE: the result is too large`. It also gives up on a message that needs more than 256 MB of memory, or 512 MB with that result, and on an envelope that needs more than 256 MB of its own. A MB is 2^20 bytes here.
