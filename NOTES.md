# Notes

## Open questions
1. **What does the budget count?** SPEC.md says "expanded text". We take that to be all the text in the tree, whether or not an entity made it, since that is what the daemon has to hold. The same number also limits how much replacement text is read, or entities that expand to nothing could keep the reader busy for hours.
2. **Does "external entities are always refused" cover those that are never used?** We say yes. Declaring one refuses the document, and so does a DOCTYPE that names an external DTD.
3. **Does an element need a declaration that only a value refers to,** as in `xsi:type="p:Order"` or `<faultcode>soap:Server</faultcode>`? We say yes, or such messages would arrive broken. Without a schema we can only go by looks, so it's carried if a whole value or text is `prefix:name` with a declared prefix, or is an `xsi:type` without one. Values are never rewritten, so that declaration isn't renamed when it clashes, and hides the envelope's instead. Prefixes inside a longer value, such as an XPath or a list of names, aren't noticed.

## Rules that must always hold
1. Moving an element never changes the namespace of any element or attribute within it.
2. Moving an element changes none of its text, and nothing in the envelope that it goes into.
3. A lifted element carries the namespace declarations that it needs, and no others.
4. Expanded text never exceeds my byte budget.
5. External entities are always refused. No document makes the library open a file or a connection.
6. A mismatched tag is reported with the positions of both tags.
7. Only well-formed XML gives me a tree, and no document crashes or hangs my daemon.
