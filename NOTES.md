# Notes

## Open questions
1. **What does the budget count?** SPEC.md says "expanded text". We take that to be all the text in the tree, whether or not an entity made it, since that is what the daemon has to hold. The same number also limits how much replacement text is read, or entities that expand to nothing could keep the reader busy for hours.
2. **Does "external entities are always refused" cover those that are never used?** We say yes. Declaring one refuses the document, and so does a DOCTYPE that names an external DTD.

## Rules that must always hold
1. Moving an element never changes the namespace of any element or attribute within it.
2. Moving an element changes none of its text, and nothing in the envelope that it goes into.
3. A lifted element carries the namespace declarations that it needs, and no others.
4. Expanded text never exceeds my byte budget.
5. External entities are always refused. No document makes the library open a file or a connection.
6. A mismatched tag is reported with the positions of both tags.
7. Only well-formed XML gives me a tree, and no document crashes or hangs my daemon.
