# Reviews

## 2027-01-07, of ad05155
One bug, of time, and it takes a hostile sender. No wrong text or crash was found.

### Bug: a long prefix that's given up makes a small rewrite take minutes
- **Input.** The envelope is `<B xmlns:o="urn:1"/>`. The source is `<P:x xmlns:P="urn:1"/>`, where `P` is the letter `p` a million times. Add its root last in `B` 100,000 times, with a limit of 10,000,000.
- **Right answer.** `B` with 100,000 children `<o:x/>`, which is 600,062 bytes, in a second or so. With a limit of 500,000, `too_large` as quickly. README.md says that the time grows with the envelope, the list, the elements and the text, added together, and NOTES.md that a refusal doesn't cost the time of writing. test/rewrites.c allows 5 s for the same list with a prefix of 4 MB in the envelope, or a namespace of 8 MB.
- **What it did.** The release build gave the right text after 59 s, and after 325 s with a `P` of 4 MB. With the limit of 500,000 it refused after 23 s, where the build before this ticket (00c1536) takes 0.04 s. With a `P` of one letter it takes 0.2 s.
- **Who's exposed.** A caller that uses a sender's element in many edits, since the limit no longer bounds the work. With 2,000 edits it's 1 s. relay.c moves each element once, so it isn't exposed. If "the elements moved" is meant to count an element's size in its source once for each use, then this is allowed, and README.md should say so.

### For the owner to decide
Each of these was tried, and could hurt a user without a warning. README.md or NOTES.md names all but the first two.
1. **An unprefixed name in a value loses its default namespace,** unless it's an `xsi:type`. Schemas and WSDL have these. `<xs:element xmlns:xs="urn:xs" xmlns="urn:orders" type="Order"/>` is lifted or inserted without its `xmlns="urn:orders"`. In `<B xmlns="urn:bus"/>`, `Order` then means the one in `urn:bus`. It follows from rule 3, but isn't among README.md's limits.
2. **Running out of memory frees every document in that heap.** README.md says only that it "fails the call". After a `parse` that ran out, lifting from an earlier document of that heap gave `xmlfrag_HEAP_LOST`. A daemon that keeps its envelope in a message's heap would be left with freed memory.
3. **A prefix with no colon now breaks even where nothing clashes.** `<d xmlns:mc="urn:mc" xmlns:w14="urn:w" mc:Ignorable="w14"><w14:x/></d>` goes into `<B xmlns:w="urn:w"/>` as `<d xmlns:mc="urn:mc" mc:Ignorable="w14"><w:x/></d>`, where `w14` isn't declared.
4. **A mention is missed after a minus, or across a comment.** `<x xmlns:m="1" s="5-m:a"/>` goes into `<B xmlns:m="2"/>` without its declaration, so that XPath gets the envelope's `m`. The same happens to the text `m<!---->:a`. And removing the comment from `x<!--c-->p:a` gives `xp:a`.
5. **The envelope changes what some values mean.** `<x href="y"/>` leaves its ancestors' `xml:base` and `xml:lang` behind, and gets the envelope's. An undeclared `t="p:v"` gets the envelope's `p`.
6. **A search for `o:order` can still miss an order,** as in NOTES.md's second question. `<a:x xmlns:a="1" xmlns:o="2" v="o:v"/>` keeps `a` in `<B xmlns:o="1" xmlns:k="1"/>`, though `k` would be safe.
7. **The sample caller drops text beside a Body's elements.** For `<E><Body>lost<a/></Body></E>` it prints `<a/>` and exits with 0.

### What was tried, and held
All of it went through the release build for C.
- **Moves.** 675,000 random moves and 80,000 rewrites matched a new model of the tickets and NOTES.md byte for byte. They had clashes, several prefixes for one namespace, hidden prefixes, mentions, `xsi:type`, and an envelope as its own source. Each rewrite fitted a limit of its exact size and not one less, and conflicts had the right position. expat read the same names from each insert.
- **Reading.** About 55 odd documents were compared with expat: encodings, character references, tags split across entities, parameter entities and default attributes. Ids and limits were tried at the ends of their range.
- **Time.** About 35 other large shapes took under 3 s each, such as 100,000 prefixes that are hidden and uncovered in turn, chains of 500,000 entities, and a billion laughs.
- **Memory.** A search for costly documents reached 69% of README.md's figure. Its figures for a rewrite and for a long prefix held too.
- **Threads.** Eight threads with small stacks rewrote the same documents, running out of memory at many points. Every text that they got was right.
- **The sample caller** was given a file cut short, a pipe, a folder, a full disk, and its own output.
