# Reviews

## 2027-01-07, of ad05155
One bug, of time, and it takes a hostile sender. No wrong text or crash was found.

### Bug: a long prefix that's given up makes a small rewrite take minutes
- **Input.** The envelope is `<B xmlns:o="urn:1"/>`. The source is `<P:x xmlns:P="urn:1"/>`, where `P` is the letter `p` a million times. Add its root last in `B` 100,000 times, with a limit of 10,000,000.
- **Right answer.** `B` with 100,000 children `<o:x/>`, which is 600,062 bytes, in a second or so. With a limit of 500,000, `too_large` as quickly. README.md says that the time grows with the envelope, the list, the elements and the text, added together, and NOTES.md that a refusal doesn't cost the time of writing. test/rewrites.c allows 5 s for the same list with a prefix of 4 MB in the envelope, or a namespace of 8 MB.
- **What it did.** The release build gave the right text after 59 s, and after 325 s with a `P` of 4 MB. With the limit of 500,000 it refused after 23 s, where the build before this ticket (00c1536) takes 0.04 s. With a `P` of one letter it takes 0.2 s.
- **Who's exposed.** A caller that uses a sender's element in many edits, since the limit no longer bounds the work. With 2,000 edits it's 1 s. relay.c moves each element once, so it isn't exposed. If "the elements moved" is meant to count an element's size in its source once for each use, then this is allowed, and README.md should say so.

### For the owner to decide
Each of these was tried, and could hurt a user without a warning. README.md or NOTES.md names all but the first two.
1. **An unprefixed name in a value loses its default namespace,** unless it's an `xsi:type`. Schemas and WSDL have these. `<xs:element xmlns:xs="urn:xs" xmlns="urn:orders" type="Order"/>` is lifted or inserted without its `xmlns="urn:orders"`. In `<B xmlns="urn:bus"/>`, `Order` then means the one in `urn:bus`. It follows from rule 3, but isn't among README.md's limits.
2. **Running out of memory frees every document in that heap.** README.md says only that it "fails the call". After a `parse` that ran out, lifting from an earlier document of that heap gave `xmlfrag_HEAP_LOST`. A daemon that keeps its envelope in a message's heap would be left with freed memory.
3. **A prefix with no colon now breaks even where nothing clashes.** `<d xmlns:mc="urn:mc" xmlns:w14="urn:w" mc:Ignorable="w14"><w14:x/></d>` goes into `<B xmlns:w="urn:w"/>` as `<d xmlns:mc="urn:mc" mc:Ignorable="w14"><w:x/></d>`, where `w14` isn't declared.
4. **A mention is missed after a minus, or across a comment.** `<x xmlns:m="1" s="5-m:a"/>` goes into `<B xmlns:m="2"/>` without its declaration, so that XPath gets the envelope's `m`. The same happens to the text `m<!---->:a`. And removing the comment from `x<!--c-->p:a` gives `xp:a`.
5. **The envelope changes what some values mean.** `<x href="y"/>` leaves its ancestors' `xml:base` and `xml:lang` behind, and gets the envelope's. An undeclared `t="p:v"` gets the envelope's `p`.
6. **A search for `o:order` can still miss an order,** as in NOTES.md's second question. `<a:x xmlns:a="1" xmlns:o="2" v="o:v"/>` keeps `a` in `<B xmlns:o="1" xmlns:k="1"/>`, though `k` would be safe.
7. **The sample caller drops text beside a Body's elements.** For `<E><Body>lost<a/></Body></E>` it prints `<a/>` and exits with 0.

### What was tried, and held
All of it went through the release build for C.
- **Moves.** 675,000 random moves and 80,000 rewrites matched a new model of the tickets and NOTES.md byte for byte. They had clashes, several prefixes for one namespace, hidden prefixes, mentions, `xsi:type`, and an envelope as its own source. Each rewrite fitted a limit of its exact size and not one less, and conflicts had the right position. expat read the same names from each insert.
- **Reading.** About 55 odd documents were compared with expat: encodings, character references, tags split across entities, parameter entities and default attributes. Ids and limits were tried at the ends of their range.
- **Time.** About 35 other large shapes took under 3 s each, such as 100,000 prefixes that are hidden and uncovered in turn, chains of 500,000 entities, and a billion laughs.
- **Memory.** A search for costly documents reached 69% of README.md's figure. Its figures for a rewrite and for a long prefix held too.
- **Threads.** Eight threads with small stacks rewrote the same documents, running out of memory at many points. Every text that they got was right.
- **The sample caller** was given a file cut short, a pipe, a folder, a full disk, and its own output.

## 2027-01-07, a second review, of 689b0d7
One new bug, which takes two threads. The bug of time above is still there.

### Bug: two threads that lift from one message, with its heap, crash or get each other's text
- **Input.** Read `<E xmlns:m="urn:m"><m:a>1</m:a><m:b>2</m:b></E>` by `xmlfrag_try_parse`, with a heap whose limit is 256 MB. Then start two threads. One calls `xmlfrag_try_Document_lift(&heap, &document, 2, &result)` 100,000 times, and the other does the same with id 4. Each has its own `result`, and nothing is freed until both have ended.
- **Right answer.** Each call gives its own element, as in `<m:a xmlns:m="urn:m">1</m:a>`, or else `xmlfrag_HEAP_BUSY`. README.md says to use the `xmlfrag_try_` forms "with a heap for each message", and that several threads can use a document at once. xmlfrag_rt.h says that `xmlfrag_HEAP_BUSY` means "the call wasn't made, because one that's still running has this heap". Neither says that threads mustn't share a heap.
- **What it did.** Of 100 runs of the release build on four cores, 86 died of SIGSEGV or SIGABRT. In 26, a call gave `xmlfrag_RETURNED` with a wrong result. One lift of `m:a` gave `<m:a xmlns:m="urn:m">2</m:a>`, which is well-formed and has the other element's text. With 1,000 lifts in each thread, 2 runs of 100 went wrong. Most calls that overlap do get `xmlfrag_HEAP_BUSY`, so in a short test it looks safe.
- **Who's exposed.** A daemon that shares out one message among its threads, and passes that message's heap. With a heap for each thread, or a lock around the call, 100 runs of each were right. relay.c has one thread, and test/api.c's threads use the plain forms. If a heap is only meant for one thread at a time, then README.md should say so where it allows threads.

### For the owner to decide
8. **The sample caller refuses an ordinary batch of 30 MB,** with "out of memory", whatever the budget. That was 30,000 orders of 50 short lines each, and 20,000 went through. It follows from NOTES.md's 256 MB of memory, but nothing says how small a message can reach that.

### What was tried, and held
All of it went through the release build for C, and was chosen to differ from the first review.
- **Every Unicode character** was tried in names, values, text, comments, instructions, entities and mentions, in UTF-8 and UTF-16, and the first 256 in ISO-8859-1 too. Each was kept or refused as XML says.
- **The grammar.** 13 million documents had every short run of tokens in a tag, content, an entity, or an XML, ELEMENT, ATTLIST or NOTATION declaration. They matched expat, except for 94 that expat accepts and both we and libxml2 refuse, such as `version="UTF-8"`.
- **Positions** were right for 200,000 planted faults, most of them mismatched tags, across encodings, mixed line ends and nested entities. 200,000 documents that were cut short were all refused.
- **Real files.** 1,670 XML files gave expat's tree. It read the same content from 22,000 lifts, and from each file inserted into the one before.
- **A long life.** Memory didn't grow over a million messages in one heap, or 50,000 threads in turn. valgrind found nothing in refusals at each length and budget of a document, or with empty arguments that are NULL.
- **Size and time.** A document of over 4 GB gave the right column, lift and limit. About 40 more large shapes were timed, such as names chosen to collide in a hash, and renamings against 400,000 taken prefixes. The slowest took 14 s for a 52 MB result, and grew about in step with its size.
- **The sample caller** was given a message inside a message, decoy Bodies, the same element twice, and UTF-16 through a link.
