# xmlfrag
A library for C programs that pass XML messages along. It reads a whole document into a checked tree, with entities expanded within a byte budget and each prefix resolved to its namespace. It then writes any element as a document of its own, or inside another envelope, without changing the namespace of anything in it. A rewrite makes many such edits to an envelope in one call.

## Try it
hosts/c/relay.c is a small caller to start from. It takes the elements out of a SOAP-style message's Body, and prints one alone, or all of them in another envelope. It refuses a message that has a second Body.

    stet release xmlfrag.stet --lib c -o out
    cc -O2 -iquote out hosts/c/relay.c out/xmlfrag_try.c out/libxmlfrag.a -pthread -o out/relay

    $ out/relay 1000 hosts/c/samples/order.xml
    <?xml version="1.0" encoding="UTF-8"?>
    <m:order xmlns:m="urn:orders" m:id="7"><buyer>Fish &amp; Chips Ltd</buyer></m:order>

    $ out/relay 1000 hosts/c/samples/order.xml hosts/c/samples/envelope.xml
    <?xml version="1.0" encoding="UTF-8"?>
    <Message xmlns="urn:bus" xmlns:m="urn:routing"><m:to>billing</m:to><Body><m1:order xmlns="" xmlns:m1="urn:orders" m1:id="7"><buyer>Fish &amp; Chips Ltd</buyer></m1:order></Body></Message>

The second envelope has its own `m` and a default namespace, so the order's `m` became `m1`, and `xmlns=""` keeps `buyer` in no namespace.

## The calls
out/xmlfrag.h describes each one. A node is named by its id, which is a number.

| Call | What it gives |
|-|-|
| `xmlfrag_parse` | A document, or why it was refused, with a line and a column. A mismatched tag also has those of its start tag |
| `xmlfrag_Document_root`, `_node`, `_attribute` | The tree |
| `xmlfrag_Document_find_child` | A child element, by its namespace and local name |
| `xmlfrag_Document_resolve_prefix` | What a prefix in a value stands for |
| `xmlfrag_Document_text_size` | How many bytes of text the tree holds |
| `xmlfrag_Document_lift` | The text of one element alone, with just the declarations that it needs |
| `xmlfrag_Document_insert` | The text of an envelope with an element added, under the envelope's prefixes or ones that don't clash |
| `xmlfrag_Document_rewrite` | The text of an envelope with any number of elements added, and of nodes removed or replaced |

- **The budget** limits all the text in the tree: names, values, namespace declarations, character data, comments and instructions, as UTF-8. It separately limits the replacement text that's read for entities. A UTF-8 document without a DOCTYPE always fits a budget of its own size.
- **The budget doesn't count the tree's structure.** To read a document and move it once, allow 200 bytes of memory for each byte of the budget, 50 for each byte of the input, and 8 KB more. An envelope needs its own allowance, and an insert needs 3 more bytes for each byte that the envelope's longer prefixes add to its text. That covers the worst documents that we know of, and isn't proved. Entities and default attributes let a sender get near it with 1,400 bytes, so always set a heap's `limit`, as relay.c does.
- **Use the `xmlfrag_try_` forms** with a heap for each message, as relay.c does. Running out of memory then loses just that heap, where the plain forms would abort the process. Read "Heaps and threads" before you keep or share a document. If you use the plain forms, free each result with its `xmlfrag_drop_` function.
- **Looking things up allocates nothing,** and takes little longer in a large document. `find_child` goes through the parent's children, and through the names that it's given.
- **Strings have a size and no zero byte.** Those in a node or an attribute last as long as their document, and its names that are in one namespace all have the same `namespace_name.data`. One that you pass has to be valid UTF-8, and a place or an edit needs a valid `kind`. Otherwise an `xmlfrag_try_` form gives `xmlfrag_PANICKED`, and a plain form aborts the process.
- **A document never changes,** so several threads can use it at once, if each passes a heap of its own.

## Heaps and threads
A call takes its memory from the heap that you pass, and its result lives there. It can read documents that are in any other heap.
- **A heap is only for one thread at a time.** Two calls that overlap in one heap may crash, or get each other's text. That includes lookups, and freeing a result.
- **Don't rely on `xmlfrag_HEAP_BUSY`.** It catches some overlaps between threads and misses others, so trying again isn't safe. If you ever get it, your program has a bug.
- **Threads that share a document each pass their own heap,** and none passes the heap that the document was read with. Free that one only when they've all finished with the document.
- **A call that stops frees everything in the heap that it was given.** That's every document, text and error that was made with it, and the strings that point into them, so don't use or drop them. It happens with `xmlfrag_OUT_OF_MEMORY`, and with `xmlfrag_PANICKED`, which is for an invalid argument. Other heaps are unharmed. A refusal, such as `over_budget` or `too_large`, gives `xmlfrag_RETURNED` and loses nothing.
- **Start each message with a new heap.** One that's lost gives `xmlfrag_HEAP_LOST` from then on, even after `xmlfrag_free_heap`.
- **To keep an envelope for many messages,** read it with a heap of its own, and pass that heap to no other call until you free it. Give each later call its message's heap, even if it only looks at the envelope. If threads share that message, each gives its own instead.

For example:

    xmlfrag_Heap kept = {.limit = 1 << 20};
    xmlfrag_DocumentOrReadError envelope;
    if (xmlfrag_try_parse(&kept, envelope_bytes, budget, &envelope) != xmlfrag_RETURNED ||
        envelope.kind != xmlfrag_DocumentOrReadError_ok) exit(1);

    // For each message, on any thread:
    xmlfrag_Heap heap = {.limit = 1 << 20};
    xmlfrag_DocumentOrReadError message;
    xmlfrag_TextOrMoveError result;
    if (xmlfrag_try_parse(&heap, message_bytes, budget, &message) == xmlfrag_RETURNED &&
        message.kind == xmlfrag_DocumentOrReadError_ok &&
        xmlfrag_try_Document_insert(&heap, &envelope.ok, &place, &message.ok, xmlfrag_Document_root(&message.ok),
                                    &result) == xmlfrag_RETURNED &&
        result.kind == xmlfrag_TextOrMoveError_ok) pass_on(result.ok);
    xmlfrag_free_heap(&heap);

## The envelope's prefixes
In an insert or a rewrite, a name takes the prefix that the envelope has for its namespace at that place, and its own declaration is left out. So `<ns2:order xmlns:ns2="urn:orders" ns2:id="7"/>` goes into `<B xmlns:o="urn:orders"/>` as `<o:order o:id="7"/>`. A lifted element keeps its own prefixes.
- A prefix that stands for the same namespace there already stays. Otherwise the envelope's innermost is taken, and the first of those on one element.
- Only a prefix that can't take the envelope's is renamed if it clashes, as from `p` to `p1`. A new prefix is never one that a value or a text in the moved element would mention, were it declared. So with `t="p1:x"` in it, `p` becomes `p2`.
- The default namespace plays no part, so no name gains or loses a prefix.
- **Mentions come first.** A declaration that a value or a text mentions stays, though its names take the envelope's prefix: `<o:order xmlns:ns2="urn:orders" type="ns2:rush"/>`. If it gives `o` itself to another namespace, then no name takes `o` in the element that it's written on.

## Rewriting an envelope
A rewrite takes an array of source documents, a list of edits and a limit in bytes. An edit names an element by the position of its source in that array, and its id there.

    // envelope:   <B xmlns="urn:bus" xmlns:m="urn:routing"><H><m:key>secret</m:key></H><Body><slot/></Body></B>
    // sources[0]: <E xmlns:m="urn:orders"><m:o><n>1</n></m:o></E>
    // sources[1]: <m:to xmlns:m="urn:routing">billing</m:to>
    xmlfrag_Place in_header = {.kind = xmlfrag_Place_last_in, .last_in = 2};
    xmlfrag_Edit edits[] = {
        {.kind = xmlfrag_Edit_replace, .replace = {.node = 6, .element = {.source = 0, .id = 2}}},
        {.kind = xmlfrag_Edit_remove, .remove = 3},
        {.kind = xmlfrag_Edit_add, .add = {.place = in_header, .element = {.source = 1, .id = 1}}},
    };
    xmlfrag_TextOrRewriteError result;
    xmlfrag_TryStatus status = xmlfrag_try_Document_rewrite(
        &heap, &envelope, (xmlfrag_DocumentSlice){sources, 2}, (xmlfrag_EditSlice){edits, 3}, 1000, &result);

That gives the XML declaration, and then:

    <B xmlns="urn:bus" xmlns:m="urn:routing"><H><m:to>billing</m:to></H><Body><m1:o xmlns="" xmlns:m1="urn:orders"><n>1</n></m1:o></Body></B>

- **Every id means a document as it was read,** whatever the other edits do. To move the envelope's own elements, keep it in the array, and pass `&sources[0]` or the like as the envelope.
- **List each source once,** however often it's used. What a rewrite works out about its namespaces and prefixes is kept by its position.
- **A refusal gives no text.** Its `kind` is the first of these that applies, and all but the last have the position of the first such edit, as in `result.failed.conflict`.
  1. `not_an_element`, or else `bad_place`: an edit's element isn't one, or its place or node isn't inside one of the envelope's elements.
  2. `conflict`: its place or node is inside an element that any edit takes out, or an earlier edit takes out the same node.
  3. `too_large`: the text, with its XML declaration, would have more bytes than the limit.
- **For memory,** give the envelope and each source their allowances above. Then add 200 bytes for each edit, 200 for each source, and the size of the result. A rewrite counts its bytes before it writes any, so a refusal needs nothing for the result.
- **Its time** grows with the envelope, the list and the elements moved, added together, and with the text that it gives. What an element has in its source but isn't written, such as a long prefix that's given up, costs time once, however many edits use it. Gathering 2,000 orders of 1 KB takes about 0.01 s, and 100,000 small replacements about 0.2 s.

## Prefixes in values and text
A value can depend on a declaration too, as in `arrayType="xsd:int[2]"` or `path="/m:order/m:id"`. Without a schema that can only go by looks. An attribute's value or a text node, as the tree holds it, **mentions** a prefix at each colon where:
- the whole run of name characters just before the colon is a prefix that's declared at that place in the source. The run goes back to the start, to another colon, or to any character that can't be in a name; and
- the character just after the colon is `*`, or can start a name and isn't a colon.

`lift`, `insert` and `rewrite` carry each declaration that's mentioned. They never change a value, so that declaration is never renamed, and hides the envelope's if they clash. An `xsi:type` without a prefix needs the default namespace in the same way. Comments, instructions and the values of namespace declarations mention nothing.

The rule has limits:
- An ordinary word sometimes carries a declaration that it only seems to need, as `note:urgent` does where `note` is declared.
- **A name with no prefix in a value or a text isn't noticed, unless it's an `xsi:type`. Schemas and WSDL are affected.** Lifting `<xs:element xmlns:xs="urn:xs" xmlns="urn:orders" type="Order"/>` drops `xmlns="urn:orders"`, with no warning. `Order` is then in no namespace, or after an insert or a rewrite, in the envelope's default one. Write such names with a prefix, as in `type="tns:Order"`, if they're to be moved.
- A prefix with no colon, as in `mc:Ignorable="w14"`, isn't noticed. Nor is a mention that a comment or an instruction cuts in two. Their declarations may be left behind or renamed.
- A removal may bring two texts together, which can make or break a mention. Removing the comment from `x<!--c-->p:a` gives `xp:a`, which the next reader takes to mention `xp` and not `p`.

NOTES.md has the smaller rules, and any open questions.

## What's proved, and what isn't
These are proved for every input. Each part says where its proofs stop.

**No call panics or runs forever,** whatever the documents, the budget, the ids, the edits and the limit. That doesn't cover running out of memory, or an invalid argument from C, and doesn't say how long a call takes.

### Reading
It's only tested that a good document within its budget is accepted, that an ill-formed one is refused, and that the tree has the document's own names, values and text.
- **A name is read in the right namespace.** A prefix in the tree stands for its innermost declaration, and `resolve_prefix` gives the same. An attribute without a prefix is in no namespace. `find_child` gives the first child with the name asked for, whenever there is one.
- **A tree's text stays within the budget.** That counts its names, values, text and declared prefixes, and each namespace's name at least once, apart from the built-in `xml`. The replacement text that's read for entities stays within the budget too. The budget doesn't limit memory, or the text that a move writes.
- **External entities are refused.** Reading a DOCTYPE that names an external DTD, or a declaration of an external entity, refuses the document, even inside a parameter entity. Finding each declaration and the end of its name is only tested, and so is giving `external_entity` as the reason. The compiler also checks that `parse`, `lift`, `insert` and `rewrite` can't reach a file or the network.
- **A mismatched tag has both positions.** If reading comes to a well-formed end tag with the wrong name, `parse` fails with `mismatched_tag` and two positions. Another fault may be found first, such as a forbidden character anywhere in the document. Recognizing an end tag is only tested, and so is keeping track of where the two tags are, through entities and encodings.

### Moving
These proofs go from the tree to the tags and text that are handed to writing/output.stet. Spelling and escaping those as bytes is only tested, and so is that the result is well-formed XML.
- **A move keeps every namespace.** `lift` writes the element and all that's in it, and nothing else. `insert` writes the whole envelope, with that element at the place asked for. Every element and attribute keeps its namespace and local name, and the nesting, values and text are the same. A move is refused only if its id or place is bad.
- **A mention keeps its namespace too,** within the limits under "Prefixes in values and text". Which characters can be in a name is only tested, and so is noticing an `xsi:type` without a prefix.
- **A rewrite makes every edit once, and keeps the rest.** It writes each edit's element, and each node of the envelope that no edit takes out, once and at its place, and nothing else. Both rules above hold for it, taking each text by itself. A bad or conflicting edit is refused with the first reason and its position, and the only other refusal is `too_large`. Reading an edit's place, node and element out of it is only tested.
- **A rewrite's text never exceeds the limit.** That's because its size is checked on every call, as it's written. That a text which fits is never refused is only tested.

As a second guard, every call checks that each moved name's prefix stands for its original namespace, and would panic if it didn't. That's proved never to happen. Prefixes taken from the envelope skip this check.

### Choosing prefixes and declarations
The choice is proved. It's only tested that the result has exactly what was chosen, that a rewrite gives each element what a lone insert would, and that it leaves the envelope's unused declarations where they were.
- **A name takes the envelope's prefix for its namespace,** unless it has no prefix, its own stands for that namespace there already, or a mention hides the envelope's. Of several, it takes the innermost, and the first on one element.
- **Only needed declarations go with a moved element.** Each is for a name that doesn't take the envelope's prefix, a mention, or an `xsi:type`.
- **Just the prefixes that clash are renamed,** apart from those that are mentioned, or given up for the envelope's. A new prefix isn't one that the envelope has at that place, that a name in the element uses, or that a value or a text in it would mention, were it declared. That it's the first free one of `p1`, `p2` and so on is only tested.

### Tests
Everything else is only tested, including how much time and memory a call takes.
- test/stet/ has examples of each rule. It moves every element of random documents, which have mentions and near misses in their values and text, and checks them against a plain model. It compares random rewrites, and their refusals, with a model made of lone inserts.
- test/hosts.sh runs the C tests, and needs cc and python3. It compares reading, lifting and inserting with expat on 115,000 damaged documents, about 9% of which are well-formed, and on 11,500 that are made of entities. It shares documents among threads, and keeps an envelope while messages run out of memory, as "Heaps and threads" says to.
- test/sizes.sh runs documents that are very large or deep in nineteen ways, looks up every node of each, and lifts a text with a million mentions. It holds ten kinds of costly document, and rewrites with long lists, many clashes, many mentions or many of the envelope's prefixes, to the figures for memory above.
- test/rewrites.sh times twenty-five large rewrites, in a heap of 256 MB. It also times 150 random ones, with their prefixes and namespaces short and then very long.
