# xmlfrag
A library for C programs that pass XML messages along. It reads a whole document into a checked tree, with entities expanded within a byte budget and each prefix resolved to its namespace. It then writes any element as a document of its own, or inside another envelope, without changing the namespace of anything in it.

## Try it
hosts/c/relay.c is a small caller to start from. It takes the payload out of a SOAP-style message, and prints it alone or in another envelope.

    stet release xmlfrag.stet --lib c -o out
    cc -O2 -iquote out hosts/c/relay.c out/xmlfrag_try.c out/libxmlfrag.a -pthread -o out/relay

    $ out/relay 1000 hosts/c/samples/order.xml
    <?xml version="1.0" encoding="UTF-8"?>
    <m:order xmlns:m="urn:orders" m:id="7"><buyer>Fish &amp; Chips Ltd</buyer></m:order>

    $ out/relay 1000 hosts/c/samples/order.xml hosts/c/samples/envelope.xml
    <?xml version="1.0" encoding="UTF-8"?>
    <Message xmlns="urn:bus" xmlns:m="urn:routing"><m:to>billing</m:to><Body><m1:order xmlns="" xmlns:m1="urn:orders" m1:id="7"><buyer>Fish &amp; Chips Ltd</buyer></m1:order></Body></Message>

The second envelope has its own `m` and a default namespace, so the order's `m` became `m1`, and `xmlns=""` keeps `buyer` in no namespace.

## The calls
out/xmlfrag.h describes each one. A node is named by its id, which is a number.

| Call | What it gives |
|-|-|
| `xmlfrag_parse` | A document, or why it was refused, with a line and a column. A mismatched tag also has those of its start tag |
| `xmlfrag_Document_root`, `_node`, `_attribute` | The tree |
| `xmlfrag_Document_find_child` | A child element, by its namespace and local name |
| `xmlfrag_Document_resolve_prefix` | What a prefix in a value stands for |
| `xmlfrag_Document_text_size` | How many bytes of text the tree holds |
| `xmlfrag_Document_lift` | The text of one element alone, with just the declarations that it needs |
| `xmlfrag_Document_insert` | The text of an envelope with an element added, and clashing prefixes renamed |

- **The budget** limits all the text in the tree: names, values, namespace declarations, character data, comments and instructions, as UTF-8. It separately limits the replacement text that's read for entities. A UTF-8 document without a DOCTYPE always fits a budget of its own size.
- **The budget doesn't count the tree's structure.** Allow 150 bytes of memory for each byte of the budget, and 50 for each byte of the input. That covers the worst documents that we know of, and isn't proved. Entities and default attributes let a sender get near it with 1,400 bytes, so always set a heap's `limit`, as relay.c does.
- **Use the `xmlfrag_try_` forms** with a heap for each message, as relay.c does. Running out of memory then fails the call, where the plain forms would abort the process. If you use the plain forms, free each result with its `xmlfrag_drop_` function.
- **Strings have a size and no zero byte.** Those in a node or an attribute last as long as their document.
- **A document never changes,** so several threads can use it at once.

NOTES.md has the smaller rules, and the questions that SPEC.md left open.

## What's proved, and what isn't
Proved, for every input:
- A document that's accepted has a `text_size` of at most the budget. That `text_size` counts everything in the tree, and that a document which fits is accepted, are only tested.
- The count of replacement text never passes its limit, and each entity that's entered adds its full size to it. That the limit is the caller's budget, and that every reference is counted, are only tested.
- An end tag whose name isn't the open element's is refused with the offsets of both tags, and one that matches is accepted. An offset becomes the right line. Finding the offsets, and the columns, are only tested.
- Looking up a prefix gives its innermost open binding. Opening and closing those at the right tags is only tested.
- A new prefix is neither in force at the place in the envelope nor among the declarations that go with the element, and two prefixes never get the same new one. Collecting those two sets, and deciding which prefixes clash, are only tested.
- Decoding a document's bytes never panics.

The compiler checks that `parse`, `lift` and `insert` can't reach a file or the network.

Checked on every call: as each name of a moved element is written, its prefix has to stand for its original namespace in the declarations written so far. Otherwise the call panics instead of returning a changed message.

Only tested: everything else. That includes that a move keeps every namespace and all text, that no needless declaration is written, that external entities are refused, and that no document makes a call panic or hang.
- tests/ has examples of each rule, and moves every element of random documents, checking them against a plain model.
- test/hosts.sh runs the C tests. It compares reading, lifting and inserting with expat on 100,000 damaged documents, and runs documents that are very large or deep in twelve ways. It needs cc and python3.
