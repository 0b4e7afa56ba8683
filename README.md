# xmlfrag
xmlfrag is a library for C programs that pass XML messages along. It reads a whole document into a checked tree, and expands entities only within a budget that you give it. It can then **lift** an element out as a document of its own, **insert** it into another envelope, or **rewrite** an envelope with many edits at once. A move never changes the namespace of an element or an attribute, though it may change a prefix.

## Try it
This program reads a message, finds the order in it, and inserts that in a new envelope. Save it as move.c.

```c
#include <stdio.h>
#include <string.h>
#include "xmlfrag.h"

static bool read_xml(xmlfrag_Heap *heap, const char *xml, xmlfrag_Document *document) {
  xmlfrag_Bytes bytes = {(const uint8_t *)xml, strlen(xml)};
  int64_t budget = 1000;
  xmlfrag_DocumentOrReadError result;
  if (xmlfrag_try_parse(heap, bytes, budget, &result) != xmlfrag_RETURNED) return false;
  if (result.kind != xmlfrag_DocumentOrReadError_ok) return false;
  *document = result.ok;
  return true;
}

static bool pass_on(xmlfrag_Heap *heap, const char *xml, const xmlfrag_Document *envelope) {
  xmlfrag_Document message;
  if (!read_xml(heap, xml, &message)) return false;
  xmlfrag_IntOrNone order = xmlfrag_Document_find_child(
      &message, xmlfrag_Document_root(&message), (xmlfrag_Str){"urn:orders", 10}, (xmlfrag_Str){"order", 5});
  if (!order.is_some) return false;

  xmlfrag_Place place = {.kind = xmlfrag_Place_last_in, .last_in = xmlfrag_Document_root(envelope)};
  xmlfrag_TextOrMoveError text;
  if (xmlfrag_try_Document_insert(heap, envelope, &place, &message, order.value, &text) != xmlfrag_RETURNED) return false;
  if (text.kind != xmlfrag_TextOrMoveError_ok) return false;
  return fwrite(text.ok.data, 1, text.ok.size, stdout) == text.ok.size && putchar('\n') != EOF;
}

int main(void) {
  xmlfrag_Heap envelope_heap = {.limit = 1 << 20}, message_heap = {.limit = 1 << 20};
  xmlfrag_Document envelope;
  bool is_sent = read_xml(&envelope_heap, "<Bus xmlns:m='urn:routing'/>", &envelope) &&
                 pass_on(&message_heap, "<Old xmlns:m='urn:orders'><m:order>tea</m:order></Old>", &envelope);
  xmlfrag_free_heap(&message_heap);
  xmlfrag_free_heap(&envelope_heap);
  return is_sent ? 0 : 1;
}
```

Build the library, and then build and run the program:

```sh
stet release xmlfrag.stet --lib c -o out
cc -O2 -iquote out move.c out/xmlfrag_try.c out/libxmlfrag.a -pthread -o out/move
out/move
```

It prints this. The envelope uses `m` for another namespace, so the order's `m` has become `m1`. If the envelope had a prefix for `urn:orders`, the order would have taken that one.

```xml
<?xml version="1.0" encoding="UTF-8"?>
<Bus xmlns:m="urn:routing"><m1:order xmlns:m1="urn:orders">tea</m1:order></Bus>
```

out/xmlfrag.h describes every call, and NOTES.md has the smaller rules. test/c/api.c has an example of a rewrite.

hosts/c/relay.c is a fuller caller, which builds in the same way and reports its errors. It takes the elements out of a SOAP-style message's Body, and prints one alone, or rewrites another envelope to hold them all. Try it with the arguments `1000 hosts/c/samples/order.xml hosts/c/samples/envelope.xml`, where 1000 is the budget. It allows a message 256 MB of memory, so **it can run out on an ordinary batch of about 30 MB,** whatever the budget is.

## Heaps and threads
An `xmlfrag_try_` call takes its memory from the heap that you pass, and its result lives there. It can read documents that are in any other heap. Use these calls, since the plain ones abort the process if memory runs out or an argument is invalid. If you do use a plain one, free its result with its `xmlfrag_drop_` function.
- **A call that stops frees everything in its heap.** That's every document, text and error that was made with it, and the strings that point into them, so don't use or drop them. It happens with `xmlfrag_OUT_OF_MEMORY`, and with `xmlfrag_PANICKED`, which is for a string that isn't UTF-8, or a place or an edit with an invalid `kind`. Other heaps are unharmed. A refusal, such as `over_budget`, gives `xmlfrag_RETURNED` and loses nothing.
- **Start each message with a new heap.** One that's lost gives `xmlfrag_HEAP_LOST` from then on, even after `xmlfrag_free_heap`.
- **A heap is only for one thread at a time.** Two calls that overlap in one heap may crash, or get each other's text, even if they only look something up or free a result. `xmlfrag_HEAP_BUSY` catches some overlaps and misses others, so if you ever get it, your program has a bug.
- **Threads can share a document if each passes its own heap.** None may pass the heap that the document was read with. Free that one only when they've all finished.
- **To keep an envelope for many messages,** read it with a heap of its own, and pass that heap to no other call until you free it, not even a lookup.
- **Strings have a size, and no zero byte at the end.** Those in a node or an attribute last as long as their document.

## The budget, memory and time
The budget limits all the text in a tree, as UTF-8, and separately limits the replacement text that's read for entities. It doesn't count the tree's structure, so 1,400 bytes can take 600 MB under a budget of 10 MB. **Always set a heap's `limit`.** These figures cover the worst documents that we know of:
- To read a document and move it once, allow 200 bytes for each byte of the budget, 50 for each byte of the input, and 8 KB more. An envelope needs its own allowance, and so does each source of a rewrite.
- An insert needs 3 more bytes for each byte that the envelope's longer prefixes add to its text.
- A rewrite needs 200 more bytes for each edit and for each source, and room for the result, unless it's refused.

Only a rewrite has a limit on the text that it writes. List each of its sources once, however many edits use it, since each listing costs time.

## Prefixes in values and text
A value can depend on a declaration too, as in `path="/m:order/m:id"`. Without a schema the library can only go by looks. A value or a text **mentions** a prefix where the whole run of name characters before a colon is a declared prefix, and the next character is `*` or can start a name. A colon isn't a name character here. Comments, instructions and namespace declarations mention nothing.

A move carries each declaration that's mentioned, and never renames it. It also carries the default namespace for an `xsi:type` that has no prefix. The rule has these limits, and none of them gives a warning:
- **Any other name without a prefix isn't noticed, which affects schemas and WSDL.** `<xs:element xmlns:xs="urn:xs" xmlns="urn:orders" type="Order"/>` moves without its `xmlns="urn:orders"`, so `Order` ends up in the envelope's default namespace, or in none. Write such names with a prefix, as in `type="tns:Order"`.
- A mention straight after a minus is missed, since a minus is a name character. So `5-m:a` doesn't mention `m`, though `5 - m:a` does. A prefix with no colon is missed too, as in `mc:Ignorable="w14"`, and so is a mention that a comment or an instruction cuts in two. Their declarations may be left behind or renamed.
- A removal may join two texts, which can make or break a mention. Removing the comment from `x<!--c-->p:a` gives `xp:a`.
- If `p` wasn't declared, `p:x` mentions nothing, and gets whatever meaning the new envelope has for `p`.
- An ordinary word can carry a declaration that it doesn't need, as `note:urgent` does where `note` is declared.

## What's proved, and what's only tested
These are proved for every input:
- **No call panics or runs forever,** unless memory runs out or an argument from C is invalid.
- **Each name is read in the right namespace,** and `find_child` gives the first child with the name asked for. That just the well-formed documents are accepted, and that the tree has their own names, values and text, is only tested.
- **A tree's text stays within the budget,** counting each namespace's name at least once. So does the replacement text that's read.
- **An external entity or DTD is refused,** and neither reading nor moving can reach a file or the network. Finding each declaration, and giving the right reason, is only tested.
- **A mismatched tag is reported with two positions,** unless another fault is found first. Recognizing an end tag, and that the positions are the right ones, is only tested.
- **A move keeps every name's namespace, and every mention's,** within the limits above. It also keeps the local names, nesting, values and text of the element and the envelope, and adds nothing else. A lift or an insert is refused only for a bad id or place. Which characters can be in a name, and noticing an `xsi:type`, is only tested.
- **A rewrite makes each edit once, at its place, and keeps the rest.** A bad or conflicting edit is refused with the first reason and its position, and the only other refusal is `too_large`. Reading an edit's fields is only tested. The limit is checked on every call, and that a text which fits is never refused is only tested.
- **The right prefixes and declarations are chosen.** A name takes the envelope's prefix where NOTES.md says that it does, and only needed declarations are chosen. Just the prefixes that clash are renamed, and never to one that the envelope has there, or that the element uses or would mention. It's only tested that a new prefix is the first free one, that the result has exactly what was chosen, and that a rewrite gives each element what a lone insert would.

The proofs about moves stop at the tags and text that are to be written. Spelling and escaping them as well-formed XML is only tested. So is everything else, including time, memory and threads.

`stet prove --thorough` runs the proofs, and `stet test --thorough --scripts` runs the tests, which need cc and python3. The tests in test/stet/ give examples of each rule, and compare random moves and rewrites with slow models. Those in test/c/ compare over 100,000 documents with expat, share documents among threads, time very large inputs, and check the figures for memory. The program above is built and run too.
