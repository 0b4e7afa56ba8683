// Reads, walks, lifts and inserts documents that are large in each way that a sender could choose.
// A step that took quadratic time or recursed would never get through them.
//
//     large [COUNT]
#include <stdio.h>
#include <stdlib.h>
#include <string.h>
#include <time.h>
#include "xmlfrag.h"

// A document is made of up to five parts. Those at odd positions are repeated, and their @ and ^
// stand for the number of the repetition and of the next one.
typedef struct {
  const char *name;
  const char *parts[6];
  bool is_over_budget;
} Shape;

static const Shape shapes[] = {
    {"orders", {"<e:Body xmlns:e='urn:e' xmlns:p='urn:orders'>",
                "<p:order id='@' currency='EUR'><p:buyer>Fish &amp; Chips Ltd</p:buyer>"
                "<p:total>12.50</p:total></p:order>\n", "</e:Body>"}, false},
    {"long text", {"<a>", "TWFueSBoYW5kcyBtYWtlIGxpZ2h0IHdvcmsuTWFueSBoYW5kcyBtYWtlIGxpZ2h0\r\n", "</a>"}, false},
    {"deep elements", {"", "<p:a xmlns:p='@'>", "", "</p:a>", ""}, false},
    {"many attributes", {"<a", " a@=''", "/>"}, false},
    {"many prefixes", {"<a", " xmlns:p@='@' p@:x=''", "/>"}, false},
    {"prefixes in values", {"<a", " xmlns:p@='@'", ">", "<b type='p@:T'/>", "</a>"}, false},
    {"many mentions", {"<a", " xmlns:p@='@'", " x='", "/p@:é", "'/>"}, false},
    {"deep mentions", {"<a xmlns:q='Q'>", "<a xmlns:p='@'>p:x/q:x/r:x", "", "</a>p:*", "</a>"}, false},
    {"many colons", {"<a xmlns:p='P'>", "é", "", ":p:p::", "</a>"}, false},
    {"mentioned renames", {"<p:a xmlns:p='P'>", "<b x='p@:x'/>", "</p:a>"}, false},
    {"prefix in each", {"<a xmlns:p='P'>", "<b xmlns:p='@'/><b/>", "</a>"}, false},
    {"long prolog", {"", "<!--@-->", "<a/>"}, false},
    {"long namespace", {"<a xmlns:p='", "long", "'>", "<p:b p:x='' p:y='p:v'/>", "</a>"}, false},
    {"deep entities", {"<!DOCTYPE a [", "<!ENTITY e@ '&e^;'>", "", "<!ENTITY e^ ''>",
                       "]><a x='&e0;'>&e0;</a>"}, false},
    {"deep parameters", {"<!DOCTYPE a [", "<!ENTITY % p@ '&#37;p^;'>", "", "<!ENTITY % p^ ''>",
                         "%p0;]><a/>"}, false},
    {"deep model", {"<!DOCTYPE a [<!ELEMENT a ", "(", "b", ")", ">]><a/>"}, false},
    {"unused attributes", {"<!DOCTYPE a [<!ATTLIST b", " a@ ID #IMPLIED", ">]><a>", "<b/>", "</a>"}, false},
    {"default bomb", {"<!DOCTYPE a [<!ATTLIST b x CDATA '", "x", "'>]><a>", "<b/>", "</a>"}, true},
    {"entity bomb", {"<!DOCTYPE a [<!ENTITY e '", "x", "'>]><a>", "&e;", "</a>"}, true},
};

static const char *current;

static void expect(bool is_true, const char *what) {
  if (is_true) return;
  fprintf(stderr, "%s: expected %s\n", current, what);
  exit(1);
}

// Returns the seconds of processor time since the last call.
static double lap(void) {
  static clock_t last;
  clock_t before = last;
  last = clock();
  return (double)(last - before) / CLOCKS_PER_SEC;
}

static xmlfrag_Bytes make(const Shape *shape, long count) {
  char *data;
  size_t size;
  FILE *out = open_memstream(&data, &size);
  for (int part = 0; shape->parts[part]; part++) {
    for (long i = 0; i < (part % 2 ? count : 1); i++) {
      for (const char *c = shape->parts[part]; *c; c++) {
        if (*c == '@' || *c == '^') fprintf(out, "%ld", i + (*c == '^'));
        else putc(*c, out);
      }
    }
  }
  fclose(out);
  return (xmlfrag_Bytes){(uint8_t *)data, size};
}

// Checks that a move's text can be read again, and frees it.
static void read_back(xmlfrag_TextOrMoveError moved) {
  expect(moved.kind == xmlfrag_TextOrMoveError_ok, "the move to succeed");
  xmlfrag_Bytes bytes = {(const uint8_t *)moved.ok.data, moved.ok.size};
  xmlfrag_DocumentOrReadError result = xmlfrag_parse(bytes, (int64_t)bytes.size);
  expect(result.kind == xmlfrag_DocumentOrReadError_ok, "what's written to fit a budget of its own size");
  xmlfrag_drop_Document(&result.ok);
  xmlfrag_drop_Text(&moved.ok);
}

// Allows 30 microseconds for each repetition, where a walk takes about one.
static void expect_quick(clock_t start, long count) {
  expect((double)(clock() - start) / CLOCKS_PER_SEC < 1 + 30e-6 * (double)count, "a walk to take linear time");
}

// Makes each call that only looks something up, for every node, as a daemon that checks a message
// would. None may cost more in a larger document.
static void walk(const xmlfrag_Document *document, long count) {
  clock_t start = clock();
  xmlfrag_NodeOrNone node;
  for (int64_t id = 0; (node = xmlfrag_Document_node(document, id)).is_some; id++) {
    expect(xmlfrag_Document_root(document) > 0, "a root");
    xmlfrag_Document_find_child(document, id, (xmlfrag_Str){"", 0}, (xmlfrag_Str){"absent", 6});
    xmlfrag_StrOrNone found = xmlfrag_Document_resolve_prefix(document, id, node.value.name.prefix);
    expect(found.is_some == (node.value.kind == xmlfrag_Kind_element), "an element's prefix to resolve");
    for (int64_t index = 0; index < node.value.attribute_count; index++) {
      xmlfrag_Name name = xmlfrag_Document_attribute(document, id, index).value.name;
      expect(xmlfrag_Document_resolve_prefix(document, id, name.prefix).is_some, "an attribute's prefix to resolve");
      if (index % 256 == 255) expect_quick(start, count);
    }
    if (id % 256 == 255) expect_quick(start, count);
  }
  printf(", walk %.2f s", lap());
}

static void move_root(const xmlfrag_Document *document) {
  int64_t root = xmlfrag_Document_root(document);
  xmlfrag_TextOrMoveError lifted = xmlfrag_Document_lift(document, root);
  printf(", lift %.2f s", lap());

  static const char xml[] = "<e xmlns='E' xmlns:p='E' xmlns:p1='E'/>";
  xmlfrag_Document envelope = xmlfrag_parse((xmlfrag_Bytes){(const uint8_t *)xml, sizeof xml - 1}, 100).ok;
  xmlfrag_Place place = {.kind = xmlfrag_Place_last_in, .last_in = 1};
  xmlfrag_TextOrMoveError inserted = xmlfrag_Document_insert(&envelope, &place, document, root);
  printf(", insert %.2f s", lap());
  place.last_in = root;
  xmlfrag_TextOrMoveError wrapped = xmlfrag_Document_insert(document, &place, &envelope, 1);
  printf(", as envelope %.2f s", lap());
  xmlfrag_drop_Document(&envelope);
  read_back(lifted);
  read_back(inserted);
  read_back(wrapped);
}

// Splits a batch into its orders, each of which should cost only its own size.
static void lift_each_order(const xmlfrag_Document *document, long count) {
  lap();
  for (xmlfrag_IntOrNone id = xmlfrag_Document_node(document, 1).value.first_child; id.is_some;) {
    xmlfrag_TextOrMoveError lifted = xmlfrag_Document_lift(document, id.value);
    if (lifted.kind == xmlfrag_TextOrMoveError_ok) xmlfrag_drop_Text(&lifted.ok), count--;
    id = xmlfrag_Document_node(document, id.value).value.next_sibling;
  }
  expect(count == 0, "every order to be lifted");
  printf(", lift each %.2f s", lap());
}

// The run of a million n's isn't the prefix n, and the million mentions of m need one declaration.
static void lift_many_mentions(void) {
  current = "a million mentions";
  Shape source = {.parts = {"<E xmlns:m='M' xmlns:n='N'><f>", "n", ":a", " m:a", "</f></E>"}};
  Shape alone = {.parts = {"<?xml version=\"1.0\" encoding=\"UTF-8\"?>\n<f xmlns:m=\"M\">", "n", ":a", " m:a", "</f>"}};
  xmlfrag_Bytes bytes = make(&source, 1000000), expected = make(&alone, 1000000);

  lap();
  xmlfrag_DocumentOrReadError result = xmlfrag_parse(bytes, (int64_t)bytes.size);
  expect(result.kind == xmlfrag_DocumentOrReadError_ok, "it to fit a budget of its own size");
  xmlfrag_TextOrMoveError lifted = xmlfrag_Document_lift(&result.ok, 2);
  double seconds = lap();
  expect(lifted.kind == xmlfrag_TextOrMoveError_ok, "the move to succeed");
  expect(lifted.ok.size == expected.size && memcmp(lifted.ok.data, expected.data, expected.size) == 0,
         "the declaration of m alone, and the same text");
  expect(seconds < 5, "it to take well under ten seconds");
  printf("%s: parse and lift %.2f s\n", current, seconds);

  xmlfrag_drop_Text(&lifted.ok);
  xmlfrag_drop_Document(&result.ok);
  free((void *)bytes.data);
  free((void *)expected.data);
}

int main(int argc, char **argv) {
  long count = argc > 1 ? atol(argv[1]) : 300000;
  for (size_t index = 0; index < sizeof shapes / sizeof *shapes; index++) {
    const Shape *shape = &shapes[index];
    current = shape->name;
    xmlfrag_Bytes bytes = make(shape, count);
    int64_t budget = 2 * (int64_t)bytes.size;
    lap();
    xmlfrag_DocumentOrReadError result = xmlfrag_parse(bytes, budget);
    printf("%-18s %6.1f MB: parse %.2f s", shape->name, (double)bytes.size / 1e6, lap());
    free((void *)bytes.data);

    if (shape->is_over_budget) {
      expect(result.kind == xmlfrag_DocumentOrReadError_failed, "a refusal");
      expect(result.failed.problem == xmlfrag_Problem_over_budget, "it to be over its budget");
      xmlfrag_drop_ReadError(&result.failed);
    } else {
      expect(result.kind == xmlfrag_DocumentOrReadError_ok, "it to be read");
      expect(xmlfrag_Document_text_size(&result.ok) <= budget, "its text to fit the budget");
      walk(&result.ok, count);
      move_root(&result.ok);
      if (index == 0) lift_each_order(&result.ok, count);
      xmlfrag_drop_Document(&result.ok);
    }
    putchar('\n');
  }
  lift_many_mentions();
}
