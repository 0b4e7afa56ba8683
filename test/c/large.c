// Reads, walks, lifts and inserts documents that are large in each way that a sender could choose.
// A step that took quadratic time or recursed would never get through them.
//
//     large [COUNT]
#include <time.h>
#include "helpers.h"

// A document is made of up to five parts. Those at odd positions are repeated, as a Part's text is.
typedef struct {
  const char *name;
  const char *parts[6];
  bool is_over_budget;
} Shape;

static const Shape shapes[] = {
    {"orders", {"<e:Body xmlns:e='urn:e' xmlns:p='urn:orders'>",
                "<p:order id='@' currency='EUR'><p:buyer>Fish &amp; Chips Ltd</p:buyer>"
                "<p:total>12.50</p:total></p:order>\n", "</e:Body>"}, false},
    {"long text", {"<a>", "TWFueSBoYW5kcyBtYWtlIGxpZ2h0IHdvcmsuTWFueSBoYW5kcyBtYWtlIGxpZ2h0\r\n", "</a>"}, false},
    {"deep elements", {"", "<p:a xmlns:p='@'>", "", "</p:a>", ""}, false},
    {"many attributes", {"<a", " a@=''", "/>"}, false},
    {"many prefixes", {"<a", " xmlns:p@='@' p@:x=''", "/>"}, false},
    {"prefixes in values", {"<a", " xmlns:p@='@'", ">", "<b type='p@:T'/>", "</a>"}, false},
    {"many mentions", {"<a", " xmlns:p@='@'", " x='", "/p@:é", "'/>"}, false},
    {"deep mentions", {"<a xmlns:q='Q'>", "<a xmlns:p='@'>p:x/q:x/r:x", "", "</a>p:*", "</a>"}, false},
    {"many colons", {"<a xmlns:p='P'>", "é", "", ":p:p::", "</a>"}, false},
    {"mentioned renames", {"<p:a xmlns:p='P'>", "<b x='p@:x'/>", "</p:a>"}, false},
    {"prefix in each", {"<a xmlns:p='P'>", "<b xmlns:p='@'/><b/>", "</a>"}, false},
    {"long prolog", {"", "<!--@-->", "<a/>"}, false},
    {"long namespace", {"<a xmlns:p='", "long", "'>", "<p:b p:x='' p:y='p:v'/>", "</a>"}, false},
    {"deep entities", {"<!DOCTYPE a [", "<!ENTITY e@ '&e^;'>", "", "<!ENTITY e^ ''>",
                       "]><a x='&e1;'>&e1;</a>"}, false},
    {"deep parameters", {"<!DOCTYPE a [", "<!ENTITY % p@ '&#37;p^;'>", "", "<!ENTITY % p^ ''>",
                         "%p1;]><a/>"}, false},
    {"deep model", {"<!DOCTYPE a [<!ELEMENT a ", "(", "b", ")", ">]><a/>"}, false},
    {"unused attributes", {"<!DOCTYPE a [<!ATTLIST b", " a@ ID #IMPLIED", ">]><a>", "<b/>", "</a>"}, false},
    {"default bomb", {"<!DOCTYPE a [<!ATTLIST b x CDATA '", "x", "'>]><a>", "<b/>", "</a>"}, true},
    {"entity bomb", {"<!DOCTYPE a [<!ENTITY e '", "x", "'>]><a>", "&e;", "</a>"}, true},
};

// Returns the seconds of processor time since the last call.
static double lap(void) {
  static clock_t last;
  clock_t before = last;
  last = clock();
  return (double)(last - before) / CLOCKS_PER_SEC;
}

static char *xml_of(const Shape *shape, long count) {
  Part parts[6];
  for (int i = 0; i < 6; i++) parts[i] = (Part){shape->parts[i], i % 2 ? count : 1};
  return spelled_out(parts);
}

// Checks that a move's text can be read again, and frees it.
static void read_back(xmlfrag_TextOrMoveError moved) {
  EXPECT_THAT(moved.kind == xmlfrag_TextOrMoveError_ok, "the move to succeed");
  xmlfrag_Bytes input = {(const uint8_t *)moved.ok.data, moved.ok.size};
  xmlfrag_DocumentOrReadError result = xmlfrag_parse(input, (int64_t)input.size);
  EXPECT_THAT(result.kind == xmlfrag_DocumentOrReadError_ok, "what's written to fit a budget of its own size");
  xmlfrag_drop_Document(&result.ok);
  xmlfrag_drop_Text(&moved.ok);
}

// Allows 30 microseconds for each repetition, where a walk takes about one.
static void expect_quick(clock_t start, long count) {
  EXPECT_THAT((double)(clock() - start) / CLOCKS_PER_SEC < 1 + 30e-6 * (double)count, "a walk to take linear time");
}

// Makes each call that only looks something up, for every node, as a daemon that checks a message
// would. None may cost more in a larger document.
static void walk(const xmlfrag_Document *document, long count) {
  clock_t start = clock();
  xmlfrag_NodeOrNone node;
  for (int64_t id = 0; (node = xmlfrag_Document_node(document, id)).is_some; id++) {
    EXPECT_THAT(xmlfrag_Document_root(document) > 0, "a root");
    xmlfrag_Document_find_child(document, id, str(""), str("absent"));
    xmlfrag_StrOrNone found = xmlfrag_Document_resolve_prefix(document, id, node.value.name.prefix);
    EXPECT_THAT(found.is_some == (node.value.kind == xmlfrag_Kind_element), "an element's prefix to resolve");
    for (int64_t index = 0; index < node.value.attribute_count; index++) {
      xmlfrag_Name name = xmlfrag_Document_attribute(document, id, index).value.name;
      EXPECT_THAT(xmlfrag_Document_resolve_prefix(document, id, name.prefix).is_some, "an attribute's prefix to resolve");
      if (index % 256 == 255) expect_quick(start, count);
    }
    if (id % 256 == 255) expect_quick(start, count);
  }
  printf(", walk %.2f s", lap());
}

static void move_root(const xmlfrag_Document *document) {
  int64_t root = xmlfrag_Document_root(document);
  xmlfrag_TextOrMoveError lifted = xmlfrag_Document_lift(document, root);
  printf(", lift %.2f s", lap());

  xmlfrag_Document envelope = parsed(NULL, "<e xmlns='E' xmlns:p='E' xmlns:p1='E'/>");
  xmlfrag_Place place = {.kind = xmlfrag_Place_last_in, .last_in = 1};
  xmlfrag_TextOrMoveError inserted = xmlfrag_Document_insert(&envelope, &place, document, root);
  printf(", insert %.2f s", lap());
  place.last_in = root;
  xmlfrag_TextOrMoveError wrapped = xmlfrag_Document_insert(document, &place, &envelope, 1);
  printf(", as envelope %.2f s", lap());
  xmlfrag_drop_Document(&envelope);
  read_back(lifted);
  read_back(inserted);
  read_back(wrapped);
}

// Splits a batch into its orders, each of which should cost only its own size.
static void lift_each_order(const xmlfrag_Document *document, long count) {
  lap();
  for (xmlfrag_IntOrNone id = xmlfrag_Document_node(document, 1).value.first_child; id.is_some;) {
    xmlfrag_TextOrMoveError lifted = xmlfrag_Document_lift(document, id.value);
    if (lifted.kind == xmlfrag_TextOrMoveError_ok) xmlfrag_drop_Text(&lifted.ok), count--;
    id = xmlfrag_Document_node(document, id.value).value.next_sibling;
  }
  EXPECT_THAT(count == 0, "every order to be lifted");
  printf(", lift each %.2f s", lap());
}

// The run of a million n's isn't the prefix n, and the million mentions of m need one declaration.
static void lift_many_mentions(void) {
  current_case = "a million mentions";
  enum { COUNT = 1000000 };
  Part source[] = {{"<E xmlns:m='M' xmlns:n='N'><f>", 1}, {"n", COUNT}, {":a", 1}, {" m:a", COUNT}, {"</f></E>", 1}, {0}};
  Part alone[] = {{"<f xmlns:m=\"M\">", 1}, {"n", COUNT}, {":a", 1}, {" m:a", COUNT}, {"</f>", 1}, {0}};
  char *xml = spelled_out(source);

  lap();
  xmlfrag_Document document = parsed_and_freed(NULL, xml);
  xmlfrag_TextOrMoveError lifted = xmlfrag_Document_lift(&document, 2);
  double seconds = lap();
  EXPECT_THAT(lifted.kind == xmlfrag_TextOrMoveError_ok, "the move to succeed");
  EXPECT_THAT(is_made_of(lifted.ok, alone), "the declaration of m alone, and the same text");
  EXPECT_THAT(seconds < 5, "it to take well under ten seconds");
  printf("%s: parse and lift %.2f s\n", current_case, seconds);

  xmlfrag_drop_Text(&lifted.ok);
  xmlfrag_drop_Document(&document);
}

int main(int argc, char **argv) {
  long count = argc > 1 ? atol(argv[1]) : 300000;
  for (size_t index = 0; index < sizeof shapes / sizeof *shapes; index++) {
    const Shape *shape = &shapes[index];
    current_case = shape->name;
    xmlfrag_Bytes input = bytes(xml_of(shape, count));
    int64_t budget = 2 * (int64_t)input.size;
    lap();
    xmlfrag_DocumentOrReadError result = xmlfrag_parse(input, budget);
    printf("%-18s %6.1f MB: parse %.2f s", shape->name, (double)input.size / 1e6, lap());
    free((void *)input.data);

    if (shape->is_over_budget) {
      EXPECT_THAT(result.kind == xmlfrag_DocumentOrReadError_failed, "a refusal");
      EXPECT_THAT(result.failed.problem == xmlfrag_Problem_over_budget, "it to be over its budget");
      xmlfrag_drop_ReadError(&result.failed);
    } else {
      EXPECT_THAT(result.kind == xmlfrag_DocumentOrReadError_ok, "it to be read");
      EXPECT_THAT(xmlfrag_Document_text_size(&result.ok) <= budget, "its text to fit the budget");
      walk(&result.ok, count);
      move_root(&result.ok);
      if (index == 0) lift_each_order(&result.ok, count);
      xmlfrag_drop_Document(&result.ok);
    }
    putchar('\n');
  }
  lift_many_mentions();
}
