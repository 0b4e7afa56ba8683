// Makes rewrites that are large in each way that a sender or a caller could choose. One that went
// through the envelope for each edit, or wrote what it refuses, would never get through them.
#include <time.h>
#include "helpers.h"

enum { MANY = 100000, MILLION = 1000000 };

typedef struct {
  const char *name;
  Part envelope[8], source[8];
  Part result[8];                  // This is left out if the result is too large.
  xmlfrag_Edit (*edit)(int64_t);  // Gives the edit at a position.
  long count;
  int64_t limit;
} Case;

static xmlfrag_Edit add(int64_t parent, int64_t id) {
  xmlfrag_Place place = {.kind = xmlfrag_Place_last_in, .last_in = parent};
  return (xmlfrag_Edit){.kind = xmlfrag_Edit_add, .add = {.place = place, .element = {.source = 0, .id = id}}};
}

static xmlfrag_Edit root_to_root(int64_t position) { return (void)position, add(1, 1); }

static xmlfrag_Edit child_to_root(int64_t position) { return (void)position, add(1, 2); }

static xmlfrag_Edit order_to_root(int64_t position) { return add(1, 2 + 2 * position); }

static xmlfrag_Edit root_to_each(int64_t position) { return add(2 + position, 1); }

static xmlfrag_Edit root_to_each_leaf(int64_t position) { return add(2 + MANY + position, 1); }

// Adds the root ahead of each nested element's child, and last in the deepest.
static xmlfrag_Edit root_first_in_each(int64_t position) {
  xmlfrag_Edit edit = root_to_each(position);
  if (position + 1 < MANY) edit.add.place = (xmlfrag_Place){.kind = xmlfrag_Place_before, .before = 3 + position};
  return edit;
}

static xmlfrag_Edit replace_backward(int64_t position) {
  int64_t id = MANY + 1 - position;
  return (xmlfrag_Edit){.kind = xmlfrag_Edit_replace, .replace = {.node = id, .element = {.source = 0, .id = id}}};
}

static xmlfrag_Edit remove_each(int64_t position) {
  return (xmlfrag_Edit){.kind = xmlfrag_Edit_remove, .remove = 2 + position};
}

#define TEN(text) text text text text text text text text text text
#define LONG TEN(TEN(TEN(TEN("pp"))))
#define ORDER "<o n=\"@\">" TEN(TEN("0123456789")) "</o>"

static const Case cases[] = {
    {"a batch of orders",
     {{"<B/>", 1}},
     {{"<E>", 1}, {ORDER, 2000}, {"</E>", 1}},
     {{"<B>", 1}, {ORDER, 2000}, {"</B>", 1}},
     order_to_root, 2000, 10000000},
    {"replacements",
     {{"<B>", 1}, {"<x/>", MANY}, {"</B>", 1}},
     {{"<E xmlns:m='urn:m'>", 1}, {"<m:o/>", MANY}, {"</E>", 1}},
     {{"<B>", 1}, {"<m:o xmlns:m=\"urn:m\"/>", MANY}, {"</B>", 1}},
     replace_backward, MANY, 10000000},
    {"removals",
     {{"<B>", 1}, {"<x/>", MANY}, {"</B>", 1}},
     {{"<E/>", 1}},
     {{"<B/>", 1}},
     remove_each, MANY, 100},
    {"a deep envelope",
     {{"<B>", 1}, {"<x xmlns:q='@'>", MANY}, {"</x>", MANY}, {"</B>", 1}},
     {{"<a/>", 1}},
     {{"<B>", 1}, {"<x xmlns:q=\"@\">", MANY}, {"<a/></x>", MANY}, {"</B>", 1}},
     root_to_each, MANY, 10000000},
    {"many declarations",
     {{"<B", 1}, {" xmlns:q@='Q'", MANY}, {"/>", 1}},
     {{"<a", 1}, {" xmlns:r@='R'", MANY}, {"/>", 1}},
     {{"<B", 1}, {" xmlns:q@=\"Q\"", MANY}, {">", 1}, {"<a/>", MANY}, {"</B>", 1}},
     root_to_root, MANY, 10000000},
    {"a long namespace",
     {{"<B xmlns='", 1}, {"long", 2 * MB}, {"'/>", 1}},
     {{"<a xmlns='", 1}, {"long", 2 * MB}, {"'/>", 1}},
     {{"<B xmlns=\"", 1}, {"long", 2 * MB}, {"\">", 1}, {"<a/>", MANY}, {"</B>", 1}},
     root_to_root, MANY, 10000000},
    {"many taken prefixes",
     {{"<B xmlns:p='E'", 1}, {" xmlns:p@='E'", MANY}, {">", 1}, {"<x/>", MANY}, {"</B>", 1}},
     {{"<p:a xmlns:p='P'/>", 1}},
     {{"<B xmlns:p=\"E\"", 1}, {" xmlns:p@=\"E\"", MANY}, {">", 1},
      {"<x><p100001:a xmlns:p100001=\"P\"/></x>", MANY}, {"</B>", 1}},
     root_to_each, MANY, 10000000},
    {"prefixes taken again",
     {{"<B xmlns:p='E'", 1}, {" xmlns:p@='E'", MANY}, {">", 1}, {"<x xmlns:p@='X' xmlns:p100001='X'/>", MANY}, {"</B>", 1}},
     {{"<p:a xmlns:p='P'/>", 1}},
     {{"<B xmlns:p=\"E\"", 1}, {" xmlns:p@=\"E\"", MANY}, {">", 1},
      {"<x xmlns:p@=\"X\" xmlns:p100001=\"X\"><p100002:a xmlns:p100002=\"P\"/></x>", MANY}, {"</B>", 1}},
     root_to_each, MANY, 20000000},
    {"prefixes taken by depth",
     {{"<B xmlns:p='E'>", 1}, {"<x xmlns:p@='X'>", MANY}, {"<y/>", MANY}, {"</x>", MANY}, {"</B>", 1}},
     {{"<p:a xmlns:p='P'/>", 1}},
     {{"<B xmlns:p=\"E\">", 1}, {"<x xmlns:p@=\"X\">", MANY},
      {"<y><p100001:a xmlns:p100001=\"P\"/></y>", MANY}, {"</x>", MANY}, {"</B>", 1}},
     root_to_each_leaf, MANY, 10000000},
    {"many prefixes on offer",
     {{"<B", 1}, {" xmlns:q@='urn:@'", MANY}, {"/>", 1}},
     {{"<p:x xmlns:p='urn:50000'/>", 1}},
     {{"<B", 1}, {" xmlns:q@=\"urn:@\"", MANY}, {">", 1}, {"<q50000:x/>", MANY}, {"</B>", 1}},
     root_to_root, MANY, 10000000},
    {"many hidden prefixes",
     {{"<B", 1}, {" xmlns:q@='P'", MANY}, {" xmlns:o='P'>", 1}, {"<x xmlns:q@='X'>", MANY}, {"<y/>", MANY}, {"</x>", MANY}, {"</B>", 1}},
     {{"<p:a xmlns:p='P'/>", 1}},
     {{"<B", 1}, {" xmlns:q@=\"P\"", MANY}, {" xmlns:o=\"P\">", 1}, {"<x xmlns:q@=\"X\">", MANY},
      {"<y><o:a/></y>", MANY}, {"</x>", MANY}, {"</B>", 1}},
     root_to_each_leaf, MANY, 10000000},
    {"a prefix at each depth",
     {{"<B>", 1}, {"<x xmlns:q@='P'>", MANY}, {"</x>", MANY}, {"</B>", 1}},
     {{"<p:a xmlns:p='P'/>", 1}},
     {{"<B>", 1}, {"<x xmlns:q@=\"P\"><q@:a/>", MANY}, {"</x>", MANY}, {"</B>", 1}},
     root_first_in_each, MANY, 10000000},
    {"a long shared namespace",
     {{"<B xmlns:o='", 1}, {"long", 2 * MB}, {"'/>", 1}},
     {{"<p:a xmlns:p='", 1}, {"long", 2 * MB}, {"'/>", 1}},
     {{"<B xmlns:o=\"", 1}, {"long", 2 * MB}, {"\">", 1}, {"<o:a/>", MANY}, {"</B>", 1}},
     root_to_root, MANY, 10000000},
    {"many hiding mentions",
     {{"<B xmlns:o='P'/>", 1}},
     {{"<p:a xmlns:p='P'>", 1}, {"<p:b xmlns:o='@'>o:v</p:b><p:c/>", MANY}, {"</p:a>", 1}},
     {{"<B xmlns:o=\"P\"><o:a xmlns:p=\"P\">", 1}, {"<p:b xmlns:o=\"@\">o:v</p:b><o:c/>", MANY}, {"</o:a></B>", 1}},
     root_to_root, 1, 10000000},
    {"a long prefix given up",
     {{"<B xmlns:o='urn:1'/>", 1}},
     {{"<", 1}, {"p", 4 * MILLION}, {":x xmlns:", 1}, {"p", 4 * MILLION}, {"='urn:1'/>", 1}},
     {{"<B xmlns:o=\"urn:1\">", 1}, {"<o:x/>", MANY}, {"</B>", 1}},
     root_to_root, MANY, 10000000},
    {"too many that give it up",
     {{"<B xmlns:o='urn:1'/>", 1}},
     {{"<", 1}, {"p", 4 * MILLION}, {":x xmlns:", 1}, {"p", 4 * MILLION}, {"='urn:1'/>", 1}},
     {{0}},
     root_to_root, MANY, 500000},
    {"an attribute gives it up",
     {{"<B xmlns:o='urn:1'/>", 1}},
     {{"<E xmlns:", 1}, {"p", 4 * MILLION}, {"='urn:1'><x ", 1}, {"p", 4 * MILLION}, {":a='1'/></E>", 1}},
     {{"<B xmlns:o=\"urn:1\">", 1}, {"<x o:a=\"1\"/>", MANY}, {"</B>", 1}},
     child_to_root, MANY, 10000000},
    // Each renaming has to pass over long prefixes that aren't written, and some of the envelope's.
    {"long new names given up",
     {{"<B xmlns:o='O' xmlns:" LONG "='E'", 1}, {" xmlns:" LONG "@5='E'", 99}, {"/>", 1}},
     {{"<" LONG ":a xmlns:" LONG "='P'>", 1}, {"<" LONG "@:b xmlns:" LONG "@='O'/>", 1000}, {"</" LONG ":a>", 1}},
     {{0}},
     root_to_root, MANY, 100 * MB},
    {"too long a prefix",
     {{"<B xmlns:", 1}, {"long", MB}, {"='P'/>", 1}},
     {{"<a>", 1}, {"<p:b xmlns:p='P' p:c=''/>", MANY}, {"</a>", 1}},
     {{0}},
     root_to_root, MANY, 10000000},
    {"too much text", {{"<B/>", 1}}, {{"<a>", 1}, {"t", MB}, {"</a>", 1}}, {{0}}, root_to_root, MANY, 10000000},
    {"too much for the heap", {{"<B/>", 1}}, {{"<a xmlns='", 1}, {"n", MB}, {"'/>", 1}}, {{0}}, root_to_root, MANY, 300 * MB},
    {"most of the heap",
     {{"<B/>", 1}},
     {{"<a>" TEN(TEN(TEN("tt"))) "</a>", 1}},
     {{"<B>", 1}, {"<a>" TEN(TEN(TEN("tt"))) "</a>", MANY}, {"</B>", 1}},
     root_to_root, MANY, 300 * MB},
};

static void run(const Case *test) {
  current_case = test->name;
  xmlfrag_Heap heap = {.limit = 256 * MB};
  xmlfrag_Document envelope = parsed_and_freed(&heap, spelled_out(test->envelope));
  xmlfrag_Document source = parsed_and_freed(&heap, spelled_out(test->source));
  xmlfrag_Edit *edits = malloc(test->count * sizeof *edits);
  for (long position = 0; position < test->count; position++) edits[position] = test->edit(position);

  clock_t start = clock();
  xmlfrag_TextOrRewriteError result;
  xmlfrag_TryStatus status = xmlfrag_try_Document_rewrite(
      &heap, &envelope, (xmlfrag_DocumentSlice){&source, 1}, (xmlfrag_EditSlice){edits, test->count}, test->limit, &result);
  double seconds = (double)(clock() - start) / CLOCKS_PER_SEC;
  EXPECT_THAT(status == xmlfrag_RETURNED, "the rewrite to fit the heap");
  EXPECT_THAT(seconds < 5, "it to take well under ten seconds");
  printf("%-24s %.2f s\n", test->name, seconds);

  if (test->result[0].text) {
    EXPECT_THAT(result.kind == xmlfrag_TextOrRewriteError_ok, "the rewrite to succeed");
    EXPECT_THAT(is_made_of(result.ok, test->result), "another text");
  } else {
    EXPECT_THAT(result.kind == xmlfrag_TextOrRewriteError_failed, "a refusal");
    EXPECT_THAT(result.failed.kind == xmlfrag_RewriteError_too_large, "it to be too large");
  }
  free(edits);
  xmlfrag_free_heap(&heap);
}

// Refuses a result that's nearly all one element, again and again. Going through that element each
// time would take many seconds.
static void refuse_one_huge(const char *name, const Part *parts, bool is_envelope) {
  current_case = name;
  xmlfrag_Heap heap = {.limit = 256 * MB};
  xmlfrag_Document huge = parsed_and_freed(&heap, spelled_out(parts)), small = parsed(&heap, "<B/>");
  xmlfrag_Edit edit = add(1, 1);

  clock_t start = clock();
  for (int round = 0; round < 1000; round++) {
    xmlfrag_TextOrRewriteError result = xmlfrag_Document_rewrite(
        is_envelope ? &huge : &small, (xmlfrag_DocumentSlice){&huge, 1}, (xmlfrag_EditSlice){&edit, 1}, 1000);
    EXPECT_THAT(result.kind == xmlfrag_TextOrRewriteError_failed, "a refusal");
    EXPECT_THAT(result.failed.kind == xmlfrag_RewriteError_too_large, "it to be too large");
    EXPECT_THAT(clock() - start < CLOCKS_PER_SEC, "a refusal to cost little");
  }
  xmlfrag_free_heap(&heap);
}

int main(void) {
  for (size_t index = 0; index < sizeof cases / sizeof *cases; index++) run(&cases[index]);

  refuse_one_huge("a huge text", (Part[]){{"<a>", 1}, {">", 4 * MB}, {"</a>", 1}, {0}}, false);
  refuse_one_huge("many empty comments", (Part[]){{"<a>", 1}, {"<!---->", 5 * MANY}, {"</a>", 1}, {0}}, false);
  refuse_one_huge("a huge value", (Part[]){{"<a x='", 1}, {"\"", 4 * MB}, {"'/>", 1}, {0}}, true);
}
