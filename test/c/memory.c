// Measures the memory that the worst documents we know of take, against the figures in README.md.
#include "helpers.h"

// A call may need this many bytes for each byte of the budget, and for each byte of the input, and
// a little more whatever their sizes are.
enum { PER_BUDGET_BYTE = 200, PER_INPUT_BYTE = 50, FIXED = 8192 };

// A rewrite may need its result too, and this much for each edit and each source.
enum { PER_EDIT = 200, PER_SOURCE = 200 };

enum { LARGE = 200000 };

static const char letters[] = "abcdefghijklmnopqrstuvwxyzABCDEFGHIJKLMNOPQRSTUVWXYZ";

static void repeat(FILE *out, const char *text, long count) {
  while (count-- > 0) fputs(text, out);
}

// Ends a DOCTYPE and its document, in which entities make `count` copies of `text`.
static void expand(FILE *out, const char *text, long count) {
  fputs("<!ENTITY e \"", out), repeat(out, text, 100);
  fputs("\"><!ENTITY f '", out), repeat(out, "&e;", 10);
  fputs("'>]><a>", out), repeat(out, "&f;", count / 1000), fputs("</a>", out);
}

// Each of these writes a document that grows with `size`, and fits a budget of one more than that.

static void default_attributes(FILE *out, long size) {
  fputs("<!DOCTYPE a [<!ATTLIST b", out);
  for (const char *c = letters; *c; c++) fprintf(out, " %c CDATA ''", *c);
  fputs(">", out), expand(out, "<b/>", size / 53);
}

// Defaults use up the budget for the tree's text, and comments the one for replacement text.
static void defaults_and_comments(FILE *out, long size) {
  long tens = size / 530;
  fputs("<!DOCTYPE a [<!ATTLIST b", out);
  for (const char *c = letters; *c; c++) fprintf(out, " %c CDATA ''", *c);
  fputs("><!ENTITY e '", out), repeat(out, "<b/>", 10), repeat(out, "<!---->", 70);
  fputs("'>]><a>", out), repeat(out, "&e;", tens), fputs("</a>", out);
}

static void tiny_nodes(FILE *out, long size) {
  fputs("<a>", out), repeat(out, "<b/>x", size / 2), fputs("</a>", out);
}

static void prefixes(FILE *out, long size) {
  fputs("<a", out);
  for (long i = 0; i < size / 25; i++) fprintf(out, " xmlns:p%lx='P' p%lx:a%lx=''", i, i, i % 16), fputs("><b", out);
  fputs("/>", out), repeat(out, "</b>", size / 25 - 1), fputs(size < 25 ? "" : "</a>", out);
}

static void expanded_mentions(FILE *out, long size) {
  fputs("<!DOCTYPE a [", out);
  if (size >= 10) fputs("<!ATTLIST a xmlns:p CDATA 'P'>", out);
  expand(out, "<b/>p:*", size / 8);
}

static void empty_comments(FILE *out, long size) {
  fputs("<a>", out), repeat(out, "<!---->", size), fputs("</a>", out);
}

static void expanded_nodes(FILE *out, long size) {
  fputs("<!DOCTYPE a [", out), expand(out, "<b/>x", size / 6);
}

static void unclosed_elements(FILE *out, long size) { repeat(out, "<a>", size); }

static void unclosed_groups(FILE *out, long size) {
  fputs("<!DOCTYPE a [<!ELEMENT a ", out), repeat(out, "(", size);
}

static void attribute_lists(FILE *out, long size) {
  fputs("<!DOCTYPE a [", out);
  for (long i = 0; i < size / 25; i++) fprintf(out, "<!ATTLIST a%lx a ID ''>", i);
  fputs("]><a/>", out);
}

typedef struct {
  const char *name;
  void (*write)(FILE *, long);
  bool is_accepted;
  bool needs_budget;
} Shape;

static const Shape shapes[] = {
    {"default attributes", default_attributes, true, true},
    {"defaults and comments", defaults_and_comments, true, true},
    {"tiny nodes", tiny_nodes, true, true},
    {"expanded nodes", expanded_nodes, true, true},
    {"prefixes", prefixes, true, true},
    {"expanded mentions", expanded_mentions, true, true},
    {"empty comments", empty_comments, true, false},
    {"attribute lists", attribute_lists, true, false},
    {"unclosed elements", unclosed_elements, false, true},
    {"unclosed groups", unclosed_groups, false, false},
};

static xmlfrag_Document envelope;

// Parses a document and moves its root, alone or into a small envelope. Returns false if that needs
// more than `limit` bytes.
static bool fits(const Shape *shape, xmlfrag_Bytes input, int64_t budget, size_t limit, bool is_wrapped) {
  xmlfrag_Heap heap = {.limit = limit};
  xmlfrag_DocumentOrReadError result;
  xmlfrag_TextOrMoveError moved;
  xmlfrag_TryStatus status = xmlfrag_try_parse(&heap, input, budget, &result);
  if (status == xmlfrag_RETURNED) {
    bool is_accepted = result.kind == xmlfrag_DocumentOrReadError_ok;
    EXPECT_THAT(is_accepted == shape->is_accepted, shape->is_accepted ? "a tree" : "a refusal");
    xmlfrag_Place place = {.kind = xmlfrag_Place_last_in, .last_in = 1};
    if (is_accepted && is_wrapped) status = xmlfrag_try_Document_insert(&heap, &envelope, &place, &result.ok, 1, &moved);
    else if (is_accepted) status = xmlfrag_try_Document_lift(&heap, &result.ok, 1, &moved);
  }
  EXPECT_THAT(status == xmlfrag_RETURNED || status == xmlfrag_OUT_OF_MEMORY, "no panic");
  xmlfrag_free_heap(&heap);
  return status == xmlfrag_RETURNED;
}

static size_t allowance(size_t input_size, int64_t budget) {
  return FIXED + PER_BUDGET_BYTE * (size_t)budget + PER_INPUT_BYTE * input_size;
}

// Adds a source's root to an envelope's `count` times, with the source listed `listed` times. Expects
// that to fit README.md's figures, both when it's written and when it's refused.
static void measure_rewrite(const xmlfrag_Bytes inputs[2], const int64_t budgets[2], size_t count, size_t listed) {
  xmlfrag_Heap heap = {0};
  xmlfrag_DocumentOrReadError documents[2];
  size_t limit = PER_EDIT * count + PER_SOURCE * listed;
  for (int i = 0; i < 2; i++) {
    EXPECT_THAT(xmlfrag_try_parse(&heap, inputs[i], budgets[i], &documents[i]) == xmlfrag_RETURNED, "no panic");
    EXPECT_THAT(documents[i].kind == xmlfrag_DocumentOrReadError_ok, "a tree");
    limit += allowance(inputs[i].size, budgets[i]);
  }

  xmlfrag_Document *copies = malloc(listed * sizeof *copies);
  for (size_t i = 0; i < listed; i++) copies[i] = documents[1].ok;
  xmlfrag_Edit *list = malloc(count * sizeof *list);
  for (size_t i = 0; i < count; i++) {
    xmlfrag_Addition addition = {{.kind = xmlfrag_Place_last_in, .last_in = 1}, {.source = i % listed, .id = 1}};
    list[i] = (xmlfrag_Edit){.kind = xmlfrag_Edit_add, .add = addition};
  }

  xmlfrag_DocumentSlice sources = {copies, listed};
  xmlfrag_EditSlice edits = {list, count};
  xmlfrag_TextOrRewriteError result = xmlfrag_Document_rewrite(&documents[0].ok, sources, edits, INT64_MAX);
  EXPECT_THAT(result.kind == xmlfrag_TextOrRewriteError_ok, "a rewrite");
  size_t size = result.ok.size;
  xmlfrag_drop_Text(&result.ok);

  for (int is_refused = 1; is_refused >= 0; is_refused--) {
    heap.limit = is_refused ? limit : limit + size;
    xmlfrag_TryStatus status = xmlfrag_try_Document_rewrite(&heap, &documents[0].ok, sources, edits, size - is_refused, &result);
    EXPECT_THAT(status == xmlfrag_RETURNED, "a rewrite to fit README.md's figures");
    EXPECT_THAT((result.kind == xmlfrag_TextOrRewriteError_failed) == is_refused, "the limit to be exact");
  }
  free(list);
  free(copies);
  xmlfrag_free_heap(&heap);
}

static void measure_long_list(size_t count) {
  current_case = "a long list";
  xmlfrag_Bytes inputs[] = {bytes("<e/>"), bytes("<a/>")};
  measure_rewrite(inputs, (int64_t[]){1, 1}, count, 1);
  measure_rewrite(inputs, (int64_t[]){1, 1}, 1, count);
  measure_rewrite(inputs, (int64_t[]){1, 1}, count, count);
}

// Measures a rewrite of an envelope and a source under the least budgets that they fit, and frees them.
static void measure_pair(char *data[2]) {
  xmlfrag_Bytes inputs[] = {bytes(data[0]), bytes(data[1])};
  int64_t budgets[2];
  for (int i = 0; i < 2; i++) {
    xmlfrag_Document document = xmlfrag_parse(inputs[i], INT64_MAX).ok;
    budgets[i] = xmlfrag_Document_text_size(&document);
    xmlfrag_drop_Document(&document);
  }
  measure_rewrite(inputs, budgets, 2, 1);
  free(data[0]), free(data[1]);
}

// Each of the source's prefixes clashes, and the envelope has taken many of their replacements.
static void measure_clashes(long count) {
  current_case = "many clashes";
  char *data[2];
  size_t sizes[2];
  FILE *outer = open_memstream(&data[0], &sizes[0]), *inner = open_memstream(&data[1], &sizes[1]);
  fputs("<e xmlns:p='E'", outer), fputs("<p:a xmlns:p='P'>", inner);
  for (long i = 1; i <= count; i++) fprintf(outer, " xmlns:p%ld='E'", i);
  for (long i = 1; i <= count / 10; i++) fprintf(inner, "<p%ld:a xmlns:p%ld='P'/>", i, i);
  fputs("/>", outer), fputs("</p:a>", inner);
  fclose(outer), fclose(inner);
  measure_pair(data);
}

// The envelope has a prefix for each of the source's namespaces, and mentions hide half of them.
static void measure_adoptions(long count) {
  current_case = "many adoptions";
  char *data[2];
  size_t sizes[2];
  FILE *outer = open_memstream(&data[0], &sizes[0]), *inner = open_memstream(&data[1], &sizes[1]);
  fputs("<e", outer), fputs("<a>", inner);
  for (long i = 0; i < count; i++) {
    fprintf(outer, " xmlns:o%lx='%lx'", i, i);
    fprintf(inner, "<p:a xmlns:p='%lx'", i);
    if (i % 2) fprintf(inner, " xmlns:o%lx='X' v='o%lx:*'", i, i);
    fputs("/>", inner);
  }
  fputs("/>", outer), fputs("</a>", inner);
  fclose(outer), fclose(inner);
  measure_pair(data);
}

// The source's prefix clashes, and its text would mention many of the replacements.
static void measure_mentioned_replacements(long count) {
  current_case = "mentioned replacements";
  char *data[2] = {strdup("<e xmlns:p='E'/>")};
  size_t size;
  FILE *inner = open_memstream(&data[1], &size);
  fputs("<p:a xmlns:p='P'>", inner);
  for (long i = 1; i <= count; i++) fprintf(inner, "p%ld:", i);
  fputs("x</p:a>", inner);
  fclose(inner);
  measure_pair(data);
}

static void measure(const Shape *shape, long size) {
  current_case = shape->name;
  char *data;
  size_t input_size;
  FILE *out = open_memstream(&data, &input_size);
  shape->write(out, size);
  fclose(out);

  xmlfrag_Bytes input = {(const uint8_t *)data, input_size};
  int64_t budget = shape->needs_budget ? size + 1 : 10;
  size_t limit = allowance(input_size, budget);
  EXPECT_THAT(fits(shape, input, budget, limit, false), "a lift to fit README.md's figures");
  EXPECT_THAT(fits(shape, input, budget, limit, true), "an insert to fit README.md's figures");

  // A rewrite is slower to measure, so it gets only the smaller sizes.
  if (shape->is_accepted && size < LARGE) {
    xmlfrag_Bytes small = bytes("<e xmlns:p0='E'/>");
    measure_rewrite((xmlfrag_Bytes[]){small, input}, (int64_t[]){17, budget}, 2, 1);
    measure_rewrite((xmlfrag_Bytes[]){input, small}, (int64_t[]){budget, 17}, 2, 1);
  }

  // Some shapes grow in large steps, and are nearly empty at a small size.
  if (size >= LARGE) EXPECT_THAT(!fits(shape, input, budget, limit / 100, false), "a lower limit to stop it");
  free(data);
}

int main(void) {
  envelope = parsed(NULL, "<e xmlns:p0='E'/>");
  for (size_t index = 0; index < sizeof shapes / sizeof *shapes; index++) {
    // A list doubles as it grows, so the worst sizes are scattered.
    for (long size = 1; size < LARGE; size += 1 + size / 4) measure(&shapes[index], size);
    for (long size = LARGE; size < 2 * LARGE; size += size / 16) measure(&shapes[index], size);
  }
  for (long count = 1; count < LARGE; count += 1 + count / 4) measure_long_list(count);
  for (long count = 1; count < LARGE / 4; count += 1 + count / 4) measure_clashes(count);
  for (long count = 1; count < LARGE / 4; count += 1 + count / 4) measure_adoptions(count);
  for (long count = 1; count < LARGE / 4; count += 1 + count / 4) measure_mentioned_replacements(count);
  xmlfrag_drop_Document(&envelope);
  puts("The memory figures held.");
}
