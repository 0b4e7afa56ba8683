// What an element has in its source may cost time once in a rewrite, but not again for each edit
// unless it's written. So this draws rewrites with the letter L in any prefix or namespace, and makes
// each again with every L very long. That has to give the same text, in not much more time.
#include <time.h>
#include "helpers.h"

enum { DRAWS = 150, EDITS = 20000, PLACES = 500, DEPTH = 3, LONG = 400000, LIMIT = 10 * LONG };

static const char *const prefixes[] = {"p", "L", "L1", "L2"};
static const char *const namespaces[] = {"a", "a", "b", "urn:L"};

static unsigned seed;

static int below(int end) { return rand_r(&seed) % end; }

// Declares each prefix once in so many times.
static void declare(FILE *out, int times) {
  for (int i = 0; i < 4; i++) {
    if (below(times) == 0) fprintf(out, " xmlns:%s='%s'", prefixes[i], namespaces[below(4)]);
  }
}

// Its places have the ids from 2 on, and each has declarations of its own.
static char *draw_envelope(void) {
  char *xml;
  size_t size;
  FILE *out = open_memstream(&xml, &size);
  fputs("<B xmlns:o='a'", out), declare(out, 4), fputs(">", out);
  for (int i = 0; i < PLACES; i++) fprintf(out, "<x xmlns:q%d='%s'/>", i, namespaces[below(2) + 1]);
  fputs("</B>", out), fclose(out);
  return xml;
}

// Its nested elements have the ids from 2 on.
static char *draw_source(void) {
  char *xml;
  size_t size;
  FILE *out = open_memstream(&xml, &size);
  fputs("<E", out), declare(out, 1), fputs(">", out);
  const char *open[DEPTH];
  for (int i = 0; i < DEPTH; i++) {
    fprintf(out, "<%s:e", open[i] = prefixes[below(4)]), declare(out, 5);
    if (below(3) == 0) fprintf(out, " %s:a=''", prefixes[below(4)]);
    if (below(8) == 0) fprintf(out, " v='%s:v'", prefixes[below(4)]);
    fputs(">", out);
  }
  for (int i = DEPTH; i-- > 0;) fprintf(out, "</%s:e>", open[i]);
  fputs("</E>", out), fclose(out);
  return xml;
}

static size_t stretched_size(xmlfrag_Bytes text, size_t length) {
  size_t size = 0;
  for (size_t at = 0; at < text.size; at++) size += text.data[at] == 'L' ? length : 1;
  return size;
}

// Returns a text with each L this long. The caller frees it.
static char *stretched(xmlfrag_Bytes text, size_t length) {
  char *data = malloc(stretched_size(text, length) + 1), *end = data;
  for (size_t at = 0; at < text.size; at++) {
    size_t count = text.data[at] == 'L' ? length : 1;
    memset(end, text.data[at], count), end += count;
  }
  *end = 0;
  return data;
}

typedef struct {
  char *envelope, *source;
  xmlfrag_Edit edits[EDITS];
} Rewrite;

// Returns the seconds that a rewrite takes with each L this long.
static double timed(xmlfrag_Heap *heap, const Rewrite *rewrite, size_t length, xmlfrag_TextOrRewriteError *result) {
  xmlfrag_Document envelope = parsed_and_freed(heap, stretched(bytes(rewrite->envelope), length));
  xmlfrag_Document source = parsed_and_freed(heap, stretched(bytes(rewrite->source), length));
  clock_t start = clock();
  EXPECT(xmlfrag_try_Document_rewrite(heap, &envelope, (xmlfrag_DocumentSlice){&source, 1},
                                      (xmlfrag_EditSlice){rewrite->edits, EDITS}, LIMIT, result) == xmlfrag_RETURNED);
  return (double)(clock() - start) / CLOCKS_PER_SEC;
}

// Returns whether the long text fitted the limit.
static bool compare(const Rewrite *rewrite) {
  xmlfrag_Heap heap = {.limit = 256 * MB};
  xmlfrag_TextOrRewriteError with_short, with_long;
  double allowed = 0.5 + 5 * timed(&heap, rewrite, 1, &with_short);
  double seconds = timed(&heap, rewrite, LONG, &with_long);
  if (seconds > allowed) fprintf(stderr, "%.1f s for %s in %.100s\n", seconds, rewrite->source, rewrite->envelope);
  EXPECT(seconds <= allowed && with_short.kind == xmlfrag_TextOrRewriteError_ok);

  xmlfrag_Bytes text = {(const uint8_t *)with_short.ok.data, with_short.ok.size};
  bool fits = stretched_size(text, LONG) <= LIMIT;
  if (fits) {
    char *expected = stretched(text, LONG);
    EXPECT(with_long.kind == xmlfrag_TextOrRewriteError_ok && EQUALS(with_long.ok, expected));
    free(expected);
  } else {
    EXPECT(with_long.kind == xmlfrag_TextOrRewriteError_failed && with_long.failed.kind == xmlfrag_RewriteError_too_large);
  }
  xmlfrag_free_heap(&heap);
  return fits;
}

int main(void) {
  static Rewrite rewrite;
  int fitted = 0;
  for (int draw = 0; draw < DRAWS; draw++) {
    rewrite.envelope = draw_envelope(), rewrite.source = draw_source();
    int depth = 1 + below(DEPTH);
    for (int i = 0; i < EDITS; i++) {
      xmlfrag_Place place = {.kind = xmlfrag_Place_last_in, .last_in = 2 + below(PLACES)};
      xmlfrag_Element element = {.source = 0, .id = 1 + DEPTH - below(depth)};
      rewrite.edits[i] = (xmlfrag_Edit){.kind = xmlfrag_Edit_add, .add = {.place = place, .element = element}};
    }
    fitted += compare(&rewrite);
    free(rewrite.envelope), free(rewrite.source);
  }
  EXPECT(fitted >= DRAWS / 5);  // A draw that writes an L for each edit is soon refused, and shows little.
  printf("%d drawn rewrites took their time, and %d of them fitted.\n", DRAWS, fitted);
}
