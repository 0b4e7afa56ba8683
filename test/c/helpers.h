// Helpers that the tests share.
#include <stdio.h>
#include <stdlib.h>
#include <string.h>
#include "xmlfrag.h"

#define DECLARATION "<?xml version=\"1.0\" encoding=\"UTF-8\"?>\n"

enum { MB = 1 << 20 };

// A test that goes through several cases sets this, so that a failure says which one it was.
static const char *current_case;

static inline void fail(const char *file, int line, const char *expected) {
  fprintf(stderr, "%s:%d: expected %s\n", file, line, expected);
  if (current_case) fprintf(stderr, "The case was \"%s\".\n", current_case);
  exit(1);
}

#define EXPECT_THAT(condition, expected) ((condition) ? (void)0 : fail(__FILE__, __LINE__, expected))
#define EXPECT(condition) EXPECT_THAT(condition, #condition)

#define EQUALS(text, expected) \
  ((text).size == strlen(expected) && memcmp((text).data, expected, (text).size) == 0)

static inline xmlfrag_Str str(const char *text) { return (xmlfrag_Str){text, strlen(text)}; }

static inline xmlfrag_Bytes bytes(const char *text) {
  return (xmlfrag_Bytes){(const uint8_t *)text, strlen(text)};
}

// Reads a document under a budget of its own size. With no heap, it uses the plain form of the call.
static inline xmlfrag_Document parsed(xmlfrag_Heap *heap, const char *xml) {
  xmlfrag_Bytes input = bytes(xml);
  xmlfrag_DocumentOrReadError result;
  if (heap) EXPECT(xmlfrag_try_parse(heap, input, (int64_t)input.size, &result) == xmlfrag_RETURNED);
  else result = xmlfrag_parse(input, (int64_t)input.size);
  EXPECT(result.kind == xmlfrag_DocumentOrReadError_ok);
  return result.ok;
}

static inline xmlfrag_Document parsed_and_freed(xmlfrag_Heap *heap, char *xml) {
  xmlfrag_Document document = parsed(heap, xml);
  free(xml);
  return document;
}

// Some text, repeated. Its @ stands for the number of the repetition, from 1, and its ^ for the next.
typedef struct {
  const char *text;
  long count;
} Part;

// Returns the text of some parts, up to one that has none. The caller frees it.
static inline char *spelled_out(const Part *parts) {
  char *data;
  size_t size;
  FILE *out = open_memstream(&data, &size);
  for (const Part *part = parts; part->text; part++) {
    for (long number = 1; number <= part->count; number++) {
      const char *rest = part->text;
      for (const char *mark; (mark = strpbrk(rest, "@^")); rest = mark + 1) {
        fprintf(out, "%.*s%ld", (int)(mark - rest), rest, number + (*mark == '^'));
      }
      fputs(rest, out);
    }
  }
  fclose(out);
  return data;
}

// Whether a move's text is the XML declaration, and then these parts.
static inline bool is_made_of(xmlfrag_Text text, const Part *parts) {
  size_t start = strlen(DECLARATION);
  char *rest = spelled_out(parts);
  bool is_same = text.size == start + strlen(rest) && memcmp(text.data, DECLARATION, start) == 0 &&
                 memcmp(text.data + start, rest, text.size - start) == 0;
  free(rest);
  return is_same;
}
