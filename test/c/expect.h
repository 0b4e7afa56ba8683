// Helpers that several of the tests share.
#include <stdio.h>
#include <stdlib.h>
#include <string.h>
#include "xmlfrag.h"

#define EXPECT(condition)                                              \
  do {                                                                 \
    if (!(condition)) {                                                \
      fprintf(stderr, "%s:%d: %s\n", __FILE__, __LINE__, #condition);  \
      exit(1);                                                         \
    }                                                                  \
  } while (0)

#define EQUALS(text, expected) \
  ((text).size == strlen(expected) && memcmp((text).data, expected, (text).size) == 0)

#define DECLARATION "<?xml version=\"1.0\" encoding=\"UTF-8\"?>\n"

static inline xmlfrag_Str str(const char *text) { return (xmlfrag_Str){text, strlen(text)}; }

static inline xmlfrag_Bytes bytes(const char *text) {
  return (xmlfrag_Bytes){(const uint8_t *)text, strlen(text)};
}
