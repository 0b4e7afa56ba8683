// Prints what the library makes of some documents, for test/c/against_expat.py.
//
//     dump ENVELOPE_XML
//
// Each document comes on standard input, after a line that has its size. Each field of the output
// ends with a zero byte, which XML can't contain.
#include <stdio.h>
#include <stdlib.h>
#include <string.h>
#include "xmlfrag.h"

#define FIELD(text) (fwrite((text).data, 1, (text).size, stdout), putchar(0))

static void word(const char *text) { printf("%s%c", text, 0); }

static void dump_moved(xmlfrag_TextOrMoveError moved) {
  if (moved.kind != xmlfrag_TextOrMoveError_ok) abort();
  FIELD(moved.ok);
  xmlfrag_drop_Text(&moved.ok);
}

static void dump_inserted(const xmlfrag_Document *envelope, const xmlfrag_Document *source, int64_t id) {
  xmlfrag_Place place = {.kind = xmlfrag_Place_last_in, .last_in = xmlfrag_Document_root(envelope)};
  dump_moved(xmlfrag_Document_insert(envelope, &place, source, id));
}

// Prints a node and its descendants. An element is followed by how it's written alone, at the end
// of its own document's root, and at the end of the envelope's.
static void dump(const xmlfrag_Document *document, int64_t id, const xmlfrag_Document *envelope) {
  static const char *kinds[] = {"document", "element", "text", "comment", "instruction"};
  xmlfrag_Node node = xmlfrag_Document_node(document, id).value;
  word(kinds[node.kind]);
  FIELD(node.name.namespace_name), FIELD(node.name.local), FIELD(node.text);
  for (int64_t index = 0; index < node.attribute_count; index++) {
    xmlfrag_Attribute attribute = xmlfrag_Document_attribute(document, id, index).value;
    word("attribute");
    FIELD(attribute.name.namespace_name), FIELD(attribute.name.local), FIELD(attribute.value);
  }

  for (xmlfrag_IntOrNone child = node.first_child; child.is_some;) {
    dump(document, child.value, envelope);
    child = xmlfrag_Document_node(document, child.value).value.next_sibling;
  }

  word("end");
  if (node.kind != xmlfrag_Kind_element) return;
  dump_moved(xmlfrag_Document_lift(document, id));
  dump_inserted(document, document, id);
  dump_inserted(envelope, document, id);
}

int main(int argc, char **argv) {
  if (argc != 2) return 2;
  xmlfrag_DocumentOrReadError envelope =
      xmlfrag_parse((xmlfrag_Bytes){(const uint8_t *)argv[1], strlen(argv[1])}, 1000000);
  if (envelope.kind != xmlfrag_DocumentOrReadError_ok) return 2;

  size_t size;
  while (scanf("%zu", &size) == 1 && getchar() == '\n') {
    uint8_t *bytes = malloc(size + 1);
    if (!bytes || fread(bytes, 1, size, stdin) != size) return 1;
    xmlfrag_DocumentOrReadError result = xmlfrag_parse((xmlfrag_Bytes){bytes, size}, 1000000);
    free(bytes);
    if (result.kind == xmlfrag_DocumentOrReadError_ok) {
      dump(&result.ok, 0, &envelope.ok);
      xmlfrag_drop_Document(&result.ok);
    } else {
      word("refused");
      FIELD(result.failed.message);
      xmlfrag_drop_ReadError(&result.failed);
    }
  }
}
