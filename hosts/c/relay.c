// Takes the elements out of a SOAP-style message's Body, and prints one alone, or all of them in
// another envelope.
//
//     relay BUDGET MESSAGE [ENVELOPE]
#include <errno.h>
#include <inttypes.h>
#include <stdio.h>
#include <stdlib.h>
#include <string.h>
#include "xmlfrag.h"

// The most memory that one message may take, or the envelope. The budget only limits text, and a
// small document can make a tree that's over a hundred times its budget.
#define MEMORY_LIMIT ((size_t)256 << 20)

// The largest result in an envelope.
#define RESULT_LIMIT ((size_t)256 << 20)

static const char *why_stopped(xmlfrag_TryStatus status) {
  return status == xmlfrag_OUT_OF_MEMORY ? "out of memory" : xmlfrag_stopped();
}

// Parses a file's bytes, where a daemon would parse a message from its queue.
static bool load(xmlfrag_Heap *heap, const char *path, int64_t budget, xmlfrag_Document *document) {
  FILE *file = fopen(path, "rb");
  long size = file && fseek(file, 0, SEEK_END) == 0 ? ftell(file) : -1;
  uint8_t *bytes = size >= 0 && fseek(file, 0, SEEK_SET) == 0 ? malloc((size_t)size + 1) : NULL;
  bool is_read = bytes && fread(bytes, 1, (size_t)size, file) == (size_t)size;
  if (!is_read) perror(path);
  if (file) fclose(file);

  xmlfrag_DocumentOrReadError result;
  xmlfrag_TryStatus status = xmlfrag_RETURNED;
  if (is_read) status = xmlfrag_try_parse(heap, (xmlfrag_Bytes){bytes, (size_t)size}, budget, &result);
  free(bytes);
  if (!is_read) return false;
  if (status != xmlfrag_RETURNED) {
    fprintf(stderr, "%s: %s\n", path, why_stopped(status));
    return false;
  }

  if (result.kind == xmlfrag_DocumentOrReadError_ok) {
    *document = result.ok;
    return true;
  }

  xmlfrag_ReadError error = result.failed;
  fprintf(stderr, "%s:%" PRId64 ":%" PRId64 ": ", path, error.at.line, error.at.column);
  fwrite(error.message.data, 1, error.message.size, stderr);  // Text has no zero byte after it.
  if (error.opened_at.is_some) {
    xmlfrag_Position opened = error.opened_at.value;
    fprintf(stderr, " (opened at %" PRId64 ":%" PRId64 ")", opened.line, opened.column);
  }
  fputc('\n', stderr);
  return false;
}

// Finds the root's child that's called Body, in the root's own namespace.
static xmlfrag_IntOrNone find_body(const xmlfrag_Document *document) {
  int64_t root = xmlfrag_Document_root(document);
  xmlfrag_Str namespace_name = xmlfrag_Document_node(document, root).value.name.namespace_name;
  return xmlfrag_Document_find_child(document, root, namespace_name, (xmlfrag_Str){"Body", 4});
}

// Finds the first element among a node and its later siblings.
static xmlfrag_IntOrNone first_element(const xmlfrag_Document *document, xmlfrag_IntOrNone id) {
  while (id.is_some) {
    xmlfrag_Node node = xmlfrag_Document_node(document, id.value).value;
    if (node.kind == xmlfrag_Kind_element) break;
    id = node.next_sibling;
  }
  return id;
}

// Finds the first element among a node's later siblings.
static xmlfrag_IntOrNone next_element(const xmlfrag_Document *document, int64_t id) {
  return first_element(document, xmlfrag_Document_node(document, id).value.next_sibling);
}

// Whether a later sibling of an element has the same name, whatever its prefix is.
static bool is_repeated(const xmlfrag_Document *document, int64_t element) {
  xmlfrag_Name name = xmlfrag_Document_node(document, element).value.name;
  for (xmlfrag_IntOrNone id = next_element(document, element); id.is_some; id = next_element(document, id.value)) {
    // A sender chooses how long a namespace's name is. A document holds each just once, so we can
    // compare their addresses.
    xmlfrag_Name other = xmlfrag_Document_node(document, id.value).value.name;
    if (other.namespace_name.data == name.namespace_name.data && other.namespace_name.size == name.namespace_name.size &&
        other.local.size == name.local.size && memcmp(other.local.data, name.local.data, name.local.size) == 0) {
      return true;
    }
  }
  return false;
}

// Finds the first element in the Body, if there's a Body.
static xmlfrag_IntOrNone find_payload(const xmlfrag_Document *document, xmlfrag_IntOrNone body) {
  if (!body.is_some) return body;
  return first_element(document, xmlfrag_Document_node(document, body.value).value.first_child);
}

static bool refuse(const char *path, const char *reason) {
  fprintf(stderr, "%s: %s\n", path, reason);
  return false;
}

static bool print(xmlfrag_Text text) {
  fwrite(text.data, 1, text.size, stdout);
  putchar('\n');
  return (fflush(stdout) == 0 && !ferror(stdout)) || refuse("standard output", "can't write");
}

static bool print_alone(xmlfrag_Heap *heap, const char *path, const xmlfrag_Document *message, int64_t payload) {
  // A document has only one root, so a second element would be lost.
  if (next_element(message, payload).is_some) return refuse(path, "the Body holds more than one element");

  xmlfrag_TextOrMoveError lifted;
  xmlfrag_TryStatus status = xmlfrag_try_Document_lift(heap, message, payload, &lifted);
  if (status != xmlfrag_RETURNED) return refuse(path, why_stopped(status));
  if (lifted.kind != xmlfrag_TextOrMoveError_ok) return refuse(path, "the payload can't be moved");
  return print(lifted.ok);
}

// Prints an envelope with the element `first` and those after it at the end of its `body`.
static bool print_wrapped(xmlfrag_Heap *heap, const char *path, const xmlfrag_Document *message,
                          xmlfrag_IntOrNone first, const xmlfrag_Document *envelope, int64_t body) {
  size_t count = 0;
  for (xmlfrag_IntOrNone id = first; id.is_some; id = next_element(message, id.value)) count++;
  xmlfrag_Edit *edits = calloc(count, sizeof *edits), *edit = edits;
  if (!edits) return refuse(path, "out of memory");

  xmlfrag_Place place = {.kind = xmlfrag_Place_last_in, .last_in = body};
  for (xmlfrag_IntOrNone id = first; id.is_some; id = next_element(message, id.value)) {
    xmlfrag_Element element = {.source = 0, .id = id.value};
    *edit++ = (xmlfrag_Edit){.kind = xmlfrag_Edit_add, .add = {.place = place, .element = element}};
  }

  // The result is made in the heap too, so that needs room for the largest one.
  heap->limit += RESULT_LIMIT;
  xmlfrag_TextOrRewriteError result;
  xmlfrag_TryStatus status = xmlfrag_try_Document_rewrite(
      heap, envelope, (xmlfrag_DocumentSlice){message, 1}, (xmlfrag_EditSlice){edits, count}, RESULT_LIMIT, &result);
  free(edits);
  if (status != xmlfrag_RETURNED) return refuse(path, why_stopped(status));
  if (result.kind == xmlfrag_TextOrRewriteError_ok) return print(result.ok);

  bool is_too_large = result.failed.kind == xmlfrag_RewriteError_too_large;
  return refuse(path, is_too_large ? "the result is too large" : "the payload can't be moved");
}

static bool relay(xmlfrag_Heap *heap, xmlfrag_Heap *envelope_heap, int64_t budget, const char *path,
                  const char *envelope_path) {
  xmlfrag_Document message;
  if (!load(heap, path, budget, &message)) return false;
  xmlfrag_IntOrNone message_body = find_body(&message);
  if (message_body.is_some && is_repeated(&message, message_body.value)) {
    return refuse(path, "there's more than one Body");
  }

  xmlfrag_IntOrNone payload = find_payload(&message, message_body);
  if (!payload.is_some) return refuse(path, "there's no Body with an element in it");
  if (!envelope_path) return print_alone(heap, path, &message, payload.value);

  xmlfrag_Document envelope;
  if (!load(envelope_heap, envelope_path, budget, &envelope)) return false;
  xmlfrag_IntOrNone body = find_body(&envelope);
  if (!body.is_some) return refuse(envelope_path, "there's no Body");
  return print_wrapped(heap, path, &message, payload, &envelope, body.value);
}

int main(int argc, char **argv) {
  char *end = NULL;
  errno = 0;
  int64_t budget = argc == 3 || argc == 4 ? strtoll(argv[1], &end, 10) : -1;
  if (budget < 0 || errno || end == argv[1] || *end) {
    fputs("usage: relay BUDGET MESSAGE [ENVELOPE]\n", stderr);
    return 2;
  }

  // With a heap for each message, running out of memory fails that message and not the process,
  // and one call frees everything that the library made for it. Running out loses all that's in the
  // heap, so the envelope, which a daemon would keep, has one that's only used to read it.
  xmlfrag_Heap heap = {.limit = MEMORY_LIMIT}, envelope_heap = {.limit = MEMORY_LIMIT};
  bool is_sent = relay(&heap, &envelope_heap, budget, argv[2], argc == 4 ? argv[3] : NULL);
  xmlfrag_free_heap(&heap);
  xmlfrag_free_heap(&envelope_heap);
  return is_sent ? 0 : 1;
}
