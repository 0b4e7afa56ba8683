// Uses heaps and threads in just the way that README.md says to.
#include <pthread.h>
#include "expect.h"

enum { MB = 1 << 20 };

static xmlfrag_Document parsed(xmlfrag_Heap *heap, const char *xml) {
  xmlfrag_DocumentOrReadError result;
  EXPECT(xmlfrag_try_parse(heap, bytes(xml), 1000, &result) == xmlfrag_RETURNED);
  EXPECT(result.kind == xmlfrag_DocumentOrReadError_ok);
  return result.ok;
}

typedef struct {
  xmlfrag_Heap *heap;
  const xmlfrag_Document *message;
  int64_t element;
  const char *expected;
} Lifter;

static void *lift_many_times(void *argument) {
  const Lifter *lifter = argument;
  for (int round = 0; round < 100000; round++) {
    xmlfrag_TextOrMoveError lifted;
    EXPECT(xmlfrag_try_Document_lift(lifter->heap, lifter->message, lifter->element, &lifted) == xmlfrag_RETURNED);
    EXPECT(lifted.kind == xmlfrag_TextOrMoveError_ok && EQUALS(lifted.ok, lifter->expected));
    EXPECT(xmlfrag_try_drop_Text(lifter->heap, &lifted.ok) == xmlfrag_RETURNED);
  }
  return NULL;
}

static void test_two_threads_lift_from_one_message(void) {
  xmlfrag_Heap heap = {.limit = MB};
  xmlfrag_Document message = parsed(&heap, "<E xmlns:m='urn:m'><m:a>1</m:a><m:b>2</m:b></E>");
  Lifter lifters[] = {
      {&heap, &message, 2, DECLARATION "<m:a xmlns:m=\"urn:m\">1</m:a>"},
      {&heap, &message, 4, DECLARATION "<m:b xmlns:m=\"urn:m\">2</m:b>"},
  };
  pthread_t threads[2];
  for (int i = 0; i < 2; i++) EXPECT(pthread_create(&threads[i], NULL, lift_many_times, &lifters[i]) == 0);
  for (int i = 0; i < 2; i++) EXPECT(pthread_join(threads[i], NULL) == 0);
  xmlfrag_free_heap(&heap);
}

int main(void) {
  test_two_threads_lift_from_one_message();
  puts("The rules for heaps held.");
}
