// Uses heaps and threads in just the way that README.md says to.
#include <pthread.h>
#include "helpers.h"

typedef struct {
  const xmlfrag_Document *message;
  int64_t element;
  const char *expected;
} Lifter;

static void *lift_many_times(void *argument) {
  const Lifter *lifter = argument;
  xmlfrag_Heap heap = {.limit = MB};
  for (int round = 0; round < 100000; round++) {
    xmlfrag_TextOrMoveError lifted;
    EXPECT(xmlfrag_try_Document_lift(&heap, lifter->message, lifter->element, &lifted) == xmlfrag_RETURNED);
    EXPECT(lifted.kind == xmlfrag_TextOrMoveError_ok && EQUALS(lifted.ok, lifter->expected));
    EXPECT(xmlfrag_try_drop_Text(&heap, &lifted.ok) == xmlfrag_RETURNED);
  }
  xmlfrag_free_heap(&heap);
  return NULL;
}

static void test_two_threads_lift_from_one_message(void) {
  xmlfrag_Heap heap = {.limit = MB};
  xmlfrag_Document message = parsed(&heap, "<E xmlns:m='urn:m'><m:a>1</m:a><m:b>2</m:b></E>");
  Lifter lifters[] = {
      {&message, 2, DECLARATION "<m:a xmlns:m=\"urn:m\">1</m:a>"},
      {&message, 4, DECLARATION "<m:b xmlns:m=\"urn:m\">2</m:b>"},
  };
  pthread_t threads[2];
  for (int i = 0; i < 2; i++) EXPECT(pthread_create(&threads[i], NULL, lift_many_times, &lifters[i]) == 0);
  for (int i = 0; i < 2; i++) EXPECT(pthread_join(threads[i], NULL) == 0);
  xmlfrag_free_heap(&heap);
}

static void expect_next_message_fits(const xmlfrag_Document *envelope) {
  xmlfrag_Heap heap = {.limit = MB};
  xmlfrag_Document message = parsed(&heap, "<c/>");
  xmlfrag_Place place = {.kind = xmlfrag_Place_last_in, .last_in = 2};
  xmlfrag_TextOrMoveError inserted;
  EXPECT(xmlfrag_try_Document_insert(&heap, envelope, &place, &message, 1, &inserted) == xmlfrag_RETURNED);
  EXPECT(inserted.kind == xmlfrag_TextOrMoveError_ok && EQUALS(inserted.ok, DECLARATION "<V><Body><c/></Body></V>"));
  xmlfrag_free_heap(&heap);
}

static void run_out_in_reading(xmlfrag_Heap *heap) {
  char *xml = spelled_out((Part[]){{"<a>", 1}, {"<b/>", 100000}, {"</a>", 1}, {0}});
  xmlfrag_DocumentOrReadError result;
  EXPECT(xmlfrag_try_parse(heap, bytes(xml), MB, &result) == xmlfrag_OUT_OF_MEMORY);
  xmlfrag_free_heap(heap);
  free(xml);
}

static void run_out_in_rewriting(const xmlfrag_Document *envelope) {
  enum { EDITS = 200000 };
  xmlfrag_Heap heap = {.limit = MB};
  xmlfrag_Document message = parsed(&heap, "<c>tea</c>");
  xmlfrag_Addition addition = {{.kind = xmlfrag_Place_last_in, .last_in = 2}, {.source = 0, .id = 1}};
  xmlfrag_Edit *edits = malloc(EDITS * sizeof *edits);
  for (int i = 0; i < EDITS; i++) edits[i] = (xmlfrag_Edit){.kind = xmlfrag_Edit_add, .add = addition};
  xmlfrag_TextOrRewriteError result;
  EXPECT(xmlfrag_try_Document_rewrite(&heap, envelope, (xmlfrag_DocumentSlice){&message, 1}, (xmlfrag_EditSlice){edits, EDITS},
                                      10000000, &result) == xmlfrag_OUT_OF_MEMORY);
  xmlfrag_free_heap(&heap);
  free(edits);
}

static void test_an_envelope_outlives_messages_that_run_out_of_memory(void) {
  xmlfrag_Heap kept = {.limit = MB};
  xmlfrag_Document envelope = parsed(&kept, "<V><Body/></V>");
  run_out_in_reading(&(xmlfrag_Heap){.limit = MB});
  expect_next_message_fits(&envelope);
  run_out_in_rewriting(&envelope);
  expect_next_message_fits(&envelope);
  xmlfrag_free_heap(&kept);
}

typedef enum { LIFT, INSERT, REWRITE } Move;
enum { MOVES = 3, ELEMENTS = 4, THREADS = 4 };

// Its elements have the ids 1 to 4.
static const char order[] = "<m:order xmlns:m='urn:m'><m:to/><line xmlns:r='urn:r' r:n='1'><m:item>tea</m:item></line></m:order>";

// Gives a move's text, if the call returns.
static xmlfrag_TryStatus try_move(xmlfrag_Heap *heap, Move move, const xmlfrag_Document *envelope,
                                  const xmlfrag_Document *source, int64_t element, xmlfrag_Text *text) {
  xmlfrag_Place place = {.kind = xmlfrag_Place_last_in, .last_in = 2};
  if (move == REWRITE) {
    xmlfrag_Edit edit = {.kind = xmlfrag_Edit_add, .add = {.place = place, .element = {.source = 0, .id = element}}};
    xmlfrag_TextOrRewriteError result;
    xmlfrag_TryStatus status = xmlfrag_try_Document_rewrite(
        heap, envelope, (xmlfrag_DocumentSlice){source, 1}, (xmlfrag_EditSlice){(xmlfrag_Edit[]){edit, edit}, 2}, 1000, &result);
    if (status != xmlfrag_RETURNED) return status;
    EXPECT(result.kind == xmlfrag_TextOrRewriteError_ok);
    return *text = result.ok, status;
  }

  xmlfrag_TextOrMoveError result;
  xmlfrag_TryStatus status = move == LIFT ? xmlfrag_try_Document_lift(heap, source, element, &result)
                                          : xmlfrag_try_Document_insert(heap, envelope, &place, source, element, &result);
  if (status != xmlfrag_RETURNED) return status;
  EXPECT(result.kind == xmlfrag_TextOrMoveError_ok);
  return *text = result.ok, status;
}

typedef struct {
  xmlfrag_Document envelope, message;
  xmlfrag_Text answers[MOVES][ELEMENTS];  // What each move gave before there were any threads.
} Shared;

typedef struct {
  const Shared *shared;
  unsigned seed;
} Worker;

// Makes any move, from the shared message or from one that it reads itself.
static xmlfrag_TryStatus make_drawn_move(xmlfrag_Heap *heap, Worker *worker) {
  const Shared *shared = worker->shared;
  const xmlfrag_Document *source = &shared->message;
  xmlfrag_DocumentOrReadError own;
  if (rand_r(&worker->seed) % 2) {
    xmlfrag_TryStatus status = xmlfrag_try_parse(heap, bytes(order), 1000, &own);
    if (status != xmlfrag_RETURNED) return status;
    EXPECT(own.kind == xmlfrag_DocumentOrReadError_ok);
    source = &own.ok;
  }

  Move move = rand_r(&worker->seed) % MOVES;
  int index = rand_r(&worker->seed) % ELEMENTS;
  xmlfrag_Text text, answer = shared->answers[move][index];
  xmlfrag_TryStatus status = try_move(heap, move, &shared->envelope, source, index + 1, &text);
  EXPECT(status != xmlfrag_RETURNED || (text.size == answer.size && memcmp(text.data, answer.data, text.size) == 0));
  return status;
}

static void expect_lost(xmlfrag_Heap *heap) {
  xmlfrag_DocumentOrReadError result;
  EXPECT(heap->size == 0 && xmlfrag_try_parse(heap, bytes("<a/>"), 1000, &result) == xmlfrag_HEAP_LOST);
}

static void test_a_lost_heap_stays_lost_when_it_is_freed(void) {
  xmlfrag_Heap lost = {.limit = MB}, fresh = {.limit = MB};
  run_out_in_reading(&lost);
  expect_lost(&lost);
  parsed(&fresh, "<a/>");
  xmlfrag_free_heap(&fresh);
}

// Half of the rounds have so little memory that they may run out at any point, and a few end with an
// invalid argument.
static void *work(void *argument) {
  Worker *worker = argument;
  for (int round = 0; round < 50000; round++) {
    bool is_cramped = rand_r(&worker->seed) % 2;
    xmlfrag_Heap heap = {.limit = is_cramped ? 1 + rand_r(&worker->seed) % 8000 : MB};
    xmlfrag_TryStatus status = make_drawn_move(&heap, worker);
    if (status != xmlfrag_RETURNED) {
      EXPECT(is_cramped && status == xmlfrag_OUT_OF_MEMORY);
      expect_lost(&heap);
    } else if (round % 1000 == 0) {
      xmlfrag_IntOrNone id;
      EXPECT(xmlfrag_try_Document_find_child(&heap, &worker->shared->envelope, 1, str(""), str("\xE9"), &id) == xmlfrag_PANICKED);
      expect_lost(&heap);
    }
    xmlfrag_free_heap(&heap);
  }
  return NULL;
}

static void test_no_call_spoils_another(void) {
  xmlfrag_Heap heap = {0};
  Shared shared = {
      .envelope = parsed(&heap, "<V xmlns:m='urn:v' xmlns:o='urn:r'><Body/></V>"),
      .message = parsed(&heap, order),
  };
  for (int move = 0; move < MOVES; move++) {
    for (int index = 0; index < ELEMENTS; index++) {
      xmlfrag_Text *answer = &shared.answers[move][index];
      EXPECT(try_move(&heap, move, &shared.envelope, &shared.message, index + 1, answer) == xmlfrag_RETURNED);
    }
  }

  pthread_t threads[THREADS];
  Worker workers[THREADS];
  for (int i = 0; i < THREADS; i++) {
    workers[i] = (Worker){&shared, i};
    EXPECT(pthread_create(&threads[i], NULL, work, &workers[i]) == 0);
  }
  for (int i = 0; i < THREADS; i++) EXPECT(pthread_join(threads[i], NULL) == 0);
  xmlfrag_free_heap(&heap);
}

int main(void) {
  test_two_threads_lift_from_one_message();
  test_an_envelope_outlives_messages_that_run_out_of_memory();
  test_a_lost_heap_stays_lost_when_it_is_freed();
  test_no_call_spoils_another();
  puts("The rules for heaps held.");
}
