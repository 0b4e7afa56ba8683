// Tests the library through its C header.
#include <pthread.h>
#include <time.h>
#include "helpers.h"

static const char message[] =
    "<e:Envelope xmlns:e='urn:envelope' xmlns:o='urn:orders'>"
    "<o:order id='7'>Fish &amp; chips</o:order>"
    "</e:Envelope>";

static xmlfrag_ReadError refused(const char *xml, int64_t budget) {
  xmlfrag_DocumentOrReadError result = xmlfrag_parse(bytes(xml), budget);
  EXPECT(result.kind == xmlfrag_DocumentOrReadError_failed);
  return result.failed;
}

static void test_the_tree_outlives_its_input(void) {
  char *input = strdup(message);
  xmlfrag_Document document = parsed(NULL, input);
  memset(input, 'x', strlen(input));
  free(input);

  int64_t root = xmlfrag_Document_root(&document);
  xmlfrag_IntOrNone id = xmlfrag_Document_find_child(&document, root, str("urn:orders"), str("order"));
  EXPECT(id.is_some);
  xmlfrag_Node order = xmlfrag_Document_node(&document, id.value).value;
  EXPECT(order.kind == xmlfrag_Kind_element && EQUALS(order.name.prefix, "o"));
  EXPECT(EQUALS(xmlfrag_Document_attribute(&document, id.value, 0).value.value, "7"));
  EXPECT(EQUALS(xmlfrag_Document_node(&document, order.first_child.value).value.text, "Fish & chips"));
  EXPECT(!xmlfrag_Document_node(&document, 99).is_some);
  xmlfrag_drop_Document(&document);
}

static void test_a_mismatched_tag_has_both_positions(void) {
  xmlfrag_ReadError error = refused("<a>\n  <b>\n</a>", 1000);
  EXPECT(error.problem == xmlfrag_Problem_mismatched_tag);
  EXPECT(error.at.line == 3 && error.at.column == 1);
  EXPECT(error.opened_at.is_some && error.opened_at.value.line == 2 && error.opened_at.value.column == 3);
  xmlfrag_drop_ReadError(&error);
}

static void test_the_budget_is_kept(void) {
  xmlfrag_ReadError error = refused(message, 20);
  EXPECT(error.problem == xmlfrag_Problem_over_budget && !error.opened_at.is_some);
  xmlfrag_drop_ReadError(&error);
}

static void test_a_rewrite_makes_each_kind_of_edit(void) {
  xmlfrag_Document envelope =
      parsed(NULL, "<B xmlns='urn:bus' xmlns:m='urn:routing'><H><m:key>secret</m:key></H><Body><slot/></Body></B>");
  xmlfrag_Document sources[] = {
      parsed(NULL, "<E xmlns:m='urn:orders'><m:o><n>1</n></m:o></E>"),
      parsed(NULL, "<m:to xmlns:m='urn:routing'>billing</m:to>"),
  };
  xmlfrag_Edit edits[] = {
      {.kind = xmlfrag_Edit_replace, .replace = {.node = 6, .element = {.source = 0, .id = 2}}},
      {.kind = xmlfrag_Edit_remove, .remove = 3},
      {.kind = xmlfrag_Edit_add,
       .add = {.place = {.kind = xmlfrag_Place_last_in, .last_in = 2}, .element = {.source = 1, .id = 1}}},
  };
  xmlfrag_TextOrRewriteError result =
      xmlfrag_Document_rewrite(&envelope, (xmlfrag_DocumentSlice){sources, 2}, (xmlfrag_EditSlice){edits, 3}, 1000);
  EXPECT(result.kind == xmlfrag_TextOrRewriteError_ok);
  EXPECT(EQUALS(result.ok, DECLARATION "<B xmlns=\"urn:bus\" xmlns:m=\"urn:routing\"><H><m:to>billing</m:to></H>"
                "<Body><m1:o xmlns=\"\" xmlns:m1=\"urn:orders\"><n>1</n></m1:o></Body></B>"));
  xmlfrag_drop_Text(&result.ok);

  edits[1].remove = 2;
  result = xmlfrag_Document_rewrite(&envelope, (xmlfrag_DocumentSlice){sources, 2}, (xmlfrag_EditSlice){edits, 3}, 1000);
  EXPECT(result.kind == xmlfrag_TextOrRewriteError_failed);
  EXPECT(result.failed.kind == xmlfrag_RewriteError_conflict && result.failed.conflict == 2);

  result = xmlfrag_Document_rewrite(&sources[0], (xmlfrag_DocumentSlice){NULL, 0}, (xmlfrag_EditSlice){NULL, 0}, 1000);
  EXPECT(result.kind == xmlfrag_TextOrRewriteError_ok);
  EXPECT(EQUALS(result.ok, DECLARATION "<E xmlns:m=\"urn:orders\"><m:o><n>1</n></m:o></E>"));
  xmlfrag_drop_Text(&result.ok);
  xmlfrag_drop_Document(&envelope);
  for (int i = 0; i < 2; i++) xmlfrag_drop_Document(&sources[i]);
}

static void *move_many_times(void *shared) {
  const xmlfrag_Document *document = shared;
  xmlfrag_Document envelope = parsed(NULL, "<o:bag xmlns:o='urn:bags'><end/></o:bag>");
  xmlfrag_Place place = {.kind = xmlfrag_Place_before, .before = 2};
  for (int round = 0; round < 500; round++) {
    xmlfrag_TextOrMoveError lifted = xmlfrag_Document_lift(document, 2);
    EXPECT(lifted.kind == xmlfrag_TextOrMoveError_ok);
    EXPECT(EQUALS(lifted.ok, DECLARATION "<o:order xmlns:o=\"urn:orders\" id=\"7\">Fish &amp; chips</o:order>"));
    xmlfrag_drop_Text(&lifted.ok);

    xmlfrag_TextOrMoveError inserted = xmlfrag_Document_insert(&envelope, &place, document, 2);
    EXPECT(inserted.kind == xmlfrag_TextOrMoveError_ok);
    EXPECT(EQUALS(inserted.ok, DECLARATION "<o:bag xmlns:o=\"urn:bags\">"
                  "<o1:order xmlns:o1=\"urn:orders\" id=\"7\">Fish &amp; chips</o1:order><end/></o:bag>"));
    xmlfrag_drop_Text(&inserted.ok);

    // The shared document is both the envelope and the source.
    xmlfrag_Edit edit = {.kind = xmlfrag_Edit_replace, .replace = {.node = 3, .element = {.source = 0, .id = 2}}};
    xmlfrag_TextOrRewriteError rewritten =
        xmlfrag_Document_rewrite(document, (xmlfrag_DocumentSlice){document, 1}, (xmlfrag_EditSlice){&edit, 1}, 1000);
    EXPECT(rewritten.kind == xmlfrag_TextOrRewriteError_ok);
    EXPECT(EQUALS(rewritten.ok, DECLARATION "<e:Envelope xmlns:e=\"urn:envelope\" xmlns:o=\"urn:orders\">"
                  "<o:order id=\"7\"><o:order id=\"7\">Fish &amp; chips</o:order></o:order></e:Envelope>"));
    xmlfrag_drop_Text(&rewritten.ok);
  }
  xmlfrag_drop_Document(&envelope);
  return NULL;
}

static void test_threads_can_share_a_document(void) {
  xmlfrag_Document document = parsed(NULL, message);
  pthread_t threads[4];
  for (int i = 0; i < 4; i++) EXPECT(pthread_create(&threads[i], NULL, move_many_times, &document) == 0);
  for (int i = 0; i < 4; i++) EXPECT(pthread_join(threads[i], NULL) == 0);
  xmlfrag_drop_Document(&document);
}

static void test_prefixes_resolve_quickly_however_deep(void) {
  enum { DEPTH = 100000 };
  char *xml = spelled_out((Part[]){{"<a xmlns:p='P'>", 1}, {"<b>", DEPTH}, {"</b>", DEPTH}, {"</a>", 1}, {0}});
  xmlfrag_DocumentOrReadError result = xmlfrag_parse(bytes(xml), 2 * DEPTH);
  EXPECT(result.kind == xmlfrag_DocumentOrReadError_ok);
  free(xml);

  clock_t start = clock();
  for (int64_t id = 1; id <= DEPTH; id++) {
    xmlfrag_StrOrNone found = xmlfrag_Document_resolve_prefix(&result.ok, id, str("p"));
    EXPECT(found.is_some && EQUALS(found.value, "P"));
  }
  EXPECT(clock() - start < 2 * CLOCKS_PER_SEC);
  xmlfrag_drop_Document(&result.ok);
}

static void test_a_bad_id_is_an_error(void) {
  xmlfrag_Document document = parsed(NULL, message);
  xmlfrag_TextOrMoveError result = xmlfrag_Document_lift(&document, INT64_MIN);
  EXPECT(result.kind == xmlfrag_TextOrMoveError_failed && result.failed == xmlfrag_MoveError_not_an_element);

  xmlfrag_Place place = {.kind = xmlfrag_Place_last_in, .last_in = INT64_MAX};
  result = xmlfrag_Document_insert(&document, &place, &document, 1);
  EXPECT(result.kind == xmlfrag_TextOrMoveError_failed && result.failed == xmlfrag_MoveError_bad_place);
  xmlfrag_drop_Document(&document);
}

static void test_an_argument_that_is_not_of_its_type_only_stops_the_call(void) {
  xmlfrag_Document document = parsed(NULL, message);
  xmlfrag_IntOrNone id;
  EXPECT(xmlfrag_try_Document_find_child(NULL, &document, 1, str(""), str("caf\xE9"), &id) == xmlfrag_PANICKED);

  xmlfrag_Place place = {.kind = 2};
  xmlfrag_TextOrMoveError moved;
  EXPECT(xmlfrag_try_Document_insert(NULL, &document, &place, &document, 1, &moved) == xmlfrag_PANICKED);

  xmlfrag_Edit edit = {.kind = 3};
  xmlfrag_TextOrRewriteError rewritten;
  EXPECT(xmlfrag_try_Document_rewrite(NULL, &document, (xmlfrag_DocumentSlice){NULL, 0}, (xmlfrag_EditSlice){&edit, 1},
                                      1000, &rewritten) == xmlfrag_PANICKED);
  EXPECT(xmlfrag_Document_root(&document) == 1);
  xmlfrag_drop_Document(&document);
}

static void test_a_lack_of_memory_only_stops_the_call(void) {
  xmlfrag_Heap heap = {.limit = 100};
  xmlfrag_DocumentOrReadError result;
  EXPECT(xmlfrag_try_parse(&heap, bytes(message), 1000, &result) == xmlfrag_OUT_OF_MEMORY);
  xmlfrag_free_heap(&heap);
}

int main(void) {
  test_the_tree_outlives_its_input();
  test_a_mismatched_tag_has_both_positions();
  test_the_budget_is_kept();
  test_a_rewrite_makes_each_kind_of_edit();
  test_threads_can_share_a_document();
  test_prefixes_resolve_quickly_however_deep();
  test_a_bad_id_is_an_error();
  test_an_argument_that_is_not_of_its_type_only_stops_the_call();
  test_a_lack_of_memory_only_stops_the_call();
  puts("The C interface passed.");
}
