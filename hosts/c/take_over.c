// Asks drain_can_take_over about this build's own tables, and about memory that holds no table.
// No proof covers where the compiler puts the stamp and slot 0's ticket, so this is what shows that
// they come first.
#undef NDEBUG
#include <assert.h>
#include <stdlib.h>
#include <string.h>
#include <sys/mman.h>
#include <unistd.h>

#include "calls.h"
#include "drain.h"
#include "parked_writes.h"

_Static_assert(drain_layout_number != 0, "the number is a constant, and isn't 0");

static drain_Queue queue;

// The memory that lasts across a swap, with room on both sides of a table.
static struct { uint8_t before[64]; drain_Queue table; uint8_t after[64]; } kept, kept_copy;

// Asks about a copy that's read-only, and ends where the mapping does. So the check would crash if
// it wrote anything, or read too far.
static bool ask(const void *memory, size_t size) {
  size_t page = sysconf(_SC_PAGESIZE), room = (size / page + 1) * page;
  uint8_t *start = mmap(NULL, room + page, PROT_NONE, MAP_PRIVATE | MAP_ANONYMOUS, -1, 0);
  assert(start != MAP_FAILED && mprotect(start, room, PROT_READ | PROT_WRITE) == 0);
  uint8_t *copy = memcpy(start + room - size, memory, size);
  assert(mprotect(start, room, PROT_READ) == 0);

  bool answer = drain_can_take_over((drain_Bytes){copy, size});
  assert(munmap(start, room + page) == 0);
  return answer;
}

static bool ask_in_place(const void *memory, size_t size) {
  return drain_can_take_over((drain_Bytes){memory, size});
}

// Asks about each address within 63 bytes of `kept.table`, of which only its own may get a yes.
static void check_addresses_around_kept_table(void) {
  memcpy(&kept_copy, &kept, sizeof kept);
  uint8_t *start = (uint8_t *)&kept + sizeof kept.before;
  for (int offset = -63; offset <= 63; offset++) {
    assert(ask_in_place(start + offset, sizeof kept.table) == (offset == 0));
  }

  assert(memcmp(&kept_copy, &kept, sizeof kept) == 0);
}

// Copies the table to read-only memory, and then to `kept` to try the addresses around it too.
static void check_that_copies_get_a_yes(const drain_Queue *table) {
  assert(ask(table, sizeof *table));
  memset(&kept, 0, sizeof kept);
  memcpy(&kept.table, table, sizeof *table);
  check_addresses_around_kept_table();
}

static void submit_write(uint64_t tag) {
  accepted(drain_Queue_submit_write(&queue, tag, tag % 64, 8, no_dependencies));
}

static void memory_with_no_table_gets_a_no(void) {
  memset(&queue, 0, sizeof queue);
  assert(!ask(&queue, sizeof queue));
  memset(&queue, 0xff, sizeof queue);
  assert(!ask(&queue, sizeof queue));

  // Most of these sizes leave the bytes at an address that isn't aligned.
  for (size_t round = 0; round < 200; round++) {
    for (size_t at = 0; at < sizeof queue; at++) ((uint8_t *)&queue)[at] = rand();
    assert(!ask(&queue, sizeof queue - round));
    assert(!ask(&queue, round));
  }

  assert(!drain_can_take_over((drain_Bytes){NULL, 0}));
}

static void a_table_gets_a_yes_in_every_state(void) {
  drain_Queue_new(&queue);
  check_that_copies_get_a_yes(&queue);

  for (int tag = 0; tag < drain_capacity; tag++) submit_write(tag);
  assert(drain_Queue_submit_flush(&queue, 0, no_dependencies).failed == drain_Refusal_full);
  check_that_copies_get_a_yes(&queue);

  assert(drain_Queue_freeze(&queue, 500).kind == drain_NothingOrRefusal_ok);
  assert(drain_Queue_status(&queue, 501) == drain_Status_stalled);
  check_that_copies_get_a_yes(&queue);

  assert(drain_Queue_resume(&queue).kind == drain_NothingOrRefusal_ok);
  for (int done = 0; done < 100000; done++) {
    complete(&queue, issue_next(&queue).ticket);
    submit_write(drain_capacity + done);
  }

  check_that_copies_get_a_yes(&queue);
}

static void a_nearby_address_gets_a_no(void) {
  memset(&kept, 0, sizeof kept);
  park(&kept.table);
  check_addresses_around_kept_table();
  go_on(&kept.table);
}

// The start of the earlier table's stamp is still there, and runs on into the later one's.
static void an_earlier_tables_address_gets_a_no(void) {
  for (int gap = 8; gap <= 56; gap += 8) {
    memset(&kept, 0, sizeof kept);
    drain_Queue_new((drain_Queue *)(kept.before + sizeof kept.before - gap));
    park(&kept.table);
    check_addresses_around_kept_table();
    go_on(&kept.table);
  }
}

static void a_copy_that_is_cut_short_gets_a_no(void) {
  size_t carried_size = sizeof queue > 16384 ? 16384 : sizeof queue / 2;
  park(&queue);
  memset(&kept, 0, sizeof kept);
  memcpy(&kept.table, &queue, carried_size);
  assert(!ask_in_place(&kept.table, carried_size));
  go_on(&queue);
}

// Stet can't ask for a type's size, so this is what shows that `table_size` is the real one.
static void only_a_whole_tables_size_gets_a_yes(void) {
  static uint8_t set_aside[(sizeof queue / 32768 + 1) * 32768];
  park(&queue);
  memcpy(set_aside, &queue, sizeof queue);
  for (size_t size = 0; size <= sizeof set_aside; size++) {
    assert(ask_in_place(set_aside, size) == (size >= sizeof queue));
  }

  // Nothing past the size is read. Each of these makes a copy, so a larger table skips some.
  for (size_t size = 0; size < sizeof queue; size += size < 32768 ? 1 : 1009) {
    assert(!ask(&queue, size));
  }

  assert(!ask(&queue, sizeof queue - 1));
}

int main(void) {
  memory_with_no_table_gets_a_no();
  a_table_gets_a_yes_in_every_state();
  a_nearby_address_gets_a_no();
  an_earlier_tables_address_gets_a_no();
  only_a_whole_tables_size_gets_a_yes();
  a_copy_that_is_cut_short_gets_a_no();
}
