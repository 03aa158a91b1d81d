// No proof covers the C interface, so this passes it the widest values and gets every refusal that
// a test can reach.
#undef NDEBUG
#include <assert.h>
#include <string.h>

#include "calls.h"
#include "drain.h"

static drain_Queue queue, before;

// A refused call has to leave every byte of the table alone.
#define ASSERT_REFUSED(type, call, reason)                 \
  do {                                                     \
    memcpy(&before, &queue, sizeof queue);                 \
    drain_##type##OrRefusal result = (call);               \
    assert(result.kind == drain_##type##OrRefusal_failed); \
    assert(result.failed == drain_Refusal_##reason);       \
    assert(memcmp(&before, &queue, sizeof queue) == 0);    \
  } while (0)

// Firmware's memory isn't always zeroed at boot.
static void boot(void) {
  memset(&queue, 0xff, sizeof queue);
  drain_Queue_new(&queue);
}

static uint64_t write_blocks(uint64_t first_block, uint32_t block_count) {
  return accepted(drain_Queue_submit_write(&queue, 0, first_block, block_count, no_dependencies));
}

static void assert_same(drain_Command a, drain_Command b) {
  assert(a.kind == b.kind && a.tag == b.tag);
  assert(a.first_block == b.first_block && a.block_count == b.block_count);
}

static void wide_values_come_back_whole(void) {
  boot();
  drain_Command read = {.kind = drain_Kind_read,
                        .tag = UINT64_MAX,
                        .first_block = UINT64_MAX - UINT32_MAX + 1,
                        .block_count = UINT32_MAX};
  uint64_t ticket = accepted(drain_Queue_submit_read(&queue, read.tag, read.first_block,
                                                     read.block_count, no_dependencies));
  assert_same(assert_issues_ticket(&queue, ticket), read);

  uint64_t deadline = UINT64_MAX - 1;
  assert(drain_Queue_freeze(&queue, deadline).kind == drain_NothingOrRefusal_ok);
  assert(drain_Queue_status(&queue, UINT32_MAX) == drain_Status_draining);
  assert(drain_Queue_status(&queue, deadline) == drain_Status_draining);
  assert(drain_Queue_status(&queue, deadline + 1) == drain_Status_stalled);

  drain_StuckOrNone stuck = drain_Queue_next_stuck(&queue, deadline + 1, 0);
  assert(stuck.is_some && stuck.value.is_issued && stuck.value.job.ticket == ticket);
  assert_same(stuck.value.job.command, read);
  assert(!drain_Queue_next_stuck(&queue, deadline + 1, 1ull << 32).is_some);

  ASSERT_REFUSED(Command, drain_Queue_complete(&queue, ticket + (1ull << 32)), not_issued);
  assert_same(complete(&queue, ticket), read);
}

static void assert_collects(uint64_t ticket, drain_Command command, drain_End end, uint64_t cause) {
  drain_EndedOrNone next = drain_Queue_collect(&queue);
  assert(next.is_some && next.value.job.ticket == ticket);
  assert(next.value.end == end && next.value.cause == cause);
  assert_same(next.value.job.command, command);
}

static void ended_commands_come_back_whole(void) {
  boot();
  assert(!drain_Queue_collect(&queue).is_some);
  drain_Command write = {.kind = drain_Kind_write,
                         .first_block = UINT64_MAX - UINT32_MAX + 1,
                         .block_count = UINT32_MAX};
  drain_Command flush = {.kind = drain_Kind_flush, .tag = UINT64_MAX};
  uint64_t failed = write_blocks(write.first_block, write.block_count);
  uint64_t cancelled = write_blocks(write.first_block, write.block_count);
  uint64_t dropped = accepted(drain_Queue_submit_flush(&queue, flush.tag, no_dependencies));
  assert_issues_ticket(&queue, failed);

  ASSERT_REFUSED(Nothing, drain_Queue_fail(&queue, failed + (1ull << 32)), not_issued);
  ASSERT_REFUSED(Nothing, drain_Queue_fail(&queue, cancelled), not_issued);
  ASSERT_REFUSED(Nothing, drain_Queue_cancel(&queue, cancelled + (1ull << 32)), not_waiting);
  ASSERT_REFUSED(Nothing, drain_Queue_cancel(&queue, failed), on_device);
  assert(drain_Queue_cancel(&queue, cancelled).kind == drain_NothingOrRefusal_ok);
  assert(drain_Queue_fail(&queue, failed).kind == drain_NothingOrRefusal_ok);

  // This names the failed command last, in a list that's much longer than the table.
  enum { NAMES = 1 << 20 };
  static uint64_t after[NAMES];
  uint64_t pending = write_blocks(0, 1);
  for (int i = 0; i < NAMES; i++) after[i] = i + 1 < NAMES ? pending : failed;
  ASSERT_REFUSED(U64, drain_Queue_submit_flush(&queue, 0, (drain_U64Slice){after, NAMES}),
                 failed_dependency);

  assert_collects(failed, write, drain_End_failed, failed);
  assert_collects(cancelled, write, drain_End_cancelled, cancelled);
  assert_collects(dropped, flush, drain_End_dropped, failed);
  assert(!drain_Queue_collect(&queue).is_some);
  accepted(drain_Queue_submit_flush(&queue, 0, (drain_U64Slice){after, NAMES}));
}

static void writes_are_ordered_on_all_64_bits(void) {
  boot();
  uint64_t longest = write_blocks(UINT64_MAX - UINT32_MAX + 1, UINT32_MAX);
  uint64_t last = write_blocks(UINT64_MAX, 1);
  uint64_t same_low_bits = write_blocks(UINT32_MAX, 1);
  uint64_t first = write_blocks(0, 1);
  assert_issues_ticket(&queue, longest);
  assert_issues_ticket(&queue, same_low_bits);
  assert_issues_ticket(&queue, first);
  assert_nothing_to_issue(&queue);
  complete(&queue, longest);
  assert_issues_ticket(&queue, last);
}

static void a_command_waits_for_all_that_it_names(void) {
  enum { READS = drain_capacity - 1 };
  for (int last = 0; last < READS; last++) {
    boot();
    uint64_t reads[READS];
    for (int i = 0; i < READS; i++) {
      reads[i] = accepted(drain_Queue_submit_read(&queue, i, 0, 1, no_dependencies));
      assert_issues_ticket(&queue, reads[i]);
    }

    // The queue mustn't keep a pointer to the list.
    uint64_t after[READS];
    memcpy(after, reads, sizeof after);
    uint64_t flush = accepted(drain_Queue_submit_flush(&queue, 0, (drain_U64Slice){after, READS}));
    memset(after, 0, sizeof after);

    for (int i = 0; i < READS; i++) {
      if (i != last) complete(&queue, reads[i]);
    }

    assert_nothing_to_issue(&queue);
    complete(&queue, reads[last]);
    assert_issues_ticket(&queue, flush);
  }
}

static void hurry(uint64_t ticket) {
  assert(drain_Queue_hurry(&queue, ticket).kind == drain_NothingOrRefusal_ok);
}

static void a_command_in_any_slot_can_be_hurried(void) {
  for (int urgent = 0; urgent < drain_capacity; urgent++) {
    boot();
    uint64_t writes[drain_capacity];
    for (int i = 0; i < drain_capacity; i++) writes[i] = write_blocks(i, 1);
    ASSERT_REFUSED(Nothing, drain_Queue_hurry(&queue, writes[urgent] + (1ull << 32)), not_waiting);
    hurry(writes[urgent]);

    // A second hurry leaves every byte alone too.
    memcpy(&before, &queue, sizeof queue);
    hurry(writes[urgent]);
    assert(memcmp(&before, &queue, sizeof queue) == 0);

    assert_issues_ticket(&queue, writes[urgent]);
    ASSERT_REFUSED(Nothing, drain_Queue_hurry(&queue, writes[urgent]), on_device);
    complete(&queue, writes[urgent]);

    // The table has one free slot, so this takes the urgent command's.
    uint64_t newest = write_blocks(urgent, 1);
    ASSERT_REFUSED(Nothing, drain_Queue_hurry(&queue, writes[urgent]), not_waiting);
    for (int i = 0; i < drain_capacity; i++) {
      if (i != urgent) assert_issues_ticket(&queue, writes[i]);
    }

    assert_issues_ticket(&queue, newest);
  }
}

static void refusals_change_nothing(void) {
  boot();
  uint64_t ticket = write_blocks(0, 1);
  drain_U64Slice unknown = {(uint64_t[]){ticket, ticket + (1ull << 32)}, 2};
  ASSERT_REFUSED(U64, drain_Queue_submit_read(&queue, 0, 5, 0, no_dependencies), bad_range);
  ASSERT_REFUSED(U64, drain_Queue_submit_write(&queue, 0, UINT64_MAX, 2, no_dependencies),
                 bad_range);
  ASSERT_REFUSED(U64, drain_Queue_submit_flush(&queue, 0, unknown), unknown_dependency);
  ASSERT_REFUSED(Command, drain_Queue_complete(&queue, ticket), not_issued);
  ASSERT_REFUSED(Nothing, drain_Queue_hurry(&queue, 0), not_waiting);
  ASSERT_REFUSED(Nothing, drain_Queue_hurry(&queue, UINT64_MAX), not_waiting);
  ASSERT_REFUSED(Nothing, drain_Queue_resume(&queue), not_frozen);

  assert(drain_Queue_freeze(&queue, 10).kind == drain_NothingOrRefusal_ok);
  ASSERT_REFUSED(Nothing, drain_Queue_freeze(&queue, 20), already_frozen);
  for (int i = 1; i < drain_capacity; i++) write_blocks(i, 1);
  ASSERT_REFUSED(U64, drain_Queue_submit_flush(&queue, 0, no_dependencies), full);
}

int main(void) {
  wide_values_come_back_whole();
  ended_commands_come_back_whole();
  writes_are_ordered_on_all_64_bits();
  a_command_waits_for_all_that_it_names();
  a_command_in_any_slot_can_be_hurried();
  refusals_change_nothing();
}
