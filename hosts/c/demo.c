// Six firmware updates on a pretend controller. The first drains and swaps, the second stalls and
// is aborted, the third is turned down for its layout number, and the fourth is rolled back. The
// fifth stalls, and is rescued by failing its hung write. The sixth is rolled back too, since the
// table's size is erased on the way.
// Real firmware makes these calls from its interrupt handlers, one at a time.
#include <inttypes.h>
#include <stdio.h>
#include <stdlib.h>

#include "drain.h"

static drain_Queue queue;
static size_t carried_size;  // The old image leaves the table's size here for the new one.
static uint64_t now;

static const drain_U64Slice no_dependencies = {0};

// The demo has one build of the library, which stands for every image's. test/swap.sh has several.
typedef struct {
  uint32_t layout_number;  // This is in the image's header.
  const void *table;       // This is where it looks for the table after the swap.
  size_t room;             // This is how much memory is set aside there.
} Image;

static const drain_Queue other_memory;
static const Image good_image = {drain_layout_number, &queue, sizeof queue};
static const Image other_layout = {drain_layout_number + 64, &queue, sizeof queue};
static const Image wrong_address = {drain_layout_number, &other_memory, sizeof other_memory};

static const Image *update;
static bool may_reset_device;  // This is the operator's choice, for when a drain stalls.

static void report(const char *event, drain_Command command) {
  static const char *const kinds[] = {
      [drain_Kind_read] = "read", [drain_Kind_write] = "write", [drain_Kind_flush] = "flush"};
  printf("  %s %s %" PRIu64 "\n", event, kinds[command.kind], command.tag);
}

// Call this after anything that changes the queue.
static void feed_device(void) {
  for (drain_JobOrNone next; (next = drain_Queue_issue_next(&queue)).is_some;) {
    report("issue", next.value.command);
  }
}

// Real firmware would ask the host to retry if the table is full, and reject any other refusal.
static uint64_t accept(drain_U64OrRefusal submitted) {
  if (submitted.kind != drain_U64OrRefusal_ok) abort();
  feed_device();
  return submitted.ok;
}

static uint64_t host_reads(uint64_t tag, uint64_t first_block, uint32_t block_count) {
  return accept(drain_Queue_submit_read(&queue, tag, first_block, block_count, no_dependencies));
}

static uint64_t host_writes(uint64_t tag, uint64_t first_block, uint32_t block_count) {
  return accept(drain_Queue_submit_write(&queue, tag, first_block, block_count, no_dependencies));
}

static uint64_t host_flushes(uint64_t tag) {
  return accept(drain_Queue_submit_flush(&queue, tag, no_dependencies));
}

static void device_finishes(uint64_t ticket) {
  drain_CommandOrRefusal done = drain_Queue_complete(&queue, ticket);
  if (done.kind != drain_CommandOrRefusal_ok) {
    puts("  refuse a completion for a command that the device doesn't hold");
    return;
  }

  report("complete", done.ok);
  feed_device();
}

// Every host needs an answer, so call this after a command fails or is cancelled.
static void answer_hosts(void) {
  static const char *const answers[] = {[drain_End_failed] = "collect failed",
                                        [drain_End_cancelled] = "collect cancelled",
                                        [drain_End_dropped] = "collect dropped"};
  for (drain_EndedOrNone next; (next = drain_Queue_collect(&queue)).is_some;) {
    report(answers[next.value.end], next.value.job.command);
  }
}

static void host_aborts(uint64_t ticket) {
  if (drain_Queue_cancel(&queue, ticket).kind != drain_NothingOrRefusal_ok) {
    puts("  refuse to cancel a command that isn't waiting or parked");
    return;
  }

  answer_hosts();
  feed_device();
}

// The running image makes the first check, before it freezes anything.
static void begin_update(const Image *image, uint64_t time_allowed) {
  if (image->layout_number != drain_layout_number) {
    puts("turn down an update that has another layout number");
    return;
  }

  update = image;
  carried_size = sizeof queue;
  if (drain_Queue_freeze(&queue, now + time_allowed).kind != drain_NothingOrRefusal_ok) abort();
  puts("freeze");
}

static void end_update(const char *how) {
  puts(how);
  if (drain_Queue_resume(&queue).kind != drain_NothingOrRefusal_ok) abort();
  feed_device();
}

// The new image makes the second check, before any other call. It tests the size first, since one
// that's been erased could crash that check.
static void swap_image(void) {
  if (carried_size <= update->room
      && drain_can_take_over((drain_Bytes){update->table, carried_size})) {
    end_update("the new image can take over: resume");
  } else {
    end_update("the new image can't take over: go back to the old one and resume");
  }
}

static void list_stuck(void) {
  drain_StuckOrNone stuck = drain_Queue_next_stuck(&queue, now, 0);
  while (stuck.is_some) {
    report(stuck.value.is_issued ? "the device has" : "still waiting:", stuck.value.job.command);
    stuck = drain_Queue_next_stuck(&queue, now, stuck.value.job.ticket);
  }
}

// The reset comes first, so that a hung write can't land after a later one to the same blocks.
static void reset_device(void) {
  puts("reset the device");
  drain_StuckOrNone stuck = drain_Queue_next_stuck(&queue, now, 0);
  while (stuck.is_some) {
    drain_Job job = stuck.value.job;
    if (stuck.value.is_issued) {
      if (drain_Queue_fail(&queue, job.ticket).kind != drain_NothingOrRefusal_ok) abort();
      report("fail", job.command);
    }

    stuck = drain_Queue_next_stuck(&queue, now, job.ticket);
  }

  answer_hosts();
  feed_device();
}

static void timer_fires(uint64_t elapsed) {
  now += elapsed;
  switch (drain_Queue_status(&queue, now)) {
    case drain_Status_running:
      break;
    case drain_Status_draining:
      puts("still draining");
      break;
    case drain_Status_drained:
      puts("drained: swap the image");
      swap_image();
      break;
    case drain_Status_stalled:
      puts("stalled");
      list_stuck();
      if (may_reset_device) {
        reset_device();
      } else {
        end_update("abort the update and resume");
      }

      break;
  }
}

int main(void) {
  drain_Queue_new(&queue);
  puts("boot");
  uint64_t write1 = host_writes(1, 0, 8);
  uint64_t flush2 = host_flushes(2);

  begin_update(&good_image, 100);
  uint64_t write3 = host_writes(3, 16, 8);
  uint64_t write4 = host_writes(4, 20, 8);  // This overlaps write 3.
  uint64_t read5 = host_reads(5, 64, 8);
  device_finishes(write1);
  timer_fires(10);
  device_finishes(flush2);
  timer_fires(10);
  device_finishes(read5);
  device_finishes(read5);

  begin_update(&good_image, 100);
  uint64_t read6 = host_reads(6, 64, 8);
  timer_fires(101);
  device_finishes(read6);
  device_finishes(write3);
  device_finishes(write4);

  begin_update(&other_layout, 100);
  device_finishes(host_reads(7, 64, 8));

  begin_update(&wrong_address, 100);
  uint64_t write8 = host_writes(8, 0, 8);
  timer_fires(10);
  device_finishes(write8);

  may_reset_device = true;
  uint64_t write9 = host_writes(9, 0, 8);  // This one hangs.
  host_flushes(10);
  begin_update(&good_image, 100);
  uint64_t write11 = host_writes(11, 0, 8);
  host_aborts(host_reads(12, 64, 8));
  host_aborts(write9);
  timer_fires(101);
  timer_fires(10);
  device_finishes(write11);

  begin_update(&good_image, 100);
  uint64_t write13 = host_writes(13, 0, 8);
  carried_size = SIZE_MAX;  // This is how erased flash reads.
  timer_fires(10);
  device_finishes(write13);
}
