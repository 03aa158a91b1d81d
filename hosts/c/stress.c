// Hosts, a device and an updater share one queue from their own threads, under a lock, as interrupt
// handlers on several cores would. The device completes or fails commands in any order, the hosts
// hurry and cancel some, and the rules are checked against records that this file keeps for itself.
#undef NDEBUG
#include <assert.h>
#include <pthread.h>
#include <sched.h>
#include <stdio.h>
#include <stdlib.h>
#include <string.h>
#include <unistd.h>

#include "drain.h"

enum { HOSTS = 3, COMMANDS = 200000, BLOCKS = 512, MAX_BLOCK_COUNT = 8 };

typedef struct {
  drain_Job job;
  int dependency;  // The tag of a command that this one named, or -1.
  bool is_urgent;
  bool is_issued, is_finished, is_back;  // It's back once it has completed or been collected.
  drain_End end;
  uint64_t cause;  // This is 0 unless the command has ended.
} Record;

// The lock guards everything below it. A command's tag is its position in the order of arrival.
static pthread_mutex_t lock = PTHREAD_MUTEX_INITIALIZER;
static drain_Queue tables[2], *queue = &tables[0];
static Record records[COMMANDS];
static int submitted, finished, returned, oldest_unfinished, oldest_not_back;
static int first_parked = -1;  // This is -1 unless the queue is frozen.
static uint64_t deadline;
static int held[drain_capacity], held_count;
static int swaps, aborts, rescues, times_full, failed_dependencies, collected[3], overtakes;

// The clock counts finished commands, so a deadline doesn't depend on the machine's speed.
static uint64_t now(void) { return finished; }

static bool share_a_block(drain_Command a, drain_Command b) {
  return a.first_block < b.first_block + b.block_count &&
         b.first_block < a.first_block + a.block_count;
}

static bool is_same(drain_Command a, drain_Command b) {
  return a.kind == b.kind && a.tag == b.tag && a.first_block == b.first_block &&
         a.block_count == b.block_count;
}

static bool awaits_collection(int tag) { return records[tag].cause != 0 && !records[tag].is_back; }

static void record_finish(int tag) {
  records[tag].is_finished = true;
  finished++;
  while (oldest_unfinished < submitted && records[oldest_unfinished].is_finished) oldest_unfinished++;
}

static void record_return(int tag) {
  assert(!records[tag].is_back);
  records[tag].is_back = true;
  returned++;
  while (oldest_not_back < submitted && records[oldest_not_back].is_back) oldest_not_back++;
}

// A command only depends on earlier ones, so one pass finds all that are dropped.
static void record_end(int first, drain_End end) {
  uint64_t cause = records[first].job.ticket;
  bool has_lost_a_write = false;
  for (int tag = first; tag < submitted; tag++) {
    Record *record = &records[tag];
    drain_Kind kind = record->job.command.kind;
    bool is_dropped = (record->dependency >= 0 && records[record->dependency].cause == cause) ||
                      (kind == drain_Kind_flush && has_lost_a_write);
    if (record->is_finished || (tag != first && !is_dropped)) continue;

    record->end = tag == first ? end : drain_End_dropped;
    record->cause = cause;
    assert(record->is_issued == (record->end == drain_End_failed));
    if (kind == drain_Kind_write && record->end != drain_End_cancelled) has_lost_a_write = true;
    record_finish(tag);
  }
}

static void submit_one(unsigned *seed) {
  if (submitted == COMMANDS) return;

  int dependency = submitted > 8 && rand_r(seed) % 8 == 0 ? submitted - 1 - rand_r(seed) % 8 : -1;
  drain_U64Slice after = {0};
  if (dependency >= 0) after = (drain_U64Slice){&records[dependency].job.ticket, 1};

  drain_Command command = {.kind = drain_Kind_flush, .tag = submitted};
  drain_U64OrRefusal result;
  if (rand_r(seed) % 20 == 0) {
    result = drain_Queue_submit_flush(queue, command.tag, after);
  } else {
    command.kind = rand_r(seed) % 3 == 0 ? drain_Kind_read : drain_Kind_write;
    command.first_block = rand_r(seed) % BLOCKS;
    command.block_count = 1 + rand_r(seed) % MAX_BLOCK_COUNT;
    result = (command.kind == drain_Kind_read ? drain_Queue_submit_read : drain_Queue_submit_write)(
        queue, command.tag, command.first_block, command.block_count, after);
  }

  if (dependency >= 0 && awaits_collection(dependency)) {
    assert(result.kind == drain_U64OrRefusal_failed);
    assert(result.failed == drain_Refusal_failed_dependency);
    failed_dependencies++;
    return;
  }

  if (submitted - returned == drain_capacity) {
    assert(result.kind == drain_U64OrRefusal_failed && result.failed == drain_Refusal_full);
    times_full++;
    return;
  }

  assert(result.kind == drain_U64OrRefusal_ok);
  records[submitted++] = (Record){.job = {result.ok, command}, .dependency = dependency};
}

// Checks the answer to a cancel or a hurry, and says whether it was accepted.
static bool check_waiting(int tag, drain_NothingOrRefusal result) {
  if (!records[tag].is_finished && !records[tag].is_issued) {
    assert(result.kind == drain_NothingOrRefusal_ok);
    return true;
  }

  assert(result.kind == drain_NothingOrRefusal_failed);
  assert(result.failed ==
         (records[tag].is_finished ? drain_Refusal_not_waiting : drain_Refusal_on_device));
  return false;
}

static void try_cancel(int tag) {
  uint64_t ticket = records[tag].job.ticket;
  if (check_waiting(tag, drain_Queue_cancel(queue, ticket))) record_end(tag, drain_End_cancelled);
}

static void try_hurry(int tag) {
  uint64_t ticket = records[tag].job.ticket;
  if (check_waiting(tag, drain_Queue_hurry(queue, ticket))) records[tag].is_urgent = true;
}

static void collect_one(void) {
  int tag = oldest_not_back;
  while (tag < submitted && !awaits_collection(tag)) tag++;
  drain_EndedOrNone next = drain_Queue_collect(queue);
  assert(next.is_some == (tag < submitted));
  if (!next.is_some) return;

  assert(next.value.job.ticket == records[tag].job.ticket);
  assert(is_same(next.value.job.command, records[tag].job.command));
  assert(next.value.end == records[tag].end && next.value.cause == records[tag].cause);
  collected[next.value.end]++;
  record_return(tag);
}

// A host only cancels once the table has been full, and at most once for each 50 commands.
static void run_host(unsigned *seed) {
  static int next_cancel, next_hurry = drain_capacity;
  if (rand_r(seed) % 8 == 0) {
    collect_one();
  } else if (times_full > 0 && submitted >= next_cancel) {
    try_cancel(submitted - 1 - rand_r(seed) % drain_capacity);
    next_cancel = submitted + 50;
  } else if (submitted >= next_hurry) {
    try_hurry(submitted - 1 - rand_r(seed) % drain_capacity);
    next_hurry = submitted + rand_r(seed) % 4;
  } else {
    submit_one(seed);
  }
}

static void check_issue(drain_Job job) {
  int tag = job.command.tag;
  Record *record = &records[tag];
  assert(record->job.ticket == job.ticket && !record->is_issued && !record->is_finished);
  assert(is_same(job.command, record->job.command));
  assert(first_parked < 0 || tag < first_parked);
  assert(record->dependency < 0 || records[record->dependency].is_back);
  if (job.command.kind == drain_Kind_read) return;

  for (int earlier = oldest_unfinished; earlier < tag; earlier++) {
    drain_Command other = records[earlier].job.command;
    if (records[earlier].is_finished || other.kind != drain_Kind_write) continue;
    assert(job.command.kind == drain_Kind_write && !share_a_block(job.command, other));
  }
}

// Issuing a command releases no other, so of two that are issued in a row, both could have started.
static void check_turns(int first, int second) {
  if (records[first].is_urgent == records[second].is_urgent) {
    assert(first < second);
  } else {
    assert(records[first].is_urgent);
    if (first > second) overtakes++;
  }
}

static void fail(int tag) {
  assert(drain_Queue_fail(queue, records[tag].job.ticket).kind == drain_NothingOrRefusal_ok);
  record_end(tag, drain_End_failed);
}

static void complete(int tag) {
  drain_CommandOrRefusal done = drain_Queue_complete(queue, records[tag].job.ticket);
  assert(done.kind == drain_CommandOrRefusal_ok && is_same(done.ok, records[tag].job.command));
  record_finish(tag);
  record_return(tag);
}

static void run_device(unsigned *seed) {
  // Let the hosts fill the table first, which would otherwise be up to the scheduler.
  if (times_full == 0) return;

  int held_before = held_count;
  for (drain_JobOrNone next; (next = drain_Queue_issue_next(queue)).is_some;) {
    check_issue(next.value);
    if (held_count > held_before) check_turns(held[held_count - 1], next.value.command.tag);
    records[next.value.command.tag].is_issued = true;
    held[held_count++] = next.value.command.tag;
  }

  // The device is only left idle if there's nothing in flight.
  if (held_count == 0) {
    assert(oldest_unfinished >= (first_parked < 0 ? submitted : first_parked));
    return;
  }

  int at = rand_r(seed) % held_count, tag = held[at];
  held[at] = held[--held_count];
  (rand_r(seed) % 100 == 0 ? fail : complete)(tag);

  // A late copy of some earlier report.
  Record *old = &records[rand_r(seed) % submitted];
  if (old->is_finished) {
    drain_CommandOrRefusal done = drain_Queue_complete(queue, old->job.ticket);
    assert(done.kind == drain_CommandOrRefusal_failed && done.failed == drain_Refusal_not_issued);
    drain_NothingOrRefusal late = drain_Queue_fail(queue, old->job.ticket);
    assert(late.kind == drain_NothingOrRefusal_failed && late.failed == drain_Refusal_not_issued);
  }
}

static void check_stuck(void) {
  uint64_t previous = 0;
  for (int tag = oldest_unfinished; tag < first_parked; tag++) {
    if (records[tag].is_finished) continue;
    drain_StuckOrNone stuck = drain_Queue_next_stuck(queue, now(), previous);
    previous = records[tag].job.ticket;
    assert(stuck.is_some && stuck.value.job.ticket == previous);
    assert(stuck.value.is_issued == records[tag].is_issued);
  }

  assert(!drain_Queue_next_stuck(queue, now(), previous).is_some);
}

// Resets the device, fails all that it had, and cancels the rest of the stuck commands.
static void rescue(void) {
  while (held_count > 0) fail(held[--held_count]);
  while (oldest_unfinished < first_parked) try_cancel(oldest_unfinished);
  rescues++;
}

// The new image takes the table over at another address.
static void swap_image(void) {
  drain_Queue *moved = queue == &tables[0] ? &tables[1] : &tables[0];
  memcpy(moved, queue, sizeof *queue);
  memset(queue, 0xff, sizeof *queue);
  assert(drain_can_take_over((drain_Bytes){(const uint8_t *)moved, sizeof *moved}));
  queue = moved;
}

static void run_updater(unsigned *seed) {
  if (first_parked < 0) {
    if (rand_r(seed) % 16 != 0) return;
    deadline = now() + rand_r(seed) % (2 * drain_capacity);
    assert(drain_Queue_freeze(queue, deadline).kind == drain_NothingOrRefusal_ok);
    first_parked = submitted;
  }

  if (drain_Queue_status(queue, now()) == drain_Status_stalled && rand_r(seed) % 8 == 0) rescue();

  // Parked commands may have ended too, so the oldest unfinished one can be past `first_parked`.
  drain_Status status = drain_Queue_status(queue, now());
  assert((status == drain_Status_drained) == (oldest_unfinished >= first_parked));
  assert((status == drain_Status_stalled) == (status != drain_Status_drained && now() > deadline));
  if (status == drain_Status_draining) return;

  if (status == drain_Status_drained) {
    assert(held_count == 0);
    swap_image();
    swaps++;
  } else {
    assert(status == drain_Status_stalled);
    check_stuck();
    aborts++;
  }

  assert(drain_Queue_resume(queue).kind == drain_NothingOrRefusal_ok);
  first_parked = -1;
}

typedef struct {
  void (*handler)(unsigned *seed);
  unsigned seed;
  pthread_t thread;
} Actor;

static void *act(void *argument) {
  Actor *actor = argument;
  for (bool is_done = false; !is_done;) {
    for (int burst = rand_r(&actor->seed) % 16; burst >= 0; burst--) {
      pthread_mutex_lock(&lock);
      actor->handler(&actor->seed);
      is_done = returned == COMMANDS;
      pthread_mutex_unlock(&lock);
    }

    sched_yield();
  }

  return NULL;
}

int main(void) {
  alarm(300);  // A deadlock has to fail the test, and not hang it.
  drain_Queue_new(queue);

  Actor actors[HOSTS + 2] = {{.handler = run_device}, {.handler = run_updater}};
  for (int i = 0; i < HOSTS + 2; i++) {
    if (i >= 2) actors[i].handler = run_host;
    actors[i].seed = i;
    assert(pthread_create(&actors[i].thread, NULL, act, &actors[i]) == 0);
  }

  for (int i = 0; i < HOSTS + 2; i++) assert(pthread_join(actors[i].thread, NULL) == 0);
  printf("%d commands, %d swaps, %d aborts, full %d times\n", returned, swaps, aborts, times_full);
  printf("%d failed, %d cancelled, %d dropped, %d rescues, %d failed dependencies\n",
         collected[drain_End_failed], collected[drain_End_cancelled], collected[drain_End_dropped],
         rescues, failed_dependencies);
  printf("an urgent command overtook an older one %d times\n", overtakes);
  assert(overtakes > 0);
  assert(swaps > 0 && aborts > 0 && times_full > 0 && rescues > 0 && failed_dependencies > 0);
  for (int end = 0; end < 3; end++) assert(collected[end] > 0);
}
