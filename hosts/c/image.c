// A pretend firmware image, which test/swap.sh builds with several builds of the library. A file
// stands for the memory that lasts across a swap, and the table is at its start.
#undef NDEBUG
#include <assert.h>
#include <fcntl.h>
#include <stdio.h>
#include <string.h>
#include <sys/mman.h>
#include <unistd.h>

#include "drain.h"

enum { MEMORY_SIZE = 1 << 16 };
_Static_assert(sizeof(drain_Queue) <= MEMORY_SIZE, "the table has to fit");

static const uint64_t first_blocks[] = {[1] = 0, [2] = 4, [3] = 100};

static void *map_memory(const char *path, int protection) {
  int file = open(path, O_RDWR | O_CREAT, 0600);
  assert(file >= 0 && ftruncate(file, MEMORY_SIZE) == 0);
  void *memory = mmap(NULL, MEMORY_SIZE, protection, MAP_SHARED, file, 0);
  assert(memory != MAP_FAILED);
  return memory;
}

// Sets up a table, clearing nothing beyond it, then freezes it and parks three writes.
static void park(drain_Queue *queue) {
  drain_Queue_new(queue);
  assert(drain_Queue_freeze(queue, 500).kind == drain_NothingOrRefusal_ok);
  for (int tag = 1; tag <= 3; tag++) {
    drain_U64OrRefusal result =
        drain_Queue_submit_write(queue, tag, first_blocks[tag], 8, (drain_U64Slice){0});
    assert(result.kind == drain_U64OrRefusal_ok);
  }
}

static uint64_t issue(drain_Queue *queue, uint64_t tag) {
  drain_JobOrNone next = drain_Queue_issue_next(queue);
  drain_Command command = next.value.command;
  assert(next.is_some && command.kind == drain_Kind_write && command.tag == tag);
  assert(command.first_block == first_blocks[tag] && command.block_count == 8);
  return next.value.ticket;
}

static void complete(drain_Queue *queue, uint64_t ticket) {
  assert(!drain_Queue_issue_next(queue).is_some);
  assert(drain_Queue_complete(queue, ticket).kind == drain_CommandOrRefusal_ok);
}

// Takes over the table that `park` left, at another address, and runs its writes.
static void resume(const drain_Queue *handed_over) {
  static drain_Queue queue;
  memcpy(&queue, handed_over, sizeof queue);
  assert(drain_can_take_over((drain_Bytes){(const uint8_t *)&queue, sizeof queue}));
  assert(drain_Queue_status(&queue, 0) == drain_Status_drained);
  assert(!drain_Queue_issue_next(&queue).is_some);
  assert(drain_Queue_resume(&queue).kind == drain_NothingOrRefusal_ok);

  uint64_t first = issue(&queue, 1), third = issue(&queue, 3);
  complete(&queue, third);
  complete(&queue, first);
  complete(&queue, issue(&queue, 2));
  assert(!drain_Queue_issue_next(&queue).is_some);
}

int main(int count, char **words) {
  if (count == 2 && strcmp(words[1], "number") == 0) {
    printf("%d\n", drain_layout_number);
  } else if (count == 3 && strcmp(words[1], "park") == 0) {
    park(map_memory(words[2], PROT_READ | PROT_WRITE));
  } else if (count == 3 && strcmp(words[1], "ask") == 0) {
    // This offers all of the memory, including whatever an earlier image left past the table.
    drain_Bytes memory = {map_memory(words[2], PROT_READ), MEMORY_SIZE};
    puts(drain_can_take_over(memory) ? "yes" : "no");
  } else if (count == 3 && strcmp(words[1], "resume") == 0) {
    resume(map_memory(words[2], PROT_READ));
  } else {
    fputs("usage: image number | park FILE | ask FILE | resume FILE\n", stderr);
    return 2;
  }
}
