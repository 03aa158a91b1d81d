// Hurries a read ahead of a write that was parked before it.
#include <assert.h>
#include "drain.h"

static drain_Queue queue;

int main(void) {
  drain_U64Slice no_dependencies = {0};
  drain_Queue_new(&queue);
  drain_Queue_freeze(&queue, 500);
  drain_Queue_submit_write(&queue, 1, 0, 8, no_dependencies);
  drain_U64OrRefusal read = drain_Queue_submit_read(&queue, 2, 1000, 1, no_dependencies);
  if (read.kind != drain_U64OrRefusal_ok) return 1;

  drain_Queue_hurry(&queue, read.ok);
  assert(!drain_Queue_issue_next(&queue).is_some);  // It's urgent, but still parked.

  drain_Queue_resume(&queue);  // Either image can do this.
  assert(drain_Queue_issue_next(&queue).value.command.tag == 2);
  assert(drain_Queue_issue_next(&queue).value.command.tag == 1);
}
