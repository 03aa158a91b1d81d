// Rescues a stalled update by failing its hung write.
#include <assert.h>
#include "drain.h"

static drain_Queue queue;

int main(void) {
  drain_U64Slice no_dependencies = {0};
  drain_Queue_new(&queue);
  drain_Queue_submit_write(&queue, 1, 0, 8, no_dependencies);
  drain_Queue_submit_flush(&queue, 2, no_dependencies);
  drain_Queue_issue_next(&queue);  // The device gets the write, and hangs.

  drain_Queue_freeze(&queue, 500);
  assert(drain_Queue_status(&queue, 501) == drain_Status_stalled);
  drain_Stuck hung = drain_Queue_next_stuck(&queue, 501, 0).value;
  assert(hung.is_issued);

  // The firmware resets the device, and then fails the write. That drops the flush.
  drain_Queue_fail(&queue, hung.job.ticket);
  assert(drain_Queue_status(&queue, 502) == drain_Status_drained);

  // Either image can collect the two, and tell their hosts.
  drain_Ended write = drain_Queue_collect(&queue).value;
  drain_Ended flush = drain_Queue_collect(&queue).value;
  assert(write.job.command.tag == 1 && write.end == drain_End_failed);
  assert(flush.end == drain_End_dropped && flush.cause == hung.job.ticket);
  assert(!drain_Queue_collect(&queue).is_some);
}
