// The helpers are in drain.tests.

// ---- Refusals ----

test "a bad range is refused" {
  var queue = Queue()
  expect queue.submit_read(1, 5, 0) fails :bad_range
  expect queue.submit_read(1, u64.max_value(), 2) fails :bad_range
  expect queue.is_same_as(Queue())
}

test "a full table refuses commands until one completes" {
  var queue = Queue()
  reads = queue.submit_reads(capacity)
  expect queue.submit_read(999, 0, 1) fails :full
  expect queue.issue_all() == List.filled_by(capacity, i => u64(i + 1))

  _ = queue.complete(reads[each(0..capacity)])
  _ = queue.submit_read(999, 0, 1)
  expect queue.issue_all() == [999]
}

test "a full table doesn't hide a dependency that was dropped" {
  var queue = Queue()
  write = queue.submit_write(1, 0, 8)
  flush = queue.submit_flush(2)
  for _ in 2..capacity { _ = queue.submit_flush(3) }
  expect queue.issue_all() == [1]
  queue.fail(write)
  expect queue.submit_read(4, 0, 8, [flush]) fails :failed_dependency
}

test "if several reasons to refuse a command are true, the first in this order is given" {
  var queue = Queue()
  write = queue.submit_write(1, 0, 8)
  expect queue.issue_all() == [1]
  queue.fail(write)
  _ = queue.submit_reads(capacity - 1)

  expect queue.submit_write(999, 0, 0, [write, 0]) fails :bad_range
  expect queue.submit_write(999, 0, 8, [write, 0]) fails :unknown_dependency
  expect queue.submit_write(999, 0, 8, [write]) fails :failed_dependency
  expect queue.submit_write(999, 0, 8) fails :full
}

// ---- Tickets ----

test "two commands with the same tag are told apart by their tickets" {
  var queue = Queue()
  first = queue.submit_write(7, 0, 8)
  second = queue.submit_write(7, 0, 8)
  expect first != second

  queue.cancel(first)
  expect queue.issue_next()?.ticket == second
  expect queue.collect() is some(Ended { end: :cancelled, job, .. }) and job.ticket == first
  expect queue.collect() is none
  expect queue.complete(second).tag == 7
}

test "tickets run out and never wrap" {
  var queue = Queue { ..Queue(), accepted_count: max_accepted - 1 }
  last = queue.submit_read(1, 0, 1)
  expect queue.submit_read(2, 0, 1) fails :out_of_tickets
  expect queue.issue_all() == [1]
  expect queue.complete(last).tag == 1
}

test "the last ticket fits, even in the highest slot" {
  var queue = Queue { ..Queue(), accepted_count: max_accepted - capacity }
  last = queue.submit_reads(capacity)[capacity - 1]
  expect slot_of(last) == capacity - 1
  expect u64.max_value() - last < capacity
}

// ---- Waiting for earlier writes ----

test "overlapping writes go one at a time, in order, and the rest go ahead" {
  var queue = Queue()
  first = queue.submit_write(1, 0, 8)
  second = queue.submit_write(2, 7, 8)

  // This overlaps only the second, which hasn't been issued.
  _ = queue.submit_write(3, 14, 2)
  _ = queue.submit_write(4, 16, 8)
  _ = queue.submit_read(5, 0, 24)
  expect queue.issue_all() == [1, 4, 5]

  _ = queue.complete(first)
  expect queue.issue_all() == [2]
  _ = queue.complete(second)
  expect queue.issue_all() == [3]
}

test "a flush waits for all earlier writes, and for nothing else" {
  var queue = Queue()
  _ = queue.submit_read(1, 0, 8)
  writes = [queue.submit_write(2, 0, 8), queue.submit_write(3, 100, 8)]
  _ = queue.submit_flush(4)
  _ = queue.submit_write(5, 200, 8)
  expect queue.issue_all() == [1, 2, 3, 5]

  first_done = each(0, 1)
  _ = queue.complete(writes[first_done])
  expect queue.issue_all().is_empty()
  _ = queue.complete(writes[1 - first_done])
  expect queue.issue_all() == [4]
}

test "a whole table of writes to one block keeps its order as slots are reused" {
  var queue = Queue()
  for tag in 0..capacity { _ = queue.submit_write(u64(tag), 5, 1) }

  for tag in 0..2 * capacity {
    job = queue.issue_next() else panic("a write should be ready")
    expect job.command.tag == u64(tag)
    expect queue.issue_next() is none
    _ = queue.complete(job.ticket)
    _ = queue.submit_write(u64(tag + capacity), 5, 1)
  }
}

// ---- Naming other commands ----

test "a command waits for those that it names, as well as for its usual ones" {
  var queue = Queue()
  write = queue.submit_write(1, 0, 8)
  read = queue.submit_read(2, 0, 8, [write])
  _ = queue.submit_write(3, 50, 8, [write, read, write])
  _ = queue.submit_write(4, 0, 8, [read])
  expect queue.issue_all() == [1]

  _ = queue.complete(write)
  expect queue.issue_all() == [2]
  _ = queue.complete(read)
  expect queue.issue_all() == [3, 4]
}

test "a dependency that has completed is met, even if its slot is in use again" {
  var queue = Queue()
  done = queue.submit_read(1, 0, 1)
  expect queue.issue_all() == [1]
  _ = queue.complete(done)

  _ = queue.submit_read(2, 0, 1, [done])
  _ = queue.submit_flush(3, [done])
  expect queue.issue_all() == [2, 3]
}

test "a completed command can be named while a failed one has its slot" {
  var queue = Queue()
  done = queue.submit_read(1, 0, 8)
  expect queue.issue_all() == [1]
  _ = queue.complete(done)

  failed = queue.submit_read(2, 0, 8)
  expect slot_of(failed) == slot_of(done)
  expect queue.issue_all() == [2]
  queue.fail(failed)
  _ = queue.submit_read(3, 0, 8, [done])
  expect queue.issue_all() == [3]
}

test "a failed command can't be named until it's collected, and holds back no new command" {
  var queue = Queue()
  failed = queue.submit_write(1, 0, 8)
  expect queue.issue_all() == [1]
  queue.fail(failed)

  before = queue
  expect queue.complete(failed) fails :not_issued
  expect queue.fail(failed) fails :not_issued
  expect queue.cancel(failed) fails :not_waiting
  expect queue.cancel(0) fails :not_waiting
  expect queue.submit_read(9, 0, 8, [failed]) fails :failed_dependency
  expect queue.is_same_as(before)

  flush = queue.submit_flush(2)
  write = queue.submit_write(3, 0, 8)
  expect queue.fail(flush) fails :not_issued
  expect queue.fail(write) fails :not_issued
  expect queue.issue_all() == [2, 3]

  expect queue.collect_all() == [(1, :failed, failed)]
  _ = queue.submit_read(4, 0, 8, [failed])
  expect queue.issue_all() == [4]
}

test "a command can't depend on itself, on a later one or on ticket 0" {
  var queue = Queue()
  first = queue.submit_read(1, 0, 1)
  before = queue

  own_ticket = first + capacity + 1
  unknown = each(0, own_ticket, u64.max_value())
  expect queue.submit_flush(2, [first, unknown]) fails :unknown_dependency
  expect queue.is_same_as(before)
  expect queue.submit_flush(2) == own_ticket
}

test "a dependency that's only just past the newest ticket is refused" {
  var queue = Queue()
  write = queue.submit_write(1, 0, 8)
  expect queue.issue_all() == [1]
  before = queue

  unknown = write + u64(each(1, capacity - 1, capacity))
  expect queue.submit_read(2, 0, 8, [unknown]) fails :unknown_dependency
  expect queue.is_same_as(before)
}

test "a made-up ticket from the past is refused until its slot has had a later one" {
  var queue = Queue()
  made_up = queue.submit_reads(2)[0] + 2
  expect queue.submit_flush(9, [made_up]) fails :unknown_dependency

  expect slot_of(queue.submit_read(3, 0, 1)) == slot_of(made_up)
  _ = queue.submit_flush(4, [made_up])
  expect queue.issue_all() == [1, 2, 3, 4]
}
