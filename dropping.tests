// The helpers are in drain.tests.

// ---- What a failure drops ----

test "a failed write drops its flush and those that name it, but not the next write" {
  var queue = Queue()
  write = queue.submit_write(1, 0, 8)
  _ = queue.submit_flush(2)
  read = queue.submit_read(3, 0, 8, [write])
  _ = queue.submit_read(4, 0, 8, [read])
  _ = queue.submit_write(5, 4, 8)
  expect queue.issue_all() == [1]

  queue.fail(write)
  expect queue.issue_all() == [5]
  expect queue.collect_all()
    == [(1, :failed, write), (2, :dropped, write), (3, :dropped, write), (4, :dropped, write)]
}

test "a failed write drops the flushes that were parked before it failed, and not a later one" {
  var queue = Queue()
  failed = queue.submit_write(1, 0, 8)
  expect queue.issue_all() == [1]
  queue.freeze(deadline)
  _ = queue.submit_flush(2)
  write = queue.submit_write(3, 0, 8)
  _ = queue.submit_flush(4)

  queue.fail(failed)
  _ = queue.submit_flush(5)
  expect queue.status(0) == :drained
  expect queue.collect_all() == [(1, :failed, failed), (2, :dropped, failed), (4, :dropped, failed)]

  queue.resume()
  expect queue.issue_all() == [3]
  _ = queue.complete(write)
  expect queue.issue_all() == [5]
}

test "a failed flush or read only drops those that named it" {
  var queue = Queue()
  flush = queue.submit_flush(1)
  read = queue.submit_read(2, 0, 8)
  write = queue.submit_write(3, 0, 8)
  _ = queue.submit_flush(4)
  _ = queue.submit_read(5, 0, 8, [flush])
  expect queue.issue_all() == [1, 2, 3]

  queue.fail(flush)
  queue.fail(read)
  expect queue.collect_all() == [(1, :failed, flush), (2, :failed, read), (5, :dropped, flush)]
  expect queue.issue_all().is_empty()
  _ = queue.complete(write)
  expect queue.issue_all() == [4]
}

test "a dropped command's cause is the first of its dependencies to fail" {
  var queue = Queue()
  first = queue.submit_read(1, 0, 8)
  second = queue.submit_read(2, 0, 8)
  expect queue.issue_all() == [1, 2]
  _ = queue.submit_read(3, 0, 8, [first, second])

  queue.fail(second)
  queue.fail(first)
  expect queue.collect_all() == [(1, :failed, first), (2, :failed, second), (3, :dropped, second)]
}

test "a command isn't dropped for one that took over the slot of its dependency" {
  var queue = Queue()
  write = queue.submit_write(1, 0, 8)
  named = queue.submit_read(2, 0, 8)
  expect queue.issue_all() == [1, 2]
  _ = queue.submit_write(3, 0, 8, [named])
  _ = queue.complete(named)

  newer = queue.submit_read(4, 0, 8)
  expect slot_of(newer) == slot_of(named)
  expect queue.issue_all() == [4]
  queue.fail(newer)
  queue.fail(write)
  expect queue.issue_all() == [3]
  expect queue.collect_all() == [(1, :failed, write), (4, :failed, newer)]
}

// ---- What a cancel drops ----

test "those that waited for a cancelled write go on waiting for the others" {
  var queue = Queue()
  first = queue.submit_write(1, 0, 8)
  second = queue.submit_write(2, 4, 8)
  third = queue.submit_write(3, 6, 4)
  fourth = queue.submit_write(4, 10, 2)
  _ = queue.submit_flush(5)
  expect queue.issue_all() == [1]

  queue.cancel(second)
  expect queue.issue_all() == [4]
  _ = queue.complete(first)
  expect queue.issue_all() == [3]

  (sooner, later) = each((third, fourth), (fourth, third))
  _ = queue.complete(sooner)
  expect queue.issue_all().is_empty()
  _ = queue.complete(later)
  expect queue.issue_all() == [5]
  expect queue.collect_all() == [(2, :cancelled, second)]
}

test "a flush is dropped with a write that's dropped, even if a cancel began it" {
  var queue = Queue()
  read = queue.submit_read(1, 0, 8)
  write = queue.submit_write(2, 0, 8, [read])
  _ = queue.submit_flush(3)
  survivor = queue.submit_write(4, 0, 8)
  _ = queue.submit_write(5, 0, 8, [write])

  queue.cancel(read)
  expect queue.issue_all() == [4]
  _ = queue.complete(survivor)
  expect queue.issue_all().is_empty()
  expect queue.collect_all()
    == [(1, :cancelled, read), (2, :dropped, read), (3, :dropped, read), (5, :dropped, read)]
}

test "a flush that named a cancelled write is dropped, and can't then be cancelled" {
  var queue = Queue()
  write = queue.submit_write(1, 0, 8)
  flush = queue.submit_flush(2, [write])
  _ = queue.submit_flush(3)

  queue.cancel(write)
  expect queue.cancel(flush) fails :not_waiting
  expect queue.issue_all() == [3]
  expect queue.collect_all() == [(1, :cancelled, write), (2, :dropped, write)]
}

test "a late cancel or failure doesn't end the command that has taken over the slot" {
  var queue = Queue()
  first = queue.submit_read(1, 0, 1)
  queue.cancel(first)
  expect queue.collect_all() == [(1, :cancelled, first)]

  expect slot_of(queue.submit_read(2, 0, 1)) == slot_of(first)
  expect queue.cancel(first) fails :not_waiting
  expect queue.issue_all() == [2]
  expect queue.cancel(first) fails :not_waiting
  expect queue.fail(first) fails :not_issued
}

// ---- Collecting ----

test "a failed command is handed back once, as its own cause" {
  var queue = Queue()
  ticket = queue.submit_read(7, 100, 8)
  expect queue.issue_all() == [7]
  expect queue.collect() is none

  queue.fail(ticket)
  job = Job { ticket, command: Command { kind: :read, tag: 7, first_block: 100, block_count: 8 } }
  expect queue.collect() == Ended { job, end: :failed, cause: ticket }
  expect queue.collect() is none
  expect queue.fail(ticket) fails :not_issued
  expect queue.complete(ticket) fails :not_issued
}

test "a chain as long as the table is dropped, and keeps its slots until it's collected" {
  var queue = Queue()
  first = queue.submit_read(1, 0, 1)
  var last = first
  for tag in 2..=capacity { last = queue.submit_read(u64(tag), 0, 1, [last]) }
  expect queue.issue_all() == [1]

  queue.fail(first)
  expect queue.issue_all().is_empty()
  expect queue.submit_read(capacity + 1, 0, 1) fails :full
  expect queue.collect() is some(Ended { end: :failed, job, .. }) and job.ticket == first
  _ = queue.submit_read(capacity + 1, 0, 1)
  expect queue.issue_all() == [capacity + 1]
  expect queue.collect_all() == List.filled_by(capacity - 1, i => (u64(i + 2), End.dropped, first))
}

test "a chain is dropped and collected in order, even if it runs down through the slots" {
  var queue = Queue(), chain = List<Ticket>()
  reads = queue.submit_reads(capacity)
  _ = queue.issue_all()
  for tag, read in reads.reversed() {
    _ = queue.complete(read)
    chain.push(queue.submit_read(u64(tag), 0, 1, chain.last_items(1)))
  }

  expect queue.issue_all() == [0]
  queue.fail(chain[0])
  expect queue.collect_all().map(each => each.0) == List.filled_by(capacity, tag => u64(tag))
}

test "a table that's full of cancelled commands is drained, and has room once one is collected" {
  var queue = Queue()
  queue.freeze(deadline)
  reads = queue.submit_reads(capacity)
  for read in reads.reversed() { queue.cancel(read) }
  expect queue.status(deadline + 1) == :drained
  expect queue.submit_read(capacity + 1, 0, 1) fails :full

  expect queue.collect()?.job.ticket == reads[0]
  _ = queue.submit_read(capacity + 1, 0, 1)
  expect queue.issue_all().is_empty()

  queue.resume()
  expect queue.issue_all() == [capacity + 1]
  expect queue.collect_all()
    == List.filled_by(capacity - 1, i => (u64(i + 2), End.cancelled, reads[i + 1]))
}
