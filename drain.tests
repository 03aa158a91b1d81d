// accepting.tests and dropping.tests have the other subjects, and use this file's helpers.

import ./command { Kind }

// ---- Helpers ----

const deadline: Ticks = 500

// A Queue has no `==`, because of the field that only proofs see.
fn Queue.is_same_as(self, other: Queue) -> Bool {
  (@jobs, @blockers, @deadline, @accepted_count)
      == (other.jobs, other.blockers, other.deadline, other.accepted_count)
    and (@named_blockers, @ends, @causes) == (other.named_blockers, other.ends, other.causes)
    and @urgent == other.urgent
    and [@ended, @pending, @writes, @blocked, @issued, @parked]
      == [other.ended, other.pending, other.writes, other.blocked, other.issued, other.parked]
}

// Submits reads with the tags from 1 to `count`, and returns their tickets.
fn Queue.submit_reads(edit self, count: u64) -> List<Ticket> {
  var tickets = List<Ticket>()
  for tag in 1..=count { tickets.push(@submit_read(tag, 0, 1)) }
  tickets
}

// Issues all that may start, and returns their tags in order.
fn Queue.issue_all(edit self) -> List<u64> {
  var tags = List<u64>()
  while @issue_next() is some(job) { tags.push(job.command.tag) }
  tags
}

// Collects all that have ended, and returns the tag, end and cause of each in order.
fn Queue.collect_all(edit self) -> List<(u64, End, Ticket)> {
  var found = List<(u64, End, Ticket)>()
  while @collect() is some(ended) { found.push((ended.job.command.tag, ended.end, ended.cause)) }
  found
}

// The tag of each stuck command, and whether the device has it.
fn Queue.stuck(self, now: Ticks) -> List<(u64, Bool)> {
  var found = List<(u64, Bool)>(), previous: Ticket = 0
  while @next_stuck(now, previous) is some(stuck) {
    found.push((stuck.job.command.tag, stuck.is_issued))
    previous = stuck.job.ticket
  }

  found
}

// ---- Issuing and completing ----

test "a command is issued once, and handed back when it completes" {
  var queue = Queue()
  expect queue.issue_next() is none

  ticket = queue.submit_read(7, 100, 8)
  command = Command { kind: :read, tag: 7, first_block: 100, block_count: 8 }
  expect queue.issue_next() == Job { ticket, command }
  expect queue.issue_next() is none
  expect queue.complete(ticket) == command
}

test "the oldest command goes first, even if a newer one has a lower slot" {
  var queue = Queue()
  first = queue.submit_read(1, 0, 1)
  expect queue.issue_all() == [1]

  _ = queue.submit_read(2, 0, 1)
  _ = queue.complete(first)
  _ = queue.submit_read(3, 0, 1)
  expect queue.issue_all() == [2, 3]
}

test "a completion has to name a command that the device holds" {
  var queue = Queue()
  expect queue.complete(0) fails :not_issued
  expect queue.complete(u64.max_value()) fails :not_issued

  first = queue.submit_read(1, 0, 1)
  expect queue.complete(first) fails :not_issued
  expect queue.issue_all() == [1]
  _ = queue.complete(first)
  expect queue.complete(first) fails :not_issued

  // A repeated completion mustn't finish the command that has taken over the slot.
  second = queue.submit_read(2, 0, 1)
  expect slot_of(second) == slot_of(first)
  expect queue.issue_all() == [2]
  expect queue.complete(first) fails :not_issued
  expect queue.complete(second).tag == 2
}

// ---- Freezing and resuming ----

test "a freeze drains what's in flight, in order, and parks the rest" {
  var queue = Queue()
  write = queue.submit_write(1, 0, 8)
  flush = queue.submit_flush(2)
  expect queue.issue_all() == [1]
  expect queue.status(0) == :running

  queue.freeze(deadline)
  parked = queue.submit_read(3, 100, 8)
  expect queue.issue_all().is_empty()
  expect queue.complete(parked) fails :not_issued

  // The device is idle, but the flush is still in flight.
  _ = queue.complete(write)
  expect queue.status(0) == :draining
  expect queue.issue_all() == [2]
  expect queue.status(0) == :draining
  _ = queue.complete(flush)
  expect queue.status(0) == :drained

  _ = queue.submit_write(4, 0, 8)
  expect queue.issue_all().is_empty()
  expect queue.status(0) == :drained

  queue.resume()
  expect queue.status(0) == :running
  expect queue.issue_all() == [3, 4]
}

test "a write doesn't overtake a parked one, or one that an aborted update left behind" {
  var queue = Queue()
  first = queue.submit_write(1, 0, 8)
  expect queue.issue_all() == [1]

  queue.freeze(deadline)
  second = queue.submit_write(2, 4, 8)
  _ = queue.submit_read(3, 4, 8)
  _ = queue.submit_write(4, 100, 8)
  queue.resume()
  _ = queue.submit_write(5, 10, 8)
  expect queue.issue_all() == [3, 4]

  _ = queue.complete(first)
  expect queue.issue_all() == [2]
  _ = queue.complete(second)
  expect queue.issue_all() == [5]
}

test "a command that was released is in flight for the next freeze" {
  var queue = Queue()
  queue.freeze(deadline)
  _ = queue.submit_read(1, 0, 8)
  queue.resume()
  queue.freeze(deadline)
  expect queue.status(0) == :draining
  expect queue.issue_all() == [1]
}

test "a table that's full of parked commands still drains" {
  var queue = Queue()
  write = queue.submit_write(0, 0, 8)
  queue.freeze(deadline)
  for tag in 1..capacity { _ = queue.submit_flush(u64(tag)) }
  expect queue.submit_flush(999) fails :full

  expect queue.issue_all() == [0]
  _ = queue.complete(write)
  expect queue.status(0) == :drained
  queue.resume()
  expect queue.issue_all() == List.filled_by(capacity - 1, i => u64(i + 1))
}

test "freeze and resume have to alternate" {
  var queue = Queue()
  expect queue.resume() fails :not_frozen
  queue.freeze(deadline)
  before = queue
  expect queue.freeze(deadline + 1) fails :already_frozen
  expect queue.is_same_as(before)
}

// ---- A drain that stalls ----

test "past the deadline, the commands in flight are named, oldest first" {
  var queue = Queue()
  read = queue.submit_read(1, 0, 8)
  write = queue.submit_write(2, 0, 8)
  expect queue.issue_all() == [1, 2]
  _ = queue.complete(read)
  flush = queue.submit_flush(3)
  expect queue.stuck(deadline + 1).is_empty()

  queue.freeze(deadline)
  _ = queue.submit_read(4, 0, 8)
  expect queue.status(deadline) == :draining
  expect queue.stuck(deadline).is_empty()
  expect queue.status(deadline + 1) == :stalled
  expect queue.stuck(deadline + 1) == [(2, true), (3, false)]

  // A late drain still counts.
  _ = queue.complete(write)
  expect queue.issue_all() == [3]
  expect queue.stuck(deadline + 1) == [(3, true)]
  _ = queue.complete(flush)
  expect queue.status(deadline + 1) == :drained
  expect queue.stuck(deadline + 1).is_empty()
}

test "the stuck list goes on from a command that has completed since it was listed" {
  var queue = Queue()
  reads = queue.submit_reads(4)
  expect queue.issue_all() == [1, 2, 3, 4]
  queue.freeze(deadline)
  expect queue.next_stuck(deadline + 1, 0)?.job.ticket == reads[0]

  _ = queue.complete(reads[0])
  queue.fail(reads[1])
  _ = queue.submit_read(5, 0, 1)
  expect queue.next_stuck(deadline + 1, reads[0])?.job.ticket == reads[2]
  expect queue.next_stuck(deadline + 1, reads[2])?.job.ticket == reads[3]
  expect queue.next_stuck(deadline + 1, reads[3]) is none
}

test "an aborted update's deadline doesn't carry over" {
  var queue = Queue()
  _ = queue.submit_read(1, 0, 8)
  queue.freeze(0)
  expect queue.status(1) == :stalled

  queue.resume()
  expect queue.status(1) == :running
  queue.freeze(u64.max_value())
  expect queue.status(u64.max_value()) == :draining
}

test "a stalled drain is rescued by failing its hung write" {
  var queue = Queue()
  hung = queue.submit_write(1, 0, 8)
  flush = queue.submit_flush(2)
  expect queue.issue_all() == [1]

  queue.freeze(deadline)
  _ = queue.submit_read(3, 0, 8, [hung])
  _ = queue.submit_write(4, 0, 8)
  parked = queue.submit_write(5, 100, 8)
  expect queue.status(deadline + 1) == :stalled
  expect queue.stuck(deadline + 1) == [(1, true), (2, false)]

  before = queue
  expect queue.cancel(hung) fails :on_device
  expect queue.is_same_as(before)
  queue.cancel(flush)
  queue.cancel(parked)
  expect queue.stuck(deadline + 1) == [(1, true)]

  queue.fail(hung)
  expect queue.status(deadline + 1) == :drained
  expect queue.issue_all().is_empty()

  // The new image may collect before it resumes, or after.
  is_resumed_first = each(false, true)
  if is_resumed_first { queue.resume() }
  expect queue.collect_all()
    == [(1, :failed, hung), (2, :cancelled, flush), (3, :dropped, hung), (5, :cancelled, parked)]
  if not is_resumed_first {
    expect queue.status(deadline + 1) == :drained
    queue.resume()
  }

  expect queue.issue_all() == [4]
}

// ---- Which commands can be hurried, and for how long ----

test "only a waiting or parked command can be hurried" {
  var queue = Queue()
  reads = queue.submit_reads(4)
  expect queue.issue_next()?.ticket == reads[0]
  issued = queue
  expect queue.hurry(reads[0]) fails :on_device
  expect queue.is_same_as(issued)

  _ = queue.complete(reads[0])
  queue.cancel(reads[1])
  before = queue
  expect queue.hurry(each(reads[0], reads[1], 0, reads[3] + capacity)) fails :not_waiting
  expect queue.is_same_as(before)
  expect queue.issue_all() == [3, 4]
}

test "a parked command that's hurried stays parked, and goes first once it's released" {
  var queue = Queue()
  queue.freeze(deadline)
  for tag in 1..capacity { _ = queue.submit_write(u64(tag), u64(tag), 1) }
  queue.hurry(queue.submit_read(capacity, 1000, 1))
  expect queue.issue_all().is_empty()
  expect queue.status(0) == :drained

  queue.resume()
  expect queue.issue_all() == [u64(capacity)] + List.filled_by(capacity - 1, i => u64(i + 1))
}

test "a command stays urgent through an aborted update and the next freeze" {
  var queue = Queue()
  reads = queue.submit_reads(2)
  queue.hurry(reads[1])
  queue.freeze(deadline)
  queue.hurry(queue.submit_read(3, 0, 1))
  queue.resume()
  queue.freeze(deadline)
  expect queue.issue_all() == [2, 3, 1]
}

test "urgency doesn't pass to a command that takes a cancelled or completed one's slot" {
  var queue = Queue()
  reads = queue.submit_reads(3)
  queue.hurry(reads[1])
  queue.hurry(reads[2])
  queue.cancel(reads[2])
  expect queue.collect_all() == [(3, :cancelled, reads[2])]
  expect queue.issue_next()?.ticket == reads[1]
  _ = queue.complete(reads[1])

  expect slot_of(queue.submit_read(4, 0, 1)) == slot_of(reads[1])
  expect slot_of(queue.submit_read(5, 0, 1)) == slot_of(reads[2])
  expect queue.issue_all() == [1, 4, 5]
}

test "urgency doesn't pass to one that takes a failed or dropped one's slot, even by a late hurry" {
  var queue = Queue()
  _ = queue.submit_read(1, 0, 1)
  write = queue.submit_write(2, 0, 8)
  flush = queue.submit_flush(3)
  queue.hurry(write)
  queue.hurry(flush)
  expect queue.issue_next()?.ticket == write
  queue.fail(write)
  expect queue.collect_all() == [(2, :failed, write), (3, :dropped, write)]

  expect slot_of(queue.submit_read(4, 0, 1)) == slot_of(write)
  expect slot_of(queue.submit_read(5, 0, 1)) == slot_of(flush)
  expect queue.hurry(each(write, flush)) fails :not_waiting
  expect queue.issue_all() == [1, 4, 5]
}

// ---- The turn of an urgent command ----

test "an urgent command goes first, and the others oldest first" {
  var queue = Queue()
  reads = queue.submit_reads(4)
  queue.hurry(reads[2])
  expect queue.issue_all() == [3, 1, 2, 4]
}

test "urgent commands go in order of acceptance, and a second hurry changes nothing" {
  var queue = Queue()
  _ = queue.submit_write(1, 0, 8)
  _ = queue.submit_read(2, 0, 8)
  write = queue.submit_write(3, 8, 8)
  read = queue.submit_read(4, 0, 8)
  queue.hurry(read)
  queue.hurry(write)

  before = queue
  queue.hurry(read)
  expect queue.is_same_as(before)
  expect queue.issue_all() == [3, 4, 1, 2]
}

test "an urgent flush goes first once its write has completed" {
  var queue = Queue()
  write = queue.submit_write(1, 0, 8)
  expect queue.issue_all() == [1]
  _ = queue.complete(write)

  _ = queue.submit_read(2, 0, 8)
  queue.hurry(queue.submit_flush(3, [write]))
  expect queue.issue_all() == [3, 2]
}

test "an urgent command waits for what it depends on, which keeps its own turn" {
  var queue = Queue()
  _ = queue.submit_read(1, 0, 8)
  write = queue.submit_write(2, 0, 8)
  _ = queue.submit_read(3, 0, 8)
  _ = queue.submit_read(4, 0, 8)
  queue.hurry(match each(Kind.all) {
    :read => queue.submit_read(5, 0, 8, [write])
    :write => queue.submit_write(5, 7, 8)
    :flush => queue.submit_flush(5)
  })

  // Nor does it hold back a later urgent one.
  queue.hurry(queue.submit_read(6, 0, 8))
  for tag in [6, 1, 2, 3] { expect queue.issue_next()?.command.tag == u64(tag) }
  _ = queue.complete(write)
  expect queue.issue_all() == [5, 4]
}

test "hurrying a write and the one that it waits for brings both forward, in order" {
  var queue = Queue()
  _ = queue.submit_read(1, 0, 8)
  first = queue.submit_write(2, 0, 8)
  second = queue.submit_write(3, 4, 8)
  _ = queue.submit_read(4, 0, 8)
  queue.hurry(second)
  queue.hurry(first)

  expect queue.issue_next()?.ticket == first
  _ = queue.complete(first)
  expect queue.issue_all() == [3, 1, 4]
}

test "urgent commands can keep another waiting, but not once the queue is frozen" {
  var queue = Queue()
  waiting = queue.submit_read(1, 0, 1)
  for _ in 0..2 * capacity {
    urgent = queue.submit_read(2, 0, 1)
    queue.hurry(urgent)
    expect queue.issue_next()?.ticket == urgent
    _ = queue.complete(urgent)
  }

  queue.freeze(deadline)
  queue.hurry(queue.submit_read(3, 0, 1))
  expect queue.issue_all() == [1]
  _ = queue.complete(waiting)
  expect queue.status(0) == :drained
}

test "the stuck list and collecting ignore urgency" {
  var queue = Queue()
  reads = queue.submit_reads(3)
  queue.freeze(deadline)
  queue.hurry(reads[2])
  expect queue.stuck(deadline + 1) == [(1, false), (2, false), (3, false)]
  expect queue.issue_all() == [3, 1, 2]

  for at in [2, 0, 1] { queue.fail(reads[at]) }
  expect queue.status(deadline + 1) == :drained
  expect queue.collect_all()
    == [(1, :failed, reads[0]), (2, :failed, reads[1]), (3, :failed, reads[2])]
}
