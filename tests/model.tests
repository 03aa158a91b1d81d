// Runs the queue beside a plain model, which keeps its commands in a list in order of arrival, and
// works out each answer afresh.

import random
import ../command { Command, Kind }
import ../drain { End, Ended, Job, Queue, Status, Stuck, Ticket }
import ../slots { capacity }

type Stage = parked | waiting | issued
type Pending { job: Job, after: List<Ticket>, stage: Stage, is_urgent: Bool = false }
type Model { pending: List<Pending> = [], ended: List<Ended> = [], deadline: u64? = none }

fn blocks(command: Command) -> List<Int> {
  List.filled_by(Int(command.block_count), i => Int(command.first_block) + i)
}

fn Pending.depends_on(self, earlier: Job) -> Bool {
  if @after.has(earlier.ticket) { return true }
  if earlier.command.kind != :write { return false }

  match @job.command.kind {
    :read => false
    :write => blocks(@job.command).any(block => blocks(earlier.command).has(block))
    :flush => true
  }
}

fn Model.issue_next(edit self) -> Job? { @issue_first(true) else @issue_first(false) }

fn Model.issue_first(edit self, is_urgent: Bool) -> Job? {
  for at in 0..@pending.size {
    if @pending[at].stage != :waiting or @pending[at].is_urgent != is_urgent { continue }
    if @pending[..at].any(earlier => @pending[at].depends_on(earlier.job)) { continue }
    @pending[at].stage = :issued
    return @pending[at].job
  }

  none
}

fn Pending.is_dropped_by(self, other: Ended) -> Bool {
  was_waited_for = other.job.command.kind == :write and other.job.ticket < @job.ticket
  @after.has(other.job.ticket)
    or (@job.command.kind == :flush and was_waited_for and other.end != :cancelled)
}

// A command only depends on earlier ones, so one pass in order of arrival follows every chain.
fn Model.end_and_drop(edit self, cause: Ticket, end: End) {
  var newly_ended = List<Ended>(), spared = List<Pending>()
  for each in @pending {
    if each.job.ticket == cause {
      newly_ended.push(Ended { job: each.job, end, cause })
    } else if newly_ended.any(other => each.is_dropped_by(other)) {
      newly_ended.push(Ended { job: each.job, end: :dropped, cause })
    } else {
      spared.push(each)
    }
  }

  @pending = spared
  @ended.append(newly_ended)
}

fn Model.collect(edit self) -> Ended? {
  @ended.remove(try @ended.find_min_by(each => each.job.ticket))
}

fn Model.stage_of(self, ticket: Ticket) -> Stage? {
  @pending.first_where(each => each.job.ticket == ticket)?.stage
}

fn Model.is_full(self) -> Bool { @pending.size + @ended.size == capacity }

fn Model.status(self, now: u64) -> Status {
  deadline = @deadline else return :running
  if @pending.all(each => each.stage == :parked) { return :drained }
  if now <= deadline { :draining } else { :stalled }
}

fn Model.stuck(self, now: u64) -> List<Stuck> {
  if @status(now) != :stalled { return [] }

  in_flight = @pending.filter(each => each.stage != :parked)
  in_flight.map(each => Stuck { job: each.job, is_issued: each.stage == :issued })
}

// The numbers are small, so that ranges often overlap and deadlines often pass.
type Small = u8 where it < 6

// A u8 picks one of the tickets that have been given out, or one of the commands that are issued.
type Step =
  | submit(Kind, Small, Small, List<u8>)
  | issue
  | finish_issued(u8)
  | complete_any(u8)
  | fail_issued(u8)
  | fail_any(u8)
  | cancel(u8)
  | hurry(u8)
  | collect
  | freeze(Small)
  | resume
  | tick

type Pair {
  queue: Queue = Queue(),
  model: Model = Model {},
  given: List<Ticket> = [],
  now: u64 = 0,
}

fn submit_to(edit queue: Queue, command: Command, after: [Ticket]) -> Ticket {
  match command.kind {
    :read => queue.submit_read(command.tag, command.first_block, command.block_count, after)
    :write => queue.submit_write(command.tag, command.first_block, command.block_count, after)
    :flush => queue.submit_flush(command.tag, after)
  }
}

fn Pair.pick(self, choice: u8) -> Ticket {
  if @given.is_empty() { 0 } else { @given[@given.size - 1 - Int(choice) % @given.size] }
}

fn Pair.pick_issued(self, choice: u8) -> Ticket? {
  issued = @model.pending.filter(each => each.stage == :issued)
  if issued.is_empty() { none } else { issued[Int(choice) % issued.size].job.ticket }
}

fn Pair.submit(edit self, kind: Kind, first_block: u64, block_count: u32, after: [Ticket]) {
  tag = u64(@given.size)
  command = if kind == :flush {
    Command { kind, tag }
  } else {
    Command { kind, tag, first_block, block_count }
  }

  if kind != :flush and block_count == 0 {
    expect submit_to(edit @queue, command, after) fails :bad_range
  } else if after.has(0) {
    expect submit_to(edit @queue, command, after) fails :unknown_dependency
  } else if @model.ended.any(each => after.has(each.job.ticket)) {
    expect submit_to(edit @queue, command, after) fails :failed_dependency
  } else if @model.is_full() {
    expect submit_to(edit @queue, command, after) fails :full
  } else {
    ticket = submit_to(edit @queue, command, after)
    expect ticket > (@given.last() else 0)
    @given.push(ticket)
    stage: Stage = if @model.deadline is none { :waiting } else { :parked }
    @model.pending.push(Pending { job: Job { ticket, command }, after, stage })
  }
}

fn Pair.complete(edit self, ticket: Ticket) {
  if @model.pending.find_where(each => each.job.ticket == ticket and each.stage == :issued)
      is some(at) {
    expect @queue.complete(ticket) == @model.pending.remove(at).job.command
  } else {
    expect @queue.complete(ticket) fails :not_issued
  }
}

fn Pair.fail(edit self, ticket: Ticket) {
  if @model.stage_of(ticket) == :issued {
    @queue.fail(ticket)
    @model.end_and_drop(ticket, :failed)
  } else {
    expect @queue.fail(ticket) fails :not_issued
  }
}

fn Pair.cancel(edit self, ticket: Ticket) {
  match @model.stage_of(ticket) {
    none => { expect @queue.cancel(ticket) fails :not_waiting }
    some(:issued) => { expect @queue.cancel(ticket) fails :on_device }
    some(:waiting | :parked) => {
      @queue.cancel(ticket)
      @model.end_and_drop(ticket, :cancelled)
    }
  }
}

fn Pair.hurry(edit self, ticket: Ticket) {
  match @model.stage_of(ticket) {
    none => { expect @queue.hurry(ticket) fails :not_waiting }
    some(:issued) => { expect @queue.hurry(ticket) fails :on_device }
    some(:waiting | :parked) => {
      @queue.hurry(ticket)
      for edit each in @model.pending {
        if each.job.ticket == ticket { each.is_urgent = true }
      }
    }
  }
}

fn Pair.freeze(edit self, deadline: u64) {
  if @model.deadline is none {
    @queue.freeze(deadline)
    @model.deadline = deadline
  } else {
    expect @queue.freeze(deadline) fails :already_frozen
  }
}

fn Pair.resume(edit self) {
  if @model.deadline is none {
    expect @queue.resume() fails :not_frozen
    return
  }

  @queue.resume()
  @model.deadline = none
  for edit each in @model.pending {
    if each.stage == :parked { each.stage = :waiting }
  }
}

fn Pair.run(edit self, step: Step) {
  match step {
    :submit(kind, first, count, after) =>
      @submit(kind, first, count, after.map(each => @pick(each)))
    :issue => { expect @queue.issue_next() == @model.issue_next() }
    :finish_issued(choice) => if @pick_issued(choice) is some(ticket) { @complete(ticket) }
    :complete_any(choice) => @complete(@pick(choice))
    :fail_issued(choice) => if @pick_issued(choice) is some(ticket) { @fail(ticket) }
    :fail_any(choice) => @fail(@pick(choice))
    :cancel(choice) => @cancel(@pick(choice))
    :hurry(choice) => @hurry(@pick(choice))
    :collect => { expect @queue.collect() == @model.collect() }
    :freeze(allowed) => @freeze(@now + allowed)
    :resume => @resume()
    :tick => @now += 1
  }

  expect @queue.status(@now) == @model.status(@now)
}

fn Pair.compare_stuck(self) {
  var previous: Ticket = 0
  for stuck in @model.stuck(@now) {
    expect @queue.next_stuck(@now, previous) == stuck
    previous = stuck.job.ticket
  }

  expect @queue.next_stuck(@now, previous) is none
}

// Whatever has happened, a device that works finishes every command that hasn't ended, and the rest
// can be collected.
fn Pair.finish(edit self) {
  @resume()
  for _ in 0..@model.pending.size {
    @run(:issue)
    @run(:finish_issued(0))
  }

  expect @model.pending.is_empty()
  for _ in 0..=@model.ended.size { @run(:collect) }
}

test "the queue agrees with the model" (steps: List<Step>) {
  var pair = Pair {}
  for step in steps {
    pair.run(step)
    pair.compare_stuck()
  }

  pair.finish()
}

// Generated lists are too short to fill the table.
test "the queue agrees with the model as the table fills and empties" {
  var rng = random.new(each(1..=3)), pair = Pair {}, was_full = false
  can_end = each(false, true)
  can_hurry = each(false, true)
  for turn in 0..24 * capacity {
    submit_share = if turn % (8 * capacity) < 4 * capacity { 60 } else { 10 }
    choice = u8(rng.below(256))
    if rng.below(100) < submit_share {
      after = if rng.below(4) == 0 { [pair.pick(choice)][..] } else { [] }
      pair.submit(Kind.all[rng.below(3)], u64(rng.below(200)), u32(rng.below(6)), after)
    } else if can_end and rng.below(4) == 0 {
      pair.run(match rng.below(20) {
        0 => :fail_any(choice)
        1 => :fail_issued(choice)
        2..=6 => :cancel(choice)
        else => :collect
      })
    } else {
      pair.run(match rng.below(50) {
        0 => :freeze(3)
        1 | 2 => :resume
        3..=5 => :tick
        6 => :complete_any(choice)
        7..=28 => :issue
        else => :finish_issued(choice)
      })
    }

    if can_hurry and rng.below(8) == 0 { pair.run(:hurry(u8(rng.below(256)))) }
    if turn % 100 == 0 { pair.compare_stuck() }
    if pair.model.is_full() { was_full = true }
  }

  expect was_full
  pair.finish()
}
