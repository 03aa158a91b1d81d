// A record of all that the queue has told the firmware since boot. The table forgets a command
// once it completes or is collected, so the rules about a command's whole life are stated on this.
//
// Only proofs read it, so it takes no time, and only a few unused bytes. It's a module of its own
// so that the queue can add to it, but can't rewrite it.

import ./drain { End, Job, Ticket, Ticks }
import ./slots { capacity }

// An accepted command, with the tickets that it named as dependencies.
pub spec data Arrival { job: Job, after: List<Ticket> }

pub spec fn Arrival.depends_on(self, other: Job) -> Bool {
  @after.has(other.ticket)
    or (other.ticket < @job.ticket and @job.command.must_follow(other.command))
}

// A command that has ended, with how many commands had been accepted by then.
pub spec data Ending { job: Job, end: End, cause: Ticket, accepted_count: Int }

pub spec fn Ending.came_before(self, job: Job) -> Bool { @accepted_count < job.ticket / capacity }

// The two reasons for which a command is dropped.
pub spec fn Arrival.is_dropped_by(self, other: Ending) -> Bool {
  is_lost_write = other.job.command.kind is :write and other.end is not :cancelled
  not other.came_before(@job)
    and (@after.has(other.job.ticket)
      or (@job.command.kind is :flush and is_lost_write and other.job.ticket < @job.ticket))
}

// Each list is in the order that things happened.
pub type History {
  pub readonly accepted: ProofOnly<List<Arrival>> = proof_only([]),
  pub readonly issued: ProofOnly<List<Job>> = proof_only([]),
  pub readonly completed: ProofOnly<List<Ticket>> = proof_only([]),
  pub readonly ended: ProofOnly<List<Ending>> = proof_only([]),
  pub readonly collected: ProofOnly<List<Ticket>> = proof_only([]),
  pub readonly hurried: ProofOnly<List<Ticket>> = proof_only([]),
  // The deadline of the freeze that's under way, and the commands that have arrived during it.
  pub readonly deadline: ProofOnly<Ticks?> = proof_only(none),
  pub readonly parked: ProofOnly<List<Ticket>> = proof_only([]),
}

pub inline fn History.new() -> History { History {} }

pub inline fn History.record_arrival(edit self, job: Job, after: [Ticket]) {
  @accepted = proof_only(@accepted + [Arrival { job, after }])
  @parked = proof_only(if @deadline is none { @parked } else { @parked + [job.ticket] })
}

pub inline fn History.record_issue(edit self, job: Job) { @issued = proof_only(@issued + [job]) }

pub inline fn History.record_completion(edit self, ticket: Ticket) {
  @completed = proof_only(@completed + [ticket])
}

pub inline fn History.record_end(edit self, job: Job, end: End, cause: Ticket) {
  @ended = proof_only(@ended + [Ending { job, end, cause, accepted_count: @accepted.size }])
}

pub inline fn History.record_collection(edit self, ticket: Ticket) {
  @collected = proof_only(@collected + [ticket])
}

// Only a command's first hurry is an event.
pub inline fn History.record_hurry(edit self, ticket: Ticket) {
  @hurried = proof_only(if @hurried.has(ticket) { @hurried } else { @hurried + [ticket] })
}

pub inline fn History.record_freeze(edit self, deadline: Ticks) { @deadline = proof_only(deadline) }

pub inline fn History.record_resume(edit self) {
  @deadline = proof_only(none)
  @parked = proof_only([])
}

// These say that one event has been added, and nothing else has changed.

pub spec fn History.adds_arrival_to(self, before: History, arrival: Arrival) -> Bool {
  parked = if before.deadline is none {
    before.parked
  } else {
    before.parked + [arrival.job.ticket]
  }

  identical(self, History { ..before, accepted: before.accepted + [arrival], parked })
}

pub spec fn History.adds_issue_to(self, before: History, job: Job) -> Bool {
  identical(self, History { ..before, issued: before.issued + [job] })
}

pub spec fn History.adds_completion_to(self, before: History, ticket: Ticket) -> Bool {
  identical(self, History { ..before, completed: before.completed + [ticket] })
}

pub spec fn History.adds_collection_to(self, before: History, ticket: Ticket) -> Bool {
  identical(self, History { ..before, collected: before.collected + [ticket] })
}

pub spec fn History.adds_hurry_to(self, before: History, ticket: Ticket) -> Bool {
  identical(self, History { ..before, hurried: before.hurried + [ticket] })
}

pub spec fn History.adds_freeze_to(self, before: History, deadline: Ticks) -> Bool {
  identical(self, History { ..before, deadline: some(deadline) })
}

pub spec fn History.adds_resume_to(self, before: History) -> Bool {
  identical(self, History { ..before, deadline: none, parked: [] })
}

pub spec fn History.only_differs_in_ends(self, before: History) -> Bool {
  identical(self, History { ..before, ended: @ended })
}

pub spec fn History.has_accepted(self, job: Job) -> Bool {
  any arrival in @accepted { arrival.job == job }
}

pub spec fn History.has_given(self, ticket: Ticket) -> Bool {
  any arrival in @accepted { arrival.job.ticket == ticket }
}

pub spec fn History.has_issued(self, ticket: Ticket) -> Bool {
  any job in @issued { job.ticket == ticket }
}

pub spec fn History.has_ended(self, ticket: Ticket) -> Bool {
  any ending in @ended { ending.job.ticket == ticket }
}

pub spec fn History.has_ended_as(self, job: Job, end: End, cause: Ticket) -> Bool {
  any ending in @ended {
    ending.job == job and ending.end == end and ending.cause == cause
  }
}

pub spec fn History.has_finished(self, ticket: Ticket) -> Bool {
  @completed.has(ticket) or @has_ended(ticket)
}

pub spec fn History.is_on_device(self, ticket: Ticket) -> Bool {
  @has_issued(ticket) and not @has_finished(ticket)
}

// Which of two commands has the earlier turn, if both may start.
pub spec fn History.goes_before(self, ticket: Ticket, other: Ticket) -> Bool {
  if @hurried.has(ticket) == @hurried.has(other) { ticket < other } else { @hurried.has(ticket) }
}

pub spec fn History.is_in_flight(self, job: Job) -> Bool {
  @has_accepted(job) and not @parked.has(job.ticket) and not @has_finished(job.ticket)
}

pub spec fn History.has_any_in_flight(self) -> Bool {
  any arrival in @accepted { @is_in_flight(arrival.job) }
}

pub spec fn History.times_issued(self, ticket: Ticket) -> Int {
  @issued.count(job => job.ticket == ticket)
}

pub spec fn History.times_completed(self, ticket: Ticket) -> Int {
  @completed.count(each => each == ticket)
}

pub spec fn History.times_collected(self, ticket: Ticket) -> Int {
  @collected.count(each => each == ticket)
}
