#!/bin/sh
# Adds harmful exports to a copy of the library, to see that the rules bind code that isn't written
# yet. A rule that's only claimed call by call would let these through.
set -eu
. test/copies.sh

copy_project copy
cd copy

add() { { cat "$project/drain.stet"; printf '\n%b\n' "$1"; } > drain.stet; }

# The prover has to blame a claim that this function breaks, and not an error in it.
expect_unproved() {
  expect_failure "false for this input to \`$1\`|\`$1\` couldn't be proved to preserve" \
    stet prove drain.stet "$1"
}

add 'export fn Queue.is_idle(self) -> Bool { @issued.is_empty() }'
stet prove drain.stet > /dev/null
test/header.sh

add 'export fn Queue.issue_again(edit self) { @issued = SlotSet() }'
expect_unproved Queue.issue_again

add 'export fn Queue.drop_all(edit self) {
  self = Queue { ..Queue(), accepted_count: @accepted_count, history: @history }
}'
expect_unproved Queue.drop_all

add 'export fn thaw(edit queue: Queue) {
  queue.parked = SlotSet()
  queue.deadline = none
}'
expect_unproved thaw

add 'export fn Queue.forge(edit self, ticket: Ticket) { @history.record_completion(ticket) }'
expect_failure "breaks a .claim never uses History.record_completion" stet check drain.stet

add 'export fn Queue.reset(edit self) { self = Queue() }'
expect_failure "drain_Queue_reset has to claim continues" test/header.sh

add 'export fn Queue.abort(edit self) fails Refusal { @resume() }'
expect_failure "drain_Queue_abort has to claim keeps_freeze" test/header.sh

# These keep every rule about the table, but lose a job, or call one done that the device still has.
usual_claims='  claim @continues(old self)\n  claim @keeps_freeze(old self)\n'

add "export fn Queue.skip(edit self) {\n$usual_claims\n  _ = @issue_next()\n}"
expect_failure "drain_Queue_skip has to claim leaves_device_alone" test/header.sh

add "export fn Queue.time_out(edit self, ticket: Ticket) fails Refusal {
$usual_claims
  _ = @complete(ticket)
}"
expect_failure "drain_Queue_time_out has to claim leaves_device_alone" test/header.sh

# These drop a command that nobody cancelled, or leave a host without its answer.
add 'export fn Queue.evict(edit self, slot: Slot) { @end_and_drop(slot, :cancelled) }'
expect_failure "breaks a .claim never uses History.record_end" stet check drain.stet

add 'export fn Queue.forget(edit self) { @ended = SlotSet() }'
expect_unproved Queue.forget

add "export fn Queue.tidy(edit self) {
$usual_claims  claim @leaves_device_alone(old self)

  _ = @collect()
}"
expect_failure "drain_Queue_tidy has to claim leaves_ends_alone" test/header.sh

# These make a command urgent that nobody hurried, or undo a hurry.
add 'export fn Queue.favor(edit self, slot: Slot) { @urgent.add(slot) }'
expect_unproved Queue.favor

add 'export fn Queue.calm(edit self) { @urgent = SlotSet() }'
expect_unproved Queue.calm

add 'export fn Queue.promote(edit self, ticket: Ticket) { @history.record_hurry(ticket) }'
expect_failure "breaks a .claim never uses History.record_hurry" stet check drain.stet
