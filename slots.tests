fn set_of(members: [Slot]) -> SlotSet {
  var set = SlotSet()
  for slot in members { set.add(slot) }
  set
}

fn listed(set: SlotSet) -> List<Slot> {
  var members = List<Slot>(), rest = set.members()
  while rest.next() is some(slot) { members.push(slot) }
  members
}

test "a set has what was added and not removed" (added: List<Slot>, removed: List<Slot>) {
  var set = set_of(added), expected = List<Slot>()
  for slot in removed { set.remove(slot) }

  for slot in 0..capacity {
    is_member = added.has(slot) and not removed.has(slot)
    expect set.has(slot) == is_member
    if is_member { expected.push(slot) }
  }

  expect listed(set) == expected
  expect set.first() == expected.first()
  expect set.is_empty() == expected.is_empty()
  expect set_of(added).without(set_of(removed)) == set
  expect set_of(added).union(set_of(removed)) == set_of(added + removed)
  expect set_of(added).intersection(set_of(removed)) == set_of(added).without(set)
  expect set_of(added).filter(slot => not removed.has(slot)) == set
}

test "leaving out one slot is like leaving out a set of it" (members: List<Slot>, other: Slot) {
  set = set_of(members)
  for slot in members + [other] { expect set.without_slot(slot) == set.without(set_of([slot])) }
}

test "the first absent slot is found in every word" {
  var set = SlotSet()
  for slot in 0..capacity {
    expect set.first_absent() == slot
    set.add(slot)
  }

  expect set.first_absent() is none
}
