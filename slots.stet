// The positions in the queue's table, and sets of them that take a bit for each.

// How many commands the table holds. It has to be a multiple of 64.
export const capacity = 256

const word_count = capacity / 64

pub type Slot = Int where 0 <= it < capacity

pub type SlotSet { words: [u64; word_count] }

pub fn SlotSet.new() -> SlotSet {
  claim every slot: Slot { not result.has(slot) }

  SlotSet { words: [0; word_count] }
}

pub inline fn SlotSet.has(self, slot: Slot) -> Bool { (@words[slot / 64] & bit(slot)) != 0 }

pub inline fn SlotSet.is_empty(self) -> Bool {
  claim result == every slot: Slot { not @has(slot) }

  var merged: u64 = 0
  for word in @words { merged |= word }
  merged == 0
}

// A number that falls with each new member, to show that a loop ends.
pub spec fn SlotSet.room_left(self) -> Int {
  claim result >= 0

  @words.sum(word => ~word)
}

pub inline fn SlotSet.add(edit self, slot: Slot) {
  claim every other: Slot { @has(other) == (other == slot or (old self).has(other)) }
  claim (old self).has(slot) or @room_left() < (old self).room_left()
  claim if (old self).has(slot) { self == old self }

  @words[slot / 64] |= bit(slot)
}

pub inline fn SlotSet.remove(edit self, slot: Slot) {
  claim every other: Slot { @has(other) == (other != slot and (old self).has(other)) }

  @words[slot / 64] &= ~bit(slot)
}

pub inline fn SlotSet.union(self, other: SlotSet) -> SlotSet {
  claim every slot: Slot { result.has(slot) == (@has(slot) or other.has(slot)) }

  var both = self
  for index in 0..word_count { both.words[index] |= other.words[index] }
  both
}

pub inline fn SlotSet.intersection(self, other: SlotSet) -> SlotSet {
  claim every slot: Slot { result.has(slot) == (@has(slot) and other.has(slot)) }

  var common = self
  for index in 0..word_count { common.words[index] &= other.words[index] }
  common
}

pub inline fn SlotSet.without(self, other: SlotSet) -> SlotSet {
  claim every slot: Slot { result.has(slot) == (@has(slot) and not other.has(slot)) }

  var rest = self
  for index in 0..word_count { rest.words[index] &= ~other.words[index] }
  rest
}

pub inline fn SlotSet.without_slot(self, slot: Slot) -> SlotSet {
  claim every other: Slot { result.has(other) == (other != slot and @has(other)) }

  var rest = self
  rest.remove(slot)
  rest
}

pub inline fn SlotSet.filter(self, keep: pure fn(Slot) -> Bool) -> SlotSet {
  claim every slot: Slot { result.has(slot) == (@has(slot) and keep(slot)) }

  var kept = SlotSet(), rest = @members()
  while rest.next() is some(slot) {
    decreases rest.work_left()
    invariant every each: Slot {
      if rest.has(each) { @has(each) }
    }

    invariant every each: Slot {
      kept.has(each) == (@has(each) and not rest.has(each) and keep(each))
    }

    if keep(slot) { kept.add(slot) }
  }

  kept
}

// Returns the lowest slot that's in the set.
pub inline fn SlotSet.first(self) -> Slot? {
  claim if result is some(slot) { @has(slot) } else { @is_empty() }

  var rest = @members()
  rest.next()
}

// Returns the lowest slot that isn't in the set.
pub inline fn SlotSet.first_absent(self) -> Slot? {
  claim if result is some(slot) {
    not @has(slot)
  } else {
    every slot: Slot { @has(slot) }
  }

  for index, word in @words {
    if ~word != 0 { return index * 64 + (~word).trailing_zeros() }
  }

  none
}

pub inline fn SlotSet.members(self) -> Members {
  claim every slot: Slot { result.has(slot) == @has(slot) }

  Members { set: self, index: 0, word: @words[0] }
}

// Goes through a set from its lowest slot, in one step for each member. The word that it's in is a
// field of its own, so that it can stay in a register.
pub type Members { set: SlotSet, index: Int, word: u64 } where 0 <= index < word_count

// Whether a slot is still to come.
pub spec fn Members.has(self, slot: Slot) -> Bool {
  if slot / 64 == @index { (@word & bit(slot)) != 0 } else { slot / 64 > @index and @set.has(slot) }
}

// A number that falls with each member, to show that a loop ends.
pub spec fn Members.work_left(self) -> Int {
  claim result >= 0

  (word_count - @index) * 0x1_0000_0000_0000_0000 + @word
}

pub inline fn Members.next(edit self) -> Slot? {
  claim if result is some(slot) {
    (old self).has(slot) and @work_left() < (old self).work_left()
  }

  claim if result is none {
    every slot: Slot { not (old self).has(slot) }
  }

  claim every slot: Slot { @has(slot) == ((old self).has(slot) and result != slot) }

  while @word == 0 {
    decreases word_count - @index
    invariant every slot: Slot { @has(slot) == (old self).has(slot) }

    if @index + 1 == word_count { return none }
    @index += 1
    @word = @set.words[@index]
  }

  slot = @index * 64 + @word.trailing_zeros()
  @word &= @word - 1
  slot
}

inline fn bit(slot: Slot) -> u64 { u64(1) << (slot % 64) }
