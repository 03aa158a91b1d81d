// The positions in the queue's table, and sets of them that take a bit for each.

// How many commands the table holds. It has to be a multiple of 64.
export const capacity = 256

const word_count = capacity / 64

pub type Slot = Int where 0 <= it < capacity

pub type SlotSet { words: [u64; word_count] }

pub fn SlotSet.new() -> SlotSet { SlotSet { words: [0; word_count] } }

pub inline fn SlotSet.has(self, slot: Slot) -> Bool { (@words[slot / 64] & bit(slot)) != 0 }

pub inline fn SlotSet.is_empty(self) -> Bool {
  var merged: u64 = 0
  for word in @words { merged |= word }
  merged == 0
}

pub inline fn SlotSet.add(edit self, slot: Slot) { @words[slot / 64] |= bit(slot) }

pub inline fn SlotSet.remove(edit self, slot: Slot) { @words[slot / 64] &= ~bit(slot) }

pub inline fn SlotSet.without(self, other: SlotSet) -> SlotSet {
  var rest = self
  for index in 0..word_count { rest.words[index] &= ~other.words[index] }
  rest
}

pub inline fn SlotSet.filter(self, keep: fn(Slot) -> Bool) -> SlotSet {
  var kept = SlotSet(), rest = @members()
  while rest.next() is some(slot) {
    if keep(slot) { kept.add(slot) }
  }

  kept
}

// Returns the lowest slot that isn't in the set.
pub inline fn SlotSet.first_absent(self) -> Slot? {
  for index, word in @words {
    if ~word != 0 { return index * 64 + (~word).trailing_zeros() }
  }

  none
}

pub inline fn SlotSet.members(self) -> Members { Members { set: self, index: 0, word: @words[0] } }

// Goes through a set from its lowest slot, in one step for each member. The word that it's in is a
// field of its own, so that it can stay in a register.
pub type Members { set: SlotSet, index: Int, word: u64 } where 0 <= index < word_count

pub inline fn Members.next(edit self) -> Slot? {
  while @word == 0 {
    if @index + 1 == word_count { return none }
    @index += 1
    @word = @set.words[@index]
  }

  slot = @index * 64 + @word.trailing_zeros()
  @word &= @word - 1
  slot
}

inline fn bit(slot: Slot) -> u64 { u64(1) << (slot % 64) }
