// The positions in the queue's table, and sets of them that take a bit for each.

// How many commands the table holds. It has to be a multiple of 64.
export const capacity = 256

const word_count = capacity / 64

pub type Slot = Int where 0 <= it < capacity

pub type SlotSet { words: [u64; word_count] }

pub fn SlotSet.new() -> SlotSet { SlotSet { words: [0; word_count] } }

pub inline fn SlotSet.has(self, slot: Slot) -> Bool { (@words[slot / 64] & bit(slot)) != 0 }

pub inline fn SlotSet.is_empty(self) -> Bool {
  var merged: u64 = 0
  for word in @words { merged |= word }
  merged == 0
}

pub inline fn SlotSet.add(edit self, slot: Slot) { @words[slot / 64] |= bit(slot) }

pub inline fn SlotSet.remove(edit self, slot: Slot) { @words[slot / 64] &= ~bit(slot) }

pub inline fn SlotSet.without(self, other: SlotSet) -> SlotSet {
  var rest = self
  for index in 0..word_count { rest.words[index] &= ~other.words[index] }
  rest
}

pub inline fn SlotSet.filter(self, keep: fn(Slot) -> Bool) -> SlotSet {
  var kept = SlotSet(), rest = self
  while rest.pop() is some(slot) {
    if keep(slot) { kept.add(slot) }
  }

  kept
}

// Returns the lowest slot that isn't in the set.
pub inline fn SlotSet.first_absent(self) -> Slot? {
  for index, word in @words {
    if ~word != 0 { return index * 64 + (~word).trailing_zeros() }
  }

  none
}

// Removes the lowest slot and returns it, so a loop costs one step for each member.
pub inline fn SlotSet.pop(edit self) -> Slot? {
  for index in 0..word_count {
    word = @words[index]
    if word != 0 {
      @words[index] = word & (word - 1)
      return index * 64 + word.trailing_zeros()
    }
  }

  none
}

inline fn bit(slot: Slot) -> u64 { u64(1) << (slot % 64) }
