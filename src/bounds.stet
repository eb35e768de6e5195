// Remembers what's been found out about lengths. Each position has one slot, which it takes from
// whichever had it before.
import ./game { Position }
import ./hashes
import ./rules { Rules }
import ./turns { is_sound, loses_within, more_turns_lose }

// The mover of `faced` can hold out if the waiter has `too_few` more turns, but not if they have
// `enough`.
data Entry { faced: Position, too_few: i16 = -1, enough: i16? = none }

const initial_slots = 1 << 8
const unused = Entry { faced: Position { mover: 0, waiter: 0 } }

pub type Bounds {
  pub readonly rules: ProofOnly<Rules>,
  entries: List<Entry>,
  added: Int = 0,
  max_slots: Size,
}
  claim every entry in @entries { entry.is_true(@rules) }

spec fn Entry.is_true(self, rules: Rules) -> Bool {
  if is_sound(rules, @faced) {
    not loses_within(rules, @faced, @too_few)
      and if @enough is some(enough) { loses_within(rules, @faced, enough) }
  }
}

pub fn Bounds.new(rules: Rules, max_slots: Size) -> Bounds {
  require max_slots > 0
  claim result.rules == rules

  Bounds {
    rules: proof_only(rules),
    entries: List.filled(min(initial_slots, max_slots), unused),
    max_slots,
  }
}

inline fn slot_of(faced: Position, slots: Size) -> Int {
  hash = hashes.of_position(faced.mover, faced.waiter, game.move_id(faced.on_table))
  Int(hash.mul_high(u64(slots)))
}

pub inline fn Bounds.prefetch(self, faced: Position) {
  @entries.prefetch(slot_of(faced, @entries.size))
}

// Says whether the mover loses within that many turns of the waiter's, if that's known.
pub inline fn Bounds.recall(self, faced: Position, turns: Int) -> Bool? {
  claim if is_sound(@rules, faced) and result is some(is_lost) {
    is_lost == loses_within(@rules, faced, turns)
  }

  entry = @entries[slot_of(faced, @entries.size)]
  proof if turns <= entry.too_few { more_turns_lose(@rules, faced, turns, entry.too_few) }
  proof if entry.enough is some(enough) and turns >= enough {
    more_turns_lose(@rules, faced, enough, turns)
  }

  if entry.faced != faced { return none }
  if turns <= entry.too_few { return false }
  if entry.enough is some(enough) and turns >= enough { true } else { none }
}

pub fn Bounds.record(edit self, faced: Position, turns: Int, is_enough: Bool) {
  proved require if is_sound(@rules, faced) { is_enough == loses_within(@rules, faced, turns) }
  claim @rules == old @rules

  if 2 * @added > @entries.size and 2 * @entries.size <= @max_slots { @grow() }
  edit entry = @entries[slot_of(faced, @entries.size)]
  if entry.faced != faced {
    entry = Entry { faced }
    @added += 1
  }

  if is_enough { entry.enough = i16(turns) } else { entry.too_few = i16(turns) }
}

fn Bounds.grow(edit self) {
  var larger = List.filled(2 * @entries.size, unused)
  for entry in @entries {
    if entry != unused { larger[slot_of(entry.faced, larger.size)] = entry }
  }

  @entries = larger
}
