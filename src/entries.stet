// Three numbers about a section in a ledger, packed so that one addition changes them all.

// From the top:
// - The shared count, less 2. So an Entry is negative if taking a place needs the lanes' counters.
// - In 16 bits, the places that lane 0 has left.
// - In 31 bits, where the section's log ends. Once it's split, this is where its counter starts.
pub type Entry = Int
const shared_shift = 47
const one_shared = 1 << shared_shift
const lane_0_shift = 31
const one_in_lane_0 = 1 << lane_0_shift

pub const max_position = one_in_lane_0 - 1
pub type Position = u32 where it <= max_position

pub spec data Fields { shared: Int, in_lane_0: Int, position: Int }

// No field carries into the one above it, or borrows from it.
pub spec fn Fields.fit(self) -> Bool {
  0 <= @in_lane_0 <= u16.max_value() and 0 <= @position <= max_position
}

pub spec fn Fields.plus(self, shared: Int, in_lane_0: Int, position: Int) -> Fields {
  Fields {
    shared: @shared + shared,
    in_lane_0: @in_lane_0 + in_lane_0,
    position: @position + position,
  }
}

pub spec fn fields_of(entry: Entry) -> Fields {
  opaque

  claim result.fit() and (entry < 0) == (result.shared < 2)

  Fields {
    shared: entry.floor_div(one_shared) + 2,
    in_lane_0: entry.floor_mod(one_shared) / one_in_lane_0,
    position: entry.floor_mod(one_in_lane_0),
  }
}

pub inline fn new_entry(shared: u16, in_lane_0: u16, position: u32) -> Entry {
  spec fields = Fields { shared, in_lane_0, position }
  proved require fields.fit()
  claim fields_of(result) == fields

  (Int(shared) - 2) * one_shared + Int(in_lane_0) * one_in_lane_0 + position
}

pub inline fn shared_in(entry: Entry) -> Int {
  claim result == fields_of(entry).shared

  (entry >> shared_shift) + 2
}

pub inline fn lane_0_in(entry: Entry) -> u16 {
  claim result == fields_of(entry).in_lane_0

  u16((entry >> lane_0_shift) & 0xffff)
}

pub inline fn position_in(entry: Entry) -> Size {
  claim result == fields_of(entry).position

  entry & max_position
}

// Adds to each field. Every caller has to prove that none of them carries into another.
pub inline fn changed(entry: Entry, shared: Int, in_lane_0: Int, position: Int) -> Entry {
  spec fields = fields_of(entry).plus(shared, in_lane_0, position)
  proved require fields.fit()
  claim fields_of(result) == fields

  entry + (shared * one_shared + in_lane_0 * one_in_lane_0 + position)
}
