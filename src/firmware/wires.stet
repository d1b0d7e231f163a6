// The wires of the bus. Data wires come in lanes of eight, and each lane shares one strobe.
pub module

pub const max_lanes = 8
pub const wires_per_lane = 8
pub const max_wires = max_lanes * wires_per_lane

pub type Lane = Int where 0 <= it < max_lanes
pub type Wire = Int where 0 <= it < max_wires
pub type Position = Int where 0 <= it < wires_per_lane  // of a wire in its lane
pub type LaneCount = Int where 1 <= it <= max_lanes

// Bit n stands for wire n, so each lane has one byte.
pub type WireSet = u64

pub fn lane_of(wire: Wire) -> Lane { wire / wires_per_lane }

pub fn first_wire(lane: Lane) -> Wire { lane * wires_per_lane }

pub fn only(wire: Wire) -> WireSet { u64(1) << wire }

pub fn has(set: WireSet, wire: Wire) -> Bool { (set >> wire) & 1 == 1 }

pub fn whole_lane(lane: Lane) -> WireSet { u64(0xff) << first_wire(lane) }

// Returns all the data wires of a board that has this many lanes.
pub fn whole_bus(lanes: LaneCount) -> WireSet {
  claim every wire in 0..64 { has(result, wire) == (wire < 8 * lanes) }

  u64.max_value() >> (max_wires - lanes * wires_per_lane)
}

// Counts the lanes that have all their wires in this set.
pub fn whole_lanes(set: WireSet) -> Int {
  claim result == range_list(0, 8).count(lane => (set >> (8 * lane)) & 0xff == 0xff)

  var count = 0
  for lane in 0..max_lanes {
    if whole_lane(lane) & ~set == 0 { count += 1 }
  }

  count
}

pub proof fn same_wires(a: WireSet, b: WireSet) {
  require every wire in 0..64 { has(a, wire) == has(b, wire) }
  claim a == b by bits
}

// A set has all of another's whole lanes if it only lacks wires of the lanes that aren't whole.
pub proof fn keeps_whole_lanes(set: WireSet, other: WireSet) {
  require every lane in 0..8 {
    if whole_lane(lane) & ~other == 0 { whole_lane(lane) & ~set == 0 }
  }

  claim whole_lanes(set) >= whole_lanes(other)
}

test whole_lanes {
  0x7f            => 0
  0xff_01_ff      => 2
  u64.max_value() => 8
}

test whole_bus {
  1 => 0xff
  3 => 0xff_ffff
  8 => u64.max_value()
}

test "a wire is in its own lane, and in no other" (wire: Wire, lane: Lane) {
  expect has(whole_lane(lane), wire) == (lane == lane_of(wire))
  expect only(wire).count_ones() == 1 and has(only(wire), wire)
}
