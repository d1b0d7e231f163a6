// Which of the board's wires carry the data. Each lane has a register for that.
pub module

import ./wires { Position, Wire, WireSet, has, lane_of, max_lanes, max_wires, only, wires_per_lane }

pub type Route =
  | as_built
  | spare_for(Position)  // The spare takes over that wire's name and delay line.
  | off

pub data Wiring { lanes: [Route; max_lanes] = [:as_built; max_lanes] }

pub fn Wiring.is_on_spare(self, wire: Wire) -> Bool {
  @lanes[lane_of(wire)] is :spare_for(position) and position == wire % wires_per_lane
}

pub fn Wiring.on_spares(self) -> WireSet {
  claim every wire in 0..64 {
    has(result, wire) == (@lanes[wire / 8] == :spare_for(wire % 8))
  }

  var found: WireSet = 0
  for wire in 0..max_wires {
    invariant every done in 0..64 { has(found, done) == (done < wire and @is_on_spare(done)) }

    if @is_on_spare(wire) { found |= only(wire) }
  }

  found
}

// Returns the wires of this bus whose lanes aren't switched off.
pub fn Wiring.in_use(self, bus: WireSet) -> WireSet {
  claim every wire in 0..64 {
    has(result, wire) == (has(bus, wire) and @lanes[wire / 8] != :off)
  }

  claim if self == Wiring {} { result == bus }

  var found: WireSet = 0
  for wire in 0..max_wires {
    invariant every done in 0..64 {
      has(found, done) == (done < wire and has(bus, done) and @lanes[done / 8] != :off)
    }

    if has(bus, wire) and @lanes[lane_of(wire)] != :off { found |= only(wire) }
  }

  prove if self == Wiring {} { found == bus } by { wires.same_wires(found, bus) }
  found
}
