// Decides from the steady patterns which wires will carry the data, before any timing is known.
pub module

import ./continuity { Faults, find_faults }
import ./phy { Phy }
import ./wires {
  Lane, LaneCount, Wire, WireSet, first_wire, has, lane_of, max_lanes, only, whole_lane,
  whole_lanes, wires_per_lane,
}
import ./wiring { Route, Wiring }

// What the firmware can fall back on if a wire is dead or weak. By default there's nothing.
pub data Fallbacks {
  has_spare: [Bool; max_lanes] = [false; max_lanes],
  min_lanes: LaneCount = max_lanes,
  swap: Wire? = none,  // The user wants this wire on its spare, even if it's alive.
}

pub data Diagnosis {
  // These are of the board's own wires, so a repair doesn't hide one.
  faults: Faults,

  // The wires whose spares were tried, and are dead.
  with_dead_spare: WireSet,
  wiring: Wiring,
}

pub fn Diagnosis.unrepaired(self) -> WireSet { @faults.unusable() & ~@wiring.on_spares() }

pub fn Diagnosis.repaired(self) -> WireSet { @wiring.on_spares() & @faults.unusable() }

// The wires that run on spares though they're alive.
pub fn Diagnosis.swapped(self) -> WireSet { @wiring.on_spares() & ~@faults.unusable() }

pub fn Diagnosis.has_dead_spare(self, lane: Lane) -> Bool {
  @with_dead_spare & whole_lane(lane) != 0
}

// Whether nothing that was found to be dead would carry data.
pub spec fn Diagnosis.is_sound(self, bus: WireSet) -> Bool {
  every wire in 0..64 {
    route = @wiring.lanes[wire / 8]
    if has(bus, wire) and route != :off {
      not has(
        if route == :spare_for(wire % 8) { @with_dead_spare } else { @faults.unusable() },
        wire,
      )
    }
  }
}

// Whether this is the only dead wire of a lane whose strobe works.
spec fn is_lone_fault(faults: Faults, wire: Wire) -> Bool {
  not faults.has_dead_strobe(wire / 8) and faults.unusable() & whole_lane(wire / 8) == only(wire)
}

// Whether this wire's lane has a spare, and nothing is dead there but this wire, which is either
// dead or to be swapped.
spec fn calls_for_spare(faults: Faults, fallbacks: Fallbacks, wire: Wire) -> Bool {
  is_swap = fallbacks.swap == wire and faults.unusable() & whole_lane(wire / 8) == 0
  fallbacks.has_spare[wire / 8] and (is_lone_fault(faults, wire) or is_swap)
}

// A repair is only worth making if it would make its lane whole.
fn repair_for(faults: Faults, lane: Lane) -> Route {
  claim result != :off
  claim every position in 0..8 {
    (result == :spare_for(position)) == is_lone_fault(faults, 8 * lane + position)
  }

  if faults.has_dead_strobe(lane) { return :as_built }
  dead = faults.unusable() & whole_lane(lane)
  for position in 0..wires_per_lane {
    if dead == only(first_wire(lane) + position) { return :spare_for(position) }
  }

  :as_built
}

// Puts in every spare that would make its lane whole, and the one that a swap asks for.
fn spares_to_try(faults: Faults, fallbacks: Fallbacks) -> Wiring {
  claim every lane in 0..8 { result.lanes[lane] != :off }
  claim every wire in 0..64 {
    result.is_on_spare(wire) == calls_for_spare(faults, fallbacks, wire)
  }

  var wiring = Wiring {}
  for lane in 0..max_lanes {
    if fallbacks.has_spare[lane] { wiring.lanes[lane] = repair_for(faults, lane) }
  }

  // A lane with anything dead either needs its spare for a repair, or can't carry data anyway.
  if fallbacks.swap is some(wire) {
    lane = lane_of(wire)
    if fallbacks.has_spare[lane] and faults.unusable() & whole_lane(lane) == 0 {
      wiring.lanes[lane] = :spare_for(wire % wires_per_lane)
    }
  }

  wiring
}

// Takes out the spares of these wires.
fn without_spares(tried: Wiring, dead: WireSet) -> Wiring {
  claim every lane in 0..8 { (result.lanes[lane] == :off) == (tried.lanes[lane] == :off) }
  claim every wire in 0..64 {
    result.is_on_spare(wire) == (tried.is_on_spare(wire) and not has(dead, wire))
  }

  var wiring = tried
  for lane, route in tried.lanes {
    if route is :spare_for(position) and has(dead, first_wire(lane) + position) {
      wiring.lanes[lane] = :as_built
    }
  }

  wiring
}

// Switches off every lane that has one of these wires.
fn without_lanes(repaired: Wiring, dead: WireSet) -> Wiring {
  claim every lane in 0..8 {
    result.lanes[lane] == if dead & whole_lane(lane) != 0 { :off } else { repaired.lanes[lane] }
  }

  var wiring = repaired
  for lane in 0..max_lanes {
    if dead & whole_lane(lane) != 0 { wiring.lanes[lane] = :off }
  }

  wiring
}

pub fn diagnose(bus: WireSet, fallbacks: Fallbacks) -> Diagnosis uses Phy {
  // The faults are those of the whole bus as it was built, whatever is done about them.
  claim any find_faults(searched, tested) returned found {
    searched == bus and tested == Wiring {} and found == result.faults
  }

  // A spare is left in exactly when it's called for, and it has passed in that very place.
  claim every wire in 0..64 {
    result.wiring.is_on_spare(wire)
      == (calls_for_spare(result.faults, fallbacks, wire) and not has(result.with_dead_spare, wire))
  }

  claim every wire in 0..64 {
    if calls_for_spare(result.faults, fallbacks, wire) {
      any find_faults(searched, tested) returned found {
        has(searched, wire)
          and tested.is_on_spare(wire)
          and found.unusable() == result.with_dead_spare
      }
    }
  }

  // A lane is switched off exactly when it's bad, and enough lanes aren't.
  claim every lane in 0..8 {
    (result.wiring.lanes[lane] == :off)
      == (result.unrepaired() & whole_lane(lane) != 0
        and whole_lanes(bus & ~result.unrepaired()) >= fallbacks.min_lanes)
  }

  claim result.wiring.in_use(bus) == bus
    or whole_lanes(result.wiring.in_use(bus)) >= fallbacks.min_lanes

  claim Phy.run.calls.size <= 4

  faults = find_faults(bus, Wiring {})
  tried = spares_to_try(faults, fallbacks)
  on_spares = tried.on_spares()
  with_dead_spare = if on_spares == 0 { 0 } else { find_faults(on_spares, tried).unusable() }
  repaired = Diagnosis { faults, with_dead_spare, wiring: without_spares(tried, with_dead_spare) }

  dead = repaired.unrepaired()
  if whole_lanes(bus & ~dead) < fallbacks.min_lanes { return repaired }

  // A lane whose spare is in is never bad, so switching lanes off undoes no repair or swap.
  prove every wire in 0..64 {
    if repaired.wiring.is_on_spare(wire) { dead & whole_lane(wire / 8) == 0 }
  } by {
    prove calls_for_spare(faults, fallbacks, wire) and has(repaired.wiring.on_spares(), wire)
  }

  wiring = without_lanes(repaired.wiring, dead)
  proof wires.same_wires(wiring.on_spares(), repaired.wiring.on_spares())
  proof wires.keeps_whole_lanes(wiring.in_use(bus), bus & ~dead)
  Diagnosis { ..repaired, wiring }
}
