// Decides from the steady patterns which wires will carry the data, before any timing is known.
pub module

import ./continuity { Faults, find_faults }
import ./phy { Phy }
import ./wires {
  Lane, LaneCount, WireSet, first_wire, max_lanes, only, whole_lane, whole_lanes, wires_per_lane,
}
import ./wiring { Route, Wiring }

// What the firmware can fall back on if a wire is dead. By default there's nothing.
pub data Fallbacks {
  has_spare: [Bool; max_lanes] = [false; max_lanes],
  min_lanes: LaneCount = max_lanes,
}

pub data Diagnosis {
  // These are of the board's own wires, so a repair doesn't hide one.
  faults: Faults,

  // The dead wires whose spares were tried, and are dead too.
  with_dead_spare: WireSet,
  wiring: Wiring,
}

pub fn Diagnosis.unrepaired(self) -> WireSet { @faults.unusable() & ~@wiring.on_spares() }

pub fn Diagnosis.has_dead_spare(self, lane: Lane) -> Bool {
  @with_dead_spare & whole_lane(lane) != 0
}

// A spare is only worth putting in if it would make its lane whole.
fn repair_for(faults: Faults, lane: Lane) -> Route {
  if faults.has_dead_strobe(lane) { return :as_built }
  dead = faults.unusable() & whole_lane(lane)
  for position in 0..wires_per_lane {
    if dead == only(first_wire(lane) + position) { return :spare_for(position) }
  }

  :as_built
}

// Switches off every lane that still has a dead wire, or none if that would leave too few.
fn Diagnosis.without_bad_lanes(self, bus: WireSet, min_lanes: LaneCount) -> Wiring {
  var wiring = @wiring
  for lane in 0..max_lanes {
    if @unrepaired() & whole_lane(lane) != 0 { wiring.lanes[lane] = :off }
  }

  if whole_lanes(wiring.in_use(bus)) >= min_lanes { wiring } else { @wiring }
}

pub fn diagnose(bus: WireSet, fallbacks: Fallbacks) -> Diagnosis uses Phy {
  faults = find_faults(bus, Wiring {})
  var tried = Wiring {}
  for lane, has_spare in fallbacks.has_spare {
    if has_spare { tried.lanes[lane] = repair_for(faults, lane) }
  }

  on_spares = tried.on_spares()
  with_dead_spare = if on_spares == 0 { 0 } else { find_faults(on_spares, tried).unusable() }
  var diagnosis = Diagnosis { faults, with_dead_spare, wiring: tried }
  for lane in 0..max_lanes {
    if diagnosis.has_dead_spare(lane) { diagnosis.wiring.lanes[lane] = :as_built }
  }

  Diagnosis { ..diagnosis, wiring: diagnosis.without_bad_lanes(bus, fallbacks.min_lanes) }
}
