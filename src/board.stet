// The description of a simulated board, which is read from a JSON file. The firmware never sees it.
import json { Json }
import firmware/wires { Lane, LaneCount, Wire, max_lanes, wires_per_lane }

pub type Amount = F64 where it >= 0.0, "can't be negative"

// A steady signal swings by 1,000 mV, so with more noise than this no threshold could read it.
type NoiseMv = F64 where 0.0 <= it <= 500.0, "must be 0 to 500"

type Lanes = List<LaneLayout> where 1 <= it.size <= max_lanes, "must have 1 to 8 lanes"

pub data LaneLayout {
  strobe_mm: Amount,
  wires_mm: [Amount; wires_per_lane],
  jitter_ps: Amount,  // the furthest that noise moves an edge, in either direction
  noise_mv: NoiseMv,  // the furthest that noise moves a level, in either direction
  spare_mm: Amount? = none,
}

pub data Board {
  lanes: Lanes,
  stuck_low: List<Wire> = [],
  stuck_high: List<Wire> = [],
  dead_strobes: List<Lane> = [],
  dead_spares: List<Lane> = [],  // These lanes' spares are stuck low.
}
  where stuck_low.all(wire => wire < lanes.size * wires_per_lane),
    "stuck_low names a wire that the board doesn't have",
    stuck_high.all(wire => wire < lanes.size * wires_per_lane),
    "stuck_high names a wire that the board doesn't have",
    dead_strobes.all(lane => lane < lanes.size),
    "dead_strobes names a lane that the board doesn't have",
    dead_spares.all(lane => lane < lanes.size and lanes[lane].spare_mm is not none),
    "dead_spares names a lane that has no spare",
    not Set.of(stuck_low).has_any(Set.of(stuck_high)), "a wire can't be stuck both low and high"

Board is Json

// Unknown names are refused, so that a misspelled fault can't pass for a healthy board.
pub fn parse(source: [u8]) -> Board { json.decode_strict<Board>(source, accepts_non_finite: false) }

pub fn Board.lane_count(self) -> LaneCount { @lanes.size }

pub fn Board.spares_fitted(self) -> [Bool; max_lanes] {
  var fitted = [false; max_lanes]
  for lane, layout in @lanes { fitted[lane] = layout.spare_mm is not none }
  fitted
}
