// A simulated board behind the controller's registers.
//
// A longer wire has a later arrival, slower edges and more loss. Loss also grows with speed. It
// lowers the high level, which moves the best threshold down, and it smears the edges. Each test
// then draws fresh noise for each wire, so a point near the rim of an eye passes only sometimes.
import random
import firmware/phy { Pattern, Phase, Phy, Registers, Speed, Threshold }
import firmware/wires { Wire, WireSet, has, lane_of, wires_per_lane }
import ./board { Board, LaneLayout }

const flight_ps_per_mm = 6.7
const shortest_edge_ps = 40.0
const edge_ps_per_mm = 1.2
const low_mv = 100.0
const steady_swing_mv = 1000.0

// These two are for each millimeter of wire, at 1,000 MT/s.
const swing_loss = 0.0012
const smear_ps = 0.1

// A pattern is long enough that its worst bit always meets this share of the peak noise.
pub const least_noise = 0.5

// The shares of the peak jitter and the peak voltage noise that a wire meets in one test.
pub data Noise { jitter: F64, voltage: F64 }

// The part of a bit in which a working wire's level can be told from its neighbors'. It opens when
// the slowest edge into the bit passes halfway, and closes when the fastest edge out of it does.
pub type Eye {
  opens_ps: F64,
  closes_ps: F64,
  edge_ps: F64,
  swing_mv: F64,
  jitter_ps: F64,
  noise_mv: F64,
}

pub fn Eye.new(board: Board, wire: Wire, speed: Speed) -> Eye {
  require lane_of(wire) < board.lanes.size

  lane = board.lanes[lane_of(wire)]
  Eye.of_length(lane, lane.wires_mm[wire % wires_per_lane], speed)
}

fn Eye.of_length(lane: LaneLayout, length_mm: F64, speed: Speed) -> Eye {
  exposure = length_mm * F64(speed.rate) / 1000.0
  arrival_ps = F64(phy.receiver_delay_ps) + (length_mm - lane.strobe_mm) * flight_ps_per_mm

  Eye {
    opens_ps: arrival_ps + exposure * smear_ps,
    closes_ps: arrival_ps + F64(speed.bit_time_ps) - exposure * smear_ps,
    edge_ps: shortest_edge_ps + length_mm * edge_ps_per_mm,
    swing_mv: steady_swing_mv * (-exposure * swing_loss).exp(),
    jitter_ps: lane.jitter_ps,
    noise_mv: lane.noise_mv,
  }
}

// Whether every bit of the stress pattern is read correctly at this phase and threshold.
pub fn Eye.is_open_at(self, phase: Phase, threshold: Threshold, noise: Noise) -> Bool {
  sample_ps = F64(phase * phy.tap_ps)
  inside_ps = min(sample_ps - @opens_ps, @closes_ps - sample_ps) - @jitter_ps * noise.jitter

  // An edge is a straight ramp, so the eye is a hexagon.
  half_height_mv = @swing_mv * min(inside_ps / @edge_ps, 0.5) - @noise_mv * noise.voltage
  (F64(phy.millivolts(threshold)) - (low_mv + @swing_mv / 2.0)).abs() < half_height_mv
}

pub type Simulator {
  board: Board,

  // The board's lists can be of any length, so they're read only once.
  stuck_low: WireSet,
  stuck_high: WireSet,
  unstrobed: WireSet,
  with_dead_spare: WireSet,

  rng: random.Rng,
  pub readonly registers: Registers = Registers {},
  pub readonly tests_run: Size = 0,
}

pub fn Simulator.new(take board: Board, seed: u64) -> Simulator {
  var stuck_low: WireSet = 0, stuck_high: WireSet = 0, unstrobed: WireSet = 0
  var with_dead_spare: WireSet = 0
  for wire in board.stuck_low { stuck_low |= wires.only(wire) }
  for wire in board.stuck_high { stuck_high |= wires.only(wire) }
  for lane in board.dead_strobes { unstrobed |= wires.whole_lane(lane) }
  for lane in board.dead_spares { with_dead_spare |= wires.whole_lane(lane) }
  Simulator { board, stuck_low, stuck_high, unstrobed, with_dead_spare, rng: random.new(seed) }
}

fn Simulator.draw_noise(edit self) -> Noise {
  Noise {
    jitter: least_noise + (1.0 - least_noise) * @rng.float(),
    voltage: least_noise + (1.0 - least_noise) * @rng.float(),
  }
}

fn Simulator.passes(self, wire: Wire, pattern: Pattern, noise: Noise) -> Bool {
  // Without a strobe, or in a lane that's off, nothing is captured at all.
  if has(@unstrobed, wire) or @registers.wiring.lanes[lane_of(wire)] == :off { return false }

  eye = if @registers.wiring.is_on_spare(wire) {
    // A spare that isn't fitted reads low, as a dead one does.
    lane = @board.lanes[lane_of(wire)]
    length_mm = lane.spare_mm else return pattern == :zeros
    if has(@with_dead_spare, wire) { return pattern == :zeros }
    Eye.of_length(lane, length_mm, @registers.speed)
  } else {
    if has(@stuck_low, wire) { return pattern == :zeros }
    if has(@stuck_high, wire) { return pattern == :ones }
    Eye(@board, wire, @registers.speed)
  }

  threshold_mv = F64(phy.millivolts(@registers.threshold))
  match pattern {
    :zeros => low_mv + eye.noise_mv * noise.voltage < threshold_mv
    :ones => low_mv + steady_swing_mv - eye.noise_mv * noise.voltage > threshold_mv
    :stress => eye.is_open_at(@registers.phase(wire), @registers.threshold, noise)
  }
}

pub Simulator is Phy {
  fn load(edit self, registers: Registers) { @registers = registers }

  fn run(edit self, pattern: Pattern) -> WireSet {
    @tests_run += 1

    // A lane that isn't fitted has no strobe, so it fails every test.
    var failed = ~wires.whole_bus(@board.lane_count())
    for wire in 0..@board.lane_count() * wires_per_lane {
      noise = @draw_noise()
      if not @passes(wire, pattern, noise) { failed |= wires.only(wire) }
    }

    failed
  }
}
