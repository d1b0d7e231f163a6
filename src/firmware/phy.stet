// The invented controller's physical layer (PHY), which is all that firmware can see of a board.
//
// Each lane's strobe and each data wire has a delay line. A wire is sampled when its strobe
// arrives, so delaying the strobe samples later in the bit, and delaying the wire samples earlier.
// The difference between the two is the wire's phase. The sample is then compared with a threshold
// voltage that all wires share. The phases and thresholds at which a wire passes are its eye.
pub module

import bytes { Bytes }
import ./wires { Wire, WireSet, lane_of, max_lanes, max_wires }
import ./wiring { Wiring }

// Delays are counted in taps.
pub const tap_ps = 5
pub const max_strobe_delay = 255
pub const max_wire_delay = 31

// The threshold is counted in steps above the lowest.
pub const threshold_step_mv = 15
pub const lowest_threshold_mv = 40
pub const middle_threshold = 32
pub const max_threshold = 63

// Data passes through this much more fixed delay in the receiver than its strobe does.
pub const receiver_delay_ps = 300

pub type StrobeDelay = Int where 0 <= it <= max_strobe_delay
pub type WireDelay = Int where 0 <= it <= max_wire_delay
pub type Threshold = Int where 0 <= it <= max_threshold

pub const min_phase = -max_wire_delay
pub const max_phase = max_strobe_delay

pub type Phase = Int where min_phase <= it <= max_phase

// The rate is in megatransfers a second, and the slowest comes first.
pub table Speed | rate: u16 | bit_time_ps: u16 {
  mt1600        | 1600      | 625
  mt2400        | 2400      | 417
  mt3200        | 3200      | 313
  mt4000        | 4000      | 250
  mt4800        | 4800      | 208
  mt5600        | 5600      | 179
  mt6400        | 6400      | 156
}

// The length of one bit, rounded up. No eye is wider.
pub fn Speed.bit_taps(self) -> u16 { @bit_time_ps.ceil_div(tap_ps) }

// The middle of the eye of a wire that's just as long as its strobe.
pub fn Speed.nominal_phase(self) -> Phase { (receiver_delay_ps + Int(@bit_time_ps) / 2) / tap_ps }

// The defaults are the values after a reset.
pub data Registers {
  speed: Speed = :mt1600,
  threshold: Threshold = middle_threshold,
  strobe_delays: [StrobeDelay; max_lanes] = [128; max_lanes],
  wire_delays: [WireDelay; max_wires] = [0; max_wires],
  wiring: Wiring = Wiring {},
}

pub Registers is Bytes { is_saved = true }

pub fn Registers.phase(self, wire: Wire) -> Phase {
  @strobe_delays[lane_of(wire)] - @wire_delays[wire]
}

pub fn Registers.phases(self) -> [Phase; max_wires] {
  var phases: [Phase; max_wires] = [0; max_wires]
  for wire in 0..max_wires { phases[wire] = @phase(wire) }
  phases
}

// Brings a wire as near to this phase as its own delay line can, and leaves its strobe alone.
pub fn Registers.aim(edit self, wire: Wire, phase: Phase) {
  @wire_delays[wire] = (@strobe_delays[lane_of(wire)] - phase).clamp(0, max_wire_delay)
}

pub fn millivolts(threshold: Threshold) -> Int {
  lowest_threshold_mv + threshold * threshold_step_mv
}

// The steady patterns don't depend on timing. The stress pattern has the worst case of every edge.
pub type Pattern = zeros | ones | stress

pub port Phy {
  // Latches all the registers at once.
  load(registers: Registers)

  // Sends a pattern on every wire, and returns the wires on which any bit came back wrong.
  run(pattern: Pattern) -> WireSet
}

// Every load comes through here, so a claim can speak of the last one, even across a `FailureLog`.
pub fn latch(registers: Registers) uses Phy {
  claim Phy.load.calls.size == 1 and last Phy.load(loaded) returned _ and loaded == registers

  Phy.load(registers)
}

// Runs one pattern test with these registers, and returns the wires that failed it.
pub fn probe(registers: Registers, pattern: Pattern) -> WireSet uses Phy {
  // There's one test, of the pattern and the registers that were asked for, and this is its answer.
  claim Phy.run.calls.size == 1
  claim before Phy.run(sent) {
    sent == pattern and last Phy.load(loaded) returned _ and loaded == registers
  }

  claim last Phy.run returned failed and failed == result

  latch(registers)
  Phy.run(pattern)
}

test "a wire's phase is its strobe's delay less its own" {
  var registers = Registers {}
  registers.strobe_delays[1] = 10
  registers.wire_delays[9] = 31
  expect registers.phase(7) == 128 and registers.phase(8) == 10 and registers.phase(9) == -21
}

test "a bit time matches its rate" {
  speed = each(Speed.all)
  expect Int(speed.bit_time_ps) == (1_000_000 + Int(speed.rate) / 2) / speed.rate
}
