// The check that decides whether settings may be used, however they were found.
pub module

import ./phy { Phy, Registers, StrobeDelay, Threshold, max_strobe_delay, max_threshold, probe }
import ./wires { WireSet, max_lanes }

// A margin can be at most half of its register's range, since it's needed on both sides.
pub const max_taps = max_strobe_delay / 2
pub const max_steps = max_threshold / 2

pub type Taps = Int where 0 <= it <= max_taps
pub type Steps = Int where 0 <= it <= max_steps

// How far the sample point and the threshold have to be able to move, in each direction.
pub data Margin { taps: Taps, steps: Steps }

// The points at which settings are tested, and the direction of each from the chosen setting.
pub table Point | time: i8 | voltage: i8 {
  earlier       | -1       | 0
  later         | 1        | 0
  lower         | 0        | -1
  higher        | 0        | 1
  chosen        | 0        | 0
}

// A margin that the registers can't reach can't be tested, so it doesn't count as met.
pub type Shortfall = out_of_reach | failed(point: Point, wires: WireSet)

// Whether all these wires passed the stress pattern with the settings moved by these amounts.
spec fn passed_at(settings: Registers, wires: WireSet, taps: Int, steps: Int) -> Bool {
  any probe(tested, pattern) returned failed {
    pattern == :stress
      and failed & wires == 0
      and tested.speed == settings.speed
      and tested.wiring == settings.wiring
      and tested.wire_delays == settings.wire_delays
      and tested.threshold == settings.threshold + steps
      and every lane in 0..8 {
        tested.strobe_delays[lane] == settings.strobe_delays[lane] + taps
      }
  }
}

pub spec fn passed_with_margin(settings: Registers, wires: WireSet, margin: Margin) -> Bool {
  passed_at(settings, wires, 0, 0)
    and passed_at(settings, wires, -margin.taps, 0)
    and passed_at(settings, wires, margin.taps, 0)
    and passed_at(settings, wires, 0, -margin.steps)
    and passed_at(settings, wires, 0, margin.steps)
}

// Whether none of these wires has failed any test.
pub spec fn never_failed(wires: WireSet) -> Bool {
  every probe returned failed { failed & wires == 0 }
}

spec fn is_within_reach(settings: Registers, margin: Margin) -> Bool {
  margin.steps <= settings.threshold <= max_threshold - margin.steps
    and every delay in settings.strobe_delays {
      margin.taps <= delay <= max_strobe_delay - margin.taps
    }
}

// Moving the strobes moves every wire's sample point at once. Returns none if a register would have
// to leave its range.
fn moved(settings: Registers, taps: Int, steps: Int) -> Registers? {
  require -max_strobe_delay <= taps <= max_strobe_delay, -max_threshold <= steps <= max_threshold

  var registers = settings
  registers.threshold = try Threshold.of(settings.threshold + steps)
  for lane in 0..max_lanes {
    registers.strobe_delays[lane] = try StrobeDelay.of(settings.strobe_delays[lane] + taps)
  }

  registers
}

// Runs one test, and returns the wires that failed it.
pub fn failures_at(settings: Registers, margin: Margin, point: Point) -> WireSet fails Shortfall
    uses Phy {
  registers = moved(settings, point.time.sign() * margin.taps, point.voltage.sign() * margin.steps)
    else fail Shortfall.out_of_reach
  probe(registers, :stress)
}

fn check_point(settings: Registers, wires: WireSet, margin: Margin, point: Point) {
  failed = failures_at(settings, margin, point) & wires
  if failed != 0 { fail Shortfall.failed(point, failed) }
}

// Fails at the first point that a wire doesn't pass.
pub fn check_margins(settings: Registers, wires: WireSet, margin: Margin) fails Shortfall uses Phy {
  claim if succeeds {
    is_within_reach(settings, margin) and passed_with_margin(settings, wires, margin)
  }

  // A failure is final. No point gets a second try, in which the noise might let it through.
  claim before probe(_, _) { never_failed(wires) }
  claim if succeeds { never_failed(wires) and probe.calls.size == 5 }

  // The chosen point comes last, so that the registers are left there.
  claim if succeeds { last phy.latch(loaded) returned _ and loaded == settings }

  // Settings are refused only for a test that a wire failed, or one that can't be run.
  claim if fails {
    not is_within_reach(settings, margin) or any probe returned failed { failed & wires != 0 }
  }

  claim if fails :failed(_, failed) { failed != 0 and failed & ~wires == 0 }
  claim probe.calls.size <= 5

  check_point(settings, wires, margin, :earlier)
  check_point(settings, wires, margin, :later)
  check_point(settings, wires, margin, :lower)
  check_point(settings, wires, margin, :higher)
  check_point(settings, wires, margin, :chosen)
}
