// Remembers every failure at one speed. On a noisy board a point that has failed may pass the next
// time, and that doesn't make it good.
//
// The log stands between training and the controller, so no search can run a test that it misses.
pub module

import ./margin { Margin, Point, Shortfall }
import ./phy { Pattern, Phy, Registers, max_phase, max_threshold, min_phase }
import ./wires { Wire, WireSet, has, max_wires, only }

pub port Failures {
  // Returns the wires that have failed at these settings, or up to `reach` taps or steps from them
  // toward this point.
  within(settings: Registers, toward: Point, reach: u8) readonly -> WireSet
}

const phase_count = max_phase - min_phase + 1

pub type FailureLog {
  wires: WireSet,
  registers: Registers = Registers {},

  // The wires that have failed at each threshold and phase.
  failed: [[WireSet; phase_count]; max_threshold + 1] = [[0; phase_count]; max_threshold + 1],
}

pub fn FailureLog.new(wires: WireSet) -> FailureLog { FailureLog { wires } }

pub FailureLog is Phy {
  fn load(edit self, registers: Registers) uses phy.Phy {
    claim Phy.load.calls.size == 1 and last Phy.load(loaded) returned _ and loaded == registers
    claim self == FailureLog { ..old self, registers }

    @registers = registers
    Phy.load(registers)
  }

  fn run(edit self, pattern: Pattern) -> WireSet uses phy.Phy {
    // The test and its answer go through unchanged.
    claim Phy.run.calls.size == 1
      and last Phy.run(sent) returned failed
      and sent == pattern
      and failed == result

    failed = Phy.run(pattern)
    for wire in 0..max_wires {
      if has(failed & @wires, wire) {
        @failed[@registers.threshold][@registers.phase(wire) - min_phase] |= only(wire)
      }
    }

    failed
  }
}

// A point that's beyond the registers' reach has never been tested.
fn FailureLog.has_failed(self, wire: Wire, phase: Int, threshold: Int) -> Bool {
  min_phase <= phase <= max_phase
    and 0 <= threshold <= max_threshold
    and has(@failed[threshold][phase - min_phase], wire)
}

pub FailureLog is Failures {
  fn within(self, settings: Registers, toward: Point, reach: u8) -> WireSet {
    var found: WireSet = 0
    for wire, phase in settings.phases() {
      for n in 0..=Int(reach) {
        threshold = settings.threshold + toward.voltage.sign() * n
        if @has_failed(wire, phase + toward.time.sign() * n, threshold) { found |= only(wire) }
      }
    }

    found
  }
}

// Fails as the margin check would, but without a test, if a wire has failed within the margin.
pub fn check_history(settings: Registers, wires: WireSet, margin: Margin) fails Shortfall
    uses Failures {
  claim if fails :failed(_, failed) { failed & wires != 0 }

  for point in [Point.earlier, :later, :lower, :higher] {
    reach = if point.voltage == 0 { margin.taps } else { margin.steps }
    failed = Failures.within(settings, point, u8(reach)) & wires
    if failed != 0 { fail Shortfall.failed(point, failed) }
  }
}
