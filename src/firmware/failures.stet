// Remembers every failure at one speed. On a noisy board a point that has failed may pass the next
// time, and that doesn't make it good.
//
// The log stands between training and the controller, so no search can run a test that it misses.
pub module

import ./margin { Margin, Point, Shortfall }
import ./phy { Pattern, Phy, Registers, max_phase, max_threshold, min_phase }
import ./wires { Wire, WireSet, has, max_wires, only }

pub port Failures {
  // Returns how many taps or steps from these settings, toward this point, the wire has failed. It
  // gives the nearest, which is 0 for the settings themselves.
  distance(settings: Registers, wire: Wire, toward: Point) readonly -> Size?
}

const phase_count = max_phase - min_phase + 1

pub type FailureLog {
  wires: WireSet,
  registers: Registers = Registers {},

  // The wires that have failed at each threshold and phase.
  failed: [[WireSet; phase_count]; max_threshold + 1] = [[0; phase_count]; max_threshold + 1],
}

pub fn FailureLog.new(wires: WireSet) -> FailureLog { FailureLog { wires } }

pub FailureLog is Phy {
  fn load(edit self, registers: Registers) uses phy.Phy {
    @registers = registers
    Phy.load(registers)
  }

  fn run(edit self, pattern: Pattern) -> WireSet uses phy.Phy {
    failed = Phy.run(pattern)
    for wire in 0..max_wires {
      if has(failed & @wires, wire) {
        @failed[@registers.threshold][@registers.phase(wire) - min_phase] |= only(wire)
      }
    }

    failed
  }
}

pub FailureLog is Failures {
  fn distance(self, settings: Registers, wire: Wire, toward: Point) -> Size? {
    for n in 0..phase_count {
      row = try @failed.get(settings.threshold + toward.voltage.sign() * n)
      failed = try row.get(settings.phase(wire) + toward.time.sign() * n - min_phase)
      if has(failed, wire) { return n }
    }

    none
  }
}

// Fails as the margin check would, but without a test, if a wire has failed within the margin.
pub fn check_history(settings: Registers, wires: WireSet, margin: Margin) fails Shortfall
    uses Failures {
  claim if fails :failed(_, failed) { failed & wires != 0 }

  for point in [Point.earlier, :later, :lower, :higher] {
    reach = if point.voltage == 0 { margin.taps } else { margin.steps }
    var failed: WireSet = 0
    for wire in 0..max_wires {
      if has(wires, wire) and Failures.distance(settings, wire, point) is some(n) and n <= reach {
        failed |= only(wire)
      }
    }

    if failed != 0 { fail Shortfall.failed(point, failed) }
  }
}
