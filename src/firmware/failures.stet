// Keeps settings away from the points at which wires have failed. On a noisy board such a point may
// pass the next time, and that doesn't make it good.
//
// `check_history` is the one rule, and settings are held to it twice:
// - Before they're tested, against any `SavedFailure`. That came before training, and perhaps with
//   other spares in, so no log has it. Asking first spares the tests of settings that it rules out.
// - After the last test, against the `FailureLog`, since any test can add to that.
//
// It can only turn settings down. What steers a search away from a failure is `Window.cut`.
pub module

import ./margin { Margin, Point, Shortfall }
import ./phy { Pattern, Phy, Registers, max_phase, max_threshold, min_phase }
import ./wires { Wire, WireSet, has, max_wires, only }

pub port Failures {
  // Returns the wires that have failed at these settings, or up to `reach` taps or steps from them
  // toward this point.
  within(settings: Registers, toward: Point, reach: u8) readonly -> WireSet
}

spec fn was_clear(settings: Registers, wires: WireSet, point: Point, distance: Int) -> Bool {
  any Failures.within(from, toward, reach) returned failed {
    from == settings and toward == point and reach == distance and failed & wires == 0
  }
}

fn check_side(settings: Registers, wires: WireSet, point: Point, reach: u8) {
  failed = Failures.within(settings, point, reach) & wires
  if failed != 0 { fail Shortfall.failed(point, failed) }
}

// Fails as the margin check would, but without a test, if a wire has failed within the margin.
pub fn check_history(settings: Registers, wires: WireSet, margin: Margin) fails Shortfall
    uses Failures {
  claim if succeeds {
    was_clear(settings, wires, :earlier, margin.taps)
      and was_clear(settings, wires, :later, margin.taps)
      and was_clear(settings, wires, :lower, margin.steps)
      and was_clear(settings, wires, :higher, margin.steps)
  }

  claim if fails :failed(_, failed) { failed & wires != 0 }

  check_side(settings, wires, :earlier, u8(margin.taps))
  check_side(settings, wires, :later, u8(margin.taps))
  check_side(settings, wires, :lower, u8(margin.steps))
  check_side(settings, wires, :higher, u8(margin.steps))
}

fn has_failed_within(
  wire: Wire,
  settings: Registers,
  toward: Point,
  reach: u8,
  has_failed: fn(Wire, Int, Int) -> Bool,
) -> Bool {
  spec phase = settings.strobe_delays[wire / 8] - settings.wire_delays[wire]
  claim result == any n in 0..reach + 1 {
    has_failed(wire, phase + toward.time * n, settings.threshold + toward.voltage * n)
  }

  for n in 0..Int(reach) + 1 {
    threshold = settings.threshold + toward.voltage.sign() * n
    if has_failed(wire, settings.phase(wire) + toward.time.sign() * n, threshold) { return true }
  }

  false
}

// Answers `Failures.within` for a record of these wires' failures. `has_failed` looks one up by its
// wire, phase and threshold.
fn failed_within(
  wires: WireSet,
  settings: Registers,
  toward: Point,
  reach: u8,
  has_failed: fn(Wire, Int, Int) -> Bool,
) -> WireSet {
  claim every wire in 0..64 {
    has(result, wire)
      == (has(wires, wire) and has_failed_within(wire, settings, toward, reach, has_failed))
  }

  var found: WireSet = 0
  for wire in 0..max_wires {
    invariant every done in 0..64 {
      has(found, done)
        == (done < wire
          and has(wires, done)
          and has_failed_within(done, settings, toward, reach, has_failed))
    }

    if has(wires, wire) and has_failed_within(wire, settings, toward, reach, has_failed) {
      found |= only(wire)
    }
  }

  found
}

const phase_count = max_phase - min_phase + 1

// Every failure at one speed. The log stands between training and the controller, so no search can
// run a test that it misses.
pub type FailureLog {
  wires: WireSet,
  registers: Registers = Registers {},

  // The wires that have failed at each threshold and phase.
  failed: [[WireSet; phase_count]; max_threshold + 1] = [[0; phase_count]; max_threshold + 1],
}

pub fn FailureLog.new(wires: WireSet) -> FailureLog { FailureLog { wires } }

spec fn FailureLog.keeps(self, earlier: FailureLog) -> Bool {
  @wires == earlier.wires and @registers == earlier.registers and every threshold in 0..64 {
    every at in 0..phase_count { earlier.failed[threshold][at] & ~@failed[threshold][at] == 0 }
  }
}

pub FailureLog is Phy {
  fn load(edit self, registers: Registers) uses phy.Phy {
    claim Phy.load.calls.size == 1 and last Phy.load(loaded) returned _ and loaded == registers
    claim self == FailureLog { ..old self, registers }

    @registers = registers
    Phy.load(registers)
  }

  fn run(edit self, pattern: Pattern) -> WireSet uses phy.Phy {
    // The test and its answer go through unchanged.
    claim Phy.run.calls.size == 1
      and last Phy.run(sent) returned failed
      and sent == pattern
      and failed == result

    // Each failure is logged, and none is ever forgotten.
    spec before = old self
    claim every wire in 0..64 {
      if has(result & @wires, wire) {
        @has_failed(wire, @registers.phase(wire), @registers.threshold)
      }
    }

    claim @keeps(before)

    failed = Phy.run(pattern)
    for wire in 0..max_wires {
      invariant @keeps(before)
      invariant every done in 0..wire {
        if has(failed & @wires, done) {
          @has_failed(done, @registers.phase(done), @registers.threshold)
        }
      }

      if has(failed & @wires, wire) {
        @failed[@registers.threshold][@registers.phase(wire) - min_phase] |= only(wire)
      }
    }

    failed
  }
}

// A point that's beyond the registers' reach has never been tested.
fn FailureLog.has_failed(self, wire: Wire, phase: Int, threshold: Int) -> Bool {
  has(@wires, wire)
    and min_phase <= phase <= max_phase
    and 0 <= threshold <= max_threshold
    and has(@failed[threshold][phase - min_phase], wire)
}

pub FailureLog is Failures {
  fn within(self, settings: Registers, toward: Point, reach: u8) -> WireSet {
    claim every wire in 0..64 {
      phase = settings.strobe_delays[wire / 8] - settings.wire_delays[wire]
      has(result, wire) == any n in 0..reach + 1 {
        @has_failed(wire, phase + toward.time * n, settings.threshold + toward.voltage * n)
      }
    }

    failed_within(@wires, settings, toward, reach, (wire, phase, threshold) => {
      @has_failed(wire, phase, threshold)
    })
  }
}

// These wires failed at this point of this margin around the saved settings.
pub data SavedFailure { settings: Registers, margin: Margin, point: Point, wires: WireSet }

// Whether each wire that failed has been swapped, or is sampled at another speed, threshold or
// phase with `settings`.
pub spec fn SavedFailure.is_heeded_by(self, settings: Registers, wires: WireSet) -> Bool {
  every wire in 0..64 {
    if has(@wires, wire) and has(wires, wire) {
      @settings.wiring.is_on_spare(wire) != settings.wiring.is_on_spare(wire)
        or @settings.speed != settings.speed
        or @settings.threshold != settings.threshold
        or @settings.strobe_delays[wire / 8] - @settings.wire_delays[wire]
          != settings.strobe_delays[wire / 8] - settings.wire_delays[wire]
    }
  }
}

// The failure says nothing of another speed, or of a spare that has been put in or taken out since.
SavedFailure is Failures {
  fn within(self, settings: Registers, toward: Point, reach: u8) -> WireSet {
    if @settings.speed != settings.speed { return 0 }
    failed_within(@wires, settings, toward, reach, (wire, phase, threshold) => {
      @settings.wiring.is_on_spare(wire) == settings.wiring.is_on_spare(wire)
        and phase == @settings.phase(wire) + @point.time.sign() * @margin.taps
        and threshold == @settings.threshold + @point.voltage.sign() * @margin.steps
    })
  }
}

pub fn SavedFailure.check(self, settings: Registers, wires: WireSet) fails Shortfall {
  claim if succeeds { @is_heeded_by(settings, wires) }
  claim if fails :failed(_, failed) { failed & wires != 0 }

  with Failures = self { check_history(settings, wires, @margin) }
}
