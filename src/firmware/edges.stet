// Finds the edges of passing regions by bisection, starting from points that are known to pass.
//
// One pattern tests every wire, so all the wires' searches run at once, and each takes what it can
// learn from every test. A bus of 64 wires then needs hardly more tests than one wire does.
pub module

import ./margin { Steps, Taps }
import ./phy {
  Phase, Registers, StrobeDelay, Threshold, max_phase, max_strobe_delay, max_threshold,
  max_wire_delay, min_phase, probe,
}
import ./wires {
  Lane, Wire, WireSet, first_wire, has, lane_of, max_lanes, max_wires, wires_per_lane,
}

// The phases or the thresholds that pass, including both ends.
pub data Window { low: Phase, high: Phase }

pub type Windows = [Window; max_wires]
pub type VoltageWindow = Window where 0 <= it.low <= max_threshold and 0 <= it.high <= max_threshold

pub const every_phase: Windows = [Window { low: min_phase, high: max_phase }; max_wires]

// The thresholds that a voltage margin takes in. They may run off the end of the register.
pub fn thresholds_around(threshold: Threshold, steps: Steps) -> Window {
  Window { low: threshold - steps, high: threshold + steps }
}

pub fn Window.overlap(self, other: Window) -> Window {
  Window { low: max(@low, other.low), high: min(@high, other.high) }
}

pub fn Window.middle(self) -> Phase { (@low + @high).floor_div(2) }

pub spec fn Window.is_within(self, outer: Window) -> Bool {
  outer.low <= @low and @high <= outer.high
}

pub fn middles(windows: Windows) -> [Phase; max_wires] {
  var phases: [Phase; max_wires] = [0; max_wires]
  for wire, window in windows { phases[wire] = window.middle() }
  phases
}

// Whether a window of phases runs off the end of the delay lines, so that its real middle isn't
// known.
pub fn Window.is_cut_off(self) -> Bool { @low == min_phase or @high == max_phase }

// These return the part of a window that's beyond a point, or none if there isn't any.
pub fn Window.above(self, point: Int) -> Window? {
  if point >= @high { none } else { Window { low: max(@low, point + 1), high: @high } }
}

pub fn Window.below(self, point: Int) -> Window? {
  if point <= @low { none } else { Window { low: @low, high: min(@high, point - 1) } }
}

// Cuts off a point that failed, and all that's beyond it as seen from the points that `passed`.
// `check_history` would only turn down a margin that took the point in. This also centers the wire
// away from it, and keeps it out of the diagram's figures.
pub fn Window.cut(edit self, failure: Int, passed: Window) {
  if @low <= failure < passed.low { @low = failure + 1 }
  if passed.high < failure <= @high { @high = failure - 1 }
}

// Just past the end of a register's range counts as failing.
type Bound = Int where min_phase - 1 <= it <= max_phase + 1

// An edge lies between these two points, which may be in either order.
data Bracket { passing: Phase, failing: Bound }

type Brackets = [Bracket; max_wires]

fn Bracket.gap(self) -> Int { (@passing - @failing).abs() }

fn Bracket.is_open(self) -> Bool { @gap() > 1 }

fn Bracket.middle(self) -> Phase {
  require @is_open()

  (@passing + @failing).floor_div(2)
}

// A result from outside the bracket is ignored, so noise can't undo what's been found.
fn Bracket.narrow(edit self, point: Phase, passed: Bool) {
  if not (min(@passing, @failing) < point < max(@passing, @failing)) { return }
  if passed { @passing = point } else { @failing = point }
}

// The wires outside `wires` get brackets that are already closed.
fn brackets_for(wires: WireSet, bracket: fn(Wire) -> Bracket) -> Brackets {
  var brackets = [Bracket { passing: 0, failing: 0 }; max_wires]
  for wire in 0..max_wires {
    if has(wires, wire) { brackets[wire] = bracket(wire) }
  }

  brackets
}

fn windows_between(lows: Brackets, highs: Brackets) -> Windows {
  var windows = [Window { low: 0, high: 0 }; max_wires]
  for wire in 0..max_wires {
    windows[wire] = Window { low: lows[wire].passing, high: highs[wire].passing }
  }

  windows
}

// Returns the strobe delay from which a lane's wires can best reach the middles of their brackets.
fn strobe_for(brackets: Brackets, lane: Lane) -> StrobeDelay {
  var earliest: Phase = max_phase, latest: Phase = min_phase
  for bracket in brackets[first_wire(lane)..first_wire(lane) + wires_per_lane] {
    if not bracket.is_open() { continue }
    earliest = min(earliest, bracket.middle())
    latest = max(latest, bracket.middle())
  }

  (earliest + latest + max_wire_delay).floor_div(2).clamp(0, max_strobe_delay)
}

// Returns the registers for the next test. A lane's wires may want phases too far apart for one
// strobe, so only `leader` is sure to be tested at the middle of its bracket.
fn next_test(settings: Registers, brackets: Brackets, leader: Wire) -> Registers {
  require brackets[leader].is_open()
  claim result.phase(leader) == brackets[leader].middle()

  var registers = settings
  for lane in 0..max_lanes { registers.strobe_delays[lane] = strobe_for(brackets, lane) }

  wanted = brackets[leader].middle()
  edit strobe = registers.strobe_delays[lane_of(leader)]
  strobe = strobe.clamp(wanted, wanted + max_wire_delay)

  for wire, bracket in brackets {
    if bracket.is_open() { registers.aim(wire, bracket.middle()) }
  }

  registers
}

// A test can find a wire failing where it has passed before. So every failure is also cut from
// `unfailed`, whether or not it's inside the wire's bracket.
fn bisect_phases(
  settings: Registers,
  passed: Windows,
  edit unfailed: Windows,
  take brackets: Brackets,
) -> Brackets {
  for leader in 0..max_wires {
    while brackets[leader].is_open() {
      // Whatever the answer is, it halves the leader's bracket.
      decreases brackets[leader].gap()

      registers = next_test(settings, brackets, leader)
      failed = probe(registers, :stress)
      for wire in 0..max_wires {
        brackets[wire].narrow(registers.phase(wire), not has(failed, wire))
        if has(failed, wire) { unfailed[wire].cut(registers.phase(wire), passed[wire]) }
      }
    }
  }

  brackets
}

// Finds each wire's window of phases, at the speed and threshold of `settings`. Each wire has
// passed there at its phase in `passing`, and `reach` taps to each side of that.
//
// If those phases are well inside the eyes, `is_centered` keeps the windows clear of every failure
// that's seen. From the rim of a noisy eye, that could cut off the eye itself.
pub fn timing_windows(
  settings: Registers,
  wires: WireSet,
  passing: [Phase; max_wires],
  reach: Taps = 0,
  is_centered: Bool = false,
) -> Windows uses phy.Phy {
  var passed = every_phase, unfailed = every_phase
  for wire, phase in passing {
    passed[wire] = Window {
      low: max(phase - reach, min_phase),
      high: min(phase + reach, max_phase),
    }
  }

  // A point that's more than a bit away from a passing one is known to fail, without a test.
  too_far = Int(settings.speed.bit_taps()) + 1
  early = bisect_phases(settings, passed, edit unfailed, brackets_for(wires, wire => {
    Bracket { passing: passed[wire].low, failing: max(passed[wire].low - too_far, min_phase - 1) }
  }))

  late = bisect_phases(settings, passed, edit unfailed, brackets_for(wires, wire => {
    Bracket {
      passing: passed[wire].high,
      failing: min(early[wire].passing + too_far, max_phase + 1),
    }
  }))

  var windows = windows_between(early, late)
  for wire, window in unfailed {
    if is_centered and has(wires, wire) { windows[wire] = windows[wire].overlap(window) }
  }

  windows
}

spec fn Bracket.is_of_thresholds(self) -> Bool {
  0 <= @passing <= max_threshold and -1 <= @failing <= max_threshold + 1
}

fn bisect_shared_threshold(settings: Registers, wires: WireSet, failing: Bound) -> Threshold {
  require -1 <= failing <= max_threshold + 1

  var bracket = Bracket { passing: settings.threshold, failing }
  while bracket.is_open() {
    invariant bracket.is_of_thresholds()

    threshold = Threshold(bracket.middle())
    bracket.narrow(threshold, probe(Registers { ..settings, threshold }, :stress) & wires == 0)
  }

  Threshold(bracket.passing)
}

// Finds the thresholds at which all the wires pass together. They've passed with `settings`.
pub fn shared_voltage_window(settings: Registers, wires: WireSet) -> VoltageWindow uses phy.Phy {
  Window {
    low: bisect_shared_threshold(settings, wires, -1),
    high: bisect_shared_threshold(settings, wires, max_threshold + 1),
  }
}

fn bisect_thresholds(settings: Registers, wires: WireSet, start: Bracket) -> Brackets {
  proved require start.is_of_thresholds()

  var brackets = brackets_for(wires, _ => start)
  for leader in 0..max_wires {
    invariant every bracket in brackets { bracket.is_of_thresholds() }

    while brackets[leader].is_open() {
      // Whatever the answer is, it halves the leader's bracket.
      decreases brackets[leader].gap()

      threshold = Threshold(brackets[leader].middle())
      failed = probe(Registers { ..settings, threshold }, :stress)
      spec before = brackets[leader]
      for wire in 0..max_wires {
        // The prover can find this for itself, but not on every run.
        invariant if wire <= leader {
          brackets[leader] == before
        } else {
          brackets[leader].gap() < before.gap()
        }

        brackets[wire].narrow(threshold, not has(failed, wire))
      }
    }
  }

  brackets
}

// Finds each wire's own window of thresholds, at the delays of `settings`. All the wires have
// passed there at both ends of `passing`.
pub fn voltage_windows(settings: Registers, wires: WireSet, passing: VoltageWindow) -> Windows
    uses phy.Phy {
  lows = bisect_thresholds(settings, wires, Bracket { passing: passing.low, failing: -1 })
  highs = bisect_thresholds(settings, wires, Bracket {
    passing: passing.high,
    failing: max_threshold + 1,
  })

  windows_between(lows, highs)
}
