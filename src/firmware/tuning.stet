// Finds the best settings for one speed, or the reason that there are none.
pub module

part corrections, measurements, second_look, surveys, thresholds

import ./align { align, short_of_margin, short_when_aligned }
import ./coarse
import ./edges { VoltageWindow, Window, Windows, thresholds_around }
import ./failures { Failures, SavedFailure, check_history }
import ./margin {
  Margin, Point, Shortfall, Taps, check_margins, failures_at, max_taps, never_failed,
  passed_with_margin,
}
import ./phy { Phase, Registers, Speed, Threshold, max_phase, min_phase, probe }
import ./wires { WireSet, has, lane_of, max_wires, only }
import ./wiring { Wiring }

// New settings are checked more often than saved ones, so that few get through on lucky noise and
// are then refused at the next boot.
const confirmations = 3

// Noise can put a measured edge a little too far out. A failed check shows where, so it's worth
// centering again, but a speed that keeps failing is too marginal to keep.
const max_corrections = 5

// Settings that have passed the margin check, and each wire's windows around them.
pub data Tuning { settings: Registers, timing: Windows, voltage: Windows }

// The timing windows at the threshold of `settings`, whose delays fit them as well as any can.
pub data Timing { settings: Registers, windows: Windows }

// What one try at a speed has seen.
data Try {
  timed: Timing? = none,
  refused: [Registers?; max_corrections + 1] = [none; max_corrections + 1],
}

pub type Rejection =
  | no_eye(WireSet)
  | no_shared_threshold
  | too_narrow(WireSet)
  | failed_check(Shortfall)

// Returns the lowest and the highest threshold that were seen to pass.
fn confirm(settings: Registers, wires: WireSet, margin: Margin) -> VoltageWindow {
  claim if succeeds { passed_with_margin(settings, wires, margin) }

  // The whole check passes three times running, with no other test between and no failure.
  claim before check_margins(checked, tested, required) {
    checked == settings and tested == wires and required == margin
  }

  claim if succeeds {
    check_margins.calls.size == 3
      and check_margins never failed
      and probe.calls.size == 15
      and never_failed(wires)
  }

  claim if fails :failed(_, failed) { failed & wires != 0 }

  for _ in 0..confirmations { check_margins(settings, wires, margin) }
  thresholds_around(settings.threshold, margin.steps)
}

// Whether these settings passed the check three times running, as `confirm` claims.
pub spec fn was_confirmed(settings: Registers, wires: WireSet, margin: Margin) -> Bool {
  any confirm(checked, tested, required) returned _ {
    checked == settings and tested == wires and required == margin
  }
}

// Checks these settings, and finds each wire's windows around them. `timing` is given if it has
// been measured at their threshold.
fn accept(
  settings: Registers,
  wires: WireSet,
  margin: Margin,
  saved_failure: SavedFailure?,
  timing: Windows?,
) -> Tuning fails Shortfall {
  if saved_failure is some(failure) { failure.check(settings, wires) }
  passing = confirm(settings, wires, margin)

  // Only now is it worth the tests to find each wire's own voltage edges.
  voltage = edges.voltage_windows(settings, wires, passing)
  windows = timing else edges.timing_windows(
    settings,
    wires,
    settings.phases(),
    reach: margin.taps,
    is_centered: true,
  )

  // This comes last, since a wire can fail in any test.
  check_history(settings, wires, margin)
  Tuning { settings, timing: windows, voltage }
}

// Centers the wires in these measurements, at the speed and with the wiring of `start`, and
// corrects them until a check passes. It gives up if it comes to settings that an earlier try
// refused.
fn settle(
  take measured: Measurements,
  start: Registers,
  wires: WireSet,
  margin: Margin,
  saved_failure: SavedFailure?,
  edit this: Try,
  earlier: Try = Try {},
) -> Tuning {
  claim before confirm(settings, _, _) {
    settings.speed == start.speed
      and not earlier.refused.has(settings)
      and every confirm(refused, _, _) failed _ { refused != settings }
  }

  claim every confirm(refused, _, _) failed _ { this.refused.has(refused) }

  timed_at = Registers { ..start, threshold: Threshold(measured.thresholds.middle()) }
  var corrections = 0
  loop {
    invariant every confirm(refused, _, _) failed _ {
      not measured.allow(refused, wires, margin)
        and any at in 0..corrections { this.refused[at] == refused }
    }

    // A correction to the threshold has moved the timing edges too.
    timing = if measured.thresholds.middle() == timed_at.threshold {
      some(measured.timing)
    } else {
      none
    }

    if timing is some(windows) {
      this.timed = Timing { settings: align(timed_at, wires, windows, margin.taps), windows }
    }

    settings = measured.center(start.speed, start.wiring, wires, margin)
    if earlier.refused.has(settings) { fail Rejection.no_shared_threshold }
    return accept(settings, wires, margin, saved_failure, timing) catch shortfall {
      this.refused[corrections] = settings
      if corrections >= max_corrections { fail Rejection.failed_check(shortfall) }
      measured = measured.without(settings, wires, margin, shortfall)
        else fail Rejection.failed_check(shortfall)
      corrections += 1
      continue
    }
  }
}

// Tunes the wires of an earlier survey for this speed. If it rejects the speed after it has
// measured the timing edges, it leaves them in `timed`.
pub fn tune(
  known: Survey,
  speed: Speed,
  margin: Margin,
  edit timed: Timing?,
  saved_failure: SavedFailure? = none,
) -> Tuning fails Rejection uses phy.Phy, Failures {
  claim if succeeds { passed_with_margin(result.settings, known.wires, margin) }
  claim if succeeds { was_confirmed(result.settings, known.wires, margin) }
  claim if succeeds { result.settings.speed == speed }
  claim if succeeds { result.settings.wiring == known.settings.wiring }
  claim if succeeds and saved_failure is some(failure) {
    failure.is_heeded_by(result.settings, known.wires)
  }

  // After the last test, the accepted margin is held against every failure in the log.
  claim if succeeds {
    after probe(_, _) returned _ {
      check_history(result.settings, known.wires, margin) returned _
    }
  }

  // Settings that have failed are never checked again, in the hope of kinder noise.
  claim before confirm(settings, _, _) {
    settings.speed == speed and every confirm(refused, _, _) failed _ { refused != settings }
  }

  wires = known.wires
  delays = starting_point(known, speed, margin)
  thresholds = shared_thresholds(delays, wires, margin)
  start = Registers {
    ..delays,
    speed,
    threshold: Threshold(thresholds.middle()),
    wiring: known.settings.wiring,
  }

  var first = Try {}, second = Try {}
  settle(
    measure(start, thresholds, wires, margin),
    start,
    wires,
    margin,
    saved_failure,
    edit first,
  ) catch rejection {
    // Unless a second look saves the speed, it's the first try that's reported.
    timed = first.timed
    measured = look_again(known, start, thresholds, first, margin) else fail rejection
    settle(measured, start, wires, margin, saved_failure, edit second, first) catch _ {
      fail rejection
    }
  }
}
