// Finds the best settings for one speed, or the reason that there are none.
pub module

part corrections, measurements, ruled_out, second_look, surveys, thresholds

import ./align { align, short_of_margin, short_when_aligned }
import ./coarse
import ./edges { VoltageWindow, Window, Windows, thresholds_around }
import ./failures { Failures, SavedFailure, check_history }
import ./margin {
  Margin, Point, Shortfall, Taps, check_margins, failures_at, max_taps, never_failed,
  passed_with_margin,
}
import ./phy { Phase, Registers, Speed, Threshold, max_phase, min_phase, probe }
import ./wires { WireSet, has, lane_of, max_wires, only }
import ./wiring { Wiring }

// New settings are checked more often than saved ones, so that few get through on lucky noise and
// are then refused at the next boot.
const confirmations = 3

// Noise can put a measured edge a little too far out. A failed check shows where, so it's worth
// centering again, but a speed that keeps failing is too marginal to keep.
const max_corrections = 5

// Settings that have passed the margin check, and each wire's windows around them.
pub data Tuning { settings: Registers, timing: Windows, voltage: Windows }

// The timing windows at the threshold of `settings`, whose delays fit them as well as any can.
pub data BestFit { settings: Registers, timing: Windows }

pub type Reason = no_eye(WireSet) | no_setting | too_narrow(WireSet) | failed_check(Shortfall)

// Why a speed was rejected, and how near it came, if it got as far as measuring the timing edges.
pub data Rejection { reason: Reason, best_fit: BestFit? = none }

// Returns the lowest and the highest threshold that were seen to pass.
fn confirm(settings: Registers, wires: WireSet, margin: Margin) -> VoltageWindow {
  claim if succeeds { passed_with_margin(settings, wires, margin) }

  // The whole check passes three times running, with no other test between and no failure.
  claim before check_margins(checked, tested, required) {
    checked == settings and tested == wires and required == margin
  }

  claim if succeeds {
    check_margins.calls.size == 3
      and check_margins never failed
      and probe.calls.size == 15
      and never_failed(wires)
  }

  claim if fails :failed(_, failed) { failed & wires != 0 }

  for _ in 0..confirmations { check_margins(settings, wires, margin) }
  thresholds_around(settings.threshold, margin.steps)
}

// Whether these settings passed the check three times running, as `confirm` claims.
pub spec fn was_confirmed(settings: Registers, wires: WireSet, margin: Margin) -> Bool {
  any confirm(checked, tested, required) returned _ {
    checked == settings and tested == wires and required == margin
  }
}

// Checks these settings, and finds each wire's windows around them. `timing` is given if it has
// been measured at their threshold.
fn accept(
  settings: Registers,
  wires: WireSet,
  margin: Margin,
  saved_failure: SavedFailure?,
  timing: Windows?,
) -> Tuning fails Shortfall {
  if saved_failure is some(failure) { failure.check(settings, wires) }
  passing = confirm(settings, wires, margin)

  // Only now is it worth the tests to find each wire's own voltage edges.
  voltage = edges.voltage_windows(settings, wires, passing)
  windows = timing else edges.timing_windows(
    settings,
    wires,
    settings.phases(),
    reach: margin.taps,
    is_centered: true,
  )

  // This comes last, since a wire can fail in any test.
  check_history(settings, wires, margin)
  Tuning { settings, timing: windows, voltage }
}

// Centers the wires in these measurements, at the speed and with the wiring of `start`, and
// corrects them until a check passes. Settings that are in `ruled_out` fail again without a test.
fn settle(
  take measured: Measurements,
  start: Registers,
  wires: WireSet,
  margin: Margin,
  saved_failure: SavedFailure?,
  edit ruled_out: RuledOut,
) -> Tuning fails Rejection {
  proved require ruled_out.count <= checks_per_try
  claim ruled_out.count <= old ruled_out.count + checks_per_try

  spec at_first = old ruled_out
  claim before confirm(settings, _, _) {
    settings.speed == start.speed
      and not at_first.has(settings)
      and every confirm(failed, _, _) failed _ { failed != settings }
  }

  claim every confirm(failed, _, _) failed _ { ruled_out.has(failed) }

  first_threshold = Threshold(measured.thresholds.middle())
  var timing = measured.timing, corrections = 0
  {
    loop {
      invariant ruled_out.count == at_first.count + corrections and corrections <= max_corrections
      invariant every other: Registers {
        if at_first.has(other) { ruled_out.has(other) }
      }

      invariant every confirm(failed, _, _) failed _ { ruled_out.has(failed) }

      // A correction to the threshold moves the timing edges too, so `timing` is then out of date.
      is_current = measured.thresholds.middle() == first_threshold
      if is_current { timing = measured.timing }

      settings = measured.center(start.speed, start.wiring, wires, margin)
      if ruled_out.shortfall_of(settings) is some(shortfall) { fail Reason.failed_check(shortfall) }

      known_timing = if is_current { some(timing) } else { none }
      return accept(settings, wires, margin, saved_failure, known_timing) catch shortfall {
        ruled_out.add(settings, shortfall)
        if corrections >= max_corrections { fail Reason.failed_check(shortfall) }
        measured = measured.without(settings, wires, margin, shortfall)
          else fail Reason.failed_check(shortfall)
        corrections += 1
        continue
      }
    }
  } catch reason {
    settings = align(Registers { ..start, threshold: first_threshold }, wires, timing, margin.taps)
    fail Rejection { reason, best_fit: BestFit { settings, timing } }
  }
}

// Returns settings that should be centered at this speed, and the thresholds that pass with them.
fn first_setting(known: Survey, speed: Speed, margin: Margin) -> (Registers, VoltageWindow) {
  delays = starting_point(known, speed, margin)
  thresholds = shared_thresholds(delays, known.wires, margin)
  threshold = Threshold(thresholds.middle())
  (Registers { ..delays, speed, threshold, wiring: known.settings.wiring }, thresholds)
}

// Tunes the wires of an earlier survey for this speed.
pub fn tune(
  known: Survey,
  speed: Speed,
  margin: Margin,
  saved_failure: SavedFailure? = none,
) -> Tuning fails Rejection uses phy.Phy, Failures {
  claim if succeeds { passed_with_margin(result.settings, known.wires, margin) }
  claim if succeeds { was_confirmed(result.settings, known.wires, margin) }
  claim if succeeds { result.settings.speed == speed }
  claim if succeeds { result.settings.wiring == known.settings.wiring }
  claim if succeeds and saved_failure is some(failure) {
    failure.is_heeded_by(result.settings, known.wires)
  }

  // After the last test, the accepted margin is held against every failure in the log.
  claim if succeeds {
    after probe(_, _) returned _ {
      check_history(result.settings, known.wires, margin) returned _
    }
  }

  // The saved failure is asked before a test, so its check can't stand in for that last one.
  claim if succeeds {
    after SavedFailure.check(_, _, _) returned _ { probe called }
  }

  // Settings that have failed are never checked again, in the hope of kinder noise.
  claim before confirm(settings, _, _) {
    settings.speed == speed and every confirm(failed, _, _) failed _ { failed != settings }
  }

  wires = known.wires
  (start, thresholds) = first_setting(known, speed, margin) catch reason {
    fail Rejection { reason }
  }

  var ruled_out = RuledOut {}
  {
    measured = measure(start, thresholds, wires, margin) catch reason { fail Rejection { reason } }
    settle(measured, start, wires, margin, saved_failure, edit ruled_out)
  } catch first {
    // Unless a second look saves the speed, it's the first try that's reported.
    measured =
      look_again(known, start, thresholds, first.best_fit, ruled_out, margin) else fail first
    settle(measured, start, wires, margin, saved_failure, edit ruled_out) catch _ { fail first }
  }
}
