// Measures the timing edges at one speed and threshold, and centers the wires between them.
part of tuning

// How many thresholds on each side of the middle one stay open to a correction, if a wire was off
// center. It's a compromise from trials on skewed lanes: some lose a speed with 0, and some with 8.
const off_center_steps = 4

// What has been measured at one speed. The threshold is yet to be chosen.
data Measurements {
  thresholds: VoltageWindow,
  timing: Windows,

  // The phases at which each wire may have the voltage margin. They're measured only for a wire
  // that has failed it away from the middle of its eye.
  headroom: Windows = edges.every_phase,
}

// Whether the measurements leave room for the margin around these settings. If the thresholds have
// none anywhere, the check is left to say which wires are short of it.
spec fn Measurements.allow(self, settings: Registers, wires: WireSet, margin: Margin) -> Bool {
  opaque

  (@thresholds.high - @thresholds.low < 2 * margin.steps
      or @thresholds.low + margin.steps <= settings.threshold <= @thresholds.high - margin.steps)
    and every wire in 0..64 {
      phase = settings.strobe_delays[wire / 8] - settings.wire_delays[wire]
      if has(wires, wire) {
        @timing[wire].low + margin.taps <= phase <= @timing[wire].high - margin.taps
          and @headroom[wire].low <= phase <= @headroom[wire].high
      }
    }
}

// A wire that fails on both sides can't be helped by moving it. Two tests show that, where finding
// the edges would take a dozen. Otherwise this returns the wires that failed early, and late.
fn reject_if_hopeless(settings: Registers, wires: WireSet, margin: Margin) -> (WireSet, WireSet) {
  early = failures_at(settings, margin, :earlier) & wires
  if early == 0 { return (0, 0) }
  late = failures_at(settings, margin, :later) & wires
  if early & late != 0 { fail Reason.too_narrow(early & late) }
  (early, late)
}

// Finds the timing edges at the middle of these thresholds, where the wires pass with `start`.
fn measure_within(
  start: Registers,
  thresholds: VoltageWindow,
  wires: WireSet,
  margin: Margin,
) -> Measurements {
  settings = Registers { ..start, threshold: Threshold(thresholds.middle()) }
  (early, late) = reject_if_hopeless(settings, wires, margin) catch Shortfall(e) {
    fail Reason.failed_check(e)
  }

  // Those failures stand, even if noise lets the same points through while the edges are found.
  var timing = edges.timing_windows(settings, wires, settings.phases(), is_centered: true)
  for wire, phase in settings.phases() {
    passed = Window { low: phase, high: phase }
    if has(early, wire) { timing[wire].cut(phase - margin.taps, passed) }
    if has(late, wire) { timing[wire].cut(phase + margin.taps, passed) }
  }

  aligned = align(settings, wires, timing, margin.taps)
  if not any_cut_off(timing, wires) and centered(aligned, wires, timing) == wires {
    return Measurements { thresholds, timing }
  }

  // A wire was off center, since its eye is cut off or its lane is skewed, and that narrows the
  // shared window. It may be moved later, so the window isn't trusted to rule out the thresholds
  // nearest its middle.
  reach = min(
    margin.steps + off_center_steps,
    min(settings.threshold, phy.max_threshold - settings.threshold),
  )
  low = min(thresholds.low, settings.threshold - reach)
  high = max(thresholds.high, settings.threshold + reach)
  Measurements { thresholds: Window { low, high }, timing }
}

// The headroom needs no timing margin, so it's widened by what `align` will keep clear.
fn Measurements.usable_windows(self, margin: Margin) -> Windows {
  claim every wire in 0..64 {
    result[wire].low == max(@timing[wire].low, @headroom[wire].low - margin.taps)
      and result[wire].high == min(@timing[wire].high, @headroom[wire].high + margin.taps)
  }

  var usable = @timing
  for wire, headroom in @headroom {
    usable[wire].low = max(usable[wire].low, headroom.low - margin.taps)
    usable[wire].high = min(usable[wire].high, headroom.high + margin.taps)
  }

  usable
}

// Whether some delays give every wire the margin, as far as is known.
fn Measurements.fits(self, wires: WireSet, margin: Margin) -> Bool {
  short_when_aligned(wires, @usable_windows(margin), margin.taps) == 0
}

fn Measurements.center(
  self,
  speed: Speed,
  wiring: Wiring,
  wires: WireSet,
  margin: Margin,
) -> Registers {
  claim if succeeds { @allow(result, wires, margin) and result.speed == speed }
  claim if succeeds { result.wiring == wiring }

  start = Registers { speed, threshold: Threshold(@thresholds.middle()), wiring }
  usable = @usable_windows(margin)
  settings = align(start, wires, usable, margin.taps)
  short = short_of_margin(settings, wires, usable, margin.taps)
  if short != 0 { fail Reason.too_narrow(short) }
  settings
}
