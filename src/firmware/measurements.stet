// Measures the eyes at one speed, and narrows the measurements each time that a check fails.
part of tuning

// How many thresholds on each side of the middle one stay open to a correction, if a wire was off
// center. It's a compromise from trials on skewed lanes: some lose a speed with 0, and some with 8.
const off_center_steps = 4

// What has been measured at one speed. The threshold is yet to be chosen.
data Measurements {
  thresholds: VoltageWindow,
  timing: Windows,

  // The phases at which each wire may have the voltage margin. They're measured only for a wire
  // that has failed it away from the middle of its eye.
  headroom: Windows = edges.every_phase,
}

// Whether the measurements leave room for the margin around these settings. If the thresholds have
// none anywhere, the check is left to say which wires are short of it.
spec fn Measurements.allow(self, settings: Registers, wires: WireSet, margin: Margin) -> Bool {
  opaque

  (@thresholds.high - @thresholds.low < 2 * margin.steps
      or @thresholds.low + margin.steps <= settings.threshold <= @thresholds.high - margin.steps)
    and every wire in 0..64 {
      phase = settings.strobe_delays[wire / 8] - settings.wire_delays[wire]
      if has(wires, wire) {
        @timing[wire].low + margin.taps <= phase <= @timing[wire].high - margin.taps
          and @headroom[wire].low <= phase <= @headroom[wire].high
      }
    }
}

// Whether these measurements allow no settings that the earlier ones didn't.
spec fn Measurements.are_within(self, earlier: Measurements, margin: Margin) -> Bool {
  (@thresholds == earlier.thresholds
      or @thresholds.is_within(earlier.thresholds)
        and @thresholds.high - @thresholds.low >= 2 * margin.steps)
    and every wire in 0..64 {
      @timing[wire].is_within(earlier.timing[wire])
        and @headroom[wire].is_within(earlier.headroom[wire])
    }
}

// Returns the thresholds at which all the wires pass with the delays of `start`.
fn shared_thresholds(start: Registers, wires: WireSet, margin: Margin) -> VoltageWindow {
  passing = coarse.find_threshold(start, wires, margin) else fail Rejection.no_shared_threshold
  edges.shared_voltage_window(Registers { ..start, threshold: passing }, wires)
}

// A wire that fails on both sides can't be helped by moving it. Two tests show that, where finding
// the edges would take a dozen. Otherwise this returns the wires that failed early, and late.
fn reject_if_hopeless(settings: Registers, wires: WireSet, margin: Margin) -> (WireSet, WireSet) {
  early = failures_at(settings, margin, :earlier) & wires
  if early == 0 { return (0, 0) }
  late = failures_at(settings, margin, :later) & wires
  if early & late != 0 { fail Rejection.too_narrow(early & late) }
  (early, late)
}

// Finds the timing edges at the middle of these thresholds, where the wires pass with `start`.
fn measure_within(
  start: Registers,
  thresholds: VoltageWindow,
  wires: WireSet,
  margin: Margin,
) -> Measurements {
  settings = Registers { ..start, threshold: Threshold(thresholds.middle()) }
  (early, late) = reject_if_hopeless(settings, wires, margin) catch Shortfall(e) {
    fail Rejection.failed_check(e)
  }

  // Those failures stand, even if noise lets the same points through while the edges are found.
  var timing = edges.timing_windows(settings, wires, settings.phases(), is_centered: true)
  for wire, phase in settings.phases() {
    passed = Window { low: phase, high: phase }
    if has(early, wire) { timing[wire].cut(phase - margin.taps, passed) }
    if has(late, wire) { timing[wire].cut(phase + margin.taps, passed) }
  }

  aligned = align(settings, wires, timing, margin.taps)
  if not any_cut_off(timing, wires) and centered(aligned, wires, timing) == wires {
    return Measurements { thresholds, timing }
  }

  // A wire was off center, since its eye is cut off or its lane is skewed, and that narrows the
  // shared window. It may be moved later, so the window isn't trusted to rule out the thresholds
  // nearest its middle.
  reach = min(
    margin.steps + off_center_steps,
    min(settings.threshold, phy.max_threshold - settings.threshold),
  )
  low = min(thresholds.low, settings.threshold - reach)
  high = max(thresholds.high, settings.threshold + reach)
  Measurements { thresholds: Window { low, high }, timing }
}

// Returns measurements a step from the middle threshold, if the wires have the timing margin there.
fn measure_beside(
  start: Registers,
  thresholds: VoltageWindow,
  wires: WireSet,
  margin: Margin,
) -> Measurements? {
  // No threshold makes an eye wider than a bit.
  if 2 * margin.taps > start.speed.bit_taps() { return none }

  for threshold in [thresholds.middle() + 1, thresholds.middle() - 1] {
    if not (thresholds.low <= threshold <= thresholds.high) { continue }
    around = thresholds_around(threshold, margin.steps)
    if around.low < 0 or around.high > phy.max_threshold { continue }
    measured = measure_within(start, around, wires, margin) catch _ { continue }
    if measured.fits(wires, margin) { return measured }
  }

  none
}

// The threshold comes first, since an eye is widest at its middle. But the narrowest eye's middle
// needn't be that of the shared window, so a near miss is worth another look.
fn measure(
  start: Registers,
  thresholds: VoltageWindow,
  wires: WireSet,
  margin: Margin,
) -> Measurements {
  // A step is worth a tap only in an eye that's low for its width, as a lossy wire's is. It has to
  // be worth twice that to a wire that's short on both sides.
  height = thresholds.high - thresholds.low
  measured = measure_within(start, thresholds, wires, margin) catch rejection {
    if not (2 * margin.steps <= height <= margin.taps + 1) { fail rejection }
    return measure_beside(start, thresholds, wires, margin) else fail rejection
  }

  if measured.fits(wires, margin) { return measured }

  is_near_miss = measured.fits(wires, Margin { ..margin, taps: max(margin.taps - 1, 0) })
  if is_near_miss and height <= 2 * (margin.taps + 1) {
    if measure_beside(start, thresholds, wires, margin) is some(beside) { return beside }
  }

  measure_further_out(start, thresholds, measured.timing, wires, margin) else measured
}

// The headroom needs no timing margin, so it's widened by what `align` will keep clear.
fn Measurements.usable_windows(self, margin: Margin) -> Windows {
  claim every wire in 0..64 {
    result[wire].low == max(@timing[wire].low, @headroom[wire].low - margin.taps)
      and result[wire].high == min(@timing[wire].high, @headroom[wire].high + margin.taps)
  }

  var usable = @timing
  for wire, headroom in @headroom {
    usable[wire].low = max(usable[wire].low, headroom.low - margin.taps)
    usable[wire].high = min(usable[wire].high, headroom.high + margin.taps)
  }

  usable
}

// Whether some delays give every wire the margin, as far as is known.
fn Measurements.fits(self, wires: WireSet, margin: Margin) -> Bool {
  short_when_aligned(wires, @usable_windows(margin), margin.taps) == 0
}

fn Measurements.center(
  self,
  speed: Speed,
  wiring: Wiring,
  wires: WireSet,
  margin: Margin,
) -> Registers {
  claim if succeeds { @allow(result, wires, margin) and result.speed == speed }
  claim if succeeds { result.wiring == wiring }

  start = Registers { speed, threshold: Threshold(@thresholds.middle()), wiring }
  usable = @usable_windows(margin)
  settings = align(start, wires, usable, margin.taps)
  short = short_of_margin(settings, wires, usable, margin.taps)
  if short != 0 { fail Rejection.too_narrow(short) }
  settings
}

// An eye is tallest at its middle, so a wire that fails the voltage margin elsewhere may pass once
// it's moved. Returns the measurements with those wires' headroom, or none if moving can't help.
fn Measurements.with_headroom(
  self,
  settings: Registers,
  wires: WireSet,
  margin: Margin,
  shortfall: Shortfall,
) -> Measurements? {
  claim if result is some(refined) { refined.are_within(self, margin) }
  claim if result is some(refined) and shortfall is :failed(_, failed) and failed & wires != 0 {
    not refined.allow(settings, wires, margin)
  }

  :failed(point, failed) = shortfall else return none
  if point.voltage == 0 { return none }
  threshold = try Threshold.of(settings.threshold + point.voltage.sign() * margin.steps)
  failing = Registers { ..settings, threshold }
  found = edges.timing_windows(failing, failed, try tallest_phases(failing, failed, @timing))

  var refined = self
  for wire, window in found {
    if not has(failed, wire) { continue }

    // The phase that failed is left out, even if noise has let it through since.
    phase = settings.phase(wire)
    beyond = try if window.middle() > phase { window.above(phase) } else { window.below(phase) }
    refined.headroom[wire] = refined.headroom[wire].overlap(beyond)
  }

  if refined.fits(wires, margin) { refined } else { none }
}

// Returns where these wires, which failed with `settings`, are likeliest to pass at its threshold.
// Returns none if one of them can't.
fn tallest_phases(settings: Registers, wires: WireSet, timing: Windows) -> [Phase; max_wires]? {
  var phases = edges.middles(timing), cut_off: WireSet = 0
  for wire, window in timing {
    if not has(wires, wire) { continue }
    if window.is_cut_off() {
      cut_off |= only(wire)
    } else if settings.phase(wire) == window.middle() {
      // A window with an even number of phases has a second middle, which may be the taller.
      if (window.high - window.low) % 2 == 0 { return none }
      phases[wire] = min(window.middle() + 1, max_phase)
    }
  }

  if cut_off == 0 { return phases }

  sighting = coarse.sweep_phases(settings, cut_off, 1)
  if sighting.seen != cut_off { return none }
  for wire in 0..max_wires {
    if has(cut_off, wire) { phases[wire] = sighting.phases[wire] }
  }

  phases
}

// Returns the measurements without the point that failed, or none if centering again can't help.
fn Measurements.corrected(
  self,
  settings: Registers,
  margin: Margin,
  shortfall: Shortfall,
) -> Measurements? {
  claim if result is some(cut) { cut.are_within(self, margin) }
  claim every wires: WireSet {
    if result is some(cut) and shortfall is :failed(_, failed) and failed & wires != 0 {
      not cut.allow(settings, wires, margin)
    }
  }

  :failed(point, failed) = shortfall else return none
  Measurements { thresholds, timing, .. } = self
  var corrected = self
  match point {
    :lower => corrected.thresholds = try thresholds.above(settings.threshold - margin.steps)
    :higher => corrected.thresholds = try thresholds.below(settings.threshold + margin.steps)
    :earlier | :later => for wire, window in timing {
      if not has(failed, wire) { continue }
      corrected.timing[wire] = try if point == :earlier {
        window.above(settings.phase(wire) - margin.taps)
      } else {
        window.below(settings.phase(wire) + margin.taps)
      }
    }
    :chosen => return none
  }

  if corrected.thresholds.high - corrected.thresholds.low < 2 * margin.steps {
    none
  } else {
    corrected
  }
}

// Returns measurements that rule out the settings that failed, or none if no others are worth a
// try.
fn Measurements.without(
  self,
  settings: Registers,
  wires: WireSet,
  margin: Margin,
  shortfall: Shortfall,
) -> Measurements? {
  proved require if shortfall is :failed(_, failed) { failed & wires != 0 }
  claim if result is some(rest) { not rest.allow(settings, wires, margin) }
  claim if result is some(rest) {
    every other: Registers {
      if rest.allow(other, wires, margin) { @allow(other, wires, margin) }
    }
  }

  @with_headroom(settings, wires, margin, shortfall) else @corrected(settings, margin, shortfall)
}
