// Searches for a threshold at which the wires have the timing margin too. The middle of those that
// they share may not be one, since it suits the lossiest wires, and those may have time to spare.
part of tuning

// What a search found at one threshold.
type Trial =
  | room(Measurements)
  | tight(settings: Registers, wires: WireSet)  // These wires need more room, with these delays.
  | hopeless

// Returns the thresholds at which all the wires pass with the delays of `start`.
fn shared_thresholds(start: Registers, wires: WireSet, margin: Margin) -> VoltageWindow {
  passing = coarse.find_threshold(start, wires, margin) else fail Reason.no_setting
  edges.shared_voltage_window(Registers { ..start, threshold: passing }, wires)
}

// Returns the wires that have no tap to spare. In a skewed lane, those are at both of its ends.
fn tight_wires(timing: Windows, wires: WireSet, margin: Margin) -> WireSet {
  short_when_aligned(wires, timing, margin.taps, spare: 1)
}

// An eye is widest at its own middle threshold. The lossiest wire has the lowest one, and has the
// most to gain from each step toward it.
fn lossiest_window(voltage: Windows, wires: WireSet) -> Window {
  var lossiest = Window { low: phy.max_threshold, high: phy.max_threshold }
  for wire, window in voltage {
    if has(wires, wire) and window.low + window.high < lossiest.low + lossiest.high {
      lossiest = window
    }
  }

  lossiest
}

// Returns the next threshold to try on the way to `best`, and rules out those that lie the other
// way. Returns none if there's no other to try.
fn step_toward(best: Phase, threshold: Phase, edit untried: Window) -> Phase? {
  require untried.low <= threshold <= untried.high
  claim if result is some(next) {
    untried.low <= next <= untried.high
      and untried.is_within(old untried)
      and untried != old untried
  }

  if best == threshold { return none }
  untried = try if best > threshold { untried.above(threshold) } else { untried.below(threshold) }
  if best > threshold { min(best, untried.middle()) } else { max(best, untried.middle()) }
}

// Bisects the thresholds that have the voltage margin within `passing`, until `try_at` finds room.
// It starts at their middle, and moves toward the one that suits the tight wires best.
//
// A step can be worth several taps. So `tries_both_middles` also moves toward a best threshold
// that's only half a step up.
fn search_thresholds(
  passing: VoltageWindow,
  margin: Margin,
  tries_both_middles: Bool,
  try_at: fn(Threshold) -> Trial,
) -> Measurements? {
  // The middle is tried even if the window is too low, since a wire may still be off center.
  var threshold = passing.middle().clamp(margin.steps, phy.max_threshold - margin.steps)
  var untried = Window {
    low: min(passing.low + margin.steps, threshold),
    high: max(passing.high - margin.steps, threshold),
  }

  loop {
    invariant margin.steps <= untried.low <= threshold <= untried.high
    invariant untried.high <= phy.max_threshold - margin.steps
    decreases untried.high - untried.low

    lossiest = match try_at(threshold) {
      :room(measured) => return measured
      :tight(settings, tight) =>
        lossiest_window(edges.voltage_windows(settings, tight, passing), tight)
      :hopeless => return none
    }

    best = if tries_both_middles and lossiest.middle() == threshold {
      (lossiest.low + lossiest.high).ceil_div(2)
    } else {
      lossiest.middle()
    }

    threshold = try step_toward(best, threshold, edit untried)
  }
}

// Returns measurements a step from the middle threshold, if the wires have the timing margin there.
fn measure_beside(
  start: Registers,
  thresholds: VoltageWindow,
  wires: WireSet,
  margin: Margin,
) -> Measurements? {
  // No threshold makes an eye wider than a bit.
  if 2 * margin.taps > start.speed.bit_taps() { return none }

  for threshold in [thresholds.middle() + 1, thresholds.middle() - 1] {
    if not (thresholds.low <= threshold <= thresholds.high) { continue }
    around = thresholds_around(threshold, margin.steps)
    if around.low < 0 or around.high > phy.max_threshold { continue }
    measured = measure_within(start, around, wires, margin) catch _ { continue }
    if measured.fits(wires, margin) { return measured }
  }

  none
}

// Whether every eye is, or may be, as wide as the margin.
fn are_wide_enough(timing: Windows, wires: WireSet, margin: Margin) -> Bool {
  for wire, window in timing {
    is_narrow = window.high - window.low < 2 * margin.taps and not window.is_cut_off()
    if has(wires, wire) and is_narrow { return false }
  }

  true
}

// Looks for a threshold that suits a lane whose eyes are wide enough, but which the delay lines can
// barely reach. `timing` is what was found at the middle one, where the wires didn't fit.
fn measure_further_out(
  start: Registers,
  thresholds: VoltageWindow,
  timing: Windows,
  wires: WireSet,
  margin: Margin,
) -> Measurements? {
  if thresholds.high - thresholds.low <= 2 * margin.steps { return none }
  if not are_wide_enough(timing, wires, margin) { return none }

  search_thresholds(thresholds, margin, tries_both_middles: false, threshold => {
    if threshold == thresholds.middle() { return :tight(start, tight_wires(timing, wires, margin)) }

    around = thresholds_around(threshold, margin.steps)
    measured = measure_within(start, around, wires, margin) catch reason {
      return if reason is :too_narrow(short) { :tight(start, short) } else { :hopeless }
    }

    if measured.fits(wires, margin) { return :room(measured) }
    :tight(start, tight_wires(measured.timing, wires, margin))
  })
}

// The threshold comes first, since an eye is widest at its middle. But the narrowest eye's middle
// needn't be that of the shared window, so a near miss is worth another look.
fn measure(
  start: Registers,
  thresholds: VoltageWindow,
  wires: WireSet,
  margin: Margin,
) -> Measurements {
  // A step is worth a tap only in an eye that's low for its width, as a lossy wire's is. It has to
  // be worth twice that to a wire that's short on both sides.
  height = thresholds.high - thresholds.low
  measured = measure_within(start, thresholds, wires, margin) catch reason {
    if not (2 * margin.steps <= height <= margin.taps + 1) { fail reason }
    return measure_beside(start, thresholds, wires, margin) else fail reason
  }

  if measured.fits(wires, margin) { return measured }

  is_near_miss = measured.fits(wires, Margin { ..margin, taps: max(margin.taps - 1, 0) })
  if is_near_miss and height <= 2 * (margin.taps + 1) {
    if measure_beside(start, thresholds, wires, margin) is some(beside) { return beside }
  }

  measure_further_out(start, thresholds, measured.timing, wires, margin) else measured
}
