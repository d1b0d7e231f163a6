// Looks for a threshold that suits a lane whose eyes are wide enough, but which the delay lines can
// barely reach. The shared thresholds are centered on the lossiest wires, and they may be elsewhere
// on the bus, with time to spare.
part of tuning

// Whether every eye is, or may be, as wide as the margin.
fn are_wide_enough(timing: Windows, wires: WireSet, margin: Margin) -> Bool {
  for wire, window in timing {
    is_narrow = window.high - window.low < 2 * margin.taps and not window.is_cut_off()
    if has(wires, wire) and is_narrow { return false }
  }

  true
}

// Returns the wires that have no tap to spare. In a skewed lane, those are at both of its ends.
fn tight_wires(timing: Windows, wires: WireSet, margin: Margin) -> WireSet {
  short_when_aligned(wires, timing, margin.taps, spare: 1)
}

// An eye is widest at its own middle threshold. The lossiest wire has the lowest one, and has the
// most to gain from each step toward it.
fn lossiest_window(voltage: Windows, wires: WireSet) -> Window {
  var lossiest = Window { low: phy.max_threshold, high: phy.max_threshold }
  for wire, window in voltage {
    if has(wires, wire) and window.low + window.high < lossiest.low + lossiest.high {
      lossiest = window
    }
  }

  lossiest
}

// Returns the next threshold to try on the way to `best`, and rules out those that lie the other
// way. Returns none if there's no other to try.
fn step_toward(best: Phase, threshold: Phase, edit untried: Window) -> Phase? {
  require untried.low <= threshold <= untried.high
  claim if result is some(next) {
    untried.low <= next <= untried.high
      and untried.is_within(old untried)
      and untried != old untried
  }

  if best == threshold { return none }
  untried = try if best > threshold { untried.above(threshold) } else { untried.below(threshold) }
  if best > threshold { min(best, untried.middle()) } else { max(best, untried.middle()) }
}

// Bisects the thresholds that have the voltage margin, for one that has the timing margin too.
// `timing` is what was found at the middle one.
fn measure_further_out(
  start: Registers,
  thresholds: VoltageWindow,
  timing: Windows,
  wires: WireSet,
  margin: Margin,
) -> Measurements? {
  if thresholds.high - thresholds.low <= 2 * margin.steps { return none }
  if not are_wide_enough(timing, wires, margin) { return none }

  var untried = Window { low: thresholds.low + margin.steps, high: thresholds.high - margin.steps }
  var threshold = thresholds.middle(), tight = tight_wires(timing, wires, margin)
  loop {
    invariant margin.steps <= untried.low <= threshold <= untried.high
    invariant untried.high <= phy.max_threshold - margin.steps
    decreases untried.high - untried.low

    lossiest = lossiest_window(edges.voltage_windows(start, tight, thresholds), tight)
    threshold = try step_toward(lossiest.middle(), threshold, edit untried)
    around = thresholds_around(threshold, margin.steps)
    measured = measure_within(start, around, wires, margin) catch rejection {
      :too_narrow(short) = rejection else return none
      tight = short
      continue
    }

    if measured.fits(wires, margin) { return measured }
    tight = tight_wires(measured.timing, wires, margin)
  }
}
