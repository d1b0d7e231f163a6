// Looks for a threshold that suits a lane whose eyes are wide enough, but which the delay lines can
// barely reach. The shared thresholds are centered on the lossiest wires, and they may be elsewhere
// on the bus, with time to spare.
part of tuning

// Whether every eye is, or may be, as wide as the margin.
fn are_wide_enough(timing: Windows, wires: WireSet, margin: Margin) -> Bool {
  for wire, window in timing {
    is_narrow = window.high - window.low < 2 * margin.taps and not window.is_cut_off()
    if has(wires, wire) and is_narrow { return false }
  }

  true
}

// Returns the wires that have no tap to spare. In a skewed lane, those are at both of its ends.
fn tight_wires(timing: Windows, wires: WireSet, margin: Margin) -> WireSet {
  aligned = align(Registers {}, wires, timing, margin.taps)
  short_of_margin(aligned, wires, timing, min(margin.taps + 1, max_taps))
}

// An eye is widest at its own middle threshold. The lossiest wire has the lowest one, and has the
// most to gain from each step toward it.
fn best_threshold(voltage: Windows, wires: WireSet) -> Phase {
  var best: Phase = phy.max_threshold
  for wire, window in voltage {
    if has(wires, wire) { best = min(best, window.middle()) }
  }

  best
}

// Bisects the thresholds that have the voltage margin, for one that has the timing margin too.
// `timing` is what was found at the middle one.
fn measure_further_out(
  start: Registers,
  thresholds: VoltageWindow,
  timing: Windows,
  wires: WireSet,
  margin: Margin,
) -> Measurements? {
  if thresholds.high - thresholds.low <= 2 * margin.steps { return none }
  if not are_wide_enough(timing, wires, margin) { return none }

  var untried = Window { low: thresholds.low + margin.steps, high: thresholds.high - margin.steps }
  var threshold = thresholds.middle(), tight = tight_wires(timing, wires, margin)
  loop {
    invariant margin.steps <= untried.low <= threshold <= untried.high
    invariant untried.high <= phy.max_threshold - margin.steps
    decreases untried.high - untried.low

    best = best_threshold(edges.voltage_windows(start, tight, thresholds), tight)
    if best > threshold {
      untried = try untried.above(threshold)
      threshold = min(best, untried.middle())
    } else if best < threshold {
      untried = try untried.below(threshold)
      threshold = max(best, untried.middle())
    } else {
      return none
    }

    around = Window { low: threshold - margin.steps, high: threshold + margin.steps }
    measured = measure_within(start, around, wires, margin) catch rejection {
      :too_narrow(short) = rejection else return none
      tight = short
      continue
    }

    if measured.fits(wires, margin) { return measured }
    tight = tight_wires(measured.timing, wires, margin)
  }
}
