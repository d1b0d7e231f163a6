// Narrows the measurements each time that a check fails, so that other settings are tried next.
part of tuning

// Whether these measurements allow no settings that the earlier ones didn't.
spec fn Measurements.are_within(self, earlier: Measurements, margin: Margin) -> Bool {
  (@thresholds == earlier.thresholds
      or @thresholds.is_within(earlier.thresholds)
        and @thresholds.high - @thresholds.low >= 2 * margin.steps)
    and every wire in 0..64 {
      @timing[wire].is_within(earlier.timing[wire])
        and @headroom[wire].is_within(earlier.headroom[wire])
    }
}

// An eye is tallest at its middle, so a wire that fails the voltage margin elsewhere may pass once
// it's moved. Returns the measurements with those wires' headroom, or none if moving can't help.
fn Measurements.with_headroom(
  self,
  settings: Registers,
  wires: WireSet,
  margin: Margin,
  shortfall: Shortfall,
) -> Measurements? {
  claim if result is some(refined) { refined.are_within(self, margin) }
  claim if result is some(refined) and shortfall is :failed(_, failed) and failed & wires != 0 {
    not refined.allow(settings, wires, margin)
  }

  :failed(point, failed) = shortfall else return none
  if point.voltage == 0 { return none }
  threshold = try Threshold.of(settings.threshold + point.voltage.sign() * margin.steps)
  failing = Registers { ..settings, threshold }
  found = edges.timing_windows(failing, failed, try tallest_phases(failing, failed, @timing))

  var refined = self
  for wire, window in found {
    if not has(failed, wire) { continue }

    // The phase that failed is left out, even if noise has let it through since.
    phase = settings.phase(wire)
    beyond = try if window.middle() > phase { window.above(phase) } else { window.below(phase) }
    refined.headroom[wire] = refined.headroom[wire].overlap(beyond)
  }

  if refined.fits(wires, margin) { refined } else { none }
}

// Returns where these wires, which failed with `settings`, are likeliest to pass at its threshold.
// Returns none if one of them can't.
fn tallest_phases(settings: Registers, wires: WireSet, timing: Windows) -> [Phase; max_wires]? {
  var phases = edges.middles(timing), cut_off: WireSet = 0
  for wire, window in timing {
    if not has(wires, wire) { continue }
    if window.is_cut_off() {
      cut_off |= only(wire)
    } else if settings.phase(wire) == window.middle() {
      // A window with an even number of phases has a second middle, which may be the taller.
      if (window.high - window.low) % 2 == 0 { return none }
      phases[wire] = min(window.middle() + 1, max_phase)
    }
  }

  if cut_off == 0 { return phases }

  sighting = coarse.sweep_phases(settings, cut_off, 1)
  if sighting.seen != cut_off { return none }
  for wire in 0..max_wires {
    if has(cut_off, wire) { phases[wire] = sighting.phases[wire] }
  }

  phases
}

// Returns the measurements without the point that failed, or none if centering again can't help.
fn Measurements.corrected(
  self,
  settings: Registers,
  margin: Margin,
  shortfall: Shortfall,
) -> Measurements? {
  claim if result is some(cut) { cut.are_within(self, margin) }
  claim every wires: WireSet {
    if result is some(cut) and shortfall is :failed(_, failed) and failed & wires != 0 {
      not cut.allow(settings, wires, margin)
    }
  }

  :failed(point, failed) = shortfall else return none
  Measurements { thresholds, timing, .. } = self
  var corrected = self
  match point {
    :lower => corrected.thresholds = try thresholds.above(settings.threshold - margin.steps)
    :higher => corrected.thresholds = try thresholds.below(settings.threshold + margin.steps)
    :earlier | :later => for wire, window in timing {
      if not has(failed, wire) { continue }
      corrected.timing[wire] = try if point == :earlier {
        window.above(settings.phase(wire) - margin.taps)
      } else {
        window.below(settings.phase(wire) + margin.taps)
      }
    }
    :chosen => return none
  }

  if corrected.thresholds.high - corrected.thresholds.low < 2 * margin.steps {
    none
  } else {
    corrected
  }
}

// Returns measurements that rule out the settings that failed, or none if no others are worth a
// try.
fn Measurements.without(
  self,
  settings: Registers,
  wires: WireSet,
  margin: Margin,
  shortfall: Shortfall,
) -> Measurements? {
  proved require if shortfall is :failed(_, failed) { failed & wires != 0 }
  claim if result is some(rest) { not rest.allow(settings, wires, margin) }
  claim if result is some(rest) {
    every other: Registers {
      if rest.allow(other, wires, margin) { @allow(other, wires, margin) }
    }
  }

  @with_headroom(settings, wires, margin, shortfall) else @corrected(settings, margin, shortfall)
}
