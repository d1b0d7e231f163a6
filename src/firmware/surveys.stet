// Where the eyes are at the slowest speed, and where that says to start at the others.
part of tuning

// A survey takes the first threshold that works, which can misplace a lossy wire's edges. A timing
// margin of more taps than this makes up for it.
const survey_error = 2

// The timing windows of `wires`, and settings that are centered in them as far as they can be.
pub data Survey {
  wires: WireSet,
  settings: Registers,
  timing: Windows,

  // These were left out for having no eye. Any others that were left out need another threshold.
  eyeless: WireSet,
}

// Finds the eyes of as many wires as can share a threshold, from no knowledge of the board.
pub fn survey(speed: Speed, wiring: Wiring, wires: WireSet, margin: Margin) -> Survey uses phy.Phy {
  claim result.wires & ~wires == 0
  claim result.settings.wiring == wiring

  (sighting, eyeless) = coarse.find_eyes(speed, wiring, wires, margin)
  start = Registers { speed, threshold: sighting.threshold, wiring }
  timing = edges.timing_windows(start, sighting.seen, sighting.phases)
  Survey {
    wires: sighting.seen,
    settings: align(start, sighting.seen, timing, margin.taps),
    timing,
    eyeless,
  }
}

fn any_cut_off(timing: Windows, wires: WireSet) -> Bool {
  for wire, window in timing {
    if has(wires, wire) and window.is_cut_off() { return true }
  }

  false
}

// Returns the wires that are sampled at the middles of their windows.
fn centered(settings: Registers, wires: WireSet, timing: Windows) -> WireSet {
  var found: WireSet = 0
  for wire, window in timing {
    if settings.phase(wire) == window.middle() { found |= only(wire) }
  }

  found & wires
}

fn Survey.centered(self) -> WireSet { centered(@settings, @wires, @timing) }

// Returns the windows to expect at this speed. A wire's bits begin to arrive at the same time at
// every speed, so an earlier survey usually gives them without a test.
fn Survey.at_speed(self, speed: Speed, margin: Margin) -> Survey {
  if speed == @settings.speed { return self }
  if any_cut_off(@timing, @wires) {
    fresh = survey(speed, @settings.wiring, @wires, margin)
    if fresh.eyeless != 0 { fail Reason.no_eye(fresh.eyeless) }
    if fresh.wires != @wires { fail Reason.no_setting }
    return fresh
  }

  lost_taps = Int(@settings.speed.bit_taps()) - speed.bit_taps()
  var timing = @timing
  for edit window in timing {
    window.high = (window.high - lost_taps).clamp(min_phase, max_phase)
  }

  settings = align(Registers { ..@settings, speed }, @wires, timing, margin.taps)
  Survey { ..self, settings, timing }
}

// Returns delays that should be centered at this speed, or as near to that as each lane allows.
fn starting_point(known: Survey, speed: Speed, margin: Margin) -> Registers {
  var expected = known.at_speed(speed, margin)
  if margin.taps > survey_error or expected.centered() == known.wires { return expected.settings }

  // Wires that are too far apart have to share their margin, and the survey may not be close enough
  // for that. So they're measured again, at the threshold that suits each lane's longest wires.
  middles = edges.middles(expected.timing)
  for wire, middle in middles {
    edit strobe = expected.settings.strobe_delays[lane_of(wire)]
    if has(known.wires, wire) { strobe = max(strobe, middle) }
  }

  for wire, middle in middles { expected.settings.aim(wire, middle) }

  thresholds = shared_thresholds(expected.settings, expected.centered(), margin)
  start = Registers {
    speed,
    threshold: Threshold(thresholds.middle()),
    wiring: known.settings.wiring,
  }

  align(start, known.wires, edges.timing_windows(start, known.wires, middles), margin.taps)
}
