// Lines up the wires that share a strobe, so that each is sampled in the middle of its window.
import ./edges { Window, Windows }
import ./margin { Taps }
import ./phy {
  Phase, Registers, StrobeDelay, max_phase, max_strobe_delay, max_wire_delay, min_phase,
}
import ./wires { Lane, WireSet, first_wire, has, max_lanes, max_wires, only, wires_per_lane }

// A wire can be sampled from `max_wire_delay` taps before its strobe's delay, up to that delay.
fn strobe_delay(windows: Windows, wires: WireSet, lane: Lane, margin: Taps) -> StrobeDelay {
  var first_middle: Phase = max_phase, last_middle: Phase = min_phase
  var first_close: Phase = max_phase, last_open: Phase = min_phase
  for wire in first_wire(lane)..first_wire(lane) + wires_per_lane {
    if not has(wires, wire) { continue }
    window = windows[wire]
    first_middle = min(first_middle, window.middle())
    last_middle = max(last_middle, window.middle())
    first_close = min(first_close, window.high)
    last_open = max(last_open, window.low)
  }

  // If the wires are too far apart for all of them to be centered, the two that are worst off share
  // what margin there is.
  best = if last_middle - first_middle <= max_wire_delay {
    (first_middle + last_middle + max_wire_delay).floor_div(2)
  } else {
    (first_close + last_open + max_wire_delay).floor_div(2)
  }

  // The strobe has to be able to move by the margin, or that couldn't be tested.
  best.clamp(margin, max_strobe_delay - margin)
}

// Returns `settings` with the delays that best fit these windows.
pub fn align(settings: Registers, wires: WireSet, windows: Windows, margin: Taps) -> Registers {
  var aligned = settings
  for lane in 0..max_lanes {
    aligned.strobe_delays[lane] = strobe_delay(windows, wires, lane, margin)
  }

  for wire in 0..max_wires { aligned.aim(wire, windows[wire].middle()) }
  aligned
}

// Returns the wires that are sampled nearer than the margin to an end of their windows.
pub fn short_of_margin(
  settings: Registers,
  wires: WireSet,
  windows: Windows,
  margin: Taps,
) -> WireSet {
  var short: WireSet = 0
  for wire, window in windows {
    if not (window.low + margin <= settings.phase(wire) <= window.high - margin) {
      short |= only(wire)
    }
  }

  short & wires
}
