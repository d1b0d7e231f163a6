// Lines up the wires that share a strobe, so that each is sampled in the middle of its window.
import ./edges { Window, Windows }
import ./margin { Taps, max_taps }
import ./phy {
  Phase, Registers, StrobeDelay, max_phase, max_strobe_delay, max_wire_delay, min_phase,
}
import ./wires { Lane, WireSet, first_wire, has, max_lanes, max_wires, only, wires_per_lane }

// Whether each wire has the margin inside its window, and each strobe has room to test that.
spec fn has_margin(settings: Registers, wires: WireSet, windows: Windows, margin: Taps) -> Bool {
  (every lane in 0..8 { margin <= settings.strobe_delays[lane] <= 255 - margin })
    and every wire in 0..64 {
      phase = settings.strobe_delays[wire / 8] - settings.wire_delays[wire]
      if has(wires, wire) {
        windows[wire].low + margin <= phase <= windows[wire].high - margin
      }
    }
}

// Whether, with this strobe delay, each wire of a lane has a delay of its own that gives the
// margin.
spec fn suits_lane(
  strobe: Int,
  windows: Windows,
  wires: WireSet,
  lane: Lane,
  margin: Taps,
) -> Bool {
  margin <= strobe <= 255 - margin and every wire in 8 * lane..8 * lane + 8 {
    if has(wires, wire) {
      max(windows[wire].low + margin, strobe - 31) <= min(windows[wire].high - margin, strobe)
    }
  }
}

// A wire can be sampled from `max_wire_delay` taps before its strobe's delay, up to that delay.
fn strobe_delay(windows: Windows, wires: WireSet, lane: Lane, margin: Taps) -> StrobeDelay {
  claim every other: StrobeDelay {
    if suits_lane(other, windows, wires, lane, margin) {
      suits_lane(result, windows, wires, lane, margin)
    }
  }

  var first_middle: Phase = max_phase, last_middle: Phase = min_phase
  var first_close: Phase = max_phase, last_open: Phase = min_phase
  for wire in first_wire(lane)..first_wire(lane) + wires_per_lane {
    invariant every done in first_wire(lane)..wire {
      if has(wires, done) {
        first_middle <= windows[done].middle() <= last_middle
          and windows[done].low <= last_open
          and first_close <= windows[done].high
      }
    }

    invariant every other: StrobeDelay {
      if suits_lane(other, windows, wires, lane, margin) {
        last_open + margin <= other <= first_close - margin + max_wire_delay
      }
    }

    if not has(wires, wire) { continue }
    window = windows[wire]
    first_middle = min(first_middle, window.middle())
    last_middle = max(last_middle, window.middle())
    first_close = min(first_close, window.high)
    last_open = max(last_open, window.low)
  }

  // If the wires are too far apart for all of them to be centered, the two that are worst off share
  // what margin there is.
  best = if last_middle - first_middle <= max_wire_delay {
    (first_middle + last_middle + max_wire_delay).floor_div(2)
  } else {
    (first_close + last_open + max_wire_delay).floor_div(2)
  }

  // The strobe has to be able to move by the margin, or that couldn't be tested.
  best.clamp(margin, max_strobe_delay - margin)
}

// Returns `settings` with the delays that best fit these windows.
pub fn align(settings: Registers, wires: WireSet, windows: Windows, margin: Taps) -> Registers {
  // If any delays at all would give every wire the margin, these do.
  claim every other: Registers {
    if has_margin(other, wires, windows, margin) { has_margin(result, wires, windows, margin) }
  }

  claim result.speed == settings.speed and result.threshold == settings.threshold
  claim result.wiring == settings.wiring

  var aligned = settings
  for lane in 0..max_lanes {
    invariant every other: Registers {
      if has_margin(other, wires, windows, margin) {
        every done in 0..lane {
          suits_lane(aligned.strobe_delays[done], windows, wires, done, margin)
        }
      }
    }

    aligned.strobe_delays[lane] = strobe_delay(windows, wires, lane, margin)
  }

  for wire in 0..max_wires { aligned.aim(wire, windows[wire].middle()) }

  aligned
}

// Returns the wires that are sampled nearer than the margin to an end of their windows.
pub fn short_of_margin(
  settings: Registers,
  wires: WireSet,
  windows: Windows,
  margin: Taps,
) -> WireSet {
  claim every wire in 0..64 {
    has(result, wire)
      == (has(wires, wire)
        and not (windows[wire].low + margin <= settings.phase(wire) <= windows[wire].high - margin))
  }

  var short: WireSet = 0
  for wire, window in windows {
    invariant every done in 0..64 {
      has(short, done)
        == (done < wire
          and not (windows[done].low + margin
            <= settings.phase(done)
            <= windows[done].high - margin))
    }

    if not (window.low + margin <= settings.phase(wire) <= window.high - margin) {
      short |= only(wire)
    }
  }

  short & wires
}

// Returns the wires that are short of the margin, or of `spare` more taps, once they're aligned.
pub fn short_when_aligned(
  wires: WireSet,
  windows: Windows,
  margin: Taps,
  spare: Taps = 0,
) -> WireSet {
  aligned = align(Registers {}, wires, windows, margin)
  short_of_margin(aligned, wires, windows, min(margin + spare, max_taps))
}
