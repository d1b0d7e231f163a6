// Finds a first passing point for each wire, on a grid that starts where an eye is likeliest.
import ./margin { Margin }
import ./phy { Phase, Registers, Speed, Threshold, max_phase, max_threshold, min_phase, probe }
import ./wires { WireSet, has, max_lanes, max_wires }
import ./wiring { Wiring }

// Each wire in `seen` has passed at this threshold, at its own phase.
pub data Sighting {
  threshold: Threshold,
  seen: WireSet = 0,
  phases: [Phase; max_wires] = [0; max_wires],
}

type Stride = Int where 1 <= it <= 255
data Grid { taps: Stride, steps: Stride }

// Returns the nth of 0, -1, 1, -2, 2 and so on.
fn outward(n: Size) -> Int {
  if n % 2 == 0 { n / 2 } else { -(n + 1) / 2 }
}

// How many outward strides it takes to cover a range of this length, from anywhere in it.
fn stride_count(length: Size, stride: Stride) -> Int { 2 * (length / stride) + 1 }

fn all_at(settings: Registers, phase: Phase) -> Registers {
  strobe_delay = max(phase, 0)
  Registers {
    ..settings,
    strobe_delays: [strobe_delay; max_lanes],
    wire_delays: [strobe_delay - phase; max_wires],
  }
}

// Tries phases this far apart in place of those of `settings`, until every wire has passed at one.
pub fn sweep_phases(settings: Registers, wires: WireSet, stride: Stride) -> Sighting {
  claim result.seen & ~wires == 0

  var sighting = Sighting { threshold: settings.threshold }
  for n in 0..stride_count(max_phase - min_phase, stride) {
    phase = Phase.of(settings.speed.nominal_phase() + outward(n) * stride) else continue
    newly_seen = ~probe(all_at(settings, phase), :stress) & wires & ~sighting.seen
    for wire in 0..max_wires {
      if has(newly_seen, wire) { sighting.phases[wire] = phase }
    }

    sighting.seen |= newly_seen
    if sighting.seen == wires { break }
  }

  sighting
}

// Returns the first threshold at which all the wires are seen, or else the one that showed the
// most. It also returns the wires that weren't seen at any.
pub fn find_eyes(
  speed: Speed,
  wiring: Wiring,
  wires: WireSet,
  margin: Margin,
) -> (Sighting, WireSet) {
  claim result.0.seen & ~wires == 0

  // A healthy board shows up in the first few points of the wide grid. The fine grid can't step
  // over an eye that holds the margin, since that has room for half of the margin in both
  // directions.
  wide = Grid { taps: speed.bit_taps() / 3, steps: 16 }
  fine = Grid { taps: max(margin.taps, 1), steps: max(margin.steps, 1) }

  var best = Sighting { threshold: phy.middle_threshold }, eyeless = wires
  for grid in [wide, fine] {
    for n in 0..stride_count(max_threshold, grid.steps) {
      if best.seen == wires { return (best, eyeless) }
      threshold = Threshold.of(phy.middle_threshold + outward(n) * grid.steps) else continue
      sighting = sweep_phases(Registers { speed, threshold, wiring }, wires, grid.taps)
      eyeless &= ~sighting.seen
      if sighting.seen.count_ones() > best.seen.count_ones() { best = sighting }
    }
  }

  (best, eyeless)
}

// Returns a threshold at which all the wires pass with the delays of `settings`. It tries the
// nearest first. The delays may be off center, so it finds a window with only half of the margin.
pub fn find_threshold(settings: Registers, wires: WireSet, margin: Margin) -> Threshold? {
  stride = margin.steps + 1
  for n in 0..stride_count(max_threshold, stride) {
    threshold = Threshold.of(settings.threshold + outward(n) * stride) else continue
    if probe(Registers { ..settings, threshold }, :stress) & wires == 0 { return threshold }
  }

  none
}
