// Looks again, more carefully, at a speed that may have been lost to noise. Noise blurs the edges
// that a bisection finds, so the first try can miss the middle of an eye, or stop at a threshold
// that only seemed to leave room.
part of tuning

// Short wires with ordinary noise lose up to this many taps of each bit, and the first try is
// enough for them.
const ordinary_loss = 20

// An edge is trusted once it has passed this many tests running.
const firm_passes = 10

// The doubt that it takes to look again at a try that was a tap short of the margin: one tap to
// make that up, and one to spare.
const one_tap_short = 2

// Returns how many taps or steps of margin a try may have missed. Both blur and a poor threshold
// narrow an eye, so this grows with what the narrowest one lost in the survey.
fn Survey.doubt(self) -> Size {
  var loss = ordinary_loss
  for wire, window in @timing {
    if has(@wires, wire) and not window.is_cut_off() {
      loss = max(loss, @settings.speed.bit_taps() - (window.high - window.low))
    }
  }

  // Each of the two edges bears half of the loss. As a rule of thumb, half of that is really gone,
  // and the other half is blur, anywhere in which a bisection may have stopped.
  (loss - ordinary_loss) / 4
}

// Whether a lane is skewed, and lossier wires than its own have held down the shared thresholds.
fn is_skew_held_down(known: Survey, start: Registers, thresholds: VoltageWindow) -> Bool {
  skewed = known.wires & ~known.centered()
  to_first_failure = u8(max(thresholds.high + 1 - start.threshold, 0))
  skewed != 0 and Failures.within(start, :higher, to_first_failure) & skewed == 0
}

// Whether these windows would have a tap to spare, if they had `doubt` more on each side.
fn may_have_room(timing: Windows, wires: WireSet, margin: Margin, doubt: Size) -> Bool {
  short_when_aligned(wires, timing, (margin.taps + 1 - doubt).clamp(0, max_taps)) == 0
}

// Tests both ends of a timing margin, and cuts what fails from the windows. Returns whether it all
// passed.
fn test_timing(settings: Registers, wires: WireSet, taps: Taps, edit timing: Windows) -> Bool {
  var has_passed = true
  for point in [Point.earlier, :later] {
    failed = failures_at(settings, Margin { taps, steps: 0 }, point) catch _ { return false }
    for wire, phase in settings.phases() {
      if not has(failed & wires, wire) { continue }
      timing[wire].cut(phase + point.time.sign() * taps, Window { low: phase, high: phase })
      has_passed = false
    }
  }

  has_passed
}

// Finds the timing edges, and wears them in until the widest margin between them holds firm.
fn firm_timing(start: Registers, wires: WireSet) -> Windows {
  var timing = edges.timing_windows(start, wires, start.phases(), is_centered: true)
  for taps in reverse 1..=min(Int(start.speed.bit_taps()) / 2, max_taps) {
    var passes = 0
    for _ in 0..firm_passes {
      settings = align(start, wires, timing, taps)
      if short_of_margin(settings, wires, timing, taps) != 0 { break }
      if test_timing(settings, wires, taps, edit timing) { passes += 1 }
    }

    if passes == firm_passes { break }
  }

  timing
}

// Wears in the edges of the thresholds that all the wires share, until they hold firm too.
fn firm_thresholds(
  settings: Registers,
  wires: WireSet,
  take window: VoltageWindow,
) -> VoltageWindow {
  var passes = 0
  while window.high - window.low >= 2 and passes < firm_passes {
    decreases (window.high - window.low) * firm_passes - passes + firm_passes

    low_failed = probe(Registers { ..settings, threshold: window.low }, :stress) & wires != 0
    high_failed = probe(Registers { ..settings, threshold: window.high }, :stress) & wires != 0
    if low_failed { window.low += 1 }
    if high_failed { window.high -= 1 }
    passes = if low_failed or high_failed { 0 } else { passes + 1 }
  }

  window
}

// Looks for a threshold whose firm timing has a tap to spare. `timing` is what was found with
// `settings`.
fn find_room(
  take settings: Registers,
  take timing: Windows,
  wires: WireSet,
  margin: Margin,
) -> Measurements? {
  blurred = edges.shared_voltage_window(settings, wires)
  if blurred.high - blurred.low <= 2 * margin.steps { return none }

  thresholds = firm_thresholds(settings, wires, blurred)
  search_thresholds(thresholds, margin, tries_both_middles: true, threshold => {
    if threshold != settings.threshold {
      settings.threshold = threshold
      timing = firm_timing(settings, wires)
      settings = align(settings, wires, timing, margin.taps)
    }

    tight = tight_wires(timing, wires, margin)
    if tight != 0 { return :tight(settings, tight) }
    :room(Measurements { thresholds: thresholds_around(threshold, margin.steps), timing })
  })
}

// Returns new measurements for a speed that was rejected, if they give it room. It runs no test
// unless the first try came within its doubt of a tap and a step to spare. That try began with
// `start`, where it found these thresholds, and it left `best_fit` and `ruled_out`.
fn look_again(
  known: Survey,
  start: Registers,
  thresholds: VoltageWindow,
  best_fit: BestFit?,
  ruled_out: RuledOut,
  margin: Margin,
) -> Measurements? {
  wires = known.wires
  var doubt = known.doubt()

  // A skewed lane that only seemed to fit was never tried at the thresholds that suit it.
  if ruled_out.count > 0 and is_skew_held_down(known, start, thresholds) {
    doubt = max(doubt, one_tap_short)
  }

  if 2 * (margin.taps + 1) > start.speed.bit_taps() { return none }
  if thresholds.high - thresholds.low + doubt < 2 * (margin.steps + 1) { return none }

  // If no edges were measured, a wire was at least a tap short on both sides.
  is_near = if best_fit is some(fit) {
    may_have_room(fit.timing, wires, margin, doubt)
  } else {
    doubt >= one_tap_short
  }

  if not is_near { return none }

  settings = best_fit?.settings else start
  timing = firm_timing(settings, wires)

  // Firm edges are nearer together, so this only gives up on what's far out of reach.
  if not may_have_room(timing, wires, margin, 2 * doubt) { return none }
  find_room(align(settings, wires, timing, margin.taps), timing, wires, margin)
}
