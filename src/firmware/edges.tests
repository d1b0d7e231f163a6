import random
import ./phy { Phy }
import ./rectangles { Rectangle, RectangleBoard }

// The eye can be anywhere, and is at most one bit wide at the slowest speed.
fn eye_around(edit rng: random.Rng, phase: Phase) -> Rectangle {
  before = rng.below(126)
  after = rng.below(126 - before)
  Rectangle { phases: Window { low: max(phase - before, -31), high: min(phase + after, 255) } }
}

test "each wire's timing edges are found exactly, however far apart the eyes are" (
  seed: u64,
  wires: WireSet,
) {
  var rng = random.new(seed)
  var passing: [Phase; 64] = [0; 64]
  for edit phase in passing { phase = rng.between(-31, 255) }
  eyes = passing.map(phase => eye_around(edit rng, phase))
  found = with Phy = RectangleBoard { eyes } { timing_windows(Registers {}, wires, passing) }
  for wire, eye in eyes {
    if has(wires, wire) { expect found[wire] == eye.phases }
  }
}

test "64 wires whose eyes are near each other take as few tests as one" {
  eyes = List.filled_by(64, wire => Rectangle {
    phases: Window { low: 60 + wire % 23, high: 170 + wire % 17 },
  })

  with Phy = RectangleBoard { eyes } {
    found = timing_windows(Registers {}, u64.max_value(), [128; 64])
    expect found[..] == eyes.map(eye => eye.phases)
    expect Phy.tests_run <= 14
  }
}

test "voltage edges are found exactly, for each wire and for all together" (
  seed: u64,
  threshold: Threshold,
) {
  var rng = random.new(seed)
  eyes = List.filled_by(8, _ => Rectangle {
    phases: Window { low: 128, high: 128 },
    thresholds: Window { low: rng.between(0, threshold), high: rng.between(threshold, 63) },
  })

  with Phy = RectangleBoard { eyes } {
    shared = shared_voltage_window(Registers { threshold }, 0xff)
    expect shared.low == eyes.map(eye => eye.thresholds.low).max()
    expect shared.high == eyes.map(eye => eye.thresholds.high).min()
    expect Phy.tests_run <= 12
    expect voltage_windows(Registers { threshold }, 0xff, shared)[..8]
      == eyes.map(eye => eye.thresholds)
  }
}

test "cutting a window at its far end leaves nothing" {
  window = Window { low: 10, high: 20 }
  expect window.above(19) == Window { low: 20, high: 20 } and window.above(20) is none
  expect window.below(11) == Window { low: 10, high: 10 } and window.below(10) is none
  expect window.above(3) == window and window.below(30) == window
}
