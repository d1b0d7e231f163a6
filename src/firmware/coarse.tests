import ./edges { Window }
import ./phy { Phy }
import ./rectangles { Rectangle, RectangleBoard }

const required = Margin { taps: 6, steps: 5 }

fn Window.holds(self, point: Int) -> Bool { @low <= point <= @high }

test "wide eyes near the nominal phase are found by the first test" {
  eyes = List.filled(8, Rectangle { phases: Window { low: 70, high: 170 } })
  with Phy = RectangleBoard { eyes } {
    expect find_eyes(:mt1600, Wiring {}, 0xff, required).0.seen == 0xff
    expect Phy.tests_run == 1
  }
}

test "an eye with room for half of the margin is found anywhere" (
  phase: Phase,
  threshold: Threshold,
  speed: Speed,
) {
  low_phase = min(phase, max_phase - 6)
  low_threshold = min(threshold, max_threshold - 4)
  small = Rectangle {
    phases: Window { low: low_phase, high: low_phase + 6 },
    thresholds: Window { low: low_threshold, high: low_threshold + 4 },
  }

  eyes = [Rectangle { phases: Window { low: 200, high: 230 } }, small]
  (sighting, _) = with Phy = RectangleBoard { eyes } { find_eyes(speed, Wiring {}, 0b11, required) }
  expect sighting.seen == 0b11 and small.thresholds.holds(sighting.threshold)
  expect eyes[0].phases.holds(sighting.phases[0]) and small.phases.holds(sighting.phases[1])
}

test "a wire with no eye is left out, and the others are still found" {
  open = Rectangle { phases: Window { low: 0, high: 50 }, thresholds: Window { low: 3, high: 9 } }
  shut = Rectangle { phases: Window { low: 1, high: 0 } }
  with Phy = RectangleBoard { eyes: [open, shut, open] } {
    (sighting, eyeless) = find_eyes(:mt1600, Wiring {}, 0b111, required)
    expect sighting.seen == 0b101 and eyeless == 0b010
  }
}

test "a shared window of thresholds with half of the margin is found from anywhere" (
  start: Threshold,
) {
  low = each(0, 20, 58)
  phases = Window { low: 128, high: 128 }
  eyes = [
    Rectangle { phases, thresholds: Window { low, high: 63 } },
    Rectangle { phases, thresholds: Window { low: 0, high: low + 5 } },
  ]

  with Phy = RectangleBoard { eyes } {
    expect find_threshold(Registers { threshold: start }, 0b11, required) is some(found)
      and low <= found <= low + 5
    expect Phy.tests_run <= 11
    expect find_threshold(Registers { threshold: start }, 0b111, required) is none
  }
}
