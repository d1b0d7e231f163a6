import random

fn windows_of(spans: [(Phase, Phase)]) -> Windows {
  var windows = [Window { low: 0, high: 0 }; 64]
  for wire, (low, high) in spans { windows[wire] = Window { low, high } }
  windows
}

test "wires that are near enough are each sampled in the middle" {
  settings = align(Registers {}, 0b111, windows_of([(80, 120), (100, 104), (111, 151)]), 2)
  expect [0, 1, 2].map(wire => settings.phase(wire)) == [100, 102, 131]
}

test "wires that are too far apart share the margin that's left" {
  windows = windows_of([(80, 120), (131, 171)])
  settings = align(Registers {}, 0b11, windows, 6)
  expect [0, 1].map(wire => settings.phase(wire)) == [110, 141]
  expect short_of_margin(settings, 0b11, windows, 10) == 0
  expect short_of_margin(settings, 0b11, windows, 11) == 0b11
}

test "a wire that's left out doesn't pull on its lane" {
  settings = align(Registers {}, 0b101, windows_of([(80, 120), (240, 250), (90, 130)]), 6)
  expect settings.phase(0) == 100 and settings.phase(2) == 110
}

test "the margin is met whenever trying every delay could meet it" (seed: u64) {
  var rng = random.new(seed)
  for _ in 0..20 {
    margin = Taps(rng.below(12))
    around = rng.between(-31, 255)
    spans = List.filled_by(3, _ => {
      low = (around + rng.between(-40, 10)).clamp(-31, 255)
      (Phase(low), Phase(min(low + rng.between(10, 50), 255)))
    })

    var is_possible = false
    for strobe in margin..=255 - margin {
      is_possible = is_possible or spans.all(((low, high)) => {
        max(low + margin, strobe - 31) <= min(high - margin, strobe)
      })
    }

    settings = align(Registers {}, 0b111, windows_of(spans), margin)
    expect (short_of_margin(settings, 0b111, windows_of(spans), margin) == 0) == is_possible
  }
}
