import ./rectangles { BoardWithGlitch }

// Wire 3 has failed at a phase of 122 and a threshold of 32, and has passed there since.
fn check_at(phase: Int, threshold: Int, wires: WireSet = 0xff) {
  with Phy = BoardWithGlitch { glitch: 1 } {
    with Phy, Failures = FailureLog(0xff) {
      for _ in 0..2 {
        _ = phy.probe(Registers { strobe_delays: [122; 8] }, :stress)
      }

      settings = Registers { threshold, strobe_delays: [phase; 8] }
      check_history(settings, wires, Margin { taps: 6, steps: 4 })
    }
  }
}

test "settings whose margin reaches a failure fall short on that side" {
  expect check_at(each(128, 123, 122), 32) fails :failed(:earlier, 0b1000)
  expect check_at(each(116, 121), 32) fails :failed(:later, 0b1000)
  expect check_at(122, each(36, 33)) fails :failed(:lower, 0b1000)
  expect check_at(122, each(28, 31)) fails :failed(:higher, 0b1000)
}

test "a failure beyond the margin, or on a wire that isn't asked about, doesn't count" {
  expect check_at(each(129, 115), 32) succeeds
  expect check_at(122, each(37, 27)) succeeds
  expect check_at(123, 33) succeeds
  expect check_at(122, 32, wires: 0b0111) succeeds
}
