// Wire 1 failed at a phase of 122 and a threshold of 32.
const refusal = Refusal { settings: Registers {}, point: :earlier, wires: 0b10 }

fn check_at(phase: Int, threshold: Int, speed: phy.Speed = :mt1600) {
  settings = Registers { speed, threshold, strobe_delays: [phase; 8] }
  refusal.check(settings, 0xff, Margin { taps: 6, steps: 4 })
}

test "settings whose margin reaches the failure fall short on that side" {
  expect check_at(each(128, 123), 32) fails :failed(:earlier, 0b10)
  expect check_at(each(116, 121), 32) fails :failed(:later, 0b10)
  expect check_at(122, each(36, 33)) fails :failed(:lower, 0b10)
  expect check_at(122, each(28, 31)) fails :failed(:higher, 0b10)
}

test "any others are left to the real check" {
  expect check_at(each(129, 115), 32) succeeds
  expect check_at(122, each(37, 27)) succeeds
  expect check_at(128, 33) succeeds
  expect check_at(128, 32, :mt2400) succeeds
}

test "a failure counts against the wire that had it, and not against one that takes its place" {
  margin = Margin { taps: 6, steps: 4 }
  var repaired = Registers {}
  repaired.wiring.lanes[0] = :spare_for(1)
  expect refusal.check(repaired, 0xff, margin) succeeds
  expect Refusal { ..refusal, wires: 0b110 }.check(repaired, 0xff, margin) fails :failed(_, 0b100)
  expect Refusal { ..refusal, settings: repaired }.check(repaired, 0xff, margin) fails :failed(
    _,
    0b10,
  )
}
