import ./rectangles { BoardWithGlitch }

const required = Margin { taps: 6, steps: 4 }

// Here and in the log below, wire 3 has failed at a phase of 122 and a threshold of 32.
const saved = SavedFailure {
  settings: Registers {},
  margin: required,
  point: :earlier,
  wires: 0b1000,
}

type Source = saved_check | log

fn check_at(source: Source, phase: Int, threshold: Int, wires: WireSet = 0xff) {
  settings = Registers { threshold, strobe_delays: [phase; 8] }
  match source {
    :saved_check => saved.check(settings, wires)
    :log => with Phy = BoardWithGlitch { glitch: 1 } {
      with Phy, Failures = FailureLog(0xff) {
        // The wire passes the second time.
        for _ in 0..2 {
          _ = phy.probe(Registers { strobe_delays: [122; 8] }, :stress)
        }

        check_history(settings, wires, required)
      }
    }
  }
}

test "settings whose margin reaches a failure fall short on that side" {
  source = each(Source.all)
  expect check_at(source, each(128, 123, 122), 32) fails :failed(:earlier, 0b1000)
  expect check_at(source, each(116, 121), 32) fails :failed(:later, 0b1000)
  expect check_at(source, 122, each(36, 33)) fails :failed(:lower, 0b1000)
  expect check_at(source, 122, each(28, 31)) fails :failed(:higher, 0b1000)
}

test "a failure beyond the margin, or on a wire that isn't asked about, doesn't count" {
  source = each(Source.all)
  expect check_at(source, each(129, 115), 32) succeeds
  expect check_at(source, 122, each(37, 27)) succeeds
  expect check_at(source, each(123, 128), 33) succeeds
  expect check_at(source, 122, 32, wires: 0b0111) succeeds
}

test "a failure of the saved settings doesn't count at another speed" {
  expect saved.check(Registers { speed: :mt2400 }, 0xff) succeeds
}

test "a failure counts against the wire that had it, and not against one that takes its place" {
  var repaired = Registers {}
  repaired.wiring.lanes[0] = :spare_for(3)
  expect saved.check(repaired, 0xff) succeeds

  two_wires = SavedFailure { ..saved, wires: 0b1100 }
  expect two_wires.check(repaired, 0xff) fails :failed(_, 0b100)

  on_the_spare = SavedFailure { ..saved, settings: repaired }
  expect on_the_spare.check(repaired, 0xff) fails :failed(_, 0b1000)
}
