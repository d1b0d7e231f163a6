import ./phy { Pattern, Phy }
import ./rectangles { BoardWithGlitch }

// Every wire passes everywhere, except that wire 3 fails at one phase and threshold.
type BoardWithHole { phase: Int, threshold: Int, registers: Registers = Registers {} }

BoardWithHole is Phy {
  fn load(edit self, registers: Registers) { @registers = registers }

  fn run(self, _pattern: Pattern) -> WireSet {
    if @registers.phase(3) == @phase and @registers.threshold == @threshold { 0b1000 } else { 0 }
  }
}

const margin = Margin { taps: 6, steps: 5 }

// The settings that are checked have a phase of 128 and a threshold of 32.
fn check_with_hole(phase: Int, threshold: Int, wires: WireSet = 0xff) {
  with Phy = BoardWithHole { phase, threshold } { check_margins(Registers {}, wires, margin) }
}

test "one wire that fails at one of the five points is enough to refuse the settings" {
  expect check_with_hole(122, 32) fails :failed(:earlier, 0b1000)
  expect check_with_hole(134, 32) fails :failed(:later, 0b1000)
  expect check_with_hole(128, 27) fails :failed(:lower, 0b1000)
  expect check_with_hole(128, 37) fails :failed(:higher, 0b1000)
  expect check_with_hole(128, 32) fails :failed(:chosen, 0b1000)
}

test "a failure beyond the margin, or on a wire that isn't asked about, doesn't count" {
  expect check_with_hole(each(121, 135), 32) succeeds
  expect check_with_hole(128, each(26, 38)) succeeds
  expect check_with_hole(128, 32, wires: 0b0111) succeeds
}

test "a margin that runs off the end of a register isn't met"
    with Phy = BoardWithHole { phase: -1, threshold: -1 } {
  expect check_margins(Registers { threshold: each(5, 58) }, 0xff, margin) succeeds
  expect check_margins(Registers { threshold: each(4, 59) }, 0xff, margin) fails :out_of_reach
  expect check_margins(Registers { strobe_delays: [each(6, 249); 8] }, 0xff, margin) succeeds
  expect check_margins(
    Registers { strobe_delays: [each(5, 250); 8] },
    0xff,
    margin,
  ) fails :out_of_reach
}

test "a point that fails once refuses the settings, though it would pass a second try" {
  glitch = each(1..=5)
  with Phy = BoardWithGlitch { glitch } {
    expect check_margins(Registers {}, 0xff, margin) fails :failed(_, 0b1000)
    expect Phy.tests_run == glitch
  }
}
