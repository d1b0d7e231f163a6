// On a noisy board, a point that has failed may pass the next time. That doesn't make it good.
import random
import firmware/boot { boot }
import firmware/diagnosis { Fallbacks }
import firmware/margin { Margin }
import firmware/phy { Pattern, Phy, Registers }
import firmware/wires { WireSet, has, whole_bus }
import /src/board { Board }
import /src/samples { skewed_board }
import /src/simulator { Simulator }

const usual = Margin { taps: 6, steps: 4 }

// A simulated board that keeps the registers and the answer of each stress test.
data Recorder { simulator: Simulator, tests: List<(Registers, WireSet)> = [] }

Recorder is Phy {
  fn load(edit self, registers: Registers) {
    with Phy = edit @simulator { Phy.load(registers) }
  }

  fn run(edit self, pattern: Pattern) -> WireSet {
    failed = with Phy = edit @simulator { Phy.run(pattern) }
    if pattern == :stress { @tests.push((@simulator.registers, failed)) }
    failed
  }
}

// Boots the board, and expects that no wire has failed within the margin of what it accepts.
fn boot_without_failure(
  board: Board,
  seed: Int,
  margin: Margin = usual,
  saved: Registers? = none,
) -> Registers {
  var recorder = Recorder { simulator: Simulator(board, u64(seed)) }
  booted = with Phy = edit recorder {
    boot(saved, whole_bus(board.lane_count()), Fallbacks {}, margin)
  }

  settings = booted.settings() else panic("the board is a healthy one")
  for (tested, failed) in recorder.tests {
    if tested.speed != settings.speed { continue }
    steps = (tested.threshold - settings.threshold).abs()
    for wire in 0..8 * board.lanes.size {
      if not has(failed, wire) { continue }
      taps = (tested.phase(wire) - settings.phase(wire)).abs()
      expect not (steps == 0 and taps <= margin.taps)
      expect not (taps == 0 and steps <= margin.steps)
    }
  }

  settings
}

fn ordinary_board(seed: Int) -> Board {
  var rng = random.new(seed)
  skewed_board(edit rng, 1 + seed % 8)
}

// The first fails the quick test of its margin, and the second fails while other wires' edges are
// being found.
test "a wire that has failed at the margin in training isn't accepted there" {
  seed = each(1032, 28)
  _ = boot_without_failure(ordinary_board(seed), seed)
}

// The seeds are fixed, since NOTES.md doesn't promise this of every run.
test "nor is one on a thousand other boards, at the first boot or at later ones" {
  margin = each(usual, Margin { taps: 14, steps: 2 })
  for seed in 0..1000 {
    board = ordinary_board(seed)
    saved = boot_without_failure(board, seed, margin)
    for later in 1..=8 { _ = boot_without_failure(board, seed + later, margin, saved) }
  }
}

test "a wire that fails the saved settings' check isn't trained back to the same point" {
  board = ordinary_board(743)
  _ = boot_without_failure(board, 744, saved: boot_without_failure(board, 743))
}
