// On a noisy board, a point that has failed may pass the next time. That doesn't make it good.
import random
import firmware/boot { boot }
import firmware/diagnosis { Fallbacks }
import firmware/margin { Margin }
import firmware/phy { Pattern, Phy, Registers }
import firmware/wires { LaneCount, Wire, WireSet, has, only, whole_bus }
import /src/board { Board }
import /src/samples { lane_layout, random_board, skewed_board }
import /src/simulator { Simulator }
import ./bench { usual }

// A simulated board that keeps the registers and the answer of each stress test. Each of `glitches`
// makes a wire fail the stress test with that number, wherever it's sampled.
data Recorder {
  simulator: Simulator,
  glitches: Map<Int, Wire> = Map(),
  tests: List<(Registers, WireSet)> = [],
}

Recorder is Phy {
  fn load(edit self, registers: Registers) {
    with Phy = edit @simulator { Phy.load(registers) }
  }

  fn run(edit self, pattern: Pattern) -> WireSet {
    var failed = with Phy = edit @simulator { Phy.run(pattern) }
    if pattern != :stress { return failed }
    if @glitches.get(@tests.size) is some(wire) { failed |= only(wire) }
    @tests.push((@simulator.registers, failed))
    failed
  }
}

// Boots the board, and expects that no wire has failed within the margin of what it accepts.
fn Recorder.boot(edit self, board: Board, margin: Margin, saved: Registers?) -> Registers? {
  booted = with Phy = edit self {
    boot(saved, whole_bus(board.lane_count()), Fallbacks {}, margin)
  }

  settings = try booted.settings()
  for (tested, failed) in @tests {
    if tested.speed != settings.speed { continue }
    steps = (tested.threshold - settings.threshold).abs()
    for wire in 0..8 * board.lanes.size {
      if not has(failed, wire) { continue }
      taps = (tested.phase(wire) - settings.phase(wire)).abs()
      expect not (steps == 0 and taps <= margin.taps)
      expect not (taps == 0 and steps <= margin.steps)
    }
  }

  settings
}

fn boot_without_failure(
  board: Board,
  seed: Int,
  margin: Margin = usual,
  saved: Registers? = none,
) -> Registers {
  var recorder = Recorder { simulator: Simulator(board, u64(seed)) }
  recorder.boot(board, margin, saved) else panic("the board is a healthy one")
}

fn ordinary_board(seed: Int) -> Board {
  var rng = random.new(seed)
  skewed_board(edit rng, 1 + seed % 8)
}

// The first fails the quick test of its margin, and the second fails while other wires' edges are
// being found.
test "a wire that has failed at the margin in training isn't accepted there" {
  seed = each(1032, 28)
  _ = boot_without_failure(ordinary_board(seed), seed)
}

test "no wire of a thousand boards is accepted where it failed, at the first boot or later ones" {
  margin = each(usual, Margin { taps: 14, steps: 2 })
  for seed in 0..1000 {
    board = ordinary_board(seed)
    saved = boot_without_failure(board, seed, margin)
    for later in 1..=8 { _ = boot_without_failure(board, seed + later, margin, saved) }
  }
}

test "a wire that fails the saved settings' check isn't trained back to the same point" {
  board = ordinary_board(743)
  _ = boot_without_failure(board, 744, saved: boot_without_failure(board, 743))
}

test "a wire that has failed while its edges were measured isn't accepted there" {
  (lane, taps, steps, seed) = each(
    (lane_layout(58.0, [86.0, 70.0, 52.0, 66.0, 66.0, 54.0, 70.0, 82.0], 16.0, 44.0), 2, 1, 432),
    (
      lane_layout(302.0, [309.0, 298.6, 296.8, 306.2, 307.2, 306.2, 307.6, 298.6], 13.0, 54.0),
      6,
      4,
      6413,
    ),
    (lane_layout(64.0, [67.0, 70.0, 80.0, 78.0, 62.0, 68.0, 63.0, 66.0], 14.0, 45.0), 0, 0, 36_876),
  )
  _ = boot_without_failure(Board { lanes: [lane] }, seed, Margin { taps, steps })
}

test "a wire that has failed a margin check isn't accepted there, however the settings move" {
  lane = lane_layout(66.0, [63.0, 64.0, 80.0, 65.0, 67.0, 71.0, 74.0, 74.0], 153.0, 229.0)
  _ = boot_without_failure(Board { lanes: [lane] }, 20_014, Margin { taps: 2, steps: 0 })
}

// Real noise seldom fails a point that then passes fifteen tests, and a glitch nearly always does.
test "no failure is forgotten, in whichever test of a boot it comes" (seed: u64, lanes: LaneCount) {
  var rng = random.new(seed)
  board = random_board(edit rng, lanes)
  margin = Margin { taps: rng.between(2, 40), steps: rng.between(1, 12) }
  var first = Recorder { simulator: Simulator(board, seed) }
  trained = first.boot(board, margin, none)
  for _ in 0..20 {
    var recorder = Recorder { simulator: Simulator(board, rng.next()) }
    for _ in 0..=rng.below(3) {
      recorder.glitches[rng.below(first.tests.size + 1)] = rng.below(8 * lanes)
    }

    saved = if rng.below(4) == 0 { trained } else { none }
    if saved is not none { recorder.glitches[rng.below(5)] = rng.below(8 * lanes) }
    _ = recorder.boot(board, margin, saved)
  }
}
