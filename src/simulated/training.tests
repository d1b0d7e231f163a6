import random
import firmware/continuity { Faults }
import firmware/margin { Margin, Steps, Taps }
import firmware/phy { Pattern, Phy, Registers }
import firmware/tuning { Tuning }
import firmware/wires { LaneCount, WireSet, only }
import /src/board { Board }
import /src/oracle
import /src/samples { even_board, random_board, without_noise }
import ./bench { accepted_speed, train_as_built, train_on }

type SmallMargin = Int where 2 <= it <= 12

test "accepted settings really have the margin, and are left in the registers" (
  seed: u64,
  lanes: LaneCount,
  taps: SmallMargin,
  steps: SmallMargin,
) {
  var rng = random.new(seed)
  board = random_board(edit rng, lanes)
  run = train_on(board, Margin { taps, steps }, seed)
  :accepted(tuning) = run.training.outcome else return
  expect run.registers == tuning.settings
  for wire in 0..8 * lanes {
    expect oracle.could_pass(board, wire, tuning.settings, Margin { taps, steps })
    expect tuning.timing[wire].low + taps
      <= tuning.settings.phase(wire)
      <= tuning.timing[wire].high - taps
    expect tuning.voltage[wire].low + steps
      <= tuning.settings.threshold
      <= tuning.voltage[wire].high - steps
  }
}

fn expect_exact_edges(board: Board, tuning: Tuning) {
  Registers { speed, threshold, .. } = tuning.settings
  for wire in 0..8 * board.lanes.size {
    expect tuning.timing[wire] == oracle.timing_window(board, wire, speed, threshold)
    expect tuning.voltage[wire]
      == oracle.voltage_window(board, wire, speed, tuning.settings.phase(wire))
  }
}

test "without noise, the reported edges are the eye's own" (seed: u64) {
  var rng = random.new(seed)
  var board = even_board(2)
  for edit lane in board.lanes {
    for edit length in lane.wires_mm { length += 20.0 * rng.float() }
  }

  :accepted(tuning) = train_on(board).training.outcome else panic("the board is a healthy one")
  expect_exact_edges(board, tuning)
}

test "without noise, the edges are the eye's own on any board and with any margins" (
  seed: u64,
  lanes: LaneCount,
  taps: SmallMargin,
  steps: SmallMargin,
) {
  var rng = random.new(seed)
  board = without_noise(random_board(edit rng, lanes))
  :accepted(tuning) = train_on(board, Margin { taps, steps }).training.outcome else return
  expect_exact_edges(board, tuning)
}

// The first threshold that's chosen for this board fails its check.
test "the timing edges are those at the final threshold" {
  var board = even_board(1)
  board.lanes[0].strobe_mm = 141.0
  board.lanes[0].wires_mm = [141.0; 8]
  :accepted(tuning) = train_on(board, Margin { taps: 2, steps: 4 }).training.outcome
    else panic("the board is a healthy one")
  expect_exact_edges(board, tuning)
}

test "a dead wire stops any speed from being accepted, and the others are still trained" {
  run = train_on(Board { ..even_board(2), stuck_high: [11] })
  expect run.training.diagnosis.faults == Faults { stuck_high: only(11) }
  expect run.training.survey.wires == 0xffff & ~only(11)
  expect run.training.outcome is :incomplete(tuning)
    and tuning.settings.speed == accepted_speed(even_board(2))
}

test "a working wire that's out of the delay lines' reach is left out, but isn't called dead" {
  var board = even_board(1)
  board.lanes[0].wires_mm[4] = 300.0
  training = train_on(board).training
  expect training.diagnosis.faults == Faults {} and training.survey.wires == 0xef
  expect training.outcome is :incomplete(_)
}

test "a board with nothing alive takes only the two steady patterns" {
  run = train_on(Board { ..even_board(2), dead_strobes: [0, 1] })
  expect run.training.outcome is :no_speed and run.tests_run == 2
}

test "a margin that no speed has is rejected at each of them" {
  training = train_on(even_board(1), Margin { taps: 70, steps: 5 }).training
  expect training.outcome is :no_speed
    and training.rejections.all(rejection => rejection is not none)
}

// Its wires are alive, but each fails the stress pattern at random, whatever the registers say.
type Babble { rng: random.Rng, rarity: Int }

Babble is Phy {
  fn load(self, _registers: Registers) {}

  fn run(edit self, pattern: Pattern) -> WireSet {
    if pattern != :stress { return 0 }
    var failed = @rng.next()
    for _ in 0..@rarity { failed &= @rng.next() }
    failed
  }
}

test "training finishes when the answers make no sense" (
  seed: u64,
  rarity: u8,
  taps: Taps,
  steps: Steps,
) {
  with Phy = Babble { rng: random.new(seed), rarity: rarity % 12 } {
    expect train_as_built(u64.max_value(), Margin { taps, steps }).diagnosis.faults == Faults {}
  }
}
