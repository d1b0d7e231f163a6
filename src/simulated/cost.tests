// Holds training to the number of pattern tests that it takes today, with about 5% to spare.
import random
import firmware/margin { Margin }
import /src/board { Board }
import /src/samples { even_board, skewed_board }
import ./bench { train_on, usual }

const board_count = 30

data Cost { mean: Int, most: Int }

// The seeds are fixed, so the counts change only when the firmware or the simulator does.
fn cost(margin: Margin, draw_board: fn(edit random.Rng) -> Board) -> Cost {
  counts = List.filled_by(board_count, seed => {
    var rng = random.new(seed)
    Int(train_on(draw_board(edit rng), margin, u64(seed)).tests_run)
  })

  Cost { mean: counts.sum() / board_count, most: counts.max() else panic("there are boards") }
}

fn Cost.expect_within(self, mean: Int, most: Int) {
  expect @mean <= mean
  expect @most <= most
}

// An unlucky run has to correct an edge, and then starts its checks again.
test "a full bus takes about a hundred tests" {
  board = even_board(8, jitter_ps: 20.0, noise_mv: 40.0)
  counts = List.filled_by(20, seed => train_on(board, usual, u64(seed)).tests_run)
  expect counts.sum() <= 95 * counts.size
  expect counts.all(count => count <= 115)
}

test "a board with ordinary skew takes little over a hundred tests, however wide its bus is" {
  (lanes, mean, most) = each((1, 107, 123), (2, 115, 133), (4, 120, 154), (8, 122, 154))
  cost(usual, (edit rng) => skewed_board(edit rng, lanes)).expect_within(mean, most)
}

test "training takes 100 to 200 tests with other margins than the usual ones" {
  (taps, steps, mean, most) = each(
    (0, 0, 165, 188),
    (2, 16, 114, 136),
    (16, 2, 143, 149),
    (40, 4, 160, 164),
    (58, 4, 115, 118),
  )
  cost(Margin { taps, steps }, (edit rng) => skewed_board(edit rng, 8)).expect_within(mean, most)
}

// Such wires can't all be tested at the middles of their brackets at once.
test "wires that are further apart than their delay lines reach take some hundreds of tests" {
  cost(usual, (edit rng) => skewed_board(edit rng, 8, spread_mm: 35.0)).expect_within(385, 698)
}

type Damage = stuck_wires | dead_strobe | long_wire | long_strobe

fn damaged_board(edit rng: random.Rng, damage: Damage) -> Board {
  var board = skewed_board(edit rng, 8)
  lane = rng.below(8)
  match damage {
    :stuck_wires => {
      board.stuck_low = [rng.below(32)]
      board.stuck_high = [32 + rng.below(32)]
    }
    :dead_strobe => board.dead_strobes = [lane]
    :long_wire => board.lanes[lane].wires_mm[rng.below(8)] += 250.0
    :long_strobe => board.lanes[lane].strobe_mm += 70.0
  }

  board
}

test "a dead wire or strobe costs no more tests than a working one" {
  damage = each(Damage.stuck_wires, :dead_strobe)
  cost(usual, (edit rng) => damaged_board(edit rng, damage)).expect_within(122, 154)
}

// The whole grid is searched for a wire that's never seen, and an eye that's cut off by the end of
// the delay lines is searched for at each speed.
test "an eye that's out of reach, or partly so, takes about a thousand tests" {
  (damage, mean, most) = each((Damage.long_wire, 957, 988), (Damage.long_strobe, 1292, 2092))
  cost(usual, (edit rng) => damaged_board(edit rng, damage)).expect_within(mean, most)
}
