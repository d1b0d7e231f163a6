// Boards for the other tests to use.
import random
import firmware/wires { LaneCount }
import ./board { Amount, Board, LaneLayout }

pub fn lane_layout(
  strobe_mm: F64,
  wires_mm: [Amount; 8],
  jitter_ps: F64 = 0.0,
  noise_mv: F64 = 0.0,
  spare_mm: Amount? = none,
) -> LaneLayout {
  LaneLayout { strobe_mm, wires_mm, jitter_ps, noise_mv, spare_mm }
}

// Every wire and strobe is 50 mm long.
pub fn even_board(lanes: LaneCount, jitter_ps: F64 = 0.0, noise_mv: F64 = 0.0) -> Board {
  Board { lanes: List.filled(lanes, lane_layout(50.0, [50.0; 8], jitter_ps, noise_mv)) }
}

// Most of these are like real boards. In one of every four, the lengths or the noise are extreme.
pub fn random_board(edit rng: random.Rng, lanes: LaneCount) -> Board {
  var board = even_board(lanes)
  extreme = rng.below(16)
  base_mm = 20.0 + rng.float() * if extreme == 0 { 400.0 } else { 100.0 }
  for edit lane in board.lanes {
    shortest_mm = base_mm + rng.float() * 30.0
    spread_mm = rng.float() * if extreme == 1 { 70.0 } else { 25.0 }
    mismatch_mm = (rng.float() - 0.5) * if extreme == 2 { 240.0 } else { 30.0 }
    noisiness = if extreme == 3 { 7.0 } else { 1.0 }
    lane.strobe_mm = max(shortest_mm + mismatch_mm, 0.0)
    for edit length in lane.wires_mm { length = shortest_mm + rng.float() * spread_mm }
    lane.jitter_ps = rng.float() * 40.0 * noisiness
    lane.noise_mv = rng.float() * 70.0 * noisiness
  }

  board
}

// A board like those in boards/. The wires of a lane differ in length by up to `spread_mm`.
pub fn skewed_board(edit rng: random.Rng, lanes: LaneCount, spread_mm: F64 = 20.0) -> Board {
  var board = even_board(lanes)
  for edit lane in board.lanes {
    shortest_mm = 35.0 + rng.float() * 30.0
    lane.strobe_mm = shortest_mm + rng.float() * spread_mm
    for edit length in lane.wires_mm { length = shortest_mm + rng.float() * spread_mm }
    lane.jitter_ps = 10.0 + rng.float() * 15.0
    lane.noise_mv = 25.0 + rng.float() * 20.0
  }

  board
}

// The lanes have nothing in common. Any may be lossy, or near the limit of what its delays reach.
pub fn unlike_lanes_board(edit rng: random.Rng, lanes: LaneCount) -> Board {
  var board = even_board(lanes)
  for edit lane in board.lanes {
    shortest_mm = 20.0 + rng.float() * 250.0
    spread_mm = rng.float() * 60.0
    lane.strobe_mm = max(shortest_mm + (rng.float() - 0.7) * 120.0, 0.0)
    for edit length in lane.wires_mm { length = shortest_mm + rng.float() * spread_mm }
  }

  board
}

pub fn without_noise(take board: Board) -> Board {
  for edit lane in board.lanes {
    lane.jitter_ps = 0.0
    lane.noise_mv = 0.0
  }

  board
}

// What the report should say is dead, from the board's description alone.
pub fn dead_lines(board: Board) -> List<Text> {
  var lines = List<Text>()
  for wire in 0..8 * board.lanes.size {
    if board.dead_strobes.has(wire / 8) { continue }
    if board.stuck_low.has(wire) { lines.push("Dead wire: DQ{wire} is stuck low.") }
    if board.stuck_high.has(wire) { lines.push("Dead wire: DQ{wire} is stuck high.") }
  }

  for lane in 0..board.lanes.size {
    if board.dead_strobes.has(lane) {
      lines.push("Dead wire: strobe DQS{lane}, so DQ{8 * lane}-DQ{8 * lane + 7} can't be tested.")
    }
  }

  lines
}
