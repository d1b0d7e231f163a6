import firmware/continuity { Faults, find_faults }
import firmware/phy { Phy }
import firmware/wires { Wire, only, whole_bus, whole_lane }
import firmware/wiring { Wiring }
import /src/board { Board }
import /src/samples { even_board }
import /src/simulator { Simulator }

fn faults_of(board: Board, seed: u64 = 1) -> Faults {
  with Phy = Simulator(board, seed) { find_faults(whole_bus(board.lane_count()), Wiring {}) }
}

test "one dead wire is named, and no other" {
  wire = each(0..64)
  expect faults_of(Board { ..even_board(8), stuck_low: [wire] }) == Faults { stuck_low: only(wire) }
  expect faults_of(Board { ..even_board(8), stuck_high: [wire] })
    == Faults { stuck_high: only(wire) }
}

test "a dead strobe is told from eight stuck wires" {
  faults =
    faults_of(Board { ..even_board(3), stuck_low: [0, 1, 2, 3, 4, 5, 6, 7], dead_strobes: [1] })
  expect faults == Faults { stuck_low: whole_lane(0), unstrobed: whole_lane(1) }
  expect [0, 1, 2].map(lane => faults.has_dead_strobe(lane)) == [false, true, false]
}

test "the worst noise and lengths don't make a working wire look dead" (
  low: List<Wire>,
  high: List<Wire>,
  seed: u64,
) {
  var board = even_board(8, jitter_ps: 1e9, noise_mv: 500.0), expected = Faults {}
  board.lanes[2].wires_mm[3] = 1e300
  board.stuck_low = low
  board.stuck_high = high.filter(wire => not low.has(wire))
  for wire in board.stuck_low { expected.stuck_low |= only(wire) }
  for wire in board.stuck_high { expected.stuck_high |= only(wire) }
  expect faults_of(board, seed) == expected
}
