// Boards that several tests of the command share.
import random
import /src/board { Board }
import /src/samples { lane_layout }

pub fn healthy() -> Board {
  Board {
    lanes: [
      lane_layout(52.0, [48.0, 55.0, 51.5, 60.0, 46.0, 53.0, 57.0, 50.0], spare_mm: 49.0),
      lane_layout(44.0, [41.0, 47.0, 39.0, 45.0, 50.0, 43.0, 46.5, 40.0], spare_mm: 45.0),
    ],
  }
}

pub fn dead_wire() -> Board { Board { ..healthy(), stuck_low: [5] } }

pub fn dead_spare() -> Board { Board { ..dead_wire(), dead_spares: [0] } }

// DQ3 is 30 mm too long, and only its lane has a spare.
pub fn weak_wire() -> Board {
  var board = healthy()
  board.lanes[0].wires_mm[3] = 86.0
  board.lanes[1].spare_mm = none
  board
}

// Kills one wire or strobe, and perhaps many. They may overlap, or fill a lane.
pub fn kill_some(edit rng: random.Rng, take board: Board) -> Board {
  lanes = board.lanes.size
  for _ in 0..=rng.below([1, 4, 40][rng.below(3)]) {
    wire = rng.below(8 * lanes)
    match rng.below(7) {
      0 => board.dead_strobes.push(wire / 8)
      1..=3 => if not board.stuck_high.has(wire) { board.stuck_low.push(wire) }
      else => if not board.stuck_low.has(wire) { board.stuck_high.push(wire) }
    }
  }

  board
}
