// Boards for the other tests to use.
import ./board { Board, LaneLayout }
import ./firmware/wires { LaneCount }

// Every wire and strobe is 50 mm long.
pub fn even_board(lanes: LaneCount, jitter_ps: F64 = 0.0, noise_mv: F64 = 0.0) -> Board {
  lane = LaneLayout { strobe_mm: 50.0, wires_mm: [50.0; 8], jitter_ps, noise_mv }
  Board { lanes: List.filled(lanes, lane) }
}
