// What the trainer should find, worked out by looking at the simulated eyes and trying every
// setting. It shares no code with the firmware's search.
import firmware/edges { Window }
import firmware/margin { Margin }
import firmware/phy { Phase, Registers, Speed, Threshold }
import ./board { Board }
import ./simulator { Eye, Noise, least_noise }

const worst = Noise { jitter: 1.0, voltage: 1.0 }
const mildest = Noise { jitter: least_noise, voltage: least_noise }

fn is_open(eye: Eye, phase: Int, threshold: Int, noise: Noise) -> Bool {
  eye.is_open_at(
    Phase.of(phase) else return false,
    Threshold.of(threshold) else return false,
    noise,
  )
}

fn has_margin(eye: Eye, phase: Int, threshold: Int, margin: Margin, noise: Noise) -> Bool {
  is_open(eye, phase, threshold, noise)
    and is_open(eye, phase - margin.taps, threshold, noise)
    and is_open(eye, phase + margin.taps, threshold, noise)
    and is_open(eye, phase, threshold - margin.steps, noise)
    and is_open(eye, phase, threshold + margin.steps, noise)
}

// Whether this wire has the margin with these settings, when the noise is as mild as it gets.
pub fn could_pass(board: Board, wire: Int, settings: Registers, margin: Margin) -> Bool {
  phase = settings.strobe_delays[wire / 8] - settings.wire_delays[wire]
  has_margin(Eye(board, wire, settings.speed), phase, settings.threshold, margin, mildest)
}

fn lane_can_run(board: Board, lane: Int, speed: Speed, threshold: Int, margin: Margin) -> Bool {
  var strobes = List.filled_by(256 - 2 * margin.taps, n => margin.taps + n)
  for wire in 8 * lane..8 * lane + 8 {
    eye = Eye(board, wire, speed)
    passes = List.filled_by(287, n => has_margin(eye, n - 31, threshold, margin, worst))
    strobes.retain(strobe => passes[strobe..strobe + 32].has(true))
    if strobes.is_empty() { return false }
  }

  true
}

// Whether some settings give every wire this margin, even in the worst noise.
pub fn can_run(board: Board, speed: Speed, margin: Margin) -> Bool {
  lanes = List.filled_by(board.lanes.size, lane => lane)
  for threshold in 0..64 {
    if lanes.all(lane => lane_can_run(board, lane, speed, threshold, margin)) { return true }
  }

  false
}

fn open_window(first: Int, last: Int, is_open_at: fn(Int) -> Bool) -> Window? {
  open = List.filled_by(last - first + 1, n => first + n).filter(point => is_open_at(point))
  Window { low: try open.min(), high: try open.max() }
}

pub fn timing_window(board: Board, wire: Int, speed: Speed, threshold: Int) -> Window? {
  open_window(-31, 255, phase => is_open(Eye(board, wire, speed), phase, threshold, worst))
}

pub fn voltage_window(board: Board, wire: Int, speed: Speed, phase: Int) -> Window? {
  open_window(0, 63, threshold => is_open(Eye(board, wire, speed), phase, threshold, worst))
}
