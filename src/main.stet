// memtrain BOARD
//
// Puts a simulated board behind the controller, runs the firmware on it, and prints what happened.
import cli
import io
import ./board
import ./firmware/margin { Margin }
import ./firmware/phy { Phy, tap_ps, threshold_step_mv }
import ./firmware/training { train }
import ./firmware/wires
import ./report
import ./simulator { Simulator }

// Trains the memory controller of the simulated board that the JSON file BOARD describes.
data Options {
  board: cli.File,
  time_margin: MarginPs = 30,     // how much earlier and later every wire has to pass
  voltage_margin: MarginMv = 60,  // how much lower and higher every wire has to pass
  seed: u64 = 1,                  // the seed of the board's noise
}

Options is cli.Cli {
  board as "BOARD"
  time_margin as "--time-margin PS"
  voltage_margin as "--voltage-margin MV"
}

type MarginPs = Int where 0 <= it <= margin.max_taps * tap_ps
type MarginMv = Int where 0 <= it <= margin.max_steps * threshold_step_mv

fn required_margin(ps: MarginPs, mv: MarginMv) -> Margin {
  // Rounding to whole taps and steps never gives less than was asked for, or a whole one more.
  claim ps <= result.taps * tap_ps < ps + tap_ps
  claim mv <= result.steps * threshold_step_mv < mv + threshold_step_mv

  Margin { taps: ps.ceil_div(tap_ps), steps: mv.ceil_div(threshold_step_mv) }
}

const exit_no_speed: u8 = 1
const exit_bad_input: u8 = 2

fn main() -> u8 {
  options = cli.read<Options>("memtrain") catch e { return cli.report(e) }
  source = io.read(options.board.path()) catch e {
    return io.report(exit_bad_input, "memtrain: {e}")
  }

  layout = board.parse(source) catch e {
    return io.report(exit_bad_input, "memtrain: {options.board}: {e}")
  }

  bus = wires.whole_bus(layout.lane_count())
  var simulator = Simulator(layout, options.seed)
  required = required_margin(options.time_margin, options.voltage_margin)
  trained = with Phy = edit simulator { train(bus, required) }
  Console.print(report.training_report(trained, bus, required, simulator.tests_run))

  if trained.outcome is :accepted(_) { 0 } else { exit_no_speed }
}
