// memtrain BOARD
//
// Puts a simulated board behind the controller, runs the firmware on it, and prints what happened.
import cli
import io
import ./board
import ./firmware/continuity
import ./firmware/phy { Phy }
import ./firmware/wires
import ./report
import ./simulator { Simulator }

// Trains the memory controller of the simulated board that the JSON file BOARD describes.
data Options {
  board: cli.File,
  seed: u64 = 1,  // the seed of the board's noise
}

Options is cli.Cli { board as "BOARD" }

const exit_no_speed: u8 = 1
const exit_bad_input: u8 = 2

fn main() -> u8 {
  options = cli.read<Options>("memtrain") catch e { return cli.report(e) }
  source = io.read(options.board.path()) catch e {
    return io.report(exit_bad_input, "memtrain: {e}")
  }

  layout = board.parse(source) catch e {
    return io.report(exit_bad_input, "memtrain: {options.board}: {e}")
  }

  bus = wires.whole_bus(layout.lane_count())
  var simulator = Simulator(layout, options.seed)
  faults = with Phy = edit simulator { continuity.find_faults(bus) }
  for line in report.fault_lines(faults) { Console.print(line) }
  Console.print("Ran {simulator.tests_run} pattern tests.")

  if faults.unusable() == 0 { 0 } else { exit_no_speed }
}
