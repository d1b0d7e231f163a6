// The tests in this folder put the firmware on a simulated board, without the command around it.
import firmware/diagnosis { Fallbacks, diagnose }
import firmware/margin { Margin }
import firmware/phy { Phy, Registers, Speed }
import firmware/training { Training, train }
import firmware/wires { WireSet, whole_bus }
import /src/board { Board }
import /src/simulator { Simulator }

// The command's default margins, of 30 ps and 60 mV.
pub const usual = Margin { taps: 6, steps: 4 }

// Trains as a first boot does when there's nothing to fall back on.
pub fn train_as_built(bus: WireSet, margin: Margin) -> Training {
  train(bus, diagnose(bus, Fallbacks {}), margin)
}

pub data Run { training: Training, tests_run: Size, registers: Registers }

pub fn train_on(board: Board, margin: Margin = usual, seed: u64 = 1) -> Run {
  var simulator = Simulator(board, seed)
  training = with Phy = edit simulator { train_as_built(whole_bus(board.lane_count()), margin) }
  Run { training, tests_run: simulator.tests_run, registers: simulator.registers }
}

pub fn accepted_speed(board: Board, margin: Margin = usual, seed: u64 = 1) -> Speed? {
  outcome = train_on(board, margin, seed).training.outcome
  if outcome is :accepted(tuning) { tuning.settings.speed } else { none }
}
