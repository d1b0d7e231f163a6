import firmware/boot { Boot, boot }
import firmware/diagnosis { Fallbacks }
import firmware/margin { Margin }
import firmware/phy { Pattern, Phy, Registers }
import firmware/wires { WireSet, only }
import /src/board { Board }
import /src/samples { even_board }
import /src/simulator { Simulator }
import ./bench { usual }

fn boot_on(board: Board, saved: Registers?, margin: Margin = usual) -> Boot {
  with Phy = Simulator(board, 1) { boot(saved, 0xffff, Fallbacks {}, margin) }
}

fn trained_settings() -> Registers {
  boot_on(even_board(2), none).settings() else panic("the board is a healthy one")
}

test "saved settings that still pass are restored with five tests"
    with Phy = Simulator(even_board(2), 1) {
  settings = trained_settings()
  expect boot(settings, 0xffff, Fallbacks {}, usual) is :restored(restored, none)
    and restored == settings
  expect Phy.tests_run == 5 and Phy.registers == settings
}

test "a board that has changed is trained again" {
  var board = even_board(2)
  board.lanes[1].wires_mm[2] = 60.0
  booted = boot_on(board, trained_settings())
  expect booted is :trained(_, some(:short(:failed(:earlier, failed)))) and failed == only(10)
  expect booted.settings() is some(settings) and settings.phase(10) > settings.phase(9)
}

test "saved settings are held to today's margin" {
  expect boot_on(even_board(2), trained_settings(), Margin { taps: 20, steps: 4 })
    is :trained(_, some(_))
}

test "a wire that has died since is named, and leaves no settings" {
  booted = boot_on(Board { ..even_board(2), stuck_low: [7] }, trained_settings())
  expect booted is :trained(training, some(_)) and training.diagnosis.faults.stuck_low == only(7)
  expect booted.settings() is none
}

// Wire 9 fails the ones, as wire 0 does unless it's repaired, and yet they pass any stress pattern.
type FickleBoard { registers: Registers = Registers {} }

FickleBoard is Phy {
  fn load(edit self, registers: Registers) { @registers = registers }

  fn run(self, pattern: Pattern) -> WireSet {
    if pattern != :ones { return 0 }
    if @registers.wiring.is_on_spare(0) { only(9) } else { only(9) | only(0) }
  }
}

test "saved settings aren't restored on a wire that's been found dead, even if it passes them"
    with Phy = FickleBoard {} {
  var saved = Registers {}, fallbacks = Fallbacks {}
  saved.wiring.lanes[0] = :spare_for(0)
  fallbacks.has_spare[0] = true
  booted = boot(saved, 0xffff, fallbacks, usual)
  expect booted is :trained(_, some(:dead(dead))) and dead == only(9)
  expect booted.settings() is none
}
