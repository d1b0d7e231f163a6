// Boots boards that have dead wires, through the real main.
import json
import server/scenarios { CommandResult, run_command, write_file }
import ./board { Board, LaneLayout }
import ./main

fn quiet_lane(strobe_mm: F64, wires_mm: [F64; 8], spare_mm: F64) -> LaneLayout {
  var lane = LaneLayout { strobe_mm, wires_mm: [0.0; 8], jitter_ps: 0.0, noise_mv: 0.0, spare_mm }
  for wire, length in wires_mm { lane.wires_mm[wire] = length }
  lane
}

fn healthy() -> Board {
  Board {
    lanes: [
      quiet_lane(52.0, [48.0, 55.0, 51.5, 60.0, 46.0, 53.0, 57.0, 50.0], 49.0),
      quiet_lane(44.0, [41.0, 47.0, 39.0, 45.0, 50.0, 43.0, 46.5, 40.0], 45.0),
    ],
  }
}

fn dead_wire() -> Board { Board { ..healthy(), stuck_low: [5] } }

fn dead_spare() -> Board { Board { ..dead_wire(), dead_spares: [0] } }

fn on_machine(scene: fn()) { scenarios.run(main.main, autostart: false, () => scene()) }

fn boot(board: Board, options: Str = "") -> CommandResult {
  write_file("board.json", json.encode(board))
  run_command("board.json --settings s {options}")
}

// The report's lines, without the diagram or the blank ones.
fn summary(run: CommandResult) -> List<Text> {
  run.stdout.lines()
    .filter(
      line => not ["Margins", "wire taps", "DQS", " DQ", "Key"].any(
        start => line.starts_with(start)
      )
    )
    .filter(line => not line.is_empty())
    .map(line => copy line)
}

test "a spare that no repair calls for changes nothing, even if it's dead" with scenarios {
  on_machine(() => {
    expect boot(Board { ..healthy(), dead_spares: each([], [0, 1]) }) == CommandResult {
      stdout: """
        Margins at 6400 MT/s, with the threshold at 415 mV:
        wire taps      early and late ps, 5 a column       low and high mV, 45 a column
        DQS0   92
         DQ0   22  40  ....--======|======--....  40  285  ......----==|==-----..... 345
         DQ1   13  35  .....-======|======--....  40  225  .......---==|==---....... 255
         DQ2   17  40  ....--======|======--....  40  270  ......----==|==-----..... 315
         DQ3    6  35  .....-======|======--....  40  210  ........--==|==--........ 210
         DQ4   25  40  ....--======|======---...  45  300  ......----==|==------.... 360
         DQ5   15  40  ....--======|======--....  40  255  .......---==|==----...... 285
         DQ6   10  35  .....-======|======--....  40  225  .......---==|==---....... 240
         DQ7   19  40  ....--======|======--....  40  285  ......----==|==-----..... 330
        DQS1   92
         DQ8   21  40  ....--======|======---...  45  300  ......----==|==-------... 405
         DQ9   13  40  ....--======|======---...  45  285  ......----==|==-----..... 345
         DQ10  23  45  ...---======|======---...  45  300  ......----==|==-------... 420
         DQ11  15  40  ....--======|======--....  40  300  ......----==|==------.... 390
         DQ12   8  40  ....--======|======--....  40  270  ......----==|==-----..... 315
         DQ13  18  40  ....--======|======---...  45  300  ......----==|==------.... 390
         DQ14  13  40  ....--======|======--....  40  300  ......----==|==------.... 375
         DQ15  22  40  ....--======|======---...  45  300  ......----==|==-------... 420
        Key: | chosen  = required  - spare  . fails  x required, but fails  + or more

        Accepted 6400 MT/s after 82 pattern tests.
        Saved the settings.

        """,
    }
  })
}

// The spare's best delay is within the margin of the point at which DQ5 failed the saved settings.
test "a wire that dies is replaced by its lane's spare" with scenarios {
  on_machine(() => {
    expect boot(healthy()).exit_code == 0
    expect boot(dead_wire()) == CommandResult {
      stdout: """
        Rejected the saved settings: DQ5 failed at the early margin.
        Dead wire: DQ5 is stuck low.
        Repaired: DQ5 runs on spare SP0.

        Margins at 6400 MT/s, with the threshold at 415 mV:
        wire taps      early and late ps, 5 a column       low and high mV, 45 a column
        DQS0   92
         DQ0   22  40  ....--======|======--....  40  285  ......----==|==-----..... 345
         DQ1   13  35  .....-======|======--....  40  225  .......---==|==---....... 255
         DQ2   17  40  ....--======|======--....  40  270  ......----==|==-----..... 315
         DQ3    6  35  .....-======|======--....  40  210  ........--==|==--........ 210
         DQ4   25  40  ....--======|======---...  45  300  ......----==|==------.... 360
         DQ5   20  40  ....--======|======--....  40  270  ......----==|==-----..... 330
         DQ6   10  35  .....-======|======--....  40  225  .......---==|==---....... 240
         DQ7   19  40  ....--======|======--....  40  285  ......----==|==-----..... 330
        DQS1   92
         DQ8   21  40  ....--======|======---...  45  300  ......----==|==-------... 405
         DQ9   13  40  ....--======|======---...  45  285  ......----==|==-----..... 345
         DQ10  23  45  ...---======|======---...  45  300  ......----==|==-------... 420
         DQ11  15  40  ....--======|======--....  40  300  ......----==|==------.... 390
         DQ12   8  40  ....--======|======--....  40  270  ......----==|==-----..... 315
         DQ13  18  40  ....--======|======---...  45  300  ......----==|==------.... 390
         DQ14  13  40  ....--======|======--....  40  300  ......----==|==------.... 375
         DQ15  22  40  ....--======|======---...  45  300  ......----==|==-------... 420
        Key: | chosen  = required  - spare  . fails  x required, but fails  + or more

        Accepted 6400 MT/s after 83 pattern tests.
        Saved the settings.

        """,
    }
  })
}

test "a dead spare is named, and repairs nothing" with scenarios {
  on_machine(() => {
    run = boot(dead_spare())
    expect run.exit_code == 1
      and summary(run) == [
        "Dead wire: DQ5 is stuck low.",
        "Dead wire: spare SP0.",
        "No speed was accepted after 82 pattern tests. The other wires pass at 6400 MT/s.",
      ]
  })
}

test "a wire or a spare that's alive but out of reach is left where it is" with scenarios {
  on_machine(() => {
    var board = dead_wire()
    board.lanes[0].spare_mm = 300.0
    board.lanes[1].wires_mm[2] = 300.0
    run = boot(board)
    expect run.exit_code == 1
      and summary(run)[..3] == [
        "Dead wire: DQ5 is stuck low.",
        "Repaired: DQ5 runs on spare SP0.",
        "Alive, but no passing region was found: DQ5, DQ10.",
      ]
  })
}

const repaired: Str = "Dead wire: DQ5 is stuck low.\nRepaired: DQ5 runs on spare SP0.\n"
const changed: Str = "Rejected the saved settings: the repairs or the lanes in use have changed.\n"

test "a saved repair is checked with nine tests, and its dead wire is named again" with scenarios {
  on_machine(() => {
    expect boot(dead_wire()).exit_code == 0
    expect boot(dead_wire()) == CommandResult {
      stdout: "{repaired}\nAccepted the saved settings for 6400 MT/s after 9 pattern tests.\n",
    }
  })
}

// Each takes just the tests of a first boot, so the steady patterns aren't run twice.
test "a board that's mended, or needs other repairs, is trained afresh" with scenarios {
  var no_spare = dead_wire()
  no_spare.lanes[0].spare_mm = none
  board = each(
    healthy(),
    dead_spare(),
    no_spare,
    Board { ..healthy(), stuck_low: [6] },
    Board { ..healthy(), stuck_low: [5, 6] },
    Board { ..healthy(), stuck_low: [5, 13] },
  )
  on_machine(() => {
    first = boot(board, "--retrain")
    expect boot(dead_wire(), "--retrain").exit_code == 0
    expect boot(board) == CommandResult { ..first, stdout: changed + first.stdout }
  })
}

test "saved settings with the right repairs still have to pass their check" with scenarios {
  on_machine(() => {
    expect boot(dead_wire()).exit_code == 0

    var board = dead_wire()
    board.lanes[0].spare_mm = 56.0
    expect boot(board).stdout
      .starts_with("Rejected the saved settings: DQ5 failed at the early margin.\n{repaired}\n")
    expect boot(board).stdout.ends_with("6400 MT/s after 9 pattern tests.\n")

    // Two dead wires in another lane call for no new repair.
    run = boot(Board { ..board, stuck_high: [8, 9] })
    expect run.exit_code == 1
    expect summary(run)[0] == "Rejected the saved settings: DQ8-DQ9 failed at the early margin."
  })
}
