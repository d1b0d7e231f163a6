// Dead wires that are repaired with spares, at the first boot and at later ones.
import server/scenarios { CommandResult }
import /src/board { Board }
import ./boards { dead_spare, dead_wire, healthy }
import ./machine { boot, on_machine }
import ./printed { changed, repaired, summary }

test "a spare that no repair calls for changes nothing, even if it's dead" with scenarios {
  board = Board { ..healthy(), dead_spares: each([], [0, 1]) }
  on_machine(() => {
    expect boot(board, "--settings s") == CommandResult {
      stdout: """
        Margins at 6400 MT/s, with the threshold at 415 mV:
        wire taps      early and late ps, 5 a column       low and high mV, 45 a column
        DQS0   92
         DQ0   22  40  ....--======|======--....  40  285  ......----==|==-----..... 345
         DQ1   13  35  .....-======|======--....  40  225  .......---==|==---....... 255
         DQ2   17  40  ....--======|======--....  40  270  ......----==|==-----..... 315
         DQ3    6  35  .....-======|======--....  40  210  ........--==|==--........ 210
         DQ4   25  40  ....--======|======---...  45  300  ......----==|==------.... 360
         DQ5   15  40  ....--======|======--....  40  255  .......---==|==----...... 285
         DQ6   10  35  .....-======|======--....  40  225  .......---==|==---....... 240
         DQ7   19  40  ....--======|======--....  40  285  ......----==|==-----..... 330
        DQS1   92
         DQ8   21  40  ....--======|======---...  45  300  ......----==|==-------... 405
         DQ9   13  40  ....--======|======---...  45  285  ......----==|==-----..... 345
         DQ10  23  45  ...---======|======---...  45  300  ......----==|==-------... 420
         DQ11  15  40  ....--======|======--....  40  300  ......----==|==------.... 390
         DQ12   8  40  ....--======|======--....  40  270  ......----==|==-----..... 315
         DQ13  18  40  ....--======|======---...  45  300  ......----==|==------.... 390
         DQ14  13  40  ....--======|======--....  40  300  ......----==|==------.... 375
         DQ15  22  40  ....--======|======---...  45  300  ......----==|==-------... 420
        Key: | chosen  = required  - spare  . fails  x required, but fails  + or more

        Accepted 6400 MT/s after 82 pattern tests.
        Saved the settings.

        """,
    }
  })
}

// The spare's best delay is within the margin of the point at which DQ5 failed the saved settings.
test "a wire that dies is replaced by its lane's spare" with scenarios {
  on_machine(() => {
    expect boot(healthy(), "--settings s").exit_code == 0
    expect boot(dead_wire(), "--settings s") == CommandResult {
      stdout: """
        Rejected the saved settings: DQ5 failed at the early margin.
        Dead wire: DQ5 is stuck low.
        Repaired: DQ5 runs on spare SP0.

        Margins at 6400 MT/s, with the threshold at 415 mV:
        wire taps      early and late ps, 5 a column       low and high mV, 45 a column
        DQS0   92
         DQ0   22  40  ....--======|======--....  40  285  ......----==|==-----..... 345
         DQ1   13  35  .....-======|======--....  40  225  .......---==|==---....... 255
         DQ2   17  40  ....--======|======--....  40  270  ......----==|==-----..... 315
         DQ3    6  35  .....-======|======--....  40  210  ........--==|==--........ 210
         DQ4   25  40  ....--======|======---...  45  300  ......----==|==------.... 360
         DQ5   20  40  ....--======|======--....  40  270  ......----==|==-----..... 330
         DQ6   10  35  .....-======|======--....  40  225  .......---==|==---....... 240
         DQ7   19  40  ....--======|======--....  40  285  ......----==|==-----..... 330
        DQS1   92
         DQ8   21  40  ....--======|======---...  45  300  ......----==|==-------... 405
         DQ9   13  40  ....--======|======---...  45  285  ......----==|==-----..... 345
         DQ10  23  45  ...---======|======---...  45  300  ......----==|==-------... 420
         DQ11  15  40  ....--======|======--....  40  300  ......----==|==------.... 390
         DQ12   8  40  ....--======|======--....  40  270  ......----==|==-----..... 315
         DQ13  18  40  ....--======|======---...  45  300  ......----==|==------.... 390
         DQ14  13  40  ....--======|======--....  40  300  ......----==|==------.... 375
         DQ15  22  40  ....--======|======---...  45  300  ......----==|==-------... 420
        Key: | chosen  = required  - spare  . fails  x required, but fails  + or more

        Accepted 6400 MT/s after 83 pattern tests.
        Saved the settings.

        """,
    }
  })
}

test "a dead spare is named, and repairs nothing" with scenarios {
  on_machine(() => {
    run = boot(dead_spare(), "--settings s")
    expect run.exit_code == 1
      and summary(run) == [
        "Dead wire: DQ5 is stuck low.",
        "Dead wire: spare SP0.",
        "No speed was accepted after 82 pattern tests. The other wires pass at 6400 MT/s.",
      ]
  })
}

test "a wire or a spare that's alive but out of reach is left where it is" with scenarios {
  on_machine(() => {
    var board = dead_wire()
    board.lanes[0].spare_mm = 300.0
    board.lanes[1].wires_mm[2] = 300.0
    run = boot(board, "--settings s")
    expect run.exit_code == 1
      and summary(run)[..3] == [
        "Dead wire: DQ5 is stuck low.",
        "Repaired: DQ5 runs on spare SP0.",
        "Alive, but no passing region was found: DQ5, DQ10.",
      ]
  })
}

test "a saved repair is checked with nine tests, and its dead wire is named again" with scenarios {
  on_machine(() => {
    expect boot(dead_wire(), "--settings s").exit_code == 0
    expect boot(dead_wire(), "--settings s") == CommandResult {
      stdout: "{repaired}\nAccepted the saved settings for 6400 MT/s after 9 pattern tests.\n",
    }
  })
}

// Each takes just the tests of a first boot, so the steady patterns aren't run twice.
test "a board that's mended, or needs other repairs, is trained afresh" with scenarios {
  var no_spare = dead_wire()
  no_spare.lanes[0].spare_mm = none
  board = each(
    healthy(),
    dead_spare(),
    no_spare,
    Board { ..healthy(), stuck_low: [6] },
    Board { ..healthy(), stuck_low: [5, 6] },
    Board { ..healthy(), stuck_low: [5, 13] },
  )
  on_machine(() => {
    first = boot(board, "--settings s --retrain")
    expect boot(dead_wire(), "--settings s --retrain").exit_code == 0
    expect boot(board, "--settings s") == CommandResult { ..first, stdout: changed + first.stdout }
  })
}

test "saved settings with the right repairs still have to pass their check" with scenarios {
  on_machine(() => {
    expect boot(dead_wire(), "--settings s").exit_code == 0

    var board = dead_wire()
    board.lanes[0].spare_mm = 56.0
    expect boot(board, "--settings s").stdout
      .starts_with("Rejected the saved settings: DQ5 failed at the early margin.\n{repaired}\n")
    expect boot(board, "--settings s").stdout.ends_with("6400 MT/s after 9 pattern tests.\n")

    // Two dead wires in another lane call for no new repair.
    run = boot(Board { ..board, stuck_high: [8, 9] }, "--settings s")
    expect run.exit_code == 1
    expect summary(run)[0] == "Rejected the saved settings: DQ8-DQ9 failed at the early margin."
  })
}
