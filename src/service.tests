// Boots boards that have dead or weak wires, through the real main.
import server/scenarios { CommandResult, read_file_bytes, write_file }
import ./board { Board }
import ./command/machine { boot, on_machine }
import ./samples { lane_layout }

fn healthy() -> Board {
  Board {
    lanes: [
      lane_layout(52.0, [48.0, 55.0, 51.5, 60.0, 46.0, 53.0, 57.0, 50.0], spare_mm: 49.0),
      lane_layout(44.0, [41.0, 47.0, 39.0, 45.0, 50.0, 43.0, 46.5, 40.0], spare_mm: 45.0),
    ],
  }
}

fn dead_wire() -> Board { Board { ..healthy(), stuck_low: [5] } }

fn dead_spare() -> Board { Board { ..dead_wire(), dead_spares: [0] } }

// The report's lines, without the diagram or the blank ones.
fn summary(run: CommandResult) -> List<Text> {
  run.stdout.lines()
    .filter(
      line => not ["Margins", "wire taps", "DQS", " DQ", "Key"].any(
        start => line.starts_with(start)
      )
    )
    .filter(line => not line.is_empty())
    .map(line => copy line)
}

test "a spare that no repair calls for changes nothing, even if it's dead" with scenarios {
  on_machine(() => {
    expect boot(Board { ..healthy(), dead_spares: each([], [0, 1]) }, "--settings s")
      == CommandResult {
        stdout: """
          Margins at 6400 MT/s, with the threshold at 415 mV:
          wire taps      early and late ps, 5 a column       low and high mV, 45 a column
          DQS0   92
           DQ0   22  40  ....--======|======--....  40  285  ......----==|==-----..... 345
           DQ1   13  35  .....-======|======--....  40  225  .......---==|==---....... 255
           DQ2   17  40  ....--======|======--....  40  270  ......----==|==-----..... 315
           DQ3    6  35  .....-======|======--....  40  210  ........--==|==--........ 210
           DQ4   25  40  ....--======|======---...  45  300  ......----==|==------.... 360
           DQ5   15  40  ....--======|======--....  40  255  .......---==|==----...... 285
           DQ6   10  35  .....-======|======--....  40  225  .......---==|==---....... 240
           DQ7   19  40  ....--======|======--....  40  285  ......----==|==-----..... 330
          DQS1   92
           DQ8   21  40  ....--======|======---...  45  300  ......----==|==-------... 405
           DQ9   13  40  ....--======|======---...  45  285  ......----==|==-----..... 345
           DQ10  23  45  ...---======|======---...  45  300  ......----==|==-------... 420
           DQ11  15  40  ....--======|======--....  40  300  ......----==|==------.... 390
           DQ12   8  40  ....--======|======--....  40  270  ......----==|==-----..... 315
           DQ13  18  40  ....--======|======---...  45  300  ......----==|==------.... 390
           DQ14  13  40  ....--======|======--....  40  300  ......----==|==------.... 375
           DQ15  22  40  ....--======|======---...  45  300  ......----==|==-------... 420
          Key: | chosen  = required  - spare  . fails  x required, but fails  + or more

          Accepted 6400 MT/s after 82 pattern tests.
          Saved the settings.

          """,
      }
  })
}

// The spare's best delay is within the margin of the point at which DQ5 failed the saved settings.
test "an empty settings file counts as damaged, and is replaced" with scenarios {
  on_machine(() => {
    write_file("s", "")
    run = boot(healthy(), "--settings s")
    first = boot(healthy(), "--settings s --retrain").stdout
    expect run == CommandResult { stdout: "The saved settings are damaged.\n" + first }
  })
}

test "a wire that dies is replaced by its lane's spare" with scenarios {
  on_machine(() => {
    expect boot(healthy(), "--settings s").exit_code == 0
    expect boot(dead_wire(), "--settings s") == CommandResult {
      stdout: """
        Rejected the saved settings: DQ5 failed at the early margin.
        Dead wire: DQ5 is stuck low.
        Repaired: DQ5 runs on spare SP0.

        Margins at 6400 MT/s, with the threshold at 415 mV:
        wire taps      early and late ps, 5 a column       low and high mV, 45 a column
        DQS0   92
         DQ0   22  40  ....--======|======--....  40  285  ......----==|==-----..... 345
         DQ1   13  35  .....-======|======--....  40  225  .......---==|==---....... 255
         DQ2   17  40  ....--======|======--....  40  270  ......----==|==-----..... 315
         DQ3    6  35  .....-======|======--....  40  210  ........--==|==--........ 210
         DQ4   25  40  ....--======|======---...  45  300  ......----==|==------.... 360
         DQ5   20  40  ....--======|======--....  40  270  ......----==|==-----..... 330
         DQ6   10  35  .....-======|======--....  40  225  .......---==|==---....... 240
         DQ7   19  40  ....--======|======--....  40  285  ......----==|==-----..... 330
        DQS1   92
         DQ8   21  40  ....--======|======---...  45  300  ......----==|==-------... 405
         DQ9   13  40  ....--======|======---...  45  285  ......----==|==-----..... 345
         DQ10  23  45  ...---======|======---...  45  300  ......----==|==-------... 420
         DQ11  15  40  ....--======|======--....  40  300  ......----==|==------.... 390
         DQ12   8  40  ....--======|======--....  40  270  ......----==|==-----..... 315
         DQ13  18  40  ....--======|======---...  45  300  ......----==|==------.... 390
         DQ14  13  40  ....--======|======--....  40  300  ......----==|==------.... 375
         DQ15  22  40  ....--======|======---...  45  300  ......----==|==-------... 420
        Key: | chosen  = required  - spare  . fails  x required, but fails  + or more

        Accepted 6400 MT/s after 83 pattern tests.
        Saved the settings.

        """,
    }
  })
}

test "a dead spare is named, and repairs nothing" with scenarios {
  on_machine(() => {
    run = boot(dead_spare(), "--settings s")
    expect run.exit_code == 1
      and summary(run) == [
        "Dead wire: DQ5 is stuck low.",
        "Dead wire: spare SP0.",
        "No speed was accepted after 82 pattern tests. The other wires pass at 6400 MT/s.",
      ]
  })
}

test "a wire or a spare that's alive but out of reach is left where it is" with scenarios {
  on_machine(() => {
    var board = dead_wire()
    board.lanes[0].spare_mm = 300.0
    board.lanes[1].wires_mm[2] = 300.0
    run = boot(board, "--settings s")
    expect run.exit_code == 1
      and summary(run)[..3] == [
        "Dead wire: DQ5 is stuck low.",
        "Repaired: DQ5 runs on spare SP0.",
        "Alive, but no passing region was found: DQ5, DQ10.",
      ]
  })
}

const repaired: Str = "Dead wire: DQ5 is stuck low.\nRepaired: DQ5 runs on spare SP0.\n"
const changed: Str = "Rejected the saved settings: the repairs or the lanes in use have changed.\n"

test "a saved repair is checked with nine tests, and its dead wire is named again" with scenarios {
  on_machine(() => {
    expect boot(dead_wire(), "--settings s").exit_code == 0
    expect boot(dead_wire(), "--settings s") == CommandResult {
      stdout: "{repaired}\nAccepted the saved settings for 6400 MT/s after 9 pattern tests.\n",
    }
  })
}

// Each takes just the tests of a first boot, so the steady patterns aren't run twice.
test "a board that's mended, or needs other repairs, is trained afresh" with scenarios {
  var no_spare = dead_wire()
  no_spare.lanes[0].spare_mm = none
  board = each(
    healthy(),
    dead_spare(),
    no_spare,
    Board { ..healthy(), stuck_low: [6] },
    Board { ..healthy(), stuck_low: [5, 6] },
    Board { ..healthy(), stuck_low: [5, 13] },
  )
  on_machine(() => {
    first = boot(board, "--settings s --retrain")
    expect boot(dead_wire(), "--settings s --retrain").exit_code == 0
    expect boot(board, "--settings s") == CommandResult { ..first, stdout: changed + first.stdout }
  })
}

test "saved settings with the right repairs still have to pass their check" with scenarios {
  on_machine(() => {
    expect boot(dead_wire(), "--settings s").exit_code == 0

    var board = dead_wire()
    board.lanes[0].spare_mm = 56.0
    expect boot(board, "--settings s").stdout
      .starts_with("Rejected the saved settings: DQ5 failed at the early margin.\n{repaired}\n")
    expect boot(board, "--settings s").stdout.ends_with("6400 MT/s after 9 pattern tests.\n")

    // Two dead wires in another lane call for no new repair.
    run = boot(Board { ..board, stuck_high: [8, 9] }, "--settings s")
    expect run.exit_code == 1
    expect summary(run)[0] == "Rejected the saved settings: DQ8-DQ9 failed at the early margin."
  })
}

test "a lane that can't be repaired is switched off, but only while that's allowed" with scenarios {
  on_machine(() => {
    expect boot(dead_wire(), "--settings s").exit_code == 0
    expect boot(dead_spare(), "--settings s --min-lanes 1") == CommandResult {
      stdout: """
        Rejected the saved settings: the repairs or the lanes in use have changed.
        Dead wire: DQ5 is stuck low.
        Dead wire: spare SP0.
        Switched off lane 0: DQ0-DQ7.

        Margins at 6400 MT/s, with the threshold at 430 mV:
        wire taps      early and late ps, 5 a column       low and high mV, 45 a column
        DQS1   91
         DQ8   19  45  ...---======|======---...  45  315  .....-----==|==------.... 390
         DQ9   12  40  ....--======|======---...  45  300  ......----==|==-----..... 330
         DQ10  22  45  ...---======|======---...  45  315  .....-----==|==-------... 405
         DQ11  14  45  ...---======|======---...  45  315  .....-----==|==------.... 375
         DQ12   8  40  ....--======|======---...  45  270  ......----==|==----...... 300
         DQ13  17  45  ...---======|======---...  45  315  .....-----==|==------.... 375
         DQ14  12  45  ...---======|======---...  45  315  .....-----==|==------.... 360
         DQ15  21  45  ...---======|======---...  45  315  .....-----==|==-------... 405
        Key: | chosen  = required  - spare  . fails  x required, but fails  + or more

        Accepted 6400 MT/s on 1 of 2 lanes after 76 pattern tests.
        Saved the settings.

        """,
    }

    expect boot(dead_spare(), "--settings s") == CommandResult {
      exit_code: 1,
      stdout: """
        Rejected the saved settings: the repairs or the lanes in use have changed.
        Dead wire: DQ5 is stuck low.
        Dead wire: spare SP0.

        Margins at 6400 MT/s, with the threshold at 415 mV:
        wire taps      early and late ps, 5 a column       low and high mV, 45 a column
        DQS0   92
         DQ0   22  40  ....--======|======--....  40  285  ......----==|==-----..... 345
         DQ1   13  35  .....-======|======--....  40  225  .......---==|==---....... 255
         DQ2   17  40  ....--======|======--....  40  270  ......----==|==-----..... 315
         DQ3    6  35  .....-======|======--....  40  210  ........--==|==--........ 210
         DQ4   25  40  ....--======|======---...  45  300  ......----==|==------.... 360
         DQ6   10  35  .....-======|======--....  40  225  .......---==|==---....... 240
         DQ7   19  40  ....--======|======--....  40  285  ......----==|==-----..... 330
        DQS1   92
         DQ8   21  40  ....--======|======---...  45  300  ......----==|==-------... 405
         DQ9   13  40  ....--======|======---...  45  285  ......----==|==-----..... 345
         DQ10  23  45  ...---======|======---...  45  300  ......----==|==-------... 420
         DQ11  15  40  ....--======|======--....  40  300  ......----==|==------.... 390
         DQ12   8  40  ....--======|======--....  40  270  ......----==|==-----..... 315
         DQ13  18  40  ....--======|======---...  45  300  ......----==|==------.... 390
         DQ14  13  40  ....--======|======--....  40  300  ......----==|==------.... 375
         DQ15  22  40  ....--======|======---...  45  300  ......----==|==-------... 420
        Key: | chosen  = required  - spare  . fails  x required, but fails  + or more

        No speed was accepted after 82 pattern tests. The other wires pass at 6400 MT/s.

        """,
    }

    expect boot(dead_spare(), "--settings s --min-lanes 1") == CommandResult {
      stdout: """
        Dead wire: DQ5 is stuck low.
        Dead wire: spare SP0.
        Switched off lane 0: DQ0-DQ7.

        Accepted the saved settings for 6400 MT/s on 1 of 2 lanes after 9 pattern tests.

        """,
    }

    expect boot(healthy(), "--settings s --min-lanes 1").stdout
      == changed + boot(healthy(), "--settings s --retrain").stdout
  })
}

fn four_lanes() -> Board {
  var board = healthy()
  board.lanes.push(
    lane_layout(63.0, [66.0, 58.0, 61.0, 70.0, 64.0, 59.0, 67.0, 62.5], spare_mm: 77.0)
  )
  board.lanes.push(
    lane_layout(40.0, [38.0, 42.0, 36.0, 41.0, 44.0, 39.0, 43.0, 37.0], spare_mm: 40.0)
  )
  Board { ..board, stuck_low: [1], stuck_high: [6, 18], dead_strobes: [1], dead_spares: [3] }
}

test "one lane is repaired while others are switched off, and a long spare costs speed"
    with scenarios {
  on_machine(() => {
    expect boot(four_lanes(), "--min-lanes 2") == CommandResult {
      stdout: """
        Dead wire: DQ1 is stuck low.
        Dead wire: DQ6 is stuck high.
        Dead wire: DQ18 is stuck high.
        Dead wire: strobe DQS1, so DQ8-DQ15 can't be tested.
        Repaired: DQ18 runs on spare SP2.
        Switched off lane 0: DQ0-DQ7.
        Switched off lane 1: DQ8-DQ15.
        Rejected 6400 MT/s: too little timing margin on DQ18-DQ19, DQ22.

        Margins at 5600 MT/s, with the threshold at 385 mV:
        wire taps      early and late ps, 5 a column       low and high mV, 45 a column
        DQS2   99
         DQ16  17  45  ...---======|======---...  45  240  .......---==|==-----..... 315
         DQ17  28  45  ...---======|======---...  45  270  ......----==|==------.... 390
         DQ18   3  40  ....--======|======---...  45  180  ........--==|==--........ 195
         DQ19  12  40  ....--======|======---...  45  210  ........--==|==----...... 270
         DQ20  20  45  ...---======|======---...  45  240  .......---==|==-----..... 330
         DQ21  27  45  ...---======|======----..  50  270  ......----==|==------.... 375
         DQ22  16  40  ....--======|======---...  45  225  .......---==|==----...... 300
         DQ23  22  45  ...---======|======---...  45  255  .......---==|==-----..... 345
        DQS3   93
         DQ24  18  55  .-----======|======-----.  55  270  ......----==|==--------.. 480
         DQ25  13  50  ..----======|======-----.  55  270  ......----==|==--------.. 465
         DQ26  21  55  .-----======|======------  60  270  ......----==|==---------. 495
         DQ27  14  50  ..----======|======-----.  55  270  ......----==|==--------.. 465
         DQ28  10  50  ..----======|======-----.  55  270  ......----==|==--------.. 450
         DQ29  17  50  ..----======|======-----.  55  270  ......----==|==--------.. 480
         DQ30  11  50  ..----======|======----..  50  270  ......----==|==--------.. 450
         DQ31  19  55  .-----======|======-----.  55  270  ......----==|==--------.. 480
        Key: | chosen  = required  - spare  . fails  x required, but fails  + or more
        Weakest: DQ18, with a voltage window of 375 mV.

        Accepted 5600 MT/s on 2 of 4 lanes after 102 pattern tests.

        """,
    }

    expect boot(four_lanes(), "--min-lanes 1") == boot(four_lanes(), "--min-lanes 2")
    refused = boot(four_lanes(), "--min-lanes 3")
    expect refused.exit_code == 1 and not refused.stdout.contains("Switched off")
    expect refused.stdout.contains("\n DQ0 ") and refused.stdout.contains("\n DQ18 ")
  })
}

test "a lane isn't switched off for a wire that's alive but out of reach" with scenarios {
  on_machine(() => {
    var board = four_lanes()
    board.lanes[3].wires_mm[0] = 300.0
    run = boot(board, "--settings s --min-lanes 1")
    expect run.exit_code == 1 and run.stdout.count("Switched off") == 2
    expect summary(run).filter(line => line.starts_with("Alive"))
      == ["Alive, but no passing region was found: DQ24."]
  })
}

test "the fewest lanes has to be from one to the number fitted" with scenarios {
  on_machine(() => {
    write_file("s", "damaged".bytes + [0])
    run = boot(healthy(), "--settings s --min-lanes {each("3", "9", "0", "-1", "1.5", "all")}")
    expect run.exit_code == 2 and run.stdout == "" and run.stderr.contains("min-lanes")
    expect read_file_bytes("s") == "damaged".bytes + [0]
    expect boot(healthy(), "--settings s --min-lanes 2").exit_code == 0
  })
}

// DQ3 is 30 mm too long, and only its lane has a spare.
fn weak_wire() -> Board {
  var board = healthy()
  board.lanes[0].wires_mm[3] = 86.0
  board.lanes[1].spare_mm = none
  board
}

test "a swap shares its two tests with a repair, and is reported after it" with scenarios {
  var board = weak_wire()
  board.lanes.push(
    lane_layout(63.0, [66.0, 58.0, 61.0, 70.0, 64.0, 59.0, 67.0, 62.5], spare_mm: 65.0)
  )
  board = Board { ..board, stuck_high: [18], dead_strobes: [1] }
  on_machine(() => {
    expect boot(board, "--swap 3 --min-lanes 2") == CommandResult {
      stdout: """
        Dead wire: DQ18 is stuck high.
        Dead wire: strobe DQS1, so DQ8-DQ15 can't be tested.
        Repaired: DQ18 runs on spare SP2.
        Swapped: DQ3 runs on spare SP0.
        Switched off lane 1: DQ8-DQ15.

        Margins at 6400 MT/s, with the threshold at 385 mV:
        wire taps      early and late ps, 5 a column       low and high mV, 45 a column
        DQS0   90
         DQ0   20  35  .....-======|======-.....  35  255  .......---==|==------.... 375
         DQ1   11  30  ......======|======-.....  35  195  ........--==|==----...... 285
         DQ2   15  35  .....-======|======-.....  35  240  .......---==|==-----..... 345
         DQ3   19  35  .....-======|======--....  40  240  .......---==|==------.... 360
         DQ4   23  35  .....-======|======--....  40  270  ......----==|==------.... 390
         DQ5   13  35  .....-======|======-.....  35  225  .......---==|==-----..... 315
         DQ6    8  30  ......======|======-.....  35  195  ........--==|==----...... 270
         DQ7   17  35  .....-======|======-.....  35  255  .......---==|==------.... 360
        DQS2   92
         DQ16  12  30  ......======|======......  30  150  .........-==|==--........ 180
         DQ17  24  30  ......======|======-.....  35  165  .........-==|==---....... 240
         DQ18  14  30  ......======|======......  30  150  .........-==|==--........ 195
         DQ19   7  30  ......======|======......  30  135  .........-==|==-......... 150
         DQ20  15  30  ......======|======......  30  165  .........-==|==--........ 210
         DQ21  22  30  ......======|======-.....  35  180  ........--==|==---....... 255
         DQ22  11  30  ......======|======......  30  150  .........-==|==--........ 180
         DQ23  17  30  ......======|======......  30  165  .........-==|==---....... 225
        Key: | chosen  = required  - spare  . fails  x required, but fails  + or more

        Accepted 6400 MT/s on 2 of 3 lanes after 88 pattern tests.

        """,
    }
  })
}

test "a swap is made even if it slows the board" with scenarios {
  var board = healthy()
  board.lanes.reverse()
  board.lanes[0].spare_mm = none
  board.lanes[1].spare_mm = 90.0
  on_machine(() => {
    expect boot(board, "--swap 15") == CommandResult {
      stdout: """
        Swapped: DQ15 runs on spare SP1.
        Rejected 6400 MT/s: no setting was found at which every wire has the margin.
        Rejected 5600 MT/s: no setting was found at which every wire has the margin.
        Rejected 4800 MT/s: no setting was found at which every wire has the margin.
        Rejected 4000 MT/s: too little timing margin on DQ12, DQ15.

        Margins at 3200 MT/s, with the threshold at 445 mV:
        wire taps      early and late ps, 20 a column      low and high mV, 45 a column
        DQS0  107
         DQ0   20 130  ......----==|==----...... 135  330  .....-----==|==---------. 495
         DQ1   12 130  ......----==|==----...... 130  330  .....-----==|==--------.. 480
         DQ2   23 130  ......----==|==----...... 135  330  .....-----==|==---------. 510
         DQ3   15 130  ......----==|==----...... 135  345  .....-----==|==---------. 495
         DQ4    8 130  ......----==|==----...... 130  330  .....-----==|==--------.. 480
         DQ5   17 130  ......----==|==----...... 130  330  .....-----==|==---------. 495
         DQ6   12 130  ......----==|==----...... 130  345  .....-----==|==--------.. 480
         DQ7   22 130  ......----==|==----...... 135  345  .....-----==|==---------. 510
        DQS1  129
         DQ8   31 190  ...-------==|==-.........  70  330  .....-----==|==--------.. 480
         DQ9   31 140  .....-----==|==---....... 115  330  .....-----==|==--------.. 450
         DQ10  31 165  ....------==|==--........  95  330  .....-----==|==--------.. 465
         DQ11  27 125  ......----==|==----...... 130  330  .....-----==|==-------... 435
         DQ12  31 205  ..--------==|==..........  55  330  .....-----==|==--------.. 480
         DQ13  31 155  .....-----==|==---....... 100  330  .....-----==|==--------.. 465
         DQ14  31 130  ......----==|==----...... 130  330  .....-----==|==--------.. 450
         DQ15   0  55  ..........==|==-------... 190  285  ......----==|==----...... 300
        Key: | chosen  = required  - spare  . fails  x required, but fails  + or more
        Weakest: DQ15, with a voltage window of 585 mV.

        Accepted 3200 MT/s after 234 pattern tests.

        """,
    }
  })
}

test "a swap needs a wire that's on the board, in a lane with a spare" with scenarios {
  no_spare = "memtrain: --swap names a lane that has no spare\n"
  no_wire = "memtrain: --swap names a wire that isn't on this board\n"
  (wire, stderr) = each((8, no_spare), (15, no_spare), (16, no_wire), (64, no_wire), (-1, no_wire))
  on_machine(() => {
    write_file("s", "damaged".bytes + [0])
    expect boot(weak_wire(), "--settings s --swap {wire}") == CommandResult { exit_code: 2, stderr }
    expect read_file_bytes("s") == "damaged".bytes + [0]
  })
}

test "a swap takes one wire, by number" with scenarios {
  on_machine(() => {
    run = boot(healthy(), "--settings s --swap {each("", "DQ3", "1.5", "3,11")}")
    expect run.exit_code == 2 and run.stdout == "" and run.stderr.contains("--swap")

    // As with any option that's repeated, the last one counts.
    expect boot(healthy(), "--swap 3 --swap 11") == boot(healthy(), "--swap 11")
  })
}

test "a swap onto a dead spare names it, and leaves the wire where it is" with scenarios {
  on_machine(() => {
    run = boot(Board { ..weak_wire(), dead_spares: [0] }, "--swap 3 --min-lanes 1")
    as_built = boot(weak_wire()).stdout.replace("after 144", "after 146")
    expect run == CommandResult { stdout: "Dead wire: spare SP0.\n{as_built}" }
  })
}

test "a swap changes nothing in a lane with a dead wire or strobe" with scenarios {
  board = each(
    Board { ..weak_wire(), stuck_low: [3] },
    Board { ..weak_wire(), stuck_low: [5] },
    Board { ..weak_wire(), stuck_low: [5], dead_spares: [0] },
    Board { ..weak_wire(), stuck_low: [3, 5] },
    Board { ..weak_wire(), stuck_low: [4, 5] },
    Board { ..weak_wire(), dead_strobes: [0] },
  )
  lanes = "--min-lanes {each(1, 2)}"
  on_machine(() => { expect boot(board, "--swap 3 {lanes}") == boot(board, lanes) })
}

const swapped: Str = "Swapped: DQ3 runs on spare SP0.\n"
const checked: Str = "\nAccepted the saved settings for 6400 MT/s after 9 pattern tests.\n"

test "a swap is saved, and lasts only as long as it's asked for" with scenarios {
  as_built = """
    Rejected 6400 MT/s: no setting was found at which every wire has the margin.
    Rejected 5600 MT/s: no setting was found at which every wire has the margin.
    Rejected 4800 MT/s: no setting was found at which every wire has the margin.

    Margins at 4000 MT/s, with the threshold at 430 mV:
    wire taps      early and late ps, 15 a column      low and high mV, 45 a column
    DQS0  120
     DQ0   31 140  ...-------==|==-.........  50  315  .....-----==|==--------.. 450
     DQ1   31  95  ......----==|==----......  95  315  .....-----==|==-------... 435
     DQ2   31 115  .....-----==|==--........  70  315  .....-----==|==--------.. 450
     DQ3    0  35  ..........==|==-------... 140  165  .........-==|==-......... 165
     DQ4   31 155  ..--------==|==..........  35  315  .....-----==|==--------.. 450
     DQ5   31 105  .....-----==|==---.......  80  315  .....-----==|==-------... 435
     DQ6   29  90  ......----==|==----......  95  315  .....-----==|==-------... 420
     DQ7   31 130  ....------==|==--........  60  315  .....-----==|==--------.. 450
    DQS1  101
     DQ8   20  95  ......----==|==----......  95  315  .....-----==|==--------.. 480
     DQ9   12  95  ......----==|==----......  95  315  .....-----==|==--------.. 465
     DQ10  23  95  ......----==|==----...... 100  315  .....-----==|==---------. 495
     DQ11  15  95  ......----==|==----...... 100  315  .....-----==|==--------.. 465
     DQ12   8  95  ......----==|==----......  95  315  .....-----==|==--------.. 450
     DQ13  18  95  ......----==|==----...... 100  315  .....-----==|==--------.. 480
     DQ14  13  95  ......----==|==----......  95  315  .....-----==|==--------.. 465
     DQ15  22  95  ......----==|==----...... 100  315  .....-----==|==---------. 495
    Key: | chosen  = required  - spare  . fails  x required, but fails  + or more
    Weakest: DQ3, with a voltage window of 330 mV.

    Accepted 4000 MT/s after 144 pattern tests.
    Saved the settings.

    """
  on_machine(() => {
    expect boot(weak_wire(), "--settings s") == CommandResult { stdout: as_built }
    expect boot(weak_wire(), "--settings s --swap 3") == CommandResult {
      stdout: """
        Rejected the saved settings: the repairs or the lanes in use have changed.
        Swapped: DQ3 runs on spare SP0.

        Margins at 6400 MT/s, with the threshold at 415 mV:
        wire taps      early and late ps, 5 a column       low and high mV, 45 a column
        DQS0   90
         DQ0   20  40  ....--======|======--....  40  285  ......----==|==-----..... 345
         DQ1   11  35  .....-======|======--....  40  225  .......---==|==---....... 255
         DQ2   15  40  ....--======|======--....  40  270  ......----==|==-----..... 315
         DQ3   18  40  ....--======|======--....  40  270  ......----==|==-----..... 330
         DQ4   23  40  ....--======|======---...  45  300  ......----==|==------.... 360
         DQ5   13  40  ....--======|======--....  40  255  .......---==|==----...... 285
         DQ6    8  35  .....-======|======--....  40  225  .......---==|==---....... 240
         DQ7   17  40  ....--======|======--....  40  285  ......----==|==-----..... 330
        DQS1   92
         DQ8   21  40  ....--======|======---...  45  300  ......----==|==-------... 405
         DQ9   13  40  ....--======|======---...  45  285  ......----==|==-----..... 345
         DQ10  23  45  ...---======|======---...  45  300  ......----==|==-------... 420
         DQ11  15  40  ....--======|======--....  40  300  ......----==|==------.... 390
         DQ12   8  40  ....--======|======--....  40  270  ......----==|==-----..... 315
         DQ13  18  40  ....--======|======---...  45  300  ......----==|==------.... 390
         DQ14  13  40  ....--======|======--....  40  300  ......----==|==------.... 375
         DQ15  22  40  ....--======|======---...  45  300  ......----==|==-------... 420
        Key: | chosen  = required  - spare  . fails  x required, but fails  + or more

        Accepted 6400 MT/s after 79 pattern tests.
        Saved the settings.

        """,
    }

    expect boot(weak_wire(), "--settings s --swap 3") == CommandResult { stdout: swapped + checked }
    expect boot(weak_wire(), "--settings s") == CommandResult { stdout: changed + as_built }
  })
}

// Each takes just the tests of a first boot, so the steady patterns aren't run twice.
test "a swap that's changed, or can no longer be made, is trained afresh" with scenarios {
  (board, swap) = each(
    (healthy(), "--swap 4"),
    (healthy(), "--swap 11"),
    (dead_wire(), "--swap 3"),
    (Board { ..healthy(), dead_spares: [0] }, "--swap 3"),
  )
  on_machine(() => {
    first = boot(board, "--settings s {swap} --retrain")
    expect boot(healthy(), "--settings s --swap 3 --retrain").exit_code == 0
    expect boot(board, "--settings s {swap}") == CommandResult { stdout: changed + first.stdout }
  })
}

test "a saved swap still has to pass its check" with scenarios {
  var board = weak_wire()
  board.lanes[0].spare_mm = 56.0
  on_machine(() => {
    expect boot(weak_wire(), "--settings s --swap 3").exit_code == 0
    expect boot(board, "--settings s --swap 3").stdout
      .starts_with("Rejected the saved settings: DQ3 failed at the early margin.\n{swapped}\n")
  })
}

test "a swapped wire that dies is named, and stays on its spare once it's mended only if asked"
    with scenarios {
  on_machine(() => {
    expect boot(healthy(), "--settings s --swap 5").exit_code == 0
    expect boot(dead_wire(), each("--settings s", "--settings s --swap 5"))
      == CommandResult { stdout: repaired + checked }
    expect boot(healthy(), "--settings s --swap 5").stdout
      == "Swapped: DQ5 runs on spare SP0.\n{checked}"
    expect boot(healthy(), "--settings s").stdout
      == changed + boot(healthy(), "--settings s --retrain").stdout
  })
}

test "a swap onto a dead spare keeps the saved settings, and names the spare again" with scenarios {
  board = Board { ..healthy(), dead_spares: [0] }
  on_machine(() => {
    expect boot(board, each("--settings s", "--settings s --swap 3")).exit_code == 0
    expect boot(board, "--settings s --swap 3")
      == CommandResult { stdout: "Dead wire: spare SP0.\n{checked}" }
  })
}

// DQ10 is 30 mm too long, and pulls the threshold away from what the other lane needs.
test "the report points to the weak wire, though a rejected speed blames another" with scenarios {
  board = Board {
    lanes: [
      lane_layout(119.0, [114.0, 115.0, 110.0, 119.0, 116.0, 118.0, 121.0, 115.0], spare_mm: 115.0),
      lane_layout(72.0, [57.0, 52.0, 87.0, 59.0, 51.0, 62.0, 49.0, 58.0], spare_mm: 55.0),
    ],
  }

  on_machine(() => {
    expect boot(board) == CommandResult {
      stdout: """
        Rejected 6400 MT/s: no setting was found at which every wire has the margin.
        Rejected 5600 MT/s: no setting was found at which every wire has the margin.
        Rejected 4800 MT/s: too little timing margin on DQ6.

        Margins at 4000 MT/s, with the threshold at 415 mV:
        wire taps      early and late ps, 15 a column      low and high mV, 45 a column
        DQS0   95
         DQ0   17  70  ........--==|==--........  70  270  ......----==|==---....... 225
         DQ1   16  65  ........--==|==--........  70  270  ......----==|==--........ 210
         DQ2   23  70  ........--==|==---.......  75  270  ......----==|==---....... 240
         DQ3   10  65  ........--==|==--........  65  270  ......----==|==--........ 195
         DQ4   14  65  ........--==|==--........  65  270  ......----==|==--........ 210
         DQ5   11  65  ........--==|==--........  65  255  .......---==|==--........ 195
         DQ6    8  60  ........--==|==--........  65  255  .......---==|==--........ 180
         DQ7   16  65  ........--==|==--........  70  270  ......----==|==--........ 210
        DQS1   96
         DQ8   31  90  ......----==|==----......  90  300  ......----==|==-------... 435
         DQ9   31 125  ....------==|==--........  60  300  ......----==|==--------.. 450
         DQ10   0  40  ..........==|==------.... 130  180  ........--==|==--........ 210
         DQ11  28  90  ......----==|==----......  90  300  ......----==|==-------... 435
         DQ12  31 135  ...-------==|==-.........  50  300  ......----==|==--------.. 465
         DQ13  25  85  .......---==|==----......  90  300  ......----==|==-------... 420
         DQ14  31 145  ...-------==|==..........  40  300  ......----==|==--------.. 465
         DQ15  30  90  ......----==|==----......  90  300  ......----==|==-------... 435
        Key: | chosen  = required  - spare  . fails  x required, but fails  + or more
        Weakest: DQ10, with a voltage window of 390 mV.

        Accepted 4000 MT/s after 168 pattern tests.

        """,
    }
  })
}

test "the weakest wire is named when a swap has given way to a dead wire" with scenarios {
  on_machine(() => {
    expect boot(Board { ..weak_wire(), stuck_low: [5] }, "--swap 3") == CommandResult {
      stdout: """
        Dead wire: DQ5 is stuck low.
        Repaired: DQ5 runs on spare SP0.
        Rejected 6400 MT/s: no setting was found at which every wire has the margin.
        Rejected 5600 MT/s: no setting was found at which every wire has the margin.
        Rejected 4800 MT/s: no setting was found at which every wire has the margin.

        Margins at 4000 MT/s, with the threshold at 430 mV:
        wire taps      early and late ps, 15 a column      low and high mV, 45 a column
        DQS0  120
         DQ0   31 140  ...-------==|==-.........  50  315  .....-----==|==--------.. 450
         DQ1   31  95  ......----==|==----......  95  315  .....-----==|==-------... 435
         DQ2   31 115  .....-----==|==--........  70  315  .....-----==|==--------.. 450
         DQ3    0  35  ..........==|==-------... 140  165  .........-==|==-......... 165
         DQ4   31 155  ..--------==|==..........  35  315  .....-----==|==--------.. 450
         DQ5   31 135  ...-------==|==-.........  55  315  .....-----==|==--------.. 450
         DQ6   29  90  ......----==|==----......  95  315  .....-----==|==-------... 420
         DQ7   31 130  ....------==|==--........  60  315  .....-----==|==--------.. 450
        DQS1  101
         DQ8   20  95  ......----==|==----......  95  315  .....-----==|==--------.. 480
         DQ9   12  95  ......----==|==----......  95  315  .....-----==|==--------.. 465
         DQ10  23  95  ......----==|==----...... 100  315  .....-----==|==---------. 495
         DQ11  15  95  ......----==|==----...... 100  315  .....-----==|==--------.. 465
         DQ12   8  95  ......----==|==----......  95  315  .....-----==|==--------.. 450
         DQ13  18  95  ......----==|==----...... 100  315  .....-----==|==--------.. 480
         DQ14  13  95  ......----==|==----......  95  315  .....-----==|==--------.. 465
         DQ15  22  95  ......----==|==----...... 100  315  .....-----==|==---------. 495
        Key: | chosen  = required  - spare  . fails  x required, but fails  + or more
        Weakest: DQ3, with a voltage window of 330 mV.

        Accepted 4000 MT/s after 146 pattern tests.

        """,
    }
  })
}

test "a board that fails for voltage is drawn with the timing that it has" with scenarios {
  board = Board { lanes: [lane_layout(200.0, [200.0; 8], spare_mm: 200.0)] }
  on_machine(() => {
    expect boot(board, "--time-margin 260") == CommandResult {
      stdout: """
        Rejected 6400 MT/s: no setting was found at which every wire has the margin.
        Rejected 5600 MT/s: no setting was found at which every wire has the margin.
        Rejected 4800 MT/s: no setting was found at which every wire has the margin.
        Rejected 4000 MT/s: too little timing margin on DQ0-DQ7.
        Rejected 3200 MT/s: too little timing margin on DQ0-DQ7.
        Rejected 2400 MT/s: too little timing margin on DQ0-DQ7.

        Margins at 1600 MT/s, with the threshold at 445 mV:
        wire taps      early and late ps, 25 a column      low and high mV, 30 a column
        DQS0  137
         DQ0   15 275  .===========|===========. 280  330  .---------==|==---------. 330
         DQ1   15 275  .===========|===========. 280  330  .---------==|==---------. 330
         DQ2   15 275  .===========|===========. 280  330  .---------==|==---------. 330
         DQ3   15 275  .===========|===========. 280  330  .---------==|==---------. 330
         DQ4   15 275  .===========|===========. 280  330  .---------==|==---------. 330
         DQ5   15 275  .===========|===========. 280  330  .---------==|==---------. 330
         DQ6   15 275  .===========|===========. 280  330  .---------==|==---------. 330
         DQ7   15 275  .===========|===========. 280  330  .---------==|==---------. 330
        Key: | chosen  = required  - spare  . fails  x required, but fails  + or more
        Weakest: DQ0-DQ7, with a voltage window of 660 mV.

        Accepted 1600 MT/s after 151 pattern tests.

        """,
    }

    expect boot(board, "--time-margin 260 --voltage-margin 400") == CommandResult {
      exit_code: 1,
      stdout: """
        Rejected 6400 MT/s: no setting was found at which every wire has the margin.
        Rejected 5600 MT/s: no setting was found at which every wire has the margin.
        Rejected 4800 MT/s: no setting was found at which every wire has the margin.
        Rejected 4000 MT/s: no setting was found at which every wire has the margin.
        Rejected 3200 MT/s: no setting was found at which every wire has the margin.
        Rejected 2400 MT/s: too little timing margin on DQ0-DQ7.
        Rejected 1600 MT/s: DQ0-DQ7 failed at the low voltage margin.

        Margins at 1600 MT/s, with the threshold at 445 mV:
        wire taps      early and late ps, 25 a column
        DQS0  137
         DQ0   15 275  .===========|===========. 280
         DQ1   15 275  .===========|===========. 280
         DQ2   15 275  .===========|===========. 280
         DQ3   15 275  .===========|===========. 280
         DQ4   15 275  .===========|===========. 280
         DQ5   15 275  .===========|===========. 280
         DQ6   15 275  .===========|===========. 280
         DQ7   15 275  .===========|===========. 280
        Key: | chosen  = required  - spare  . fails  x required, but fails  + or more

        No speed was accepted after 102 pattern tests.

        """,
    }
  })
}
