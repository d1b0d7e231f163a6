// Lanes that are switched off, and `--min-lanes`.
import server/scenarios { CommandResult, read_file_bytes, write_file }
import /src/board { Board }
import /src/samples { lane_layout }
import ./boards { dead_spare, dead_wire, healthy }
import ./machine { boot, on_machine }
import ./printed { changed, summary }

test "a lane that can't be repaired is switched off, but only while that's allowed" with scenarios {
  on_machine(() => {
    expect boot(dead_wire(), "--settings s").exit_code == 0
    expect boot(dead_spare(), "--settings s --min-lanes 1") == CommandResult {
      stdout: """
        Rejected the saved settings: the repairs or the lanes in use have changed.
        Dead wire: DQ5 is stuck low.
        Dead wire: spare SP0.
        Switched off lane 0: DQ0-DQ7.

        Margins at 6400 MT/s, with the threshold at 430 mV:
        wire taps      early and late ps, 5 a column       low and high mV, 45 a column
        DQS1   91
         DQ8   19  45  ...---======|======---...  45  315  .....-----==|==------.... 390
         DQ9   12  40  ....--======|======---...  45  300  ......----==|==-----..... 330
         DQ10  22  45  ...---======|======---...  45  315  .....-----==|==-------... 405
         DQ11  14  45  ...---======|======---...  45  315  .....-----==|==------.... 375
         DQ12   8  40  ....--======|======---...  45  270  ......----==|==----...... 300
         DQ13  17  45  ...---======|======---...  45  315  .....-----==|==------.... 375
         DQ14  12  45  ...---======|======---...  45  315  .....-----==|==------.... 360
         DQ15  21  45  ...---======|======---...  45  315  .....-----==|==-------... 405
        Key: | chosen  = required  - spare  . fails  x required, but fails  + or more

        Accepted 6400 MT/s on 1 of 2 lanes after 76 pattern tests.
        Saved the settings.

        """,
    }

    expect boot(dead_spare(), "--settings s") == CommandResult {
      exit_code: 1,
      stdout: """
        Rejected the saved settings: the repairs or the lanes in use have changed.
        Dead wire: DQ5 is stuck low.
        Dead wire: spare SP0.

        Margins at 6400 MT/s, with the threshold at 415 mV:
        wire taps      early and late ps, 5 a column       low and high mV, 45 a column
        DQS0   92
         DQ0   22  40  ....--======|======--....  40  285  ......----==|==-----..... 345
         DQ1   13  35  .....-======|======--....  40  225  .......---==|==---....... 255
         DQ2   17  40  ....--======|======--....  40  270  ......----==|==-----..... 315
         DQ3    6  35  .....-======|======--....  40  210  ........--==|==--........ 210
         DQ4   25  40  ....--======|======---...  45  300  ......----==|==------.... 360
         DQ6   10  35  .....-======|======--....  40  225  .......---==|==---....... 240
         DQ7   19  40  ....--======|======--....  40  285  ......----==|==-----..... 330
        DQS1   92
         DQ8   21  40  ....--======|======---...  45  300  ......----==|==-------... 405
         DQ9   13  40  ....--======|======---...  45  285  ......----==|==-----..... 345
         DQ10  23  45  ...---======|======---...  45  300  ......----==|==-------... 420
         DQ11  15  40  ....--======|======--....  40  300  ......----==|==------.... 390
         DQ12   8  40  ....--======|======--....  40  270  ......----==|==-----..... 315
         DQ13  18  40  ....--======|======---...  45  300  ......----==|==------.... 390
         DQ14  13  40  ....--======|======--....  40  300  ......----==|==------.... 375
         DQ15  22  40  ....--======|======---...  45  300  ......----==|==-------... 420
        Key: | chosen  = required  - spare  . fails  x required, but fails  + or more

        No speed was accepted after 82 pattern tests. The other wires pass at 6400 MT/s.

        """,
    }

    expect boot(dead_spare(), "--settings s --min-lanes 1") == CommandResult {
      stdout: """
        Dead wire: DQ5 is stuck low.
        Dead wire: spare SP0.
        Switched off lane 0: DQ0-DQ7.

        Accepted the saved settings for 6400 MT/s on 1 of 2 lanes after 9 pattern tests.

        """,
    }

    expect boot(healthy(), "--settings s --min-lanes 1").stdout
      == changed + boot(healthy(), "--settings s --retrain").stdout
  })
}

fn four_lanes() -> Board {
  var board = healthy()
  board.lanes.push(
    lane_layout(63.0, [66.0, 58.0, 61.0, 70.0, 64.0, 59.0, 67.0, 62.5], spare_mm: 77.0)
  )
  board.lanes.push(
    lane_layout(40.0, [38.0, 42.0, 36.0, 41.0, 44.0, 39.0, 43.0, 37.0], spare_mm: 40.0)
  )
  Board { ..board, stuck_low: [1], stuck_high: [6, 18], dead_strobes: [1], dead_spares: [3] }
}

test "one lane is repaired while others are switched off, and a long spare costs speed"
    with scenarios {
  on_machine(() => {
    expect boot(four_lanes(), "--min-lanes 2") == CommandResult {
      stdout: """
        Dead wire: DQ1 is stuck low.
        Dead wire: DQ6 is stuck high.
        Dead wire: DQ18 is stuck high.
        Dead wire: strobe DQS1, so DQ8-DQ15 can't be tested.
        Repaired: DQ18 runs on spare SP2.
        Switched off lane 0: DQ0-DQ7.
        Switched off lane 1: DQ8-DQ15.
        Rejected 6400 MT/s: too little timing margin on DQ18-DQ19, DQ22.

        Margins at 5600 MT/s, with the threshold at 385 mV:
        wire taps      early and late ps, 5 a column       low and high mV, 45 a column
        DQS2   99
         DQ16  17  45  ...---======|======---...  45  240  .......---==|==-----..... 315
         DQ17  28  45  ...---======|======---...  45  270  ......----==|==------.... 390
         DQ18   3  40  ....--======|======---...  45  180  ........--==|==--........ 195
         DQ19  12  40  ....--======|======---...  45  210  ........--==|==----...... 270
         DQ20  20  45  ...---======|======---...  45  240  .......---==|==-----..... 330
         DQ21  27  45  ...---======|======----..  50  270  ......----==|==------.... 375
         DQ22  16  40  ....--======|======---...  45  225  .......---==|==----...... 300
         DQ23  22  45  ...---======|======---...  45  255  .......---==|==-----..... 345
        DQS3   93
         DQ24  18  55  .-----======|======-----.  55  270  ......----==|==--------.. 480
         DQ25  13  50  ..----======|======-----.  55  270  ......----==|==--------.. 465
         DQ26  21  55  .-----======|======------  60  270  ......----==|==---------. 495
         DQ27  14  50  ..----======|======-----.  55  270  ......----==|==--------.. 465
         DQ28  10  50  ..----======|======-----.  55  270  ......----==|==--------.. 450
         DQ29  17  50  ..----======|======-----.  55  270  ......----==|==--------.. 480
         DQ30  11  50  ..----======|======----..  50  270  ......----==|==--------.. 450
         DQ31  19  55  .-----======|======-----.  55  270  ......----==|==--------.. 480
        Key: | chosen  = required  - spare  . fails  x required, but fails  + or more
        Weakest: DQ18, with a voltage window of 375 mV.

        Accepted 5600 MT/s on 2 of 4 lanes after 102 pattern tests.

        """,
    }

    expect boot(four_lanes(), "--min-lanes 1") == boot(four_lanes(), "--min-lanes 2")
    refused = boot(four_lanes(), "--min-lanes 3")
    expect refused.exit_code == 1 and not refused.stdout.contains("Switched off")
    expect refused.stdout.contains("\n DQ0 ") and refused.stdout.contains("\n DQ18 ")
  })
}

test "a lane isn't switched off for a wire that's alive but out of reach" with scenarios {
  on_machine(() => {
    var board = four_lanes()
    board.lanes[3].wires_mm[0] = 300.0
    run = boot(board, "--settings s --min-lanes 1")
    expect run.exit_code == 1 and run.stdout.count("Switched off") == 2
    expect summary(run).filter(line => line.starts_with("Alive"))
      == ["Alive, but no passing region was found: DQ24."]
  })
}

test "the fewest lanes has to be from one to the number fitted" with scenarios {
  on_machine(() => {
    write_file("s", "damaged".bytes + [0])
    run = boot(healthy(), "--settings s --min-lanes {each("3", "9", "0", "-1", "1.5", "all")}")
    expect run.exit_code == 2 and run.stdout == "" and run.stderr.contains("min-lanes")
    expect read_file_bytes("s") == "damaged".bytes + [0]
    expect boot(healthy(), "--settings s --min-lanes 2").exit_code == 0
  })
}
