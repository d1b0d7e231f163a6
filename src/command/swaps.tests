// Wires that `--swap` puts on their spares.
import server/scenarios { CommandResult, read_file_bytes, write_file }
import /src/board { Board }
import /src/samples { lane_layout }
import ./boards { dead_wire, healthy, weak_wire }
import ./machine { boot, on_machine }
import ./printed { changed, repaired }

test "a swap shares its two tests with a repair, and is reported after it" with scenarios {
  var board = weak_wire()
  board.lanes.push(
    lane_layout(63.0, [66.0, 58.0, 61.0, 70.0, 64.0, 59.0, 67.0, 62.5], spare_mm: 65.0)
  )
  board = Board { ..board, stuck_high: [18], dead_strobes: [1] }
  on_machine(() => {
    expect boot(board, "--swap 3 --min-lanes 2") == CommandResult {
      stdout: """
        Dead wire: DQ18 is stuck high.
        Dead wire: strobe DQS1, so DQ8-DQ15 can't be tested.
        Repaired: DQ18 runs on spare SP2.
        Swapped: DQ3 runs on spare SP0.
        Switched off lane 1: DQ8-DQ15.

        Margins at 6400 MT/s, with the threshold at 385 mV:
        wire taps      early and late ps, 5 a column       low and high mV, 45 a column
        DQS0   90
         DQ0   20  35  .....-======|======-.....  35  255  .......---==|==------.... 375
         DQ1   11  30  ......======|======-.....  35  195  ........--==|==----...... 285
         DQ2   15  35  .....-======|======-.....  35  240  .......---==|==-----..... 345
         DQ3   19  35  .....-======|======--....  40  240  .......---==|==------.... 360
         DQ4   23  35  .....-======|======--....  40  270  ......----==|==------.... 390
         DQ5   13  35  .....-======|======-.....  35  225  .......---==|==-----..... 315
         DQ6    8  30  ......======|======-.....  35  195  ........--==|==----...... 270
         DQ7   17  35  .....-======|======-.....  35  255  .......---==|==------.... 360
        DQS2   92
         DQ16  12  30  ......======|======......  30  150  .........-==|==--........ 180
         DQ17  24  30  ......======|======-.....  35  165  .........-==|==---....... 240
         DQ18  14  30  ......======|======......  30  150  .........-==|==--........ 195
         DQ19   7  30  ......======|======......  30  135  .........-==|==-......... 150
         DQ20  15  30  ......======|======......  30  165  .........-==|==--........ 210
         DQ21  22  30  ......======|======-.....  35  180  ........--==|==---....... 255
         DQ22  11  30  ......======|======......  30  150  .........-==|==--........ 180
         DQ23  17  30  ......======|======......  30  165  .........-==|==---....... 225
        Key: | chosen  = required  - spare  . fails  x required, but fails  + or more

        Accepted 6400 MT/s on 2 of 3 lanes after 88 pattern tests.

        """,
    }
  })
}

test "a swap is made even if it slows the board" with scenarios {
  var board = healthy()
  board.lanes.reverse()
  board.lanes[0].spare_mm = none
  board.lanes[1].spare_mm = 90.0
  on_machine(() => {
    expect boot(board, "--swap 15") == CommandResult {
      stdout: """
        Swapped: DQ15 runs on spare SP1.
        Rejected 6400 MT/s: no setting was found at which every wire has the margin.
        Rejected 5600 MT/s: no setting was found at which every wire has the margin.
        Rejected 4800 MT/s: no setting was found at which every wire has the margin.
        Rejected 4000 MT/s: too little timing margin on DQ12, DQ15.

        Margins at 3200 MT/s, with the threshold at 445 mV:
        wire taps      early and late ps, 20 a column      low and high mV, 45 a column
        DQS0  107
         DQ0   20 130  ......----==|==----...... 135  330  .....-----==|==---------. 495
         DQ1   12 130  ......----==|==----...... 130  330  .....-----==|==--------.. 480
         DQ2   23 130  ......----==|==----...... 135  330  .....-----==|==---------. 510
         DQ3   15 130  ......----==|==----...... 135  345  .....-----==|==---------. 495
         DQ4    8 130  ......----==|==----...... 130  330  .....-----==|==--------.. 480
         DQ5   17 130  ......----==|==----...... 130  330  .....-----==|==---------. 495
         DQ6   12 130  ......----==|==----...... 130  345  .....-----==|==--------.. 480
         DQ7   22 130  ......----==|==----...... 135  345  .....-----==|==---------. 510
        DQS1  129
         DQ8   31 190  ...-------==|==-.........  70  330  .....-----==|==--------.. 480
         DQ9   31 140  .....-----==|==---....... 115  330  .....-----==|==--------.. 450
         DQ10  31 165  ....------==|==--........  95  330  .....-----==|==--------.. 465
         DQ11  27 125  ......----==|==----...... 130  330  .....-----==|==-------... 435
         DQ12  31 205  ..--------==|==..........  55  330  .....-----==|==--------.. 480
         DQ13  31 155  .....-----==|==---....... 100  330  .....-----==|==--------.. 465
         DQ14  31 130  ......----==|==----...... 130  330  .....-----==|==--------.. 450
         DQ15   0  55  ..........==|==-------... 190  285  ......----==|==----...... 300
        Key: | chosen  = required  - spare  . fails  x required, but fails  + or more
        Weakest: DQ15, with a voltage window of 585 mV.

        Accepted 3200 MT/s after 234 pattern tests.

        """,
    }
  })
}

test "a swap needs a wire that's on the board, in a lane with a spare" with scenarios {
  no_spare = "memtrain: --swap names a lane that has no spare\n"
  no_wire = "memtrain: --swap names a wire that isn't on this board\n"
  (wire, stderr) = each((8, no_spare), (15, no_spare), (16, no_wire), (64, no_wire), (-1, no_wire))
  on_machine(() => {
    write_file("s", "damaged".bytes + [0])
    expect boot(weak_wire(), "--settings s --swap {wire}") == CommandResult { exit_code: 2, stderr }
    expect read_file_bytes("s") == "damaged".bytes + [0]
  })
}

test "a swap takes one wire, by number" with scenarios {
  on_machine(() => {
    run = boot(healthy(), "--settings s --swap {each("", "DQ3", "1.5", "3,11")}")
    expect run.exit_code == 2 and run.stdout == "" and run.stderr.contains("--swap")

    // As with any option that's repeated, the last one counts.
    expect boot(healthy(), "--swap 3 --swap 11") == boot(healthy(), "--swap 11")
  })
}

test "a swap onto a dead spare names it, and leaves the wire where it is" with scenarios {
  on_machine(() => {
    run = boot(Board { ..weak_wire(), dead_spares: [0] }, "--swap 3 --min-lanes 1")
    as_built = boot(weak_wire()).stdout.replace("after 144", "after 146")
    expect run == CommandResult { stdout: "Dead wire: spare SP0.\n{as_built}" }
  })
}

test "a swap changes nothing in a lane with a dead wire or strobe" with scenarios {
  board = each(
    Board { ..weak_wire(), stuck_low: [3] },
    Board { ..weak_wire(), stuck_low: [5] },
    Board { ..weak_wire(), stuck_low: [5], dead_spares: [0] },
    Board { ..weak_wire(), stuck_low: [3, 5] },
    Board { ..weak_wire(), stuck_low: [4, 5] },
    Board { ..weak_wire(), dead_strobes: [0] },
  )
  lanes = "--min-lanes {each(1, 2)}"
  on_machine(() => { expect boot(board, "--swap 3 {lanes}") == boot(board, lanes) })
}

const swapped: Str = "Swapped: DQ3 runs on spare SP0.\n"
const checked: Str = "\nAccepted the saved settings for 6400 MT/s after 9 pattern tests.\n"

test "a swap is saved, and lasts only as long as it's asked for" with scenarios {
  as_built = """
    Rejected 6400 MT/s: no setting was found at which every wire has the margin.
    Rejected 5600 MT/s: no setting was found at which every wire has the margin.
    Rejected 4800 MT/s: no setting was found at which every wire has the margin.

    Margins at 4000 MT/s, with the threshold at 430 mV:
    wire taps      early and late ps, 15 a column      low and high mV, 45 a column
    DQS0  120
     DQ0   31 140  ...-------==|==-.........  50  315  .....-----==|==--------.. 450
     DQ1   31  95  ......----==|==----......  95  315  .....-----==|==-------... 435
     DQ2   31 115  .....-----==|==--........  70  315  .....-----==|==--------.. 450
     DQ3    0  35  ..........==|==-------... 140  165  .........-==|==-......... 165
     DQ4   31 155  ..--------==|==..........  35  315  .....-----==|==--------.. 450
     DQ5   31 105  .....-----==|==---.......  80  315  .....-----==|==-------... 435
     DQ6   29  90  ......----==|==----......  95  315  .....-----==|==-------... 420
     DQ7   31 130  ....------==|==--........  60  315  .....-----==|==--------.. 450
    DQS1  101
     DQ8   20  95  ......----==|==----......  95  315  .....-----==|==--------.. 480
     DQ9   12  95  ......----==|==----......  95  315  .....-----==|==--------.. 465
     DQ10  23  95  ......----==|==----...... 100  315  .....-----==|==---------. 495
     DQ11  15  95  ......----==|==----...... 100  315  .....-----==|==--------.. 465
     DQ12   8  95  ......----==|==----......  95  315  .....-----==|==--------.. 450
     DQ13  18  95  ......----==|==----...... 100  315  .....-----==|==--------.. 480
     DQ14  13  95  ......----==|==----......  95  315  .....-----==|==--------.. 465
     DQ15  22  95  ......----==|==----...... 100  315  .....-----==|==---------. 495
    Key: | chosen  = required  - spare  . fails  x required, but fails  + or more
    Weakest: DQ3, with a voltage window of 330 mV.

    Accepted 4000 MT/s after 144 pattern tests.
    Saved the settings.

    """
  on_machine(() => {
    expect boot(weak_wire(), "--settings s") == CommandResult { stdout: as_built }
    expect boot(weak_wire(), "--settings s --swap 3") == CommandResult {
      stdout: """
        Rejected the saved settings: the repairs or the lanes in use have changed.
        Swapped: DQ3 runs on spare SP0.

        Margins at 6400 MT/s, with the threshold at 415 mV:
        wire taps      early and late ps, 5 a column       low and high mV, 45 a column
        DQS0   90
         DQ0   20  40  ....--======|======--....  40  285  ......----==|==-----..... 345
         DQ1   11  35  .....-======|======--....  40  225  .......---==|==---....... 255
         DQ2   15  40  ....--======|======--....  40  270  ......----==|==-----..... 315
         DQ3   18  40  ....--======|======--....  40  270  ......----==|==-----..... 330
         DQ4   23  40  ....--======|======---...  45  300  ......----==|==------.... 360
         DQ5   13  40  ....--======|======--....  40  255  .......---==|==----...... 285
         DQ6    8  35  .....-======|======--....  40  225  .......---==|==---....... 240
         DQ7   17  40  ....--======|======--....  40  285  ......----==|==-----..... 330
        DQS1   92
         DQ8   21  40  ....--======|======---...  45  300  ......----==|==-------... 405
         DQ9   13  40  ....--======|======---...  45  285  ......----==|==-----..... 345
         DQ10  23  45  ...---======|======---...  45  300  ......----==|==-------... 420
         DQ11  15  40  ....--======|======--....  40  300  ......----==|==------.... 390
         DQ12   8  40  ....--======|======--....  40  270  ......----==|==-----..... 315
         DQ13  18  40  ....--======|======---...  45  300  ......----==|==------.... 390
         DQ14  13  40  ....--======|======--....  40  300  ......----==|==------.... 375
         DQ15  22  40  ....--======|======---...  45  300  ......----==|==-------... 420
        Key: | chosen  = required  - spare  . fails  x required, but fails  + or more

        Accepted 6400 MT/s after 79 pattern tests.
        Saved the settings.

        """,
    }

    expect boot(weak_wire(), "--settings s --swap 3") == CommandResult { stdout: swapped + checked }
    expect boot(weak_wire(), "--settings s") == CommandResult { stdout: changed + as_built }
  })
}

// Each takes just the tests of a first boot, so the steady patterns aren't run twice.
test "a swap that's changed, or can no longer be made, is trained afresh" with scenarios {
  (board, swap) = each(
    (healthy(), "--swap 4"),
    (healthy(), "--swap 11"),
    (dead_wire(), "--swap 3"),
    (Board { ..healthy(), dead_spares: [0] }, "--swap 3"),
  )
  on_machine(() => {
    first = boot(board, "--settings s {swap} --retrain")
    expect boot(healthy(), "--settings s --swap 3 --retrain").exit_code == 0
    expect boot(board, "--settings s {swap}") == CommandResult { stdout: changed + first.stdout }
  })
}

test "a saved swap still has to pass its check" with scenarios {
  var board = weak_wire()
  board.lanes[0].spare_mm = 56.0
  on_machine(() => {
    expect boot(weak_wire(), "--settings s --swap 3").exit_code == 0
    expect boot(board, "--settings s --swap 3").stdout
      .starts_with("Rejected the saved settings: DQ3 failed at the early margin.\n{swapped}\n")
  })
}

test "a swapped wire that dies is named, and stays on its spare once it's mended only if asked"
    with scenarios {
  on_machine(() => {
    expect boot(healthy(), "--settings s --swap 5").exit_code == 0
    expect boot(dead_wire(), each("--settings s", "--settings s --swap 5"))
      == CommandResult { stdout: repaired + checked }
    expect boot(healthy(), "--settings s --swap 5").stdout
      == "Swapped: DQ5 runs on spare SP0.\n{checked}"
    expect boot(healthy(), "--settings s").stdout
      == changed + boot(healthy(), "--settings s --retrain").stdout
  })
}

test "a swap onto a dead spare keeps the saved settings, and names the spare again" with scenarios {
  board = Board { ..healthy(), dead_spares: [0] }
  on_machine(() => {
    expect boot(board, each("--settings s", "--settings s --swap 3")).exit_code == 0
    expect boot(board, "--settings s --swap 3")
      == CommandResult { stdout: "Dead wire: spare SP0.\n{checked}" }
  })
}
