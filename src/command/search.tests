// The speed and the settings that training finds, and the tests that it takes, seed for seed.
import server/scenarios { CommandResult, run_command }
import /src/board { Board }
import /src/samples { lane_layout }
import ./machine { boot, on_machine }

test "a board is trained at the fastest speed that has the margin" with scenarios {
  on_machine(() => {
    lines = run_command("small.json").stdout.lines().map(line => copy line)
    expect lines[0] == "Rejected 6400 MT/s: too little timing margin on DQ0-DQ7."
    expect lines[1] == "Rejected 5600 MT/s: too little timing margin on DQ1."
    expect lines.last() == "Accepted 4800 MT/s after 94 pattern tests."

    // DQ3's eye is at least 226 ps wide at 3200 MT/s, and at most 178 ps at 4000 MT/s.
    expect run_command("small.json --time-margin 100").stdout.contains("Accepted 3200 MT/s")
    expect run_command("small.json --voltage-margin 310").stdout.contains("Accepted 4000 MT/s")
  })
}

test "a second look finds the only speed that a lossy board has" with scenarios {
  board = Board {
    lanes: [
      lane_layout(412.0, [418.0, 417.0, 414.0, 408.0, 410.0, 403.0, 413.0, 416.0], 2.0, 9.0),
      lane_layout(294.0, [302.0, 298.0, 298.0, 291.0, 296.0, 294.0, 304.0, 292.0], 37.0, 21.0),
    ],
  }

  on_machine(() => {
    expect boot(board, "--time-margin 175 --voltage-margin 135 --seed 2") == CommandResult {
      stdout: """
        Rejected 6400 MT/s: no setting was found at which every wire has the margin.
        Rejected 5600 MT/s: no setting was found at which every wire has the margin.
        Rejected 4800 MT/s: no setting was found at which every wire has the margin.
        Rejected 4000 MT/s: no setting was found at which every wire has the margin.
        Rejected 3200 MT/s: no setting was found at which every wire has the margin.
        Rejected 2400 MT/s: too little timing margin on DQ0-DQ15.

        Margins at 1600 MT/s, with the threshold at 355 mV:
        wire taps      early and late ps, 20 a column      low and high mV, 30 a column
        DQS0  135
         DQ0    5 190  ...=========|=========... 195  210  .....--=====|=====....... 150
         DQ1    6 195  ...=========|=========... 195  210  .....--=====|=====....... 165
         DQ2   10 195  ...=========|=========-.. 200  225  .....--=====|=====....... 165
         DQ3   18 205  ..-=========|=========-.. 205  225  .....--=====|=====....... 165
         DQ4   15 200  ..-=========|=========-.. 205  225  .....--=====|=====....... 165
         DQ5   25 210  ..-=========|=========-.. 210  225  .....--=====|=====-...... 180
         DQ6   11 200  ..-=========|=========-.. 200  225  .....--=====|=====....... 165
         DQ7    7 195  ...=========|=========... 195  225  .....--=====|=====....... 165
        DQS1  143
         DQ8   10 200  ..-=========|=========-.. 200  240  ....---=====|=====----... 285
         DQ9   16 200  ..-=========|=========-.. 200  240  ....---=====|=====----... 285
         DQ10  15 200  ..-=========|=========-.. 200  240  ....---=====|=====----... 285
         DQ11  24 195  ...=========|=========... 195  225  .....--=====|=====-----.. 300
         DQ12  18 200  ..-=========|=========-.. 205  240  ....---=====|=====----... 285
         DQ13  21 190  ...=========|=========... 195  225  .....--=====|=====-----.. 300
         DQ14   7 205  ..-=========|=========-.. 205  240  ....---=====|=====----... 285
         DQ15  24 205  ..-=========|=========-.. 205  225  .....--=====|=====----... 285
        Key: | chosen  = required  - spare  . fails  x required, but fails  + or more
        Weakest: DQ0, with a voltage window of 360 mV.

        Accepted 1600 MT/s after 281 pattern tests.

        """,
    }
  })
}

test "a failure that's remembered costs a skewed lane the speed that it then passed at"
    with scenarios {
  board = Board {
    lanes: [lane_layout(58.0, [86.0, 70.0, 52.0, 66.0, 66.0, 54.0, 70.0, 82.0], 16.0, 44.0)],
  }

  on_machine(() => {
    expect boot(board, "--time-margin 10 --voltage-margin 15 --seed 432") == CommandResult {
      stdout: """
        Rejected 6400 MT/s: no setting was found at which every wire has the margin.
        Rejected 5600 MT/s: no setting was found at which every wire has the margin.
        Rejected 4800 MT/s: too little timing margin on DQ0.

        Margins at 4000 MT/s, with the threshold at 430 mV:
        wire taps      early and late ps, 10 a column      low and high mV, 45 a column
        DQS0  116
         DQ0    0  35  .........--=|=---------.. 105  165  .........--=|=---........ 180
         DQ1   16  70  .....------=|=------.....  75  300  ......-----=|=------..... 345
         DQ2   31 120  -----------=|=--.........  35  285  ......-----=|=--------... 405
         DQ3   20  70  .....------=|=------.....  70  285  ......-----=|=-------.... 360
         DQ4   21  70  .....------=|=------.....  75  300  ......-----=|=------..... 345
         DQ5   31 105  ..---------=|=---........  45  285  ......-----=|=-------.... 390
         DQ6   16  70  .....------=|=------.....  75  300  ......-----=|=------..... 345
         DQ7    0  70  .....------=|=------.....  75  300  ......-----=|=-----...... 300
        Key: | chosen  = required  - spare  . fails  x required, but fails  + or more
        Weakest: DQ0, with a voltage window of 345 mV.

        Accepted 4000 MT/s after 383 pattern tests.

        """,
    }
  })
}

test "a flat eye gets its speed a step from the middle threshold" with scenarios {
  board = Board {
    lanes: [lane_layout(134.0, [130.0, 136.0, 128.0, 131.0, 144.0, 135.0, 128.0, 137.0])],
  }

  on_machine(() => {
    expect boot(board) == CommandResult {
      stdout: """
        Rejected 6400 MT/s: no setting was found at which every wire has the margin.
        Rejected 5600 MT/s: too little timing margin on DQ0-DQ7.

        Margins at 4800 MT/s, with the threshold at 325 mV:
        wire taps      early and late ps, 5 a column       low and high mV, 15 a column
        DQS0   99
         DQ0   24  30  ......======|======-.....  35   75  .......-====|====---..... 105
         DQ1   16  30  ......======|======-.....  35   75  .......-====|====-.......  75
         DQ2   26  35  .....-======|======-.....  35   75  .......-====|====---..... 105
         DQ3   22  35  .....-======|======-.....  35   75  .......-====|====---..... 105
         DQ4    5  30  ......======|======......  30   75  .......-====|====........  60
         DQ5   17  35  .....-======|======-.....  35   75  .......-====|====--......  90
         DQ6   26  35  .....-======|======-.....  35   75  .......-====|====---..... 105
         DQ7   14  35  .....-======|======-.....  35   75  .......-====|====-.......  75
        Key: | chosen  = required  - spare  . fails  x required, but fails  + or more
        Weakest: DQ4, with a voltage window of 135 mV.

        Accepted 4800 MT/s after 113 pattern tests.

        """,
    }
  })
}

test "a skewed lane gets its speed further from the middle threshold, though the save then fails"
    with scenarios {
  board = Board {
    lanes: [
      lane_layout(0.0, [33.0, 33.0, 33.0, 33.0, 74.0, 74.0, 74.0, 74.0]),
      lane_layout(70.0, [108.0, 108.0, 108.0, 108.0, 135.0, 135.0, 135.0, 135.0]),
    ],
  }

  on_machine(() => {
    run = boot(board, "--settings nowhere/s")
    expect run.exit_code == 3 and run.stderr.contains("the settings weren't saved")
    expect run.stdout == """
      Rejected 6400 MT/s: no passing region was found for DQ8-DQ15.
      Rejected 5600 MT/s: no passing region was found for DQ12-DQ15.
      Rejected 4800 MT/s: too little timing margin on DQ0-DQ15.

      Margins at 4000 MT/s, with the threshold at 400 mV:
      wire taps      early and late ps, 15 a column      low and high mV, 45 a column
      DQS0  173
       DQ0   31 160  ..--------==|==..........  35  285  ......----==|==---------- 540
       DQ1   31 160  ..--------==|==..........  35  285  ......----==|==---------- 540
       DQ2   31 160  ..--------==|==..........  35  285  ......----==|==---------- 540
       DQ3   31 160  ..--------==|==..........  35  285  ......----==|==---------- 540
       DQ4    0  30  ..........==|==-------... 140  165  .........-==|==---....... 255
       DQ5    0  30  ..........==|==-------... 140  165  .........-==|==---....... 255
       DQ6    0  30  ..........==|==-------... 140  165  .........-==|==---....... 255
       DQ7    0  30  ..........==|==-------... 140  165  .........-==|==---....... 255
      DQS1  172
       DQ8   31 105  .....-----==|==-.........  55  195  ........--==|==--........ 195
       DQ9   31 105  .....-----==|==-.........  55  195  ........--==|==--........ 195
       DQ10  31 105  .....-----==|==-.........  55  195  ........--==|==--........ 195
       DQ11  31 105  .....-----==|==-.........  55  195  ........--==|==--........ 195
       DQ12   0  55  .........-==|==-.........  55  210  ........--==|==-......... 135
       DQ13   0  55  .........-==|==-.........  55  210  ........--==|==-......... 135
       DQ14   0  55  .........-==|==-.........  55  210  ........--==|==-......... 135
       DQ15   0  55  .........-==|==-.........  55  210  ........--==|==-......... 135
      Key: | chosen  = required  - spare  . fails  x required, but fails  + or more
      Weakest: DQ12-DQ15, with a voltage window of 345 mV.

      Accepted 4000 MT/s after 2426 pattern tests.

      """
  })
}
