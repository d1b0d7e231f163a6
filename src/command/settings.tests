// The settings file: when it's checked, replaced or left alone.
import server/scenarios { CommandResult, write_file }
import /src/board { Board }
import /src/samples { lane_layout }
import ./boards { healthy }
import ./machine { boot, on_machine }

test "saved settings that fail in noise are replaced, and the new ones are then kept"
    with scenarios {
  board = Board {
    lanes: [lane_layout(68.0, [66.0, 77.0, 65.0, 67.0, 78.0, 75.0, 61.0, 75.0], 25.0, 48.0)],
  }

  on_machine(() => {
    expect boot(board, "--settings s") == CommandResult {
      stdout: """
        Rejected 6400 MT/s: no setting was found at which every wire has the margin.
        Rejected 5600 MT/s: too little timing margin on DQ0-DQ7.

        Margins at 4800 MT/s, with the threshold at 430 mV:
        wire taps      early and late ps, 5 a column       low and high mV, 30 a column
        DQS0   98
         DQ0   20  45  ...---======|======---...  45  255  ....------==|==------.... 255
         DQ1    5  35  .....-======|======-.....  35  210  .....-----==|==---....... 165
         DQ2   21  45  ...---======|======---...  45  225  .....-----==|==-------... 285
         DQ3   18  40  ....--======|======--....  40  240  ....------==|==------.... 255
         DQ4    4  35  .....-======|======-.....  35  195  ......----==|==---....... 150
         DQ5    8  30  ......======|======-.....  35  180  ......----==|==-----..... 225
         DQ6   26  45  ...---======|======---...  45  255  ....------==|==---------. 330
         DQ7    8  35  .....-======|======--....  40  165  .......---==|==-----..... 225
        Key: | chosen  = required  - spare  . fails  x required, but fails  + or more
        Weakest: DQ4, with a voltage window of 345 mV.

        Accepted 4800 MT/s after 120 pattern tests.
        Saved the settings.

        """,
    }

    expect boot(board, "--settings s --seed 8") == CommandResult {
      stdout: """
        Rejected the saved settings: DQ4 failed at the early margin.
        Rejected 6400 MT/s: no setting was found at which every wire has the margin.
        Rejected 5600 MT/s: too little timing margin on DQ1-DQ7.
        Rejected 4800 MT/s: too little timing margin on DQ4.

        Margins at 4000 MT/s, with the threshold at 445 mV:
        wire taps      early and late ps, 10 a column      low and high mV, 30 a column
        DQS0  102
         DQ0   20  70  .....----===|===----.....  75  300  ..--------==|==---------. 330
         DQ1    6  65  ......---===|===---......  65  315  ..--------==|==--------.. 315
         DQ2   21  65  ......---===|===----.....  70  300  ..--------==|==---------. 345
         DQ3   18  70  .....----===|===----.....  70  300  ..--------==|==---------. 330
         DQ4    4  65  ......---===|===---......  65  285  ...-------==|==--------.. 300
         DQ5    8  60  ......---===|===---......  65  300  ..--------==|==--------.. 300
         DQ6   26  65  ......---===|===---......  65  300  ..--------==|==---------- 360
         DQ7    8  65  ......---===|===----.....  70  300  ..--------==|==--------.. 315
        Key: | chosen  = required  - spare  . fails  x required, but fails  + or more
        Weakest: DQ4, with a voltage window of 585 mV.

        Accepted 4000 MT/s after 122 pattern tests.
        Saved the settings.

        """,
    }

    expect boot(board, "--settings s --seed 9") == CommandResult {
      stdout: "Accepted the saved settings for 4000 MT/s after 5 pattern tests.\n",
    }
  })
}

test "an empty settings file counts as damaged, and is replaced" with scenarios {
  on_machine(() => {
    write_file("s", "")
    run = boot(healthy(), "--settings s")
    first = boot(healthy(), "--settings s --retrain").stdout
    expect run == CommandResult { stdout: "The saved settings are damaged.\n" + first }
  })
}
