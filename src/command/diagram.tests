// The diagram of margins, whether a speed passes or none does.
import server/scenarios { CommandResult }
import /src/board { Board }
import /src/samples { lane_layout }
import ./machine { boot, on_machine }

test "a wire with no passing region is left out of the diagram for no speed" with scenarios {
  board = Board { lanes: [lane_layout(52.0, [48.0, 55.0, 300.0, 60.0, 46.0, 53.0, 57.0, 50.0])] }

  on_machine(() => {
    expect boot(board, "--time-margin 320") == CommandResult {
      exit_code: 1,
      stdout: """
        Alive, but no passing region was found: DQ2.
        Rejected 6400 MT/s: too little timing margin on DQ0-DQ1, DQ3-DQ7.
        Rejected 5600 MT/s: too little timing margin on DQ0-DQ1, DQ3-DQ7.
        Rejected 4800 MT/s: too little timing margin on DQ0-DQ1, DQ3-DQ7.
        Rejected 4000 MT/s: too little timing margin on DQ0-DQ1, DQ3-DQ7.
        Rejected 3200 MT/s: too little timing margin on DQ0-DQ1, DQ3-DQ7.
        Rejected 2400 MT/s: too little timing margin on DQ0-DQ1, DQ3-DQ7.
        Rejected 1600 MT/s: too little timing margin on DQ0-DQ1, DQ3-DQ7.

        Margins at 1600 MT/s, with the threshold at 520 mV:
        wire taps      early and late ps, 30 a column
        DQS0  139
         DQ0   22 300  .x==========|==========x. 300
         DQ1   13 295  .xx=========|==========x. 300
         DQ3    6 295  .xx=========|==========x. 300
         DQ4   25 295  .xx=========|==========x. 300
         DQ5   16 295  .xx=========|==========x. 300
         DQ6   10 295  .xx=========|==========x. 300
         DQ7   20 295  .xx=========|==========x. 300
        Key: | chosen  = required  - spare  . fails  x required, but fails  + or more

        No speed was accepted after 215 pattern tests.

        """,
    }
  })
}

test "a board that fails for voltage is drawn with the timing that it has" with scenarios {
  board = Board { lanes: [lane_layout(200.0, [200.0; 8], spare_mm: 200.0)] }
  on_machine(() => {
    expect boot(board, "--time-margin 260") == CommandResult {
      stdout: """
        Rejected 6400 MT/s: no setting was found at which every wire has the margin.
        Rejected 5600 MT/s: no setting was found at which every wire has the margin.
        Rejected 4800 MT/s: no setting was found at which every wire has the margin.
        Rejected 4000 MT/s: too little timing margin on DQ0-DQ7.
        Rejected 3200 MT/s: too little timing margin on DQ0-DQ7.
        Rejected 2400 MT/s: too little timing margin on DQ0-DQ7.

        Margins at 1600 MT/s, with the threshold at 445 mV:
        wire taps      early and late ps, 25 a column      low and high mV, 30 a column
        DQS0  137
         DQ0   15 275  .===========|===========. 280  330  .---------==|==---------. 330
         DQ1   15 275  .===========|===========. 280  330  .---------==|==---------. 330
         DQ2   15 275  .===========|===========. 280  330  .---------==|==---------. 330
         DQ3   15 275  .===========|===========. 280  330  .---------==|==---------. 330
         DQ4   15 275  .===========|===========. 280  330  .---------==|==---------. 330
         DQ5   15 275  .===========|===========. 280  330  .---------==|==---------. 330
         DQ6   15 275  .===========|===========. 280  330  .---------==|==---------. 330
         DQ7   15 275  .===========|===========. 280  330  .---------==|==---------. 330
        Key: | chosen  = required  - spare  . fails  x required, but fails  + or more
        Weakest: DQ0-DQ7, with a voltage window of 660 mV.

        Accepted 1600 MT/s after 151 pattern tests.

        """,
    }

    expect boot(board, "--time-margin 260 --voltage-margin 400") == CommandResult {
      exit_code: 1,
      stdout: """
        Rejected 6400 MT/s: no setting was found at which every wire has the margin.
        Rejected 5600 MT/s: no setting was found at which every wire has the margin.
        Rejected 4800 MT/s: no setting was found at which every wire has the margin.
        Rejected 4000 MT/s: no setting was found at which every wire has the margin.
        Rejected 3200 MT/s: no setting was found at which every wire has the margin.
        Rejected 2400 MT/s: too little timing margin on DQ0-DQ7.
        Rejected 1600 MT/s: DQ0-DQ7 failed at the low voltage margin.

        Margins at 1600 MT/s, with the threshold at 445 mV:
        wire taps      early and late ps, 25 a column
        DQS0  137
         DQ0   15 275  .===========|===========. 280
         DQ1   15 275  .===========|===========. 280
         DQ2   15 275  .===========|===========. 280
         DQ3   15 275  .===========|===========. 280
         DQ4   15 275  .===========|===========. 280
         DQ5   15 275  .===========|===========. 280
         DQ6   15 275  .===========|===========. 280
         DQ7   15 275  .===========|===========. 280
        Key: | chosen  = required  - spare  . fails  x required, but fails  + or more

        No speed was accepted after 102 pattern tests.

        """,
    }
  })
}
