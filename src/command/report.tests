// What the report says of a board: its diagram, its weakest wire and the wires that are left out.
import server/scenarios { CommandResult }
import /src/board { Board }
import /src/samples { lane_layout }
import ./machine { boot, on_machine }

test "a wire with no passing region is left out of the diagram for no speed" with scenarios {
  board = Board { lanes: [lane_layout(52.0, [48.0, 55.0, 300.0, 60.0, 46.0, 53.0, 57.0, 50.0])] }

  on_machine(() => {
    expect boot(board, "--time-margin 320") == CommandResult {
      exit_code: 1,
      stdout: """
        Alive, but no passing region was found: DQ2.
        Rejected 6400 MT/s: too little timing margin on DQ0-DQ1, DQ3-DQ7.
        Rejected 5600 MT/s: too little timing margin on DQ0-DQ1, DQ3-DQ7.
        Rejected 4800 MT/s: too little timing margin on DQ0-DQ1, DQ3-DQ7.
        Rejected 4000 MT/s: too little timing margin on DQ0-DQ1, DQ3-DQ7.
        Rejected 3200 MT/s: too little timing margin on DQ0-DQ1, DQ3-DQ7.
        Rejected 2400 MT/s: too little timing margin on DQ0-DQ1, DQ3-DQ7.
        Rejected 1600 MT/s: too little timing margin on DQ0-DQ1, DQ3-DQ7.

        Margins at 1600 MT/s, with the threshold at 520 mV:
        wire taps      early and late ps, 30 a column
        DQS0  139
         DQ0   22 300  .x==========|==========x. 300
         DQ1   13 295  .xx=========|==========x. 300
         DQ3    6 295  .xx=========|==========x. 300
         DQ4   25 295  .xx=========|==========x. 300
         DQ5   16 295  .xx=========|==========x. 300
         DQ6   10 295  .xx=========|==========x. 300
         DQ7   20 295  .xx=========|==========x. 300
        Key: | chosen  = required  - spare  . fails  x required, but fails  + or more

        No speed was accepted after 215 pattern tests.

        """,
    }
  })
}
