// The line that names the weakest wire.
import random
import firmware/phy { Registers, Speed }
import firmware/wires { LaneCount }
import server/scenarios { CommandResult, write_file }
import /src/board { Board }
import /src/samples { even_board, lane_layout, random_board }
import /src/saved
import ./boards { kill_some, weak_wire }
import ./machine { boot, on_machine }
import ./printed { figures }

// DQ10 is 30 mm too long, and pulls the threshold away from what the other lane needs.
test "the report points to the weak wire, though a rejected speed blames another" with scenarios {
  board = Board {
    lanes: [
      lane_layout(119.0, [114.0, 115.0, 110.0, 119.0, 116.0, 118.0, 121.0, 115.0], spare_mm: 115.0),
      lane_layout(72.0, [57.0, 52.0, 87.0, 59.0, 51.0, 62.0, 49.0, 58.0], spare_mm: 55.0),
    ],
  }

  on_machine(() => {
    expect boot(board) == CommandResult {
      stdout: """
        Rejected 6400 MT/s: no setting was found at which every wire has the margin.
        Rejected 5600 MT/s: no setting was found at which every wire has the margin.
        Rejected 4800 MT/s: too little timing margin on DQ6.

        Margins at 4000 MT/s, with the threshold at 415 mV:
        wire taps      early and late ps, 15 a column      low and high mV, 45 a column
        DQS0   95
         DQ0   17  70  ........--==|==--........  70  270  ......----==|==---....... 225
         DQ1   16  65  ........--==|==--........  70  270  ......----==|==--........ 210
         DQ2   23  70  ........--==|==---.......  75  270  ......----==|==---....... 240
         DQ3   10  65  ........--==|==--........  65  270  ......----==|==--........ 195
         DQ4   14  65  ........--==|==--........  65  270  ......----==|==--........ 210
         DQ5   11  65  ........--==|==--........  65  255  .......---==|==--........ 195
         DQ6    8  60  ........--==|==--........  65  255  .......---==|==--........ 180
         DQ7   16  65  ........--==|==--........  70  270  ......----==|==--........ 210
        DQS1   96
         DQ8   31  90  ......----==|==----......  90  300  ......----==|==-------... 435
         DQ9   31 125  ....------==|==--........  60  300  ......----==|==--------.. 450
         DQ10   0  40  ..........==|==------.... 130  180  ........--==|==--........ 210
         DQ11  28  90  ......----==|==----......  90  300  ......----==|==-------... 435
         DQ12  31 135  ...-------==|==-.........  50  300  ......----==|==--------.. 465
         DQ13  25  85  .......---==|==----......  90  300  ......----==|==-------... 420
         DQ14  31 145  ...-------==|==..........  40  300  ......----==|==--------.. 465
         DQ15  30  90  ......----==|==----......  90  300  ......----==|==-------... 435
        Key: | chosen  = required  - spare  . fails  x required, but fails  + or more
        Weakest: DQ10, with a voltage window of 390 mV.

        Accepted 4000 MT/s after 168 pattern tests.

        """,
    }
  })
}

test "the weakest wire is named when a swap has given way to a dead wire" with scenarios {
  on_machine(() => {
    expect boot(Board { ..weak_wire(), stuck_low: [5] }, "--swap 3") == CommandResult {
      stdout: """
        Dead wire: DQ5 is stuck low.
        Repaired: DQ5 runs on spare SP0.
        Rejected 6400 MT/s: no setting was found at which every wire has the margin.
        Rejected 5600 MT/s: no setting was found at which every wire has the margin.
        Rejected 4800 MT/s: no setting was found at which every wire has the margin.

        Margins at 4000 MT/s, with the threshold at 430 mV:
        wire taps      early and late ps, 15 a column      low and high mV, 45 a column
        DQS0  120
         DQ0   31 140  ...-------==|==-.........  50  315  .....-----==|==--------.. 450
         DQ1   31  95  ......----==|==----......  95  315  .....-----==|==-------... 435
         DQ2   31 115  .....-----==|==--........  70  315  .....-----==|==--------.. 450
         DQ3    0  35  ..........==|==-------... 140  165  .........-==|==-......... 165
         DQ4   31 155  ..--------==|==..........  35  315  .....-----==|==--------.. 450
         DQ5   31 135  ...-------==|==-.........  55  315  .....-----==|==--------.. 450
         DQ6   29  90  ......----==|==----......  95  315  .....-----==|==-------... 420
         DQ7   31 130  ....------==|==--........  60  315  .....-----==|==--------.. 450
        DQS1  101
         DQ8   20  95  ......----==|==----......  95  315  .....-----==|==--------.. 480
         DQ9   12  95  ......----==|==----......  95  315  .....-----==|==--------.. 465
         DQ10  23  95  ......----==|==----...... 100  315  .....-----==|==---------. 495
         DQ11  15  95  ......----==|==----...... 100  315  .....-----==|==--------.. 465
         DQ12   8  95  ......----==|==----......  95  315  .....-----==|==--------.. 450
         DQ13  18  95  ......----==|==----...... 100  315  .....-----==|==--------.. 480
         DQ14  13  95  ......----==|==----......  95  315  .....-----==|==--------.. 465
         DQ15  22  95  ......----==|==----...... 100  315  .....-----==|==---------. 495
        Key: | chosen  = required  - spare  . fails  x required, but fails  + or more
        Weakest: DQ3, with a voltage window of 330 mV.

        Accepted 4000 MT/s after 146 pattern tests.

        """,
    }
  })
}

// Reads a list such as "DQ0, DQ4-DQ6".
fn wires_in(names: Str) -> List<Int> {
  names.split_text(", ").list().flat_map(run => {
    ends = run.replace("DQ", "").split('-').map(end => end.to_int() else panic("that's no wire"))
    List.filled_by(ends[ends.size - 1] - ends[0] + 1, n => ends[0] + n)
  })
}

test "after a rejected speed, the line below the key names the diagram's least voltage windows" (
  seed: u64,
  lanes: LaneCount,
) with scenarios {
  var rng = random.new(seed)
  var board = if rng.below(4) == 0 { even_board(lanes) } else { random_board(edit rng, lanes) }
  if rng.below(3) == 0 { board = kill_some(edit rng, board) }
  margins = "--time-margin {rng.between(10, 300)} --voltage-margin {rng.between(30, 200)}"
  on_machine(() => {
    write_file("s", saved.encode(Registers { threshold: 0 }))
    stdout =
      boot(board, "--settings s --min-lanes {rng.between(1, lanes)} --seed {seed} {margins}").stdout
    lines = stdout.lines()
    has_rejected_speed = Speed.all.any(speed => stdout.contains("Rejected {speed.rate} MT/s"))
    if not (has_rejected_speed and stdout.contains("low and high mV")) {
      expect not stdout.contains("Weakest")
      return
    }

    heights = List
      .filled_by(64, wire => figures(stdout, "DQ{wire}"))
      .map(row => if row is [_, _, _, low, high] { some(low + high) } else { none })
    least = heights.filter_map(height => height).min() else panic("the diagram has no rows")
    key = lines.find_where(line => line.starts_with("Key")) else panic("the diagram has no key")
    names = lines[key + 1].strip_prefix("Weakest: ")
      ?.strip_suffix(", with a voltage window of {least} mV.")
    expect names is some(named)
      and wires_in(named) == List.filled_by(64, wire => wire).filter(wire => heights[wire] == least)
  })
}
