// The diagram of margins, whether a speed passes or none does.
import random
import firmware/margin { Margin }
import firmware/phy { Registers }
import firmware/wires { LaneCount }
import server/scenarios { CommandResult, read_file_bytes, run_command, write_file }
import /src/board { Board }
import /src/oracle
import /src/samples { lane_layout, random_board, skewed_board, without_noise }
import /src/saved
import ./machine { boot, on_machine, small }
import ./printed { figures }

test "every wire that could be trained has a diagram, even if no speed passes" with scenarios {
  on_machine(() => {
    expect run_command("small.json").stdout.count("\n DQ") == 8
    expect run_command("broken.json").stdout.count("\n DQ") == 14

    demanding = run_command("small.json --time-margin 290").stdout
    expect demanding.contains("Margins at 1600 MT/s") and demanding.count("x===") == 8
  })
}

test "a board with nothing alive has no diagram" with scenarios {
  on_machine(() => {
    write_file("dead.json", small.replace("]\n}", `], "dead_strobes": [0]}`))
    expect run_command("dead.json") == CommandResult {
      exit_code: 1,
      stdout: """
        Dead wire: strobe DQS0, so DQ0-DQ7 can't be tested.

        No speed was accepted after 2 pattern tests.

        """,
    }
  })
}

// The board has no noise, so the margins that are printed should be its own.
fn expect_true_report(stdout: Str, board: Board, settings: Registers, ps: Int, mv: Int) {
  Registers { speed, threshold, strobe_delays, wire_delays, wiring: _ } = settings
  expect stdout.count("Accepted") == 1 and stdout.contains("\nAccepted {speed.rate} MT/s after ")
  expect stdout.contains("{speed.rate} MT/s, with the threshold at {40 + 15 * threshold} mV:\n")
  for wire in 0..8 * board.lanes.size {
    phase = strobe_delays[wire / 8] - wire_delays[wire]
    timing = oracle.timing_window(board, wire, speed, threshold) else panic("the eye is shut")
    voltage = oracle.voltage_window(board, wire, speed, phase) else panic("the eye is shut")
    (early, late) = (5 * (phase - timing.low), 5 * (timing.high - phase))
    (low, high) = (15 * (threshold - voltage.low), 15 * (voltage.high - threshold))
    expect min(early, late) >= ps and min(low, high) >= mv
    expect figures(stdout, "DQS{wire / 8}") == [strobe_delays[wire / 8]]
    expect figures(stdout, "DQ{wire}") == [wire_delays[wire], early, late, low, high]
  }
}

test "the exit code, the report, the saved settings and the board all agree" (
  seed: u64,
  lanes: LaneCount,
) with scenarios {
  var rng = random.new(seed)
  board = without_noise(random_board(edit rng, lanes))
  (ps, mv) = (rng.between(0, 330), rng.between(0, 400))
  on_machine(() => {
    options = "--settings s --time-margin {ps} --voltage-margin {mv}"
    run = boot(board, options)
    if read_file_bytes("s") is some(file) {
      settings = saved.decode(file) else panic("the saved settings are damaged")
      expect run.exit_code == 0
      expect_true_report(run.stdout, board, settings, ps, mv)
      expect boot(board, options) == CommandResult {
        stdout: "Accepted the saved settings for {settings.speed.rate} MT/s after 5 pattern tests.\n",
      }
    } else {
      expect run.exit_code == 1 and not run.stdout.contains("Accepted")
    }
  })
}

test "a wire with no passing region is left out of the diagram for no speed" with scenarios {
  board = Board { lanes: [lane_layout(52.0, [48.0, 55.0, 300.0, 60.0, 46.0, 53.0, 57.0, 50.0])] }

  on_machine(() => {
    expect boot(board, "--time-margin 320") == CommandResult {
      exit_code: 1,
      stdout: """
        Alive, but no passing region was found: DQ2.
        Rejected 6400 MT/s: too little timing margin on DQ0-DQ1, DQ3-DQ7.
        Rejected 5600 MT/s: too little timing margin on DQ0-DQ1, DQ3-DQ7.
        Rejected 4800 MT/s: too little timing margin on DQ0-DQ1, DQ3-DQ7.
        Rejected 4000 MT/s: too little timing margin on DQ0-DQ1, DQ3-DQ7.
        Rejected 3200 MT/s: too little timing margin on DQ0-DQ1, DQ3-DQ7.
        Rejected 2400 MT/s: too little timing margin on DQ0-DQ1, DQ3-DQ7.
        Rejected 1600 MT/s: too little timing margin on DQ0-DQ1, DQ3-DQ7.

        Margins at 1600 MT/s, with the threshold at 520 mV:
        wire taps      early and late ps, 30 a column
        DQS0  139
         DQ0   22 300  .x==========|==========x. 300
         DQ1   13 295  .xx=========|==========x. 300
         DQ3    6 295  .xx=========|==========x. 300
         DQ4   25 295  .xx=========|==========x. 300
         DQ5   16 295  .xx=========|==========x. 300
         DQ6   10 295  .xx=========|==========x. 300
         DQ7   20 295  .xx=========|==========x. 300
        Key: | chosen  = required  - spare  . fails  x required, but fails  + or more

        No speed was accepted after 215 pattern tests.

        """,
    }
  })
}

test "a board that fails for voltage is drawn with the timing that it has" with scenarios {
  board = Board { lanes: [lane_layout(200.0, [200.0; 8], spare_mm: 200.0)] }
  on_machine(() => {
    expect boot(board, "--time-margin 260") == CommandResult {
      stdout: """
        Rejected 6400 MT/s: no setting was found at which every wire has the margin.
        Rejected 5600 MT/s: no setting was found at which every wire has the margin.
        Rejected 4800 MT/s: no setting was found at which every wire has the margin.
        Rejected 4000 MT/s: too little timing margin on DQ0-DQ7.
        Rejected 3200 MT/s: too little timing margin on DQ0-DQ7.
        Rejected 2400 MT/s: too little timing margin on DQ0-DQ7.

        Margins at 1600 MT/s, with the threshold at 445 mV:
        wire taps      early and late ps, 25 a column      low and high mV, 30 a column
        DQS0  137
         DQ0   15 275  .===========|===========. 280  330  .---------==|==---------. 330
         DQ1   15 275  .===========|===========. 280  330  .---------==|==---------. 330
         DQ2   15 275  .===========|===========. 280  330  .---------==|==---------. 330
         DQ3   15 275  .===========|===========. 280  330  .---------==|==---------. 330
         DQ4   15 275  .===========|===========. 280  330  .---------==|==---------. 330
         DQ5   15 275  .===========|===========. 280  330  .---------==|==---------. 330
         DQ6   15 275  .===========|===========. 280  330  .---------==|==---------. 330
         DQ7   15 275  .===========|===========. 280  330  .---------==|==---------. 330
        Key: | chosen  = required  - spare  . fails  x required, but fails  + or more
        Weakest: DQ0-DQ7, with a voltage window of 660 mV.

        Accepted 1600 MT/s after 151 pattern tests.

        """,
    }

    expect boot(board, "--time-margin 260 --voltage-margin 400") == CommandResult {
      exit_code: 1,
      stdout: """
        Rejected 6400 MT/s: no setting was found at which every wire has the margin.
        Rejected 5600 MT/s: no setting was found at which every wire has the margin.
        Rejected 4800 MT/s: no setting was found at which every wire has the margin.
        Rejected 4000 MT/s: no setting was found at which every wire has the margin.
        Rejected 3200 MT/s: no setting was found at which every wire has the margin.
        Rejected 2400 MT/s: too little timing margin on DQ0-DQ7.
        Rejected 1600 MT/s: DQ0-DQ7 failed at the low voltage margin.

        Margins at 1600 MT/s, with the threshold at 445 mV:
        wire taps      early and late ps, 25 a column
        DQS0  137
         DQ0   15 275  .===========|===========. 280
         DQ1   15 275  .===========|===========. 280
         DQ2   15 275  .===========|===========. 280
         DQ3   15 275  .===========|===========. 280
         DQ4   15 275  .===========|===========. 280
         DQ5   15 275  .===========|===========. 280
         DQ6   15 275  .===========|===========. 280
         DQ7   15 275  .===========|===========. 280
        Key: | chosen  = required  - spare  . fails  x required, but fails  + or more

        No speed was accepted after 102 pattern tests.

        """,
    }
  })
}

// The timing margin is about the most that the board has, and the voltage margin is too much.
test "if no speed passes, the timing is the board's own, and has no x if voltage was at fault" (
  seed: u64,
  lanes: LaneCount,
  is_noisy: Bool,
) with scenarios {
  var rng = random.new(seed)
  var board = skewed_board(edit rng, lanes)
  extra_mm = 300.0 * rng.float()
  for edit lane in board.lanes {
    lane.strobe_mm += extra_mm
    for edit length in lane.wires_mm { length += extra_mm }
  }

  if not is_noisy { board = without_noise(board) }
  range = List.filled_by(63, n => n)
  taps = range.partition_point(n => oracle.can_run(board, :mt1600, Margin { taps: n, steps: 0 }))
  steps = range[..31].partition_point(n => {
    oracle.can_run(board, :mt1600, Margin { taps: 0, steps: n })
  })

  margins = "--time-margin {5 * (taps - rng.below(8))} --voltage-margin {15 * min(steps + 4, 31)}"
  on_machine(() => {
    run = boot(board, "{margins} --seed {seed}")
    expect run.exit_code == 1
    lines = run.stdout.lines()
    if lines.any(line => line.starts_with("Rejected 1600") and line.ends_with("voltage margin.")) {
      expect not lines.any(line => line.starts_with(" DQ") and line.has('x'))
    }

    if is_noisy { return }
    title = "Margins at 1600 MT/s, with the threshold at "
    [mv] = lines.filter_map(line => line.strip_prefix(title)?.trim_suffix(" mV:").to_int())
      else panic("there's no diagram")
    for wire in 0..8 * lanes {
      timing =
        oracle.timing_window(board, wire, :mt1600, (mv - 40) / 15) else panic("the eye is shut")
      row = figures(run.stdout, "DQ{wire}")
      phase = figures(run.stdout, "DQS{wire / 8}")[0] - row[0]
      expect row[1..] == [5 * (phase - timing.low), 5 * (timing.high - phase)]
    }
  })
}
