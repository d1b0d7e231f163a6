// These tests run the real main on a simulated machine.
import json
import random
import server/scenarios {
  CommandResult, check_all_or_nothing, check_concurrent, read_file_bytes, run_command, write_file,
}
import firmware/phy { Speed }
import firmware/wires { LaneCount }
import ./command/machine { broken, on_machine, small }
import ./oracle
import ./samples { dead_lines, even_board, random_board, skewed_board, without_noise }

test "dead wires are named" with scenarios {
  on_machine(() => {
    run = run_command("broken.json")
    expect run.exit_code == 1
    expect run.stdout.lines().filter(line => line.starts_with("Dead")) == [
      "Dead wire: DQ5 is stuck low.",
      "Dead wire: DQ18 is stuck high.",
      "Dead wire: strobe DQS1, so DQ8-DQ15 can't be tested.",
    ]
    expect run_command("small.json").exit_code == 0
  })
}

// Kills one wire or strobe, and perhaps many. They may overlap, or fill a lane.
fn kill_some(edit rng: random.Rng, take board: Board) -> Board {
  lanes = board.lanes.size
  for _ in 0..=rng.below([1, 4, 40][rng.below(3)]) {
    wire = rng.below(8 * lanes)
    match rng.below(7) {
      0 => board.dead_strobes.push(wire / 8)
      1..=3 => if not board.stuck_high.has(wire) { board.stuck_low.push(wire) }
      else => if not board.stuck_low.has(wire) { board.stuck_high.push(wire) }
    }
  }

  board
}

fn expect_dead_wires_named(run: CommandResult, board: Board) {
  named = run.stdout.lines().filter(line => line.starts_with("Dead"))
  expect named.join("\n") == dead_lines(board).join("\n")
  expect run.exit_code == 1 and run.stderr == ""
  expect run.stdout.lines().last() is some(line) and line.starts_with("No speed was accepted")
}

test "any mix of dead wires and strobes is named exactly, on any board" (
  seed: u64,
  lanes: LaneCount,
) with scenarios {
  var rng = random.new(seed)
  healthy = random_board(edit rng, lanes)
  damaged = kill_some(edit rng, healthy)
  on_machine(() => {
    write_file("healthy.json", json.encode(healthy))
    expect not run_command("healthy.json --seed {seed}").stdout.contains("Dead")

    write_file("damaged.json", json.encode(damaged))
    expect_dead_wires_named(run_command("damaged.json --settings s --seed {seed}"), damaged)
    expect read_file_bytes("s") is none
  })
}

test "wires that die after settings were saved are named, and the others are still drawn" (
  seed: u64,
  lanes: LaneCount,
) with scenarios {
  var rng = random.new(seed)
  healthy = skewed_board(edit rng, lanes)
  damaged = kill_some(edit rng, healthy)
  on_machine(() => {
    write_file("board.json", json.encode(healthy))
    expect run_command("board.json --settings s --seed {seed}").exit_code == 0
    first = read_file_bytes("s")

    write_file("board.json", json.encode(damaged))
    run = run_command("board.json --settings s --seed {seed}")
    expect run.stdout.starts_with("Rejected the saved settings: ")
    expect_dead_wires_named(run, damaged)
    expect read_file_bytes("s") == first
    for wire in 0..8 * lanes {
      is_dead = damaged.stuck_low.has(wire)
        or damaged.stuck_high.has(wire)
        or damaged.dead_strobes.has(wire / 8)
      expect run.stdout.contains("\n DQ{wire} ") == not is_dead
    }
  })
}

test "a board that can't be read is refused" with scenarios {
  on_machine(() => {
    expect run_command("none.json")
      == CommandResult { exit_code: 2, stderr: "memtrain: \"none.json\": no such file or folder\n" }
    write_file("empty.json", `{"lanes": []}`)
    expect run_command("empty.json") == CommandResult {
      exit_code: 2,
      stderr: "memtrain: empty.json: \"lanes\": must have 1 to 8 lanes\n",
    }
  })
}

test "a board is trained at the fastest speed that has the margin" with scenarios {
  on_machine(() => {
    lines = run_command("small.json").stdout.lines().map(line => copy line)
    expect lines[0] == "Rejected 6400 MT/s: too little timing margin on DQ0-DQ7."
    expect lines[1] == "Rejected 5600 MT/s: too little timing margin on DQ1."
    expect lines.last() == "Accepted 4800 MT/s after 94 pattern tests."

    // DQ3's eye is at least 226 ps wide at 3200 MT/s, and at most 178 ps at 4000 MT/s.
    expect run_command("small.json --time-margin 100").stdout.contains("Accepted 3200 MT/s")
    expect run_command("small.json --voltage-margin 310").stdout.contains("Accepted 4000 MT/s")
  })
}

test "no speed is accepted with a wire that can't be trained, or too little margin" with scenarios {
  on_machine(() => {
    expect run_command("broken.json").stdout.ends_with("The other wires pass at 4800 MT/s.\n")

    write_file("long.json", small.replace("51.5", "300"))
    long = run_command("long.json")
    expect long.exit_code == 1
    expect long.stdout.starts_with("Alive, but no passing region was found: DQ2.\n")

    demanding = run_command("small.json --time-margin 400")
    expect demanding.exit_code == 1 and demanding.stdout.count("Rejected") == 7
  })
}

// One lane needs a high threshold to clear its noise, and the other a low one for its loss.
fn noisy_and_lossy(noise_mv: F64, length_mm: F64) -> Board {
  var board = even_board(2)
  board.lanes[0].noise_mv = noise_mv
  board.lanes[1].strobe_mm = length_mm
  board.lanes[1].wires_mm = [length_mm; 8]
  board
}

test "wires that need another threshold aren't said to have no passing region" with scenarios {
  on_machine(() => {
    write_file("board.json", json.encode(noisy_and_lossy(380.0, 700.0)))
    run = run_command("board.json --voltage-margin 30")
    expect run.exit_code == 1
    expect run.stdout.lines().first()
      == "Alive, but no threshold was found that suits the other wires too: DQ8-DQ15."
  })
}

test "no passing region is said to be missing at a speed that each lane could run at alone" (
  seed: u64,
) with scenarios {
  var rng = random.new(seed)
  var board = noisy_and_lossy(250.0 + 150.0 * rng.float(), 350.0 + 400.0 * rng.float())

  // An eye that's cut off is searched for again at each speed.
  if rng.below(2) == 0 { board.lanes[0].strobe_mm = 110.0 }
  margin = Margin { taps: rng.between(2, 6), steps: rng.between(1, 2) }
  on_machine(() => {
    write_file("board.json", json.encode(board))
    stdout = run_command(
      "board.json --time-margin {5 * margin.taps} --voltage-margin {15 * margin.steps}"
    ).stdout
    for speed in Speed.all {
      if board.lanes.all(lane => oracle.can_run(Board { lanes: [lane] }, speed, margin)) {
        expect not stdout.contains("Alive, but no passing region")
        expect not stdout.contains("{speed.rate} MT/s: no passing region")
      }
    }
  })
}

test "a margin that the registers could never reach is refused" with scenarios {
  on_machine(() => {
    expect run_command("small.json --time-margin 636").exit_code == 2
    expect run_command("small.json --voltage-margin 466").exit_code == 2
  })
}

test "every wire that could be trained has a diagram, even if no speed passes" with scenarios {
  on_machine(() => {
    expect run_command("small.json").stdout.count("\n DQ") == 8
    expect run_command("broken.json").stdout.count("\n DQ") == 14

    demanding = run_command("small.json --time-margin 290").stdout
    expect demanding.contains("Margins at 1600 MT/s") and demanding.count("x===") == 8
  })
}

const restored = CommandResult {
  stdout: "Accepted the saved settings for 4800 MT/s after 5 pattern tests.\n",
}

test "the first boot saves its settings, and later ones only check them" with scenarios {
  on_machine(() => {
    expect run_command("small.json --settings s").stdout.ends_with("\nSaved the settings.\n")
    first = read_file_bytes("s")
    expect run_command("small.json --settings s --seed 2") == restored
    expect read_file_bytes("s") == first
    expect run_command("small.json --settings s --retrain").stdout.contains("Margins at 4800")
  })
}

test "saved settings that fail, or are damaged, are replaced" with scenarios {
  on_machine(() => {
    write_file("other.json", small.replace("51.5", "62"))
    expect run_command("other.json --settings s").exit_code == 0
    expect run_command("small.json --settings s").stdout
      .starts_with("Rejected the saved settings: DQ2 failed at the late margin.\n")
    expect run_command("small.json --settings s") == restored

    write_file("s", (read_file_bytes("s") else [])[1..])
    expect run_command("small.json --settings s").stdout
      .starts_with("The saved settings are damaged.\n")
    expect run_command("small.json --settings s") == restored
  })
}

test "nothing is saved unless a speed is accepted" with scenarios {
  on_machine(() => {
    expect run_command("broken.json --settings s").exit_code == 1
    expect read_file_bytes("s") is none

    expect run_command("small.json --settings s").exit_code == 0
    expect run_command("broken.json --settings s").exit_code == 1
    expect run_command("small.json --settings s") == restored
  })
}

test "settings never overwrite the board, and a failed save is reported" with scenarios {
  on_machine(() => {
    expect run_command("small.json --settings ./small.json --retrain")
      == CommandResult { exit_code: 2, stderr: "memtrain: --settings names the board's own file\n" }

    unsaved = run_command("small.json --settings nowhere/s")
    expect unsaved.exit_code == 3 and unsaved.stderr.contains("the settings weren't saved")
  })
}

// This is what `memtrain --settings *.json` becomes in a folder with two boards.
test "settings never overwrite another board" with scenarios {
  on_machine(() => {
    run = run_command("--settings broken.json small.json")
    expect read_file_bytes("broken.json") == broken
    expect run.exit_code == 2 and run.stdout == ""
  })
}

const something_else = CommandResult {
  exit_code: 2,
  stderr: "memtrain: --settings names a file that holds something else\n",
}

test "settings never overwrite a board with a typo in it, or a file of notes" with scenarios {
  typo = small.replace("]\n}", `], "stuck_lo": [5]}`)
  on_machine(() => {
    write_file("typo.json", typo)
    expect run_command("small.json --settings typo.json") == something_else
    expect read_file_bytes("typo.json") == typo
    as_board = run_command("typo.json")
    expect as_board.exit_code == 2 and as_board.stderr.contains("stuck_lo")

    write_file("notes.txt", "Rev B: DQ3 drifts at 85 °C.\n")
    expect run_command("small.json --settings notes.txt --retrain") == something_else
  })
}

type Contents =
  | any_board
  | any_text
  | long_file
  | flipped_bit
  | cut_short
  | zeroed_block
  | text_with_zero
  | not_utf8

test "damaged settings are replaced, but plain text or a long file is left alone" (
  seed: u64,
  retrain: Bool,
  text: Text,
) with scenarios {
  var rng = random.new(seed)
  contents = each(Contents.all)
  var file = saved.encode(Registers { threshold: rng.below(64) })
  words = text.first_bytes(4000).bytes.filter(byte => byte != 0)
  match contents {
    :any_board => file = json.encode(random_board(edit rng, 1 + rng.below(8))).into_bytes()
    :any_text => file = words + [u8(rng.between(1, 127))]
    :long_file => file = List.filled_by(4097 + rng.below(3), _ => u8(rng.below(256)))
    :flipped_bit => {
      at = rng.below(file.size)
      file[at] ^= u8(1) << rng.below(8)
    }
    :cut_short => file.truncate(rng.below(file.size))
    :zeroed_block => file = List.filled(4096, u8(0))
    :text_with_zero => file = words + [0]
    :not_utf8 => file = words + [u8(rng.between(128, 255))]
  }

  on_machine(() => {
    write_file("s", file)
    run = run_command("small.json --settings s" + if retrain { " --retrain" } else { "" })
    if contents is :any_board | :any_text | :long_file {
      expect run == something_else
      expect read_file_bytes("s") == file
    } else {
      expect run.exit_code == 0 and run_command("small.json --settings s") == restored
    }
  })
}

test "whatever fails, the saved settings are the old ones or the new ones" with scenarios {
  on_machine(() => {
    expect run_command("small.json --settings s").exit_code == 0

    // A boot that restores settings doesn't write or sync them. So after a failed sync, a power cut
    // can bring back the old file, which does no harm, since the next boot checks it like any
    // other.
    check_all_or_nothing("small.json --settings s --time-margin 100", second_run_lasts: false)
  })
}

test "two boots that save at once leave the settings of one of them" with scenarios {
  on_machine(() => {
    check_concurrent(
      "small.json --settings s --retrain",
      "small.json --settings s --retrain --time-margin 100",
    )
  })
}

test "a board with nothing alive has no diagram" with scenarios {
  on_machine(() => {
    write_file("dead.json", small.replace("]\n}", `], "dead_strobes": [0]}`))
    expect run_command("dead.json") == CommandResult {
      exit_code: 1,
      stdout: """
        Dead wire: strobe DQS0, so DQ0-DQ7 can't be tested.

        No speed was accepted after 2 pattern tests.

        """,
    }
  })
}

// Returns the numbers in the diagram's row for a wire or a strobe.
fn figures(stdout: Str, name: Str) -> List<Int> {
  row = stdout.lines().first_where(line => line.words().first() == name) else return []
  row.words().filter_map(word => word.trim_suffix("+").to_int())
}

// The board has no noise, so the margins that are printed should be its own.
fn expect_true_report(stdout: Str, board: Board, settings: Registers, ps: Int, mv: Int) {
  Registers { speed, threshold, strobe_delays, wire_delays, wiring: _ } = settings
  expect stdout.count("Accepted") == 1 and stdout.contains("\nAccepted {speed.rate} MT/s after ")
  expect stdout.contains("{speed.rate} MT/s, with the threshold at {40 + 15 * threshold} mV:\n")
  for wire in 0..8 * board.lanes.size {
    phase = strobe_delays[wire / 8] - wire_delays[wire]
    timing = oracle.timing_window(board, wire, speed, threshold) else panic("the eye is shut")
    voltage = oracle.voltage_window(board, wire, speed, phase) else panic("the eye is shut")
    (early, late) = (5 * (phase - timing.low), 5 * (timing.high - phase))
    (low, high) = (15 * (threshold - voltage.low), 15 * (voltage.high - threshold))
    expect min(early, late) >= ps and min(low, high) >= mv
    expect figures(stdout, "DQS{wire / 8}") == [strobe_delays[wire / 8]]
    expect figures(stdout, "DQ{wire}") == [wire_delays[wire], early, late, low, high]
  }
}

test "the exit code, the report, the saved settings and the board all agree" (
  seed: u64,
  lanes: LaneCount,
) with scenarios {
  var rng = random.new(seed)
  board = without_noise(random_board(edit rng, lanes))
  (ps, mv) = (rng.between(0, 330), rng.between(0, 400))
  on_machine(() => {
    write_file("board.json", json.encode(board))
    command = "board.json --settings s --time-margin {ps} --voltage-margin {mv}"
    run = run_command(command)
    if read_file_bytes("s") is some(file) {
      settings = saved.decode(file) else panic("the saved settings are damaged")
      expect run.exit_code == 0
      expect_true_report(run.stdout, board, settings, ps, mv)
      expect run_command(command) == CommandResult {
        stdout: "Accepted the saved settings for {settings.speed.rate} MT/s after 5 pattern tests.\n",
      }
    } else {
      expect run.exit_code == 1 and not run.stdout.contains("Accepted")
    }
  })
}

// Reads a list such as "DQ0, DQ4-DQ6".
fn wires_in(names: Str) -> List<Int> {
  names.split_text(", ").list().flat_map(run => {
    ends = run.replace("DQ", "").split('-').map(end => end.to_int() else panic("that's no wire"))
    List.filled_by(ends[ends.size - 1] - ends[0] + 1, n => ends[0] + n)
  })
}

test "after a rejected speed, the line below the key names the diagram's least voltage windows" (
  seed: u64,
  lanes: LaneCount,
) with scenarios {
  var rng = random.new(seed)
  var board = if rng.below(4) == 0 { even_board(lanes) } else { random_board(edit rng, lanes) }
  if rng.below(3) == 0 { board = kill_some(edit rng, board) }
  margins = "--time-margin {rng.between(10, 300)} --voltage-margin {rng.between(30, 200)}"
  on_machine(() => {
    write_file("board.json", json.encode(board))
    write_file("s", saved.encode(Registers { threshold: 0 }))
    stdout = run_command(
      "board.json --settings s --min-lanes {rng.between(1, lanes)} --seed {seed} {margins}"
    ).stdout
    lines = stdout.lines()
    has_rejected_speed = Speed.all.any(speed => stdout.contains("Rejected {speed.rate} MT/s"))
    if not (has_rejected_speed and stdout.contains("low and high mV")) {
      expect not stdout.contains("Weakest")
      return
    }

    heights = List
      .filled_by(64, wire => figures(stdout, "DQ{wire}"))
      .map(row => if row is [_, _, _, low, high] { some(low + high) } else { none })
    least = heights.filter_map(height => height).min() else panic("the diagram has no rows")
    key = lines.find_where(line => line.starts_with("Key")) else panic("the diagram has no key")
    names = lines[key + 1].strip_prefix("Weakest: ")
      ?.strip_suffix(", with a voltage window of {least} mV.")
    expect names is some(named)
      and wires_in(named) == List.filled_by(64, wire => wire).filter(wire => heights[wire] == least)
  })
}

// The timing margin is about the most that the board has, and the voltage margin is too much.
test "if no speed passes, the timing is the board's own, and has no x if voltage was at fault" (
  seed: u64,
  lanes: LaneCount,
  is_noisy: Bool,
) with scenarios {
  var rng = random.new(seed)
  var board = skewed_board(edit rng, lanes)
  extra_mm = 300.0 * rng.float()
  for edit lane in board.lanes {
    lane.strobe_mm += extra_mm
    for edit length in lane.wires_mm { length += extra_mm }
  }

  if not is_noisy { board = without_noise(board) }
  range = List.filled_by(63, n => n)
  taps = range.partition_point(n => oracle.can_run(board, :mt1600, Margin { taps: n, steps: 0 }))
  steps = range[..31].partition_point(n => {
    oracle.can_run(board, :mt1600, Margin { taps: 0, steps: n })
  })

  margins = "--time-margin {5 * (taps - rng.below(8))} --voltage-margin {15 * min(steps + 4, 31)}"
  on_machine(() => {
    write_file("board.json", json.encode(board))
    run = run_command("board.json {margins} --seed {seed}")
    expect run.exit_code == 1
    lines = run.stdout.lines()
    if lines.any(line => line.starts_with("Rejected 1600") and line.ends_with("voltage margin.")) {
      expect not lines.any(line => line.starts_with(" DQ") and line.has('x'))
    }

    if is_noisy { return }
    title = "Margins at 1600 MT/s, with the threshold at "
    [mv] = lines.filter_map(line => line.strip_prefix(title)?.trim_suffix(" mV:").to_int())
      else panic("there's no diagram")
    for wire in 0..8 * lanes {
      timing =
        oracle.timing_window(board, wire, :mt1600, (mv - 40) / 15) else panic("the eye is shut")
      row = figures(run.stdout, "DQ{wire}")
      phase = figures(run.stdout, "DQS{wire / 8}")[0] - row[0]
      expect row[1..] == [5 * (phase - timing.low), 5 * (timing.high - phase)]
    }
  })
}
