// Wires that are dead, and wires that are alive but can't be trained.
import random
import firmware/margin { Margin }
import firmware/phy { Speed }
import firmware/wires { LaneCount }
import server/scenarios { CommandResult, read_file_bytes, run_command, write_file }
import /src/board { Board }
import /src/oracle
import /src/samples { dead_lines, even_board, random_board, skewed_board }
import ./boards { kill_some }
import ./machine { boot, on_machine, small }

test "dead wires are named" with scenarios {
  on_machine(() => {
    run = run_command("broken.json")
    expect run.exit_code == 1
    expect run.stdout.lines().filter(line => line.starts_with("Dead")) == [
      "Dead wire: DQ5 is stuck low.",
      "Dead wire: DQ18 is stuck high.",
      "Dead wire: strobe DQS1, so DQ8-DQ15 can't be tested.",
    ]
    expect run_command("small.json").exit_code == 0
  })
}

fn expect_dead_wires_named(run: CommandResult, board: Board) {
  named = run.stdout.lines().filter(line => line.starts_with("Dead"))
  expect named.join("\n") == dead_lines(board).join("\n")
  expect run.exit_code == 1 and run.stderr == ""
  expect run.stdout.lines().last() is some(line) and line.starts_with("No speed was accepted")
}

test "any mix of dead wires and strobes is named exactly, on any board" (
  seed: u64,
  lanes: LaneCount,
) with scenarios {
  var rng = random.new(seed)
  healthy = random_board(edit rng, lanes)
  damaged = kill_some(edit rng, healthy)
  on_machine(() => {
    expect not boot(healthy, "--seed {seed}").stdout.contains("Dead")
    expect_dead_wires_named(boot(damaged, "--settings s --seed {seed}"), damaged)
    expect read_file_bytes("s") is none
  })
}

test "wires that die after settings were saved are named, and the others are still drawn" (
  seed: u64,
  lanes: LaneCount,
) with scenarios {
  var rng = random.new(seed)
  healthy = skewed_board(edit rng, lanes)
  damaged = kill_some(edit rng, healthy)
  on_machine(() => {
    expect boot(healthy, "--settings s --seed {seed}").exit_code == 0
    first = read_file_bytes("s")

    run = boot(damaged, "--settings s --seed {seed}")
    expect run.stdout.starts_with("Rejected the saved settings: ")
    expect_dead_wires_named(run, damaged)
    expect read_file_bytes("s") == first
    for wire in 0..8 * lanes {
      is_dead = damaged.stuck_low.has(wire)
        or damaged.stuck_high.has(wire)
        or damaged.dead_strobes.has(wire / 8)
      expect run.stdout.contains("\n DQ{wire} ") == not is_dead
    }
  })
}

test "no speed is accepted with a wire that can't be trained, or too little margin" with scenarios {
  on_machine(() => {
    expect run_command("broken.json").stdout.ends_with("The other wires pass at 4800 MT/s.\n")

    write_file("long.json", small.replace("51.5", "300"))
    long = run_command("long.json")
    expect long.exit_code == 1
    expect long.stdout.starts_with("Alive, but no passing region was found: DQ2.\n")

    demanding = run_command("small.json --time-margin 400")
    expect demanding.exit_code == 1 and demanding.stdout.count("Rejected") == 7
  })
}

// One lane needs a high threshold to clear its noise, and the other a low one for its loss.
fn noisy_and_lossy(noise_mv: F64, length_mm: F64) -> Board {
  var board = even_board(2)
  board.lanes[0].noise_mv = noise_mv
  board.lanes[1].strobe_mm = length_mm
  board.lanes[1].wires_mm = [length_mm; 8]
  board
}

test "wires that need another threshold aren't said to have no passing region" with scenarios {
  on_machine(() => {
    run = boot(noisy_and_lossy(380.0, 700.0), "--voltage-margin 30")
    expect run.exit_code == 1
    expect run.stdout.lines().first()
      == "Alive, but no threshold was found that suits the other wires too: DQ8-DQ15."
  })
}

test "no passing region is said to be missing at a speed that each lane could run at alone" (
  seed: u64,
) with scenarios {
  var rng = random.new(seed)
  var board = noisy_and_lossy(250.0 + 150.0 * rng.float(), 350.0 + 400.0 * rng.float())

  // An eye that's cut off is searched for again at each speed.
  if rng.below(2) == 0 { board.lanes[0].strobe_mm = 110.0 }
  margin = Margin { taps: rng.between(2, 6), steps: rng.between(1, 2) }
  on_machine(() => {
    stdout =
      boot(board, "--time-margin {5 * margin.taps} --voltage-margin {15 * margin.steps}").stdout
    for speed in Speed.all {
      if board.lanes.all(lane => oracle.can_run(Board { lanes: [lane] }, speed, margin)) {
        expect not stdout.contains("Alive, but no passing region")
        expect not stdout.contains("{speed.rate} MT/s: no passing region")
      }
    }
  })
}
