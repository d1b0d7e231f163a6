// These tests run the real main on a simulated machine.
import server/scenarios { CommandResult, run_command, write_file }

const small: [u8] = embed "../boards/small.json"
const broken: [u8] = embed "../boards/broken.json"

fn with_boards(scene: fn()) {
  scenarios.run(main, autostart: false, () => {
    write_file("small.json", small)
    write_file("broken.json", broken)
    scene()
  })
}

test "dead wires are named" with scenarios {
  with_boards(() => {
    run = run_command("broken.json")
    expect run.exit_code == 1
    expect run.stdout.lines().filter(line => line.starts_with("Dead")) == [
      "Dead wire: DQ5 is stuck low.",
      "Dead wire: DQ18 is stuck high.",
      "Dead wire: strobe DQS1, so DQ8-DQ15 can't be tested.",
    ]
    expect run_command("small.json").exit_code == 0
  })
}

test "a board that can't be read is refused" with scenarios {
  with_boards(() => {
    expect run_command("none.json")
      == CommandResult { exit_code: 2, stderr: "memtrain: \"none.json\": no such file or folder\n" }
    write_file("empty.json", `{"lanes": []}`)
    expect run_command("empty.json") == CommandResult {
      exit_code: 2,
      stderr: "memtrain: empty.json: \"lanes\": must have 1 to 8 lanes\n",
    }
  })
}
