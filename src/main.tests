// These tests run the real main on a simulated machine.
import server/scenarios { CommandResult, run_command, write_file }

const small: [u8] = embed "../boards/small.json"
const broken: [u8] = embed "../boards/broken.json"

fn with_boards(scene: fn()) {
  scenarios.run(main, autostart: false, () => {
    write_file("small.json", small)
    write_file("broken.json", broken)
    scene()
  })
}

test "dead wires are named" with scenarios {
  with_boards(() => {
    run = run_command("broken.json")
    expect run.exit_code == 1
    expect run.stdout.lines().filter(line => line.starts_with("Dead")) == [
      "Dead wire: DQ5 is stuck low.",
      "Dead wire: DQ18 is stuck high.",
      "Dead wire: strobe DQS1, so DQ8-DQ15 can't be tested.",
    ]
    expect run_command("small.json").exit_code == 0
  })
}

test "a board that can't be read is refused" with scenarios {
  with_boards(() => {
    expect run_command("none.json")
      == CommandResult { exit_code: 2, stderr: "memtrain: \"none.json\": no such file or folder\n" }
    write_file("empty.json", `{"lanes": []}`)
    expect run_command("empty.json") == CommandResult {
      exit_code: 2,
      stderr: "memtrain: empty.json: \"lanes\": must have 1 to 8 lanes\n",
    }
  })
}

test "a board is trained at the fastest speed that has the margin" with scenarios {
  with_boards(() => {
    lines = run_command("small.json").stdout.lines().map(line => copy line)
    expect lines[0] == "Rejected 6400 MT/s: too little timing margin on DQ0-DQ7."
    expect lines[1] == "Rejected 5600 MT/s: too little timing margin on DQ1."
    expect lines.last() == "Accepted 4800 MT/s after 94 pattern tests."

    // DQ3's eye is at least 226 ps wide at 3200 MT/s, and at most 178 ps at 4000 MT/s.
    expect run_command("small.json --time-margin 100").stdout.contains("Accepted 3200 MT/s")
    expect run_command("small.json --voltage-margin 310").stdout.contains("Accepted 4000 MT/s")
  })
}

test "no speed is accepted with a wire that can't be trained, or too little margin" with scenarios {
  with_boards(() => {
    expect run_command("broken.json").stdout.ends_with("The other wires pass at 4800 MT/s.\n")

    write_file("long.json", small.replace("51.5", "300"))
    long = run_command("long.json")
    expect long.exit_code == 1
    expect long.stdout.starts_with("Alive, but no passing region was found: DQ2.\n")

    demanding = run_command("small.json --time-margin 400")
    expect demanding.exit_code == 1 and demanding.stdout.count("Rejected") == 7
  })
}

test "a margin that the registers could never reach is refused" with scenarios {
  with_boards(() => {
    expect run_command("small.json --time-margin 636").exit_code == 2
    expect run_command("small.json --voltage-margin 466").exit_code == 2
  })
}

test "every wire that could be trained has a diagram, even if no speed passes" with scenarios {
  with_boards(() => {
    expect run_command("small.json").stdout.count("\n DQ") == 8
    expect run_command("broken.json").stdout.count("\n DQ") == 14

    demanding = run_command("small.json --time-margin 290").stdout
    expect demanding.contains("Margins at 1600 MT/s") and demanding.count("x===") == 8
  })
}
