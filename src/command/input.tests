// Boards and margins that are refused before any test.
import server/scenarios { CommandResult, run_command, write_file }
import ./machine { on_machine }

test "a board that can't be read is refused" with scenarios {
  on_machine(() => {
    expect run_command("none.json")
      == CommandResult { exit_code: 2, stderr: "memtrain: \"none.json\": no such file or folder\n" }
    write_file("empty.json", `{"lanes": []}`)
    expect run_command("empty.json") == CommandResult {
      exit_code: 2,
      stderr: "memtrain: empty.json: \"lanes\": must have 1 to 8 lanes\n",
    }
  })
}

test "a margin that the registers could never reach is refused" with scenarios {
  on_machine(() => {
    expect run_command("small.json --time-margin 636").exit_code == 2
    expect run_command("small.json --voltage-margin 466").exit_code == 2
  })
}
