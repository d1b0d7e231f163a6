// The tests in this folder run the real main on a simulated machine, by way of these helpers.
import json
import server/scenarios { CommandResult, run_command, write_file }
import /src/board { Board }
import /src/main

pub const small: [u8] = embed "../../boards/small.json"
pub const broken: [u8] = embed "../../boards/broken.json"

// The machine starts with small.json and broken.json in its folder.
pub fn on_machine(scene: fn()) {
  scenarios.run(main.main, autostart: false, () => {
    write_file("small.json", small)
    write_file("broken.json", broken)
    scene()
  })
}

pub fn boot(board: Board, options: Str = "") -> CommandResult {
  write_file("board.json", json.encode(board))
  run_command("board.json {options}")
}
