// Parts of what the command prints, and ways to read the rest.
import server/scenarios { CommandResult }

pub const repaired: Str = "Dead wire: DQ5 is stuck low.\nRepaired: DQ5 runs on spare SP0.\n"

pub const changed: Str =
  "Rejected the saved settings: the repairs or the lanes in use have changed.\n"

// The report's lines, without the diagram or the blank ones.
pub fn summary(run: CommandResult) -> List<Text> {
  run.stdout.lines()
    .filter(
      line => not ["Margins", "wire taps", "DQS", " DQ", "Key"].any(
        start => line.starts_with(start)
      )
    )
    .filter(line => not line.is_empty())
    .map(line => copy line)
}

// Returns the numbers in the diagram's row for a wire or a strobe.
pub fn figures(stdout: Str, name: Str) -> List<Int> {
  row = stdout.lines().first_where(line => line.words().first() == name) else return []
  row.words().filter_map(word => word.trim_suffix("+").to_int())
}
