// Boots drawn boards one after another, with one settings file, and compares each boot with what
// the rules for spares, swaps and lanes call for. The model looks only at the board's description
// and the options.
import random
import firmware/margin { Margin }
import firmware/wires { LaneCount }
import server/scenarios { CommandResult, read_file_bytes }
import /src/board { Board }
import /src/oracle
import /src/samples { dead_lines, random_board, skewed_board, without_noise }
import /src/saved
import ./machine { boot, on_machine }

data Plan {
  dead_spares: List<Int> = [],  // lanes
  repaired: List<Int> = [],     // wires
  swapped: List<Int> = [],      // wires
  bad: List<Int> = [],          // lanes
  off: List<Int> = [],          // lanes
}

fn plan_for(board: Board, min_lanes: Int, swap: Int?) -> Plan {
  var plan = Plan {}
  for lane, layout in board.lanes {
    dead = (board.stuck_low + board.stuck_high).filter(wire => wire / 8 == lane)
    if board.dead_strobes.has(lane) {
      plan.bad.push(lane)
    } else if dead.size == 1 and layout.spare_mm is not none {
      if board.dead_spares.has(lane) {
        plan.dead_spares.push(lane)
        plan.bad.push(lane)
      } else {
        plan.repaired.push(dead[0])
      }
    } else if dead.size > 0 {
      plan.bad.push(lane)
    } else if swap is some(wire) and wire / 8 == lane {
      if board.dead_spares.has(lane) {
        plan.dead_spares.push(lane)
      } else {
        plan.swapped.push(wire)
      }
    }
  }

  if board.lanes.size - plan.bad.size >= min_lanes { plan.off = plan.bad }
  plan
}

fn Plan.lines(self, board: Board) -> List<Text> {
  dead_lines(board)
    + @dead_spares.map(lane => "Dead wire: spare SP{lane}.")
    + @repaired.map(wire => "Repaired: DQ{wire} runs on spare SP{wire / 8}.")
    + @swapped.map(wire => "Swapped: DQ{wire} runs on spare SP{wire / 8}.")
    + @off.map(lane => "Switched off lane {lane}: DQ{8 * lane}-DQ{8 * lane + 7}.")
}

fn Plan.on_spares(self) -> List<Int> { (@repaired + @swapped).sorted() }

fn Plan.is_plain(self) -> Bool { @on_spares().is_empty() and @off.is_empty() }

fn Plan.steady_patterns(self) -> Int {
  if @on_spares().is_empty() and @dead_spares.is_empty() { 2 } else { 4 }
}

// Returns a board that was built with the spares in place of the wires that they replace.
fn Plan.rebuilt(self, take board: Board) -> Board {
  for wire in @on_spares() {
    edit lane = board.lanes[wire / 8]
    lane.wires_mm[wire % 8] = lane.spare_mm else panic("the plan needs a spare")
  }

  board.stuck_low.retain(wire => not @repaired.has(wire))
  board.stuck_high.retain(wire => not @repaired.has(wire))
  board
}

// Returns the board with spares in most lanes, and with up to two dead wires in each.
fn with_spares_and_faults(edit rng: random.Rng, healthy: Board) -> Board {
  var board = Board { lanes: healthy.lanes }
  for lane in 0..board.lanes.size {
    if rng.below(4) > 0 {
      board.lanes[lane].spare_mm = board.lanes[lane].wires_mm[0] + 3.0
      if rng.below(4) == 0 { board.dead_spares.push(lane) }
    }

    if rng.below(10) == 0 { board.dead_strobes.push(lane) }
    first = rng.below(8)
    for n in 0..[0, 0, 0, 1, 1, 1, 2][rng.below(7)] {
      wire = 8 * lane + (first + n) % 8
      if rng.below(2) == 0 { board.stuck_low.push(wire) } else { board.stuck_high.push(wire) }
    }
  }

  board
}

// Half the time, picks a wire that --swap would accept, if there is one.
fn draw_swap(edit rng: random.Rng, board: Board) -> Int? {
  if rng.below(2) == 0 { return none }
  wires = List.filled_by(8 * board.lanes.size, wire => wire)
  rng.choice(wires.filter(wire => board.lanes[wire / 8].spare_mm is not none))
}

fn swap_option(swap: Int?) -> Text {
  if swap is some(wire) { "--swap {wire}" } else { "" }
}

fn expect_report(run: CommandResult, board: Board, plan: Plan) {
  lines = run.stdout.lines()
  named = lines.filter(
    line => ["Dead", "Repaired", "Swapped", "Switched"].any(word => line.starts_with(word))
  )
  expect named.join("\n") == plan.lines(board).join("\n")
  expect run.stderr == "" and run.exit_code == if plan.off == plan.bad { 0 } else { 1 }

  lanes = board.lanes.size
  expect run.stdout.contains(" lanes after ") == not plan.off.is_empty()
  if not plan.off.is_empty() {
    expect run.stdout.contains(" MT/s on {lanes - plan.off.size} of {lanes} lanes after ")
  }

  if not run.stdout.contains("Margins at") { return }
  for wire in 0..8 * lanes {
    is_dead = board.stuck_low.has(wire) or board.stuck_high.has(wire)
    is_left_out = plan.off.has(wire / 8)
      or board.dead_strobes.has(wire / 8)
      or is_dead and not plan.repaired.has(wire)
    expect run.stdout.contains("\n DQ{wire} ") == not is_left_out
  }
}

// The file holds what was accepted, so it says where the data runs.
fn expect_sound_settings(board: Board, plan: Plan, min_lanes: Int) {
  settings = saved.decode(read_file_bytes("s") else []) else panic("settings were accepted")
  rebuilt = plan.rebuilt(board)
  var lanes_used = 0
  for lane in 0..board.lanes.size {
    if settings.wiring.lanes[lane] == :off { continue }
    lanes_used += 1
    expect not board.dead_strobes.has(lane)
    for wire in 8 * lane..8 * lane + 8 {
      if settings.wiring.lanes[lane] == :spare_for(wire % 8) {
        expect plan.on_spares().has(wire) and not board.dead_spares.has(lane)
      } else {
        expect not plan.swapped.has(wire)
        expect not board.stuck_low.has(wire) and not board.stuck_high.has(wire)
      }

      expect oracle.could_pass(rebuilt, wire, settings, Margin { taps: 6, steps: 4 })
    }
  }

  expect lanes_used >= min_lanes and lanes_used == board.lanes.size - plan.off.size
}

test "boot after boot, as wires die, are mended and are swapped, the rules are followed" (
  seed: u64,
  lanes: LaneCount,
  is_noisy: Bool,
) with scenarios {
  var rng = random.new(seed)
  var board = skewed_board(edit rng, lanes)
  if not is_noisy { board = without_noise(board) }
  healthy = copy board
  on_machine(() => {
    var on_file: Plan? = none, swap: Int? = none
    for n in 0..5 {
      if rng.below(2) == 0 { board = with_spares_and_faults(edit rng, healthy) }
      is_spare_gone = swap is some(wire) and board.lanes[wire / 8].spare_mm is none
      if is_spare_gone or rng.below(2) == 0 { swap = draw_swap(edit rng, board) }
      min_lanes = rng.between(1, lanes)
      plan = plan_for(board, min_lanes, swap)
      run = boot(board, "--settings s --min-lanes {min_lanes} --seed {n} {swap_option(swap)}")
      expect_report(run, board, plan)

      if on_file is some(earlier) {
        is_alike = earlier.on_spares() == plan.on_spares() and earlier.off == plan.off
        looks_first = swap is not none or not earlier.is_plain()
        expect run.stdout.contains("have changed") == (not is_alike and looks_first)
        is_restored = run.stdout.contains("Accepted the saved settings")
        can_restore = is_alike and plan.off == plan.bad
        expect if is_noisy { can_restore or not is_restored } else { is_restored == can_restore }
        if is_restored {
          tests = if looks_first { 5 + plan.steady_patterns() } else { 5 }
          expect run.stdout.ends_with(" after {tests} pattern tests.\n")
        }
      }

      if run.exit_code == 0 {
        expect_sound_settings(board, plan, min_lanes)
        on_file = plan
      }
    }
  })
}

// Returns what training found, and how many tests it took after the steady patterns.
fn training_of(board: Board, min_lanes: Int, swap: Int?, options: Str) -> (Text, Int) {
  stdout = boot(board, "--min-lanes {min_lanes} {options} {swap_option(swap)}").stdout
  (found, some(cost)) = stdout.cut_text(" after ") else panic("there's always a verdict")
  lines = found.lines().filter(line => {
    not line.is_empty() and not ["Dead", "Repaired", "Swapped"].any(word => line.starts_with(word))
  })

  tests = cost.cut(' ').0.to_int() else panic("the verdict counts the tests")
  (lines.join("\n"), tests - plan_for(board, min_lanes, swap).steady_patterns())
}

test "training goes as if each spare were its wire, whatever the lanes that are off are like" (
  seed: u64,
  lanes: LaneCount,
) with scenarios {
  var rng = random.new(seed)
  healthy = without_noise(random_board(edit rng, lanes))
  var board = with_spares_and_faults(edit rng, healthy)
  for edit lane in board.lanes {
    if lane.spare_mm is some(length) { lane.spare_mm = length + 40.0 * rng.float() }
  }

  min_lanes = rng.between(1, lanes)
  swap = draw_swap(edit rng, board)
  plan = plan_for(board, min_lanes, swap)
  var rebuilt = plan.rebuilt(board)
  for lane in plan.off {
    rebuilt.lanes[lane].wires_mm = [400.0; 8]
    rebuilt.lanes[lane].noise_mv = 500.0
  }

  options = "--time-margin {rng.between(10, 100)} --voltage-margin {rng.between(30, 300)}"
  on_machine(() => {
    expect training_of(board, min_lanes, swap, options)
      == training_of(rebuilt, min_lanes, none, options)
  })
}
