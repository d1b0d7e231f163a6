// memtrain BOARD [--settings FILE]
//
// Puts a simulated board behind the controller, runs the firmware on it, and prints what happened.
import cli
import io
import system { unquoted_line }
import firmware/boot { boot }
import firmware/diagnosis { Fallbacks }
import firmware/margin { Margin }
import firmware/phy { Phy, Registers, tap_ps, threshold_step_mv }
import firmware/wires { LaneCount, Wire }
import ./board { Board }
import ./report
import ./saved
import ./simulator { Simulator }

// Trains the memory controller of the simulated board that the JSON file BOARD describes.
data Options {
  board: cli.File,
  settings: cli.File?,  // check the settings saved here, and if they fail, train and replace them
  retrain: Bool,  // train even if the saved settings would pass
  time_margin: MarginPs = 30,  // how much earlier and later every wire has to pass
  voltage_margin: MarginMv = 60,  // how much lower and higher every wire has to pass
  min_lanes: LaneCount?,  // the fewest lanes to run on, if not all that are fitted
  swap: Int?,  // run data wire DQN on its lane's spare, for this boot
  seed: u64 = 1,  // the seed of the board's noise
}

Options is cli.Cli {
  board as "BOARD"
  time_margin as "--time-margin PS"
  voltage_margin as "--voltage-margin MV"
  min_lanes as "--min-lanes N"
  swap as "--swap N"
}

type MarginPs = Int where 0 <= it <= margin.max_taps * tap_ps
type MarginMv = Int where 0 <= it <= margin.max_steps * threshold_step_mv

fn required_margin(ps: MarginPs, mv: MarginMv) -> Margin {
  // Rounding to whole taps and steps never gives less than was asked for, or a whole one more.
  claim ps <= result.taps * tap_ps < ps + tap_ps
  claim mv <= result.steps * threshold_step_mv < mv + threshold_step_mv

  Margin { taps: ps.ceil_div(tap_ps), steps: mv.ceil_div(threshold_step_mv) }
}

// The only thing that's ever written is the settings that this boot accepted.
claim before io.save(_, file) {
  any boot returned booted {
    booted.settings() is some(settings) and saved.encode(settings) == file
  }
}

spec fn is_plain_text(contents: [u8]) -> Bool {
  contents.size > 0 and contents.utf8() is not none and every byte in contents { byte != 0 }
}

// A file is replaced only after it's been read, and found to be missing or not plain text.
claim before io.save(path, _) {
  (any io.read(read_path, _) failed e { read_path == path and e.reason is :missing })
    or any io.read(read_path, _) returned contents {
      read_path == path and not is_plain_text(contents)
    }
}

claim never uses files except [io.read, io.is_same_file, io.save]

// The other claims speak of tests and loads by way of these, so nothing may go around them.
claim never uses Phy.run except [phy.probe]
claim never uses Phy.load except [phy.latch]

// The firmware learns of the board by setting registers and running patterns, and in no other way.
claim never uses Phy except [Phy.load, Phy.run]

const exit_no_speed: u8 = 1
const exit_bad_input: u8 = 2
const exit_not_saved: u8 = 3

type Failure = bad_input(Text) | not_saved(Text)

fn read_board(file: cli.File) -> Board {
  source = io.read(file.path()) catch e { fail Failure.bad_input("{e}") }
  board.parse(source) catch e { fail Failure.bad_input("{file}: {e}") }
}

spec fn can_swap(number: Int, layout: Board) -> Bool {
  0 <= number < 8 * layout.lanes.size and layout.lanes[number / 8].spare_mm is not none
}

fn wire_to_swap(number: Int, layout: Board) -> Wire {
  claim if can_swap(number, layout) { succeeds and result == number } else { fails :bad_input(_) }

  if not (0 <= number < layout.lane_count() * wires.wires_per_lane) {
    fail Failure.bad_input("--swap names a wire that isn't on this board")
  }

  if layout.lanes[wires.lane_of(number)].spare_mm is none {
    fail Failure.bad_input("--swap names a lane that has no spare")
  }

  number
}

// Settings take about 100 bytes, and damage might fill out their block on the disk.
const max_settings_bytes = 4096

// Returns none if there's no such file yet. The file may be replaced, so this refuses one that
// can't have been settings.
fn read_settings_file(file: cli.File, board_file: cli.File) -> List<u8>? {
  is_own_board = io.is_same_file(file.path(), board_file.path()) catch e {
    fail Failure.bad_input("{e}")
  }

  if is_own_board {
    fail Failure.bad_input("--settings names the board's own file")
  }

  something_else = Failure.bad_input("--settings names a file that holds something else")
  contents = io.read(file.path(), max_bytes: max_settings_bytes) catch e {
    match e.reason {
      :missing => return none
      :too_large => fail something_else
      else => fail Failure.bad_input("{e}")
    }
  }

  // Settings begin with bytes that no text has, so they get past this even if they're cut short.
  if not contents.is_empty() and not contents.has(0) and contents.utf8() is not none {
    fail something_else
  }

  contents
}

fn settings_to_check(options: Options) -> Registers? {
  claim if succeeds {
    if options.retrain or options.settings is none {
      result is none
    } else {
      any read_settings_file returned contents {
        if contents is some(file) { result == saved.decode(file) } else { result is none }
      }
    }
  }

  file = try read_settings_file(try options.settings, options.board)
  if options.retrain { return none }

  settings = saved.decode(file)
  if settings is none { Console.print("The saved settings are damaged.") }
  settings
}

// Returns whether the memory can be used.
fn run(options: Options) -> Bool {
  // The firmware is given the whole bus, and at least the margin that was asked for.
  claim before boot(_, tested, _, required) {
    required.taps * tap_ps >= options.time_margin
      and required.steps * threshold_step_mv >= options.voltage_margin
      and any read_board returned layout { tested == wires.whole_bus(layout.lanes.size) }
  }

  // It may run on as few lanes as were allowed, which the board has, and by default on no fewer.
  claim before boot(_, tested, allowed, _) {
    wires.whole_lanes(tested) >= allowed.min_lanes and any read_board returned layout {
      allowed.min_lanes == (options.min_lanes else layout.lanes.size)
    }
  }

  // It's asked for just the user's swap, and only for one that the board has a spare for.
  claim before boot(_, _, allowed, _) {
    if options.swap is some(asked) {
      allowed.swap is some(wire)
        and wire == asked
        and allowed.has_spare[wire / 8]
        and any read_board returned layout { can_swap(asked, layout) }
    } else {
      allowed.swap is none
    }
  }

  claim before boot(candidate, _, _, _) { settings_to_check returned candidate }

  // A boot is called off only for a file that can't be used, too many lanes or an impossible swap.
  claim if fails :bad_input(_) {
    read_board failed _
      or read_settings_file failed _
      or options.min_lanes is some(asked)
        and any read_board returned layout { asked > layout.lanes.size }
      or options.swap is some(number)
        and any read_board returned layout { not can_swap(number, layout) }
  }

  // The answer is whether the boot ended with settings.
  claim if succeeds {
    any boot returned booted { result == (booted.settings() is not none) }
  }

  // New settings are saved if there's a file for them, and a failure to save isn't hidden.
  claim if succeeds and result and options.settings is not none {
    any boot returned booted { booted is :restored(_, _) or io.save returned _ }
  }

  // This boot's report is printed. Nothing else is, but two messages about the settings file.
  claim before report.boot_report(reported, wires_drawn, _, _) {
    any boot(_, tested, _, _) returned booted { reported == booted and wires_drawn == tested }
  }

  claim if succeeds or fails :not_saved(_) {
    any report.boot_report returned lines { Console.print(lines.join("\n")) called }
  }

  claim before Console.print(text) {
    text == "The saved settings are damaged."
      or text == "Saved the settings." and io.save returned _
      or any report.boot_report returned lines { text == lines.join("\n") }
  }

  claim never uses Stdout except [Console.print]

  layout = read_board(options.board)
  bus = wires.whole_bus(layout.lane_count())
  required = required_margin(options.time_margin, options.voltage_margin)
  min_lanes = options.min_lanes else layout.lane_count()
  if min_lanes > layout.lane_count() {
    fail Failure.bad_input("--min-lanes can be at most {layout.lane_count()} on this board")
  }

  swap = options.swap.map(number => wire_to_swap(number, layout))
  fallbacks = Fallbacks { has_spare: layout.spares_fitted(), min_lanes, swap }

  var simulator = Simulator(layout, options.seed)
  candidate = settings_to_check(options)
  booted = with Phy = edit simulator { boot(candidate, bus, fallbacks, required) }
  Console.print(report.boot_report(booted, bus, required, simulator.tests_run).join("\n"))

  settings = booted.settings() else return false
  if booted is :trained(_, _) and options.settings is some(file) {
    io.save(file.path(), saved.encode(settings)) catch e { fail Failure.not_saved("{e}") }
    Console.print("Saved the settings.")
  }

  true
}

fn main() -> u8 {
  // These are the exit codes that README.md gives. `cli` has its own, for a wrong option or --help.
  claim (cli.read<Options> failed _ and boot never called) or match result {
    0 => run returned true
      and io.save never failed
      and any boot returned booted { booted.settings() is not none }
    1 => any boot returned booted { booted.settings() is none }
    2 => run failed _ and boot never called
    3 => io.save failed _
    else => false
  }

  // The claims of `run` are about the options that were given, and cover all that a boot prints.
  claim before run(given) {
    any cli.read<Options> returned options { identical(options, given) }
  }

  claim never uses Stdout except [run, cli.read, cli.report]

  // There's one boot at most, so all the claims that speak of a boot speak of the same one.
  claim boot.boot.calls.size <= 1

  options = cli.read<Options>("memtrain") catch e { return cli.report(e) }
  is_usable = run(options) catch failure {
    return match failure {
      :bad_input(why) => io.report(exit_bad_input, "memtrain: {unquoted_line(why)}")
      :not_saved(why) =>
        io.report(exit_not_saved, "memtrain: the settings weren't saved: {unquoted_line(why)}")
    }
  }

  if is_usable { 0 } else { exit_no_speed }
}
