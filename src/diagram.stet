// Draws each wire's margins as a bar, with the chosen setting in the middle.
import firmware/edges { Window, Windows }
import firmware/margin { Margin }
import firmware/phy { Registers, max_phase, max_threshold, min_phase, tap_ps, threshold_step_mv }
import firmware/wires {
  Lane, Wire, WireSet, first_wire, has, max_lanes, max_wires, whole_lane, wires_per_lane,
}

const columns_per_side = 12
const figure_width = 4
const row_width = 2 * (1 + figure_width + columns_per_side) + 2

const key: Str = "Key: | chosen  = required  - spare  . fails  x required, but fails  + or more"

// Timing or voltage. Its numbers are in the register's own units, apart from `unit_size`.
data Axis {
  title: Text,
  unit_size: Int,
  range: Window,
  required: Int,
  windows: Windows,
  chosen: List<Int>,
}

// Returns the units in a column, which are enough for the widest margin to fit.
fn Axis.scale(self, wires: WireSet) -> Int {
  var widest = max(@required, 1)
  for wire, window in @windows {
    if has(wires, wire) {
      widest = max(widest, max(@chosen[wire] - window.low, window.high - @chosen[wire]))
    }
  }

  widest.ceil_div(columns_per_side)
}

// A column shows the furthest point in it, or the furthest required one, so that no shortfall is
// lost to rounding.
fn bar(window: Window, chosen: Int, required: Int, scale: Int) -> Text {
  var text = ""
  for column in -columns_per_side..=columns_per_side {
    furthest = column.abs() * scale
    is_required = furthest - scale < required
    distance = if is_required { min(furthest, required) } else { furthest }
    passes = window.low <= chosen + column.sign() * distance <= window.high
    text.add(mark(column == 0, is_required, passes))
  }

  text
}

table mark(is_chosen: Bool, is_required: Bool, passes: Bool) -> Str {
  true | _     | true  => "|"
  _    | true  | true  => "="
  _    | true  | false => "x"
  _    | false | true  => "-"
  _    | false | false => "."
}

// A window that reaches the end of its register may go on beyond it.
fn Axis.figure(self, distance: Int, is_cut_off: Bool) -> Text {
  suffix = if is_cut_off { "+" } else { " " }
  "{distance * @unit_size}{suffix}".pad_start(figure_width)
}

fn Axis.row(self, wire: Int, scale: Int) -> Text {
  window = @windows[wire]
  before = @figure(@chosen[wire] - window.low, window.low == @range.low)
  after = @figure(window.high - @chosen[wire], window.high == @range.high)
  " {before} {bar(window, @chosen[wire], @required, scale)} {after}"
}

fn Axis.heading(self, scale: Int) -> Text {
  "      {@title}, {scale * @unit_size} a column".pad_end(row_width)
}

// Whether these lines give the speed and the threshold of `settings`, and the delays of these wires
// and their strobes.
pub spec fn shows(lines: [Text], settings: Registers, wires: WireSet) -> Bool {
  lines.has(
    "Margins at {settings.speed.rate} MT/s, with the threshold at {40 + 15 * settings.threshold} mV:"
  )
    and every wire in 0..64 {
      if has(wires, wire) { shows_delays(lines, settings, wire) }
    }
}

spec fn shows_delays(lines: [Text], settings: Registers, wire: Wire) -> Bool {
  lines.has(label("DQS{wire / 8}", settings.strobe_delays[wire / 8])) and any line in lines {
    line.starts_with(label(" DQ{wire}", settings.wire_delays[wire]))
  }
}

// Returns a row for the strobe, and one for each of its wires that's in `wires`.
fn lane_rows(axes: [Axis], settings: Registers, wires: WireSet, lane: Lane) -> List<Text> {
  claim every wire in 8 * lane..8 * lane + 8 {
    if has(wires, wire) { shows_delays(result, settings, wire) }
  }

  if wires & whole_lane(lane) == 0 { return [] }

  var rows: List<Text> = [label("DQS{lane}", settings.strobe_delays[lane])]
  for wire in first_wire(lane)..first_wire(lane) + wires_per_lane {
    invariant every done in 8 * lane..wire {
      if has(wires, done) {
        any row in rows {
          row.starts_with(label(" DQ{done}", settings.wire_delays[done]))
        }
      }
    }

    if not has(wires, wire) { continue }
    bars = axes.map(axis => axis.row(wire, axis.scale(wires))).join("")
    rows.push(label(" DQ{wire}", settings.wire_delays[wire]) + bars.trim_end())
  }

  rows
}

// There are no voltage windows unless some speed passed.
pub fn draw(
  settings: Registers,
  wires: WireSet,
  margin: Margin,
  timing: Windows,
  voltage: Windows?,
) -> List<Text> {
  claim shows(result, settings, wires)

  var axes: List<Axis> = [
    Axis {
      title: "early and late ps",
      unit_size: tap_ps,
      range: Window { low: min_phase, high: max_phase },
      required: margin.taps,
      windows: timing,
      chosen: List.filled_by(max_wires, wire => settings.phase(wire)),
    },
  ]

  if voltage is some(windows) {
    axes.push(Axis {
      title: "low and high mV",
      unit_size: threshold_step_mv,
      range: Window { low: 0, high: max_threshold },
      required: margin.steps,
      windows,
      chosen: List.filled(max_wires, settings.threshold),
    })
  }

  var lines: List<Text> = [
    "Margins at {settings.speed.rate} MT/s, with the threshold at {phy.millivolts(settings.threshold)} mV:",
    "wire taps" + axes.map(axis => axis.heading(axis.scale(wires))).join("").trim_end(),
  ]

  spec title = lines[0]

  for lane in 0..max_lanes {
    invariant lines.size > 0 and lines[0] == title
    invariant every wire in 0..8 * lane {
      if has(wires, wire) { shows_delays(lines, settings, wire) }
    }

    lines.append(lane_rows(axes, settings, wires, lane))
  }

  lines.push(key)
  lines
}

fn label(name: Str, delay: Int) -> Text { name.pad_end(5) + "{delay}".pad_start(4) }
