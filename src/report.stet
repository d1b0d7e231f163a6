// Puts the firmware's results into words. Data wires are named DQ0 to DQ63, strobes DQS0 to DQS7,
// and spares SP0 to SP7.
import firmware/boot { Boot, Stale }
import firmware/continuity { Faults }
import firmware/diagnosis { Diagnosis }
import firmware/edges { Windows }
import firmware/margin { Margin, Point, Shortfall }
import firmware/phy { Registers, Speed }
import firmware/training { Training }
import firmware/tuning { BestFit, Reason }
import firmware/wires {
  Wire, WireSet, has, lane_of, max_lanes, max_wires, only, whole_lane, whole_lanes,
}
import ./diagram

// Neighbors are joined, as in "DQ0, DQ4-DQ6".
fn wire_names(set: WireSet) -> Text {
  var names = List<Text>(), first = 0
  for wire in 0..max_wires {
    if not has(set, wire) {
      first = wire + 1
    } else if wire + 1 == max_wires or not has(set, wire + 1) {
      names.push(if first == wire { "DQ{wire}" } else { "DQ{first}-DQ{wire}" })
    }
  }

  names.join(", ")
}

fn speed_name(speed: Speed) -> Text { "{speed.rate} MT/s" }

spec fn names_if_stuck(lines: [Text], faults: Faults, wire: Wire) -> Bool {
  (not has(faults.stuck_low, wire) or lines.has("Dead wire: DQ{wire} is stuck low."))
    and (not has(faults.stuck_high, wire) or lines.has("Dead wire: DQ{wire} is stuck high."))
}

spec fn names_stuck_wires(lines: [Text], faults: Faults) -> Bool {
  every wire in 0..64 { names_if_stuck(lines, faults, wire) }
}

fn fault_lines(faults: Faults) -> List<Text> {
  claim names_stuck_wires(result, faults)

  var lines = List<Text>()
  for wire in 0..max_wires {
    invariant every done in 0..wire { names_if_stuck(lines, faults, done) }

    if has(faults.stuck_low, wire) { lines.push("Dead wire: DQ{wire} is stuck low.") }
    if has(faults.stuck_high, wire) { lines.push("Dead wire: DQ{wire} is stuck high.") }
  }

  for lane in 0..max_lanes {
    if faults.has_dead_strobe(lane) {
      lines.push("Dead wire: strobe DQS{lane}, so {wire_names(whole_lane(lane))} can't be tested.")
    }
  }

  lines
}

fn spare_lines(heading: Str, on_spares: WireSet) -> List<Text> {
  var lines = List<Text>()
  for wire in 0..max_wires {
    if has(on_spares, wire) {
      lines.push("{heading}: DQ{wire} runs on spare SP{lane_of(wire)}.")
    }
  }

  lines
}

// Names what's dead, and says which spares are in and which lanes are off.
fn diagnosis_lines(diagnosis: Diagnosis) -> List<Text> {
  claim names_stuck_wires(result, diagnosis.faults)

  var lines = fault_lines(diagnosis.faults)
  for lane in 0..max_lanes {
    if diagnosis.has_dead_spare(lane) { lines.push("Dead wire: spare SP{lane}.") }
  }

  lines += spare_lines("Repaired", diagnosis.repaired())
  lines += spare_lines("Swapped", diagnosis.swapped())

  for lane, route in diagnosis.wiring.lanes {
    if route == :off {
      lines.push("Switched off lane {lane}: {wire_names(whole_lane(lane))}.")
    }
  }

  lines
}

table point_name(point: Point) -> Str {
  :earlier => "the early margin"
  :later   => "the late margin"
  :lower   => "the low voltage margin"
  :higher  => "the high voltage margin"
  :chosen  => "the chosen setting"
}

fn shortfall_text(shortfall: Shortfall) -> Text {
  match shortfall {
    :out_of_reach => "the margin runs off the end of a register"
    :failed(point, failed) => "{wire_names(failed)} failed at {point_name(point)}"
  }
}

fn stale_text(stale: Stale) -> Text {
  match stale {
    :rewired => "the repairs or the lanes in use have changed"
    :short(shortfall) => shortfall_text(shortfall)
    :dead(dead) => "{wire_names(dead)} failed a steady pattern"
  }
}

fn reason_text(reason: Reason) -> Text {
  match reason {
    :no_eye(unseen) => "no passing region was found for {wire_names(unseen)}"
    :no_setting => "no setting was found at which every wire has the margin"
    :too_narrow(short) => "too little timing margin on {wire_names(short)}"
    :failed_check(shortfall) => shortfall_text(shortfall)
  }
}

// Says what was wrong with the board, and with each speed that was rejected.
fn findings(training: Training, bus: WireSet) -> List<Text> {
  claim names_stuck_wires(result, training.diagnosis.faults)

  var lines = diagnosis_lines(training.diagnosis)
  eyeless = training.survey.eyeless
  if eyeless != 0 {
    lines.push("Alive, but no passing region was found: {wire_names(eyeless)}.")
  }

  in_use = training.diagnosis.wiring.in_use(bus)
  apart = in_use & ~training.diagnosis.unrepaired() & ~training.survey.wires & ~eyeless
  if apart != 0 {
    lines.push(
      "Alive, but no threshold was found that suits the other wires too: {wire_names(apart)}."
    )
  }

  for speed in reverse Speed.all {
    if training.rejections[Int(speed)] is some(rejection) {
      lines.push("Rejected {speed_name(speed)}: {reason_text(rejection.reason)}.")
    }
  }

  lines
}

// A rejected speed may blame any wire that the weak one has pulled the threshold away from.
fn weakest_line(voltage: Windows, wires: WireSet) -> Text {
  var weakest: WireSet = 0, least = Int.max_value()
  for wire, window in voltage {
    mv = (window.high - window.low) * phy.threshold_step_mv
    if not has(wires, wire) or mv > least { continue }
    weakest = if mv == least { weakest | only(wire) } else { only(wire) }
    least = mv
  }

  "Weakest: {wire_names(weakest)}, with a voltage window of {least} mV."
}

// If no speed passed, the timing at the slowest one is the best clue to why. The survey's is a last
// resort, since it takes the first threshold that works, where the eyes may be narrower.
fn margins(training: Training, margin: Margin) -> List<Text> {
  survey = training.survey
  if survey.wires == 0 { return [] }
  match training.outcome {
    :accepted(tuning) | :incomplete(tuning) => {
      var lines = diagram.draw(tuning.settings, survey.wires, margin, tuning.timing, tuning.voltage)
      if training.rejections.any(rejection => rejection is not none) {
        lines.push(weakest_line(tuning.voltage, survey.wires))
      }

      lines
    }
    :no_speed => {
      fit = training.rejections[Int(Speed.mt1600)]?.best_fit
        else BestFit { settings: survey.settings, timing: survey.timing }
      diagram.draw(fit.settings, survey.wires, margin, fit.timing, none)
    }
  }
}

// This is empty unless a lane is off.
fn lanes_text(settings: Registers, bus: WireSet) -> Text {
  in_use = settings.wiring.in_use(bus)
  if in_use == bus { "" } else { " on {whole_lanes(in_use)} of {whole_lanes(bus)} lanes" }
}

fn verdict(training: Training, bus: WireSet, tests_run: Int) -> Text {
  cost = "after {tests_run} pattern tests"
  match training.outcome {
    :accepted(tuning) =>
      "Accepted {speed_name(tuning.settings.speed)}{lanes_text(tuning.settings, bus)} {cost}."
    :incomplete(tuning) =>
      "No speed was accepted {cost}. The other wires pass at {speed_name(tuning.settings.speed)}."
    :no_speed => "No speed was accepted {cost}."
  }
}

fn paragraph(take lines: List<Text>) -> List<Text> {
  if not lines.is_empty() { lines.push("") }
  lines
}

// Whether the last line gives the boot's verdict and speed, and any new settings are drawn.
spec fn is_report_of(lines: [Text], booted: Boot, bus: WireSet, tests_run: Int) -> Bool {
  lines.last() is some(line) and match booted {
    :restored(settings, _) => line
      == "Accepted the saved settings for {settings.speed.rate} MT/s{lanes_text(settings, bus)} after {tests_run} pattern tests."
    :trained(training, _) => if training.outcome is :accepted(tuning) {
      line
          == "Accepted {tuning.settings.speed.rate} MT/s{lanes_text(tuning.settings, bus)} after {tests_run} pattern tests."
        and diagram.shows(lines, tuning.settings, tuning.settings.wiring.in_use(bus))
    } else {
      line.starts_with("No speed was accepted")
    }
  }
}

// Returns the report's lines.
pub fn boot_report(booted: Boot, bus: WireSet, margin: Margin, tests_run: Int) -> List<Text> {
  proved require booted.covers(bus)
  claim is_report_of(result, booted, bus, tests_run)

  // A repair never hides a dead wire, and nor does a lane that's off.
  claim if booted.diagnosis() is some(found) { names_stuck_wires(result, found.faults) }

  // The exit code goes by `settings`, so the two can't disagree.
  claim result.last() is some(line)
    and line.starts_with("Accepted") == (booted.settings() is not none)

  match booted {
    :restored(settings, known) => {
      lines = if known is some(diagnosis) { diagnosis_lines(diagnosis) } else { [] }
      paragraph(lines) + [
        "Accepted the saved settings for {speed_name(settings.speed)}{lanes_text(settings, bus)} after {tests_run} pattern tests.",
      ]
    }
    :trained(training, stale) => {
      var lines = List<Text>()
      if stale is some(why) {
        lines.push("Rejected the saved settings: {stale_text(why)}.")
      }

      lines
        + paragraph(findings(training, bus))
        + paragraph(margins(training, margin))
        + [verdict(training, bus, tests_run)]
    }
  }
}

test wire_names {
  0b1                   => "DQ0"
  0b111_0001            => "DQ0, DQ4-DQ6"
  0xc000_0000_0000_0180 => "DQ7-DQ8, DQ62-DQ63"
}

test stale_text {
  :short(:out_of_reach) => "the margin runs off the end of a register"
  :dead(0b10)           => "DQ1 failed a steady pattern"
}

test reason_text {
  :no_eye(0b110)                        => "no passing region was found for DQ1-DQ2"
  :no_setting                           => "no setting was found at which every wire has the margin"
  :failed_check(:out_of_reach)          => "the margin runs off the end of a register"
  :failed_check(:failed(:higher, 0b1))  => "DQ0 failed at the high voltage margin"
  :failed_check(:failed(:chosen, 0b10)) => "DQ1 failed at the chosen setting"
}
