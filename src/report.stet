// Puts the firmware's results into words. Data wires are named DQ0 to DQ63, and strobes DQS0 to
// DQS7.
import ./firmware/continuity { Faults }
import ./firmware/wires { has, max_lanes, max_wires }

pub fn fault_lines(faults: Faults) -> List<Text> {
  var lines = List<Text>()
  for wire in 0..max_wires {
    if has(faults.stuck_low, wire) { lines.push("Dead wire: DQ{wire} is stuck low.") }
    if has(faults.stuck_high, wire) { lines.push("Dead wire: DQ{wire} is stuck high.") }
  }

  for lane in 0..max_lanes {
    if not faults.has_dead_strobe(lane) { continue }
    first = wires.first_wire(lane)
    lines.push("Dead wire: strobe DQS{lane}, so DQ{first}-DQ{first + 7} can't be tested.")
  }

  lines
}
