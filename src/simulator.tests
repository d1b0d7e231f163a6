import firmware/phy { probe }
import ./samples { even_board }

// Returns the strobe delays at which a wire of the first lane passes.
fn passing_strobes(board: Board, wire: Wire, start: Registers) -> List<Int> {
  with Phy = Simulator(board, 1) {
    var registers = start, passing = List<Int>()
    for delay in 0..=phy.max_strobe_delay {
      registers.strobe_delays[0] = delay
      if not wires.has(probe(registers, :stress), wire) { passing.push(delay) }
    }

    passing
  }
}

fn span(first: Int, last: Int) -> List<Int> { List.filled_by(last - first + 1, i => first + i) }

// At 1,600 MT/s, 50 mm smears each edge by 8 ps and leaves a swing of 908 mV around 554 mV. The
// threshold is 34 mV below that, which takes an edge 3.8 ps. So the eye spans 311.8 to 913.2 ps.
test "an eye, worked by hand" {
  expect passing_strobes(even_board(1), 0, Registers {}) == span(63, 182)
}

// Worked in the same way, 65 mm gives 413.8 to 1,012.2 ps.
test "a longer wire, or its own delay, makes an eye later" {
  var board = even_board(1), registers = Registers {}
  board.lanes[0].wires_mm[1] = 65.0
  registers.wire_delays[2] = 10
  expect passing_strobes(board, 1, registers) == span(83, 202)
  expect passing_strobes(board, 2, registers) == span(73, 192)
}

test "an eye narrows with each faster speed" {
  widths = Speed.all.map(speed => passing_strobes(even_board(1), 0, Registers { speed }).size)
  expect widths.reversed().is_sorted() and Set.of(widths).size == widths.size
}

test "jitter blurs the rim of an eye, and leaves its middle alone" {
  passing = passing_strobes(even_board(1, jitter_ps: 200.0), 0, Registers {})
  expect span(103, 142).all(delay => passing.has(delay))
  expect passing.all(delay => 83 <= delay < 163)
  expect passing.size < passing[passing.size - 1] - passing[0] + 1
}

test "each fault fails its own patterns, and so does a missing lane" {
  board = Board { ..even_board(3), stuck_low: [0], stuck_high: [9], dead_strobes: [2] }
  with Phy = Simulator(board, 1) {
    expect ~probe(Registers {}, :zeros) == 0xfd_ff
    expect ~probe(Registers {}, :ones) == 0xff_fe
    expect ~probe(Registers {}, :stress) == 0xfd_fe
  }
}

test "a spare has its own length, and the delay line of the wire that it stands in for" {
  var board = Board { ..even_board(1), stuck_high: [2] }, registers = Registers {}
  board.lanes[0].spare_mm = 65.0
  registers.wire_delays[2] = 10
  expect passing_strobes(board, 2, registers) == []

  registers.wiring.lanes[0] = :spare_for(2)
  expect passing_strobes(board, 2, registers) == span(93, 212)
  expect passing_strobes(board, 3, registers) == span(63, 182)
}

test "a dead or missing spare is stuck low once it's put in, and a spare needs its strobe" {
  var board = even_board(3), registers = Registers {}
  board.lanes[0].spare_mm = 50.0
  board.lanes[2].spare_mm = 50.0
  board.dead_spares = [0]
  board.dead_strobes = [2]
  with Phy = Simulator(board, 1) {
    expect ~probe(registers, :ones) == 0xff_ff

    registers.wiring.lanes = [:spare_for(4); 8]
    expect ~probe(registers, :zeros) == 0xff_ff
    expect ~probe(registers, each(Pattern.ones, :stress)) == 0xef_ef
  }
}

test "a lane that's switched off fails every pattern" with Phy = Simulator(even_board(2), 1) {
  var registers = Registers {}
  registers.wiring.lanes[0] = :off
  expect ~probe(registers, each(Pattern.all)) == 0xff_00
}
