const lane: Str = `{"strobe_mm": 50, "wires_mm": [50, 51, 52, 53, 54, 55, 56, 57.5], "jitter_ps": 10, "noise_mv": 20}`

fn board_text(lanes: Size, faults: Str = "") -> Text {
  `{"lanes": [` + List.filled(lanes, lane).join(", ") + "]{faults}}"
}

fn refusal(source: Str) -> Text {
  _ = parse(source) catch e { return "{e}" }
  "accepted"
}

test "a board is read with its lengths, noise and faults" {
  board = parse(board_text(2, `, "stuck_low": [15], "stuck_high": [0, 3], "dead_strobes": [1]`))
  expect board.lane_count() == 2
  expect board.lanes[1].wires_mm[7] == 57.5 and board.lanes[1].noise_mv == 20.0
  expect board.stuck_low == [15] and board.stuck_high == [0, 3] and board.dead_strobes == [1]
}

test "a board has one to eight lanes" {
  expect parse(board_text(8)).lane_count() == 8
  expect refusal(board_text(each(0, 9))).contains("must have 1 to 8 lanes")
}

test "a fault has to be one that the board could have" {
  expect refusal(board_text(1, `, "stuck_low": [8]`)).contains("stuck_low names a wire")
  expect refusal(board_text(1, `, "stuck_high": [8]`)).contains("stuck_high names a wire")
  expect refusal(board_text(1, `, "dead_strobes": [1]`)).contains("dead_strobes names a lane")
  expect refusal(board_text(1, `, "stuck_low": [2], "stuck_high": [2]`)).contains("both")
  expect refusal(board_text(1, `, "stuck_lo": [2]`)).contains("stuck_lo")
}

test "impossible lengths and noise are refused" {
  expect refusal(board_text(1).replace("57.5", "-1")).contains("can't be negative")
  expect refusal(board_text(1).replace("57.5", "1e999")).contains("wires_mm")
  expect refusal(board_text(1).replace(", 57.5", "")).contains("wires_mm")
  expect refusal(board_text(1).replace("20}", "501}")).contains("must be 0 to 500")
}

test "a lane may have a spare, and only a spare that's there can be dead" {
  with_spare = lane.replace("20}", `20, "spare_mm": 49.5}`)
  source = `{"lanes": [` + "{lane}, {with_spare}" + `], "dead_spares": [1, 1]}`
  board = parse(source)
  expect board.lanes[0].spare_mm is none and board.lanes[1].spare_mm == 49.5
  expect board.dead_spares == [1, 1]
  expect refusal(source.replace("1, 1]", each("1, 0]", "2]"))).contains("has no spare")
  expect refusal(source.replace("1, 1]", each("-1]", "8]"))).contains("dead_spares")
  expect refusal(source.replace("49.5", "-1")).contains("can't be negative")
}
