// A board isn't left at a slower speed than it can comfortably run at.
import random
import firmware/margin { Margin }
import firmware/phy { Speed }
import /src/board { Amount, Board, LaneLayout }
import /src/oracle
import /src/samples {
  even_board, lane_layout, random_board, skewed_board, unlike_lanes_board, without_noise,
}
import ./bench { accepted_speed, usual }

// Noise makes the last tap or step a matter of luck, so the oracle is asked for one more of each.
fn expect_no_faster_speed(board: Board, margin: Margin, seed: u64 = 1) {
  next = if accepted_speed(board, margin, seed) is some(speed) { Int(speed) + 1 } else { 0 }
  if Speed.all.get(next) is some(faster) {
    comfortable = Margin { taps: margin.taps + 1, steps: margin.steps + 1 }
    expect not oracle.can_run(board, faster, comfortable)
  }
}

// The seeds are fixed, since a search in noise can be unlucky, and this isn't promised of every
// run.
test "trying every setting finds no faster speed with room to spare" {
  seed = each(0..60)
  var rng = random.new(seed)
  expect_no_faster_speed(random_board(edit rng, 2), usual, u64(seed))
}

test "no faster speed has room, for any width of bus and any margins, with noise or without" {
  seed = each(0..160)
  var rng = random.new(seed)
  board = random_board(edit rng, 1 + seed % 8)
  margin = Margin { taps: rng.below(31), steps: rng.below(26) }
  expect_no_faster_speed(board, margin, u64(seed))
  expect_no_faster_speed(without_noise(board), margin)
}

test "no faster speed has room when one margin is much larger than the other" {
  (taps, steps) = each((0, 12), (2, 16), (0, 22), (12, 0), (25, 1))
  for seed in 0..100 {
    var rng = random.new(seed)
    board = without_noise(random_board(edit rng, 1 + seed % 8))
    expect_no_faster_speed(board, Margin { taps, steps })
  }
}

test "no faster speed has room when the lanes are of quite different lengths" {
  set_time_limit(120s)
  is_usual = each(true, false)
  for seed in 0..750 {
    var rng = random.new(seed)
    board = unlike_lanes_board(edit rng, 2 + seed % 2)
    margin = if is_usual { usual } else { Margin { taps: rng.below(31), steps: rng.below(26) } }
    expect_no_faster_speed(board, margin)
  }
}

test "no faster speed has room when jitter blurs much of each eye" {
  for seed in 0..300 {
    var rng = random.new(seed)
    var board = skewed_board(edit rng, 4)
    for edit layout in board.lanes {
      layout.jitter_ps = 100.0 + 100.0 * rng.float()
      layout.strobe_mm += 30.0 * rng.float()
    }

    expect_no_faster_speed(board, usual, u64(seed))
  }
}

test "an eye that runs off either end of the delay lines is still trained as fast as it can be" {
  var board = even_board(2, jitter_ps: 10.0, noise_mv: 20.0)
  (strobe_mm, wire_mm) = each((125.0, 60.0), (15.0, 130.0))
  board.lanes[1].strobe_mm = strobe_mm
  board.lanes[1].wires_mm = [wire_mm; 8]
  expect accepted_speed(board, usual) is not none
  expect_no_faster_speed(board, usual)
}

// Half of a lane's wires have each length.
fn halves(short_mm: Amount, long_mm: Amount) -> [Amount; 8] {
  [short_mm, short_mm, short_mm, short_mm, long_mm, long_mm, long_mm, long_mm]
}

// Each of these boards was once left at a slower speed.
fn expect_speed(lanes: [LaneLayout], margin: Margin, speed: Speed) {
  board = Board { lanes }
  expect accepted_speed(board, margin) == speed
  expect_no_faster_speed(board, margin)
}

test "a wire whose eye is cut off is moved to where it has the voltage margin" {
  expect_speed([lane_layout(189.0, [74.0; 8])], Margin { taps: 0, steps: 22 }, :mt2400)
}

test "wires that are too far apart to be centered share the voltage margin" {
  expect_speed([lane_layout(44.0, halves(55.0, 94.0))], Margin { taps: 0, steps: 12 }, :mt4000)
}

test "a flat eye is tried a step from the middle threshold" {
  expect_speed([lane_layout(113.0, halves(113.0, 175.0))], usual, :mt2400)
}

test "wires that barely fit one strobe are measured closely enough for a small margin" {
  expect_speed([lane_layout(141.0, halves(139.0, 205.0))], Margin { taps: 0, steps: 1 }, :mt2400)
  expect_speed([lane_layout(49.0, halves(74.0, 117.0))], Margin { taps: 0, steps: 2 }, :mt4000)
}

// Each of these was once left at a slower speed, which few boards in 100,000 were.
fn expect_no_faster_speed_for(seed: Int, margin: Margin) {
  var rng = random.new(seed)
  expect_no_faster_speed(without_noise(random_board(edit rng, 1 + seed % 8)), margin)
}

test "a threshold is still tried if only an off-center wire ruled out its margin" {
  (seed, taps, steps) = each((74_430, 1, 1), (120_548, 3, 2), (128_731, 1, 25))
  expect_no_faster_speed_for(seed, Margin { taps, steps })
}

test "a wire is tried at both middles of its window" {
  (seed, taps, steps) = each((23_005, 0, 10), (224_146, 1, 10))
  expect_no_faster_speed_for(seed, Margin { taps, steps })
}

// The thresholds that all the wires share are centered on the lossiest lane's eyes.
test "a skewed lane is tried at the thresholds that suit it" {
  expect_speed(
    [lane_layout(0.0, halves(33.0, 74.0)), lane_layout(70.0, halves(108.0, 135.0))],
    usual,
    :mt4000,
  )
  expect_no_faster_speed_for(1_123_979, Margin { taps: 14, steps: 3 })
}

test "a lane whose eyes are cut off is tried at the thresholds that suit it" {
  lanes = [lane_layout(0.0, [113.0; 8]), lane_layout(300.0, [300.0; 8])]
  expect_speed(lanes, Margin { taps: 18, steps: 1 }, :mt1600)
}

// The survey first sees these boards' eyes at their rims, where a pass is a matter of luck.
test "a failure beside a lucky pass doesn't hide the eye beyond it" {
  seed = each(100_213, 101_242, 103_075)
  var rng = random.new(seed)
  expect_no_faster_speed(random_board(edit rng, 1 + seed % 8), usual, u64(seed))
}

test "a threshold isn't ruled out by the wires of a skewed lane, which can be moved" {
  var rng = random.new(16_101)
  expect_no_faster_speed(unlike_lanes_board(edit rng, 3), Margin { taps: 0, steps: 18 })
}

test "a skewed lane and a lossy one get the largest voltage margin that leaves them room" {
  set_time_limit(120s)
  for seed in 0..150 {
    var rng = random.new(seed)
    var skewed = lane_layout(80.0, [0.0; 8])
    for edit length in skewed.wires_mm { length = 50.0 + 70.0 * rng.float() }
    lossy_mm = 150.0 + 150.0 * rng.float()
    board = Board { lanes: [skewed, lane_layout(lossy_mm, [lossy_mm; 8])] }
    (taps, speed) = (rng.below(4), Speed.all[rng.below(3)])
    steps = List.filled_by(31, n => n).partition_point(n => {
      oracle.can_run(board, speed, Margin { taps: taps + 1, steps: n + 1 })
    })

    if steps == 0 { continue }
    accepted = accepted_speed(board, Margin { taps, steps: steps - 1 })
    expect accepted is some(found) and found.rate >= speed.rate
  }
}

fn expect_speed_nine_times_in_ten(board: Board, margin: Margin, speed: Speed, seeds: Int) {
  misses = List
    .filled_by(seeds, n => accepted_speed(board, margin, u64(n + 1)))
    .count(accepted => not (accepted is some(found) and found.rate >= speed.rate))
  expect 10 * misses <= seeds
}

test "a lossy board gets its speed when the jitter is on the lane with less loss" {
  lanes = [
    lane_layout(412.0, [418.0, 417.0, 414.0, 408.0, 410.0, 403.0, 413.0, 416.0], 2.0, 9.0),
    lane_layout(294.0, [302.0, 298.0, 298.0, 291.0, 296.0, 294.0, 304.0, 292.0], 37.0, 21.0),
  ]

  expect_speed_nine_times_in_ten(Board { lanes }, Margin { taps: 35, steps: 9 }, :mt1600, 100)
}

test "a skewed lane gets its speed, though it seems to fit at a lossy one's threshold" {
  lanes = [
    lane_layout(48.0, [88.0, 46.0, 41.0, 34.0, 36.0, 42.0, 44.0, 43.0], 20.0, 19.0),
    lane_layout(178.0, [185.0, 184.0, 180.0, 181.0, 186.0, 184.0, 181.0, 186.0], 18.0, 14.0),
  ]

  expect_speed_nine_times_in_ten(Board { lanes }, Margin { taps: 11, steps: 5 }, :mt2400, 100)
}

test "a lane whose eyes are nearly all blur gets its speed" {
  lanes = [lane_layout(55.0, [62.0, 65.0, 59.0, 57.0, 61.0, 57.0, 58.0, 60.0], 165.0, 112.0)]
  expect_speed_nine_times_in_ten(Board { lanes }, Margin { taps: 0, steps: 0 }, :mt2400, 100)
}

type Trouble = loss | skew | blur

fn troubled_board(edit rng: random.Rng, trouble: Trouble) -> Board {
  var board = skewed_board(edit rng, 2, spread_mm: 12.0)
  for at, edit layout in board.lanes {
    extra_mm = match trouble {
      :loss => 150.0 + 250.0 * rng.float()
      :skew if at == 1 => 50.0 + 150.0 * rng.float()
      else => 0.0
    }

    layout.strobe_mm += extra_mm
    for edit length in layout.wires_mm { length += extra_mm }
    layout.jitter_ps = if trouble == :blur {
      40.0 + 140.0 * rng.float()
    } else {
      45.0 * rng.float()
    }

    layout.noise_mv = if trouble == :blur { 40.0 + 200.0 * rng.float() } else { 40.0 * rng.float() }
  }

  if trouble == :skew {
    board.lanes[0].wires_mm[rng.below(8)] += 20.0 + 40.0 * rng.float()
  }

  board
}

// Each board is asked for the largest timing margin that leaves it a tap and a step to spare. The
// seeds are fixed, since README.md says that a rare board does worse.
test "lossy, skewed and noisy boards get a speed that's only just comfortable nine times in ten" {
  set_time_limit(120s)
  trouble = each(Trouble.all)
  for seed in 0..40 {
    var rng = random.new(seed)
    board = troubled_board(edit rng, trouble)
    (speed, steps) = (Speed.all[rng.below(2)], rng.below(8))
    taps = List.filled_by(62, n => n).partition_point(n => {
      oracle.can_run(board, speed, Margin { taps: n + 1, steps: steps + 1 })
    })

    if taps > 0 {
      expect_speed_nine_times_in_ten(board, Margin { taps: taps - 1, steps }, speed, 30)
    }
  }
}
