fn bar_of(low: phy.Phase, high: phy.Phase, scale: Int) -> Text {
  bar(Window { low, high }, 100, 5, scale)
}

test bar_of {
  92, 110, 1  => "....---=====|=====-----.."
  97, 105, 1  => ".......xx===|=====......."
  101, 110, 1 => ".......xxxxxx=====-----.."
  80, 104, 2  => "..-------===|==x........."
}

test "a bar has an x exactly when the margin is short" (
  before: u8,
  after: u8,
  required: u8,
  scale: u8,
) {
  window = Window { low: 100 - Int(before) % 40, high: 100 + Int(after) % 40 }
  drawn = bar(window, 100, required % 37, 3 + scale % 5)
  expect drawn.has('x') == (min(before % 40, after % 40) < required % 37)
}

test "a diagram has a row for each trained wire, under its strobe" {
  var settings = Registers { speed: :mt3200, threshold: 20 }
  settings.wire_delays[9] = 8
  var timing = [Window { low: 110, high: 140 }; 64], voltage = [Window { low: 10, high: 44 }; 64]
  timing[9] = Window { low: 96, high: 126 }
  voltage[9].low = 0
  expect draw(settings, 0x0201, Margin { taps: 6, steps: 4 }, timing, voltage).join("\n") == """
    Margins at 3200 MT/s, with the threshold at 340 mV:
    wire taps      early and late ps, 10 a column      low and high mV, 30 a column
    DQS0  128
     DQ0    0  90  ...------===|===---......  60  150  .......---==|==---------- 360
    DQS1  128
     DQ9    8 120  ---------===|===.........  30  300+ ..--------==|==---------- 360
    Key: | chosen  = required  - spare  . fails  x required, but fails  + or more
    """
}
