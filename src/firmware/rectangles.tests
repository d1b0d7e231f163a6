// A fake board whose eyes are rectangles with no noise, so that a test knows just where they end.
import ./edges { Window }
import ./phy { Pattern, Phy, Registers }
import ./wires { WireSet }

pub data Rectangle { phases: Window, thresholds: Window = Window { low: 0, high: 63 } }

pub data RectangleBoard {
  eyes: List<Rectangle>,
  registers: Registers = Registers {},
  tests_run: Int = 0,
}

pub RectangleBoard is Phy {
  fn load(edit self, registers: Registers) { @registers = registers }

  fn run(edit self, _pattern: Pattern) -> WireSet {
    @tests_run += 1
    var passed: WireSet = 0
    for wire, eye in @eyes {
      if eye.phases.low <= @registers.phase(wire) <= eye.phases.high
          and eye.thresholds.low <= @registers.threshold <= eye.thresholds.high {
        passed |= wires.only(wire)
      }
    }

    ~passed
  }
}

// Every wire passes every test, except that wire 3 fails one, counting from 1.
pub data BoardWithGlitch { glitch: Int, tests_run: Int = 0 }

pub BoardWithGlitch is Phy {
  fn load(self, _registers: Registers) {}

  fn run(edit self, _pattern: Pattern) -> WireSet {
    @tests_run += 1
    if @tests_run == @glitch { 0b1000 } else { 0 }
  }
}
