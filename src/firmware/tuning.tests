import ./phy { Pattern, Phase, Phy }
import ./rectangles { BoardWithGlitch, Rectangle, RectangleBoard }

const required = Margin { taps: 6, steps: 5 }

fn eye(low: Phase, high: Phase, lowest: Threshold = 0, highest: Threshold = 63) -> Rectangle {
  Rectangle { phases: Window { low, high }, thresholds: Window { low: lowest, high: highest } }
}

fn tuned(known: Survey, speed: Speed = :mt1600, margin: Margin = required) -> Tuning {
  with Phy, Failures = failures.FailureLog(known.wires) {
    tune(known, speed, margin) catch rejection { fail rejection.reason }
  }
}

// The board can change between the survey and the tuning.
fn tune_on(surveyed: [Rectangle], eyes: [Rectangle]) -> Tuning {
  known = with Phy = RectangleBoard { eyes: surveyed } {
    survey(:mt1600, Wiring {}, 0b11, required)
  }

  with Phy = RectangleBoard { eyes } { tuned(known) }
}

test "each wire is centered in time, and the threshold in the window that they share" {
  eyes = [eye(100, 140, 10, 40), eye(120, 150, 20, 60)]
  tuning = tune_on(eyes, eyes)
  expect tuning.settings.phase(0) == 120 and tuning.settings.phase(1) == 135
  expect tuning.settings.threshold == 30
  expect tuning.timing[..2] == eyes.map(each_eye => each_eye.phases)
  expect tuning.voltage[..2] == eyes.map(each_eye => each_eye.thresholds)
}

test "exactly the required margin is enough, and one less on either axis isn't" {
  wide = eye(100, 140)
  expect tune_on([wide, wide], [wide, eye(114, 126, 25, 35)]) succeeds
  expect tune_on([wide, wide], [wide, eye(114, 125, 25, 35)]) fails :too_narrow(0b10)
  expect tune_on([wide, wide], [wide, eye(114, 126, 25, 34)]) fails :failed_check(
    :failed(:lower, 0b10)
  )
}

test "wires that share no threshold are rejected" {
  wide = eye(100, 140)
  expect tune_on([wide, wide], [eye(100, 140, 0, 30), eye(100, 140, 31, 63)]) fails :no_setting
}

test "an eye that's too narrow on both sides is rejected without finding its edges"
    with Phy = RectangleBoard { eyes: [eye(115, 125)] } {
  expect reject_if_hopeless(
    Registers { strobe_delays: [120; 8] },
    0b1,
    required,
  ) fails Reason.too_narrow(0b1)
  expect Phy.tests_run == 2
}

// The first wire also fails at one phase inside its window, which a bisection steps over.
type BoardWithFlaw { board: RectangleBoard, flaw: Phase }

BoardWithFlaw is Phy {
  fn load(edit self, registers: Registers) { @board.registers = registers }

  fn run(edit self, pattern: Pattern) -> WireSet {
    failed = with Phy = edit @board { Phy.run(pattern) }
    if @board.registers.phase(0) == @flaw { failed | 1 } else { failed }
  }
}

test "a point that fails its check is cut out of the window, and the wire is centered again" {
  (flaw, window) =
    each((114, Window { low: 115, high: 140 }), (126, Window { low: 100, high: 125 }))
  var board = RectangleBoard { eyes: [eye(100, 140)] }
  known = with Phy = edit board { survey(:mt1600, Wiring {}, 0b1, required) }
  tuning = with Phy = BoardWithFlaw { board, flaw } { tuned(known) }
  expect tuning.timing[0] == window and tuning.settings.phase(0) == window.middle()
}

test "a threshold that fails its check is cut out of the shared window" {
  measured = Measurements {
    thresholds: Window { low: 20, high: 40 },
    timing: [Window { low: 0, high: 9 }; 64],
  }

  settings = Registers { threshold: 29 }
  expect measured.corrected(settings, required, :failed(:lower, 1))?.thresholds
    == Window { low: 25, high: 40 }
  expect measured.corrected(settings, required, :failed(:higher, 1))?.thresholds
    == Window { low: 20, high: 33 }
  expect measured.corrected(settings, required, :failed(:chosen, 1)) is none
}

test "settings that an earlier try ruled out fail for the same reason, without a test"
    with Phy = RectangleBoard { eyes: [eye(100, 140)] } {
  measured = Measurements {
    thresholds: Window { low: 20, high: 44 },
    timing: [Window { low: 100, high: 140 }; 64],
  }

  var ruled_out = RuledOut {}
  ruled_out.add(measured.center(:mt1600, Wiring {}, 0b1, required), :failed(:later, 0b1))
  with Failures = failures.FailureLog(0b1) {
    expect settle(measured, Registers {}, 0b1, required, none, edit ruled_out) fails Rejection {
      reason: :failed_check(:failed(:later, 0b1)),
      ..,
    }
  }

  expect Phy.tests_run == 0
}

test "new settings are refused if they fail any one of fifteen tests" {
  glitch = each(1..=16)
  with Phy = BoardWithGlitch { glitch } {
    if glitch <= 15 {
      expect confirm(Registers {}, 0xff, required) fails :failed(_, 0b1000)
    } else {
      expect confirm(Registers {}, 0xff, required) succeeds
    }

    expect Phy.tests_run == min(glitch, 15)
  }
}

// The wire passes at every threshold, so its failure could only have been noise.
test "a phase that fails the voltage margin is ruled out, even if it passes afterward"
    with Phy = RectangleBoard { eyes: [eye(100, 140)] } {
  measured = Measurements {
    thresholds: Window { low: 20, high: 44 },
    timing: [Window { low: 100, high: 140 }; 64],
  }

  (phase, headroom) =
    each((110, Window { low: 111, high: 140 }), (130, Window { low: 100, high: 129 }))
  settings = Registers { strobe_delays: [phase; 8] }
  expect measured.without(settings, 0b1, required, :failed(:lower, 0b1)) is some(rest)
    and rest.headroom[0] == headroom
    and rest.thresholds == measured.thresholds
}

// The first eyes are ordinary, the second are cut off, and the third are too far apart to center.
test "every test keeps the wiring that the survey was given, and so do the settings" {
  eyes =
    each([eye(60, 180), eye(70, 190)], [eye(-31, 90), eye(-31, 90)], [eye(60, 180), eye(100, 220)])
  wiring = Wiring { lanes: [:spare_for(1); 8] }
  margin = Margin { taps: 2, steps: 2 }
  with Phy = RectangleBoard { eyes } {
    expect tuned(survey(:mt1600, wiring, 0b11, margin), :mt2400, margin).settings.wiring == wiring
    expect Phy.load.calls.all(call => call.args.registers.wiring == wiring)
  }
}
