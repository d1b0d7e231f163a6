// Keeps training away from a point that has just failed the saved settings' check. On a noisy board
// it might pass if it were tested again.
pub module

import ./margin { Margin, Point, Shortfall }
import ./phy { Registers }
import ./wires { Wire, WireSet, has, max_wires, only }

// These wires failed at this point of the margin around these settings.
pub data Refusal { settings: Registers, point: Point, wires: WireSet }

// Whether each wire that failed has been swapped, or is sampled at another speed, threshold or
// phase with `settings`.
pub spec fn Refusal.is_heeded_by(self, settings: Registers, wires: WireSet) -> Bool {
  every wire in 0..64 {
    if has(@wires, wire) and has(wires, wire) {
      @settings.wiring.is_on_spare(wire) != settings.wiring.is_on_spare(wire)
        or @settings.speed != settings.speed
        or @settings.threshold != settings.threshold
        or @settings.strobe_delays[wire / 8] - @settings.wire_delays[wire]
          != settings.strobe_delays[wire / 8] - settings.wire_delays[wire]
    }
  }
}

fn is_on_the_way(offset: Int, end: Int) -> Bool { min(end, 0) <= offset <= max(end, 0) }

// Whether this wire's failure lies between `settings` and this point of their margin. It says
// nothing of a spare that has been put in since.
fn Refusal.blocks(self, settings: Registers, wire: Wire, margin: Margin, point: Point) -> Bool {
  taps = @settings.phase(wire) + @point.time.sign() * margin.taps - settings.phase(wire)
  steps = @settings.threshold + @point.voltage.sign() * margin.steps - settings.threshold
  @settings.wiring.is_on_spare(wire) == settings.wiring.is_on_spare(wire)
    and @settings.speed == settings.speed
    and is_on_the_way(taps, point.time.sign() * margin.taps)
    and is_on_the_way(steps, point.voltage.sign() * margin.steps)
}

fn Refusal.check_point(self, settings: Registers, wires: WireSet, margin: Margin, point: Point) {
  claim if succeeds and point == @point { @is_heeded_by(settings, wires) }

  var blocked: WireSet = 0
  for wire in 0..max_wires {
    invariant every done in 0..wire {
      if @blocks(settings, done, margin, point) { has(blocked, done) }
    }

    if @blocks(settings, wire, margin, point) { blocked |= only(wire) }
  }

  failed = blocked & @wires & wires
  if failed != 0 { fail Shortfall.failed(point, failed) }
}

// Fails as the check would, but without a test, if the failure is within the margin of `settings`.
pub fn Refusal.check(self, settings: Registers, wires: WireSet, margin: Margin) fails Shortfall {
  claim if succeeds { @is_heeded_by(settings, wires) }
  claim if fails :failed(_, failed) { failed & wires != 0 }

  for at, point in Point.all {
    invariant if Int(@point) < at { @is_heeded_by(settings, wires) }

    @check_point(settings, wires, margin, point)
  }
}
