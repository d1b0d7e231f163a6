// What the firmware does at each boot: check any saved settings, and train only if it has to.
pub module

import ./diagnosis { Diagnosis, Fallbacks, diagnose }
import ./failures { SavedFailure }
import ./margin { Margin, Shortfall, check_margins, never_failed, passed_with_margin }
import ./phy { Phy, Registers, latch, probe }
import ./training { Training, train }
import ./tuning { was_confirmed }
import ./wires { WireSet, has, whole_lane, whole_lanes }
import ./wiring { Wiring }

// Why saved settings were refused.
pub type Stale =
  | rewired  // This boot calls for another wiring.
  | short(Shortfall)
  | dead(WireSet)  // These passed the check, but they had failed a steady pattern.

pub type Boot =
  | restored(settings: Registers, diagnosis: Diagnosis?)
  | trained(training: Training, stale: Stale?)

// The settings that the memory may be used with, if there are any.
pub fn Boot.settings(self) -> Registers? {
  match self {
    :restored(settings, _) => settings
    :trained(training, _) => if training.outcome is :accepted(tuning) {
      tuning.settings
    } else {
      none
    }
  }
}

// What the steady patterns found, if this boot ran them.
pub spec fn Boot.diagnosis(self) -> Diagnosis? {
  match self {
    :restored(_, known) => known
    :trained(training, _) => training.diagnosis
  }
}

// Whether any newly accepted settings were trained on all the wires of this bus that they use.
pub spec fn Boot.covers(self, bus: WireSet) -> Bool {
  if self is :trained(training, _) and training.outcome is :accepted(tuning) {
    training.survey.wires == tuning.settings.wiring.in_use(bus) and training.survey.wires != 0
  } else {
    true
  }
}

fn check_saved(settings: Registers, known: Diagnosis?, bus: WireSet, margin: Margin) fails Stale {
  // Saved settings get five tests and no second try, and are refused only for the reason given.
  spec used = settings.wiring.in_use(bus)
  claim if succeeds { Phy.run.calls.size == 5 and never_failed(used) }
  claim if succeeds and known is some(diagnosis) {
    diagnosis.wiring == settings.wiring and diagnosis.unrepaired() & used == 0
  }

  claim if fails :rewired {
    known is some(diagnosis) and diagnosis.wiring != settings.wiring
  }

  claim if fails :short(_) {
    any check_margins(checked, tested, required) failed _ {
      checked == settings and tested == used and required == margin
    }
  }

  claim if fails :dead(_) {
    known is some(diagnosis) and diagnosis.unrepaired() & used != 0
  }

  if known is some(diagnosis) and diagnosis.wiring != settings.wiring { fail Stale.rewired }
  in_use = settings.wiring.in_use(bus)
  check_margins(settings, in_use, margin) catch shortfall { fail Stale.short(shortfall) }

  dead = (known?.unrepaired() else 0) & in_use
  if dead != 0 { fail Stale.dead(dead) }
}

pub fn boot(saved: Registers?, bus: WireSet, fallbacks: Fallbacks, margin: Margin) -> Boot
    uses Phy {
  // Whether they're saved or new, settings are used only if they passed during this boot.
  claim if result.settings() is some(settings) {
    passed_with_margin(settings, settings.wiring.in_use(bus), margin)
  }

  claim if result.settings() is some(settings) {
    last latch(loaded) returned _ and loaded == settings
  }

  // The steady patterns are run once at most, and what they found is reported.
  claim diagnose.calls.size <= 1
  claim if result.diagnosis() is some(reported) {
    any diagnose(searched, allowed) returned found {
      searched == bus and allowed == fallbacks and found == reported
    }
  }

  // Data never runs on a wire or a spare that's been found dead. Only saved settings with no spare
  // in and no lane off go without the steady patterns.
  claim if result.settings() is some(settings) {
    if result.diagnosis() is some(found) {
      found.wiring == settings.wiring and found.is_sound(bus)
    } else {
      settings.wiring == Wiring {}
    }
  }

  // Nor does it run on fewer lanes than were allowed.
  claim if result.settings() is some(settings) and whole_lanes(bus) >= fallbacks.min_lanes {
    whole_lanes(settings.wiring.in_use(bus)) >= fallbacks.min_lanes
  }

  // Only a wire that was found dead on this boot, or that this boot was asked to swap, is on a
  // spare.
  claim if result.settings() is some(settings) {
    every wire in 0..64 {
      if settings.wiring.is_on_spare(wire) and fallbacks.swap != wire {
        result.diagnosis() is some(found) and has(found.faults.unusable(), wire)
      }
    }
  }

  // A swap is made unless something in its lane was found dead, whatever settings were saved.
  claim if result.settings() is some(settings)
      and fallbacks.swap is some(wire)
      and fallbacks.has_spare[wire / 8] {
    result.diagnosis() is some(found)
      and (settings.wiring.is_on_spare(wire)
        or found.faults.unusable() & whole_lane(wire / 8) != 0
        or has(found.with_dead_spare, wire))
  }

  // Saved settings get one try, and new ones have passed three times running.
  claim if result is :restored(settings, known) {
    saved == settings
      and (known is none) == (settings.wiring == Wiring {} and fallbacks.swap is none)
  }

  claim if result is :restored(_, none) { probe.calls.size == 5 and never_failed(bus) }
  claim check_saved.calls.size <= 1
  claim if result is :restored(_, _) { check_saved returned _ }
  claim before check_saved(checked, known, tested, required) {
    saved == checked
      and tested == bus
      and required == margin
      and (known is none or any diagnose returned found { known == found })
  }

  claim if result is :trained(_, _) and result.settings() is some(settings) {
    was_confirmed(settings, settings.wiring.in_use(bus), margin)
  }

  // It trains only if there are no saved settings or they've failed, and reports what it found.
  claim if result is :trained(training, stale) {
    (stale is none) == (saved is none)
      and (saved is none or any check_saved(checked, _, _, _) failed _ { saved == checked })
      and any train(trained, _, _, _) returned found { trained == bus and found == training }
  }

  // A wire that failed the saved settings' check isn't given the same sample point again.
  claim if result is :trained(_, some(:short(:failed(point, failed))))
      and result.settings() is some(settings) {
    saved is some(checked)
      and SavedFailure { settings: checked, margin, point, wires: failed }.is_heeded_by(
        settings,
        settings.wiring.in_use(bus),
      )
  }

  claim result.covers(bus)

  // It finishes whatever the board answers. It can't use a heap, since memory doesn't work yet.
  // The exception is for the simulated board's count of tests, which isn't part of the firmware.
  claim terminates
  claim never panics except [simulator.Simulator.run]
  claim never allocates

  settings = saved else return :trained(train(bus, diagnose(bus, fallbacks), margin), none)

  // The check can't see a wire that's been replaced or switched off. Only the steady patterns can
  // name it, tell that it's been mended, or tell whether a swap can be made.
  is_as_built = settings.wiring == Wiring {} and fallbacks.swap is none
  known = if is_as_built { none } else { some(diagnose(bus, fallbacks)) }
  check_saved(settings, known, bus, margin) catch stale {
    saved_failure = if stale is :short(:failed(point, failed)) {
      some(SavedFailure { settings, margin, point, wires: failed })
    } else {
      none
    }

    return :trained(train(bus, known else diagnose(bus, fallbacks), margin, saved_failure), stale)
  }

  :restored(settings, known)
}
