// Trains a board from nothing, at the fastest speed that its wires allow.
pub module

import ./diagnosis { Diagnosis }
import ./failures { FailureLog, Failures, SavedFailure }
import ./margin { Margin, passed_with_margin }
import ./phy { Phy, Speed, latch }
import ./tuning { Rejection, Survey, Tuning, survey, tune, was_confirmed }
import ./wires { WireSet }

pub type Outcome =
  | accepted(Tuning)
  | incomplete(Tuning)  // The wires that could be trained passed, but they aren't all those in use.
  | no_speed

pub data Training {
  diagnosis: Diagnosis,

  // This is at the slowest speed, where eyes are widest. Its wires are those that could be trained.
  survey: Survey,

  // Why each speed that was tried was rejected, by its position in `Speed.all`.
  rejections: [Rejection?; Speed.all.size],
  outcome: Outcome,
}

pub fn train(
  bus: WireSet,
  diagnosis: Diagnosis,
  margin: Margin,
  saved_failure: SavedFailure? = none,
) -> Training uses Phy {
  spec used = diagnosis.wiring.in_use(bus)
  claim if result.outcome is :accepted(tuning) { passed_with_margin(tuning.settings, used, margin) }
  claim if result.outcome is :accepted(tuning) { was_confirmed(tuning.settings, used, margin) }
  claim if result.outcome is :accepted(tuning) {
    last latch(loaded) returned _ and loaded == tuning.settings
  }

  claim if result.outcome is :accepted(tuning) and saved_failure is some(failure) {
    failure.is_heeded_by(tuning.settings, used)
  }

  // The report says that the other wires pass, though the speed can't be accepted.
  claim if result.outcome is :incomplete(tuning) {
    passed_with_margin(tuning.settings, result.survey.wires, margin)
  }

  // Each speed is tuned once at most, and only when all the faster ones have been rejected.
  claim before tune(_, speed) {
    tune.calls.size == Speed.all.size - 1 - Int(speed) and tune never returned _
  }

  claim if result.outcome is :accepted(tuning) {
    every faster in Int(tuning.settings.speed) + 1..Speed.all.size {
      result.rejections[faster] is not none
    }
  }

  claim result.diagnosis == diagnosis
  claim if result.outcome is :accepted(tuning) { tuning.settings.wiring == diagnosis.wiring }

  claim if result.outcome is :accepted(_) { result.survey.wires == used and used != 0 }

  // A speed is accepted only if every dead wire has been repaired or switched off.
  claim if result.outcome is :accepted(_) { diagnosis.unrepaired() & used == 0 }

  in_use = diagnosis.wiring.in_use(bus)
  var survey_log = FailureLog(in_use)
  known = with Phy = edit survey_log {
    survey(:mt1600, diagnosis.wiring, in_use & ~diagnosis.unrepaired(), margin)
  }

  var training = Training {
    diagnosis,
    survey: known,
    rejections: [none; Speed.all.size],
    outcome: :no_speed,
  }

  if known.wires == 0 { return training }

  for speed in reverse Speed.all {
    var log = if speed == known.settings.speed { copy survey_log } else { FailureLog(in_use) }
    tuning = with Phy, Failures = edit log {
      tune(known, speed, margin, saved_failure)
    } catch rejection {
      training.rejections[Int(speed)] = rejection
      continue
    }

    // Measuring the voltage edges has left the threshold somewhere else.
    latch(tuning.settings)
    training.outcome = if known.wires == in_use { :accepted(tuning) } else { :incomplete(tuning) }
    break
  }

  training
}
