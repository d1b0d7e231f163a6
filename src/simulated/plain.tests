// Trains as a first boot does when there's nothing to fall back on.
import firmware/diagnosis { Fallbacks, diagnose }
import firmware/margin { Margin }
import firmware/training { Training, train }
import firmware/wires { WireSet }

pub fn train_as_built(bus: WireSet, margin: Margin) -> Training {
  train(bus, diagnose(bus, Fallbacks {}), margin)
}
