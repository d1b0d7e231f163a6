// Finds the dead wires with two tests, before any timing is known.
pub module

import ./phy { Phy, Registers, max_threshold, probe }
import ./wires { Lane, WireSet, has }
import ./wiring { Wiring }

pub data Faults {
  stuck_low: WireSet = 0,
  stuck_high: WireSet = 0,

  // These captured nothing, since their lane's strobe is dead. That hides any fault of their own.
  unstrobed: WireSet = 0,
}

pub fn Faults.unusable(self) -> WireSet { @stuck_low | @stuck_high | @unstrobed }

pub fn Faults.has_dead_strobe(self, lane: Lane) -> Bool { @unstrobed & wires.whole_lane(lane) != 0 }

// Each steady pattern is read with the threshold as far from it as it goes, so a wire that's only
// late, lossy or noisy passes both.
pub fn find_faults(bus: WireSet, wiring: Wiring) -> Faults uses Phy {
  claim Phy.run.calls.size == 2
  claim before probe(tested, _) { tested.wiring == wiring }
  claim result.unusable() & ~bus == 0

  // A wire of the bus is named exactly when it failed a steady pattern, and by which it failed.
  claim any probe(_, first) returned failed_ones {
    any probe(_, second) returned failed_zeros {
      first == :ones and second == :zeros and every wire in 0..64 {
        lacks_ones = has(bus, wire) and has(failed_ones, wire)
        lacks_zeros = has(bus, wire) and has(failed_zeros, wire)
        has(result.stuck_low, wire) == (lacks_ones and not lacks_zeros)
          and has(result.stuck_high, wire) == (lacks_zeros and not lacks_ones)
          and has(result.unstrobed, wire) == (lacks_ones and lacks_zeros)
      }
    }
  }

  failed_ones = probe(Registers { threshold: 0, wiring }, :ones) & bus
  failed_zeros = probe(Registers { threshold: max_threshold, wiring }, :zeros) & bus
  Faults {
    stuck_low: failed_ones & ~failed_zeros,
    stuck_high: failed_zeros & ~failed_ones,
    unstrobed: failed_ones & failed_zeros,
  }
}
