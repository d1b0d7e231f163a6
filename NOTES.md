# Notes

## Open questions
None.

## Rules that must always hold
1. Settings, new or saved, are used only if every wire in use passed a test during this boot at the
   chosen setting, and at the required margin earlier, later, lower and higher, with the very
   repairs and swap that are left in place.
2. A wire's accepted margin never takes in a point that it failed at that speed, in any test of
   that boot. The margin takes in each phase from its early end to its late one at the chosen
   threshold, and each threshold from its low end to its high one at the chosen phase. What a wire
   failed before its repair doesn't count against its spare.
3. Only settings that were accepted are saved. A save never replaces plain text, and a crash never
   leaves half of the settings.
4. Settings files from earlier versions still open.
5. Every dead wire is named at every boot, repaired or not, and no working wire is called dead. A
   spare is tested and named only if a repair or a swap calls for it.
6. Whether the settings are new or saved, data never runs on a dead wire, on a dead spare, or on
   fewer lanes than `--min-lanes` allows. A wire that's alive runs on a spare only if `--swap` asked
   for that on this boot.
7. The trainer learns about the board only by setting registers and running patterns, and it
   finishes whatever the board does.
8. Training doesn't leave a board at a slower speed than its wires in use can comfortably run at.
   Only a sweep of every threshold could make sure of that, and the aim is few tests. So a board
   should get that speed nine times in ten, and README.md gives the limit that remains.

## Other rules
Margins and the search:
- A margin is rounded up to whole taps and threshold steps. One that the registers can't reach
  counts as not met. In time, it's tested by moving the strobes.
- Rule 2 is about the required margin. The diagram's figures beyond it are a sample.
- If a strobe and its wires differ by more than about 50 mm, their passing regions run off the end of
  the delay lines. Each speed is then searched afresh, which can take thousands of tests with the
  default margins, and with no margin 130,000, as many as a full sweep.
- If a lane's wires differ by more than about 23 mm, their own delay lines can't center them all.
  They then share the margin, and training takes a few times as many tests.
- A wire that passes the steady patterns, but has no passing region at the slowest speed, isn't
  called dead. It's named and left out, and no speed is accepted. So is one that can't share a
  threshold with most of the others, and the report says which it was.

The report:
- A dead data wire is described as stuck low or high. A dead strobe hides any faults of its lane's
  data wires, which are reported as untested.
- After the dead wires, the report gives the dead spares, the repairs, the swap and the lanes that
  are off, each by lane. Only a verdict that accepts a speed with lanes off says how many lanes are
  in use.
- The diagram leaves out lanes that are off. If too many lanes are bad for any to be switched off,
  the wires that work are still trained and drawn.
- A rejected speed names the wires that failed the first test to rule it out. Others may be short too.
- If a second look fails, the report gives the first try's reason and timing, and only the count of
  tests shows it.
- If no speed passes, the diagram shows the timing that the try at 1600 MT/s measured, without
  voltage. If a failed check then moved the threshold, it's still drawn at the one where the edges
  were measured. If that try found no edges at the threshold that it chose, the survey's are drawn.

Options and saved settings:
- If an option is given twice, the last one counts.
- Saved settings don't say why a wire is on its spare. So a swap's settings serve for a repair of
  the same wire, and a repair's for a swap.
- Saved settings that pass are kept, even if the board could now go faster, and no diagram is drawn.
  So after one boot with `--time-margin 200`, boots without it stay slow until `--retrain`.
- A boot that accepts no speed leaves the settings file as it was.
- The settings file is looked at once, before any test. Text that's put there during the boot isn't
  noticed.
