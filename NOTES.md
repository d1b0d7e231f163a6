# Notes

## Open questions
None.

## Rules that must always hold
1. A speed is accepted only if every wire in use passed a test during this boot at the chosen
   setting, and at the required margin earlier, later, lower and higher, with the very repairs and
   swap that are left in place.
2. Saved settings are never used until they've passed those same tests, on this boot.
3. Only settings that were accepted are saved, and a crash never leaves half of them.
4. Every dead wire is named at every boot, repaired or not, and no working wire is called dead. A
   spare counts only if a repair or a swap calls for it.
5. Training finishes, whatever the board does.
6. The trainer learns about the board only by setting registers and running patterns.
7. Training doesn't leave a board at a slower speed than its wires in use can comfortably run at.
8. Data never runs on a dead wire, on a dead spare, or on fewer lanes than `--min-lanes` allows,
   whether the settings are new or saved.
9. A wire that's alive runs on a spare only if `--swap` asked for that on this boot.
10. Settings files from earlier versions still open.
11. Settings never replace plain text.
12. A wire's accepted margin never takes in a point that it failed at that speed, in any test of
    that boot.
13. Finding missed speeds and keeping rule 12 cost ordinary boards at most 5% more tests on average,
    and saved settings none.

## Other rules
- A margin is rounded up to whole taps and threshold steps. One that the registers can't reach
  counts as not met. In time, it's tested by moving the strobes.
- Only a sweep of every threshold could make sure of rule 7, and the aim is few tests. So a board
  should get a comfortable speed nine times in ten, and README.md gives the limit that remains.
- A second look accepts a speed only with a tap to spare, as far as it can measure. If it fails, the
  report gives the first try's reason and timing, and only the count of tests shows it.
- A pass is a sample. On ordinary boards, about 1 in 60 new settings fail the next boot's check, and
  are trained again.
- In rule 12, a margin takes in each phase from its early end to its late one at the chosen
  threshold, and each threshold from its low end to its high one at the chosen phase. That's the
  required margin. The diagram's figures beyond it are a sample.
- What a wire failed before its repair doesn't count against its spare.
- The trainer is told how many lanes are fitted, since a missing one looks like a dead strobe, and
  which of them have spares.
- A broken wire is described as stuck low or high. A dead strobe hides any faults of its lane's data
  wires, which are reported as untested.
- A lane's spare is put in only if its strobe works, and either exactly one of its wires is dead, or
  none is and `--swap` names one. Two more steady patterns test all such spares at once. Other
  spares are never tested or named.
- A dead wire that's on its spare is reported as repaired and not as swapped, even if `--swap` names
  it. A dead spare doesn't make a lane bad if the lane's own wires all work.
- If `--swap` is given twice, the last one counts, as with the other options.
- A lane is bad if it has a dead strobe, or a dead wire that isn't repaired. If at least
  `--min-lanes` lanes aren't bad, every bad lane is switched off, and left out of training and the
  diagram. Otherwise none is, and the other wires are trained, but no speed is accepted.
- After the dead wires, the report gives the dead spares, the repairs, the swap and the lanes that
  are off, each by lane. Only a verdict that accepts a speed with lanes off says how many lanes are
  in use.
- If there's a `--swap`, or the saved settings have a spare in or a lane off, they're checked only
  if this boot calls for the same wires on spares and the same lanes off. Training doesn't repeat
  the steady patterns that decide that.
- Saved settings don't say why a wire is on its spare. So a swap's settings serve for a repair of
  the same wire, and a repair's for a swap.
- A wire that passes the steady patterns, but has no passing region at the slowest speed, isn't
  called dead. It's named and left out, and no speed is accepted. So is one that can't share a
  threshold with most of the others, and the report says which it was. Neither is switched off, or
  replaced without `--swap`.
- A rejected speed names the wires that failed the first test to rule it out. Others may be short too.
- If no speed passes, the diagram shows the timing that the try at 1600 MT/s measured, without
  voltage. If a failed check then moved the threshold, it's still drawn at the one where the edges
  were measured. If that try found no edges at the threshold that it chose, the survey's are drawn.
- Saved settings that pass are kept, even if the board could now go faster, and no diagram is drawn.
  So after one boot with `--time-margin 200`, boots without it stay slow until `--retrain`.
- A boot that accepts no speed leaves the settings file as it was.
- The settings file is looked at once, before any test. Text that's put there during the boot isn't
  noticed.
- If a strobe and its wires differ by more than about 50 mm, their passing regions run off the end of
  the delay lines. Each speed is then searched afresh, which can take thousands of tests with the
  default margins, and with no margin 130,000, as many as a full sweep.
- If a lane's wires differ by more than about 23 mm, their own delay lines can't center them all.
  They then share the margin, and training takes a few times as many tests.
