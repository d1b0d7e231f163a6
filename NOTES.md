# Notes

## Open questions
- **Can a board with a dead wire get a speed?** The spec accepts a speed "only if every wire
  passes", and also says that training finishes. So the other wires are trained and reported, but no
  speed is accepted and nothing is saved.
- **How much margin is required?** The spec gives no figure. It's 30 ps and 60 mV on each side,
  unless the command line says otherwise.
- **Is "a threshold voltage" one for the whole bus?** It's taken to be, so all wires share it.
- **Is one clean check enough on a noisy board?** A pass is a sample. On ordinary boards, about 1
  in 60 new settings fail the next boot's check, and are trained again. A failure of saved settings,
  or one that's seen while a speed's timing edges are measured, rules its point out for that boot.
  One that's seen in the survey or the search for a threshold doesn't, so up to 3 in 1,000 noisy
  boards are accepted at a point that has failed once. Ruling out all of those needs a table of
  failures, at 147 KB a speed. The other choice is more confirmations, at five tests each.
- **How many tests is rule 7 worth?** Only a sweep of every threshold at each rejected speed could
  make sure of it, and the aim is few tests. So the search can still fall short. Without noise it
  did on 5 of 360,000 generated boards, such as `unlike_lanes_board` with seed 227,804, 2 lanes and
  the default margins. With noise it did on 1 to 10 in 10,000 with the default margins, and on up to
  40 in 10,000 with margins of three taps and steps or less. Some of those got no speed at all.
- **Should saved settings be kept if the board could go faster?** They are, since finding out takes
  a training. So after one boot with `--time-margin 200`, boots without it stay slow until
  `--retrain`.
- **Should the search give up sooner on an eye that's nearly out of reach?** It tries a grid as fine
  as the margin at every speed, so that no usable eye is missed. With no margin that can take
  130,000 tests, as many as a full sweep. A coarser grid would refuse some boards that can run.
- **May `--settings` replace a short file that never held settings?** It does, unless that's a valid
  board, since a boot shouldn't stop for damaged settings. The other choice is to refuse every file
  that can't be read as settings, and have someone delete it.

## Rules that must always hold
1. A speed is accepted only if every wire passed a test at the chosen setting, and at the required
   margin earlier, later, lower and higher.
2. Saved settings are never used until they've passed those same tests, on this boot.
3. Only settings that were accepted are saved, and a crash never leaves half of them.
4. Every dead wire is named, and no working wire is called dead.
5. Training finishes, whatever the board does.
6. The trainer learns about the board only by setting registers and running patterns.
7. Training doesn't leave a board at a slower speed than it can comfortably run at.

## Other rules
- A margin is rounded up to whole taps and threshold steps. One that the registers can't reach
  counts as not met. In time, it's tested by moving the strobes.
- "Comfortably" in rule 7 means with a tap and a step to spare in the worst noise. The search is a
  sample of a noisy board, so an unlucky run may still settle for the next speed down.
- The trainer is told how many lanes are fitted, since a missing one looks like a dead strobe.
- A broken wire is described as stuck low or high. A dead strobe hides any faults of its lane's data
  wires, which are reported as untested.
- A wire that passes the steady patterns, but has no passing region at the slowest speed, isn't
  called dead. It's named and left out, and as with a dead wire, no speed is accepted. So is one
  that can't share a threshold with most of the others, and the report says which it was.
- A rejected speed names the wires that failed the first test to rule it out. Others may be short too.
- If no speed passes, the diagram shows the timing at the slowest speed, without voltage.
- Saved settings that pass are kept, even if the board could now go faster, and no diagram is drawn.
- A boot that accepts no speed leaves the settings file as it was.
- `--settings` refuses a file that holds a board, or has more than 4,096 bytes. Any other file that
  doesn't hold settings counts as damaged, and is replaced.
- If a strobe and its wires differ by more than about 50 mm, their passing regions run off the end of
  the delay lines. Each speed is then searched afresh, which can take thousands of tests with the
  default margins.
- If a lane's wires differ by more than about 23 mm, their own delay lines can't center them all.
  They then share the margin, and training takes a few times as many tests.
