# Notes

## Open questions
- **Can a board with a dead wire get a speed?** The spec accepts a speed "only if every wire
  passes", and also says that training finishes. So the other wires are trained and reported, but no
  speed is accepted and nothing is saved.
- **How much margin is required?** The spec gives no figure. It's 30 ps and 60 mV on each side,
  unless the command line says otherwise.
- **Is "a threshold voltage" one for the whole bus?** It's taken to be, so all wires share it.

## Rules that must always hold
1. A speed is accepted only if every wire passed a test at the chosen setting, and at the required
   margin earlier, later, lower and higher.
2. Saved settings are never used until they've passed those same tests, on this boot.
3. Only settings that were accepted are saved, and a crash never leaves half of them.
4. Every dead wire is named, and no working wire is called dead.
5. Training finishes, whatever the board does.
6. The trainer learns about the board only by setting registers and running patterns.
7. A board isn't left at a slower speed than it can comfortably run at.
