# Reviews

## 2027-01-07, at 60e3ecb (with `--swap`)
**No bug found.** There are six known gaps below for the owner to decide on.

### What was tried
All of it went through the built program.
- 87,000 generated boards, against a separate model that tries every setting. They had long, short,
  weak and skewed wires, eyes off both ends of the delay lines, no noise to heavy noise, and margins
  from none to 225 ps and 360 mV. No accepted setting lacked the margin in the mildest noise, no
  live wire was called dead, and no wire with room for the margin was said to have no passing
  region. Without noise, the diagram's figures were the real edges, apart from rounding at an exact
  tie, and no speed fell short of rule 7. With noise, 42 runs did (gap 2). No run took 2 s, and the
  longest ran 130,482 tests.
- 6,000 runs of ten boots on one settings file, while wires, strobes and spares died and were
  mended, and `--swap`, `--min-lanes` and the margins changed. The lines on faults, repairs, swaps
  and lanes, the use of saved settings and the tests that they took all matched a separate model.
  Without noise, a wire on its spare trained just as a wire of that length does. Two boots fell
  short of rule 7.
- 500 boards each on the builds from before swaps and before spares. The output is the same, and
  their settings files still open.
- A settings file cut at every length, with every bit flipped, doubled, zeroed, reached by a link,
  or shared by 40 boots at once. Odd JSON, huge numbers, a piped board, and odd `--swap` values.

Not tried: a crash during a save, and NOTES.md's rate for settings accepted at a point that failed
earlier in the boot, which the report doesn't show.

### Gaps for the owner to decide on
NOTES.md or README.md allows each of these, but each could hurt a user. The worst is first.

1. **`--settings` overwrites a small file that never held settings, even a board with one typo.**
   Add `"stuck_lo": [5]` to a copy of boards/weak.json, and run
   `memtrain boards/small.json --settings copy.json`. It prints "The saved settings are damaged.",
   replaces the file and exits with 0. A text file of notes goes the same way. Should a file of
   plain text be refused?

2. **On some boards, falling short of rule 7 is the usual result, and not bad luck.** NOTES.md's
   rates are averages over many boards. Each board here has a tap and a step to spare in the worst
   noise, at the speed given, and was run with seeds 1 to 100. Is that acceptable?
   - This can run at 1600 MT/s with `--time-margin 175 --voltage-margin 135`, but 70 seeds, such as
     2, get no speed at all:

         {"lanes": [
           {"strobe_mm": 412, "wires_mm": [418, 417, 414, 408, 410, 403, 413, 416], "jitter_ps": 2, "noise_mv": 9},
           {"strobe_mm": 294, "wires_mm": [302, 298, 298, 291, 296, 294, 304, 292], "jitter_ps": 37, "noise_mv": 21}]}

   - This can run at 2400 with `--time-margin 55 --voltage-margin 75`, but 54 seeds, such as 1, get
     1600:

         {"lanes": [
           {"strobe_mm": 48, "wires_mm": [88, 46, 41, 34, 36, 42, 44, 43], "jitter_ps": 20, "noise_mv": 19},
           {"strobe_mm": 178, "wires_mm": [185, 184, 180, 181, 186, 184, 181, 186], "jitter_ps": 18, "noise_mv": 14}]}

   - This can run at 2400 with both margins 0, but 57 seeds, such as 1, get 1600:

         {"lanes": [{"strobe_mm": 55, "wires_mm": [62, 65, 59, 57, 61, 57, 58, 60], "jitter_ps": 165, "noise_mv": 112}]}

   With 40 to 200 ps of jitter, 40 to 330 mV of noise and margins of three taps and steps or less,
   18 of about 1,200 boards fell short. That's 150 in 10,000, where NOTES.md's boards gave up to 40.

3. **Settings that have failed stay in the file, and a later boot can accept them.** Run
   `memtrain boards/small.json --time-margin 275 --settings s` with `--seed 2`, then 1, then 4. The
   second boot rejects the saved settings and finds no speed. The third accepts those same settings
   after five tests, with no warning. Should a failure be remembered?

4. **A swap that can't be made isn't reported as such, and the exit code is 0.** Add
   `"stuck_low": [5]` or `"dead_spares": [0]` to boards/weak.json, and run it with `--swap 3`. It
   names what's dead and accepts 4000 MT/s, where the swap would give 6400. This is the open
   question in NOTES.md.

5. **One cautious boot leaves later ones slow.** Run `memtrain boards/small.json --settings s` with
   `--time-margin 200`, and then without. The second boot accepts the saved 1600 MT/s, and nothing
   says that `--retrain` would give 4800.

6. **A live wire that never passes stops the board, where a dead one wouldn't.** Make DQ3 400 mm long
   in boards/weak.json, and run it with `--min-lanes 1`. No speed is accepted, though its spare is
   idle and the other lane is enough. The report names the wire, and `--swap 3` gives 6400 MT/s, but
   the report doesn't suggest it.
