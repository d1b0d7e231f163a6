# Reviews

## 2027-01-07, at 60e3ecb (with `--swap`)
**No bug found.** There are six known gaps below for the owner to decide on.

### What was tried
All of it went through the built program.
- 87,000 generated boards, against a separate model that tries every setting. They had long, short,
  weak and skewed wires, eyes off both ends of the delay lines, no noise to heavy noise, and margins
  from none to 225 ps and 360 mV. No accepted setting lacked the margin in the mildest noise, no
  live wire was called dead, and no wire with room for the margin was said to have no passing
  region. Without noise, the diagram's figures were the real edges, apart from rounding at an exact
  tie, and no speed fell short of rule 7. With noise, 42 runs did (gap 2). No run took 2 s, and the
  longest ran 130,482 tests.
- 6,000 runs of ten boots on one settings file, while wires, strobes and spares died and were
  mended, and `--swap`, `--min-lanes` and the margins changed. The lines on faults, repairs, swaps
  and lanes, the use of saved settings and the tests that they took all matched a separate model.
  Without noise, a wire on its spare trained just as a wire of that length does. Two boots fell
  short of rule 7.
- 500 boards each on the builds from before swaps and before spares. The output is the same, and
  their settings files still open.
- A settings file cut at every length, with every bit flipped, doubled, zeroed, reached by a link,
  or shared by 40 boots at once. Odd JSON, huge numbers, a piped board, and odd `--swap` values.

Not tried: a crash during a save, and NOTES.md's rate for settings accepted at a point that failed
earlier in the boot, which the report doesn't show.

### Gaps for the owner to decide on
NOTES.md or README.md allows each of these, but each could hurt a user. The worst is first.

1. **`--settings` overwrites a small file that never held settings, even a board with one typo.**
   Add `"stuck_lo": [5]` to a copy of boards/weak.json, and run
   `memtrain boards/small.json --settings copy.json`. It prints "The saved settings are damaged.",
   replaces the file and exits with 0. A text file of notes goes the same way. Should a file of
   plain text be refused?

2. **On some boards, falling short of rule 7 is the usual result, and not bad luck.** NOTES.md's
   rates are averages over many boards. Each board here has a tap and a step to spare in the worst
   noise, at the speed given, and was run with seeds 1 to 100. Is that acceptable?
   - This can run at 1600 MT/s with `--time-margin 175 --voltage-margin 135`, but 70 seeds, such as
     2, get no speed at all:

         {"lanes": [
           {"strobe_mm": 412, "wires_mm": [418, 417, 414, 408, 410, 403, 413, 416], "jitter_ps": 2, "noise_mv": 9},
           {"strobe_mm": 294, "wires_mm": [302, 298, 298, 291, 296, 294, 304, 292], "jitter_ps": 37, "noise_mv": 21}]}

   - This can run at 2400 with `--time-margin 55 --voltage-margin 75`, but 54 seeds, such as 1, get
     1600:

         {"lanes": [
           {"strobe_mm": 48, "wires_mm": [88, 46, 41, 34, 36, 42, 44, 43], "jitter_ps": 20, "noise_mv": 19},
           {"strobe_mm": 178, "wires_mm": [185, 184, 180, 181, 186, 184, 181, 186], "jitter_ps": 18, "noise_mv": 14}]}

   - This can run at 2400 with both margins 0, but 57 seeds, such as 1, get 1600:

         {"lanes": [{"strobe_mm": 55, "wires_mm": [62, 65, 59, 57, 61, 57, 58, 60], "jitter_ps": 165, "noise_mv": 112}]}

   With 40 to 200 ps of jitter, 40 to 330 mV of noise and margins of three taps and steps or less,
   18 of about 1,200 boards fell short. That's 150 in 10,000, where NOTES.md's boards gave up to 40.

3. **Settings that have failed stay in the file, and a later boot can accept them.** Run
   `memtrain boards/small.json --time-margin 275 --settings s` with `--seed 2`, then 1, then 4. The
   second boot rejects the saved settings and finds no speed. The third accepts those same settings
   after five tests, with no warning. Should a failure be remembered?

4. **A swap that can't be made isn't reported as such, and the exit code is 0.** Add
   `"stuck_low": [5]` or `"dead_spares": [0]` to boards/weak.json, and run it with `--swap 3`. It
   names what's dead and accepts 4000 MT/s, where the swap would give 6400. This is the open
   question in NOTES.md.

5. **One cautious boot leaves later ones slow.** Run `memtrain boards/small.json --settings s` with
   `--time-margin 200`, and then without. The second boot accepts the saved 1600 MT/s, and nothing
   says that `--retrain` would give 4800.

6. **A live wire that never passes stops the board, where a dead one wouldn't.** Make DQ3 400 mm long
   in boards/weak.json, and run it with `--min-lanes 1`. No speed is accepted, though its spare is
   idle and the other lane is enough. The report names the wire, and `--swap 3` gives 6400 MT/s, but
   the report doesn't suggest it.

## 2027-01-07, second review, at 5fd56bc
**One bug found,** and two more gaps for the owner. This review looked where the first didn't.

### Bug: settings are accepted at a point that failed while the timing edges were measured
NOTES.md says that a failure "that's seen while a speed's timing edges are measured rules its point
out for that boot". It excuses only the survey and the search for a threshold. So each run below
should end with settings whose margin leaves out the point that failed, or at a slower speed.
Instead it accepts and saves settings with that point in their margin, and exits with 0, unwarned.

- A skewed lane, with `--time-margin 10 --voltage-margin 15 --seed 432`:

      {"lanes": [{"strobe_mm": 58, "wires_mm": [86, 70, 52, 66, 66, 54, 70, 82], "jitter_ps": 16, "noise_mv": 44}]}

  It prints "Accepted 4800 MT/s after 280 pattern tests.", and gives DQ2 10 ps of late margin. DQ2
  failed at that very point in test 159. Given those settings, 177 of 200 later boots (seeds 1 to
  200) print "Rejected the saved settings: DQ2 failed at the late margin."
- Long wires, with the default margins and `--seed 6413`:

      {"lanes": [{"strobe_mm": 302, "wires_mm": [309, 298.6, 296.8, 306.2, 307.2, 306.2, 307.6, 298.6], "jitter_ps": 13, "noise_mv": 54}]}

  It accepts 2400 MT/s after 195 tests. DQ4 failed at the accepted low voltage margin in test 119,
  and DQ7 in test 162. Of 200 later boots, 92 reject those settings.
- An ordinary board, with both margins 0 and `--seed 36876`:

      {"lanes": [{"strobe_mm": 64, "wires_mm": [67, 70, 80, 78, 62, 68, 63, 66], "jitter_ps": 14, "noise_mv": 45}]}

  It accepts 6400 MT/s after 91 tests. DQ3 failed at the chosen setting itself in test 44.

The report doesn't list the tests. To see the failure, give the board, seed and margin to
`boot_without_failure` in src/simulated/failures.tests, which fails on all three. Each test's number
and stage come from a scratch copy with `trace` added, whose reports matched the real program's.

It's rare. With margins of three taps and steps or less it happened on 63 of 40,000 noisy boards,
and 41 of those were among the 10,000 whose wires differ by up to 35 mm in a lane. With the default
margins it happened on 7 of about 77,000, and on no ordinary board. The settings do pass their three
checks, so rule 1 holds.

One run had a failure in a margin check, which NOTES.md doesn't excuse either. With
`--time-margin 10 --voltage-margin 0 --seed 20014`, DQ2 fails test 371 at what is then accepted as
its early margin, and `boot_without_failure` fails too:

    {"lanes": [{"strobe_mm": 66, "wires_mm": [63, 64, 80, 65, 67, 71, 74, 74], "jitter_ps": 153, "noise_mv": 229}]}

### What else was tried
- NOTES.md's 3 in 1,000 for failures in the survey or the search for a threshold holds. The worst
  kind of board gave 2.3 in 1,000.
- 438 runs with a kill, an I/O error or a full disk injected at each file call in turn, with and
  without an old settings file. The file was always the old one or the new, and the next save worked
  and left nothing behind. If the last sync fails, it exits with 3 though the new file is in place.
- 20,000 generated boards, with the report read against a separate model: the bars against their
  figures, the figures against the real edges in noise, the reasons for rejecting a speed, the wires
  left out, and reports with no speed. That gave the two gaps below. Every bar fitted its figures, and
  no accepted diagram had an `x`. A figure of -100 or less pushes its row out by a column. Five runs
  fell short of rule 7, each with one very noisy lane (gap 2).
- `--settings` as a folder, a device, a pipe, a hard link to the board, a link that dangles or loops,
  and the file that output goes to. The 16 given cases all match.

### More gaps for the owner to decide on
7. **A rejected speed can blame a healthy wire, and leave out the weak one.** That matters now that
   you choose a wire to swap. Here DQ10 is 30 mm too long, but the only wire that's blamed is in the
   other lane: "Rejected 4800 MT/s: too little timing margin on DQ6." `--swap 6` stays at 4000 MT/s,
   and `--swap 10` gives 4800, with 40 ps on each side of DQ6. The diagram does point to DQ10. NOTES.md
   allows this, as "the wires that failed the first test". On about 1 generated board in 1,000, every
   wire that was blamed was in a lane that had room by itself.

       {"lanes": [
         {"strobe_mm": 119, "wires_mm": [114, 115, 110, 119, 116, 118, 121, 115], "jitter_ps": 0, "noise_mv": 0, "spare_mm": 115},
         {"strobe_mm": 72, "wires_mm": [57, 52, 87, 59, 51, 62, 49, 58], "jitter_ps": 0, "noise_mv": 0, "spare_mm": 55}]}

8. **If no speed passes, the diagram can mark wires as short of a timing margin that they have.** It's
   drawn at the survey's threshold, and not the one that was tried. Take one lane without noise, with
   its strobe and wires all 200 mm long. `--time-margin 260` is accepted, with 275 ps or more on each
   side. Add `--voltage-margin 400`, and it rightly fails for voltage, but the diagram has no voltage,
   and shows every wire with 245 and 250 ps and `x` marks, as if timing were the trouble.
