#!/bin/sh
# Tests the output and exit codes of the built program, $PROGRAM. It runs in an empty folder.
set -eu

# Runs a command, saves what it prints in the files out and err, and checks its exit code.
expect_exit() {
  expected_code=$1
  shift
  code=0
  "$@" > out 2> err || code=$?
  if [ "$code" != "$expected_code" ]; then
    echo "$*: expected exit code $expected_code, but got $code: $(cat err)"
    exit 1
  fi
}

expect_text() {
  grep -qF -- "$2" "$1" || { echo "expected '$2' in $1, but got: $(cat "$1")"; exit 1; }
}

boards=$(dirname "$0")/../boards

# The first boot trains all 64 wires, and the second only checks what it saved.
expect_exit 0 "$PROGRAM" "$boards/full.json" --settings saved
expect_text out 'Accepted 4800 MT/s after 114 pattern tests.'
[ "$(grep -c '^ DQ' out)" = 64 ]
expect_exit 0 "$PROGRAM" "$boards/full.json" --settings saved --seed 2
expect_text out 'Accepted the saved settings for 4800 MT/s after 5 pattern tests.'

# This is about the longest search there is. The eyes run off the delay lines, so each speed is
# searched afresh, and with no margin the grid has to try every point.
sed 's/"strobe_mm": [0-9]*/"strobe_mm": 130/; s/"jitter_ps": [0-9]*/"jitter_ps": 190/' \
  "$boards/full.json" > harsh.json
expect_exit 0 "$PROGRAM" harsh.json --time-margin 0 --voltage-margin 0
expect_text out 'no passing region was found'

expect_exit 1 "$PROGRAM" "$boards/broken.json"
expect_text out 'Dead wire: DQ5 is stuck low.'

expect_exit 1 "$PROGRAM" "$boards/repairable.json"
expect_exit 0 "$PROGRAM" "$boards/repairable.json" --min-lanes 2 --settings repaired
expect_exit 0 "$PROGRAM" "$boards/repairable.json" --min-lanes 2 --settings repaired
expect_text out 'Accepted the saved settings for 4800 MT/s on 2 of 3 lanes after 9 pattern tests.'

# The longest search again, with seven lanes repaired and the eighth switched off.
sed 's/"noise_mv"/"spare_mm": 50, &/; 1s/{/{"stuck_low": [0, 9, 18, 27, 36, 45, 54, 62, 63],/' \
  harsh.json > worn.json
expect_exit 0 "$PROGRAM" worn.json --time-margin 0 --voltage-margin 0 --min-lanes 7
[ "$(grep -c '^Repaired' out)" = 7 ]
expect_text out 'on 7 of 8 lanes'

# And with the eighth lane mended, and its last wire swapped.
sed 's/, 62, 63\]/]/' worn.json > swapped.json
expect_exit 0 "$PROGRAM" swapped.json --time-margin 0 --voltage-margin 0 --swap 63
[ "$(grep -c '^Repaired' out)" = 7 ]
expect_text out 'Swapped: DQ63 runs on spare SP7.'

expect_exit 0 "$PROGRAM" "$boards/weak.json" --swap 3 --settings swapped
expect_exit 0 "$PROGRAM" "$boards/weak.json" --swap 3 --settings swapped
expect_text out 'Accepted the saved settings for 6400 MT/s after 9 pattern tests.'

expect_exit 2 "$PROGRAM" missing
expect_text err 'no such file or folder'

expect_exit 0 "$PROGRAM" --help
expect_text out usage
expect_text out '--swap N'
