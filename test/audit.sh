#!/bin/sh
# Runs the built program, and checks each total that it prints against the readings in its trace.
set -eu
. "$(dirname "$0")/helpers.sh"

# The arguments are the number of rounds, the number of sensors, and then more options.
audit() {
  rounds=$1 sensors=$2
  shift 2
  "$PROGRAM" --trace --rounds "$rounds" --sensors "$sensors" "$@" > out
  awk -v expected_rounds="$rounds" -v sensors="$sensors" '
    function tenths(millimeters) { sub(/\./, "", millimeters); return millimeters + 0 }
    $3 == "reads" {
      reading[$2] = tenths($4)
      readings++
      if (reading[$2] > 0 && reading[$2] != previous) telling++
      previous = reading[$2]
    }
    $1 == "round" {
      wrong = $2 != ++rounds ":" || ($10 == "complete") != (NF == 10) || $8 != sensors
      for (sensor = 1; sensor <= sensors; sensor++) if (!(sensor in reading)) wrong = 1
      for (field = 11; field <= NF; field++) {
        if (!($field in reading)) wrong = 1
        delete reading[$field]
      }
      total = count = 0
      for (sensor in reading) { total += reading[sensor]; count++ }
      if (wrong || total != tenths($3) || count != $6) { print "wrong: " $0; failed = 1 }
      split("", reading)
    }
    END {
      if (2 * telling <= readings) { print "the readings are too alike to audit"; failed = 1 }
      exit failed || rounds != expected_rounds
    }
  ' out
}

# A storm, in which every kind of trouble has to come up. Only about 1 round in 200 is complete.
audit 1000 60 --loss 55 --repeat 40 --late 15 --crash 60 --downtime 120
for text in complete missing 'the base crashes' restarts 'gone quiet' overlaps refuses; do
  expect_text "$text"
done

audit 20 1
audit 50 24 --deadline 1

# A large marsh that's cut short has thousands of missing sensors to name.
audit 1 3000 --deadline 30
expect_text missing

# A large marsh recovers from its overlaps by the default deadline.
audit 1 3000 --crash 0
expect_text '3000 of 3000 sensors, complete'
