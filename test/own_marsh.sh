#!/bin/sh
# Runs the built program on large maps, and checks what it prints against the file of readings.
set -eu
. "$(dirname "$0")/helpers.sh"

# Writes a grid with this many sensors, columns and meters between neighbors, and this many rounds.
# Every tenth gauge is empty, and from round 2 on, so is another in each ten, or else it's down.
make_files() {
  awk -v sensors="$1" -v columns="$2" -v gap="$3" -v rounds="$4" 'BEGIN {
    print "name,x,y\nbase,-10000000,10000000" > "map.csv"
    for (at = 0; at < sensors; at++) {
      x = at % columns * gap - 10000000
      y = 10000000 - int(at / columns) * gap
      printf "g%d,%d,%d\n", at, x, y > "map.csv"
    }

    printf "day" > "rain.csv"
    for (at = sensors - 1; at >= 0; at--) printf ",g%d", at > "rain.csv"
    for (round = 1; round <= rounds; round++) {
      printf "\nday%d", round > "rain.csv"
      for (at = sensors - 1; at >= 0; at--) {
        cell = sprintf("%d.%d", (at * 7919 + round * 104729) % 100000, at % 10)
        if (round > 1 && (at + round) % 10 == 0) cell = round % 2 ? "down" : ""
        printf ",%s", (at % 10 == 5 ? "" : cell) > "rain.csv"
      }
    }
  }'
}

# Adds a parent column, in which each sensor names the sensor this many rows above it, if any.
name_parents() {
  awk -F, -v back="$1" '
    NR == 1 { print $0 ",parent"; next }
    NR > 2 { name[NR] = $1 }
    { print $0 "," name[NR - back] }
  ' map.csv > named.csv
  mv named.csv map.csv
}

# Each total has to be the cells of the sensors that aren't named, each of which has a reading. Each
# that is named has to get one reason, in order, which is "no reading" just if its cell is empty.
audit() {
  "$PROGRAM" --map map.csv --readings rain.csv --why "$@" > out
  awk '
    function tenths(millimeters) { sub(/\./, "", millimeters); return millimeters + 0 }
    function fault() { print "wrong: " substr($0, 1, 100); failed = 1 }
    NR == FNR { row[rows++] = $0; next }
    $1 == "round" {
      if (explained != missing) fault()
      columns = split(row[0], name, ",")
      split(row[++rounds], cell, ",")
      split("", is_named)
      explained = missing = total = 0
      for (field = 11; field <= NF; field++) { named[++missing] = $field; is_named[$field] = 1 }
      for (column = 2; column <= columns; column++) {
        cell_of[name[column]] = cell[column]
        if (name[column] in is_named) continue
        if (cell[column] == "" || cell[column] == "down") fault()
        total += tenths(cell[column])
      }
      if ($2 != cell[1] ":" || total != tenths($3) || $6 + missing != columns - 1) fault()
      next
    }
    {
      sensor = named[++explained]
      if ($1 != sensor ":" || (cell_of[sensor] == "") != ($2 " " $3 == "no reading")) fault()
    }
    END { exit failed || explained != missing || rounds != rows - 1 }
  ' rain.csv out
}

# Years of records in a storm, in which every reason but "out of reach" has to come up.
make_files 40 5 120 1000
audit --loss 55 --repeat 40 --late 15 --crash 20 --downtime 120
for text in ': no reading' ': down' ': cut off' ': base down' ': late'; do expect_text "$text"; done

# The same storm, with each sensor naming the next one up its column.
name_parents 5
audit --loss 55 --repeat 40 --late 15 --crash 20 --downtime 120

# Every gauge that has a reading is counted in a wide marsh, a long line and a crowd on one spot.
make_files 3000 55 120 1
audit --crash 0 --deadline 2000
expect_text '2700 of 3000 sensors'

make_files 1000 1000 200 1
audit --crash 0
expect_text '900 of 1000 sensors'

make_files 300 20 0 1
audit --crash 0 --range 1
expect_text '270 of 300 sensors'

# A named route of 1,000 hops, where no shortest chain has over 250, gets through, given time.
make_files 1000 1000 50 1
name_parents 1
audit --crash 0 --deadline 12000
expect_text '900 of 1000 sensors'

# Only the sensor on the base's own spot is in reach, in a marsh that's as wide as a map allows.
make_files 10201 101 200000 1
audit --crash 0 --range 100000
expect_text '1 of 10201 sensors'
expect_text 'g10200: out of reach'

# With the base moved away from a long named route, each sensor that names a parent gets a warning,
# and they all come before the round.
make_files 5000 5000 150 1
name_parents 1
sed 's/^base,.*/base,-10000000,0,/' map.csv > island.csv
"$PROGRAM" --map island.csv --readings rain.csv > out 2>&1
[ "$(head -n 4999 out | grep -c 'since that has no chain to the base$')" = 4999 ]
expect_text '0 of 5000 sensors'

# Two wide files that were joined are refused at the second header, and nothing else is printed.
make_files 5000 5000 150 100
{ cat rain.csv; echo; cat rain.csv; } > joined.csv
status=0
"$PROGRAM" --map map.csv --readings joined.csv > out 2>&1 || status=$?
[ "$status" = 2 ]
[ "$(cat out)" = 'marsh: joined.csv:102: the row repeats the header' ]
