# marsh

Rain gauges in a marsh total their readings up a changing tree. This has the rules that each node follows, and a command that runs them on a simulated network, which loses, delays and repeats messages while nodes crash and restart. The marsh and its readings are made up, unless you give it your own.

    $ stet build
    $ tmp/main --rounds 3
    round 1: 127.9 mm from 24 of 24 sensors, complete
    round 2: 219.4 mm from 22 of 24 sensors, missing 8 23
    round 3: 63.4 mm from 24 of 24 sensors, complete

`--help` lists the options for the marsh's size, the faults and the deadline. The same options and `--seed` give the same run. `--trace` shows what the nodes do. Here sensor 2's reading arrives through two parents, and counts once:

    $ tmp/main --sensors 6 --rounds 1 --loss 60 --crash 40 --seed 108 --trace | tail -8
      tick 44: sensor 2 gives up on sensor 4, which has gone quiet
      tick 46: sensor 2 picks sensor 1 as its parent
      tick 50: the base calls the roll with 2 counted
      tick 68: the base won't add sensor 1's sum of [2] to one that it overlaps
      tick 70: the base calls the roll with 6 counted
      tick 105: sensor 4 crashes
      messages: 939 sent, 564 lost, 35 repeated, 7 late
    round 1: 84.7 mm from 6 of 6 sensors, complete

On a made-up marsh, the default deadline is 100 ticks, plus 20 for each sensor along its side. It ignores the faults, so with a long `--delay` or a heavy `--loss`, raise `--deadline` too.

There's no limit on size, and a run that's too large runs out of memory. Memory grows with the square of the sensors: about 100 MB for 10,000, and over 2.5 GB for 200,000. A round of 1,000 sensors takes about 0.15 s to simulate, and one of 20,000 about a minute. On a map, time also grows with the pairs of nodes in range, and finding those takes half a minute for 100,000 sensors.

## Your own marsh
    $ cat map.csv
    name,x,y
    reed,512150,5712000
    sedge,512300,5712000
    base,512000,5712000
    pool,512450,5712000
    alder,512000,5712180
    $ cat rain.csv
    date,alder,pool,reed,sedge
    2027-01-01,4,1.5,0,2.2
    2027-01-02,0.4,3.0,,10
    2027-01-03,7.1,6.6,down,
    2027-01-04,1,2,3,4
    $ tmp/main --map map.csv --readings rain.csv --loss 0 --late 0 --crash 0 --why
    round 2027-01-01: 7.7 mm from 4 of 4 sensors, complete
    round 2027-01-02: 13.4 mm from 3 of 4 sensors, missing reed
      reed: no reading
    round 2027-01-03: 7.1 mm from 1 of 4 sensors, missing reed sedge pool
      reed: down
      sedge: no reading
      pool: cut off
    round 2027-01-04: 10.0 mm from 4 of 4 sensors, complete

**`--map FILE`** takes the place of `--sensors`. The row named `base` is the base station, and the others are the roster, in the order in which the output lists them. Names are unique, and made of ASCII letters, digits, `-` and `_`. Positions are whole meters, from -10000000 to 10000000. Nodes hear each other when they're at most `--range METERS` apart (1 to 100000, and 200 by default). A *chain* leads from a sensor to the base, each hop to a strictly closer neighbor, and a sensor that has none stays on the roster. The default deadline is 100 ticks, plus 20 for each hop in the longest of the sensors' shortest chains.

**`--readings FILE`** needs a map, and takes the place of `--rounds`. Its header has any first cell, and then each sensor's name once, in any order. Each row is a round, and starts with a label, which can't be empty, or hold a byte order mark or any control character but a tab (U+0000 to U+001F, and U+007F to U+009F). Each other cell is one of these:
- Millimeters, from 0 to 99999.9, with at most one decimal.
- Empty: the gauge gave no reading, but its radio still relays for others.
- `down`: the sensor is off for that whole round. Drawn faults and crashes still apply.

A row that repeats the header, as when two files are joined, is refused. That's one whose label is exactly the header's first cell, and whose other cells are the sensors' names, each once, in any order. A repeated header with a different first cell can't be told from readings, so if the names are numbers, it's totaled as rain.

Both files may have quotes and CRLF, and may start with a byte order mark. One that breaks these rules is refused before any round is printed, with exit code 2 and, where a line is at fault, `FILE:LINE`. A refusal shows a cell's control characters as escapes, such as `\x1b`.

**`--why`** works on any run, and gives each missing sensor the first of these reasons that's true. "Was down" means at any time in that round.
1. `no reading`: its cell is empty.
2. `out of reach`: it has no chain.
3. `down`: it was down.
4. `cut off`: each of its chains passes through a sensor that was down.
5. `base down`: the base was down.
6. `late`: none of the above.

## Naming parents
To try routes of your own, give the map a fourth column, `parent`. Each cell is empty, or names another node in any row, which may be `base`.

    $ cat routes.csv
    name,x,y,parent
    base,0,0,
    pool,300,0,solar
    reed,150,50,
    solar,150,-50,base
    $ tmp/main --map routes.csv --rounds 1 --loss 0 --late 0 --crash 0 --delay 1 --trace | grep picks
      tick 1: sensor reed picks the base as its parent
      tick 1: sensor solar picks the base as its parent
      tick 2: sensor pool picks sensor reed as its parent
      tick 2: sensor pool picks sensor solar as its parent

A sensor moves to its named parent as soon as it receives that node's beacon of the current round. Until then, whenever the named one goes quiet, or if its cell is empty, it picks as usual.

The map is refused, with exit code 2 and `FILE:LINE`, if a cell names no other node on the map, names one that's out of radio range, or is filled in on the base's row. A parent always has to be closer to the base station than its sensor, and to have a chain. One that's no closer or has no chain is never taken: the run goes on as if the cell were empty. Before any round, each such sensor gets one warning on standard error, in the roster's order. If both are true, it says that the parent is no closer. Faults and `down` cells play no part.

    marsh: warning: sensor pool won't take sensor isle as its parent, since that has no chain to the base

Chains, the reasons for `--why` and the default deadline ignore the column, so a long named route may need a higher `--deadline`.

## The rules that the nodes follow
- **Parents** (src/sensor.stet). Every 5 ticks, the base station and each sensor that has a parent send a beacon. A sensor takes the first closer neighbor that it hears, and gives it up after 35 ticks of silence. It only leaves a parent sooner for the one that the map names.
- **Sums** (src/sums.stet, src/inbox.stet). A sum has a round, a set of contributors and one total. A node holds each child's latest sum apart. Every 5 ticks a sensor adds them to its reading, if it has one, fullest first, leaves out any that overlap, and sends its parent the result. It forgets a child that goes quiet, so a reading that has moved leaves its old path.
- **Roll calls** (src/base.stet). When its total has stopped growing for 15 ticks, the base station saves it, and the beacons spread the word of who's in it. Nodes drop the sums that contain those sensors, so whoever was left out by an overlap arrives in a new sum.
- **The deadline.** The base station reports its fullest total, and names the rest of the roster as missing.

## What's proved
These hold for any readings, losses, delays, repeats and crashes, and for any map on which neighbors hear each other and the base station is at distance 0. Every map that the command makes up or accepts is proved to be one. The numbers are those of the rules in NOTES.md, and the claims are on `Marsh` and `Marsh.run_round`, which cover the nodes and the network together, unless another place is named.

The proofs start from the map and the readings that the simulation holds. That those are the ones in your files, with each reading and named parent given to the right sensor, is only tested.
- **Totals (1 and 2).** Two sums are added exactly when they're of the same round and share no sensor (`Sum.merge`). Each round's total is exactly that round's readings of the sensors that it claims, each counted once.
- **The missing (3).** Each sensor on the roster is either claimed or named as missing, never both, and nobody else is either.
- **Gauges with no reading (3).** One that's empty or `down` is named as missing, and is never counted. Only an empty cell is read as empty, and only `down` as down (`parse_gauge`).
- **Repeated headers (9).** No round is made of a row that repeats the header (`readings_file.parse`). That such a file is refused, and that rows which only look like the header aren't, is only tested.
- **Reasons (8).** Each missing sensor gets exactly one, in the report's order, and it's the first that's true (`reasons.explain`). A node counts as having been down exactly when it was off, was still in an earlier outage, or crashed in that round. The search for chains finds the shortest, or none if there is none (src/chains.stet).
- **Sums that arrive.** The base station never holds a sum that it could add to its total. It adds each sum of this round that it receives, unless that overlaps the total, or it already holds that sum or a newer one from the same child (`Base`, `Base.receive`). A reading is only sure to stay in once a roll call has counted it. Until then, a crash or a fuller total can leave it out again.
- **Parents (4).** A sensor's parent is its neighbor, and is closer to the base station on the map. Each sum is sent to its sender's parent of that moment. No sensor ends a tick with a parent that has gone quiet (`Marsh.step`), and one with no parent takes the next closer node whose beacon it receives in that round (`Sensor.receive`).
- **Named parents (5).** A sensor takes its named parent, if that's closer, on receiving its beacon of this round. No other offer draws a sensor away from the parent that it has. A move sends no message, and doesn't change when the sensor next sends (`Sensor.receive`, `Marsh.deliver`). A sensor still knows its named parent after a crash.
- **Warnings (5).** The list of sensors to warn has exactly those whose named parent is no closer or has no chain, each once and in the roster's order, with that parent and the right reason (`routes.unusable_parents`). Printing the list is only tested, and so is that these are just the sensors that never take their named parents in a round without faults.
- **The map (4).** Sensors compare by their true straight-line distances, and a node's neighbors are exactly the nodes in radio range. On your own map the base station is closer than any sensor, and on a made-up one every sensor has a closer neighbor (src/layout.stet).
- **Roll calls (6).** If any sensor receives word that someone is counted in this round, that reading is in the round's total, whoever crashes afterward. A sensor never follows another round's roll call. Until it's told that it's counted, a sensor that has a reading and a parent includes its own reading whenever it's due to send, and only sending makes it due later (`Sensor.tick`, `Sensor.receive`).
- **Crashes.** A node that's down, by a crash or by its cell, receives and sends nothing. A sensor that's down has no parent, no child's sum and no roll call, and the base station has only what it saved. A crash takes a node that isn't already in an outage down for just the time that was drawn for it, which is at most `--downtime`, and nothing shortens or lengthens that outage, not even a `down` cell (`Marsh.crash`, `make_crashes`).
- **The options.** `--sensors`, `--range`, `--loss`, `--repeat`, `--late`, `--delay`, `--crash` and `--downtime` reach the map, the network and the maker of crashes unchanged. There are `--rounds` rounds, or one for each row that was read, in order and with that row's label. Each lasts for exactly `--deadline` ticks, and a map's default is the one given above. No round runs if a file is refused (src/main.stet).

Each round's `Report` is proved to be printed, once and in order, as the line that `report_line` makes of it (src/main.stet). With `--why`, its reasons are proved to follow it. Those lines' words, names and numbers are only tested. The proofs take this as given: no message is forged or corrupted, a gauge reads the same after a restart, and what the base station has saved survives.

## What's only tested
- That readings get through at all (7), and so that a lost parent's replacement ever offers itself. An empty total that names everyone as missing would meet the proofs. On generated maps, with named parents and without, once a generated storm settles, only the sensors that are dead, off, cut off or without a reading are missing at a generous deadline. Who's counted doesn't depend on the readings, even if they're all 0.
- That `--why` changes no total (8), and that an empty `parent` column changes no output.
- Reading the files: their rows, names, positions, parents, amounts and labels, which sensor gets which cell, which files are refused, and what a refusal or a warning says, including that it has no raw control character (10).
- That the simulation keeps the map that it's given, with its named parents.
- The nodes' timing: the 5, 15 and 35 ticks above.
- That the number of sensors in the base station's total falls only when it crashes, and that of two sums that overlap, a node tries the fuller first.
- That messages are really lost, repeated and delayed, and that nodes really crash, as often as asked, and that delays and downtimes cover their whole ranges.
- That the made-up readings differ enough to show a wrong total.
- The options' defaults and ranges, `--seed`, the trace, and the printed text, including the examples above. test/audit.sh checks the built program's totals and missing sensors against the readings that it prints, and test/own_marsh.sh checks them against large files.

Overflow and indexes that the compiler couldn't prove safe are checked at run time, and so is that a round is given one gauge for each sensor. That a printed label holds no control character but a tab (10) is checked on every call, by the type `Label`.
