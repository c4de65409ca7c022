# marsh

Ecologists scatter rain gauges across a marsh, and want one total for each round of measurement. Each gauge has a radio, and together they're called a *sensor*. A sensor adds its reading to those that it has received, and passes the sum to its *parent*, a neighbor that's closer to the base station.

This program simulates such a marsh while messages are lost, delayed and repeated, and while sensors and the base station crash and restart. It prints each round's total, which counts nobody twice, and names every sensor that's missing from it. Use it to see how well your own layout of sensors would work.

## Run it on your own marsh
You need a map and a file of readings. Run these commands from the top of this project, and then put your own files in place of the samples.

    $ stet build
    $ cat example/map.csv
    name,x,y
    reed,512150,5712000
    sedge,512300,5712000
    base,512000,5712000
    pool,512450,5712000
    alder,512000,5712180
    $ cat example/rain.csv
    date,alder,pool,reed,sedge
    2027-01-01,4,1.5,0,2.2
    2027-01-02,0.4,3.0,,10
    2027-01-03,7.1,6.6,down,
    2027-01-04,1,2,3,4
    $ tmp/main --map example/map.csv --readings example/rain.csv --loss 0 --late 0 --crash 0 --why
    round 2027-01-01: 7.7 mm from 4 of 4 sensors, complete
    round 2027-01-02: 13.4 mm from 3 of 4 sensors, missing reed
      reed: no reading
    round 2027-01-03: 7.1 mm from 1 of 4 sensors, missing reed sedge pool
      reed: down
      sedge: no reading
      pool: cut off
    round 2027-01-04: 10.0 mm from 4 of 4 sensors, complete

Leave out `--loss 0 --late 0 --crash 0` to add random faults. The same options and `--seed` always give the same run, and `--help` lists all of the options.

**The map** has a row named `base` for the base station, and one for each sensor. The output lists the sensors in that order. Names are unique, and are made of ASCII letters, digits, `-` and `_`. Positions are whole meters, from -10000000 to 10000000. Two radios hear each other if they're at most `--range` meters apart, which is 200 by default. A sensor needs a *chain* to be counted, which is a path to the base station on which each hop is to a neighbor that's closer in a straight line.

**The readings** have a column of labels, and then one for each sensor, in any order. Each row is a round. A cell holds millimeters, from 0 to 99999.9 with at most one decimal. An empty cell means that the gauge gave no reading, though its radio still relays for others. `down` means that the sensor is off for the whole round.

A file that breaks these rules is refused before any round, with exit code 2 and any line that's at fault. So is one that repeats its header, as two joined files do.

**`--why`** gives each missing sensor the first of these reasons that's true. "Was down" means at any time in that round.
1. `no reading`: Its cell is empty.
2. `out of reach`: It has no chain.
3. `down`: It was down.
4. `cut off`: Each of its chains passes through a sensor that was down.
5. `base down`: The base station was down.
6. `late`: None of those is true, but its reading wasn't in the total by the deadline.

**A round lasts `--deadline` ticks** of simulated time. The default is 100, plus 20 for each hop in the longest of the sensors' shortest chains.

## Try your own routes
A sensor takes the first closer neighbor that it hears as its parent, and picks another if that one goes quiet. To choose for it, give the map a `parent` column. Each cell has to be empty, or name `base` or another sensor that's in radio range. The sensor moves to that parent as soon as it hears it. `--trace` shows this, along with the rest of what happens.

    $ cat example/routes.csv
    name,x,y,parent
    base,0,0,
    pool,300,0,solar
    reed,150,50,
    solar,150,-50,base
    $ tmp/main --map example/routes.csv --rounds 1 --loss 0 --late 0 --crash 0 --delay 1 --trace | grep picks
      tick 1: sensor reed picks the base as its parent
      tick 1: sensor solar picks the base as its parent
      tick 2: sensor pool picks sensor reed as its parent
      tick 2: sensor pool picks sensor solar as its parent

A named parent that's no closer to the base station, or that has no chain, is never taken. You get a warning, and the run goes on as if the cell were empty.

## Run it on a made-up marsh
Without `--readings` the program makes up the rain, and without `--map` it also makes up a square marsh. Its default deadline is 100 ticks, plus 20 for each sensor along a side.

    $ tmp/main --rounds 3
    round 1: 127.9 mm from 24 of 24 sensors, complete
    round 2: 219.4 mm from 22 of 24 sensors, missing 8 23
    round 3: 63.4 mm from 24 of 24 sensors, complete

Here sensor 2's reading arrives through two parents, and counts once. Each sum lists its sensors, so two that overlap are never added. When its total stops growing, the base station saves it and *calls the roll*, which tells the sensors who's counted, so that the others can send new sums without them.

    $ tmp/main --sensors 6 --rounds 1 --loss 60 --crash 40 --seed 108 --trace | tail -8
      tick 44: sensor 2 gives up on sensor 4, which has gone quiet
      tick 46: sensor 2 picks sensor 1 as its parent
      tick 50: the base calls the roll with 2 counted
      tick 68: the base won't add sensor 1's sum of [2] to one that it overlaps
      tick 70: the base calls the roll with 6 counted
      tick 105: sensor 4 crashes
      messages: 939 sent, 564 lost, 35 repeated, 7 late
    round 1: 84.7 mm from 6 of 6 sensors, complete

## Limits
- The default deadline ignores faults and named parents. A long `--delay`, a heavy `--loss` or a long named route may need a higher one.
- Raising `--deadline` also hides crashes, since `--crash` is a chance for each round. So compare routes at the same deadline.
- Under very heavy loss, a higher deadline hardly helps. A line of 80 sensors at `--loss 80` counts 13 at both 100,000 and 1,000,000 ticks.
- A reading is only sure to stay in the total once a roll call has counted it. Until then, a crash or a fuller total can leave it out again. If the base station crashes before its first roll call, the whole round can be lost.
- The trace can say "won't add" of a sum that then takes the place of the smaller one that it overlaps.
- A repeated header whose first cell is different can't be told from readings. If the sensors' names are numbers, it's totaled as rain.
- There's no limit on size, and a run that's too large runs out of memory. Memory grows with the square of the sensors: about 100 MB for 10,000, and over 2.5 GB for 200,000. On a map, it also grows with the pairs in range: over 400 MB for 2,000 sensors that all hear each other.
- A round of 1,000 sensors takes about 0.15 s to simulate, and one of 20,000 takes about a minute. On a map, time also grows with the pairs in range, and finding those takes half a minute for 100,000 sensors.

## What's proved
`stet prove` shows that these hold on every map, whatever the readings, losses, delays, repeats and crashes. It assumes that no message is forged or corrupted, that a gauge reads the same after a restart, and that what the base station has saved survives a crash.

- Each total is exactly that round's readings of the sensors that it claims, each counted once. Sums that overlap, or that come from different rounds, are never added.
- Every sensor is either counted or named as missing, and never both. One that has no reading, or is off, is always missing.
- Each missing sensor gets one reason, which is the first that's true.
- A sensor that's been told that it's counted is in the total, whoever crashes afterward.
- A sensor's parent is always in radio range and closer to the base station, and is given up when it goes quiet. If its named parent is closer, it takes that one on hearing its offer for the current round, and no other neighbor draws it away.
- The sensors that are picked out for a warning are exactly those whose named parent is no closer or has no chain.
- A sensor or base station that's down sends and receives nothing. An outage after a crash lasts just the time that was drawn for it.
- Each row of readings that was read becomes one round, in order, and each round's report is printed once. A repeated header never becomes a round, and no round runs if a file is refused.
- The options for the marsh's size, the range, the faults and the deadline are passed to the simulation unchanged, and a map's default deadline is the one given above.

## What's only tested
`stet test --scripts` tries the rest, on examples and on generated marshes.

- It's only tested that readings get through at all, since an empty total that named everyone as missing would meet the proofs. The tests check that once the faults stop, and given time, every sensor that has a reading and a working chain is counted.
- The proofs start from the map and the readings that the simulation holds. It's only tested that these are the ones in your files, with each cell given to the right sensor, and that the right files are refused.
- The printed words, names and numbers are only tested. That covers the reports, the reasons, the warnings, the refusals, the trace and the examples above.
- It's only tested that faults happen as often as you ask, that the sensors keep to their timing, and that `--why` changes no total. The same goes for `--seed`, and for the options' other defaults and ranges.

A few things are checked on every call instead: that no label holds a control character other than a tab, that each round has one gauge for each sensor, and any arithmetic or index that the compiler couldn't prove safe.

## Working on the code
NOTES.md has the rules that must always hold, and the finer points of the files and the timing. Start reading at src/main.stet. The rules that the sensors and the base station follow are in src/sensor.stet and src/base.stet, and src/simulation.stet runs them. Each module's tests are beside it, those of the whole command are in src/command/, and the scripts in test/ run the built program on large inputs.
