# Reviews

## 2027-01-06, at baaeb3c
One small bug, in a refusal's line number. No wrong total, wrong reason, panic or hang was found.

### Bug
**A cell that lacks its closing quote is blamed on a later, valid row.**

    $ cat map.csv
    name,x,y
    base,0,0
    reed,100,0
    $ cat rain.csv
    day,reed
    "May 3, am,1
    May 4,2
    May 5,3
    "May 6, am",4
    $ tmp/main --map map.csv --readings rain.csv
    marsh: rain.csv:5: there's text after a cell's closing quote

The right answer is `rain.csv:2`. That line is at fault, and NOTES.md says "For a row that spans lines, it gives the line on which the row starts." The program rightly exits with 2, but points at the next line that has a quote, where there's nothing to mend. A map breaks the same rule: a row on lines 3 to 5 is refused at line 5 if that has text after the closing quote, or a byte that isn't UTF-8.

### For the owner to decide
These aren't counted as bugs, but each could mislead a user.
1. **A named parent that's no closer is never taken**, though the ticket makes no exception (the open question in NOTES.md). With the rows `base,0,0,`, `a,150,100,`, `b,150,250,` and `c,0,250,b`, c is `out of reach`, although its named route has no loop and b is counted. There's a warning.
2. **A named parent that's closer but has no chain is never taken either, with no warning.** With `base,0,0,`, `reed,190,0,`, `isle,100,200,` and `pool,240,100,isle`, pool is counted through reed. isle is named as missing, but only `--trace` shows that pool's route wasn't tried.
3. **Under very heavy loss, raising `--deadline` hardly helps,** though README.md advises it. On a line of 80 sensors 150 m apart, `--rounds 1 --crash 0 --loss 80` counts 13 at a deadline of 100,000, and still 13 at 1,000,000. At `--loss 60` it counts all 80. Rule 7 only covers a network that settles.
4. **A sensor can drop out of the base station's total, with no crash,** when a fuller total replaces it. `--rounds 1 --loss 70 --late 0 --crash 0 --seed 105` gives 248.5 mm, missing 3 22 23, at `--deadline 142`, and 246.6 mm, missing 3 14, at 144. Both are exact. README.md said that the total only shrinks in a crash, which is true of its number of sensors.
5. **A long named route outruns the default deadline, even with no loss or crashes,** as README.md warns. With 100 sensors 2 m apart in a line, each naming the one before, 77 are counted, and all 100 at `--deadline 2100`. So comparing routes at the default can favor the unnamed one.
6. **A label's control characters are printed as they are,** apart from CR and LF. Someone else's readings file could use ESC to hide or rewrite totals on a terminal.

### What was tried
- The 15 given cases, which all pass.
- 4,000 random maps of up to 60 sensors, for four rounds each, against a separate model of the totals, the missing, the reasons, the warnings and the trace's moves. They had ties, shared spots, extreme positions and ranges, names such as `down` and `Base`, any neighbor as a named parent, faults up to 100% and deadlines down to 1. `--why`, `--trace` and an empty column changed no total.
- About 70 odd files and command lines: quotes, blank lines, lone CRs, files cut short, repeated headers, huge numbers, loops of named parents, links and pipes.
- Size: 20,000 made-up sensors (46 s), and maps of 100,000 far apart (48 s), a grid of 10,000 (11 s), a line of 2,000 (13 s) and 1,000 all in range (4 s). Ten years of daily rounds on 49 sensors took 9 s.
- Three slips in a scratch copy, which `stet prove` passed, though the tests then failed: `Marsh.new` drops every named parent, `readings_file.parse` reverses each row's gauges, and a parent goes quiet after 35,000 ticks. README.md called the first two impossible by proof, and didn't say that the 35 ticks are only tested.

## 2027-01-06, a second look, at 20897bf
No new bug was found. The one above, with the unclosed quote, is still there.

### For the owner to decide
These follow the rules as they're written, but each could mislead a user.
1. **If the sensors' names are numbers, a repeated header is totaled as rain, with no warning.** Take the map rows `base,0,0`, `101,100,0` and `102,0,100`, and join two readings files with `cat`, so that `day,101,102` comes again in the middle. With `--crash 0`, that row gives `round day: 203.0 mm from 2 of 2 sensors, complete`, and the exit code is 0. It's a valid row by README.md. With a name such as `reed`, the same slip is refused.
2. **The trace says "won't add" of a sum that the node does take,** in place of the smaller one that it overlaps. Take the map rows `base,0,0,`, `mast,90,0,`, `sedge,190,0,mast` and `pool,380,0,`, with `--rounds 1 --loss 0 --repeat 0 --late 0 --crash 0 --delay 1 --trace`. At `--deadline 12`, pool is missing. At 13 the round is complete, yet the only new event is `the base won't add sensor mast's sum of [mast sedge pool] to one that it overlaps`. That's literally true, and the ticket's cases expect such lines, but it reads as if that sum were left out.
3. **Raising `--deadline` also hides crashes,** since `--crash` is a chance for each round, however long, and a crash after everyone is counted costs that round nothing. On README.md's first map, `--rounds 1000 --loss 0 --late 0` gives 549 complete rounds, though no sensor is ever `late`. With `--deadline 1600` it gives 1,000. So a named route that's given a higher deadline, as README.md advises, looks sturdier than one that isn't.
4. **A crash of the base station well into a round can lose all of it,** as NOTES.md allows. With `--sensors 100 --rounds 1 --seed 71`, it crashes at tick 110 of 320 having saved nothing, and the round is `0.0 mm from 0 of 100 sensors`.
5. **On a map, memory also grows with the pairs of nodes in range.** README.md says that only of time, and gives about 100 MB for 10,000 sensors. That's right for a made-up marsh, but 2,000 sensors that are all in range took 450 MB, and 5,000 took 2.4 GB and 51 s for a round.

### What was tried
- Old builds against this one, byte for byte with `--trace`, under varied faults: 500 made-up marshes against 3b5c2f4, and 500 maps, with an empty `parent` column and without one, against 1a3708c. Nothing differed (rule 11).
- The default deadline, with no loss, late messages or crashes: 400 maps of up to 300 sensors, and 400 of up to 200 whose named routes are shortest chains. Everyone with a chain was counted.
- Rule 7, on 600 maps with random named parents, at `--deadline 10000`: with no faults, long delays, 50% loss, many late repeats, or every node crashing. Everyone with a chain was counted.
- 1,000 traces of six rounds, for events that contradict each other: a node that acts while it's down, an outage that's too long, a parent given up too soon, or a roll call that shrinks or exceeds the report. There were none, and the shares of lost, repeated and late messages fit the options.
- About 50 odd files and command lines: extreme seeds, delays and downtimes, `-` as a file, odd file names, the two files swapped, numbers such as `1_0` and `0x10`, and line numbers after blank lines or a header that spans lines. A full output device gives a message and exit code 101.
- Long runs: 300,000 rounds of 3 sensors (11 s, 14 MB), a year of daily rounds on 300 sensors all in range (32 s), and two rounds of 1,000,000 ticks (6 s).
