# Reviews

## 2027-01-06, at baaeb3c
One small bug, in a refusal's line number. No wrong total, wrong reason, panic or hang was found.

### Bug
**A cell that lacks its closing quote is blamed on a later, valid row.**

    $ cat map.csv
    name,x,y
    base,0,0
    reed,100,0
    $ cat rain.csv
    day,reed
    "May 3, am,1
    May 4,2
    May 5,3
    "May 6, am",4
    $ tmp/main --map map.csv --readings rain.csv
    marsh: rain.csv:5: there's text after a cell's closing quote

The right answer is `rain.csv:2`. That line is at fault, and NOTES.md says "For a row that spans lines, it gives the line on which the row starts." The program rightly exits with 2, but points at the next line that has a quote, where there's nothing to mend. A map breaks the same rule: a row on lines 3 to 5 is refused at line 5 if that has text after the closing quote, or a byte that isn't UTF-8.

### For the owner to decide
These aren't counted as bugs, but each could mislead a user.
1. **A named parent that's no closer is never taken**, though the ticket makes no exception (the open question in NOTES.md). With the rows `base,0,0,`, `a,150,100,`, `b,150,250,` and `c,0,250,b`, c is `out of reach`, although its named route has no loop and b is counted. There's a warning.
2. **A named parent that's closer but has no chain is never taken either, with no warning.** With `base,0,0,`, `reed,190,0,`, `isle,100,200,` and `pool,240,100,isle`, pool is counted through reed. isle is named as missing, but only `--trace` shows that pool's route wasn't tried.
3. **Under very heavy loss, raising `--deadline` hardly helps,** though README.md advises it. On a line of 80 sensors 150 m apart, `--rounds 1 --crash 0 --loss 80` counts 13 at a deadline of 100,000, and still 13 at 1,000,000. At `--loss 60` it counts all 80. Rule 7 only covers a network that settles.
4. **A sensor can drop out of the base station's total, with no crash,** when a fuller total replaces it. `--rounds 1 --loss 70 --late 0 --crash 0 --seed 105` gives 248.5 mm, missing 3 22 23, at `--deadline 142`, and 246.6 mm, missing 3 14, at 144. Both are exact. README.md said that the total only shrinks in a crash, which is true of its number of sensors.
5. **A long named route outruns the default deadline, even with no loss or crashes,** as README.md warns. With 100 sensors 2 m apart in a line, each naming the one before, 77 are counted, and all 100 at `--deadline 2100`. So comparing routes at the default can favor the unnamed one.
6. **A label's control characters are printed as they are,** apart from CR and LF. Someone else's readings file could use ESC to hide or rewrite totals on a terminal.

### What was tried
- The 15 given cases, which all pass.
- 4,000 random maps of up to 60 sensors, for four rounds each, against a separate model of the totals, the missing, the reasons, the warnings and the trace's moves. They had ties, shared spots, extreme positions and ranges, names such as `down` and `Base`, any neighbor as a named parent, faults up to 100% and deadlines down to 1. `--why`, `--trace` and an empty column changed no total.
- About 70 odd files and command lines: quotes, blank lines, lone CRs, files cut short, repeated headers, huge numbers, loops of named parents, links and pipes.
- Size: 20,000 made-up sensors (46 s), and maps of 100,000 far apart (48 s), a grid of 10,000 (11 s), a line of 2,000 (13 s) and 1,000 all in range (4 s). Ten years of daily rounds on 49 sensors took 9 s.
- Three slips in a scratch copy, which `stet prove` passed, though the tests then failed: `Marsh.new` drops every named parent, `readings_file.parse` reverses each row's gauges, and a parent goes quiet after 35,000 ticks. README.md called the first two impossible by proof, and didn't say that the 35 ticks are only tested.
