# Notes

## Open questions
None.

## Rules that must always hold
These hold on every map that's accepted, as well as on the made-up ones.

1. The base station's total is exactly the readings of the sensors that it claims. No reading counts twice, even if it travels through both an old parent and a new one.
2. No node adds sums that overlap, or that belong to different rounds.
3. An incomplete total names every missing sensor on the roster, and nobody else. A gauge whose cell is empty or `down` is missing in that round, and is never counted, even as 0.
4. A sensor's parent is a neighbor closer to the base station, and a parent that goes quiet is replaced.
5. A sensor takes its named parent as soon as it receives that node's beacon of the current round, even after a crash, and doesn't leave it for another neighbor's offer. But a named parent that's no closer or has no chain is never taken. Exactly those sensors get a warning, and the map still runs.
6. A sensor that's been told that it's counted is in that round's total.
7. Once the network settles, and given time, every sensor that has a reading and a working chain is counted.
8. With `--why`, each missing sensor gets exactly one reason, the first that's true. `--why` changes no total.
9. No round is made of a row that repeats the header.
10. No label that's printed holds a control character other than a tab, and no refusal prints a file's control characters raw, not even a tab.

## Other rules
- The base station is closer than any sensor, even one on the same spot. A sensor whose closer neighbors are all down is missing, even if a detour exists.
- Every 5 ticks, the base station and each sensor that has a parent send a beacon, and such a sensor also sends its sum. A parent or a child has gone quiet after 35 ticks of silence. The roll is called once the total has stopped growing for 15 ticks.
- A node holds each child's latest sum apart, adds them fullest first, and leaves out any that overlap. It drops the sum of a child that goes quiet, and any sum that has a sensor that the roll call counts.
- A move to a named parent sends no message, and doesn't change when the sensor next sends. Chains and the reasons for `--why` ignore named parents.
- Warnings go to standard error before any round, in the roster's order, whatever the faults and the `down` cells. If a named parent is no closer and also has no chain, the warning says that it's no closer.
- Every node starts a round on the same tick, and the tree is built afresh in each round. Messages in flight and downtime carry over.
- A round always runs to its deadline, which by default is just 100 ticks on a map where no sensor has a chain. A live sensor that doesn't get through in time is missing, and so is one whose reading only arrives in a sum that overlaps the total.
- A sensor that crashes forgets everything except which parent the map names for it, but its clock still says which round it is.
- Messages that reach a node while it's down are lost. A node that has crashed can't crash again until it has restarted, so a crash that's drawn for that time is skipped.
- A `down` cell neither shortens nor lengthens a drawn outage. A crash that's drawn during that round still happens, and can run on into the next. The trace shows the sensor's drawn crashes and restarts, but not its going off and on.
- For `--why`, a node that restarts on the round's first tick wasn't down in that round.
- If the base station is down at the deadline, the report is what it had saved in that round, which may be nobody.
- A gauge that reads 0 is counted, not missing.
- The trace counts ticks from the start of the run. It gives an earlier round by its number, counted from 1, since labels may repeat.
- In both files, blank lines are skipped, spaces are part of a cell, and case matters, so `Base` is a sensor and `Down` is refused. They have to be UTF-8, and may have quotes, CRLF and a byte order mark at the start.
- A map needs at least one sensor, and the base station's `parent` cell has to be empty. A file of readings needs at least one round.
- A position is digits, with an optional sign. A reading is digits, with an optional point and one more digit, so `.5`, `5.` and `+5` are refused.
- A label can't be empty, or hold a byte order mark or any control character but a tab (U+0000 to U+001F, and U+007F to U+009F). Direction marks and other invisible characters are printed as they are. The header's first cell isn't a label, and is never printed, so it may hold anything.
- A row repeats the header if its label is exactly the header's first cell, and its other cells are the sensors' names, each once, in any order.
- A refusal gives the first fault that's found, after `FILE:LINE` if a line is at fault, and shows control characters as escapes, such as `\x1b`. A map's `parent` cells are checked last, in the file's order.
- A refusal gives the line on which the row starts, counting blank lines, even if the fault is in its quotes or is a lone CR. But a byte that isn't UTF-8 is refused at the line that holds it.
- The upper bounds on `--sensors` and on times only rule out overflow. A run that runs out of memory exits with 102 or is killed.
- An incomplete total is a normal result, and exits with 0. A bad option exits with 2. `--range` and `--readings` need `--map`, which can't be used with `--sensors`, and `--readings` can't be used with `--rounds`.
