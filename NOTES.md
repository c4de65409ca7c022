# Notes

## Open questions
None.

## Rules that must always hold
1. No reading counts twice, even if it travels through both an old parent and a new one, as when its sensor moves to its named parent partway through a round.
2. No node adds sums that overlap, or that belong to different rounds.
3. The base station's total is exactly the readings of the sensors that it claims.
4. An incomplete total names every missing sensor on the roster, and nobody else.
5. A sensor's parent is a neighbor closer to the base station, and a parent that goes quiet is replaced.
6. A sensor that's been told that it's counted is in that round's total.
7. Once the network settles, and given time, every sensor that has a reading and a working chain is counted. A chain leads from a sensor to the base station, each hop to a strictly closer neighbor.
8. A gauge whose cell is empty or `down` is named as missing in that round, and is never counted, even as 0.
9. With `--why`, each missing sensor gets exactly one reason, the first that's true. `--why` changes no total.
10. A sensor takes its named parent, if that's closer, as soon as it receives that node's beacon of the current round, even after a crash. It doesn't leave it for another neighbor's offer.
11. A map without the `parent` column, or with all of its cells empty, gives just the output that it would if parents couldn't be named.
12. No round is made of a repeated header: a row whose label is exactly the header's first cell, and whose other cells are the sensors' names, each once, in any order.
13. No label that's printed holds a control character other than a tab, and no refusal prints a file's control characters raw, not even a tab.
14. A sensor gets a warning exactly when its named parent is no closer or has no chain. Such a parent is never taken, and the map still runs.

These hold on every map that's accepted, as well as on the made-up ones.

## Other rules
- "Closer" is by straight-line distance, and the base station is closer than any sensor, even one on the same spot. So a sensor whose closer neighbors are all down is missing, even if a detour exists.
- A sensor that crashes forgets everything except which parent the map names for it, but its clock still says which round it is, and its gauge gives the same reading for that round. The base station keeps only the total that it last saved.
- No message is corrupted or forged.
- There's no limit on size. The upper bounds on `--sensors` and on times only rule out overflow. A run that's too large runs out of memory, and exits with 102 or is killed.
- Every node starts a round on the same tick, and the tree is built afresh in each round. Messages in flight and downtime carry over.
- A round always runs to its deadline. By default that's 100 ticks, plus 20 for each sensor along a made-up marsh's side. With `--map` it's 100, plus 20 for each hop in the longest of the sensors' shortest chains, or just 100 if no sensor has a chain. The default ignores the faults. A live sensor that doesn't get through in time is missing, and so is one whose reading only arrives in a sum that overlaps the total.
- Messages that reach a node while it's down are lost. A node that has crashed can't crash again until it has restarted, so a crash that's drawn for that time is skipped.
- A gauge whose cell is empty still relays for others. One whose cell is `down` is off for the whole round, which neither shortens nor lengthens a drawn outage. A crash that's drawn during that round still happens, and can run on into the next. The trace shows its drawn crashes and restarts, but not its going off and on.
- For `--why`, a node "was down" if it was down for at least one tick of the round. One that restarts on the round's first tick wasn't.
- A sensor that crashes after the base station has saved its reading is still counted.
- If the base station is down at the deadline, the report is what it had saved in that round, which may be nobody.
- Readings are whole tenths of a millimeter. A gauge that reads 0 is counted, not missing.
- The trace counts ticks from the start of the run. It gives an earlier round by its number, counted from 1, since labels may repeat.
- In both files, blank lines are skipped, spaces are part of a cell, and case matters, so `Base` is a sensor and `Down` is refused. They have to be UTF-8.
- A position is digits, with an optional sign. A reading is digits, with an optional point and one more digit, so `.5`, `5.` and `+5` are refused.
- The header's first cell isn't a label, and is never printed, so it may hold anything. A label may hold direction marks and other invisible characters that README.md doesn't rule out, and they're printed as they are.
- A move to a named parent sends no extra message, and doesn't change when the sensor next sends.
- A refusal gives the first fault that's found. A map's `parent` cells are checked last, in the file's order.
- A refusal gives the line on which the row starts, counting blank lines, even if the fault is in its quotes or is a lone CR. But a byte that isn't UTF-8 is refused at the line that holds it.
- An incomplete total is a normal result, and exits with 0. A bad option or file exits with 2, before any round is printed.
