# Notes

## Open questions
- **What does "closer to the base station" measure?** Taken as straight-line distance, which a sensor is told when it's placed. So parents never form a loop, but a sensor whose closer neighbors are all down is missing, even if a detour exists.
- **What survives a crash?** Taken as: a sensor forgets everything, but its clock still says which round it is, and its gauge gives the same reading for that round. The base station crashes too, and keeps only the total that it last saved.
- **Can a message be corrupted or forged?** Taken as no, since the spec names only loss, delay and repeats.
- **How large can a marsh be?** The spec gives no limit, so the upper bounds on `--sensors` and on times only rule out overflow. Memory grows with the square of the sensors (about 100 MB for 10,000, and over 2.5 GB for 200,000), and more slowly with the deadline. A run that's too large runs out of memory, and exits with 102 or is killed. The alternative is a limit, above which the command refuses to start.
- **Should the default deadline allow for the faults?** It depends only on the marsh's size. So with `--delay 100` and no other fault, nearly every round is incomplete until `--deadline` is raised. The alternative is a default that grows with the delay and the loss.

## Rules that must always hold
1. No reading counts twice, even if it travels through both an old parent and a new one.
2. No node adds sums that overlap, or that belong to different rounds.
3. The base station's total is exactly the readings of the sensors that it claims.
4. An incomplete total names every missing sensor on the roster, and nobody else.
5. A sensor's parent is a neighbor closer to the base station, and a parent that goes quiet is replaced.
6. A sensor that's been told that it's counted is in that round's total.
7. Once the network settles, and given time, every sensor that has a chain of working parents is counted.

## Other rules
- Every node starts a round on the same tick, and the tree is built afresh in each round. Messages in flight and downtime carry over.
- A round always runs to its deadline. By default that's 100 ticks, plus 20 for each sensor along the marsh's side. A live sensor that doesn't get through in time is missing, and so is one whose reading only arrives in a sum that overlaps the total.
- Messages that reach a node while it's down are lost. It can't crash again until it has restarted, so a crash that's drawn for that time is skipped.
- A sensor that crashes after the base station has saved its reading is still counted.
- If the base station is down at the deadline, the report is what it had saved in that round, which may be nobody.
- Readings are whole tenths of a millimeter. A gauge that reads 0 is counted, not missing.
- The trace counts ticks from the start of the run.
- An incomplete total is a normal result, and exits with 0. A bad option exits with 2.
