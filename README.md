# marsh

Rain gauges in a marsh total their readings up a changing tree. This has the rules that each node follows, and a command that runs them with made-up readings on a simulated network, which loses, delays and repeats messages while nodes crash and restart.

    $ stet build
    $ tmp/main --rounds 3
    round 1: 127.9 mm from 24 of 24 sensors, complete
    round 2: 219.4 mm from 22 of 24 sensors, missing 8 23
    round 3: 63.4 mm from 24 of 24 sensors, complete

`--help` lists the options for the marsh's size, the faults and the deadline. The same options and `--seed` give the same run. `--trace` shows what the nodes do. Here sensor 2's reading arrives through two parents, and counts once:

    $ tmp/main --sensors 6 --rounds 1 --loss 60 --crash 40 --seed 108 --trace | tail -8
      tick 44: sensor 2 gives up on sensor 4, which has gone quiet
      tick 46: sensor 2 picks sensor 1 as its parent
      tick 50: the base calls the roll with 2 counted
      tick 68: the base won't add sensor 1's sum of [2] to one that it overlaps
      tick 70: the base calls the roll with 6 counted
      tick 105: sensor 4 crashes
      messages: 939 sent, 564 lost, 35 repeated, 7 late
    round 1: 84.7 mm from 6 of 6 sensors, complete

A round of 1,000 sensors takes about 0.15 s to simulate, and one of 20,000 about a minute.

## The rules that the nodes follow
- **Parents** (src/sensor.stet). Every 5 ticks, the base station and each sensor that has a parent send a beacon. A sensor takes the first closer neighbor that it hears, and gives it up after 35 ticks of silence.
- **Sums** (src/sums.stet, src/inbox.stet). A sum has a round, a set of contributors and one total. A node holds each child's latest sum apart. Every 5 ticks a sensor adds them to its reading, fullest first, leaves out any that overlap, and sends its parent the result. It forgets a child that goes quiet, so a reading that has moved leaves its old path.
- **Roll calls** (src/base.stet). When its total has stopped growing for 15 ticks, the base station saves it, and the beacons spread the word of who's in it. Nodes drop the sums that contain those sensors, so whoever was left out by an overlap arrives in a new sum.
- **The deadline.** The base station reports its fullest total, and names the rest of the roster as missing.

## What's proved
These hold for any readings, losses, delays, repeats and crashes, and for any map on which neighbors hear each other and the base station is at distance 0. Every map that the command makes is proved to be one. The numbers are those of the rules in NOTES.md, and the claims are on `Marsh` and `Marsh.run_round`, which cover the nodes and the network together, unless another place is named.
- **Totals (1 to 3).** Two sums are added exactly when they're of the same round and share no sensor (`Sum.merge`). Each round's total is exactly that round's readings of the sensors that it claims, each counted once.
- **The missing (4).** Each sensor on the roster is either claimed or named as missing, never both, and nobody else is either.
- **Sums that arrive.** The base station never holds a sum that it could add to its total. It adds each sum of this round that it receives, unless that overlaps the total, or it holds one that the same child sent no earlier (`Base`, `Base.receive`).
- **Parents (5).** A sensor's parent is its neighbor, and is closer to the base station on the map. Each sum is sent to its sender's parent of that moment. No sensor ends a tick with a parent that has gone quiet (`Marsh.step`), and one with no parent takes the next closer node whose beacon it receives in that round (`Sensor.receive`).
- **The map (5).** Its distances are the true straight-line ones, a node's neighbors are exactly the nodes in radio range, and every sensor has a closer one (src/layout.stet).
- **Roll calls (6).** If any sensor receives word that someone is counted in this round, that reading is in the round's total, whoever crashes afterward. A sensor never follows another round's roll call. Until it's told that it's counted, a sensor that has a parent includes its own reading whenever it's due to send, and only sending makes it due later (`Sensor.tick`, `Sensor.receive`).
- **Crashes.** A node that's down receives and sends nothing. A sensor that's down has no parent, no child's sum and no roll call, and the base station has only what it saved. A crash takes a working node down for just the time that was drawn for it, which is at most `--downtime`, and nothing shortens or lengthens that outage (`Marsh.crash`, `make_crashes`).
- **The options.** `--sensors`, `--loss`, `--repeat`, `--late`, `--delay`, `--crash` and `--downtime` reach the map, the network and the maker of crashes unchanged. There are `--rounds` rounds, and each lasts for exactly `--deadline` ticks (src/main.stet).

Each round's `Report` is proved to be printed, once and in order, as the line that `report_line` makes of it (src/main.stet). That line's words and numbers are only tested. The proofs take the model in NOTES.md as given: no message is forged or corrupted, a gauge reads the same after a restart, and what the base station has saved survives.

## What's only tested
- That readings get through at all (7), and so that a lost parent's replacement ever offers itself. An empty total that names everyone as missing would meet the proofs. On generated maps, once a generated storm settles, only dead and cut-off sensors are missing at a generous deadline. Who's counted doesn't depend on the readings, even if they're all 0.
- That the base station's total shrinks only when it crashes, and that of two sums that overlap, a node tries the fuller first.
- That messages are really lost, repeated and delayed, and that nodes really crash, as often as asked, and that delays and downtimes cover their whole ranges.
- That the made-up readings differ enough to show a wrong total.
- The options' defaults and ranges, `--seed`, the trace, and the printed text, including the examples above. test/audit.sh checks the built program's totals and missing sensors against the readings that it prints.

Overflow and indexes that the compiler couldn't prove safe are checked at run time, and so is that a round is given one reading for each sensor.
