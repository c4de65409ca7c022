# marsh

Rain gauges in a marsh total their readings up a changing tree. This has the rules that each node follows, and a command that runs them with made-up readings on a simulated network, which loses, delays and repeats messages while nodes crash and restart.

    $ stet build
    $ tmp/main --rounds 3
    round 1: 127.9 mm from 24 of 24 sensors, complete
    round 2: 228.0 mm from 23 of 24 sensors, missing 23
    round 3: 63.4 mm from 24 of 24 sensors, complete

`--help` lists the options for the marsh's size, the faults and the deadline. The same options and `--seed` give the same run. `--trace` shows what the nodes do. Here sensor 2's reading arrives through two parents, and counts once:

    $ tmp/main --sensors 6 --rounds 1 --loss 60 --crash 40 --seed 108 --trace | tail -8
      tick 44: sensor 2 gives up on sensor 4, which has gone quiet
      tick 46: sensor 2 picks sensor 1 as its parent
      tick 50: the base calls the roll with 2 counted
      tick 68: the base won't add sensor 1's sum of [2] to one that it overlaps
      tick 70: the base calls the roll with 6 counted
      tick 105: sensor 4 crashes
      messages: 939 sent, 564 lost, 35 repeated, 7 late
    round 1: 84.7 mm from 6 of 6 sensors, complete

A round of 1,000 sensors takes about 0.15 s to simulate, and one of 20,000 about a minute.

## The rules that the nodes follow
- **Parents** (src/sensor.stet). Every 5 ticks, the base station and each sensor that has a parent send a beacon. A sensor takes the first closer neighbor that it hears, and gives it up after 35 ticks of silence.
- **Sums** (src/sums.stet, src/inbox.stet). A sum has a round, a set of contributors and one total. A node holds each child's latest sum apart. Every 5 ticks a sensor adds them to its reading, fullest first, leaves out any that overlap, and sends its parent the result. It forgets a child that goes quiet, so a reading that has moved leaves its old path.
- **Roll calls** (src/base.stet). When its total has stopped growing for 15 ticks, the base station saves it, and the beacons spread the word of who's in it. Nodes drop the sums that contain those sensors, so whoever was left out by an overlap arrives in a new sum.
- **The deadline.** The base station reports its fullest total, and names the rest of the roster as missing.

## What's proved
For any map, readings, losses, delays, repeats and crashes:
- Two sums are added exactly when they're of the same round and share no sensor (`Sum.merge`).
- Each round's total is exactly that round's readings of the sensors that it claims, each counted once (`Marsh.run_round`, which covers the nodes and the network together).
- Each sensor on the roster is either claimed or named as missing, never both, and nobody else is either.
- Whoever the base station counts in a roll call stays in that round's total, even if the base station crashes.
- A sensor's parent has announced a shorter distance than its own, and is given up once it has gone quiet. A sensor with no parent takes the next closer node that offers in that round.

## What's only tested
- That readings get through at all: an empty total that names everyone as missing would meet the proofs. In generated storms, once the crashes stop, only dead and cut-off sensors are missing at a generous deadline.
- That sensors announce their true distances and pass roll calls on, and that the map gives each one a closer neighbor.
- That the network really misbehaves as asked.
- The options and the printed text. test/audit.sh checks the built program's totals against the readings that it prints.

Overflow and indexes that the compiler couldn't prove safe are checked at run time.
