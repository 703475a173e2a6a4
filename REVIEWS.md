# Reviews
Each describes the commit that it names. Both bugs, and gaps 1, 2 and 11, have been dealt with since. The owner has left the other gaps as they are.

## 2027-01-09, at 01e51bf
One bug was found. It takes a hostile client and nearly the largest sizes. Intervals are 2 s unless a line says otherwise.

### Bug: one client that keeps asking to play stalls every class
- **Input.** The lesson `long` has 20,000 segments, each in one version of 1,000 bytes. The budget is 289,792, which fits 256 classes. 255 rooms play `long` and confirm everything at once. For a minute, one other client repeats this: 2,000 times, it connects, sends `PLAY long` and hangs up, and then it sleeps for a second.
- **The right answer.** The 255 classes stall for 4 s at most in thirty intervals. NOTES.md's rule 7 says "However a room behaves, the classes that are playing wait for two intervals in thirty at most."
- **What it did.** They stalled for 24 s in thirty intervals, in both of two runs. In one, the long gaps between `DUE` lines were 8.5, 4.9, 7.9 and 11.1 s, and in the other 9.8, 10.8 and 9.7 s. No class was cut off.
- **How far it goes.** The same flood of `PLAY nope` caused no stall, so it isn't just the number of connections. Bursts of 500 cost about 3 s, and so did bursts of 2,000 beside 100 classes. Bursts of 200 cost nothing, and nor did a lesson of 3,600 segments.

### For the owner to decide
README.md or NOTES.md names each of these, so none is counted as a bug. The first two are the open questions in NOTES.md.
1. **Lists take minutes on an idle link.** With 60 lessons and a budget of 1,000,000, one room waited 20 s. Of ten that asked together, the last waited 202 s. That's an ordinary start to a school period.
2. **Rooms that give up on a list still hold up the others.** After 100 had sent `LIST` and hung up, the next list took 86 s. It doesn't take thousands to fill the server: with `ulimit -n 1024` it has 448 slots. After 600 such rooms, a new class got `REFUSED busy` (its next try got in), and a new list got no line in 150 s.
3. **A room that never confirms, and reconnects when it's reset, spoils everyone's picture.** On a nearly idle link, its neighbor got the basic version in 18 intervals of 30.
4. **A paused class can keep an idle link to itself,** for as long as it repeats `PAUSE`. With a budget of 5,000, one that was paused at the end of a lesson whose largest basic version is 3,000 bytes got a 1,000-byte lesson `REFUSED link_full`.
5. **An upgrade that's missing for a moment is lost until a restart.** One was renamed while a class played, and then put back. The next class still got the version below it.
6. **Some rooms are never told that they're refused.** Of 300 that asked at once for a lesson that isn't there, 52 were closed in silence.
7. **A late loan costs a neighbor its upgrade.** With a budget of 11,024 and a 2,128-byte loan unconfirmed, a new class got its basic version in place of an 8,000-byte upgrade.
8. **A room that doesn't read can later read several budgets at once.** One read a list of 8,320 bytes at a budget of 2,048. Another confirmed without reading, and then read 11,280 bytes at a budget of 3,280.

### What else was tried, and held
- **Names and files:** about 40 odd names (wide spaces, bytes that aren't UTF-8, `END`, 100 bytes and over), with each listed lesson then played at its listed limit. Links into and out of the lessons, a manifest that's cut short, deeply nested or a pipe, and 20 odd first lines.
- **Many rooms at once:** at 100 ms intervals, twelve rooms played, paused, jumped, fell behind and hung up, while another listed and upgrades' files were cut short or removed. In about 50,000 segments, each passed its checksum and came in order, and no room that kept up was reset.
- **The link alone:** 100,000 random runs of 60 intervals, with limits, damage, pauses, jumps and late receipts. None panicked, every loan joined up, and every due piece could fall back to its basic version.
- **Loans that are never shown:** with one limited room among three, 6 runs of 3,000 had some. Six other mixes of rooms had none.
- **Load:** 256 rooms with limits and 16 versions, floods of `GOT 0` and of `RESUME 0`, and lists beside 100 rooms that kept being refused. Also the ticket's case 6, a line left half sent for 70 s, a shutdown during a list, and the README's demo.

## 2027-01-09, second review, at 6f29951
One more bug was found. It takes very large versions and a link of a gigabit or more, which is far from the spec's modest one. The code hasn't changed since the review above, so that bug is still open too. Intervals are 2 s unless a line says otherwise.

### Bug: the server falls behind on a scene that it has lent, and resets rooms that kept up
- **Input.** The lesson has 14 segments. Segment 10 has versions of 20,000 bytes (score 30) and 64 MiB (90), and the others have one of 20,000 bytes (90). The budget is 1,200,000,000. 160 rooms send `PLAY` together, with no limit, and confirm every byte as it arrives. One more plays a lesson of slides.
- **The right answer.** Every class finishes, since no room is slow. README.md says that a delay in the server doesn't make a receipt late, and the sizes are within its limits. The server can carry this load: with a 7,000,000-byte upgrade in every segment, which is more bytes in all, the same rooms got every upgrade and none was reset.
- **What it did.** At segment 10 it reset 150 of the 160 classes in one run, and 152 in another. The room that I timed waited 11 and 13 s for that segment's line. The slides stalled for 4 s, and then had three basic versions.
- **With limits.** When the 160 each gave a limit of 7,000,000, it reset 42 and 33 of them, within the first few segments, and logged "cut off a class that fell behind". None of the rest got the upgrade.
- **How far it goes.** With 128 rooms and a budget of 900,000,000, one was reset. With 80 and 550,000,000, none was, but segment 10 came over 5 s late. With 36 and 250,000,000 (1 Gbit/s) it came 2 s late, and with 18 and half that budget, 1 s late. These were on loopback, with SHA instructions in the processor. I didn't try a slower machine.

### For the owner to decide
README.md or NOTES.md allows each of these, so none is counted as a bug. The numbers go on from the list above.

9. **A moment's pause can cost a class the rest of another's lesson.** A has 150 segments of 30,000 bytes and then 150 of 4,000, and B's basic versions are the reverse. They start together, with a budget of 50,000 and 100 ms intervals. A paused for an interval and a half, and then waited 295 intervals, which is ten minutes at 2 s. It was told nothing, and B got 150 upgrades meanwhile.
10. **One shut laptop leaves the next slow receipt no grace.** With a budget of 150,000, a room that was sent a 110,000-byte upgrade and confirmed it 0.1 s late stalled the others for 0.1 s, and played on. When another room had gone silent and used up the waiting a few intervals before, the same 0.1 s got it reset.
11. **A room that gives its true limit is made late.** README.md advises a margin for the budget, but not for a limit. A room carried exactly its limit, and its receipts took 40 ms. At a lesson's listed limit, it was reset after four segments. At 50,000, in a lesson of slides and mouths, it finished, but its neighbor on an idle link had the basic version in 5 intervals of 20. Giving nine tenths of what it could carry cured both.
12. **Ties always go against the same class.** Four rooms played 30 like segments, in versions of 30,000 and 60,000 bytes, with a budget of 190,000 and 200 ms intervals. They got 30, 30, 8 and 0 upgrades.
13. **One room with a limit is enough for a scene to miss its loan.** NOTES.md says that this happens where several compete. The budget is 388,000, and versions are given as bytes:score. A has a limit of 300,000 and the segments [29000:26], [99000:7, 560000:8] and [116000:33]. B has no limit, and [14000:29], [30000:24, 270000:41] and [2000:39, 387000:54]. B's last scene got score 39, though 140,000 bytes had gone unused and 117,000 would have made it 54. It's rare: 32 of 20,000 random pairs of 11-segment lessons had such a scene.

### What else was tried, and held
- **Files that change in use:** an upgrade turned into a pipe, a folder, a looping link or a link to /dev/zero, or grown, or replaced by a good copy. Also its lesson's folder, and the whole of `--lessons`, swapped for a copy. Every class finished. A sound file that was touched without a stop was taken for damaged, as in gap 5.
- **Manifests:** 33 with odd numbers, paths or JSON. Each was loaded, or logged and left out.
- **Strangers:** 20 s floods of silent connections, half lines, long lines, `LIST` and unknown lessons, with `ulimit -n` at 256 and 1,024. No playing class stalled or lost an upgrade. A new class got in during each but the flood of long lines, where it had no answer in 12 s.
- **Restarts and the clock:** SIGTERM, SIGINT and SIGKILL during a class, each followed by a restart on the same port, and a second server on a port that's in use. The pace was true at 100 and 500 ms, and 1% slow at 20 ms.
- **Loans:** 570,000 random runs of the link alone, with up to 15 versions, some of only a few bytes. None panicked, every loan joined up, and no due piece was smaller than its basic version. In 30-segment lessons with many hard scenes, a third or more of the runs had a loan that was never shown. With 256 rooms and 16 versions, in 24 mixes of limits and budgets, no interval ran more than 20 ms over.
