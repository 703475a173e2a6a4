# Reviews

## 2027-01-09, at 01e51bf
One bug was found. It takes a hostile client and nearly the largest sizes. Intervals are 2 s unless a line says otherwise.

### Bug: one client that keeps asking to play stalls every class
- **Input.** The lesson `long` has 20,000 segments, each in one version of 1,000 bytes. The budget is 289,792, which fits 256 classes. 255 rooms play `long` and confirm everything at once. For a minute, one other client repeats this: 2,000 times, it connects, sends `PLAY long` and hangs up, and then it sleeps for a second.
- **The right answer.** The 255 classes stall for 4 s at most in thirty intervals. NOTES.md's rule 7 says "However a room behaves, the classes that are playing wait for two intervals in thirty at most."
- **What it did.** They stalled for 24 s in thirty intervals, in both of two runs. In one, the long gaps between `DUE` lines were 8.5, 4.9, 7.9 and 11.1 s, and in the other 9.8, 10.8 and 9.7 s. No class was cut off.
- **How far it goes.** The same flood of `PLAY nope` caused no stall, so it isn't just the number of connections. Bursts of 500 cost about 3 s, and so did bursts of 2,000 beside 100 classes. Bursts of 200 cost nothing, and nor did a lesson of 3,600 segments.

### For the owner to decide
README.md or NOTES.md names each of these, so none is counted as a bug. The first two are the open questions in NOTES.md.
1. **Lists take minutes on an idle link.** With 60 lessons and a budget of 1,000,000, one room waited 20 s. Of ten that asked together, the last waited 202 s. That's an ordinary start to a school period.
2. **Rooms that give up on a list still hold up the others.** After 100 had sent `LIST` and hung up, the next list took 86 s. It doesn't take thousands to fill the server: with `ulimit -n 1024` it has 448 slots. After 600 such rooms, a new class got `REFUSED busy` (its next try got in), and a new list got no line in 150 s.
3. **A room that never confirms, and reconnects when it's reset, spoils everyone's picture.** On a nearly idle link, its neighbor got the basic version in 18 intervals of 30.
4. **A paused class can keep an idle link to itself,** for as long as it repeats `PAUSE`. With a budget of 5,000, one that was paused at the end of a lesson whose largest basic version is 3,000 bytes got a 1,000-byte lesson `REFUSED link_full`.
5. **An upgrade that's missing for a moment is lost until a restart.** One was renamed while a class played, and then put back. The next class still got the version below it.
6. **Some rooms are never told that they're refused.** Of 300 that asked at once for a lesson that isn't there, 52 were closed in silence.
7. **A late loan costs a neighbor its upgrade.** With a budget of 11,024 and a 2,128-byte loan unconfirmed, a new class got its basic version in place of an 8,000-byte upgrade.
8. **A room that doesn't read can later read several budgets at once.** One read a list of 8,320 bytes at a budget of 2,048. Another confirmed without reading, and then read 11,280 bytes at a budget of 3,280.

### What else was tried, and held
- **Names and files:** about 40 odd names (wide spaces, bytes that aren't UTF-8, `END`, 100 bytes and over), with each listed lesson then played at its listed limit. Links into and out of the lessons, a manifest that's cut short, deeply nested or a pipe, and 20 odd first lines.
- **Many rooms at once:** at 100 ms intervals, twelve rooms played, paused, jumped, fell behind and hung up, while another listed and upgrades' files were cut short or removed. In about 50,000 segments, each passed its checksum and came in order, and no room that kept up was reset.
- **The link alone:** 100,000 random runs of 60 intervals, with limits, damage, pauses, jumps and late receipts. None panicked, every loan joined up, and every due piece could fall back to its basic version.
- **Loans that are never shown:** with one limited room among three, 6 runs of 3,000 had some. Six other mixes of rooms had none.
- **Load:** 256 rooms with limits and 16 versions, floods of `GOT 0` and of `RESUME 0`, and lists beside 100 rooms that kept being refused. Also the ticket's case 6, a line left half sent for 70 s, a shutdown during a list, and the README's demo.
