# Many Classrooms on One Line

A TCP server that paces several lesson videos through one fixed link. In each interval, every room gets one segment. The server starts them all at the basic version, and keeps raising the lowest quality score that it can afford to. What's left over is sent ahead, for the scenes that would otherwise look worst. A new class starts only if everyone's basic versions fit to the end of every lesson. A teacher can pause, go back or skip ahead without losing the class's place.

## Try it
`stet build` writes the server to tmp/main. The demo's lessons and client need Python 3.

    python3 demo/make_lessons.py tmp/lessons
    tmp/main --listen 127.0.0.1:7000 --lessons tmp/lessons --budget 150000

Then, in another terminal, ask which lessons there are:

    python3 demo/room.py 127.0.0.1:7000

That prints a line for each, such as `vowels: 8 segments, least limit 30128`. To play all three at once:

    for lesson in vowels grammar dialogue; do python3 demo/room.py 127.0.0.1:7000 $lesson & done; wait

Each room prints a line for each segment, such as `vowels 3: score 91, 180000 bytes, 70000 of them early`. A room with a weak connection gives its first segment and its limit too, which should be nine tenths at most of what it carries in an interval, as in `python3 demo/room.py 127.0.0.1:7000 vowels 0 50000`.

To drill a phrase, run one room by itself, as in `python3 demo/room.py 127.0.0.1:7000 vowels`, and type these while it plays, each followed by Enter:

    PAUSE       stops the video, and keeps the class's place
    RESUME      goes on from there
    RESUME 2    goes back, or skips ahead, to segment 2

`--budget` is the bytes that the link may carry in one interval, and `--interval` is how long that is (2s by default). The budget counts every byte that the server sends, but not TCP's own headers, so set it somewhat below what the link can really carry. There's no sign-in, and a room's receipts are believed, so listen only where the classrooms can reach.

## Lessons
Each lesson is a folder, whose `lesson.json` lists every segment's versions:

    {"segment_ms": 2000, "segments": [
      [{"file": "0-low.m4s", "bytes": 30000, "score": 32, "sha256": "…"},
       {"file": "0-high.m4s", "bytes": 180000, "score": 91, "sha256": "…"}]
    ]}

`segment_ms` has to equal the interval, and a checksum is in lower-case hex. A score is a whole number up to 1,000,000, on one scale for all lessons, where higher is better. The smallest version is the basic one. A lesson may have 20,000 segments, each in up to 16 versions of up to 64 MiB, and a manifest of 320 MB. One whose name is over 100 bytes can be played, but isn't listed.

## The protocol
A connection is one class, or one request for the list. The room sends these lines:

| Line | Meaning |
|-|-|
| `PLAY lesson [first_segment [limit]]` | Asks to start, once. Segments count from 0. `limit` is the bytes that the room may be sent in an interval, lines included, as a whole number above 0. Give nine tenths at most of what its own connection carries (see below). |
| `LIST` | Asks which lessons there are, in place of `PLAY`. |
| `GOT bytes` | That many more bytes have arrived, lines included. Send it as you read. |
| `PAUSE` | Stops the class at once. It's granted nothing more, not even loans. |
| `RESUME` | Asks a paused class to go on from where it stands, with what it was lent. Otherwise it changes nothing. |
| `RESUME segment` | Moves the class to that segment and asks to go on, whether it's paused, waiting or playing. All that it was lent is forgotten, so offsets start from 0 again. |

Each of the server's lines is padded with spaces to 128 bytes, including its newline:

| Line | Meaning |
|-|-|
| `DUE segment count version score offset length sha256` | The next `length` bytes, which may be none, complete this version. Check it and show it. `count` is the lesson's number of segments. |
| `AHEAD segment count version score offset length sha256` | The next `length` bytes belong at `offset` in a version of one of the next ten segments. Keep them until that segment is due, which may be in another version. |
| `REFUSED reason` | The class didn't start: `link_full`, `no_such_lesson`, `no_such_segment`, `too_slow`, `bad_request` or `busy`. |
| `DAMAGED segment` | The segment can't be sent (see below), so the class is over. Hang up. |
| `LESSON name segments least_limit` | A lesson in the list. `least_limit` is the smallest limit with which it can be played from segment 0: its largest basic version, with its line. Nine tenths of what the room's connection carries has to reach it. |
| `END` | The list is whole, and the connection closes. |

A new class gets its first `DUE` when the next interval begins, or `REFUSED link_full` if the other rooms are too far behind by then. The server closes the connection once the last byte is confirmed, unless the class is paused. If a room is so far behind that the basic versions don't fit, every video stalls until it catches up, for two intervals in any thirty at most. After that, or if it's late four times in a row (NOTES.md), the server resets its connection, and it can ask to `PLAY` again from where it was.

A room that gives a limit is sent no upgrade or loan that would take its unconfirmed bytes above it. If a basic version from `first_segment` on is over the limit with its line, the answer is `REFUSED too_slow`, even if the link is full. **A room that gives no limit is taken to carry the whole link.** If it can't, its own upgrades and loans can make it late and get it cut off, and the others have only basic versions while it's late.

**Give nine tenths at most of what the connection carries in an interval as the limit.** The server may fill a limit to the byte, and a room is late unless its last receipt is back before the interval ends. A connection that needs the whole interval for the bytes leaves no time for that receipt. The room is then late again and again, which costs the others their upgrades and can get it reset. It's this figure, the nine tenths, that has to reach a lesson's listed limit. So a lesson that's listed at 30,128 needs a connection that carries 33,476 bytes an interval or more.

An upgrade that fails its check or can't be read while the server runs is logged, and is granted to nobody again until a restart. Versions keep their numbers. A loan from it is dropped, and a due piece of it is replaced by the whole basic version, in the same interval. The class ends with `DAMAGED` only if the basic version is bad, or is larger than the piece that it would replace, since that would pass the budget. Loans are planned to leave a due piece at least as large as the basic version.

### Asking which lessons there are
`LIST` gets every lesson that was loaded and whose name is at most 100 bytes, in the order of the names' bytes, whether or not the link has space for it. Asking isn't a class, and takes no place. The room sends no receipts, and may close its sending side. `LIST` with anything after it on its line gets `REFUSED bad_request`, and after `PLAY` it resets the connection.

Lists count against the budget, and older ones go first. Together they get six lines in an interval from the part that's kept for refusals. As an interval begins with no room late, those that are open also get up to half of the bytes that the due segments leave, in whole lines, before any loans. So on an idle link a list is usually whole by the next interval, but **on a full one it can take many.** Read on until `END`.

**At most 128 lists are open at once,** and one more gets `REFUSED busy`. **A list that has gone a minute without a line,** counted from its request or its last line, is closed without `END`. Either way, the room can ask again.

### Pausing, going back and skipping ahead
`PAUSE` and `RESUME` go between receipts, after the first `DUE`, and get no answer. A segment past the lesson's last, a malformed line, or one of these before the class has started resets the connection. What was granted earlier is still sent, has to be confirmed, and can make the room late. So a room should keep its loans after a jump, and write each piece at its `offset`.

- **How far back.** A class's *reach* is the run of segments, back from its lesson's end, whose basic versions with their lines each fit its limit and an empty link. It may go back before the segment that it began at. Asking for one that's out of reach moves it to the first in reach.
- **Its place.** A class that's paused or waiting holds the largest basic version in its reach, with its line, and counts among the 256. A new class has to fit beside all the held places, in every interval of its lesson. Hanging up frees a place at once.
- **Going on.** A class waits for an interval, usually the next, in which its basic versions fit to the end beside those of the classes that are playing or admitted, and its first fits beside the unconfirmed bytes and the playing classes' basic versions. It may wait for any length of time. NOTES.md has the order.
- **Ending.** A paused class is reset once it has sat out 300 intervals since its last `PAUSE`, so a room may repeat that to stay longer. One that's paused or waiting is also reset once four intervals in a row have ended with it so and with any of its bytes unconfirmed, even a loan's, and another `PAUSE` or `RESUME` doesn't restart that count. To go back from the lesson's end, pause before the last receipt. A class that resumes with nothing left closes normally.

## What's proved
A *piece* is a `DUE` or `AHEAD` line with its bytes, and a *loan* is an `AHEAD` piece. A piece is *granted* when the server sets bytes aside for it, and is sent after that. An *upgrade* is any version but the basic one. A room is *late* if an interval ends before it has confirmed a segment that was due.

**About what the link grants** (src/link.stet and src/room.stet):
- What's granted and not yet confirmed, together with the interval's refusals and lines of lists, never exceeds the budget. Only an interval's start grants bytes, sets more lines aside for lists, or renews the allowance of eight such lines. Lists never take more than six of those eight.
- However classes pause or jump, the basic versions of those that are playing or admitted fit in every interval to come.
- A new class is admitted only if it also fits beside the places that are counted as held. That every paused or waiting class's place is counted is only tested.
- The link refuses a new class for just three reasons. It doesn't fit in that way, or there are already 256 classes, or unconfirmed bytes leave too little when its first interval begins for the basic versions of the playing, waiting and new classes.
- A class that's refused when it asks changes nothing but some cached totals, which always agree with the classes. Admitting a class, leaving, confirming, pausing, resuming, jumping, and taking, dropping or replacing a piece leave every other room as it was.
- A class that's playing is granted its next segment if it has confirmed all of its bytes, whatever the others do.
- A class that has started is cut off for just four reasons. It's late a fourth time in a row, or it ends a fourth interval in a row paused or waiting with bytes unconfirmed, or its pause has run out, or the playing classes' basic versions don't fit beside the unconfirmed bytes. It's never cut off so that another can start or go on.
- Each room is granted its segments once and in order, from the one that it was admitted at or last jumped to, and they're handed out in that order.
- A class that has started can always pause, resume, or jump to any segment of its lesson. A jump lands on that segment or the first in reach, forgets the loans, and leaves what was granted. A reach goes back just as far as the basic versions fit, and the place is the largest of them.
- A class that's paused or waiting is granted no segment, and a paused one doesn't go on until it asks. No class is left waiting when an interval begins in which it fits, unless a new class is refused then.
- No class stays once four intervals in a row have ended with it paused or waiting and with bytes unconfirmed, whatever it has asked for in between.
- If an interval begins with a late room still on the link, no byte of an upgrade or a loan is granted in it, and no lines are set aside for lists.
- Otherwise, the interval's lowest score is the best that the budget and the limits allow, leaving out versions that are known to be damaged. The bytes that are left for lists and loans are too few to improve any segment that's due.
- Half of those bytes are set aside for lists, in whole lines, or fewer if that's all they're counted as needing beyond the six. Counting the lines that each has left is only tested.
- At most 128 lists are open, and the link refuses one only when that many are.
- If every byte has been confirmed when an interval begins, its lowest score is at least what it could have been had nothing ever been lent.
- No loan, and no piece with bytes of an upgrade, takes a room's unconfirmed bytes above its limit.
- If an upgrade's file is bad, a loan of it can be dropped, and a due piece of it can be replaced by the whole basic version unless that's larger. No other piece can be given up. The bytes that were never sent stop counting. An upgrade that's marked as damaged stays so, and no other version is marked with it.

**About what's written to a connection** (src/talk.stet):
- The server's code writes only pieces, refusals and lists, and only its clock begins an interval.
- A room is never admitted with a limit that one of its basic versions is over.
- A lesson that's asked for with its listed limit, or more, is never refused as `too_slow`.
- A refusal is one line, and is written only after it has been charged to the budget. So is each line of a list.
- A list's lines are written once each and in order, and `END` only after all the others have been sent.
- A piece is written once, and is no longer than what was granted. After its line comes just that part of the version, from blocks that have the same SHA-256 as those places in a file with the version's checksum. A version that's known to be damaged isn't read for it.
- A piece is dropped or replaced only if reading its file has failed, or its version is marked as damaged. If it can't be, one line is written in its place. Nothing follows a piece that was taken and not sent whole.

**About lessons** (src/lesson.stet): the basic version is the smallest that was supplied, and a version is ignored only if another is no larger and no worse.

**About the list** (src/catalog.stet): it has just the loaded lessons whose names are at most 100 bytes, once each and in order, each with its number of segments and the smallest limit that all its basic versions fit.

**Where the proofs stop.** They know what has arrived only from a room's receipts, and don't count what's still in the network for a room that has left or been cut off. They don't cover time: a piece that was granted earlier may still be on its way while a room is late, and a refusal or a list's line has no receipt, so one that's written as an interval ends may arrive in the next, or later still if its room isn't reading. A loan that isn't confirmed in time takes bytes from the next interval (NOTES.md). They rely on Stet's listener to send nothing of its own, and on its task library to lose no piece while a room waits.

**Checked as it runs.** The size and checksum of each version that isn't ignored are checked at startup. A file of up to 256 KiB is checked again each time that any of it is sent. A larger one is checked whole again if the system says that it has changed, and otherwise just the 256 KiB blocks that are sent are checked, against digests from when it last passed. Each loan is checked to be for bytes that its room is missing and for a class that isn't paused or waiting, and each line to fit in 128 bytes.

**Only tested:**
- **Timing:** that intervals begin one interval apart, when and how long they wait for a late room, and that a delay in the server doesn't cut one short or make a receipt late. Also that neither a flood of requests nor a very large scene stalls the classes that are playing.
- **Connections:** that a room is admitted with the lesson, segment and limit that it asked for, is told if it's refused, is refused as `too_slow` only if it is, and is reset when it's cut off. Also when a class's connection closes.
- **Pausing:** that `PAUSE` and `RESUME` reach the link as they were sent, the order in which waiting classes are tried, that no interval waits for one, and that a pause lasts 300 intervals.
- **Lists:** that `LIST` is answered, how soon, that older lists go first, that one is closed after a minute without a line, and that lists and refusals take turns. Also that loans get what the lists leave.
- **Loans:** the record of what has been lent, which sets a version's price and makes its pieces join up. Also which scenes get loans, and that a room's limit lets it complete them.
- **Damage:** that a sound file passes its checks, that a change anywhere in a large one is noticed, and that a bad upgrade gets logged and marked, and is then neither lent nor shown.
- **The rest:** which rooms are cut off or refused when they don't all fit, what each line says, and reading lessons and requests.

The tests play random classes against rooms that keep their own accounts, run the whole server in simulation, and run the built one with 256 rooms (with limits and without), the largest lesson, 128 classes waiting in the longest, the demo's typed lines and its list, a room that closes its sending side, 600 rooms that give up on the list, a 64 MiB version and a room that stops reading. They also measure the work of each kind of request, and the bytes that are read for a large scene. slow/load.py, which the gate doesn't run, floods 255 classes for minutes, and plays a 64 MiB scene to 160 rooms.
