# Many Classrooms on One Line

This is a TCP server for classrooms that play different lesson videos at once, over one modest link that they share.

A lesson is cut into *segments*, and each plays for one *interval*, which is usually two seconds. A segment comes in several *versions*, each with a quality score. The smallest is the *basic* version, and the others are *upgrades*. The link may carry a fixed number of bytes in an interval, which is its *budget*.

In each interval, the server gives every playing class the basic version of its next segment. It then keeps raising the lowest score that it can afford to. Bytes that are left over are sent early, as *loans*, for the scenes that would otherwise look worst. A new class starts only if everyone's basic versions still fit, and a teacher can pause, go back or skip ahead without losing the class's place.

## Try it
You need Stet, and Python 3 for the demo. Build the server, make three lessons and serve them:

    stet build
    python3 demo/make_lessons.py tmp/lessons
    tmp/main --listen 127.0.0.1:7000 --lessons tmp/lessons --budget 150000

In another terminal, ask which lessons there are, and then play all three at once:

    python3 demo/room.py 127.0.0.1:7000
    for lesson in vowels grammar dialogue; do python3 demo/room.py 127.0.0.1:7000 $lesson & done; wait

The first command prints lines such as `vowels: 8 segments, least limit 30128`. Each room then prints a line for each segment, such as `vowels 0: score 96, 8000 bytes, 0 of them early`.

To try a teacher's controls, run one room by itself. While it plays, type `PAUSE`, `RESUME` or `RESUME 2`, and press Enter:

    python3 demo/room.py 127.0.0.1:7000 vowels

## Running a server
`--budget` is at least 2,048. It counts every byte that the server sends, but not TCP's own headers, so set it somewhat below what the link can really carry. `--interval` is `2s` unless you give another. The server takes up to 256 classes, including those that are paused.

There's no sign-in, and the server believes what rooms tell it, so listen only where the classrooms can reach. Nothing is saved, and stopping the server ends every class.

## Preparing lessons
Each lesson is a folder in `--lessons`, and has the folder's name. Its `lesson.json` lists every segment's versions:

    {"segment_ms": 2000, "segments": [
      [{"file": "0-low.m4s", "bytes": 30000, "score": 32, "sha256": "…"},
       {"file": "0-high.m4s", "bytes": 180000, "score": 91, "sha256": "…"}]
    ]}

- `segment_ms` has to equal the interval, and `sha256` is in lower-case hex.
- A score is a whole number from 0 to 1,000,000, on one scale for all lessons, and higher is better. Versions are numbered from 0 by size, and one that's no better than a smaller one is ignored.
- A file has to be inside its lesson's folder, by a path without `..`. A symbolic link may not lead out of that folder, nor a lesson's link out of `--lessons`.
- A lesson may have 20,000 segments, each in up to 16 versions of up to 64 MiB, and its `lesson.json` may be 320 MB.
- A name can't have a space or a control character. A lesson whose name is over 100 bytes can be played, but isn't listed.

The server reads the lessons once, at startup. It logs and leaves out any that's broken, and exits with 1 if none is left.

## The protocol
A connection is either one class or one request for the list. The room sends these lines, of 512 bytes at most:

| Line | Meaning |
|-|-|
| `PLAY lesson [first_segment [limit]]` | Asks to start a class. Segments count from 0. For `limit`, see "A room with a weak connection". |
| `LIST` | Asks which lessons there are, in place of `PLAY`. |
| `GOT bytes` | Confirms that so many more bytes have arrived, lines included. Send these receipts as you read. |
| `PAUSE` | Stops the class at once. |
| `RESUME` | Asks a paused class to go on from where it stands, with its loans. Otherwise it changes nothing. |
| `RESUME segment` | Moves the class to that segment and asks to go on, whether or not it's paused. |

Each of the server's lines is padded with spaces to 128 bytes, including its newline:

| Line | Meaning |
|-|-|
| `DUE segment count version score offset length sha256` | The next `length` bytes, which may be none, belong at `offset` and complete this version. Check it and show it. `count` is the lesson's number of segments. |
| `AHEAD segment count version score offset length sha256` | The next `length` bytes are a loan, and belong at `offset` in a version of one of the next ten segments. Keep them until that segment is due, which may be in another version. |
| `REFUSED reason` | The request can't be met. The reason is `link_full`, `no_such_lesson`, `no_such_segment`, `too_slow`, `bad_request` or `busy`. |
| `DAMAGED segment` | The segment can't be sent, so the class is over. Hang up. |
| `LESSON name segments least_limit` | This is a lesson in the list. `least_limit` is the smallest limit with which it can be played from segment 0. |
| `END` | The list is whole, and the connection closes. |

A bad first line gets `REFUSED bad_request`. The server resets the connection if a class sends anything but a receipt, `PAUSE` or `RESUME`, or confirms more than it was sent. It does the same for a `PAUSE` or `RESUME` that comes before the first `DUE`, or names a segment past the lesson's last. In a flood, a refusal may be slow to come, or the connection may close without one.

### Playing
A new class gets its first `DUE` when the next interval begins, or `REFUSED link_full` if the other rooms are too far behind by then. It gets one more in each interval. The server closes the connection once the last byte is confirmed, unless the class is paused.

A room is *late* if an interval ends before it has confirmed a segment that was due, and then nobody gets an upgrade or a loan in the next. If a room is so far behind that the basic versions don't fit, every video stalls until it catches up, for two intervals in any thirty at most. After that, or if it's late four times in a row, the server resets its connection. It can then ask to `PLAY` from where it was.

An upgrade whose file goes bad is logged, and nobody gets it again until a restart. Versions keep their numbers. A loan from it is dropped, and a `DUE` of it is replaced by the whole basic version. The class ends with `DAMAGED` only if the basic version is bad, or is larger than the bytes that it would replace.

### A room with a weak connection
A `limit` is the bytes that the room may be sent in an interval, lines included, as a whole number above 0. No upgrade or loan takes the room's unconfirmed bytes above it. If a basic version from `first_segment` on is over the limit with its line, the answer is `REFUSED too_slow`, even if the link is full. A room that gives no limit is taken to carry the whole link. If it can't, its own upgrades and loans can make it late.

**As the limit, give nine tenths at most of what the connection carries in an interval.** The server may fill a limit to the byte, and the last receipt needs time to get back before the interval ends. Without that margin, the room is late again and again. So a lesson that's listed at 30,128 needs a connection that carries at least 33,476 bytes an interval.

The demo's room takes a first segment and a limit after the lesson's name, as in `vowels 0 50000`.

### Asking which lessons there are
`LIST` has to be alone on its line. It gets the lessons in the order of their names' bytes, whether or not the link has space to play them. Asking takes no class's place. The room sends no receipts and may close its sending side, and any further lines are ignored.

Lists count against the budget. On an idle link a list is usually whole by the next interval, but on a full one it can take many, so read on until `END`. At most 128 lists are open at once, and one more gets `REFUSED busy`. A list that goes a minute by the clock without a line, counted from its request or its last line, is closed without `END`. Either way, the room can ask again.

### Pausing, going back and skipping ahead
`PAUSE` and `RESUME` get no answer. After a `RESUME`, a class *waits* for an interval in which it fits. That's usually the next, but it may be any time later. A class that's paused or waiting is given nothing new. What it was given earlier is still sent, has to be confirmed, and can make the room late.

`RESUME segment` makes the server forget the class's loans, so offsets start from 0 again. The room should keep its loans even so, since a `DUE` that's already on its way may need them.

A class's *reach* is the run of segments, back from its lesson's end, whose basic versions with their lines each fit its limit and an empty link. It may go back that far, even past where it began, and asking for an earlier segment moves it to the first in reach. While it's paused or waiting, the largest of those basic versions is held as its *place*, which no new class may take. Hanging up frees the place at once.

A paused class is reset once it has sat out 300 intervals since its last `PAUSE`, so a room may repeat that to stay longer. A class is also reset once four intervals in a row have ended with it paused or waiting and with any of its bytes unconfirmed, even a loan's. Another `PAUSE` or `RESUME` doesn't restart that count.

To go back from the lesson's end, pause before the last receipt. A class that resumes with nothing left closes as soon as everything is confirmed.

## What's proved and what's tested
Stet's compiler proves the following, and the exact statements are the `claim` lines in src/. Here, bytes are *given* to a room when the server sets them aside, which is before they're sent.
- The bytes that rooms have been given and haven't confirmed, together with an interval's refusals and lists, never exceed the budget.
- The basic versions of the playing classes fit in every interval to come, however classes start, pause or jump.
- An interval that begins with a late room gives no byte of an upgrade or a loan. In any other, the lowest score is the best that the budget, the rooms' limits and the undamaged versions allow. Loans and lists get only bytes that couldn't improve a segment that's due.
- No upgrade or loan takes a room's unconfirmed bytes above its limit.
- A class is given its segments once and in order, from where it began or last jumped to. A playing class that has confirmed everything is given its next segment, whatever the others do.
- The bytes that are sent for a segment match, by SHA-256, that part of a file with the version's checksum. The server checks what it reads each time.
- A list that ends in `END` has each loaded lesson whose name is short enough, once and in order. A lesson that's asked for with its listed limit is never refused as `too_slow`.

The proofs know what has arrived only from the rooms' receipts, and don't count what's still in the network for a room that has left. They say nothing about time, and they rely on Stet's own libraries.

The rest is only tested. That includes the pace of intervals and the waits for late rooms, when connections close, and which rooms are cut off when they don't all fit. It includes counting the held places, the order of waiting classes and of lists, which scenes get loans, and that loans join up. It also includes withdrawing a damaged upgrade, reading lessons and requests, and what each line says.

`stet prove --thorough` runs the proofs. `stet test --thorough --scripts` plays random classes against independent models, runs the whole server in simulation, and runs the built one at its largest sizes. slow/load.py has the floods and loads that take minutes. NOTES.md has the rules that must always hold, and the finer ones that this page leaves out.
