# Notes

## Open questions
- Should a list's minute grow with the interval? It's a minute by the clock, so with intervals of a minute or more, a list that isn't whole at once may be closed before the next one begins.

## Rules that must always hold
1. The rooms together never receive more than the link's budget for an interval, lists included, however long it waits and whatever is replaced in it.
2. No room gets an upgrade while another lacks the basic version of a segment that is due. This is applied as each interval begins.
3. A new class is admitted only if everyone's basic versions still fit, to the end of every lesson. It never takes a place that's held.
4. Unless rule 2 holds upgrades back, the worst picture in an interval is as good as that interval's bytes and the rooms' limits allow.
5. Sending ahead uses only spare bytes, which couldn't have improved any segment that is due in that interval. Loans that are confirmed in time never worsen a later interval's worst picture.
6. A room gets its segments in order from where it last asked, with none skipped or repeated, and never bad bytes from a file that goes bad.
7. However a room behaves, the classes that are playing wait for two intervals in thirty at most.
8. No upgrade or loan takes a room's unconfirmed bytes past its limit.
9. However classes pause or jump, every playing class's basic versions still fit to its end. No started class is cut off, and no interval waits, to let another go on.
10. A list that ends in `END` has every lesson that it should, once and in order.
11. A lesson that's asked for with its listed limit is never refused as `too_slow`.
12. A list never takes a byte that could have improved a segment that's due in that interval.

Rules 4 and 5 are about what's granted. If an upgrade then turns out to be damaged, its room shows the basic version.

## Other rules
- Every room's due segment is provided for before any upgrade. A room is late if it hasn't confirmed an earlier interval's segment. Then nobody is upgraded or lent anything, though a better version that a room has already been lent in full is still shown.
- An interval's pieces are sent side by side. So one room can have all of its upgrade while another's segment is still arriving, and a loan that was granted earlier is still sent while a room is late.
- Loans leave no margin in the next interval, so one that's confirmed late may worsen it.
- There's no sign-in, so anyone who can reach the port may start a class, and can fill the link. Receipts are believed for any bytes that have been taken to be sent, so a room that confirms without reading can later read several budgets at once.
- Bytes that aren't confirmed when an interval ends count against the next budget too. If the basic versions of the classes that are playing then don't fit, the next interval waits, for everyone, until receipts or a hang-up make them fit. Once the time for waiting is spent, it begins, and the rooms with the most unconfirmed bytes are cut off until they do.
- A wait only lengthens the current interval. It renews no budget, not even for refusals and lists, is never made up, and is never for the sake of a class that's new or waiting to go on. Lateness is judged when it ends. A delay of the server's own during a wait counts as waiting.
- A room is also cut off the fourth time in a row that it's late, and at once if it sends anything but a receipt, `PAUSE` or `RESUME`, or confirms more than it can have been sent.
- A room's basic version is granted even when it's behind, and so may pass its limit. So may the line that shows a version which has all been lent, since that's the least that could be sent.
- Admission counts whole basic versions and their lines, with no credit for bytes that were lent. It's settled when the next interval begins: if unconfirmed bytes then leave too little for the new classes, they're refused, the newest first.
- A class that's paused or waiting to go on is granted nothing, and has no segment due. What it was granted earlier still counts, and can make it late or get it cut off.
- A class is reset once four intervals in a row have ended with it paused or waiting and with any of its bytes unconfirmed, even if it could have gone on just then. Only an interval that ends with it playing, or with everything confirmed, restarts that count. An unconfirmed loan doesn't make a room late.
- A held place keeps out only the classes that ask while it's held. Pausing is never refused, so the places may add up to more than the link, and a class can wait to go on for as long as others play.
- Waiting classes are tried after any cut-offs and before new classes are settled, in the order that they began to wait. One that doesn't fit doesn't hold up the next. A further `RESUME`, with a segment or without, keeps its turn, and a `PAUSE` loses it. A new class counts as admitted then, even if it's refused as that same interval begins.
- A class that resumes with nothing left is closed as soon as everything is confirmed, without waiting for an interval.
- `PAUSE` or `RESUME` in place of `PLAY` resets the connection, as it does at any time before the first `DUE`. Any other bad first line is `REFUSED bad_request`.
- Between equal scores, the class that was admitted first is raised first, however it has paused or jumped. If the lowest score's next version doesn't fit, the next lowest gets its turn.
- Bytes are lent only toward a version that its own interval couldn't carry, on the link or within the room's limit, and that the intervals until then are expected to complete. The scene that would look worst is provided for first, even if it then takes the bytes that would have upgraded a better one in its own interval. Of those that are provided for, the soonest is sent first, and then the worst, but not with bytes that a room with a limit needs now.
- A room with a limit may need every interval for its scene. Other scenes are then lent their bytes earlier, even those that their own interval could have carried. Loans follow a forecast, so where several such rooms compete, a scene can miss one that some other schedule would have found.
- 1,024 bytes of each budget are kept for eight lines of refusals and lists. Further refusals wait for a later interval. The connection closes in silence if the room closes its side, or else after a minute (two seconds for a line over 512 bytes, or for `busy` when the server has no connection to spare).
- Lists never take the last two of those eight lines. If refusals then take those too, lists sit out the next interval, so that the refusals that are waiting can go. They still have their share of the bytes that are left for loans.
- That share is set aside as an interval begins, for the lines that the six won't cover. What a list then leaves, by ending early, goes to the next that was open, and not to loans. Loans are planned as if no list would be open in later intervals.
- Older lists go first, for the six lines too. One whose room has stopped reading is passed over from the next interval on, until it reads again, and is closed once a line has waited half a minute to be taken.
- A room that hangs up on its list looks like one that has only closed its sending side, so it counts among the 128 until its turn comes or its minute is over.
- A list is the same until a restart, whatever is damaged meanwhile. Any lines that a room sends after `LIST` are ignored. When the server is stopped, a list has about five seconds to finish, and then ends without `END`.
- If a folder's name isn't UTF-8, each stray byte is listed, ordered and counted as the four-byte character that `PLAY` takes for it.
- Damage anywhere in a file is found when any of it is next sent. The exception is damage to a file of over 256 KiB that leaves its size and times as they were, as a failing disk's might. That's found when the bad block is read, and the sound blocks are sent until then.
- An upgrade is withdrawn by its lesson, segment and number, so segments that share a file each find it damaged in turn. The bytes that a dropped or replaced piece leaves aren't granted again in that interval. A basic version is never withdrawn, so it plays again once its file is mended.
- A room that's told `DAMAGED` and doesn't hang up is treated as a late one, until it's cut off.
- Versions are numbered from 0 by size. One that's no better than a smaller one is ignored.
- Lessons are read at startup. One that's broken, or has a space in its name, is logged and left out. If none is left, the server exits with 1.
- After a delay of its own, the server takes up to about a fortieth of an interval more to read the receipts that are waiting, before it decides who is late.
- A late start shortens the next interval by a fortieth at most, and the rest of the delay is never made up. If the server is held up more than a quarter of an interval past a start, it first waits one more interval.
- A version's file has to be inside its lesson's folder, by a path without `..`. A link may not lead out of that folder, nor a lesson's link out of `--lessons`.
- Nothing is saved. Stopping the server ends every class.
