# Notes

## Rules that must always hold
1. The rooms together never receive more than the link's budget for an interval, lists included, however long it waits and whatever is replaced in it.
2. No room gets an upgrade while another lacks the basic version of a segment that is due. This is applied as each interval begins.
3. Every playing class's basic versions fit to the end of its lesson, however classes pause or jump. A new class is admitted only if they still do, and never takes a place that's held.
4. Unless rule 2 holds upgrades back, the worst picture in an interval is as good as that interval's bytes and the rooms' limits allow.
5. Loans and lists never take a byte that could have improved a segment that's due in that interval. Loans that are confirmed in time never worsen a later interval's worst picture.
6. A room gets its segments in order from where it last asked, with none skipped or repeated, and never bad bytes from a file that goes bad.
7. However a room behaves, the classes that are playing wait for two intervals in thirty at most. No interval waits, and no started class is cut off, so that another can start or go on.
8. No upgrade or loan takes a room's unconfirmed bytes past its limit.
9. A list that ends in `END` has every lesson that it should, once and in order. A lesson that's asked for with its listed limit is never refused as `too_slow`.

Rules 4 and 5 are about what's granted. If an upgrade then turns out to be damaged, its room shows the basic version.

## Other rules

### Dividing an interval
- Between equal scores, the class that was admitted first is raised first. If the lowest score's next version doesn't fit, the next lowest is tried.
- Even while a room is late, an upgrade that has already been lent in full is still shown.
- Pieces are sent side by side, once they're granted. So one room can have all of its upgrade while another's segment is still arriving, and an earlier loan is still sent while a room is late.
- A room's basic version is granted even when it's behind, and so may pass its limit. So may the line that shows a version which has all been lent.
- Bytes are lent only toward a version that its own interval couldn't carry, on the link or within the room's limit, and that the intervals until then are expected to complete. The scene that would look worst is provided for first, even if it then takes the bytes that would have upgraded a better one in its own interval. Of those that are provided for, the soonest is sent first, and then the worst, but not with bytes that a room with a limit needs now.
- A room with a limit may need every interval for its scene. Other scenes are then lent their bytes earlier, even those that their own interval could have carried. Loans follow a forecast, so beside such a room a scene can miss one that some other schedule would have found.

### Late rooms and the clock
- Bytes that aren't confirmed when an interval ends, a loan's included, count against the next budget too. If the playing classes' basic versions then don't fit, the interval is lengthened until they do. Once the time for waiting is spent, the rooms with the most unconfirmed bytes are cut off until they do.
- A wait renews no budget, not even for refusals and lists, and is never made up. Lateness is judged when it ends. A delay of the server's own during a wait counts as waiting.
- Receipts are believed for any bytes that have been taken to be sent, so a room that confirms without reading can later read several budgets at once.
- After a delay of its own, the server takes up to about a fortieth of an interval more to read the receipts that are waiting, before it decides who is late.
- A late start shortens the next interval by a fortieth at most, and the rest of the delay is never made up. If the server is held up more than a quarter of an interval past a start, it first waits one more interval.

### Starting and going on
- Admission counts whole basic versions and their lines, with no credit for bytes that were lent. If unconfirmed bytes leave too little for the new classes when their first interval begins, the newest is refused first.
- A new class has to fit beside all the held places, in every interval of its lesson. A place keeps out only the classes that ask while it's held. Pausing is never refused, so the places may add up to more than the link.
- A waiting class goes on when its basic versions fit to the end beside those of the classes that are playing or admitted, and its first fits beside the unconfirmed bytes and the playing classes' basic versions.
- Waiting classes are tried after any cut-offs and before new classes are settled, in the order that they began to wait. One that doesn't fit doesn't hold up the next. A further `RESUME`, with a segment or without, keeps its turn, and a `PAUSE` loses it. A new class counts as admitted then, even if it's refused as that same interval begins.
- A paused or waiting class's fourth interval in a row with bytes unconfirmed resets it even if it could have gone on just then. Only an interval that ends with it playing, or with everything confirmed, restarts that count.

### Refusals and lists
- Each budget reserves 1,024 bytes, which is eight lines, for refusals and lists. Lists never take the last two. If lists had some of the eight and refusals took the rest, lists get none of them in the next interval, so that the refusals that are waiting can go.
- Lists also get extra lines, when an interval begins with no room late. These are up to half of the bytes that the due segments leave, in whole lines, and no more than the open lists need beyond their reserved lines. They're only for the lists that were open then, and what one leaves goes to the next, not to loans. Loans get the rest, and are planned as if no list would be open later.
- Lines of both kinds go to the oldest list first. One whose room has stopped reading is passed over from the next interval on, until it reads again, and is closed once a line has waited half a minute to be taken.
- A refusal that finds no line waits for a later interval. The connection closes in silence if the room closes its side, or else after a minute (two seconds for a line over 512 bytes, or for `busy` when the server has no connection to spare).
- A room that hangs up on its list looks like one that has only closed its sending side, so it counts among the 128 until it's next in line or its minute is over.
- A list is the same until a restart, whatever is damaged meanwhile. When the server is stopped, a list has about five seconds to finish, and then ends without `END`.
- If a folder's name isn't UTF-8, each stray byte is listed, ordered and counted as the four-byte character that `PLAY` takes for it.

### Damage
- Damage anywhere in a file is found when any of it is next sent. The exception is damage to a file of over 256 KiB that leaves its size and times as they were, as a failing disk's might. That's found when the bad block is read, and the sound blocks are sent until then.
- An upgrade is withdrawn by its lesson, segment and number, so segments that share a file each find it damaged in turn. A basic version is never withdrawn, so it plays again once its file is mended.
- Loans are planned to leave a due piece at least as large as the basic version, so that the basic version can replace it in the same interval. The bytes that a dropped or replaced piece leaves aren't granted again in that interval.
- A room that's told `DAMAGED` and doesn't hang up is treated as a late one, until it's cut off.
