# Notes

## Open questions
- **Who may start a class?** The spec names no accounts, so anyone who can reach the port may, and a room's receipts are believed for any bytes that have been taken to be sent.
- **How long should one slow room hold the others back?** Rule 2 is taken at its word, so while one room is late, all get basic versions. That's right when the shared link is what's slow. But a room with a poor connection of its own can cost the others their upgrades again and again, as long as it catches up in time to stay on.
- **Does rule 5 reach into the next interval?** A loan never takes from its own interval's segments. But if it isn't confirmed when that interval ends, rule 1 counts it against the next, whose segments may then look worse. On a full link, it can even get its room cut off. Lending only what the next interval could also spare would prevent that, but would stop most loans just before a difficult scene, so it isn't done.
- **Should a room be paused instead of cut off?** Pausing would shift its lesson against the others, and their basic versions might then not fit. So it's cut off, and has to be admitted again.

## Rules that must always hold
1. The rooms together never receive more than the link's budget for an interval.
2. No room gets an upgrade while another lacks the basic version of a segment that is due.
3. A new class is admitted only if everyone's basic versions still fit, to the end of every lesson.
4. Unless rule 2 holds upgrades back, the worst picture in an interval is as good as that interval's bytes could have made it.
5. Sending ahead uses only spare bytes, so it never makes a segment that is due look worse.
6. A room gets its segments in order, and never bytes from a file that fails its checksum.

## Other rules
- Rule 2 is applied as each interval begins. Every room's due segment is provided for before any upgrade, and they're all sent side by side. A room is late if it hasn't confirmed an earlier interval's segment. Then nobody is upgraded or lent anything, though a better version that a room has already been lent in full is still shown.
- Bytes that aren't confirmed when an interval ends count against the next budget too. If the basic versions of the classes that have started then don't fit, the rooms with the most unconfirmed bytes are cut off until they do.
- A room is also cut off the fourth time in a row that it's late, and at once if it sends anything but a receipt, or confirms more than it can have been sent.
- Admission counts whole basic versions and their lines, with no credit for bytes that were lent. It's settled when the next interval begins: if unconfirmed bytes then leave too little for the new classes, they're refused, the newest first.
- Between equal scores, the class that was admitted first is raised first. If the lowest score's next version doesn't fit, the next lowest gets its turn.
- Bytes are lent only toward a version that its own interval couldn't carry. The scene that would look worst is provided for first, even if it then takes the bytes that would have upgraded a better one in its own interval. Of those that are provided for, the soonest is sent first, and then the worst.
- 1,024 bytes of each budget are kept for eight refusals. Further ones wait for a later interval. The connection closes in silence if the room closes its side, after a minute, or after two seconds for `busy` or a line over 512 bytes.
- Versions are numbered from 0 by size. One that's no better than a smaller one is ignored.
- Lessons are read at startup. One that's broken, or has a space in its name, is logged and left out. If none is left, the server exits with 1.
- After a delay of its own, the server takes up to about a fortieth of an interval more to read the receipts that are waiting, before it decides who is late.
- A late start shortens the next interval by a fortieth at most, and the rest of the delay is never made up. If the server is held up more than a quarter of an interval past a start, it first waits one more interval.
- A version's file has to be inside its lesson's folder, by a path without `..`. A link may not lead out of that folder, nor a lesson's link out of `--lessons`.
- Nothing is saved. Stopping the server ends every class.
