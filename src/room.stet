// One class that's playing: where it is in its lesson, and what it has been granted.
import ./lesson { Lesson }
import ./protocol { Piece, line_size }
import ./share { Choice, Offer }

pub type RoomId = distinct Int

pub type Room {
  pub readonly id: RoomId,
  pub readonly lesson: Frozen<Lesson>,
  pub readonly next: Size,  // The segment that's due in the next interval.
  pub readonly outbox: List<Piece> = [],  // What's granted, and not yet taken to be sent.
  pub readonly unconfirmed: Size = 0,  // The bytes that are granted, and may not have arrived.
  pub readonly lacking: Size = 0,  // How many of those it needs to have all that's been due.
  pub readonly times_late: Size = 0,  // How many intervals in a row have ended with some lacking.
  lent: Map<(Size, Size), Size> = Map(),  // The bytes granted early, by segment and version.
}

pub fn Room.new(id: RoomId, take lesson: Frozen<Lesson>, first_segment: Size) -> Room {
  Room { id, lesson, next: first_segment }
}

pub fn Room.segments_left(self) -> Int { @lesson.segments.size - @next }

pub fn Room.is_complete(self) -> Bool { @segments_left() == 0 and @unconfirmed == 0 }

// The bytes that the basic version takes, `ahead` intervals after the next one.
pub fn Room.basic_cost(self, ahead: Size) -> Size {
  if ahead >= @segments_left() { return 0 }
  line_size + @lesson.segments[@next + ahead].versions[0].bytes
}

// The ways to show the segment that's due `ahead` intervals after the next one.
pub fn Room.choice(self, ahead: Size) -> Choice {
  // Past the lesson's end, there's nothing to pay for or to improve.
  if ahead >= @segments_left() { return Choice([Offer { version: 0, cost: 0, score: 0 }]) }
  segment = @next + ahead
  versions = @lesson.segments[segment].versions
  var offers = List.filled_by(versions.size, version => Offer {
    version,
    cost: u32(line_size + @missing(segment, version)),
    score: versions[version].score,
  })

  // A head start can make a better version cheaper than a worse one, and it then takes its place.
  for at in reverse 1..offers.size {
    if offers[at].cost <= offers[at - 1].cost { offers[at - 1] = offers[at] }
  }

  Choice(offers)
}

// The version of the due segment to show when there may be no upgrades. It's the basic one, unless
// all of a better one has already been lent.
pub fn Room.version_without_upgrade(self) -> Size {
  if @segments_left() == 0 { return 0 }
  for version in reverse 1..@lesson.segments[@next].versions.size {
    if @missing(@next, version) == 0 { return version }
  }

  0
}

fn Room.head_start(self, segment: Size, version: Size) -> Size {
  @lent.get((segment, version)) else 0
}

fn Room.missing(self, segment: Size, version: Size) -> Size {
  @lesson.segments[segment].versions[version].bytes - @head_start(segment, version)
}

// Grants the rest of a version of the segment that's due, if there is one, and moves on.
pub fn Room.grant_due(edit self, version: Size) {
  if @segments_left() == 0 { return }
  segment = @next
  offset = @head_start(segment, version)
  @grant(Piece { is_due: true, segment, version, offset, length: @missing(segment, version) })
  @lacking = @unconfirmed
  @lent.retain((key, _) => key.0 != segment)
  @next += 1
}

// Grants the next bytes of a version of a later segment.
pub fn Room.grant_ahead(edit self, ahead: Size, version: Size, length: Size) {
  segment = @next + ahead
  if length > @missing(segment, version) { panic("a loan is never more than what's missing") }
  offset = @head_start(segment, version)
  @grant(Piece { is_due: false, segment, version, offset, length })
  @lent[(segment, version)] = offset + length
}

fn Room.grant(edit self, piece: Piece) {
  @outbox.push(piece)
  @unconfirmed += piece.cost()
}

// Records that more bytes have arrived. Returns false if that many can't have been sent.
pub fn Room.confirm(edit self, bytes: Size) -> Bool {
  if bytes > @unconfirmed - @outbox.sum(piece => piece.cost()) { return false }
  @unconfirmed -= bytes
  @lacking = max(@lacking - bytes, 0)
  true
}

pub fn Room.end_interval(edit self) {
  @times_late = if @lacking > 0 { @times_late + 1 } else { 0 }
}

pub fn Room.take_piece(edit self) -> Piece? {
  if @outbox.is_empty() { none } else { @outbox.remove(0) }
}
