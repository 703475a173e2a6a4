// One class that's playing: where it is in its lesson, and what it has been granted.
import ./lesson { Lesson }
import ./protocol { Piece, line_size }
import ./share { Choice, Offer }

pub type RoomId = distinct Int

pub type Room {
  pub readonly id: RoomId,
  pub readonly lesson: Frozen<Lesson>,
  pub readonly next: Size,  // The segment that's due in the next interval.
  pub readonly outbox: List<Piece> = [],  // What's granted, and not yet taken to be sent.
  pub readonly unconfirmed: Size = 0,  // The bytes that are granted, and may not have arrived.
  pub readonly lacking: Size = 0,  // How many of those it needs to have all that's been due.
  pub readonly times_late: Size = 0,  // How many intervals in a row have ended with some lacking.
}

pub fn Room.new(id: RoomId, take lesson: Frozen<Lesson>, first_segment: Size) -> Room {
  Room { id, lesson, next: first_segment }
}

pub fn Room.segments_left(self) -> Int { @lesson.segments.size - @next }

pub fn Room.is_complete(self) -> Bool { @segments_left() == 0 and @unconfirmed == 0 }

// The bytes that the basic version takes, `ahead` intervals after the next one.
pub fn Room.basic_cost(self, ahead: Size) -> Size {
  if ahead >= @segments_left() { return 0 }
  line_size + @lesson.segments[@next + ahead].versions[0].bytes
}

// The ways to show the segment that's due `ahead` intervals after the next one.
pub fn Room.choice(self, ahead: Size) -> Choice {
  // Past the lesson's end, there's nothing to pay for or to improve.
  if ahead >= @segments_left() { return Choice([Offer { version: 0, cost: 0, score: 0 }]) }
  versions = @lesson.segments[@next + ahead].versions
  Choice(List.filled_by(versions.size, version => Offer {
    version,
    cost: u32(line_size + versions[version].bytes),
    score: versions[version].score,
  }))
}

// Grants a version of the segment that's due, if there is one, and moves on to the next.
pub fn Room.grant_due(edit self, version: Size) {
  if @segments_left() == 0 { return }
  length = @lesson.segments[@next].versions[version].bytes
  @grant(Piece { segment: @next, version, offset: 0, length })
  @lacking = @unconfirmed
  @next += 1
}

fn Room.grant(edit self, piece: Piece) {
  @outbox.push(piece)
  @unconfirmed += piece.cost()
}

// Records that more bytes have arrived. Returns false if that many can't have been sent.
pub fn Room.confirm(edit self, bytes: Size) -> Bool {
  if bytes > @unconfirmed - @outbox.sum(piece => piece.cost()) { return false }
  @unconfirmed -= bytes
  @lacking = max(@lacking - bytes, 0)
  true
}

pub fn Room.end_interval(edit self) {
  @times_late = if @lacking > 0 { @times_late + 1 } else { 0 }
}

pub fn Room.take_piece(edit self) -> Piece? {
  if @outbox.is_empty() { none } else { @outbox.remove(0) }
}
