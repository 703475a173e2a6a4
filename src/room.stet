// One class that's playing: where it is in its lesson, and what it has been granted.
import ./lesson { Lesson }
import ./protocol { Piece, line_size }

pub type RoomId = distinct Int

pub type Room {
  pub readonly id: RoomId,
  pub readonly lesson: Frozen<Lesson>,
  pub readonly next: Size,                // The segment that's due in the next interval.
  pub readonly outbox: List<Piece> = [],  // What's granted, and not yet taken to be sent.
}

pub fn Room.new(id: RoomId, take lesson: Frozen<Lesson>, first_segment: Size) -> Room {
  Room { id, lesson, next: first_segment }
}

pub fn Room.segments_left(self) -> Int { @lesson.segments.size - @next }

// The bytes that the basic version takes, `ahead` intervals after the next one.
pub fn Room.basic_cost(self, ahead: Size) -> Size {
  if ahead >= @segments_left() { return 0 }
  line_size + @lesson.segments[@next + ahead].versions[0].bytes
}

// Grants the segment that's due, and moves on to the next.
pub fn Room.grant_due(edit self) {
  require @segments_left() > 0

  length = @lesson.segments[@next].versions[0].bytes
  @outbox.push(Piece { segment: @next, version: 0, offset: 0, length })
  @next += 1
}

pub fn Room.take_piece(edit self) -> Piece? {
  if @outbox.is_empty() { none } else { @outbox.remove(0) }
}
