// Handing out a room's pieces, recording their receipts, and giving up those whose files are bad.
part of link

// The piece that `take_piece` would return. No receipt can cover it until it's taken.
pub fn Link.next_piece(self, id: RoomId) -> Piece? {
  @roster.rooms[try @position(id)].outbox.first()
}

pub fn Link.take_piece(edit self, id: RoomId) -> Piece? {
  claim @roster.spare() == old @roster.spare()
  claim @has_same_rooms_but(old self, id)

  // A room's pieces come out as they were granted, each once.
  claim match (old self).position(id) {
    some(at) => result == (old @roster.rooms[at]).outbox.first()
      and @roster.rooms[at].has_given_piece(old @roster.rooms[at])
    none => result is none
  }

  @roster.rooms[try @position(id)].take_piece()
}

pub fn Link.confirm(edit self, id: RoomId, bytes: Size) -> Bool {
  claim @roster.spare() == old @roster.spare() + if result { bytes } else { 0 }
  claim @has_same_rooms_but(old self, id)
  claim if not result { identical(self, old self) }

  // A receipt is accepted if that many bytes have been taken to be sent, and is then recorded.
  claim match (old self).position(id) {
    some(at) => result == (old @roster.rooms[at]).may_confirm(bytes)
      and (not result or @roster.rooms[at].has_confirmed(old @roster.rooms[at], bytes))
    none => not result
  }

  @roster.rooms[@position(id) else return false].confirm(bytes)
}

// ## Damaged upgrades

// Whether a piece is part of an upgrade whose file has gone bad.
pub fn Link.is_damaged(self, lesson: Lesson, piece: Piece) -> Bool {
  @roster.damage.has(lesson, piece.segment, piece.version)
}

// Stops granting the upgrade that a piece is part of. A basic version has no substitute, so it
// stays.
pub fn Link.mark_damaged(edit self, lesson: Lesson, piece: Piece) {
  claim identical(@roster.rooms, old @roster.rooms)
  claim every other: Lesson {
    every part: Piece {
      @is_damaged(other, part)
        == ((old self).is_damaged(other, part)
          or (piece.version > 0
            and other.name == lesson.name
            and part.segment == piece.segment
            and part.version == piece.version))
    }
  }

  if piece.version > 0 { @roster.damage.add(lesson, piece.segment, piece.version) }
}

// Drops or replaces a room's next piece, whose file is bad. Returns false if it can't do without
// it.
pub fn Link.fall_back(edit self, id: RoomId) -> Bool {
  claim @has_same_rooms_but(old self, id)
  claim if not result { identical(self, old self) }
  claim match (old self).position(id) {
    some(at) => result == (old @roster.rooms[at]).can_fall_back()
      and (not result or @roster.rooms[at].has_fallen_back(old @roster.rooms[at]))
    none => not result
  }

  @roster.rooms[@position(id) else return false].fall_back()
}
