// Sends a class the pieces that the link grants it.
part of talk

fn send_pieces(socket: net.Conn, library: Library, lesson: Lesson, id: RoomId) {
  // Each of this room's pieces is dealt with once, before the next.
  claim before send_piece(to, _, _, room, piece) {
    to == socket and room == id and last next_piece(id) returned some(next) and next == piece
  }

  claim before send_piece(_, _, _, _, _) { send_piece.calls.size + 1 == next_piece.calls.size }

  // Nothing follows a piece that wasn't sent whole, unless it was dropped or replaced.
  claim before send_piece(_, _, _, _, _) { send_piece never returned false }

  while next_piece(id) is some(piece) {
    if not send_piece(socket, library, lesson, id, piece) { return }
  }
}

// Waits for the link to grant this room a piece. Returns none if the task is canceled.
fn next_piece(id: RoomId) -> Piece? {
  claim if result is not none {
    last SharedLink.next_piece(id) returned next and next == result
  }

  :ok(piece) = interval_began.wait_for_item(() => SharedLink.next_piece(id)) else return none
  piece
}

// Sends the room's next piece, or has the link drop or replace it. Returns false if the class can't
// go on.
fn send_piece(
  socket: net.Conn,
  library: Library,
  lesson: Lesson,
  id: RoomId,
  piece: Piece,
) -> Bool {
  // It writes once, and only when it has taken the piece: either a line and the piece's part of a
  // checked file, or else just a line.
  claim never uses Net.write except [Net.write, Net.write_pieces]
  claim Net.write.calls.size + Net.write_pieces.calls.size <= 1
  claim before Net.write(_, bytes) {
    bytes.size == line_size
      and read_version returned none
      and SharedLink.fall_back(id) returned false
      and last SharedLink.take_piece(id) returned some(taken)
      and taken == piece
  }

  claim before Net.write_pieces(_, parts) {
    parts.size > 0
      and parts[0].size == line_size
      and parts[1..].sum(part => part.size) == piece.length
      and (last SharedLink.take_piece(id) returned some(taken) and taken == piece)
      and any Library.read_checked(_, _, version, offset, length) returned checked {
        version == lesson.segments[piece.segment].versions[piece.version]
          and offset == piece.offset
          and length == piece.length
          and parts[1..] == checked.map(part => part.bytes())
      }
  }

  // A piece is given up only if its file is bad, and otherwise is never skipped.
  claim before SharedLink.fall_back(_) { read_version returned none }
  claim result == (Net.write_pieces returned :sent or SharedLink.fall_back(id) returned true)
  claim SharedLink.take_piece.calls.size <= 1
  claim if SharedLink.fall_back returned true { SharedLink.take_piece never called }

  // A room is told if its class can't go on.
  claim after SharedLink.take_piece(_) returned taken {
    taken != piece or Net.write called or Net.write_pieces called
  }

  found = read_version(library, lesson, piece)
  if tasks.is_canceled() { return false }
  if found is none and SharedLink.fall_back(id) {
    space_freed.wake_all()
    return true
  }

  if SharedLink.take_piece(id) != piece { return false }  // It was cut off while the file was read.
  contents = found else {
    // Returning would reset the connection and lose this line. So wait for the room to hang up,
    // or to be cut off.
    if Net.write(socket, protocol.damaged_line(piece)) is :sent { _ = tasks.sleep(forever) }
    return false
  }

  line = protocol.piece_line(lesson, piece)
  var parts = contents.map(part => part.bytes())
  parts.insert(0, line.bytes)
  Net.write_pieces(socket, parts) is :sent
}

// Returns a piece's bytes of its version, or none if that's bad or the task is canceled.
fn read_version(library: Library, lesson: Lesson, piece: Piece) -> List<Part>? {
  claim (result is not none) == Library.read_checked returned _
  claim if result is none {
    SharedLink.is_damaged returned true or Library.read_checked failed
  }

  // A version that's known to be damaged isn't read again. Even if it has recovered, the room may
  // lack a loan of it that was dropped.
  claim before Library.read_checked(_, _, _, _, _) { SharedLink.is_damaged returned false }

  claim before SharedLink.mark_damaged(_, _) { Library.read_checked failed }

  if SharedLink.is_damaged(lesson, piece) { return none }
  version = lesson.segments[piece.segment].versions[piece.version]
  library.read_checked(lesson.name, version, piece.offset, piece.length) catch e {
    if tasks.is_canceled() { return none }  // That says nothing about the file.
    Log.line("can't send version {piece.version} of segment {piece.segment} in {lesson.name}: {e}")
    SharedLink.mark_damaged(lesson, piece)
    return none
  }
}
