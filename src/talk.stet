// Handles one connection, which is one class.
import net
import tasks
import server/listener
import ./lesson { Lesson, max_version_size }
import ./library { Library }
import ./pace { Line, interval_began }
import ./protocol { Piece, Refusal }
import ./room { RoomId }

const max_refusal_wait = 60s

pub const options: listener.Options = listener.Options {
  shutdown_timeout: 4s,
  limits: tasks.Limits { cpu: :per_slice(10s), memory: (1 << 20) + 3 * max_version_size },
}

// However a class's connection ends, its share of the link is given back.
unique type Seat { id: RoomId } cleanup Line.leave(id)

pub fn handle_connection(edit connection: listener.Connection, library: Library) {
  connection.mark_idle()
  line = connection.read_line(protocol.max_request_size)
  request = protocol.parse_request(line) else return refuse(connection.socket, :bad_request)
  lesson = library.find(request.lesson_name) else return refuse(connection.socket, :no_such_lesson)
  if request.first_segment >= lesson.segments.size {
    return refuse(connection.socket, :no_such_segment)
  }

  id = Line.admit(lesson, request.first_segment) else return refuse(connection.socket, :link_full)
  seat = Seat { id }
  for _ in request.first_segment..lesson.segments.size {
    :ok(piece) = interval_began.wait_for_item(() => Line.take_piece(seat.id)) else return
    if not send_piece(connection.socket, library, lesson.value, piece) { return }
  }
}

// Returns false if the class can't go on.
fn send_piece(socket: net.Conn, library: Library, lesson: Lesson, piece: Piece) -> Bool {
  version = lesson.segments[piece.segment].versions[piece.version]
  contents = library.read_checked(lesson.name, version) catch e {
    Log.line("can't send the lesson {lesson.name}: {e}")
    _ = Net.write(socket, protocol.damaged_line(piece))
    return false
  }

  line = protocol.piece_line(lesson, piece)
  Net.write_pieces(socket, [line.bytes, contents[piece.offset..][..piece.length]]) is :sent
}

// Sends a refusal in the first interval that has space for it. In a flood, it gives up in silence.
fn refuse(socket: net.Conn, refusal: Refusal) {
  if interval_began.wait_until(max_refusal_wait, () => Line.charge_refusal()) {
    _ = Net.write(socket, protocol.refusal_line(refusal))
  }
}

// The listener calls this whenever a connection ends, unless handle_connection returned normally.
pub fn send_goodbye(socket: net.Conn, reason: listener.EndReason) {
  match reason {
    :full => refuse(socket, :busy)
    :too_long => refuse(socket, :bad_request)
    :draining | :idle | :stopped(_) | :closed | :aborted => {}
  }
}
