// Handles one connection, which is one class.
import net
import tasks
import server/listener
import ./lesson { Lesson, max_version_size }
import ./library { Library }
import ./pace { Line, interval_began }
import ./protocol { Piece, Refusal }
import ./room { RoomId }

const max_refusal_wait = 60s

pub const options: listener.Options = listener.Options {
  on_end_timeout: 2s,  // How long a refusal from send_goodbye may wait for an interval with space.
  shutdown_timeout: 6s,  // The listener cuts on_end_timeout down to a third of this.
  limits: tasks.Limits { cpu: :per_slice(10s), memory: (1 << 20) + 3 * max_version_size },
}

// However a class's connection ends, its share of the link is given back.
unique type Seat { id: RoomId, socket: net.ConnId } cleanup vacate(id, socket)

fn vacate(id: RoomId, socket: net.ConnId) {
  // After an ordinary close, the system would go on sending bytes that no budget counts any more.
  if not Line.is_complete(id) { net.reset(socket) }
  Line.leave(id)
}

pub fn handle_connection(edit connection: listener.Connection, library: Library) {
  connection.mark_idle()
  line = connection.read_line(protocol.max_request_size)
  request = protocol.parse_request(line) else return refuse(connection.socket, :bad_request)
  lesson = library.find(request.lesson_name) else return refuse(connection.socket, :no_such_lesson)
  if request.first_segment >= lesson.segments.size {
    return refuse(connection.socket, :no_such_segment)
  }

  id = Line.admit(lesson, request.first_segment) else return refuse(connection.socket, :link_full)
  seat = Seat { id, socket: connection.socket }

  // Receipts are read while a write waits, so that the link knows what's still on its way.
  tasks.cancel_when(
    () => read_receipts(edit connection, id),
    () => tasks.cancel_when(
      () => send_pieces(seat.socket, library, lesson.value, id),
      () => wait_until_cut_off(lesson.name, id),
    ),
  )
}

// Returns when the room has all of its lesson, or sends anything but a true receipt.
fn read_receipts(edit connection: listener.Connection, id: RoomId) {
  connection.idle_timeout = forever  // The link cuts off a room that goes silent.
  while not Line.is_complete(id) {
    connection.mark_idle()
    bytes = protocol.parse_receipt(connection.read_line(protocol.max_request_size)) else return
    if not Line.confirm(id, bytes) { return }
  }
}

fn send_pieces(socket: net.Conn, library: Library, lesson: Lesson, id: RoomId) {
  while interval_began.wait_for_item(() => Line.take_piece(id)) is :ok(piece) {
    version = lesson.segments[piece.segment].versions[piece.version]
    contents = library.read_checked(lesson.name, version) catch e {
      Log.line("can't send the lesson {lesson.name}: {e}")

      // Returning would reset the connection and lose this line. So wait for the room to hang up,
      // or to be cut off.
      if Net.write(socket, protocol.damaged_line(piece)) is :sent { _ = tasks.sleep(forever) }
      return
    }

    line = protocol.piece_line(lesson, piece)
    bytes = contents[piece.offset..][..piece.length]
    if Net.write_pieces(socket, [line.bytes, bytes]) is not :sent { return }
  }
}

fn wait_until_cut_off(lesson_name: Str, id: RoomId) {
  if interval_began.wait_until(forever, () => not Line.is_playing(id)) {
    Log.line("cut off a class that fell behind in the lesson {lesson_name}")
  }
}

// Sends a refusal in the first interval that has space for it. In a flood, it gives up in silence.
fn refuse(socket: net.Conn, refusal: Refusal) {
  if interval_began.wait_until(max_refusal_wait, () => Line.charge_refusal()) {
    _ = Net.write(socket, protocol.refusal_line(refusal))
  }
}

// The listener calls this whenever a connection ends, unless handle_connection returned normally.
pub fn send_goodbye(socket: net.Conn, reason: listener.EndReason) {
  match reason {
    :full => refuse(socket, :busy)
    :too_long => refuse(socket, :bad_request)
    :draining | :idle | :stopped(_) | :closed | :aborted => {}
  }
}
