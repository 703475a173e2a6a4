// Handles one connection, which is one class.
import net
import tasks
import server/listener
import ./lesson { Lesson, max_version_size }
import ./library { Library }
import ./pace { Line, interval_began, space_freed }
import ./protocol { Piece, Refusal, line_size }
import ./room { RoomId }

const max_refusal_wait = 60s

pub const options: listener.Options = listener.Options {
  on_end_timeout: 2s,  // How long a refusal from send_goodbye may wait for an interval with space.
  shutdown_timeout: 6s,  // The listener cuts on_end_timeout down to a third of this.
  limits: tasks.Limits { cpu: :per_slice(10s), memory: (1 << 20) + 3 * max_version_size },
}

// However a class's connection ends, its share of the link is given back.
unique type Seat { id: RoomId, socket: net.ConnId } cleanup vacate(id, socket)

fn vacate(id: RoomId, socket: net.ConnId) {
  // After an ordinary close, the system would go on sending bytes that no budget counts any more.
  if not Line.is_complete(id) { net.reset(socket) }
  Line.leave(id)
  space_freed.wake_all()
}

pub fn handle_connection(edit connection: listener.Connection, library: Library) {
  // A room is sent nothing but pieces and refusals. A read or a wait only flushes what the
  // connection's own `send` has left, and that's ruled out here.
  claim never uses Net.write except [
    refuse,
    send_piece,
    listener.Connection.read_line,
    listener.Connection.read_line_or,
    listener.Connection.wait_for,
  ]
  claim never uses listener.Connection.send

  // A room that couldn't carry one of its basic versions is never admitted.
  claim before Line.admit(wanted, first, limit) {
    every at in first..wanted.segments.size {
      line_size + wanted.segments[at].versions[0].bytes <= limit
    }
  }

  connection.mark_idle()
  line = connection.read_line(protocol.max_request_size)
  request = protocol.parse_request(line) else return refuse_request(edit connection, :bad_request)
  lesson =
    library.find(request.lesson_name) else return refuse_request(edit connection, :no_such_lesson)
  if request.first_segment >= lesson.segments.size {
    return refuse_request(edit connection, :no_such_segment)
  }

  segments = lesson.segments[request.first_segment..]
  if segments.any(segment => line_size + segment.versions[0].bytes > request.limit) {
    return refuse_request(edit connection, :too_slow)
  }

  id = Line.admit(lesson, request.first_segment, request.limit)
    else return refuse_request(edit connection, :link_full)
  seat = Seat { id, socket: connection.socket }

  // The link has the last word when the next interval begins, and knows what's still on its way.
  if not read_receipts(edit connection, id, () => not Line.is_waiting_to_start(id)) { return }
  if not Line.is_playing(id) {
    seat.cancel_cleanup()  // It has no share to give back, and a reset would lose the refusal.
    return refuse_request(edit connection, :link_full)
  }

  // Receipts are read while a write waits, so that the link knows what's still on its way.
  _ = tasks.cancel_when(
    () => read_receipts(edit connection, id, () => Line.is_complete(id)),
    () => tasks.cancel_when(
      () => send_pieces(seat.socket, library, lesson.value, id),
      () => wait_until_cut_off(lesson.name, id),
    ),
  )
}

// Reads until `is_done`. Returns false if the room sends anything but a true receipt before then.
fn read_receipts(
  edit connection: listener.Connection,
  id: RoomId,
  is_done: concurrent nonblocking fn() -> Bool,
) -> Bool {
  claim before Line.confirm(room, bytes) {
    room == id and last protocol.parse_receipt returned some(receipt) and receipt == bytes
  }

  connection.idle_timeout = forever  // The link cuts off a room that goes silent.
  while not is_done() {
    connection.mark_idle()
    line = connection.read_line_or(protocol.max_request_size, interval_began, is_done) else break
    bytes = protocol.parse_receipt(line) else return false
    if not Line.confirm(id, bytes) { return false }
    space_freed.wake_all()
  }

  true
}

fn send_pieces(socket: net.Conn, library: Library, lesson: Lesson, id: RoomId) {
  // Each of this room's pieces is sent once, before the next is taken.
  claim before send_piece(to, _, _, piece) {
    to == socket and last next_piece(id) returned some(taken) and taken == piece
  }

  claim before send_piece(_, _, _, _) { send_piece.calls.size + 1 == next_piece.calls.size }

  // Nothing follows a piece that wasn't sent whole.
  claim before send_piece(_, _, _, _) { send_piece never returned false }

  while next_piece(id) is some(piece) {
    if not send_piece(socket, library, lesson, piece) { return }
  }
}

// Waits for the link to grant this room a piece. Returns none if the task is canceled.
fn next_piece(id: RoomId) -> Piece? {
  claim if result is not none { last Line.take_piece(id) returned taken and taken == result }

  :ok(piece) = interval_began.wait_for_item(() => Line.take_piece(id)) else return none
  piece
}

// Returns false if the class can't go on.
fn send_piece(socket: net.Conn, library: Library, lesson: Lesson, piece: Piece) -> Bool {
  // It writes once: either a line and the piece's part of a checked file, or else just a line.
  claim never uses Net.write except [Net.write, Net.write_pieces]
  claim Net.write.calls.size + Net.write_pieces.calls.size <= 1
  claim before Net.write(_, bytes) { bytes.size == line_size and Library.read_checked failed }
  claim before Net.write_pieces(_, parts) {
    parts.size == 2
      and parts[0].size == line_size
      and parts[1].size == piece.length
      and any Library.read_checked(_, _, version) returned contents {
        version == lesson.segments[piece.segment].versions[piece.version]
          and appears_at(contents, parts[1], piece.offset)
      }
  }

  // A piece is never skipped, and a room is told of a file that fails its check.
  claim result == Net.write_pieces returned :sent
  claim after Library.read_checked(_, _, _) failed _ { Net.write called }

  version = lesson.segments[piece.segment].versions[piece.version]
  contents = library.read_checked(lesson.name, version) catch e {
    Log.line("can't send the lesson {lesson.name}: {e}")

    // Returning would reset the connection and lose this line. So wait for the room to hang up,
    // or to be cut off.
    if Net.write(socket, protocol.damaged_line(piece)) is :sent { _ = tasks.sleep(forever) }
    return false
  }

  line = protocol.piece_line(lesson, piece)
  Net.write_pieces(socket, [line.bytes, contents[piece.offset..][..piece.length]]) is :sent
}

fn wait_until_cut_off(lesson_name: Str, id: RoomId) {
  if interval_began.wait_until(forever, () => not Line.is_playing(id)) {
    Log.line("cut off a class that fell behind in the lesson {lesson_name}")
  }
}

// In a flood, this gives up in silence. A room that hangs up stops waiting, and frees its slot.
fn refuse_request(edit connection: listener.Connection, refusal: Refusal) {
  _ = connection.wait_for(interval_began, max_refusal_wait, () => Line.has_space_for_refusal())
  if Line.has_space_for_refusal() { refuse(connection.socket, refusal) }
}

// Sends a refusal in the first interval that has space for it.
fn refuse(socket: net.Conn, refusal: Refusal) {
  // A refusal is one line, and has been charged to the budget.
  claim never uses Net.write except [Net.write]
  claim Net.write.calls.size <= 1
  claim before Net.write(_, bytes) {
    bytes.size == line_size and last Line.charge_refusal returned true
  }

  if interval_began.wait_until(options.on_end_timeout, () => Line.charge_refusal()) {
    _ = Net.write(socket, protocol.refusal_line(refusal))
  }
}

// The listener calls this whenever a connection ends, unless handle_connection returned normally.
pub fn send_goodbye(socket: net.Conn, reason: listener.EndReason) {
  claim never uses Net.write except [refuse]

  match reason {
    :full => refuse(socket, :busy)
    :too_long => refuse(socket, :bad_request)
    :draining | :idle | :stopped(_) | :closed | :aborted => {}
  }
}
