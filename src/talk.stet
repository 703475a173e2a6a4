// Handles one connection, which is one class or one request for the list. This file sorts out the
// first line, and each kind of answer has a part in talk/.
import net
import tasks
import server/listener
import ./blocks { Part }
import ./lesson { Lesson, max_version_size }
import ./library { Library }
import ./pace { SharedLink, interval_began, lists_moved, space_freed }
import ./protocol { Control, Piece, Refusal, Request, line_size }
import ./replies { ListId }
import ./room { RoomId }

const max_refusal_wait = 60s

// A room that has hung up looks like one that has only closed its sending side, so a list that gets
// no line for this long is given up.
const max_list_wait = 60s

pub const options: listener.Options = listener.Options {
  on_end_timeout: 2s,  // How long a refusal from send_goodbye may wait for an interval with space.
  shutdown_timeout: 6s,  // The listener cuts on_end_timeout down to a third of this.
  limits: tasks.Limits { cpu: :per_slice(10s), memory: (1 << 20) + 3 * max_version_size },
}

// However a class's connection ends, its share of the link is given back.
unique type Seat { id: RoomId, socket: net.ConnId } cleanup vacate(id, socket)

fn vacate(id: RoomId, socket: net.ConnId) {
  // After an ordinary close, the system would go on sending bytes that no budget counts any more.
  if not SharedLink.is_complete(id) { net.reset(socket) }
  SharedLink.leave(id)
  space_freed.wake_all()
}

// However a list ends, it's closed, so that the next one can go on.
unique type ListHandle { id: ListId } cleanup close_list(id)

fn close_list(id: ListId) {
  SharedLink.close_list(id)
  lists_moved.wake_all()
}

pub fn handle_connection(edit connection: listener.Connection, library: Library) {
  // A room is sent nothing but pieces, refusals and the list. A read or a wait only flushes what
  // the connection's own `send` has left, and that's ruled out here.
  claim never uses Net.write except [
    refuse,
    send_piece,
    send_list_line,
    listener.Connection.read_line,
    listener.Connection.read_line_or,
    listener.Connection.wait_for,
  ]
  claim never uses listener.Connection.send

  // A room is never admitted with a limit that one of its basic versions is over.
  claim before SharedLink.admit(wanted, first, limit) {
    every at in first..wanted.segments.size {
      line_size + wanted.segments[at].versions[0].bytes <= limit
    }
  }

  // A lesson that's asked for with its listed limit, or more, is never refused as too slow.
  claim before refuse(_, refusal) {
    refusal != :too_slow
      or (last protocol.parse_request returned some(asked) and every listing in library.listings {
        listing.name != asked.lesson_name or asked.limit < listing.least_limit
      })
  }

  connection.mark_idle()
  line = connection.read_line(protocol.max_request_size)
  if protocol.parse_control(line) is not none { return net.reset(connection.socket) }
  if protocol.is_list_request(line) { return send_list(edit connection, library) }
  request = protocol.parse_request(line) else return refuse_request(edit connection, :bad_request)
  lesson = requested_lesson(library, request) catch refusal {
    return refuse_request(edit connection, refusal)
  }

  seat = take_seat(edit connection, lesson, request) else return
  play(edit connection, library, lesson.value, seat)
}

// Fails if the request couldn't be met however much space the link had.
fn requested_lesson(library: Library, request: Request) -> Frozen<Lesson> {
  lesson = library.find(request.lesson_name) else fail Refusal.no_such_lesson
  if request.first_segment >= lesson.segments.size { fail Refusal.no_such_segment }
  basic_sizes = lesson.basic_sizes[request.first_segment..]
  if basic_sizes.any(size => line_size + Int(size) > request.limit) { fail Refusal.too_slow }
  lesson
}

// Waits for the class's first interval. Returns none if it's refused, which the room is told, or if
// the room sends a bad line before then.
fn take_seat(
  edit connection: listener.Connection,
  lesson: Frozen<Lesson>,
  request: Request,
) -> Seat? {
  id = SharedLink.admit(lesson, request.first_segment, request.limit) else {
    refuse_request(edit connection, :link_full)
    return none
  }

  seat = Seat { id, socket: connection.socket }

  // The link has the last word when the next interval begins, and knows what's still on its way.
  if not read_lines(edit connection, id, () => not SharedLink.is_waiting_to_start(id)) {
    return none
  }

  if not SharedLink.has_class(id) {
    seat.cancel_cleanup()  // It has no share to give back, and a reset would lose the refusal.
    refuse_request(edit connection, :link_full)
    return none
  }

  seat
}

// Returns when the class is complete or cut off, or its room breaks the protocol.
fn play(edit connection: listener.Connection, library: Library, lesson: Lesson, seat: Seat) {
  // Receipts are read while a write waits, so that the link knows what's still on its way.
  _ = tasks.cancel_when(
    () => read_lines(edit connection, seat.id, () => SharedLink.is_complete(seat.id)),
    () => tasks.cancel_when(
      () => send_pieces(seat.socket, library, lesson, seat.id),
      () => wait_until_cut_off(lesson.name, seat.id),
    ),
  )
}

// Reads until `is_done`. Returns false if the room sends anything before then but a true receipt,
// or a control that it may give.
fn read_lines(
  edit connection: listener.Connection,
  id: RoomId,
  is_done: concurrent nonblocking fn() -> Bool,
) -> Bool {
  claim before SharedLink.confirm(room, bytes) {
    room == id and last protocol.parse_receipt returned some(receipt) and receipt == bytes
  }

  connection.idle_timeout = forever  // The link cuts off a room that goes silent.
  while not is_done() {
    connection.mark_idle()
    line = connection.read_line_or(protocol.max_request_size, interval_began, is_done) else break
    is_accepted = match protocol.parse_receipt(line) {
      some(bytes) => SharedLink.confirm(id, bytes)
      none => obey(id, protocol.parse_control(line) else return false)
    }

    if not is_accepted { return false }
    space_freed.wake_all()
  }

  true
}

fn obey(id: RoomId, control: Control) -> Bool {
  match control {
    :pause => SharedLink.pause(id)
    :resume => SharedLink.resume(id)
    :jump(segment) => SharedLink.jump(id, segment)
  }
}

fn send_pieces(socket: net.Conn, library: Library, lesson: Lesson, id: RoomId) {
  // Each of this room's pieces is dealt with once, before the next.
  claim before send_piece(to, _, _, room, piece) {
    to == socket and room == id and last next_piece(id) returned some(next) and next == piece
  }

  claim before send_piece(_, _, _, _, _) { send_piece.calls.size + 1 == next_piece.calls.size }

  // Nothing follows a piece that wasn't sent whole, unless it was dropped or replaced.
  claim before send_piece(_, _, _, _, _) { send_piece never returned false }

  while next_piece(id) is some(piece) {
    if not send_piece(socket, library, lesson, id, piece) { return }
  }
}

// Waits for the link to grant this room a piece. Returns none if the task is canceled.
fn next_piece(id: RoomId) -> Piece? {
  claim if result is not none {
    last SharedLink.next_piece(id) returned next and next == result
  }

  :ok(piece) = interval_began.wait_for_item(() => SharedLink.next_piece(id)) else return none
  piece
}

// Sends the room's next piece, or has the link drop or replace it. Returns false if the class can't
// go on.
fn send_piece(
  socket: net.Conn,
  library: Library,
  lesson: Lesson,
  id: RoomId,
  piece: Piece,
) -> Bool {
  // It writes once, and only when it has taken the piece: either a line and the piece's part of a
  // checked file, or else just a line.
  claim never uses Net.write except [Net.write, Net.write_pieces]
  claim Net.write.calls.size + Net.write_pieces.calls.size <= 1
  claim before Net.write(_, bytes) {
    bytes.size == line_size
      and read_version returned none
      and SharedLink.fall_back(id) returned false
      and last SharedLink.take_piece(id) returned some(taken)
      and taken == piece
  }

  claim before Net.write_pieces(_, parts) {
    parts.size > 0
      and parts[0].size == line_size
      and parts[1..].sum(part => part.size) == piece.length
      and (last SharedLink.take_piece(id) returned some(taken) and taken == piece)
      and any Library.read_checked(_, _, version, offset, length) returned checked {
        version == lesson.segments[piece.segment].versions[piece.version]
          and offset == piece.offset
          and length == piece.length
          and parts[1..] == checked.map(part => part.bytes())
      }
  }

  // A piece is given up only if its file is bad, and otherwise is never skipped.
  claim before SharedLink.fall_back(_) { read_version returned none }
  claim result == (Net.write_pieces returned :sent or SharedLink.fall_back(id) returned true)
  claim SharedLink.take_piece.calls.size <= 1
  claim if SharedLink.fall_back returned true { SharedLink.take_piece never called }

  // A room is told if its class can't go on.
  claim after SharedLink.take_piece(_) returned taken {
    taken != piece or Net.write called or Net.write_pieces called
  }

  found = read_version(library, lesson, piece)
  if tasks.is_canceled() { return false }
  if found is none and SharedLink.fall_back(id) {
    space_freed.wake_all()
    return true
  }

  if SharedLink.take_piece(id) != piece { return false }  // It was cut off while the file was read.
  contents = found else {
    // Returning would reset the connection and lose this line. So wait for the room to hang up,
    // or to be cut off.
    if Net.write(socket, protocol.damaged_line(piece)) is :sent { _ = tasks.sleep(forever) }
    return false
  }

  line = protocol.piece_line(lesson, piece)
  var parts = contents.map(part => part.bytes())
  parts.insert(0, line.bytes)
  Net.write_pieces(socket, parts) is :sent
}

// Returns a piece's bytes of its version, or none if that's bad or the task is canceled.
fn read_version(library: Library, lesson: Lesson, piece: Piece) -> List<Part>? {
  claim (result is not none) == Library.read_checked returned _
  claim if result is none {
    SharedLink.is_damaged returned true or Library.read_checked failed
  }

  // A version that's known to be damaged isn't read again. Even if it has recovered, the room may
  // lack a loan of it that was dropped.
  claim before Library.read_checked(_, _, _, _, _) { SharedLink.is_damaged returned false }

  claim before SharedLink.mark_damaged(_, _) { Library.read_checked failed }

  if SharedLink.is_damaged(lesson, piece) { return none }
  version = lesson.segments[piece.segment].versions[piece.version]
  library.read_checked(lesson.name, version, piece.offset, piece.length) catch e {
    if tasks.is_canceled() { return none }  // That says nothing about the file.
    Log.line("can't send version {piece.version} of segment {piece.segment} in {lesson.name}: {e}")
    SharedLink.mark_damaged(lesson, piece)
    return none
  }
}

fn wait_until_cut_off(lesson_name: Str, id: RoomId) {
  var was_pause_spent = false
  while SharedLink.has_class(id) {
    was_pause_spent = SharedLink.is_pause_spent(id)
    if interval_began.wait(forever) is not :woke { return }
  }

  if was_pause_spent {
    Log.line("cut off a class that stayed paused in the lesson {lesson_name}")
  } else {
    Log.line("cut off a class that fell behind in the lesson {lesson_name}")
  }
}

fn send_list(edit connection: listener.Connection, library: Library) {
  // The lessons' lines go in order, each once, and END follows only if they've all been sent.
  claim before send_list_line(_, _, line) {
    send_list_line never returned false
      and send_list_line.calls.size <= library.listings.size
      and line == match library.listings.get(send_list_line.calls.size) {
        some(listing) => protocol.lesson_line(listing)
        none => protocol.end_line()
      }
  }

  claim if succeeds {
    SharedLink.open_list returned none
      or send_list_line returned false
      or send_list_line.calls.size == library.listings.size + 1
  }

  id = SharedLink.open_list(library.listings.size + 1)
    else return refuse_request(edit connection, :busy)
  list = ListHandle { id }
  for listing in library.listings {
    if not send_list_line(edit connection, list.id, protocol.lesson_line(listing)) { return }
  }

  _ = send_list_line(edit connection, list.id, protocol.end_line())
}

// Sends a line once the older lists have had theirs, and an interval has space for it. Returns
// false if it wasn't sent.
fn send_list_line(edit connection: listener.Connection, id: ListId, line: Str) -> Bool {
  proved require line.size == line_size

  // The line is written once, and has been charged to the budget.
  claim never uses Net.write except [write_line, listener.Connection.wait_for]
  claim write_line.calls.size <= 1
  claim before write_line(_, text) {
    text == line and last SharedLink.charge_list_line returned true
  }

  claim if succeeds { result == write_line returned true }

  tasks.limit_waits(max_list_wait, () => {
    // A room that closes its sending side may still be reading, so that doesn't end the wait.
    while not SharedLink.charge_list_line(id) {
      ended =
        connection.wait_for(lists_moved, forever, () => SharedLink.has_space_for_list_line(id))
      if ended is :timed_out { return false }
    }

    is_sent = write_line(connection.socket, line)
    SharedLink.end_list_line(id)
    is_sent
  })
}

// This is apart from the wait, which could also write as far as a proof can tell.
fn write_line(socket: net.Conn, line: Str) -> Bool {
  claim Net.write.calls.size == 1 and result == Net.write returned :sent
  claim before Net.write(_, bytes) { bytes == line.bytes }

  Net.write(socket, line) is :sent
}

// In a flood, this gives up in silence. A room that hangs up stops waiting, and frees its slot.
fn refuse_request(edit connection: listener.Connection, refusal: Refusal) {
  _ = connection.wait_for(
    interval_began,
    max_refusal_wait,
    () => SharedLink.has_space_for_refusal(),
  )
  if SharedLink.has_space_for_refusal() { refuse(connection.socket, refusal) }
}

// Sends a refusal in the first interval that has space for it.
fn refuse(socket: net.Conn, refusal: Refusal) {
  // A refusal is one line, and has been charged to the budget.
  claim never uses Net.write except [Net.write]
  claim Net.write.calls.size <= 1
  claim before Net.write(_, bytes) {
    bytes.size == line_size and last SharedLink.charge_refusal returned true
  }

  if interval_began.wait_until(options.on_end_timeout, () => SharedLink.charge_refusal()) {
    _ = Net.write(socket, protocol.refusal_line(refusal))
  }
}

// The listener calls this whenever a connection ends, unless handle_connection returned normally.
pub fn send_goodbye(socket: net.Conn, reason: listener.EndReason) {
  claim never uses Net.write except [refuse]

  match reason {
    :full => refuse(socket, :busy)
    :too_long => refuse(socket, :bad_request)
    :draining | :idle | :stopped(_) | :closed | :aborted => {}
  }
}
