// A class's connection: taking a seat on the link, and reading the room's lines while it plays.
part of talk

// However a class's connection ends, its share of the link is given back.
unique type Seat { id: RoomId, socket: net.ConnId } cleanup vacate(id, socket)

fn vacate(id: RoomId, socket: net.ConnId) {
  // After an ordinary close, the system would go on sending bytes that no budget counts any more.
  if not SharedLink.is_complete(id) { net.reset(socket) }
  SharedLink.leave(id)
  space_freed.wake_all()
}

// Waits for the class's first interval. Returns none if it's refused, which the room is told, or if
// the room sends a bad line before then.
fn take_seat(
  edit connection: listener.Connection,
  lesson: Frozen<Lesson>,
  request: Request,
) -> Seat? {
  id = SharedLink.admit(lesson, request.first_segment, request.limit) else {
    refuse_request(edit connection, :link_full)
    return none
  }

  seat = Seat { id, socket: connection.socket }

  // The link has the last word when the next interval begins, and knows what's still on its way.
  if not read_lines(edit connection, id, () => not SharedLink.is_waiting_to_start(id)) {
    return none
  }

  if not SharedLink.has_class(id) {
    seat.cancel_cleanup()  // It has no share to give back, and a reset would lose the refusal.
    refuse_request(edit connection, :link_full)
    return none
  }

  seat
}

// Returns when the class is complete or cut off, or its room breaks the protocol.
fn play(edit connection: listener.Connection, library: Library, lesson: Lesson, seat: Seat) {
  // Receipts are read while a write waits, so that the link knows what's still on its way.
  _ = tasks.cancel_when(
    () => read_lines(edit connection, seat.id, () => SharedLink.is_complete(seat.id)),
    () => tasks.cancel_when(
      () => send_pieces(seat.socket, library, lesson, seat.id),
      () => wait_until_cut_off(lesson.name, seat.id),
    ),
  )
}

// Reads until `is_done`. Returns false if the room sends anything before then but a true receipt,
// or a control that it may give.
fn read_lines(
  edit connection: listener.Connection,
  id: RoomId,
  is_done: concurrent nonblocking fn() -> Bool,
) -> Bool {
  claim before SharedLink.confirm(room, bytes) {
    room == id and last protocol.parse_receipt returned some(receipt) and receipt == bytes
  }

  connection.idle_timeout = forever  // The link cuts off a room that goes silent.
  while not is_done() {
    connection.mark_idle()
    line = connection.read_line_or(protocol.max_request_size, interval_began, is_done) else break
    is_accepted = match protocol.parse_receipt(line) {
      some(bytes) => SharedLink.confirm(id, bytes)
      none => obey(id, protocol.parse_control(line) else return false)
    }

    if not is_accepted { return false }
    space_freed.wake_all()
  }

  true
}

fn obey(id: RoomId, control: Control) -> Bool {
  match control {
    :pause => SharedLink.pause(id)
    :resume => SharedLink.resume(id)
    :jump(segment) => SharedLink.jump(id, segment)
  }
}

fn wait_until_cut_off(lesson_name: Str, id: RoomId) {
  var was_pause_spent = false
  while SharedLink.has_class(id) {
    was_pause_spent = SharedLink.is_pause_spent(id)
    if interval_began.wait(forever) is not :woke { return }
  }

  if was_pause_spent {
    Log.line("cut off a class that stayed paused in the lesson {lesson_name}")
  } else {
    Log.line("cut off a class that fell behind in the lesson {lesson_name}")
  }
}
