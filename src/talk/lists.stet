// Sends the list of lessons, a line at a time as the link has space.
part of talk

// A room that has hung up looks like one that has only closed its sending side, so a list that gets
// no line for this long is given up.
const max_list_wait = 60s

// However a list ends, it's closed, so that the next one can go on.
unique type ListHandle { id: ListId } cleanup close_list(id)

fn close_list(id: ListId) {
  SharedLink.close_list(id)
  lists_moved.wake_all()
}

fn send_list(edit connection: listener.Connection, library: Library) {
  // The lessons' lines go in order, each once, and END follows only if they've all been sent.
  claim before send_list_line(_, _, line) {
    send_list_line never returned false
      and send_list_line.calls.size <= library.listings.size
      and line == match library.listings.get(send_list_line.calls.size) {
        some(listing) => protocol.lesson_line(listing)
        none => protocol.end_line()
      }
  }

  claim if succeeds {
    SharedLink.open_list returned none
      or send_list_line returned false
      or send_list_line.calls.size == library.listings.size + 1
  }

  id = SharedLink.open_list(library.listings.size + 1)
    else return refuse_request(edit connection, :busy)
  list = ListHandle { id }
  for listing in library.listings {
    if not send_list_line(edit connection, list.id, protocol.lesson_line(listing)) { return }
  }

  _ = send_list_line(edit connection, list.id, protocol.end_line())
}

// Sends a line once the older lists have had theirs, and an interval has space for it. Returns
// false if it wasn't sent.
fn send_list_line(edit connection: listener.Connection, id: ListId, line: Str) -> Bool {
  proved require line.size == line_size

  // The line is written once, and has been charged to the budget.
  claim never uses Net.write except [write_line, listener.Connection.wait_for]
  claim write_line.calls.size <= 1
  claim before write_line(_, text) {
    text == line and last SharedLink.charge_list_line returned true
  }

  claim if succeeds { result == write_line returned true }

  tasks.limit_waits(max_list_wait, () => {
    // A room that closes its sending side may still be reading, so that doesn't end the wait.
    while not SharedLink.charge_list_line(id) {
      ended =
        connection.wait_for(lists_moved, forever, () => SharedLink.has_space_for_list_line(id))
      if ended is :timed_out { return false }
    }

    is_sent = write_line(connection.socket, line)
    SharedLink.end_list_line(id)
    is_sent
  })
}

// This is apart from the wait, which could also write as far as a proof can tell.
fn write_line(socket: net.Conn, line: Str) -> Bool {
  claim Net.write.calls.size == 1 and result == Net.write returned :sent
  claim before Net.write(_, bytes) { bytes == line.bytes }

  Net.write(socket, line) is :sent
}
