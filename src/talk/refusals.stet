// Tells a room that it's refused, once the link has space for the line.
part of talk

const max_refusal_wait = 60s

// In a flood, this gives up in silence. A room that hangs up stops waiting, and frees its slot.
fn refuse_request(edit connection: listener.Connection, refusal: Refusal) {
  _ = connection.wait_for(
    interval_began,
    max_refusal_wait,
    () => SharedLink.has_space_for_refusal(),
  )
  if SharedLink.has_space_for_refusal() { refuse(connection.socket, refusal) }
}

// Sends a refusal in the first interval that has space for it.
fn refuse(socket: net.Conn, refusal: Refusal) {
  // A refusal is one line, and has been charged to the budget.
  claim never uses Net.write except [Net.write]
  claim Net.write.calls.size <= 1
  claim before Net.write(_, bytes) {
    bytes.size == line_size and last SharedLink.charge_refusal returned true
  }

  if interval_began.wait_until(options.on_end_timeout, () => SharedLink.charge_refusal()) {
    _ = Net.write(socket, protocol.refusal_line(refusal))
  }
}

// The listener calls this whenever a connection ends, unless handle_connection returned normally.
pub fn send_goodbye(socket: net.Conn, reason: listener.EndReason) {
  claim never uses Net.write except [refuse]

  match reason {
    :full => refuse(socket, :busy)
    :too_long => refuse(socket, :bad_request)
    :draining | :idle | :stopped(_) | :closed | :aborted => {}
  }
}
