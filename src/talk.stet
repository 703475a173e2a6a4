// Handles one connection, which is one class.
import net
import tasks
import server/listener
import ./lesson { max_version_size }
import ./library { Library }
import ./protocol { Piece, Refusal }

pub const options: listener.Options = listener.Options {
  shutdown_timeout: 4s,
  limits: tasks.Limits { cpu: :per_slice(10s), memory: (1 << 20) + 3 * max_version_size },
}

pub fn handle_connection(edit connection: listener.Connection, library: Library) {
  connection.mark_idle()
  line = connection.read_line(protocol.max_request_size)
  request = protocol.parse_request(line) else return refuse(connection.socket, :bad_request)
  lesson = library.find(request.lesson_name) else return refuse(connection.socket, :no_such_lesson)
  if request.first_segment >= lesson.segments.size {
    return refuse(connection.socket, :no_such_segment)
  }

  for segment in request.first_segment..lesson.segments.size {
    basic = lesson.segments[segment].versions[0]
    piece = Piece { segment, version: 0, offset: 0, length: basic.bytes }
    contents = library.read_checked(lesson.name, basic) catch e {
      Log.line("can't send the lesson {lesson.name}: {e}")
      return connection.send(protocol.damaged_line(piece))
    }

    connection.send(protocol.piece_line(lesson.value, piece))
    connection.send(contents)
  }
}

fn refuse(socket: net.Conn, refusal: Refusal) {
  _ = Net.write(socket, protocol.refusal_line(refusal))
}

// The listener calls this whenever a connection ends, unless handle_connection returned normally.
pub fn send_goodbye(socket: net.Conn, reason: listener.EndReason) {
  match reason {
    :full => refuse(socket, :busy)
    :too_long => refuse(socket, :bad_request)
    :draining | :idle | :stopped(_) | :closed | :aborted => {}
  }
}
