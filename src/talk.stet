// Handles one connection, which is one class or one request for the list. This file sorts out the
// first line, and each kind of answer has a part in talk/.
part talk/classes, talk/sending, talk/lists, talk/refusals

import net
import tasks
import server/listener
import ./blocks { Part }
import ./lesson { Lesson, max_version_size }
import ./library { Library }
import ./pace { SharedLink, interval_began, lists_moved, space_freed }
import ./protocol { Control, Piece, Refusal, Request, line_size }
import ./replies { ListId }
import ./room { RoomId }

pub const options: listener.Options = listener.Options {
  on_end_timeout: 2s,  // How long a refusal from send_goodbye may wait for an interval with space.
  shutdown_timeout: 6s,  // The listener cuts on_end_timeout down to a third of this.
  limits: tasks.Limits { cpu: :per_slice(10s), memory: (1 << 20) + 3 * max_version_size },
}

pub fn handle_connection(edit connection: listener.Connection, library: Library) {
  // A room is sent nothing but pieces, refusals and the list. A read or a wait only flushes what
  // the connection's own `send` has left, and that's ruled out here.
  claim never uses Net.write except [
    refuse,
    send_piece,
    send_list_line,
    listener.Connection.read_line,
    listener.Connection.read_line_or,
    listener.Connection.wait_for,
  ]
  claim never uses listener.Connection.send

  // A room is never admitted with a limit that one of its basic versions is over.
  claim before SharedLink.admit(wanted, first, limit) {
    every at in first..wanted.segments.size {
      line_size + wanted.segments[at].versions[0].bytes <= limit
    }
  }

  // A lesson that's asked for with its listed limit, or more, is never refused as too slow.
  claim before refuse(_, refusal) {
    refusal != :too_slow
      or (last protocol.parse_request returned some(asked) and every listing in library.listings {
        listing.name != asked.lesson_name or asked.limit < listing.least_limit
      })
  }

  connection.mark_idle()
  line = connection.read_line(protocol.max_request_size)
  if protocol.parse_control(line) is not none { return net.reset(connection.socket) }
  if protocol.is_list_request(line) { return send_list(edit connection, library) }
  request = protocol.parse_request(line) else return refuse_request(edit connection, :bad_request)
  lesson = requested_lesson(library, request) catch refusal {
    return refuse_request(edit connection, refusal)
  }

  seat = take_seat(edit connection, lesson, request) else return
  play(edit connection, library, lesson.value, seat)
}

// Fails if the request couldn't be met however much space the link had.
fn requested_lesson(library: Library, request: Request) -> Frozen<Lesson> {
  lesson = library.find(request.lesson_name) else fail Refusal.no_such_lesson
  if request.first_segment >= lesson.segments.size { fail Refusal.no_such_segment }
  basic_sizes = lesson.basic_sizes[request.first_segment..]
  if basic_sizes.any(size => line_size + Int(size) > request.limit) { fail Refusal.too_slow }
  lesson
}
