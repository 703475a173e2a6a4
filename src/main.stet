// classrooms --listen HOST:PORT --lessons DIR --budget BYTES [--interval 2s]
//
// Paces several lesson videos through one fixed link. README.md describes the protocol.

import cli
import net
import tasks
import server/config
import server/listener
import ./library
import ./link { Budget, Link }
import ./pace { SharedLink }
import ./talk

data Options is cli.Cli {
  listen: net.Address,      // where rooms connect
  lessons: cli.File,        // the folder that holds the lessons
  budget: Budget,           // the bytes that the link may carry in one interval
  interval: Duration = 2s,  // how long a segment plays
}

// Pieces are sent only as the link hands them out.
claim never uses talk.send_piece except [talk.send_pieces]
claim never uses SharedLink.take_piece except [talk.send_piece]

// A list's lines are sent only as part of the whole list.
claim never uses talk.send_list_line except [talk.send_list]

// An upgrade is given up only on the way to sending it.
claim never uses SharedLink.mark_damaged except [talk.read_version]
claim never uses SharedLink.fall_back except [talk.send_piece]

// Bytes only count as having arrived when their room says so.
claim never uses SharedLink.confirm except [talk.read_lines]

// Only its own room stops a class, moves it, or asks for it to go on.
claim never uses SharedLink.pause except [talk.obey]
claim never uses SharedLink.resume except [talk.obey]
claim never uses SharedLink.jump except [talk.obey]

// Only the clock begins an interval.
claim never uses SharedLink.begin_interval except [pace.keep_time]

// The exit code is 2 for a bad option, and 1 for any other failure.
fn main() {
  Options { listen: address, lessons: folder, budget, interval } = cli.read<Options>("classrooms")
  if interval < 1ms {
    fail cli.invalid("classrooms", "--interval has to be at least 1ms")
  }

  lessons = library.load(folder.path(), interval)
  if lessons.is_empty() { fail config.exit_error(1, "there is no lesson to play") }

  with SharedLink = Link(budget) {
    has_listened = listener.serve(
      address.host,
      address.port,
      talk.options,
      port => Console.line("listening on {address.line_with_port(port)}"),
      connection => talk.handle_connection(edit connection, lessons),
      talk.send_goodbye,
      background: () => pace.keep_time(interval),
    )
    if not has_listened { tasks.quit(1) }
  }
}
