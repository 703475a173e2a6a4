// The real main has thousands of slots for connections. These tests serve with few, to fill them.
import server/scenarios { close, write_bytes }
import ./library
import ./link { Link }
import ./pace
import ./samples { slide }

with scenarios

fn serve_with_slots(slots: Int) -> u8 {
  lessons = library.load("lessons", 2s) catch e { panic("can't load the lessons: {e}") }
  with SharedLink = Link(2048) {
    _ = listener.serve(
      "127.0.0.1",
      8090,
      listener.Options { ..options, max_connections: slots, evict_when_full: :never },
      _ => {},
      connection => handle_connection(edit connection, lessons),
      send_goodbye,
      background: () => pace.keep_time(2s),
    )
  }

  0
}

fn with_slots(slots: Int, files: [(Text, List<u8>)], scenario: fn()) {
  scenarios.run(
    () => serve_with_slots(slots),
    files: files.map(file => (file.0[..], file.1[..])),
    scenario,
  )
}

fn with_one_slot(scenario: fn()) {
  files = samples.files("slides", [slide, slide, slide]) + samples.files("huge", [[(2000, 50)]])
  with_slots(1, files, scenario)
}

test "a full server's refusals are charged to the budget too, and wait two seconds for space" {
  with_one_slot(() => {
    expect write_bytes("first", "PLAY slides\n", 3s).bytes().starts_with("DUE 0 ")

    // An interval has just begun, so the next is almost two seconds away.
    now = tasks.map_index(20, i => write_bytes("room-{i}", "PLAY slides\n", 1s))
    waiting = List.filled_by(20, i => i).filter(i => not now[i].is_closed())
    later = tasks.map(waiting, i => write_bytes("room-{i}", "", 1500ms))
    busy = "REFUSED busy".pad_end(127) + "\n"
    expect now.count(reply => reply.bytes() == busy.bytes) == 8
    expect later.count(reply => reply.bytes() == busy.bytes) == 8
    expect later.count(reply => reply.is_closed() and reply.bytes().is_empty()) == 4
  })
}

// Takes all of this interval's refusals, so that the next one has to wait.
fn use_up_refusals() {
  for i in 0..8 {
    expect write_bytes("refused-{i}", "STOP\n", 100ms).bytes().starts_with("REFUSED bad_request")
    close("refused-{i}")
  }
}

test "a room that gives up waiting for its refusal doesn't keep a class out" {
  with_one_slot(() => {
    use_up_refusals()
    expect write_bytes("gone", "PLAY grammar\n", 100ms).bytes().is_empty()
    close("gone")
    scenarios.wait(50ms)
    expect write_bytes("class", "PLAY slides\n", 3s).bytes().starts_with("DUE 0 ")
  })
}

// A line that's too long isn't here. The listener ends that one itself, within two seconds.
test "a room that hangs up gives its slot back at once, whatever it was waiting for" {
  with_one_slot(() => {
    if each(true, false) { use_up_refusals() }
    message = each(
      "",
      "PLAY sli",
      "STOP\n",
      "PLAY grammar\n",
      "PLAY slides 3\n",
      "PLAY huge\n",
      "PLAY slides\n",
      "PLAY slides\nGOT",
    )
    _ = write_bytes("gone", message, each(100ms, 3s))
    close("gone")
    scenarios.wait(50ms)
    expect write_bytes("class", "PLAY slides\n", 3s).bytes().starts_with("DUE 0 ")
  })
}

test "a room that hangs up while it waits for the list gives its slot back when it's next in line" {
  with_one_slot(() => {
    use_up_refusals()
    expect write_bytes("gone", "LIST\n", 100ms).bytes().is_empty()
    close("gone")
    scenarios.wait(2s)
    expect write_bytes("class", "PLAY slides\n", 3s).bytes().starts_with("DUE 0 ")
  })
}

type Fifties = Int where 1 <= it <= 5
type Seconds = Int where 0 <= it <= 40
type Crowds = List<(Fifties, Seconds)> where 1 <= it.size <= 3

test "however many rooms give up on the list, a class gets in, and after a minute so does a list" (
  crowds: Crowds,
) {
  files = List.filled_by(20, i => "unit{i}").flat_map(name => samples.files(name, [slide]))
  with_slots(160, files, () => {
    for crowd, (fifties, seconds) in crowds {
      tasks.each_index(50 * fifties, i => {
        scenarios.wait(10ms * i)
        _ = write_bytes("gone-{crowd}-{i}", "LIST\n", 0s)
        close("gone-{crowd}-{i}")
      })

      expect write_bytes("class-{crowd}", "PLAY unit0\n", 3s).bytes().starts_with("DUE 0 ")
      close("class-{crowd}")
      scenarios.wait(1s * seconds)
    }

    scenarios.wait(60s)
    expect write_bytes("asker", "LIST\n", 100ms).bytes().starts_with("LESSON unit0 ")
  })
}

// Reads an upgrade in a task that has been canceled, and exits with 1 if that marks it as damaged.
fn read_while_canceled() -> u8 {
  lessons = library.load("lessons", 2s) catch e { panic("can't load the lessons: {e}") }
  lesson = lessons.find("slides") else panic("it was loaded")
  piece = Piece { is_due: true, segment: 0, version: 1, offset: 0, length: 200 }
  with SharedLink = Link(2048) {
    found = tasks.cancel_when(
      () => {
        _ = tasks.sleep(forever)
        read_version(lessons, lesson.value, piece)
      },
      () => {},
    )
    expect found is none
    if SharedLink.is_damaged(lesson.value, piece) { 1 } else { 0 }
  }
}

test "a room that hangs up while its upgrade is being read doesn't get it withdrawn" {
  scenarios.run(read_while_canceled, autostart: false, () => {
    for (path, contents) in samples.files("slides", [slide]) {
      scenarios.write_file(path, contents)
    }

    expect scenarios.run_command("").exit_code == 0
  })
}
