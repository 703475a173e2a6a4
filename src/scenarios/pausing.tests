// Pausing, going back and skipping ahead.
import tasks
import server/scenarios { checkpoint, close, write_bytes }
import ../classroom { Habits, ask, attend, later, never_confirmed, stretch, teach }
import ../main { with_full_link, with_lessons, with_ramp, with_server }
import ../samples { close_view_files, flat_files, peak_files, ramp_files }

with scenarios

test "a paused class is sent nothing, and its bytes go to the other's picture" {
  with_lessons(55_280, close_view_files(), () => {
    (a, b) = tasks.all(
      () => teach("a", "PLAY close_view", [(2.5, "PAUSE"), (5.5, "RESUME")]),
      () => later(-0.5, () => attend("b", "PLAY close_view")),
    )
    expect a.timeline() == stretch(0, 2, at: 0) + stretch(3, 19, at: 6) and a.is_finished(20)
    expect not a.batches.any(((at, _)) => 5000 <= at - a.pieces[0].at <= 11_000)
    expect a.versions()[..4] == [2, 2, 2, 2] and b.versions()[..7] == [1, 1, 1, 2, 2, 2, 1]
    expect b.timeline() == stretch(0, 19, at: 0)
  })
}

fn with_peak(scenario: fn()) { with_lessons(5280, peak_files() + flat_files(), scenario) }

test "a class waits to go on while its peak would meet another's" {
  with_peak(() => {
    (a, b) = tasks.all(
      () => teach("a", "PLAY peak", [(1.5, "PAUSE"), (2.5, "RESUME")]),
      () => later(0.5, () => attend("b", "PLAY peak")),
    )
    expect a.timeline() == stretch(0, 1, at: 0) + stretch(2, 9, at: 4)
    expect b.timeline() == stretch(0, 9, at: 0) and a.is_at(b.pieces[0].at, 1.0)
  })
}

test "the class that began to wait first goes on first" {
  with_peak(() => {
    // B's times count from its own first segment, which is an interval after A's.
    (a, b) = tasks.all(
      () => teach("a", "PLAY peak", [(1.5, "PAUSE"), (3.5, "RESUME")]),
      () => later(0.5, () => teach("b", "PLAY peak", [(1.5, "PAUSE"), (2.25, "RESUME")])),
    )
    expect a.timeline() == stretch(0, 1, at: 0) + stretch(2, 9, at: 5)
    expect b.timeline() == stretch(0, 1, at: 0) + stretch(2, 9, at: 3)
  })
}

test "a class that resumes keeps what it was lent" {
  with_ramp(() => {
    visit = teach("a", "PLAY ramp", [(0.5, "PAUSE"), (3.5, "RESUME")])
    expect visit.timeline() == stretch(0, 0, at: 0) + stretch(1, 5, at: 4)
    expect not visit.pieces[1].is_due and visit.is_at(visit.pieces[1].at, 0.0)
    expect visit.versions()[5] == 1 and visit.is_finished(6)
    expect visit.batches.sum(((_, bytes)) => bytes) == 128 * visit.pieces.size + 5000 + 12_000
  })
}

test "no interval waits for a late room so that another class can go on" {
  with_full_link(() => {
    (a, b) = tasks.all(
      () => teach("a", "PLAY flat", [(2.5, "PAUSE"), (4.5, "RESUME")]),
      () => attend("b", "PLAY flat", Habits { delays: Map.of_pairs([(4, 3000)]) }),
    )
    expect a.timeline() == stretch(0, 2, at: 0) + stretch(3, 39, at: 6)
    expect b.timeline() == stretch(0, 39, at: 0)
  })
}

test "a paused class that never confirms its last segment is cut off like any other" {
  with_full_link(() => {
    since = checkpoint()
    habits = Habits { delays: Map.of_pairs([(2, never_confirmed)]), cues: [(2.5, "PAUSE")] }
    (a, b) = tasks.all(() => attend("a", "PLAY flat", habits), () => attend("b", "PLAY flat"))
    expect a.shown().size == 3 and a.is_at(a.ended_at, 6.0)
    expect since.log_lines().count(line => line.contains("fell behind")) == 1
    expect b.timeline() == stretch(0, 39, at: 0)
  })
}

test "a pause ends a wait for a late room, if the others then fit" {
  with_full_link(() => {
    habits = Habits { delays: Map.of_pairs([(0, never_confirmed)]), cues: [(1.5, "PAUSE")] }
    (_, b) = tasks.all(() => attend("a", "PLAY flat", habits), () => attend("b", "PLAY flat"))
    expect b.shows_at(1, 1.5) and b.shows_at(39, 39.5)
  })
}

test "a control before the class has started ends the connection, with no answer" {
  with_server(() => {
    reply =
      write_bytes("a", "{each("", "PLAY slides\n")}{each("PAUSE", "RESUME", "RESUME 1")}\n", 1s)
    expect reply.is_closed() and reply.bytes().is_empty()
  })
}

test "a class that's paused at its lesson's end stays, and closes when it resumes" {
  with_full_link(() => {
    expect ask("a", "PLAY flat 39").starts_with("DUE 39 ")
    expect not write_bytes("a", "PAUSE\nGOT 1128\n", 5s).is_closed()
    reply = write_bytes("a", "RESUME\n", 100ms)
    expect reply.is_closed() and reply.bytes().is_empty()
  })
}

// ## Held places

test "a new class can't take a paused one's place" {
  with_full_link(() => {
    (a, b, c) = tasks.all(
      () => teach("a", "PLAY flat", [(2.5, "PAUSE"), (6.5, "RESUME")]),
      () => attend("b", "PLAY flat"),
      () => later(3.5, () => attend("c", "PLAY flat")),
    )
    expect c.last_words == "REFUSED link_full"
    expect a.timeline() == stretch(0, 2, at: 0) + stretch(3, 39, at: 7) and a.is_finished(40)
    expect b.timeline() == stretch(0, 39, at: 0)
  })
}

test "a paused class that hangs up frees its place at once" {
  with_full_link(() => {
    (_, b, c) = tasks.all(
      () => {
        expect ask("a", "PLAY flat").starts_with("DUE 0 ")
        for segment in 1..=2 { expect ask("a", "GOT 1128").starts_with("DUE {segment} ") }

        expect not write_bytes("a", "GOT 1128\nPAUSE\n", 2300ms).is_closed()
        close("a")
      },
      () => attend("b", "PLAY flat"),
      () => later(3.5, () => attend("c", "PLAY flat")),
    )
    expect b.is_at(c.pieces[0].at, 4.0) and c.is_finished(40)
  })
}

// ## Going back and skipping ahead

test "a class goes back and skips ahead on a full link, and a bad line ends it" {
  with_full_link(() => {
    last_line = each("RESUME 38", "RESUME 40", "RESUME x", "PAUSE 1")
    (a, b) = tasks.all(
      () => teach("a", "PLAY flat", [(1.5, "RESUME"), (5.5, "RESUME 2"), (7.5, last_line)]),
      () => attend("b", "PLAY flat"),
    )
    drill = stretch(0, 5, at: 0) + stretch(2, 3, at: 6)
    if last_line == "RESUME 38" {
      expect a.timeline() == drill + stretch(38, 39, at: 8) and a.is_finished(10)
    } else {
      expect a.timeline() == drill and a.is_at(a.ended_at, 7.5) and a.last_words.is_empty()
    }

    expect b.timeline() == stretch(0, 39, at: 0)
  })
}

test "a class holds a place for all of its reach, and goes back no further" {
  with_peak(() => {
    (request, admitted, first) = each(("PLAY peak 5", 1, 4), ("PLAY peak 5 2000", 2, 5))
    (a, others) = tasks.all(
      () => teach("a", request, [(0.5, "PAUSE"), (2.5, "RESUME 4")]),
      () => tasks.map_index(
        3,
        i => later(1.5 + F64(i) / 10.0, () => attend("room-{i}", "PLAY flat")),
      ),
    )
    expect a.timeline() == stretch(5, 5, at: 0) + stretch(first, 9, at: 3)
    expect others[..admitted].all(visit => visit.is_finished(40))
    expect others[admitted..].all(visit => visit.last_words == "REFUSED link_full")
  })
}

test "a class that jumps forgets what it was lent" {
  with_ramp(() => {
    visit = teach("a", "PLAY ramp", [(0.5, "PAUSE"), (3.5, "RESUME 5")])
    expect visit.timeline() == [(0, 0), (5, 4)] and visit.versions() == [0, 0]
    expect visit.is_finished(2)
  })
}

test "a class that's paused at its lesson's end can still go back" {
  with_full_link(() => {
    habits = Habits {
      delays: Map.of_pairs([(39, 1500)]),
      cues: [(0.5, "PAUSE"), (2.5, "RESUME 38")],
    }

    visit = attend("a", "PLAY flat 39", habits)
    expect visit.timeline() == [(39, 0), (38, 3), (39, 4)] and visit.is_finished(3)
  })
}

// ## The longest pause

test "a class is cut off once it has sat out 300 intervals since its last PAUSE" {
  with_full_link(() => {
    since = checkpoint()
    is_repeated = each(false, true)
    cues: List<(F64, Text)> = [(0.5, "PAUSE"), (200.5, "PAUSE")]
    visit = teach("a", "PLAY flat", cues[..if is_repeated { 2 } else { 1 }])
    expect visit.pieces.size == 1
      and visit.is_at(visit.ended_at, if is_repeated { 501.0 } else { 301.0 })
    expect since.log_lines().count(line => line.contains("stayed paused")) == 1
  })
}

test "a class may resume in the last interval of its pause" {
  with_full_link(() => {
    visit = teach("a", "PLAY flat", [(0.5, "PAUSE"), (300.5, "RESUME")])
    expect visit.timeline() == stretch(0, 0, at: 0) + stretch(1, 39, at: 301)
  })
}

// ## A loan that a stopped class doesn't confirm

test "a paused class is reset after four intervals, unless it has confirmed its loan by then" {
  with_lessons(11_024, ramp_files() + close_view_files(), () => {
    is_confirmed = each(false, true)
    (began, b) = tasks.all(
      () => {
        first = write_bytes("a", "PLAY ramp\n", 3s).bytes()
        start = checkpoint().at - 100
        expect first.starts_with("DUE 0 ") and first[1128..].starts_with("AHEAD 5 ")

        // These are at 0.5 and 2.5, and the silence lasts until 3.5.
        for (message, silence) in [("GOT 1128\n", 850ms), ("PAUSE\n", 4s), ("PAUSE\n", 2s)] {
          reply = write_bytes("a", message, silence)
          expect reply.bytes().is_empty() and not reply.is_closed()
        }

        if is_confirmed {
          expect not write_bytes("a", "GOT {first.size - 1128}\n", 4s).is_closed()
          expect ask("a", "RESUME").starts_with("DUE 1 ")
          expect (checkpoint().at - 100 - start - 12_000).abs() <= 20
          close("a")
        } else {
          reply = write_bytes("a", "", 4s)
          expect reply.is_closed() and reply.bytes().is_empty()
          expect (checkpoint().at - start - 8000).abs() <= 20
        }

        start
      },
      () => later(1.5, () => attend("b", "PLAY close_view")),
    )
    expect b.is_at(began, -2.0) and b.versions()[0] == 1 and b.is_finished(20)
  })
}
