// Asking which lessons there are.
import tasks
import server/scenarios { checkpoint, send_sigterm, write_bytes }
import ../classroom {
  Habits, ask, attend, bytes_by_interval, later, padded, read_list, stretch, teach, whole_list,
}
import ../main { with_lessons }
import ../samples { close_view_files, flat_files, peak_files, ramp_files, slide }

with scenarios

fn with_four_lessons(budget: Int, scenario: fn()) {
  with_lessons(budget, ramp_files() + peak_files() + close_view_files() + flat_files(), scenario)
}

const four_lessons: List<Text> = [
  "LESSON close_view 20 1128",
  "LESSON flat 40 1128",
  "LESSON peak 10 3128",
  "LESSON ramp 6 1128",
]

test "a room is told each lesson's length and least limit at once, and may then play with that" {
  with_four_lessons(55_280, () => {
    asked = checkpoint().at
    list = read_list("a", each("LIST\n", "LIST\r\n", "LIST\nGOT 128\nPLAY flat\n")).text
    expect list == whole_list(four_lessons) and list.size == 640 and checkpoint().at - asked < 500
    expect ask("b", "PLAY peak 0 3128").starts_with("DUE 0 10 ")
    expect ask("c", "PLAY peak 0 3127") == "REFUSED too_slow"
  })
}

test "a lesson is listed though the link has no space for it" {
  with_four_lessons(3280, () => {
    expect ask("a", "PLAY peak") == "REFUSED link_full"
    expect read_list("b").text == whole_list(four_lessons)
  })
}

test "the list is in the order of the names' bytes" {
  files = ["apple", "été", "unit2", "unit10", "Zoo"].flat_map(name => flat_files(name))
  with_lessons(55_280, files, () => {
    list = read_list("a").text
    names = ["Zoo", "apple", "unit10", "unit2", "été"]
    expect list == whole_list(names.map(name => "LESSON {name} 40 1128")) and list.size == 6 * 128
  })
}

test "a broken lesson isn't listed, and nor is one with a long name, which can still be played" {
  (longest, too_long) = ("a".repeat(100), "b".repeat(101))
  var files = flat_files() + flat_files(longest) + flat_files(too_long)
  files.push(("lessons/broken/lesson.json", []))
  with_lessons(55_280, files, () => {
    expect read_list("a").text == whole_list(["LESSON {longest} 40 1128", "LESSON flat 40 1128"])
    expect ask("b", "PLAY {too_long}").starts_with("DUE 0 40 ")
  })
}

test "LIST has to stand alone, and in place of PLAY" {
  with_four_lessons(55_280, () => {
    expect ask("a", each("LIST flat", "list")) == "REFUSED bad_request"
    visit = teach("b", "PLAY flat", [(1.5, "LIST")])
    expect visit.shown().size == 2 and visit.is_at(visit.ended_at, 1.5)
    expect visit.last_words.is_empty()
  })
}

// There are twenty copies of `flat`, so a list takes several intervals. Two classes fill the link.
fn with_long_list(scenario: fn(Text)) {
  names = List.filled_by(20, i => "unit{10 + i}")
  list = whole_list(names.map(name => "LESSON {name} 40 1128"))
  with_lessons(3280, names.flat_map(name => flat_files(name)), () => scenario(list))
}

test "rooms that ask at once on a full link get whole lists for a minute, within the budget" {
  with_long_list(list => {
    start = checkpoint().at
    (classes, askers) = simulate(
      only: [],
      () => tasks.all(
        () => tasks.map(["a", "b"], name => attend(name, "PLAY unit10")),
        // The last of these would wait for over a minute.
        () => tasks.map_index(10, i => read_list("asker-{i}")),
      ),
    )
    expect classes.all(visit => visit.timeline() == stretch(0, 39, at: 0))
    expect askers.map(asker => asker.text).sorted() == [""] + List.filled(9, list)
    batches = classes.flat_map(visit => visit.batches) + askers.flat_map(asker => asker.batches)
    expect bytes_by_interval(batches, start).max() == 2 * 1128 + 6 * 128
  })
}

test "lists and refusals that race share eight lines, and each arrives whole in the end" {
  with_lessons(2048, samples.files("slides", [slide]), () => {
    list = whole_list(["LESSON slides 1 228"])
    first = simulate(only: [], () => tasks.map_index(12, i => {
      write_bytes("room-{i}", if i % 3 == 0 { "LIST\n" } else { "STOP\n" }, 1s)
    }))

    // Eight are refused, which is enough to take whatever the lists leave.
    expect first.sum(reply => reply.bytes().size) == 1024
    for i, reply in first {
      rest = if reply.is_closed() { "" } else { read_list("room-{i}", "").text }
      expect reply.bytes().utf8_lossy() + rest
        == if i % 3 == 0 { list } else { padded("REFUSED bad_request") }
    }
  })
}

test "a list leaves space for two refusals, and takes no class's place" {
  with_long_list(list => {
    first = write_bytes("asker", "LIST\n", 1s).bytes()
    expect first.size == 6 * 128
    replies = tasks.map_index(3, i => write_bytes("room-{i}", "STOP\n", 500ms).bytes())
    expect replies.count(reply => not reply.is_empty()) == 2
    expect tasks
      .map(["a", "b"], name => ask(name, "PLAY unit10"))
      .all(line => line.starts_with("DUE 0 "))
    expect first.utf8_lossy() + read_list("asker", "").text == list
  })
}

test "the refusals that a list keeps waiting go in the next interval, ahead of it" {
  with_long_list(list => {
    first = write_bytes("asker", "LIST\n", 1s).bytes()
    request = each("STOP", "x".repeat(600))
    expect tasks
      .map_index(10, i => write_bytes("room-{i}", "{request}\n", 2s).bytes())
      .all(reply => reply == padded("REFUSED bad_request").bytes)
    expect first.utf8_lossy() + read_list("asker", "").text == list
  })
}

test "a list gets through while rooms that are refused keep asking again" {
  with_long_list(list => {
    _ = tasks.all(
      () => tasks.map_index(12, i => {
        for attempt in 0..20 {
          expect write_bytes("room-{i}-{attempt}", "STOP\n", 60s).bytes().starts_with("REFUSED")
        }
      }),
      () => {
        scenarios.wait(3s)
        asked = checkpoint().at
        expect read_list("asker").text == list and checkpoint().at - asked < 30_000
      },
    )
  })
}

test "a shutdown waits a few seconds for lists, and one that it cuts short has no END" {
  with_long_list(list => {
    (replies, _) = tasks.all(
      () => tasks.map(["a", "b", "c"], name => read_list(name).text),
      () => {
        scenarios.wait(1s)
        since = checkpoint()
        send_sigterm()
        expect since.exit_codes() == [0] and checkpoint().at - since.at < 6000
      },
    )
    expect replies.all(reply => list.starts_with(reply)) and replies.any(reply => reply != list)
  })
}

// ## Lists and the bytes that are left for loans

// There are sixty lessons, so a list has 61 lines. It passes the time at which interval 0 begins.
fn with_sixty_lessons(budget: Int, scenario: fn(Int)) {
  units = List.filled_by(58, i => "unit{i.zero_pad(2)}").flat_map(name => flat_files(name))
  files = units + close_view_files() + ramp_files()
  with_lessons(budget, files, () => scenario(checkpoint().at + 2000))
}

fn sixty_lessons() -> Text {
  units = List.filled_by(58, i => "LESSON unit{i.zero_pad(2)} 40 1128")
  whole_list(["LESSON close_view 20 1128", "LESSON ramp 6 1128"] + units)
}

test "on an idle link, ten rooms all have their lists in the next interval" {
  with_sixty_lessons(1_000_000, start => {
    for answer in later(0.5, () => tasks.map_index(10, i => read_list("room-{i}"))) {
      expect answer.text == sixty_lessons() and answer.lines_by_interval(start).size == 2
    }
  })
}

test "a list takes nothing from an upgrade, and then has six lines an interval" {
  with_sixty_lessons(51_152, start => {
    (a, b) = tasks.all(() => attend("a", "PLAY close_view"), () => later(0.5, () => read_list("b")))
    expect a.versions() == List.filled(20, 2)
    expect b.text == sixty_lessons() and b.lines_by_interval(start) == List.filled(10, 6) + [1]
  })
}

test "lists leave enough for a difficult scene's loan" {
  with_sixty_lessons(11_024, start => {
    (a, answers) = tasks.all(
      () => attend("a", "PLAY ramp"),
      () => later(-0.25, () => tasks.map_index(10, i => read_list("room-{i}"))),
    )
    expect a.versions() == [0, 0, 0, 0, 0, 1]
    expect answers.all(answer => answer.text == sixty_lessons())

    // Half of the 8,872 bytes that a quiet segment leaves is 34 lines.
    expect answers.sum(answer => answer.lines_by_interval(start - 2000).get(1) else 0) == 6 + 34
  })
}

test "a list has half of what's left, but not in an interval that begins with a late room" {
  with_sixty_lessons(4712, start => {
    (delay, lines): (Int, List<Int>) = each((0, [6, 16, 16, 16, 7]), (3000, [6, 6, 16, 16, 16, 1]))
    (a, b) = tasks.all(
      () => attend("a", "PLAY unit00", Habits { delays: Map.of_pairs([(0, delay)]) }),
      () => later(0.5, () => read_list("b")),
    )
    expect a.timeline() == stretch(0, 39, at: 0)
    expect b.text == sixty_lessons() and b.lines_by_interval(start) == lines
  })
}

type SpareBytes = Int where 0 <= it <= 6000
type LessonCount = Int where 1 <= it <= 14
type AskingInterval = Int where 0 <= it <= 3
type Askers = List<AskingInterval> where 1 <= it.size <= 5

// How many lines each list gets in each interval, by README.md. They're in the order of asking.
fn expected_lines(askers: [AskingInterval], length: Int, spare: Int) -> List<List<Int>> {
  var lines = List.filled(askers.size, List<Int>())
  for interval in 0..20 {
    var kept = 6, extra = spare / 2 / 128
    for at, asked_in in askers {
      left = length - lines[at].sum()
      if left == 0 { continue }
      of_kept = if asked_in <= interval { min(left, kept) } else { 0 }
      of_extra = if asked_in < interval { min(left - of_kept, extra) } else { 0 }
      kept -= of_kept
      extra -= of_extra
      lines[at].push(of_kept + of_extra)
    }
  }

  lines
}

test "whatever a class leaves, lists have half of it and six lines, and older ones go first" (
  spare: SpareBytes,
  lessons: LessonCount,
  drawn: Askers,
) {
  askers = drawn.sorted()
  files = List.filled_by(lessons, i => "unit{i}").flat_map(name => flat_files(name))
  with_lessons(1024 + 1128 + spare, files, () => {
    start = checkpoint().at + 2000
    (class, answers) = tasks.all(
      () => attend("a", "PLAY unit0"),
      () => tasks.map_index(askers.size, i => {
        later(F64(askers[i]) + 0.25 + F64(i) / 10.0, () => read_list("room-{i}"))
      }),
    )
    expect class.timeline() == stretch(0, 39, at: 0)
    expect answers.map(answer => answer.lines_by_interval(start))
      == expected_lines(askers, lessons + 1, spare)
  })
}

// ## Too many lists, and lists that get nowhere

test "the 129th list is refused, and one that gets no line is closed after a minute" {
  with_sixty_lessons(2048, start => {
    answers =
      tasks.map_index(129, i => { later(0.25 + F64(i) / 256.0, () => read_list("room-{i}")) })

    expect answers[128].text == padded("REFUSED busy")
    expect answers[0].text == sixty_lessons()
      and answers[0].lines_by_interval(start) == [6, 10, 10, 10, 10, 10, 5]
    expect answers[127].text.is_empty()

    // A request takes 50 ms to be sent.
    expect (answers[127].ended_at - answers[127].asked_at - 60_050).abs() <= 20
  })
}

test "a list's minute is by the clock, even if no interval begins in that time" {
  names = List.filled_by(10, i => "unit{i}")
  files = names.flat_map(name => flat_files(name, segment_ms: 90_000))
  with_lessons(1_000_000, files, interval: 90s, () => {
    scenarios.wait(1s)
    answer = read_list("a")
    expect answer.text == names[..6].map(name => padded("LESSON {name} 40 1128")).join("")
    expect answer.batches.all(((at, _)) => at - answer.asked_at < 100)
    expect (answer.ended_at - answer.asked_at - 60_050).abs() <= 20
  })
}

test "a room that stops reading its list holds up no other, and is closed in the end" {
  // This is more than the connection holds.
  names = List.filled_by(600, i => "unit{100 + i}")
  list = whole_list(names.map(name => "LESSON {name} 1 228"))
  with_lessons(1_000_000, names.flat_map(name => samples.files(name, [slide])), () => {
    first = write_bytes("stuck", "LIST\n", 500ms).bytes().utf8_lossy()
    asked = checkpoint().at
    expect read_list("reader").text == list and checkpoint().at - asked < 6000

    // Stet gives up on a write that its peer hasn't taken in half a minute.
    (silence, is_whole) = each((28_000, true), (35_000, false))
    scenarios.wait(Duration.from_ms(asked + silence - checkpoint().at))
    heard = first + read_list("stuck", "").text
    expect list.starts_with(heard) and (heard == list) == is_whole
  })
}
