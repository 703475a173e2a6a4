// These tests run the real main on a simulated network, disk and clock.
import sim
import tasks
import server/scenarios {
  checkpoint, close, run_command, send_sigterm, write_bytes, write_bytes_until, write_file,
}
import ./classroom {
  Habits, Visit, ask, attend, bytes_by_interval, later, never_confirmed, padded, read_list, stretch,
  teach, whole_list,
}
import ./samples {
  Scene, Script, close_view_files, flat_files, mouth, peak_files, ramp_files, slide,
}

with scenarios

// Without an `interval`, the server uses its default.
pub fn with_lessons(
  budget: Int,
  files: [(Text, List<u8>)],
  interval: Duration? = none,
  scenario: fn(),
) {
  var options = "--listen 127.0.0.1:8090 --lessons lessons --budget {budget}"
  if interval is some(given) { options += " --interval {given.ms()}ms" }
  scenarios.run(
    main,
    settings: options.words().list(),
    files: files.map(file => (file.0[..], file.1[..])),
    scenario,
  )
}

// The scenario writes the lessons and starts the server itself.
pub fn before_startup(scenario: fn()) { scenarios.run(main, autostart: false, scenario) }

pub fn with_server(scenario: fn()) {
  files = samples.files("slides", [slide, slide, slide])
    + samples.files("vowels", [mouth, mouth, mouth])
    + samples.files("dialogue", [slide, slide, slide, slide, slide, mouth])
  with_lessons(2048, files, scenario)
}

// Two classes that play this lesson fill the link exactly.
pub fn with_full_link(scenario: fn()) { with_lessons(3280, flat_files(), scenario) }

pub fn with_close_view(scenario: fn()) {
  with_lessons(201_024, close_view_files(apart: true), scenario)
}

pub fn with_ramp(scenario: fn()) { with_lessons(11_024, ramp_files(), scenario) }

test "a class gets its segments, from the one that it asks for" {
  with_server(() => {
    reply = write_bytes("a", "PLAY slides 2\n", 3s)
    expect reply.bytes().starts_with("DUE 2 3 1 95 0 200 ")
    expect reply.bytes()[128..] == samples.contents(200)
  })
}

test "a class ends once it has confirmed its last byte" {
  with_server(() => {
    expect ask("a", "PLAY slides 2").starts_with("DUE 2 3 ")
    expect not write_bytes("a", "GOT 300\n", 1s).is_closed()
    expect write_bytes("a", "GOT 28\n", 1s).is_closed()
  })
}

test "a class that hangs up, lies or goes silent gives its share back" {
  with_server(() => {
    _ = tasks.map(["a", "b"], name => ask(name, "PLAY vowels"))
    _ = write_bytes("b", "GOT 428\n", 100ms)
    expect ask("c", "PLAY vowels") == "REFUSED link_full"
    match each(0..4) {
      0 => close("a")
      1 => expect write_bytes("a", "GOT 429\n", 100ms).is_closed()
      2 => expect write_bytes("a", "PLAY slides\n", 100ms).is_closed()
      // It's waited for.
      else => expect write_bytes_until("a", "", 5s + 4s, _ => false).is_closed()
    }

    // The other class keeps up, so it takes no more than its basic versions.
    _ = write_bytes("b", "GOT {write_bytes("b", "", 100ms).bytes().size}\n", 100ms)
    expect ask("d", "PLAY vowels").starts_with("DUE 0 3 ")
  })
}

test "a class that hangs up or lies before it starts gives its share back at once" {
  with_server(() => {
    _ = tasks.map(["a", "b"], name => write_bytes(name, "PLAY vowels\n", 100ms))
    if each(true, false) {
      close("a")
    } else {
      expect write_bytes("a", "GOT 1\n", 100ms).is_closed()
    }

    expect ask("c", "PLAY vowels").starts_with("DUE 0 3 ")
  })
}

test "a shutdown doesn't wait for a class to finish" {
  with_server(() => {
    expect ask("a", "PLAY slides").starts_with("DUE 0 3 ")
    since = checkpoint()
    send_sigterm()
    expect since.exit_codes() == [0]
    expect checkpoint().at - since.at < 1000
  })
}

test "a shutdown doesn't wait for a late room" {
  with_server(() => {
    _ = tasks.map(["a", "b"], name => ask(name, "PLAY vowels"))
    scenarios.wait(2500ms)
    since = checkpoint()
    send_sigterm()
    expect since.exit_codes() == [0] and checkpoint().at - since.at < 1000
  })
}

test "segments come one interval apart" {
  with_server(() => {
    expect ask("a", "PLAY slides").starts_with("DUE 0 3 ")
    expect write_bytes("a", "", 1500ms).bytes().is_empty()
    expect write_bytes("a", "", 1s).bytes().starts_with("DUE 1 3 ")
  })
}

// Leaves no time to wait for a late room, so that on a full link it's cut off at once.
fn use_up_waiting() {
  rooms = ["silent-1", "silent-2"]
  _ = tasks.map(rooms, name => ask(name, "PLAY vowels"))
  expect write_bytes("silent-1", "", 5500ms).bytes().is_empty()
  scenarios.wait(1s)
  for name in rooms { close(name) }
}

test "however the server is held up, a receipt that reaches it in time counts" {
  with_server(() => {
    use_up_waiting()
    expect tasks
      .map(["a", "b"], name => ask(name, "PLAY vowels"))
      .all(line => line.starts_with("DUE 0 "))

    // `ask` returned just over 100 ms into the interval. On this full link, a late room is cut off.
    held_at = each(500ms, 1900ms, 1960ms)
    resumed_at = each(1970ms, 1990ms, 2000ms, 2020ms, 2300ms, 2600ms, 9s)
    scenarios.wait(held_at - 100ms)
    sim.set_max_delay(1ms)  // Any more could carry a receipt past the start.
    scenarios.main_host().pause(resumed_at - held_at)
    replies =
      simulate(only: [], () => tasks.map(["a", "b"], name => write_bytes(name, "GOT 428\n", 12s)))
    expect replies.all(reply => reply.bytes().starts_with("DUE 1 "))
  })
}

test "however the server is held up in a wait, a receipt that reaches it in time counts" {
  with_server(() => {
    _ = tasks.map(["a", "b"], name => ask(name, "PLAY vowels"))
    held_at = each(2500ms, 5900ms, 5960ms)
    resumed_at = each(5970ms, 5990ms, 6000ms, 6020ms, 6600ms, 12s)
    scenarios.wait(held_at - 100ms)
    sim.set_max_delay(1ms)  // Any more could carry a receipt past the wait's end.
    scenarios.main_host().pause(resumed_at - held_at)
    replies =
      simulate(only: [], () => tasks.map(["a", "b"], name => write_bytes(name, "GOT 428\n", 12s)))
    expect replies.all(reply => reply.bytes().starts_with("DUE 1 "))
  })
}

test "after a late start, rooms still have a whole interval to take their segments" {
  with_server(() => {
    use_up_waiting()
    rooms = ["a", "b"]
    _ = tasks.map(rooms, name => ask(name, "PLAY vowels"))
    scenarios.main_host().pause(2200ms)
    expect tasks.map(rooms, name => ask(name, "GOT 428")).all(line => line.starts_with("DUE 1 "))

    // This link takes nine tenths of an interval to carry its budget.
    scenarios.wait(1700ms)
    expect tasks.map(rooms, name => ask(name, "GOT 428")).all(line => line.starts_with("DUE 2 "))
  })
}

test "a long interval is kept too, and a room may be silent all through it" {
  files = samples.files("slow", [slide, slide], segment_ms: 90_000)
  with_lessons(2048, files, interval: 90s, () => {
    expect write_bytes("a", "PLAY slow\n", 91s).bytes().starts_with("DUE 0 2 ")
    expect write_bytes("a", "GOT 328\n", 89s).bytes().is_empty()
    expect write_bytes("a", "", 2s).bytes().starts_with("DUE 1 2 ")
  })
}

test "of the classes that ask at once, only those that fit are admitted" {
  with_server(() => {
    replies = simulate(only: [], () => tasks.map_index(4, i => ask("room-{i}", "PLAY vowels")))
    expect replies.count(reply => reply.starts_with("DUE 0 ")) == 2
    expect replies.count(reply => reply == "REFUSED link_full") == 2
  })
}

test "a new class is refused if it could only start by cutting off one that's playing" {
  with_server(() => {
    // These 328 bytes stay unconfirmed, which leaves space for one of the two new classes.
    expect ask("a", "PLAY slides").starts_with("DUE 0 3 1 ")
    asked = checkpoint().at
    _ = write_bytes("b", "PLAY vowels\n", 100ms)
    expect ask("c", "PLAY slides") == "REFUSED link_full"
    expect checkpoint().at - asked <= 2010  // Nobody waits for a new class's sake.
    expect write_bytes("b", "", 100ms).bytes().starts_with("DUE 0 3 0 ")
    expect write_bytes("a", "", 100ms).bytes().starts_with("DUE 1 3 0 ")
  })
}

test "refusals of every kind share an interval's allowance, and the rest wait for the next" {
  with_server(() => {
    _ = tasks.map(["a", "b"], name => ask(name, "PLAY vowels"))
    _ = tasks.map(["a", "b"], name => write_bytes(name, "GOT 428\n", 1ms))
    request = each("PLAY grammar", "PLAY slides 3", "PLAY vowels", "STOP", "x".repeat(600))
    replies = tasks.map_index(10, i => {
      write_bytes("room-{i}", if i % 2 == 0 { "PLAY grammar\n" } else { "{request}\n" }, 1s).bytes()
    })

    expect replies.count(reply => not reply.is_empty()) == 8
    for i, reply in replies {
      line = if reply.is_empty() { write_bytes("room-{i}", "", 2s).bytes() } else { reply }
      expect line.starts_with("REFUSED") and line.size == 128
    }
  })
}

test "in a flood, a refusal waits for a minute, and then its connection closes in silence" {
  with_server(() => {
    expect ask("a", "PLAY slides 2").starts_with("DUE 2 ")
    replies = tasks.map_index(260, i => write_bytes("room-{i}", "PLAY grammar\n", 61s))
    expect replies.all(reply => reply.is_closed())
    expect replies.count(reply => not reply.bytes().is_empty()) == 8 * 31
  })
}

test "a request that can't be met is refused" {
  with_server(() => {
    expect ask("a", "PLAY grammar") == "REFUSED no_such_lesson"
    expect ask("b", "PLAY slides 3") == "REFUSED no_such_segment"
    expect ask("c", "STOP") == "REFUSED bad_request"
    expect ask("d", "PLAY {"x".repeat(600)}") == "REFUSED bad_request"
    expect ask("e", "PLAY {"x".repeat(507)}") == "REFUSED no_such_lesson"
    expect ask("f", "PLAY {"x".repeat(508)}") == "REFUSED bad_request"
  })
}

test "a broken lesson is left out, and the server doesn't start with none" {
  before_startup(() => {
    for (path, contents) in samples.files("slides", [slide]) { write_file(path, contents) }

    manifest = scenarios.read_file("lessons/slides/lesson.json") else panic("it was just written")
    (good, bad, reason) = each(
      (`"bytes":100`, `"bytes":101`, "size and checksum"),
      ("100.bin", "../100.bin", "isn't inside its folder"),
      ("100.bin", "./a/../../100.bin", "isn't inside its folder"),
      ("100.bin", "/100.bin", "isn't inside its folder"),
      ("100.bin", "gone.bin", "gone.bin"),
      ("2000", "4000", "isn't the interval"),
      (`"score":90`, `"score":-1`, "score"),
      ("[[", "[[],[", "segments[0]"),
    )
    write_file("lessons/slides/lesson.json", manifest.replace(good, bad))
    result = run_command("--listen 127.0.0.1:8090 --lessons lessons --budget 2048")
    expect result.exit_code == 1
    expect result.stderr.contains(reason) and result.stderr.contains("no lesson to play")
  })
}

test "a manifest may spell a file's path in any of the usual ways" {
  before_startup(() => {
    for (path, contents) in samples.files("slides", [slide]) { write_file(path, contents) }

    write_file("lessons/slides/low/100.bin", samples.contents(100))
    manifest = scenarios.read_file("lessons/slides/lesson.json") else panic("it was just written")
    spelling = each("./100.bin", "low/100.bin", "low//100.bin", "./low/./100.bin")
    write_file("lessons/slides/lesson.json", manifest.replace("100.bin", spelling))
    scenarios.start(["--listen", "127.0.0.1:8090", "--lessons", "lessons", "--budget", "2048"])
    expect ask("a", "PLAY slides").starts_with("DUE 0 1 ")
  })
}

test "a budget or an interval that's too small is a bad option" {
  before_startup(() => {
    options = each("--budget 2047", "--budget 2048 --interval 0s")
    expect run_command("--listen 127.0.0.1:8090 --lessons lessons {options}").exit_code == 2
  })
}

test "two rooms play at once within the budget, and the difficult scene gets a head start" {
  with_server(() => {
    start = checkpoint().at
    visits = simulate(
      only: [],
      () => tasks.map(["slides", "dialogue"], name => attend(name, "PLAY {name}")),
    )
    expect visits[0].shown().map(piece => piece.score) == [95, 95, 95]
    expect visits[1].shown().map(piece => piece.score) == [95, 95, 95, 95, 95, 80]

    received = bytes_by_interval(visits.flat_map(visit => visit.batches), start)
    expect received.all(bytes => bytes <= 1024)
  })
}

// ## Waiting for a late room

// Plays a room that confirms the last bytes of these segments so many milliseconds after they come,
// and a prompt one.
fn late_and_prompt(delays: [(Int, Int)], patience: Int = 60_000) -> (Visit, Visit) {
  tasks.all(
    () => attend("a", "PLAY flat", Habits { delays: Map.of_pairs(delays), patience }),
    () => attend("b", "PLAY flat"),
  )
}

test "on a full link, everyone waits for a late byte, and the wait isn't made up" {
  with_full_link(() => {
    (a, b) = late_and_prompt([(0, 2500)])
    for visit in [a, b] {
      expect visit.is_finished(40)
      expect visit.shows_at(1, 1.25) and visit.shows_at(2, 2.25) and visit.shows_at(39, 39.25)
    }
  })
}

test "after two intervals of waiting, the late room is cut off and the others go on" {
  with_full_link(() => {
    (a, b) = late_and_prompt([(0, never_confirmed)])
    expect a.shown().size == 1 and a.is_at(a.ended_at, 3.0)
    expect b.shows_at(1, 3.0) and b.shows_at(2, 4.0) and b.is_finished(40)
  })
}

test "a wait ends as soon as the late room hangs up" {
  with_full_link(() => {
    (_, b) = late_and_prompt([(0, never_confirmed)], patience: 3000)
    expect b.shows_at(1, 1.5) and b.shows_at(2, 2.5) and b.is_finished(40)
  })
}

test "a wait counts against the next 29 intervals, and no more" {
  with_full_link(() => {
    (segment, wait) = each((5, 0.5), (29, 0.5), (30, 2.0), (35, 2.0))
    (a, b) = late_and_prompt([(0, 5000), (segment, never_confirmed)])
    sent = F64(segment) + 1.5
    expect b.shows_at(segment, sent) and b.shows_at(segment + 1, sent + 1.0 + wait)
    expect a.shown().size == segment + 1 and a.is_at(a.ended_at, sent + 1.0 + wait)
  })
}

test "a wait renews neither the budget nor the allowance for refusals" {
  with_full_link(() => {
    _ = tasks.map(["a", "b"], name => ask(name, "PLAY flat"))
    replies = tasks.map_index(10, i => write_bytes("room-{i}", "PLAY grammar\n", 5500ms).bytes())
    expect replies.count(reply => not reply.is_empty()) == 8
    expect write_bytes("b", "", 100ms).bytes().is_empty()
  })
}

test "a room that catches up during a wait isn't late, so upgrades go on" {
  files = samples.files("steps", [[(896, 50)], slide])
  with_lessons(2048, files, () => {
    expect ask("a", "PLAY steps").starts_with("DUE 0 2 ")
    expect write_bytes("a", "", 3s).bytes().is_empty()
    (receipt, version) = each((1024, 1), (1023, 0))
    expect ask("a", "GOT {receipt}").starts_with("DUE 1 2 {version} ")
  })
}

type SegmentNumber = Int where 0 <= it < 39
type Quarters = Int where 0 <= it <= 13
type Lapses = List<(SegmentNumber, Quarters)> where it.size <= 5

test "a late room is waited for until two intervals in thirty are spent, and only then cut off" (
  lapses: Lapses,
) {
  // The extra 70 ms keeps a receipt from coming just as the time is up.
  delays = lapses.map(((segment, quarters)) => (Int(segment), 500 * quarters + 70))
  with_full_link(() => {
    (a, b) = late_and_prompt(delays)
    var waits = List<Int>(), cut_off_at: Int? = none
    for segment in 1..40 {
      wanted = if cut_off_at is none { Map.of_pairs(delays).get(segment - 1) else 0 } else { 0 }
      left = 4000 - waits.last_items(29).sum()
      if wanted - 2000 > left { cut_off_at = segment }
      waits.push((wanted - 2000).clamp(0, left))
      expect b.shows_at(segment, F64(segment) + F64(waits.sum()) / 2000.0)
    }

    expect b.is_finished(40) and a.shown().size == (cut_off_at else 40)
  })
}
