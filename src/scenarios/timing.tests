// When intervals begin, however the server is held up or a room is late.
import sim
import tasks
import server/scenarios { close, write_bytes }
import ../classroom { Habits, Visit, ask, attend, never_confirmed }
import ../main { with_full_link, with_lessons, with_server }
import ../samples { slide }

with scenarios

test "segments come one interval apart" {
  with_server(() => {
    expect ask("a", "PLAY slides").starts_with("DUE 0 3 ")
    expect write_bytes("a", "", 1500ms).bytes().is_empty()
    expect write_bytes("a", "", 1s).bytes().starts_with("DUE 1 3 ")
  })
}

test "a long interval is kept too, and a room may be silent all through it" {
  files = samples.files("slow", [slide, slide], segment_ms: 90_000)
  with_lessons(2048, files, interval: 90s, () => {
    expect write_bytes("a", "PLAY slow\n", 91s).bytes().starts_with("DUE 0 2 ")
    expect write_bytes("a", "GOT 328\n", 89s).bytes().is_empty()
    expect write_bytes("a", "", 2s).bytes().starts_with("DUE 1 2 ")
  })
}

// ## A server that is held up

// Leaves no time to wait for a late room, so that on a full link it's cut off at once.
fn use_up_waiting() {
  rooms = ["silent-1", "silent-2"]
  _ = tasks.map(rooms, name => ask(name, "PLAY vowels"))
  expect write_bytes("silent-1", "", 5500ms).bytes().is_empty()
  scenarios.wait(1s)
  for name in rooms { close(name) }
}

test "however the server is held up, a receipt that reaches it in time counts" {
  set_time_limit(120s)
  with_server(() => {
    use_up_waiting()
    expect tasks
      .map(["a", "b"], name => ask(name, "PLAY vowels"))
      .all(line => line.starts_with("DUE 0 "))

    // `ask` returned just over 100 ms into the interval. On this full link, a late room is cut off.
    held_at = each(500ms, 1900ms, 1960ms)
    resumed_at = each(1970ms, 1990ms, 2000ms, 2020ms, 2300ms, 2600ms, 9s)
    scenarios.wait(held_at - 100ms)
    sim.set_max_delay(1ms)  // Any more could carry a receipt past the start.
    scenarios.main_host().pause(resumed_at - held_at)
    replies =
      simulate(only: [], () => tasks.map(["a", "b"], name => write_bytes(name, "GOT 428\n", 12s)))
    expect replies.all(reply => reply.bytes().starts_with("DUE 1 "))
  })
}

test "however the server is held up in a wait, a receipt that reaches it in time counts" {
  with_server(() => {
    _ = tasks.map(["a", "b"], name => ask(name, "PLAY vowels"))
    held_at = each(2500ms, 5900ms, 5960ms)
    resumed_at = each(5970ms, 5990ms, 6000ms, 6020ms, 6600ms, 12s)
    scenarios.wait(held_at - 100ms)
    sim.set_max_delay(1ms)  // Any more could carry a receipt past the wait's end.
    scenarios.main_host().pause(resumed_at - held_at)
    replies =
      simulate(only: [], () => tasks.map(["a", "b"], name => write_bytes(name, "GOT 428\n", 12s)))
    expect replies.all(reply => reply.bytes().starts_with("DUE 1 "))
  })
}

test "after a late start, rooms still have a whole interval to take their segments" {
  with_server(() => {
    use_up_waiting()
    rooms = ["a", "b"]
    _ = tasks.map(rooms, name => ask(name, "PLAY vowels"))
    scenarios.main_host().pause(2200ms)
    expect tasks.map(rooms, name => ask(name, "GOT 428")).all(line => line.starts_with("DUE 1 "))

    // This link takes nine tenths of an interval to carry its budget.
    scenarios.wait(1700ms)
    expect tasks.map(rooms, name => ask(name, "GOT 428")).all(line => line.starts_with("DUE 2 "))
  })
}

// ## Waiting for a late room

// Plays a room that confirms the last bytes of these segments so many milliseconds after they come,
// and a prompt one.
fn late_and_prompt(delays: [(Int, Int)], patience: Int = 60_000) -> (Visit, Visit) {
  tasks.all(
    () => attend("a", "PLAY flat", Habits { delays: Map.of_pairs(delays), patience }),
    () => attend("b", "PLAY flat"),
  )
}

test "on a full link, everyone waits for a late byte, and the wait isn't made up" {
  with_full_link(() => {
    (a, b) = late_and_prompt([(0, 2500)])
    for visit in [a, b] {
      expect visit.is_finished(40)
      expect visit.shows_at(1, 1.25) and visit.shows_at(2, 2.25) and visit.shows_at(39, 39.25)
    }
  })
}

test "after two intervals of waiting, the late room is cut off and the others go on" {
  with_full_link(() => {
    (a, b) = late_and_prompt([(0, never_confirmed)])
    expect a.shown().size == 1 and a.is_at(a.ended_at, 3.0)
    expect b.shows_at(1, 3.0) and b.shows_at(2, 4.0) and b.is_finished(40)
  })
}

test "a wait ends as soon as the late room hangs up" {
  with_full_link(() => {
    (_, b) = late_and_prompt([(0, never_confirmed)], patience: 3000)
    expect b.shows_at(1, 1.5) and b.shows_at(2, 2.5) and b.is_finished(40)
  })
}

test "a wait counts against the next 29 intervals, and no more" {
  with_full_link(() => {
    (segment, wait) = each((5, 0.5), (29, 0.5), (30, 2.0), (35, 2.0))
    (a, b) = late_and_prompt([(0, 5000), (segment, never_confirmed)])
    sent = F64(segment) + 1.5
    expect b.shows_at(segment, sent) and b.shows_at(segment + 1, sent + 1.0 + wait)
    expect a.shown().size == segment + 1 and a.is_at(a.ended_at, sent + 1.0 + wait)
  })
}

test "a wait renews neither the budget nor the allowance for refusals" {
  with_full_link(() => {
    _ = tasks.map(["a", "b"], name => ask(name, "PLAY flat"))
    replies = tasks.map_index(10, i => write_bytes("room-{i}", "PLAY grammar\n", 5500ms).bytes())
    expect replies.count(reply => not reply.is_empty()) == 8
    expect write_bytes("b", "", 100ms).bytes().is_empty()
  })
}

test "a room that catches up during a wait isn't late, so upgrades go on" {
  files = samples.files("steps", [[(896, 50)], slide])
  with_lessons(2048, files, () => {
    expect ask("a", "PLAY steps").starts_with("DUE 0 2 ")
    expect write_bytes("a", "", 3s).bytes().is_empty()
    (receipt, version) = each((1024, 1), (1023, 0))
    expect ask("a", "GOT {receipt}").starts_with("DUE 1 2 {version} ")
  })
}

type SegmentNumber = Int where 0 <= it < 39
type Quarters = Int where 0 <= it <= 13
type Lapses = List<(SegmentNumber, Quarters)> where it.size <= 5

test "a late room is waited for until two intervals in thirty are spent, and only then cut off" (
  lapses: Lapses,
) {
  // The extra 70 ms keeps a receipt from coming just as the time is up.
  delays = lapses.map(((segment, quarters)) => (Int(segment), 500 * quarters + 70))
  with_full_link(() => {
    (a, b) = late_and_prompt(delays)
    var waits = List<Int>(), cut_off_at: Int? = none
    for segment in 1..40 {
      wanted = if cut_off_at is none { Map.of_pairs(delays).get(segment - 1) else 0 } else { 0 }
      left = 4000 - waits.last_items(29).sum()
      if wanted - 2000 > left { cut_off_at = segment }
      waits.push((wanted - 2000).clamp(0, left))
      expect b.shows_at(segment, F64(segment) + F64(waits.sum()) / 2000.0)
    }

    expect b.is_finished(40) and a.shown().size == (cut_off_at else 40)
  })
}
