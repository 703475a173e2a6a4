// Classes that start, play and end, and requests that are refused.
import tasks
import server/scenarios { checkpoint, close, write_bytes, write_bytes_until }
import ../classroom { ask, attend, bytes_by_interval }
import ../main { with_server }
import ../samples

with scenarios

test "a class gets its segments, from the one that it asks for" {
  with_server(() => {
    reply = write_bytes("a", "PLAY slides 2\n", 3s)
    expect reply.bytes().starts_with("DUE 2 3 1 95 0 200 ")
    expect reply.bytes()[128..] == samples.contents(200)
  })
}

test "two rooms play at once within the budget, and the difficult scene gets a head start" {
  with_server(() => {
    start = checkpoint().at
    visits = simulate(
      only: [],
      () => tasks.map(["slides", "dialogue"], name => attend(name, "PLAY {name}")),
    )
    expect visits[0].shown().map(piece => piece.score) == [95, 95, 95]
    expect visits[1].shown().map(piece => piece.score) == [95, 95, 95, 95, 95, 80]

    received = bytes_by_interval(visits.flat_map(visit => visit.batches), start)
    expect received.all(bytes => bytes <= 1024)
  })
}

test "a class ends once it has confirmed its last byte" {
  with_server(() => {
    expect ask("a", "PLAY slides 2").starts_with("DUE 2 3 ")
    expect not write_bytes("a", "GOT 300\n", 1s).is_closed()
    expect write_bytes("a", "GOT 28\n", 1s).is_closed()
  })
}

test "a class that hangs up, lies or goes silent gives its share back" {
  with_server(() => {
    _ = tasks.map(["a", "b"], name => ask(name, "PLAY vowels"))
    _ = write_bytes("b", "GOT 428\n", 100ms)
    expect ask("c", "PLAY vowels") == "REFUSED link_full"
    match each(0..4) {
      0 => close("a")
      1 => expect write_bytes("a", "GOT 429\n", 100ms).is_closed()
      2 => expect write_bytes("a", "PLAY slides\n", 100ms).is_closed()
      // It's waited for.
      else => expect write_bytes_until("a", "", 5s + 4s, _ => false).is_closed()
    }

    // The other class keeps up, so it takes no more than its basic versions.
    _ = write_bytes("b", "GOT {write_bytes("b", "", 100ms).bytes().size}\n", 100ms)
    expect ask("d", "PLAY vowels").starts_with("DUE 0 3 ")
  })
}

test "a class that hangs up or lies before it starts gives its share back at once" {
  with_server(() => {
    _ = tasks.map(["a", "b"], name => write_bytes(name, "PLAY vowels\n", 100ms))
    if each(true, false) {
      close("a")
    } else {
      expect write_bytes("a", "GOT 1\n", 100ms).is_closed()
    }

    expect ask("c", "PLAY vowels").starts_with("DUE 0 3 ")
  })
}

// ## Refusals

test "a request that can't be met is refused" {
  with_server(() => {
    expect ask("a", "PLAY grammar") == "REFUSED no_such_lesson"
    expect ask("b", "PLAY slides 3") == "REFUSED no_such_segment"
    expect ask("c", "STOP") == "REFUSED bad_request"
    expect ask("d", "PLAY {"x".repeat(600)}") == "REFUSED bad_request"
    expect ask("e", "PLAY {"x".repeat(507)}") == "REFUSED no_such_lesson"
    expect ask("f", "PLAY {"x".repeat(508)}") == "REFUSED bad_request"
  })
}

test "of the classes that ask at once, only those that fit are admitted" {
  with_server(() => {
    replies = simulate(only: [], () => tasks.map_index(4, i => ask("room-{i}", "PLAY vowels")))
    expect replies.count(reply => reply.starts_with("DUE 0 ")) == 2
    expect replies.count(reply => reply == "REFUSED link_full") == 2
  })
}

test "a new class is refused if it could only start by cutting off one that's playing" {
  with_server(() => {
    // These 328 bytes stay unconfirmed, which leaves space for one of the two new classes.
    expect ask("a", "PLAY slides").starts_with("DUE 0 3 1 ")
    asked = checkpoint().at
    _ = write_bytes("b", "PLAY vowels\n", 100ms)
    expect ask("c", "PLAY slides") == "REFUSED link_full"
    expect checkpoint().at - asked <= 2010  // Nobody waits for a new class's sake.
    expect write_bytes("b", "", 100ms).bytes().starts_with("DUE 0 3 0 ")
    expect write_bytes("a", "", 100ms).bytes().starts_with("DUE 1 3 0 ")
  })
}

test "refusals of every kind share an interval's allowance, and the rest wait for the next" {
  with_server(() => {
    _ = tasks.map(["a", "b"], name => ask(name, "PLAY vowels"))
    _ = tasks.map(["a", "b"], name => write_bytes(name, "GOT 428\n", 1ms))
    request = each("PLAY grammar", "PLAY slides 3", "PLAY vowels", "STOP", "x".repeat(600))
    replies = tasks.map_index(10, i => {
      write_bytes("room-{i}", if i % 2 == 0 { "PLAY grammar\n" } else { "{request}\n" }, 1s).bytes()
    })

    expect replies.count(reply => not reply.is_empty()) == 8
    for i, reply in replies {
      line = if reply.is_empty() { write_bytes("room-{i}", "", 2s).bytes() } else { reply }
      expect line.starts_with("REFUSED") and line.size == 128
    }
  })
}

test "in a flood, a refusal waits for a minute, and then its connection closes in silence" {
  with_server(() => {
    expect ask("a", "PLAY slides 2").starts_with("DUE 2 ")
    replies = tasks.map_index(260, i => write_bytes("room-{i}", "PLAY grammar\n", 61s))
    expect replies.all(reply => reply.is_closed())
    expect replies.count(reply => not reply.bytes().is_empty()) == 8 * 31
  })
}
