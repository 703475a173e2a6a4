// Files that go bad, before the server starts or while it runs.
import tasks
import server/scenarios { checkpoint, write_bytes, write_bytes_until, write_file }
import ../classroom { ask, attend, bytes_by_interval, later, padded }
import ../main { before_startup, with_close_view, with_lessons, with_ramp, with_server }
import ../samples { Scene, Script, mouth, slide }

with scenarios

// Spoils a file in each of the ways that it could be spoiled while the server runs.
fn damage(path: Str) {
  contents = scenarios.read_file_bytes(path) else panic("there is no {path}")
  last = contents.size - 1
  match each(0..5) {
    0 => write_file(path, contents.reversed())
    1 => write_file(path, contents[..last] + [contents[last] ^ 1])
    2 => write_file(path, contents[..last])
    3 => write_file(path, contents + [0])
    else => scenarios.remove_file(path)
  }
}

test "a lesson with a space in its name, or any damaged version, doesn't keep the others out" {
  before_startup(() => {
    for name in ["a b", "damaged", "whole"] {
      for (path, contents) in samples.files(name, [slide, mouth]) { write_file(path, contents) }
    }

    damage("lessons/damaged/{each(100, 2000)}.bin")
    since = checkpoint()
    scenarios.start(["--listen", "127.0.0.1:8090", "--lessons", "lessons", "--budget", "2048"])
    expect since.log_lines().count(line => line.contains("left out the lesson")) == 2
    expect ask("a", "PLAY damaged") == "REFUSED no_such_lesson"
    expect ask("b", "PLAY whole").starts_with("DUE 0 2 ")
  })
}

// ## Small files

test "a file that has changed since the server started isn't sent" {
  with_server(() => {
    damage("lessons/slides/200.bin")
    reply = write_bytes("a", "PLAY slides\n", 3s).bytes()
    expect reply.starts_with("DUE 0 3 0 90 0 100 ") and reply[128..] == samples.contents(100)

    // The bytes that were never sent can't be confirmed.
    expect write_bytes("a", "GOT 229\n", 1s).is_closed()
  })
}

test "a file is checked again each time that it's sent" {
  with_server(() => {
    expect ask("a", "PLAY slides").starts_with("DUE 0 3 1 ")
    damage("lessons/slides/200.bin")
    expect ask("a", "GOT 328").starts_with("DUE 1 3 0 ")
  })
}

test "a damaged file isn't sent ahead either" {
  with_server(() => {
    damage("lessons/dialogue/1000.bin")
    reply = write_bytes("a", "PLAY dialogue 3\n", 3s).bytes()
    expect reply.starts_with("DUE 3 6 1 95 0 200 ") and reply.size == 328
    expect ask("a", "GOT 328").starts_with("DUE 4 6 1 ")
  })
}

test "a damaged basic version ends the class, but is tried again for the next" {
  with_server(() => {
    damage("lessons/slides/100.bin")
    scenarios.remove_file("lessons/slides/200.bin")
    expect write_bytes("a", "PLAY slides\n", 3s).bytes() == padded("DAMAGED 0").bytes

    // Nothing follows, and a room that doesn't hang up is cut off.
    rest = write_bytes_until("a", "GOT 128\n", 12s, _ => false)
    expect rest.bytes().is_empty() and rest.is_closed()

    for size in [100, 200] {
      write_file("lessons/slides/{size}.bin", samples.contents(size))
    }

    expect ask("b", "PLAY slides").starts_with("DUE 0 3 0 ")
  })
}

// ## What a class shows in place of a damaged upgrade

test "a damaged upgrade is replaced by the basic version, and the next class gets the next best" {
  with_close_view(() => {
    write_file("lessons/close_view/3-50000.bin", "overwritten")
    since = checkpoint()
    for replacement in [0, 1] {
      visit = attend("a", "PLAY close_view")
      expect visit.versions() == List.filled_by(20, at => if at == 3 { replacement } else { 2 })
      expect visit.shows_at(3, 3.0) and visit.is_finished(20)
    }

    expect since.log_lines().count(line => line.contains("3-50000.bin")) == 1
  })
}

test "segments that share a missing file each lose their upgrade, and only those that found it so" {
  scene: Scene = [(1000, 30), (4000, 60)]
  with_lessons(1_000_000, samples.files("twice", List.filled(3, scene)), () => {
    scenarios.remove_file("lessons/twice/4000.bin")
    since = checkpoint()
    expect attend("a", "PLAY twice 1").shown().map(piece => (piece.segment, piece.version))
      == [(1, 0), (2, 0)]

    write_file("lessons/twice/4000.bin", samples.contents(4000))
    expect attend("b", "PLAY twice").versions() == [1, 0, 0]
    logged = since.log_lines().filter(line => line.contains("4000.bin"))
    expect logged.size == 2 and logged[0].contains("segment 1") and logged[1].contains("segment 2")
  })
}

test "a loan from a damaged upgrade is dropped, and only a bad basic version ends the class" {
  with_ramp(() => {
    write_file("lessons/ramp/5-12000.bin", "overwritten")
    is_basic_bad = each(false, true)
    if is_basic_bad { write_file("lessons/ramp/5-1000.bin", "overwritten") }
    visit = attend("a", "PLAY ramp")
    expect visit.pieces.all(piece => piece.is_due and piece.version == 0)
    if is_basic_bad {
      expect visit.pieces.size == 5 and visit.last_words == "DAMAGED 5"
    } else {
      expect visit.is_finished(6)
    }
  })
}

type Hits = List<(u8, u8)> where it.size <= 6

test "whichever upgrades go bad, classes that play at once all finish within the budget" (
  script: Script,
  hits: Hits,
) {
  steep: Scene = [(20, 30), (900, 60), (4000, 80)]
  scenes = script.map(kind => [slide, mouth, steep][kind])
  with_lessons(4024, samples.files("drawn", scenes, apart: true), () => {
    for (segment, upgrade) in hits {
      at = segment % scenes.size
      (bytes, _) = scenes[at][1 + upgrade % (scenes[at].size - 1)]
      write_file("lessons/drawn/{at}-{bytes}.bin", samples.contents(bytes).reversed())
    }

    visits = tasks.map(["a", "b"], name => attend(name, "PLAY drawn"))
    for visit in visits {
      expect visit.is_finished(scenes.size)
      for at in 0..scenes.size { expect visit.shows_at(at, F64(at)) }
    }

    received = bytes_by_interval(visits.flat_map(visit => visit.batches), visits[0].pieces[0].at)
    expect received.all(bytes => bytes <= 3000)
  })
}

test "an upgrade that goes bad after some of it was lent is replaced by the whole basic version" {
  with_ramp(() => {
    (visit, _) = tasks.all(
      () => attend("a", "PLAY ramp 0 4000"),
      () => {
        scenarios.wait(each(3s, 11s))
        write_file("lessons/ramp/5-12000.bin", "overwritten")
      },
    )
    expect not visit.pieces[1].is_due
    expect visit.versions() == List.filled(6, 0) and visit.is_finished(6)
  })
}

// ## Large files, which are checked in blocks

// Just over two blocks. With this limit, a room is lent 100,000 bytes of it in each interval.
const large_size = 530_000
const large_path = "lessons/large/530000.bin"
const large_request = "PLAY large 0 101256"

fn with_large_scene(scenario: fn()) {
  (quiet, steep): (Scene, Scene) = ([(1000, 90)], [(1000, 30), (large_size, 80)])
  with_lessons(2_000_000, samples.files("large", List.filled(5, quiet) + [steep]), scenario)
}

test "a large file's pieces join up, wherever they begin and end" {
  with_large_scene(() => {
    // A loan that ends just before a block does, with it, or just after, and one piece for it all.
    limits = [263_399, 263_400, 263_401, 101_256, 1_000_000]
    for visit in tasks.map(limits, limit => attend("room-{limit}", "PLAY large 0 {limit}")) {
      expect visit.versions() == [0, 0, 0, 0, 0, 1] and visit.is_finished(6)
    }
  })
}

test "a file of just one block is lent in the same pieces as one that's a byte larger" {
  (size, second_loan) = each((262_144, 61_016), (262_145, 61_017))
  (quiet, steep): (Scene, Scene) = ([(1000, 90)], [(1000, 30), (size, 80)])
  with_lessons(1_000_000, samples.files("edge", List.filled(3, quiet) + [steep]), () => {
    visit = attend("a", "PLAY edge 0 101256")
    expect visit.is_finished(4)
    expect visit.pieces.map(piece => {
      (piece.is_due, piece.segment, piece.version, piece.score, piece.offset, piece.length)
    })
      == [
        (true, 0, 0, 90, 0, 1000),
        (false, 3, 1, 80, 0, 100_000),
        (true, 1, 0, 90, 0, 1000),
        (false, 3, 1, 80, 100_000, second_loan),
        (true, 2, 0, 90, 0, 1000),
        (true, 3, 1, 80, 100_000 + second_loan, 101_128),
      ]
  })
}

test "damage anywhere in a large file withdraws it at once, and a good copy doesn't" {
  with_large_scene(() => {
    var contents = samples.contents(large_size)
    bad_byte: Int? = each(0, large_size - 1, none)
    if bad_byte is some(at) { contents[at] ^= 1 }
    (visit, _) = tasks.all(
      () => attend("a", large_request),
      () => later(1.5, () => write_file(large_path, contents)),
    )
    expect visit.is_finished(6)
    expect (visit.pieces.count(piece => not piece.is_due), visit.versions()[5])
      == if bad_byte is none { (5, 1) } else { (2, 0) }
  })
}

test "damage that leaves no trace on a large file is found before it's sent" {
  with_large_scene(() => {
    (bad_byte, loans) = each((299_999, 2), (large_size - 1, 5))
    since = checkpoint()
    (visit, _) = tasks.all(
      () => attend("a", large_request),
      () => later(1.5, () => scenarios.main_host().edit_disk(disk => {
        edit contents = disk.files.get(large_path) else panic("it's in the lesson")
        contents[bad_byte] ^= 1
      })),
    )
    expect visit.pieces.count(piece => not piece.is_due) == loans
    expect visit.versions() == List.filled(6, 0) and visit.is_finished(6)
    expect since.log_lines().count(line => line.contains("530000.bin")) == 1
  })
}
