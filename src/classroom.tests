// A room for the tests that run the whole server. It plays a lesson or reads the list as a real one
// would, with habits of its own, and records what it hears. Times are in milliseconds.
import codec
import sha256
import server/scenarios { checkpoint, close, write_bytes }

// A write or a close takes this long to be sent, and a write returns this long after its reply.
const lead = 50
const quiet = 100

// It gives up if nothing comes for this long, which is longer than a pause may last.
const longest_silence = 700_000

// Sends a line, and returns the first line of the answer.
pub fn ask(connection: Str, line: Str) -> Text {
  write_bytes(connection, "{line}\n", 3s).bytes().first_items(128).utf8_lossy().trim()
}

pub fn padded(line: Str) -> Text { line + " ".repeat(127 - line.size) + "\n" }

// When some bytes arrived, and how many.
pub type Batch = (Int, Size)

// The bytes that arrived in each interval, from the one that begins at `start` to the last with
// any.
pub fn bytes_by_interval(batches: [Batch], start: Int) -> List<Int> {
  var received = List<Int>()
  for (at, bytes) in batches {
    // A batch that ends with a close, and the start itself, may be timed this much out.
    interval = (at - start + lead + quiet).floor_div(2000)
    received.grow_to(interval + 1, 0)
    received[interval] += bytes
  }

  received
}

// ## Playing a lesson

// A delay that outlasts any test.
pub const never_confirmed = 1_000_000

pub data Habits {
  // How long after a segment has come it confirms the last byte.
  delays: Map<Int, Int> = Map(),
  // How long it waits to confirm that byte before it hangs up instead.
  patience: Int = 60_000,
  // The most that it confirms in an interval.
  speed: Int = 1 << 40,
  // The lines that its teacher sends, in order, each so many intervals after the first segment.
  cues: List<(F64, Text)> = [],
}

pub data Piece {
  at: Int,
  is_due: Bool,
  segment: Int,
  version: Int,
  score: Int,
  offset: Int,
  length: Int,
}

pub data Visit {
  pieces: List<Piece> = [],
  batches: List<Batch> = [],
  last_words: Text = "",  // A line that wasn't a piece's.
  unconfirmed: Int = 0,
  ended_at: Int = 0,
}

pub fn Visit.shown(self) -> List<Piece> { @pieces.filter(piece => piece.is_due) }

pub fn Visit.versions(self) -> List<Int> { @shown().map(piece => piece.version) }

// Whether the server only closed the connection once it had all been confirmed.
pub fn Visit.is_finished(self, segments: Int) -> Bool {
  @shown().size == segments and @unconfirmed == 0 and @last_words.is_empty()
}

// Whether a time is this many intervals after the room's first segment, to within a hundredth.
pub fn Visit.is_at(self, time: Int, intervals: F64) -> Bool {
  (F64(time - @pieces[0].at) / 2000.0 - intervals).abs() <= 0.01
}

pub fn Visit.shows_at(self, segment: Int, intervals: F64) -> Bool {
  @shown().get(segment) is some(piece) and @is_at(piece.at, intervals)
}

// Each segment that it showed, and the interval in which it did, counting from its first.
pub fn Visit.timeline(self) -> List<(Int, Int)> {
  @shown().map(piece => {
    interval = (piece.at - @pieces[0].at + 1000) / 2000
    expect @is_at(piece.at, F64(interval))
    (piece.segment, interval)
  })
}

// The timeline of segments `first..=last`, if they play without a break from the interval `at`.
pub fn stretch(first: Int, last: Int, at: Int) -> List<(Int, Int)> {
  List.filled_by(last - first + 1, i => (first + i, at + i))
}

fn number(word: Str) -> Int { word.to_int() else panic("{word} isn't a number") }

// Checks that each piece joins up with those before it, and each segment against its checksum.
fn Visit.hear(edit self, edit held: Map<(Text, Text), List<u8>>, at: Int, batch: [u8]) {
  @batches.push((at, batch.size))
  @unconfirmed += batch.size
  var rest = batch
  while not rest.is_empty() {
    line = rest[..128].utf8_lossy()
    [kind, segment, _, version, score, offset, length, checksum] = line.words().list() else {
      expect rest.size == 128
      @last_words = line.trim()
      return
    }

    end = 128 + number(length)
    edit contents = held.get_or_insert((segment, version), [])
    expect number(offset) == contents.size
    contents.extend(rest[128..end])
    if kind == "DUE" { expect codec.hex(sha256.sha256(contents)) == checksum }
    @pieces.push(Piece {
      at,
      is_due: kind == "DUE",
      segment: number(segment),
      version: number(version),
      score: number(score),
      offset: number(offset),
      length: number(length),
    })

    rest = rest[end..]
  }
}

fn Visit.next_cue_at(self, cues: [(F64, Text)]) -> Int? {
  (intervals, _) = try cues.first()
  (try @pieces.first()).at + try (intervals * 2000.0).to_int()
}

pub fn attend(connection: Str, request: Str, habits: Habits = Habits {}) -> Visit {
  var visit = Visit {}, held = Map<(Text, Text), List<u8>>(), message = "{request}\n"
  var late_until = 0, will_hang_up = false, cues = copy habits.cues
  loop {
    time_left = max(late_until - lead - checkpoint().at, 0)
    var wait = if visit.unconfirmed > 0 { time_left } else { longest_silence }
    if visit.next_cue_at(cues) is some(at) {
      wait = min(wait, max(at - 2 * lead - checkpoint().at, 0))
    }

    reply = write_bytes(connection, message, Duration.from_ms(wait))
    now = checkpoint().at
    if not reply.bytes().is_empty() {
      visit.hear(edit held, now - quiet, reply.bytes())
      if visit.shown().last() is some(piece) and habits.delays.get(piece.segment) is some(delay) {
        late_until = max(late_until, piece.at + min(delay, habits.patience) - lead)
        will_hang_up = delay > habits.patience
      }
    }

    is_idle = visit.unconfirmed == 0 and visit.next_cue_at(cues) is none
    is_over = reply.is_closed() or is_idle or not visit.last_words.is_empty()
    if is_over or (will_hang_up and now >= late_until) {
      close(connection)
      visit.ended_at = now
      return visit
    }

    bytes = visit.unconfirmed - if now < late_until { 1 } else { 0 }
    if bytes > habits.speed { late_until = now + 2000 }
    visit.unconfirmed -= min(bytes, habits.speed)
    message = "GOT {min(bytes, habits.speed)}\n"
    while visit.next_cue_at(cues) is some(at) and now >= at - lead {
      (_, line) = cues.remove(0)
      message += "{line}\n"
      if line.starts_with("RESUME ") { held.clear() }
    }
  }
}

pub fn teach(connection: Str, request: Str, cues: [(F64, Text)]) -> Visit {
  attend(connection, request, Habits { cues })
}

// Runs a room this many intervals after the first segment of those that ask at once.
pub fn later<R: Owned>(intervals: F64, room: fn() -> R) -> R {
  scenarios.wait(Duration.from_ms(((1.0 + intervals) * 2000.0).to_int_clamped(0, 1 << 40) - 50))
  room()
}

// ## Asking for the list

pub fn whole_list(lines: [Text]) -> Text {
  lines.map(line => padded(line)).join("") + padded("END")
}

// What a room heard after it sent LIST.
pub data Answer { text: Text = "", batches: List<Batch> = [], asked_at: Int, ended_at: Int = 0 }

pub fn Answer.lines_by_interval(self, start: Int) -> List<Int> {
  bytes_by_interval(@batches, start).map(bytes => bytes / 128)
}

// Reads until the server closes the connection. To go on with an earlier list, send no request.
pub fn read_list(connection: Str, request: Str = "LIST\n") -> Answer {
  var answer = Answer { asked_at: checkpoint().at }, message: Text = request
  loop {
    reply = write_bytes(connection, replace(edit message, ""), 100s)
    answer.ended_at = checkpoint().at
    expect answer.ended_at - answer.asked_at < 600_000
    if not reply.bytes().is_empty() {
      answer.text += reply.bytes().utf8_lossy()
      answer.batches.push((answer.ended_at - quiet, reply.bytes().size))
    }

    if reply.is_closed() { return answer }
    expect not reply.bytes().is_empty()
  }
}
