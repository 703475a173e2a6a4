// What rooms and the server say to each other. README.md describes it for a client's author.
import ./lesson { Lesson }

// Every line that the server sends is padded to this size, so a plan knows its exact cost.
pub const line_size = 128

pub const max_request_size = 512

// A lesson with a longer name isn't listed, since its line might not fit.
pub const max_listed_name = 100

// This is far more than any link carries, so a larger limit means just the same.
pub const no_limit: Size = 1 << 56

// `limit` is the bytes that the room asks to be sent at most in an interval, lines included. That
// should be less than its connection carries, to leave time for its receipts.
pub data Request { lesson_name: Text, first_segment: Size, limit: Size = no_limit }

// A lesson in the list. `least_limit` is the smallest limit with which all of it can be played.
pub data Listing { name: Text, segments: Size, least_limit: Size }

// What a teacher may ask for, once the class has started.
pub type Control = pause | resume | jump(segment: Size)

pub type Refusal = bad_request | no_such_lesson | no_such_segment | too_slow | link_full | busy

// Some bytes of one version of a segment. A due piece completes the version that the room should
// show, and may be empty. The others are sent ahead, for the room to keep.
pub data Piece { is_due: Bool, segment: Size, version: Size, offset: Size, length: Size }

// What a piece takes from the budget.
pub fn Piece.cost(self) -> Size { line_size + @length }

pub fn parse_request(line: [u8]) -> Request? {
  match (try line.utf8()).words().list() {
    ["PLAY", lesson_name] => Request { lesson_name, first_segment: 0 }
    ["PLAY", lesson_name, first] => {
      Request { lesson_name, first_segment: try Size.of(try first.parse_digits(10)) }
    }
    ["PLAY", lesson_name, first, bytes] => {
      limit = try bytes.bytes.parse_size_clamped()
      if limit == 0 { return none }
      Request { lesson_name, first_segment: try Size.of(try first.parse_digits(10)), limit }
    }
    else => none
  }
}

pub fn is_list_request(line: [u8]) -> Bool {
  line.utf8() is some(text) and text.words().list() is ["LIST"]
}

// Returns how many more bytes a room says that it has received.
pub fn parse_receipt(line: [u8]) -> Size? {
  ["GOT", count] = (try line.utf8()).words().list() else return none
  Size.of(try count.parse_digits(10))
}

pub fn parse_control(line: [u8]) -> Control? {
  match (try line.utf8()).words().list() {
    ["PAUSE"] => :pause
    ["RESUME"] => :resume
    ["RESUME", segment] => :jump(try Size.of(try segment.parse_digits(10)))
    else => none
  }
}

// The line that comes before a piece's bytes.
pub fn piece_line(lesson: Lesson, piece: Piece) -> Text {
  version = lesson.segments[piece.segment].versions[piece.version]
  place = "{piece.segment} {lesson.segments.size} {piece.version}"
  kind = if piece.is_due { "DUE" } else { "AHEAD" }
  padded("{kind} {place} {version.score} {piece.offset} {piece.length} {version.sha256}")
}

pub fn refusal_line(refusal: Refusal) -> Text { padded("REFUSED {refusal.name}") }

pub fn lesson_line(listing: Listing) -> Text {
  padded("LESSON {listing.name} {listing.segments} {listing.least_limit}")
}

// Follows the last lesson's line.
pub fn end_line() -> Text { padded("END") }

// Takes the place of a piece whose file can't be read, or fails its check.
pub fn damaged_line(piece: Piece) -> Text { padded("DAMAGED {piece.segment}") }

fn padded(text: Str) -> Text {
  require text.size < line_size

  claim result.size == line_size

  text + " ".repeat(line_size - 1 - text.size) + "\n"
}
