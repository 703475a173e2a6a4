import ./lesson { Segment, Version, max_segments, max_version_size, max_versions }

expect parse_request("PLAY vowels") == Request { lesson_name: "vowels", first_segment: 0 }
expect parse_request("PLAY vowels 12") == Request { lesson_name: "vowels", first_segment: 12 }

expect parse_request("PLAY a 2 1") == Request { lesson_name: "a", first_segment: 2, limit: 1 }
expect parse_request("PLAY a 0 99999999999999999999") == parse_request("PLAY a")
expect parse_request("PLAY a 0 {each("0", "00", "-1", "+1", "1.5", "x")}") is none
expect parse_request("PLAY a x 1") is none

expect is_list_request("LIST")
expect not is_list_request(each("", "list", "LIST flat", "LISTS", "PLAY LIST"))

expect parse_receipt("GOT 228") == 228
expect parse_receipt(each("GOT", "GOT -1", "GOT 1 2", "PLAY 1")) is none

expect parse_control("PAUSE") == :pause and parse_control("RESUME") == :resume
expect parse_control("RESUME 12") == :jump(12)
expect parse_control(each("", "pause", "PAUSE 1", "RESUME x", "GOT 1")) is none
expect parse_control("RESUME {each("-1", "+1", "1.5", "1 2", "99999999999999999999")}") is none

test "anything else isn't a request" {
  line = each("", "PLAY", "play a", "PLAY a -1", "PLAY a 1 2 3", "PLAY a 99999999999999999999")
  expect parse_request(line) is none
}

test "the longest line fits" {
  size = max_version_size
  version = Version { file: "", bytes: size, score: 1_000_000, sha256: "f".repeat(64) }
  var segments = List.filled(max_segments - 1, Segment { versions: [version] })
  segments.push(Segment {
    versions: List.filled_by(max_versions, i => Version {
      ..version,
      score: 1_000_001 - max_versions + i,
    }),
  })

  piece = Piece {
    is_due: false,
    segment: max_segments - 1,
    version: max_versions - 1,
    offset: size / 2,
    length: size / 2,
  }

  expect piece_line(Lesson("", segments), piece).size == line_size
}

test "the longest line of a list fits" {
  name = "a".repeat(max_listed_name)
  longest = Listing { name, segments: max_segments, least_limit: line_size + max_version_size }
  expect lesson_line(longest) == "LESSON {name} 20000 67108992".pad_end(127) + "\n"
}
