// How far back a class may go, and the place that it holds while it's stopped.
must only panic explicitly

import ./lesson { Lesson }
import ./protocol { line_size }

pub data Reach {
  first: Size,  // It runs from this segment to the lesson's end.
  place: u32,   // The largest basic version in it, with its line.
}

// The reach of a class that can be sent `most` bytes in an interval. The segments from `began_at`
// on are in it, since a class is only admitted if those fit.
pub fn Reach.new(lesson: Lesson, began_at: Size, most: Size) -> Reach {
  require began_at < lesson.segments.size

  // It goes back as far as the basic versions fit, and no further.
  claim result.first <= began_at
  claim every at in result.first..began_at { basic_cost(lesson, at) <= most }
  claim result.first == 0 or basic_cost(lesson, result.first - 1) > most
  claim result.is_held_in(lesson)

  var first = began_at
  while first > 0 and line_size + Int(lesson.basic_sizes[first - 1]) <= most { first -= 1 }

  var place: u32 = 0
  for at in first..lesson.segments.size {
    invariant if at == first {
      place == 0
    } else {
      any earlier in first..at { basic_cost(lesson, earlier) == place }
    }

    place = max(place, line_size + lesson.basic_sizes[at])
  }

  Reach { first, place }
}

// Whether the place is the largest basic version in reach.
pub spec fn Reach.is_held_in(self, lesson: Lesson) -> Bool {
  (every at in @first..lesson.segments.size { basic_cost(lesson, at) <= @place })
    and any at in @first..lesson.segments.size { basic_cost(lesson, at) == @place }
}

// The bytes that a segment's basic version takes, with its line.
spec fn basic_cost(lesson: Lesson, at: Int) -> Int {
  if lesson.has_version(at, 0) { line_size + lesson.segments[at].versions[0].bytes } else { 0 }
}
