// How far back a class may go, and the place that it holds while it's stopped.
must only panic explicitly

import ./lesson { Lesson }
import ./protocol { line_size }

pub data Reach {
  first: Size,  // It runs from this segment to the lesson's end.
  place: Size,  // The largest basic version in it, with its line.
}

// The reach of a class that can be sent `most` bytes in an interval. The segments from `began_at`
// on are in it, since a class is only admitted if those fit.
pub fn Reach.new(lesson: Lesson, began_at: Size, most: Size) -> Reach {
  require began_at < lesson.segments.size

  var first = began_at
  while first > 0 and line_size + lesson.segments[first - 1].versions[0].bytes <= most {
    first -= 1
  }

  var place: Size = 0
  for segment in lesson.segments[first..] {
    place = max(place, line_size + segment.versions[0].bytes)
  }

  Reach { first, place }
}
