// What a room is told when it asks which lessons there are.
import ./lesson { Lesson }
import ./protocol { Listing, line_size, max_listed_name }

// Lists the lessons, each under the name that a room asks for it by.
pub fn listings(lessons: Map<Text, Frozen<Lesson>>) -> List<Listing> {
  claim is_list_of(result, lessons)

  names = lessons.keys().filter(name => name.size <= max_listed_name).sorted()
  names.map(name => listing(name, lessons.get(name) else panic("it's one of the keys")))
}

fn listing(name: Str, lesson: Lesson) -> Listing {
  claim result.name == name and describes(result, lesson)

  largest = lesson.segments.map(segment => segment.versions[0].bytes).max()
    else panic("a lesson has a segment")
  Listing { name, segments: lesson.segments.size, least_limit: line_size + largest }
}

// **The list** has every lesson whose name isn't too long, once and in order, and nothing else.
pub spec fn is_list_of(listed: [Listing], lessons: Map<Text, Frozen<Lesson>>) -> Bool {
  (every name, _ in lessons {
    name.size > 100 or any entry in listed { entry.name == name }
  })
    and (every entry in listed {
      entry.name.size <= 100
        and lessons.get(entry.name) is some(lesson)
        and describes(entry, lesson)
    })
    and every j, later in listed {
      every i in 0..j { listed[i].name < later.name }
    }
}

// Whether it has the lesson's length, and the smallest limit that all its basic versions fit.
spec fn describes(entry: Listing, lesson: Lesson) -> Bool {
  entry.segments == lesson.segments.size
    and (every segment in lesson.segments {
      line_size + segment.versions[0].bytes <= entry.least_limit
    })
    and any segment in lesson.segments {
      line_size + segment.versions[0].bytes == entry.least_limit
    }
}
