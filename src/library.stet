// The lessons on disk. Each is a folder with a manifest, lesson.json, and the files that it names.
import io
import json { Json }
import ./blocks { Part, are_checked }
import ./catalog
import ./lesson { Lesson, Segment, Version, max_segments, max_versions }
import ./protocol { Listing }

// This leaves space for each version to be indented, and to have a long path.
const max_manifest_size = max_segments * max_versions * 1000

pub type Library {
  folder: Path,
  lessons: Map<Text, Frozen<Lesson>>,
  pub readonly listings: List<Listing>,  // Worked out once, since that visits every segment.
}
  claim catalog.is_list_of(@listings, @lessons)

type Supplied = List<Version> where 1 <= it.size <= max_versions

data Manifest is Json { segment_ms: Int, segments: List<Supplied> }
  where 1 <= segments.size <= max_segments

type Flaw = bad_name | other_length(segment_ms: Int) | outside(file: Text)

Flaw is Shown {
  fn text(self) -> LogLine {
    match self {
      :bad_name => "its name has a space or a control character"
      :other_length(segment_ms) => "its segments last {segment_ms} ms, which isn't the interval"
      :outside(file) => "{file} isn't inside its folder"
    }
  }
}

// Reads and checks every lesson. One that's broken is logged and left out, so that it doesn't keep
// the other classes from starting.
pub fn load(folder: Path, interval: Duration) -> Library {
  var lessons = Map<Text, Frozen<Lesson>>()
  for name in io.list_names(folder) {
    lesson = load_lesson(folder, name, interval) catch e {
      Log.line("left out the lesson {name}: {e}")
      continue
    }

    lessons[name] = Frozen.of(lesson)
  }

  listings = catalog.listings(lessons)
  Library { folder, lessons, listings }
}

fn load_lesson(folder: Path, name: Str, interval: Duration) -> Lesson {
  if name.bytes.any(byte => byte <= ' ') { fail Flaw.bad_name }
  manifest = json.decode<Manifest>(io.read("{folder}/{name}/lesson.json", max_manifest_size))
  if Duration.from_ms(manifest.segment_ms) != interval {
    fail Flaw.other_length(manifest.segment_ms)
  }

  segments = manifest.segments.map(supplied => Segment(supplied))
  for segment in segments {
    for version in segment.versions { blocks.check_file(locate(folder, name, version), version) }
  }

  Lesson(name, segments)
}

// Finds a version's file. A link may have changed since the last time, so the path isn't kept.
fn locate(folder: Path, lesson_name: Str, version: Version) -> Path {
  lesson_folder: Path = "{folder}/{lesson_name}"
  lesson_folder.resolve_inside(version.file) catch _ { fail Flaw.outside(version.file) }
}

pub fn Library.is_empty(self) -> Bool { @lessons.is_empty() }

pub fn Library.find(self, name: Str) -> Frozen<Lesson>? { @lessons.get(name) }

// Returns `length` bytes of a version, from `offset` on. The file may have changed since it was
// loaded, so they're checked again.
pub fn Library.read_checked(
  self,
  lesson_name: Str,
  version: Version,
  offset: Size,
  length: Size,
) -> List<Part> {
  require offset + length <= version.bytes

  claim if succeeds { are_checked(result, version, offset, length) }

  blocks.read_checked(locate(@folder, lesson_name, version), version, offset, length)
}
