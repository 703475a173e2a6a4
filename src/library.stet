// The lessons on disk. Each is a folder with a manifest, lesson.json, and the files that it names.
import codec
import file_details
import io
import json { Json }
import sha256
import ./blocks { Block, Checked, Part, Seal, Stamp, are_from, block_size, size_of }
import ./catalog
import ./lesson { Lesson, Segment, Version, max_segments, max_versions }
import ./protocol { Listing }

// This leaves space for each version to be indented, and to have a long path.
const max_manifest_size = max_segments * max_versions * 1000

pub type Library {
  folder: Path,
  lessons: Map<Text, Frozen<Lesson>> = Map(),
  pub readonly listings: List<Listing> = [],  // Worked out once, since that visits every segment.
}
  claim catalog.is_list_of(@listings, @lessons)

type Supplied = List<Version> where 1 <= it.size <= max_versions

data Manifest is Json { segment_ms: Int, segments: List<Supplied> }
  where 1 <= segments.size <= max_segments

type Flaw = bad_name | other_length(segment_ms: Int) | outside(file: Text) | damaged(file: Text)

Flaw is Shown {
  fn text(self) -> LogLine {
    match self {
      :bad_name => "its name has a space or a control character"
      :other_length(segment_ms) => "its segments last {segment_ms} ms, which isn't the interval"
      :outside(file) => "{file} isn't inside its folder"
      :damaged(file) => "{file} doesn't have the size and checksum in the manifest"
    }
  }
}

// Reads and checks every lesson. One that's broken is logged and left out, so that it doesn't keep
// the other classes from starting.
pub fn load(folder: Path, interval: Duration) -> Library {
  empty = Library { folder }
  var lessons = Map<Text, Frozen<Lesson>>()
  for name in io.list_names(folder) {
    lesson = empty.load_lesson(name, interval) catch e {
      Log.line("left out the lesson {name}: {e}")
      continue
    }

    lessons[name] = Frozen.of(lesson)
  }

  listings = catalog.listings(lessons)
  Library { folder, lessons, listings }
}

fn Library.load_lesson(self, name: Str, interval: Duration) -> Lesson {
  if name.bytes.any(byte => byte <= ' ') { fail Flaw.bad_name }
  manifest = json.decode<Manifest>(io.read("{@folder}/{name}/lesson.json", max_manifest_size))
  if Duration.from_ms(manifest.segment_ms) != interval {
    fail Flaw.other_length(manifest.segment_ms)
  }

  segments = manifest.segments.map(supplied => Segment(supplied))
  for segment in segments {
    // A file that's new is checked whole, however little is read from it.
    for version in segment.versions { _ = @read_checked(name, version, 0, 0) }
  }

  Lesson(name, segments)
}

pub fn Library.is_empty(self) -> Bool { @lessons.is_empty() }

pub fn Library.find(self, name: Str) -> Frozen<Lesson>? { @lessons.get(name) }

// Returns `length` bytes of a version, from `offset` on. The file may have changed since it was
// loaded, so they're checked again.
pub fn Library.read_checked(
  self,
  lesson_name: Str,
  version: Version,
  offset: Size,
  length: Size,
) -> List<Part> {
  require offset + length <= version.bytes

  claim if succeeds {
    size_of(result) == length and any whole: List<u8> {
      codec.hex(sha256.sha256(whole)) == version.sha256 and are_from(result, whole, offset)
    }
  }

  folder: Path = "{@folder}/{lesson_name}"
  path = folder.resolve_inside(version.file) catch _ { fail Flaw.outside(version.file) }
  end = offset + length
  if version.bytes <= block_size {
    whole = check_whole(io.read(path, version.bytes), version)
    return [Part { block: Frozen.of(whole), from: offset, to: end }]
  }

  file = io.open(path)
  seal = current_seal(file, version)
  var parts = List<Part>()
  for at in offset / block_size..end.ceil_div(block_size) {
    invariant offset + size_of(parts) == (at * block_size).clamp(offset, end)
    invariant are_from(parts, seal.contents, offset)

    start = at * block_size
    size = min(version.bytes - start, block_size)
    block = Checked.find_block(seal.digests[at])
      else Frozen.of(Block(file.read_exact(start, size) else fail Flaw.damaged(version.file)))
    if block.digest != seal.digests[at] or block.bytes.size != size {
      fail Flaw.damaged(version.file)
    }

    Checked.keep_block(block)
    parts.push(Part { block, from: max(offset - start, 0), to: min(end - start, size) })
  }

  parts
}

// Checks all of a file if it's new or has changed, so that damage anywhere in it is found at once.
fn current_seal(file: io.File, version: Version) -> Frozen<Seal> {
  claim if succeeds {
    result.stamp.size == version.bytes and result.checksum == version.sha256
  }

  found = file_details.metadata_of(file)
  stamp = Stamp {
    device: found.device,
    inode: found.inode,
    size: found.size,
    modified: found.modified,
    changed: found.changed,
  }

  if found.size != version.bytes { fail Flaw.damaged(version.file) }
  if Checked.find_seal(file.name) is some(seal)
      and seal.stamp == stamp
      and seal.checksum == version.sha256 {
    return seal
  }

  // This read lets no other task run, or each room that needs the file would check it too.
  contents = file.read_exact(0, version.bytes) else fail Flaw.damaged(version.file)
  renewed = Frozen.of(Seal(stamp, version, check_whole(contents, version)))
  Checked.keep_seal(file.name, renewed)
  renewed
}

fn check_whole(take contents: List<u8>, version: Version) -> Block {
  claim if succeeds {
    result.bytes.size == version.bytes and codec.hex(result.digest) == version.sha256
  }

  whole = Block(contents)
  if whole.bytes.size != version.bytes or codec.hex(whole.digest) != version.sha256 {
    fail Flaw.damaged(version.file)
  }

  whole
}
