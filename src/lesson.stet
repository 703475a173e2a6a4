// A lesson is a video in segments, each of which plays for one interval and comes in several sizes.
import json { Json }

pub const max_segments = 20_000  // Admitting a class takes time in proportion to its segments.
pub const max_versions = 16
pub const max_version_size = 64 << 20

pub type Score = Int where 0 <= it <= 1_000_000  // Higher is better.
pub type VersionSize = Int where 1 <= it <= max_version_size
pub type Checksum = Text where it.size == 64 and it.bytes.all(c => c is '0'..='9' | 'a'..='f')

pub data Version is Json { file: Text, bytes: VersionSize, score: Score, sha256: Checksum }

// The first version is the basic one, and each later one is larger and better.
pub data Segment { versions: List<Version> }
  where 1 <= versions.size <= max_versions and every j in 0..versions.size {
    every i in 0..j { versions[i].score < versions[j].score }
  }

pub type Lesson {
  pub readonly name: Text,
  pub readonly segments: List<Segment>,

  // Any request may go through all of these, which is far quicker when they're side by side.
  pub readonly basic_sizes: List<u32>,
} where 1 <= segments.size <= max_segments
  claim @basic_sizes.size == @segments.size
    and every at, size in @basic_sizes { size == @segments[at].versions[0].bytes }

pub fn Lesson.new(name: Str, take segments: List<Segment>) -> Lesson {
  require 1 <= segments.size <= max_segments

  basic_sizes = segments.map(segment => u32(segment.versions[0].bytes))
  Lesson { name, segments, basic_sizes }
}

// Orders the supplied versions by size, and leaves out any that costs more and looks no better.
pub fn Segment.new(supplied: [Version]) -> Segment {
  require 1 <= supplied.size <= max_versions

  // The basic version is the smallest, and whatever is left out has a match that's no worse.
  claim every kept in result.versions { supplied.has(kept) }
  claim every version in supplied { result.versions[0].bytes <= version.bytes }
  claim every version in supplied { is_matched(version, result.versions) }

  by_size = supplied.sorted_by(version => (version.bytes, -version.score))
  var versions: List<Version> = [by_size[0]]
  for at in 1..by_size.size {
    invariant every i in 0..at { is_matched(by_size[i], versions) }
    invariant every kept in versions { kept.bytes <= by_size[at - 1].bytes }

    version = by_size[at]
    if version.score > versions[versions.size - 1].score { versions.push(version) }
  }

  Segment { versions }
}

spec fn is_matched(version: Version, others: [Version]) -> Bool {
  any other in others {
    other.bytes <= version.bytes and other.score >= version.score
  }
}

pub fn Lesson.has_version(self, segment: Int, version: Int) -> Bool {
  0 <= segment < @segments.size and 0 <= version < @segments[segment].versions.size
}

// The upgrades whose files have gone bad since startup, by lesson, segment and version.
pub type Damage { upgrades: Set<(Text, Int, Int)> = Set() }

pub fn Damage.new() -> Damage { Damage {} }

pub fn Damage.has(self, lesson: Lesson, segment: Int, version: Int) -> Bool {
  not @upgrades.is_empty() and @upgrades.has((lesson.name, segment, version))
}

pub fn Damage.add(edit self, lesson: Lesson, segment: Int, version: Int) {
  @upgrades.add((lesson.name, segment, version))
}
