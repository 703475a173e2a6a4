// Made-up lessons for the tests. A scene is a segment's versions, each as a size and a score.
import codec
import json
import sha256
import ./lesson { Lesson, Score, Segment, Version, VersionSize }

pub type Scene = List<(VersionSize, Score)>

pub const slide: Scene = [(100, 90), (200, 95)]
pub const mouth: Scene = [(300, 30), (1000, 60), (2000, 80)]

// Each size has its own contents, in which a byte depends on its position.
pub fn contents(size: VersionSize) -> List<u8> { List.filled_by(size, i => u8((size + i) % 251)) }

fn version(file: Str, bytes: VersionSize, score: Score) -> Version {
  Version { file, bytes, score, sha256: codec.hex(sha256.sha256(contents(bytes))) }
}

pub fn lesson(scenes: [Scene], name: Str = "sample") -> Frozen<Lesson> {
  segments = scenes.map(scene => Segment(scene.map(((bytes, score)) => {
    Version { file: "", bytes, score, sha256: "0".repeat(64) }
  })))

  Frozen.of(Lesson(name, segments))
}

// The files of a lesson, by their paths. They're named as in 200.bin, or as in 3-200.bin if each
// segment has its own.
pub fn files(
  name: Str,
  scenes: [Scene],
  segment_ms: Int = 2000,
  apart: Bool = false,
) -> List<(Text, List<u8>)> {
  var by_path = Map<Text, List<u8>>()
  segments = List.filled_by(scenes.size, at => scenes[at].map(((bytes, score)) => {
    version(if apart { "{at}-{bytes}.bin" } else { "{bytes}.bin" }, bytes, score)
  }))

  for each in segments.flat_map(versions => versions) {
    by_path["lessons/{name}/{each.file}"] = contents(each.bytes)
  }

  manifest = json.object().put("segment_ms", segment_ms).put("segments", segments).finish()
  by_path["lessons/{name}/lesson.json"] = manifest.into_bytes()
  by_path.map((path, bytes) => (path, bytes))
}
