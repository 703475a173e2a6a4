// Made-up lessons for the tests. A scene is a segment's versions, each as a size and a score.
import codec
import json
import sha256
import ./lesson { Lesson, Score, Segment, Version, VersionSize }

pub type Scene = List<(VersionSize, Score)>

pub const slide: Scene = [(100, 90), (200, 95)]
pub const mouth: Scene = [(300, 30), (1000, 60), (2000, 80)]
const close_view: Scene = [(1000, 30), (4000, 60), (50_000, 90)]

// A drawn lesson, as each segment's choice among three scenes.
pub type SceneKind = Int where 0 <= it < 3
pub type Script = List<SceneKind> where 1 <= it.size <= 8

// Each file's path and contents.
pub type Files = List<(Text, List<u8>)>

// Each size has its own contents, in which a byte depends on its position.
pub fn contents(size: VersionSize) -> List<u8> { List.filled_by(size, i => u8((size + i) % 251)) }

fn version(file: Str, bytes: VersionSize, score: Score) -> Version {
  Version { file, bytes, score, sha256: codec.hex(sha256.sha256(contents(bytes))) }
}

pub fn lesson(scenes: [Scene], name: Str = "sample") -> Frozen<Lesson> {
  segments = scenes.map(scene => Segment(scene.map(((bytes, score)) => {
    Version { file: "", bytes, score, sha256: "0".repeat(64) }
  })))

  Frozen.of(Lesson(name, segments))
}

// The files of a lesson, by their paths. They're named as in 200.bin, or as in 3-200.bin if each
// segment has its own.
pub fn files(name: Str, scenes: [Scene], segment_ms: Int = 2000, apart: Bool = false) -> Files {
  var by_path = Map<Text, List<u8>>()
  segments = List.filled_by(scenes.size, at => scenes[at].map(((bytes, score)) => {
    version(if apart { "{at}-{bytes}.bin" } else { "{bytes}.bin" }, bytes, score)
  }))

  for each in segments.flat_map(versions => versions) {
    by_path["lessons/{name}/{each.file}"] = contents(each.bytes)
  }

  manifest = json.object().put("segment_ms", segment_ms).put("segments", segments).finish()
  by_path["lessons/{name}/lesson.json"] = manifest.into_bytes()
  by_path.map((path, bytes) => (path, bytes))
}

// Forty segments, with nothing to upgrade.
pub fn flat_files(name: Str = "flat", segment_ms: Int = 2000) -> Files {
  plain: Scene = [(1000, 50)]
  files(name, List.filled(40, plain), segment_ms)
}

// Twenty segments, each with two upgrades.
pub fn close_view_files(apart: Bool = false) -> Files {
  files("close_view", List.filled(20, close_view), apart: apart)
}

// Five quiet segments, and then one whose upgrade needs loans.
pub fn ramp_files() -> Files {
  (quiet, steep): (Scene, Scene) = ([(1000, 90)], [(1000, 30), (12_000, 80)])
  files("ramp", List.filled(5, quiet) + [steep], apart: true)
}

// Ten segments, of which number 4 has a large basic version.
pub fn peak_files() -> Files {
  (plain, heavy): (Scene, Scene) = ([(1000, 50)], [(3000, 50)])
  files("peak", List.filled_by(10, at => if at == 4 { heavy } else { plain }))
}
