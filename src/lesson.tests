fn version(bytes: VersionSize, score: Score) -> Version {
  Version { file: "", bytes, score, sha256: "0".repeat(64) }
}

test "versions are ordered by size, and those that buy nothing are left out" {
  segment = Segment([version(90, 70), version(10, 20), version(50, 25), version(10, 30)])
  expect segment.versions == [version(10, 30), version(90, 70)]
}

test "a larger version with the same score is left out" {
  expect Segment([version(20, 30), version(10, 30)]).versions == [version(10, 30)]
}
