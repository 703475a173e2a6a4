import ./samples { Scene, lesson, mouth, slide }

// A link on which lessons may use this many bytes, including the line before each piece.
fn link_with(capacity: Size) -> Link { Link(capacity + 1024) }

fn Link.start(edit self, scenes: [Scene]) -> RoomId {
  @admit(lesson(scenes), 0) else panic("the class was refused")
}

// A scene whose only version takes this many bytes with its line.
fn costing(bytes: Int) -> Scene { [(bytes - 128, 50)] }

test "a class is admitted if it fits to the byte, and not otherwise" {
  var link = link_with(2000)
  _ = link.start([costing(1200)])
  expect link.admit(lesson([costing(801)]), 0) is none
  expect link.admit(lesson([costing(800)]), 0) is not none
}

test "a class is refused for a clash later on, and admitted once the peaks miss each other" {
  var link = link_with(2000)
  scenes = [slide, slide, costing(1500), slide]
  _ = link.start(scenes)
  expect link.admit(lesson(scenes), 0) is none
  link.begin_interval()
  expect link.admit(lesson(scenes), 1) is none
  expect link.admit(lesson(scenes), 0) is not none
}

test "a class that leaves makes space" {
  var link = link_with(2000)
  first = link.start([costing(1800)])
  expect link.admit(lesson([mouth]), 0) is none
  link.leave(first)
  expect link.admit(lesson([mouth]), 0) is not none
}

test "there's a limit on rooms, however wide the link is" {
  var link = link_with(1 << 30)
  for _ in 0..256 { _ = link.start([slide]) }

  expect link.admit(lesson([slide]), 0) is none
}
