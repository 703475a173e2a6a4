import ./samples { Scene, lesson, mouth, slide }

// A link on which lessons may use this many bytes, including the line before each piece.
fn link_with(capacity: Size) -> Link { Link(capacity + 1024) }

fn Link.start(edit self, scenes: [Scene], limit: Size = no_limit) -> RoomId {
  @admit(lesson(scenes), 0, limit) else panic("the class was refused")
}

fn Link.confirm_all(edit self, id: RoomId) -> List<Piece> {
  var pieces = List<Piece>()
  while @take_piece(id) is some(piece) {
    expect @confirm(id, 128 + piece.length)
    pieces.push(piece)
  }

  pieces
}

// A scene whose only version takes this many bytes with its line.
fn costing(bytes: Int) -> Scene { [(bytes - 128, 50)] }

test "a class is admitted if it fits to the byte, and not otherwise" {
  var link = link_with(2000)
  _ = link.start([costing(1200)])
  expect link.admit(lesson([costing(801)]), 0) is none
  expect link.admit(lesson([costing(800)]), 0) is not none
}

test "a class is refused for a clash later on, and admitted once the peaks miss each other" {
  var link = link_with(2000)
  scenes = [slide, slide, costing(1500), slide]
  _ = link.start(scenes)
  expect link.admit(lesson(scenes), 0) is none
  link.begin_interval()
  expect link.admit(lesson(scenes), 1) is none
  expect link.admit(lesson(scenes), 0) is not none
}

test "a class that leaves makes space" {
  var link = link_with(2000)
  first = link.start([costing(1800)])
  expect link.admit(lesson([mouth]), 0) is none
  link.leave(first)
  expect link.admit(lesson([mouth]), 0) is not none
}

test "there's a limit on rooms, however wide the link is" {
  var link = link_with(1 << 30)
  for _ in 0..256 { _ = link.start([slide]) }

  expect link.admit(lesson([slide]), 0) is none
}

test "a room can confirm only what has been taken to be sent" {
  var link = link_with(2000)
  id = link.start([costing(500)])
  link.begin_interval()
  expect not link.confirm(id, 1)
  _ = link.take_piece(id)
  expect link.confirm(id, 499) and not link.is_complete(id)
  expect not link.confirm(id, 2)
  expect link.confirm(id, 1) and link.is_complete(id)
}

test "pieces that have waited through several intervals still come in order" {
  var link = link_with(9000)
  id = link.admit(lesson(List.filled(9, slide)), 4) else panic("the class was refused")
  for _ in 0..3 { link.begin_interval() }

  expect link.confirm_all(id).map(piece => (piece.segment, piece.version))
    == [(4, 1), (5, 0), (6, 0)]
}

test "a room is cut off the fourth time in a row that it's late, and catching up forgives it" {
  var link = link_with(9000)
  id = link.start(List.filled(20, slide))
  for _ in 0..4 { link.begin_interval() }

  expect link.confirm_all(id).size == 4
  for _ in 0..4 { link.begin_interval() }

  expect link.has_class(id)
  link.begin_interval()
  expect not link.has_class(id)
}

test "late bytes count against the next budget, and only the room furthest behind pays for that" {
  var link = link_with(2000)
  slow = link.start([costing(300), costing(300)])
  stuck = link.start([costing(700), costing(700)])
  prompt = link.start([costing(500), costing(500)])
  link.begin_interval()
  _ = link.confirm_all(prompt)
  link.begin_interval()
  expect link.roster.rooms.map(room => room.id) == [slow, prompt]
  expect link.take_piece(stuck) is none
}

// Plays one interval in which these rooms keep up, and returns the version that each one shows.
fn Link.play(edit self, ids: [RoomId]) -> List<Size> {
  @begin_interval()
  ids.map(id => @confirm_all(id)[0].version)
}

test "bytes follow the difficult scene from room to room" {
  var link = link_with(2356)
  ids = [link.start([mouth, slide, mouth]), link.start([slide, mouth, mouth])]
  expect link.play(ids) == [2, 0]
  expect link.play(ids) == [0, 2]
  expect link.play(ids) == [1, 1]
}

test "nobody is upgraded while a room lacks even a byte of a due segment" {
  var link = link_with(9000)
  prompt = link.start([mouth, mouth, mouth])
  slow = link.start([slide, slide, slide])
  expect link.play([prompt]) == [2]
  _ = link.take_piece(slow)
  expect link.confirm(slow, 327)
  expect link.play([prompt, slow]) == [0, 0]
  expect link.confirm(slow, 1)
  expect link.play([prompt, slow]) == [2, 1]
}

// Plays this many intervals, and returns the versions that were shown in the last.
fn Link.play_for(edit self, intervals: Size, ids: [RoomId]) -> List<Size> {
  for _ in 1..intervals { _ = @play(ids) }

  @play(ids)
}

test "quiet intervals pay for a version that's larger than the whole budget" {
  var link = link_with(1100)
  id = link.start([slide, slide, mouth])
  link.begin_interval()
  expect link.confirm_all(id) == [
    Piece { is_due: true, segment: 0, version: 1, offset: 0, length: 200 },
    Piece { is_due: false, segment: 2, version: 2, offset: 0, length: 644 },
  ]
  expect link.play_for(2, [id]) == [2]
  expect link.is_complete(id)
}

test "nothing is sent ahead for a scene that its own interval can carry" {
  var link = link_with(3000)
  id = link.start([slide, mouth])
  link.begin_interval()
  expect link.confirm_all(id).size == 1
}

test "the scene that would look worst gets the loan, even if another comes sooner" {
  var link = link_with(1500)
  fair: Scene = [(1000, 70), (2000, 90)]
  poor: Scene = [(1000, 20), (2000, 60)]
  id = link.start([costing(200), fair, costing(1500), poor])
  expect link.play_for(2, [id]) == [0]
  expect link.play_for(2, [id]) == [1]
}

test "a poor scene gets a loan that's enough once a good one's upgrade makes way for it" {
  var link = link_with(2000)
  poor = link.start([costing(1000), [(200, 30), (2000, 80)]])
  good = link.start([costing(400), [(100, 90), (1300, 95)]])

  // The poor scene is 356 bytes short, if it has all that the basic versions leave.
  expect link.play_for(2, [poor, good]) == [1, 0]
}

test "a room's spare time is lent to another room" {
  var link = link_with(1500)
  ids = [link.start([slide, slide, slide]), link.start([costing(200), costing(200), mouth])]
  expect link.play_for(3, ids) == [1, 2]
}

test "while a room is late, nothing is lent, but a version that has all been lent is shown" {
  var link = link_with(3000)
  prompt = link.start([slide, mouth, mouth])
  _ = link.start([slide, slide, slide])
  _ = link.play([prompt])
  link.roster.rooms[0].grant_ahead(0, 1, 1000)
  _ = link.confirm_all(prompt)
  link.begin_interval()
  expect link.confirm_all(prompt)
    == [Piece { is_due: true, segment: 1, version: 1, offset: 1000, length: 0 }]
}

test "while a room is late, the best of the versions that have all been lent is shown" {
  var link = link_with(9000)
  prompt = link.start([slide, mouth])
  _ = link.start([slide, slide])
  _ = link.play([prompt])
  link.roster.rooms[0].grant_ahead(0, 1, 1000)
  link.roster.rooms[0].grant_ahead(0, 2, 2000)
  _ = link.confirm_all(prompt)
  expect link.play([prompt]) == [2]
}

// The pieces that are sent ahead in one interval, as their segments, for each of these rooms.
fn Link.play_loans(edit self, ids: [RoomId]) -> List<List<Size>> {
  @begin_interval()
  ids.map(id => @confirm_all(id).filter(piece => not piece.is_due).map(piece => piece.segment))
}

test "a scene gets a head start from ten segments away, and no further" {
  var link = link_with(1100)

  // This needs the 772 bytes that each of ten intervals can lend, and 972 from its own.
  hardest: Scene = [(100, 10), (8692, 90)]
  id = link.start(List.filled(11, costing(200)) + [hardest])
  expect link.play_loans([id]) == [[]]
  for _ in 1..=10 { expect link.play_loans([id]) == [[11]] }

  expect link.play([id]) == [1]
}

test "of the scenes in one interval, the one that would look worst is lent to first" {
  var link = link_with(2000)
  fair: Scene = [(800, 70), (1500, 90)]
  poor: Scene = [(800, 20), (1500, 60)]
  is_poor_first = each(false, true)
  ids = (if is_poor_first { [poor, fair] } else { [fair, poor] }).map(scene => {
    link.start([costing(200), costing(200), scene])
  })

  // Both scenes need a loan, and this interval has less to lend than either needs.
  busy = link.start([costing(1300)])
  expect link.play_loans(ids) == if is_poor_first { [[2], []] } else { [[], [2]] }
  _ = link.confirm_all(busy)
  expect link.play_for(2, ids) == [1, 1]
}

test "a room whose loan is still on its way isn't cut off to make space for a new class" {
  var link = link_with(1500)
  playing = link.start([costing(200), costing(700), mouth])
  link.begin_interval()
  _ = link.take_piece(playing)
  loan = link.take_piece(playing) else panic("nothing was lent")
  expect link.confirm(playing, 200 + 128 + loan.length - 100)
  _ = link.start([costing(800)])
  link.begin_interval()
  expect link.roster.rooms.map(room => room.id) == [playing]
}

test "a loan that isn't confirmed in time counts against the next interval, like any other bytes" {
  var link = link_with(1500)
  borrower = link.start([costing(200), costing(200), mouth])
  other = link.start([costing(200), [(100, 30), (1000, 60)]])
  _ = link.play([other])
  _ = link.take_piece(borrower)
  loan = link.take_piece(borrower) else panic("nothing was lent")
  is_in_time = each(true, false)
  expect link.confirm(borrower, 200 + if is_in_time { 128 + loan.length } else { 0 })
  expect link.play([other]) == if is_in_time { [1] } else { [0] }
}

test "when two scenes can both be provided for, the one that comes sooner is lent to first" {
  var link = link_with(1500)
  fair: Scene = [(100, 70), (2000, 90)]
  poor: Scene = [(100, 20), (2000, 60)]
  id = link.start([costing(700), fair, costing(200), poor])
  expect link.play_loans([id]) == [[1]]
  expect link.play([id]) == [1]
  expect link.play_for(2, [id]) == [1]
}

test "what a room can't take is there for the others" {
  var link = link_with(2600)
  ids = [link.start([mouth], limit: 1127), link.start([mouth])]
  expect link.play(ids) == [0, 2]
}

test "a room that's behind is granted its basic version, even past its limit" {
  var link = link_with(9000)
  id = link.start([mouth, mouth, mouth], limit: 500)
  for _ in 0..3 { link.begin_interval() }

  expect link.confirm_all(id).map(piece => piece.length) == [300, 300, 300]
}

test "a loan that's still on its way counts against the limit, but what has all been lent is shown" {
  var link = link_with(9000)
  (limit, lent, version) = each((1256, 500, 1), (1255, 500, 0), (1128, 1000, 1))
  id = link.start([costing(200), mouth], limit)
  link.begin_interval()
  _ = link.confirm_all(id)
  link.roster.rooms[0].grant_ahead(0, 1, lent)
  link.begin_interval()
  expect link.confirm_all(id).last()?.version == version
}

test "a sooner scene doesn't take the bytes that a room with a limit couldn't make up later" {
  var link = link_with(3000)

  // The weak room needs all that its limit allows in each interval. The other needs 1,700 bytes.
  weak = link.start(List.filled(3, costing(200)) + [[(100, 20), (2888, 80)]], limit: 1000)
  other = link.start([costing(200), costing(200), [(100, 30), (4372, 80)]])
  expect link.play_for(3, [weak, other]) == [0, 1]
  expect link.play_for(1, [weak]) == [1]
}

test "rooms with limits share the intervals, so that the first don't leave the last too few" {
  var link = link_with(10_000)
  ramp = List.filled(5, costing(1128)) + [[(1000, 30), (12_000, 80)]]
  limits = each([4000, 4000, 4000], [no_limit, 3068, 3068], [3068, 9000, no_limit])
  ids = limits.map(limit => link.start(ramp, limit))
  expect link.play_for(6, ids) == [1, 1, 1]
}

// Finds that the file of the room's next piece is bad, and returns whether the class can go on.
fn Link.find_damage(edit self, id: RoomId) -> Bool {
  room = @roster.rooms.first_where(each => each.id == id) else panic("it isn't playing")
  @mark_damaged(copy room.lesson, @next_piece(id) else panic("it has no piece"))
  @fall_back(id)
}

test "a due piece gives way to the basic version only if that's no larger" {
  var link = link_with(9000)
  id = link.start([costing(200), [(300, 30), (1000, 60)]])
  _ = link.play([id])
  lent = each(700, 701, 1000)
  link.roster.rooms[0].grant_ahead(0, 1, lent)
  _ = link.confirm_all(id)
  link.begin_interval()
  expect link.find_damage(id) == (lent == 700)
  if lent > 700 { return }
  expect not link.find_damage(id)
  expect link.confirm_all(id)
    == [Piece { is_due: true, segment: 1, version: 0, offset: 0, length: 300 }]
  expect link.is_complete(id)
}

test "damage rules out one version of one segment, in its own lesson" {
  var link = link_with(90_000)
  first = link.start([mouth, mouth])
  link.begin_interval()
  expect link.find_damage(first)
  _ = link.confirm_all(first)
  other = link.admit(lesson([mouth], "other"), 0) else panic("the class was refused")
  expect link.play([first, link.start([mouth, mouth]), other]) == [2, 1, 2]
}

// ## Pausing and going on

// Plays one interval in which these rooms keep up, and returns the segment that each one shows.
fn Link.play_segments(edit self, ids: [RoomId]) -> List<Size?> {
  @begin_interval()
  ids.map(id => @confirm_all(id).first()?.segment)
}

test "a class can't pause, resume or jump before it has started" {
  var link = link_with(2000)
  id = link.start([slide, slide])
  expect not link.pause(id) and not link.resume(id) and not link.jump(id, 1)
  expect link.play_segments([id]) == [0]
}

test "a paused class is lent nothing, but is still sent what it was granted" {
  var link = link_with(1100)
  id = link.start([slide, slide, mouth])
  link.begin_interval()
  expect link.pause(id)
  link.begin_interval()
  expect link.confirm_all(id).map(piece => piece.segment) == [0, 2]
  expect link.play_segments([id]) == [none]
}

test "waiting classes are tried in turn, and one that doesn't fit doesn't hold up the next" {
  var link = link_with(2000)
  ids = [(1500, 1), (1500, 2), (500, 3)].map(((peak, at)) => {
    link.start(List.filled_by(at + 1, i => costing(if i == at { peak } else { 200 })))
  })

  // Each one pauses just before its peak.
  for at, id in ids {
    _ = link.play_segments(ids)
    expect link.pause(id) and link.roster.rooms[at].segments_left() == 1
  }

  expect link.resume(ids[1]) and link.resume(ids[0]) and link.resume(ids[2])
  has_lost_turn = each(false, true)
  expect not has_lost_turn or link.pause(ids[1])
  expect if each(false, true) { link.jump(ids[1], 2) } else { link.resume(ids[1]) }
  expect link.play_segments(ids) == if has_lost_turn { [1, none, 3] } else { [none, 2, 3] }
}

test "a waiting class comes before a new one for the bytes that a late room leaves" {
  var link = link_with(1500)
  scenes = List.filled(3, costing(500))
  (late, waiting) = (link.start(scenes), link.start(scenes))
  _ = link.play([waiting])
  expect link.pause(waiting) and link.resume(waiting)
  newcomer = link.start(scenes)
  expect link.play_segments([late, waiting]) == [0, 1]
  expect not link.has_class(newcomer)
}

test "a class waits to go on until its peak misses another's" {
  var link = link_with(2000)
  first = link.start([costing(200), costing(200), costing(1500)])
  _ = link.play([first])
  newcomer = link.start([costing(200), costing(200), costing(1500)])
  expect link.pause(first)
  expect link.play_segments([first, newcomer]) == [none, 0]
  expect link.resume(first)
  expect link.play_segments([first, newcomer]) == [none, 1]
  expect link.play_segments([first, newcomer]) == [1, 2]
}

test "a stopped class holds its largest basic version, to the byte, however little it has left" {
  var link = link_with(2000)
  id = link.start([costing(1200), costing(200)])
  _ = link.play([id])
  expect link.pause(id) and (each(true, false) or link.resume(id))
  expect link.admit(lesson([slide, slide, slide, costing(801)]), 0) is none
  expect link.admit(lesson([slide, slide, slide, costing(800)]), 0) is not none
}

test "a place leaves out the segments before one that an empty link couldn't carry" {
  var link = link_with(2000)
  id = link.admit(lesson([costing(1900), costing(2001), costing(700), slide]), 3)
    else panic("the class was refused")
  _ = link.play([id])
  expect link.pause(id)
  expect link.admit(lesson([costing(1301)]), 0) is none
  expect link.admit(lesson([costing(1300)]), 0) is not none
}

test "places may add up to more than the link, and don't keep their classes from going on" {
  var link = link_with(2000)
  ids = [link.start([costing(1500), slide, slide]), link.start([slide, costing(1500), slide])]
  _ = link.play_for(2, ids)
  expect link.pause(ids[0]) and link.pause(ids[1])
  expect link.admit(lesson([slide]), 0) is none
  expect link.resume(ids[0])
  expect link.play_segments(ids) == [2, none]
}

test "a class that's admitted before another pauses still starts, and the other waits for it" {
  var link = link_with(2000)
  first = link.start([slide, costing(1500), slide])
  _ = link.play([first])
  newcomer = link.start([slide, costing(1500), costing(1500)])
  expect link.pause(first)
  expect link.play_segments([first, newcomer]) == [none, 0]
  expect link.resume(first)
  for segment in 1..=2 {
    expect link.play_segments([first, newcomer]) == [none, segment]
  }

  expect link.play_segments([first]) == [1]
}

test "a paused class counts among the 256" {
  var link = link_with(1 << 30)
  ids = List.filled_by(256, _ => link.start([slide]))
  _ = link.play(ids)
  expect link.pause(ids[0]) and link.admit(lesson([slide]), 0) is none
}

test "after a jump, what was granted earlier still comes first, and loans start again from 0" {
  var link = link_with(1100)
  id = link.start([costing(200), costing(200), mouth])
  link.begin_interval()
  expect link.jump(id, 1) and link.jump(id, 0)
  earlier = link.confirm_all(id)
  expect earlier.map(piece => (piece.segment, piece.offset)) == [(0, 0), (2, 0)]
  link.begin_interval()
  expect link.confirm_all(id) == earlier
}

test "a jump doesn't forgive a late room" {
  var link = link_with(9000)
  ids = [link.start(List.filled(9, mouth)), link.start(List.filled(9, mouth))]
  expect link.play(ids[..1]) == [2]
  for _ in 0..3 { expect link.jump(ids[1], 0) and link.play(ids[..1]) == [0] }

  expect link.jump(ids[1], 0) and link.play(ids[..1]) == [2] and not link.has_class(ids[1])
}

test "a class may wait to go on for longer than it may pause" {
  var link = link_with(2000)
  waiting = link.start([slide, costing(1500)])
  _ = link.play([waiting])
  other = link.start([slide] + List.filled(400, costing(1500)))
  expect link.pause(waiting)
  _ = link.play([other])
  expect link.resume(waiting)
  for _ in 0..400 { expect link.play_segments([waiting, other])[0] is none }

  expect link.play_segments([waiting]) == [1]
}

// ## A loan that a stopped class doesn't confirm

// Starts a class that confirms its first segment, and all but the last byte of a loan.
fn Link.start_with_loan(edit self, upgrade: Int = 2500) -> RoomId {
  id = @start([costing(200), [(100, 30), (upgrade, 80)]] + List.filled(9, costing(200)))
  @begin_interval()
  expect @take_piece(id) is some(due) and @confirm(id, 128 + due.length)
  expect @take_piece(id) is some(loan) and not loan.is_due and @confirm(id, 127 + loan.length)
  id
}

test "a stopped class is cut off after four intervals with a byte unconfirmed, whatever it asks" {
  var link = link_with(2000)

  // Beside this class, the unconfirmed byte keeps the other from going on.
  other = link.start([costing(200)] + List.filled(9, costing(1772)))
  id = link.start_with_loan(upgrade: 1000)
  _ = link.confirm_all(other)
  expect link.pause(id)
  for _ in 0..4 {
    expect match each(0..4) {
      0 => link.has_class(id)
      1 => link.pause(id)
      2 => link.resume(id)
      else => link.jump(id, 1)
    }

    expect link.play_segments([other])[0] is not none and link.next_piece(id) is none
  }

  expect not link.has_class(id)
}

test "an interval that ends with the class playing restarts that count" {
  var link = link_with(2000)
  id = link.start_with_loan()
  expect link.pause(id)
  for _ in 0..2 { link.begin_interval() }

  // It goes on as the third ends. From then on it's always a byte behind, and so is late too.
  expect link.resume(id) and link.play_segments([id]) == [1]
  has_played = each(false, true)
  if has_played { expect link.play_segments([id]) == [2] }
  expect link.pause(id)
  link.begin_interval()
  expect link.has_class(id) == has_played
}

test "a stopped class that owes a loan isn't late, so the others are still upgraded" {
  var link = link_with(2000)
  id = link.start_with_loan()
  other = link.start(List.filled(9, slide))
  expect link.pause(id)
  for _ in 0..3 { expect link.play([other]) == [1] and link.has_class(id) }
}

// ## Refusals and lists

fn Link.ask_for_list(edit self, lines: Size) -> ListId {
  @open_list(lines) else panic("too many lists are open")
}

// Sends all the lines that a list may have now, and returns how many that was.
fn Link.send_lines(edit self, id: ListId) -> Int {
  var lines = 0
  while @charge_list_line(id) {
    @end_list_line(id)
    lines += 1
  }

  lines
}

// Charges as many as are wanted and fit, with the lists first, and returns how many that was.
fn Link.charge(edit self, list_lines: Size, refusals: Size) -> (Int, Int) {
  id = @ask_for_list(list_lines)
  listed = @send_lines(id)
  @close_list(id)
  (listed, List.filled_by(refusals, _ => @charge_refusal()).count(is_charged => is_charged))
}

test "lists sit out one interval after they may have kept a refusal waiting, and only then" {
  var link = link_with(2000)
  for (wanted, charged) in [
    ((9, 1), (6, 1)),
    ((9, 9), (6, 2)),
    ((9, 9), (0, 8)),
    ((5, 3), (5, 3)),
    ((9, 0), (0, 0)),
    ((9, 0), (6, 0)),
  ] {
    expect link.charge(wanted.0, wanted.1) == charged
    link.begin_interval()
  }
}

test "refusals that come first leave fewer lines for lists" {
  var link = link_with(2000)
  expect link.charge(0, 4) == (0, 4) and link.charge(9, 9) == (2, 2)
}

test "lists come before loans, which get the rest, with whatever the lists don't need" {
  var link = link_with(2760)
  borrower = link.start(List.filled(9, costing(200)) + [[(100, 30), (12_000, 80)]])

  // The first segment leaves 2,560 bytes, and half of that is ten lines.
  (length, extra) = each((6, 0), (7, 1), (16, 10), (99, 10))
  list = link.ask_for_list(length)
  link.begin_interval()
  expect link.confirm_all(borrower).map(piece => piece.cost()) == [200, 2560 - 128 * extra]
  expect link.send_lines(list) == 6 + extra
}

test "the extra lines are only for the lists that were open, and only for their own interval" {
  var link = link_with(2560)
  early = link.ask_for_list(99)
  link.begin_interval()
  late = link.ask_for_list(99)
  expect link.send_lines(late) == 0
  link.close_list(early)
  expect link.send_lines(late) == 6
  link.begin_interval()
  expect link.send_lines(late) == 16
}

test "the extra lines take none from refusals, and lists have them while they sit out" {
  var link = link_with(9000)
  list = link.ask_for_list(12)
  expect link.send_lines(list) == 6 and link.charge(0, 9) == (0, 2)
  link.begin_interval()
  expect link.send_lines(list) == 6 and link.charge(0, 9) == (0, 8)
}

test "a list whose line is still being written when an interval begins is passed over" {
  var link = link_with(2560)
  (older, newer) = (link.ask_for_list(99), link.ask_for_list(99))
  expect link.charge_list_line(older) and link.send_lines(newer) == 0
  link.begin_interval()
  expect link.charge_list_line(newer)
  link.end_list_line(newer)
  link.end_list_line(older)
  expect link.send_lines(newer) == 0 and link.send_lines(older) == 15
}

test "there's a limit on open lists, and one that closes makes space" {
  var link = link_with(2000)
  ids = List.filled_by(128, _ => link.ask_for_list(9))
  expect link.open_list(9) is none
  link.close_list(ids[50])
  expect link.open_list(9) is not none and link.open_list(9) is none
}
