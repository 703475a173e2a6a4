// Plays random classes on a link, and checks the rules in NOTES.md from what the rooms see. The
// rooms here keep their own accounts, and use none of the link's arithmetic.
import random
import ./lesson { Lesson, Score }
import ./link { Link }
import ./protocol { Piece, no_limit }
import ./room { RoomId }
import ./samples { Scene }

const budget = 4024
const capacity = 3000
const line = 128

// In each scene, a larger version has a higher score.
const repertoire: List<Scene> = [
  [(100, 90), (200, 95)],
  [(300, 30), (1000, 60), (2000, 80)],
  [(872, 20), (1500, 60), (4000, 85)],
  [(1372, 50)],
]

type SceneNumber = Int where 0 <= it < 4
type Seat = Int where 0 <= it < 4
type Script = List<SceneNumber> where 1 <= it.size <= 14

// How far a room's limit is above its largest basic version, if it gives one.
type Margin = Int where 0 <= it <= 2000

// What a room still hasn't received when an interval ends.
type Shortfall = nothing | its_loans | one_due_byte | bytes(u16) | everything

type Event =
  | start(Script, first_segment: u8, margin: Margin?)
  | hang_up(Seat)
  | catch_up(Seat)
  | pause(Seat)
  | resume(Seat)
  | jump(Seat, segment: u8)
  | spoil(Seat, ahead: SceneNumber, upgrade: u8)
  | interval
  | interval_with_late_room(Seat, bytes_short: u16)
  | interval_with_late_rooms([Shortfall; 4])

type Viewer {
  id: RoomId,
  lesson: Frozen<Lesson>,
  scenes: List<Scene>,
  limit: Size,
  shown: Size = 0,
  has_started: Bool = false,
  is_stopped: Bool = false,  // It's paused, unless it's in the city's queue.
  sat_out: Int = 0,
  held: Map<(Size, Size), Size> = Map(),
  // The versions whose files are bad, and those of them that the link has been told of.
  spoiled: Set<(Size, Size)> = Set(),
  found: Set<(Size, Size)> = Set(),
  // The bytes that haven't arrived, and how many of those come after the last due piece.
  on_the_way: Int = 0,
  trailing: Int = 0,
  times_late: Int = 0,
  times_owing: Int = 0,
}

type Rarity =
  | several_late
  | only_loans_late
  | late_too_often
  | crowded_out
  | turned_away
  | loan_used
  | loan_used_within_limit
  | past_limit
  | damage_found
  | refused
  | kept_from_a_place
  | waited_for_a_peak
  | waited_for_late_bytes
  | overtook
  | out_of_reach
  | stopped_and_cut_off
  | cut_off_for_a_loan

type City {
  link: Link,
  classes: Int = 0,
  viewers: List<Viewer> = [],
  queue: List<RoomId> = [],
  seen: Set<Rarity> = Set(),
}

fn Viewer.is_late(self) -> Bool { @on_the_way > @trailing }

fn Viewer.receive(edit self, edit link: Link, shortfall: Shortfall) {
  left = min(@on_the_way, match shortfall {
    :nothing => 0
    :its_loans => @trailing
    :one_due_byte => @trailing + 1
    :bytes(count) => count
    :everything => @on_the_way
  })

  expect not link.confirm(@id, @on_the_way + 1)
  expect link.confirm(@id, @on_the_way - left)
  @on_the_way = left
}

fn basic_cost(scenes: [Scene], at: Int) -> Int {
  if at < scenes.size { line + scenes[at][0].0 } else { 0 }
}

fn Viewer.basic_cost(self, ahead: Int) -> Int {
  if @is_stopped { 0 } else { basic_cost(@scenes, @shown + ahead) }
}

// The segments that it may go back to, from the last to the first.
fn Viewer.reach(self) -> List<Size> {
  var segments = List<Size>()
  for at in reverse 0..@scenes.size {
    if basic_cost(@scenes, at) > @limit or basic_cost(@scenes, at) > capacity { break }
    segments.push(at)
  }

  segments
}

fn Viewer.place(self) -> Int {
  if not @is_stopped { return 0 }
  @reach().map(at => basic_cost(@scenes, at)).max() else panic("its last segment is in reach")
}

// The most that the basic versions would take in any interval of one more class.
fn City.peak_with(self, scenes: [Scene], first: Size) -> Int {
  List
      .filled_by(scenes.size - first, at => {
        basic_cost(scenes, first + at) + @viewers.sum(viewer => viewer.basic_cost(at))
      })
      .max()
    else 0
}

fn City.start(edit self, script: Script, first_segment: u8, margin: Margin?) {
  @start_scenes(script.map(number => repertoire[number]), first_segment, margin)
}

fn City.start_scenes(edit self, wanted: [Scene], first_segment: u8, margin: Margin?) {
  first = first_segment % wanted.size
  largest = wanted[first..].map(scene => scene[0].0).max() else panic("it has a segment")
  limit = margin.map(bytes => line + largest + bytes) else no_limit
  peak = @peak_with(wanted, first)
  fits = peak + @viewers.sum(viewer => viewer.place()) <= capacity
  if peak <= capacity and not fits { @seen.add(:kept_from_a_place) }
  @classes += 1
  lesson = samples.lesson(wanted, "{@classes}")
  id = @link.admit(lesson, first, limit)
  expect (id is not none) == fits
  if id is some(admitted) {
    @viewers.push(Viewer { id: admitted, lesson, scenes: wanted, limit, shown: first })
  } else {
    @seen.add(:refused)
  }
}

// The bytes that it would take to show the due segment at this score or better.
fn Viewer.price(self, score: Int) -> Int {
  if @shown == @scenes.size { return 0 }
  var cheapest = budget
  for version, offer in @scenes[@shown] {
    missing = @missing(@shown, version)
    is_allowed = version == 0 or missing == 0 or @on_the_way + line + missing <= @limit
    if @found.has((@shown, version)) { continue }
    if is_allowed and offer.1 >= score { cheapest = min(cheapest, line + missing) }
  }

  cheapest
}

fn Viewer.missing(self, segment: Size, version: Size) -> Int {
  @scenes[segment][version].0 - (@held.get((segment, version)) else 0)
}

// Whether its limit has space for the rest of a version, beside the segments that come before it.
fn Viewer.can_complete(self, segment: Size, version: Size) -> Bool {
  var space = @limit - line
  for earlier in @shown..segment {
    least = List.filled_by(@scenes[earlier].size, other => @missing(earlier, other)).min() else 0
    space += max(@limit - 2 * line - least, 0)
  }

  @missing(segment, version) <= space
}

// Takes the next piece, as it was granted and as it's sent.
fn Viewer.next_piece(edit self, edit link: Link) -> (Piece, Piece)? {
  while link.next_piece(@id) is some(granted) {
    upgrade = (granted.segment, granted.version)
    expect not @found.has(upgrade)

    // However much has been lent, the basic version could take a due piece's place.
    expect not granted.is_due or granted.length >= @scenes[granted.segment][0].0
    if not @spoiled.has(upgrade) { return (granted, try link.take_piece(@id)) }

    @found.add(upgrade)
    link.mark_damaged(@lesson, granted)
    expect link.fall_back(@id)
    if not granted.is_due { continue }
    sent = try link.take_piece(@id)
    expect sent.is_due and sent.version == 0
    return (granted, sent)
  }

  none
}

// Takes this interval's pieces, and returns the score of the segment that was granted.
fn Viewer.watch(edit self, edit link: Link, may_upgrade: Bool) -> Score? {
  var score: Score? = none, loans = List<(Size, Size)>()
  is_owed = @shown < @scenes.size and not @is_stopped
  while @next_piece(edit link) is some((granted, piece)) {
    expect not @is_stopped
    expect may_upgrade or (piece.is_due and (piece.version == 0 or piece.length == 0))
    expect piece.is_due == (score is none)
    edit held = @held.get_or_insert((piece.segment, piece.version), 0)
    expect piece.offset == held
    held += piece.length
    (size, _) = @scenes[piece.segment][piece.version]
    @on_the_way += line + piece.length
    expect @on_the_way <= @limit or (piece.is_due and (piece.version == 0 or piece.length == 0))
    if piece.is_due {
      expect piece.segment == @shown and held == size
      @shown += 1
      @has_started = true
      @trailing = 0
      score = @scenes[granted.segment][granted.version].1
    } else {
      expect @shown <= piece.segment < @shown + 10 and held <= size
      @trailing += line + piece.length
      loans.push((piece.segment, piece.version))
    }
  }

  expect (score is not none) == is_owed
  expect loans.all(((segment, version)) => @can_complete(segment, version))
  score
}

fn need(viewers: [Viewer]) -> Int {
  viewers.sum(viewer => viewer.on_the_way + viewer.basic_cost(0))
}

// Removes the rooms that NOTES.md says are cut off or refused when an interval ends.
fn City.cut_off(edit self) {
  for edit viewer in @viewers {
    viewer.times_late = if viewer.is_late() { viewer.times_late + 1 } else { 0 }
    if viewer.times_late == 4 { @seen.add(:late_too_often) }
    if viewer.times_late == 4 and viewer.is_stopped { @seen.add(:stopped_and_cut_off) }
    is_owing = viewer.is_stopped and viewer.on_the_way > 0
    viewer.times_owing = if is_owing { viewer.times_owing + 1 } else { 0 }
    if viewer.times_owing == 4 and viewer.times_late < 4 { @seen.add(:cut_off_for_a_loan) }
    if viewer.is_stopped and not @queue.has(viewer.id) { viewer.sat_out += 1 }
  }

  @viewers.retain(
    viewer => viewer.times_late < 4 and viewer.times_owing < 4 and viewer.sat_out <= 300
  )
  while need(@viewers.filter(viewer => viewer.has_started)) > capacity {
    furthest = @viewers.find_max_by(viewer => viewer.on_the_way) else panic("nobody is playing")
    expect @viewers.remove(furthest).on_the_way > 0
    @seen.add(:crowded_out)
  }

  @go_on()
  while need(@viewers) > capacity {
    expect @viewers.pop() is some(newest) and not newest.has_started
    @seen.add(:turned_away)
  }
}

fn City.go_on(edit self) {
  var still_waiting = List<RoomId>()
  for id in copy @queue {
    seat = @viewers.find_where(viewer => viewer.id == id) else continue
    (scenes, first) = (copy @viewers[seat].scenes, @viewers[seat].shown)
    fits_ahead = @peak_with(scenes, first) <= capacity
    fits_now =
      need(@viewers.filter(viewer => viewer.has_started)) + basic_cost(scenes, first) <= capacity
    if fits_ahead and fits_now {
      @viewers[seat].is_stopped = false
      if not still_waiting.is_empty() { @seen.add(:overtook) }
    } else {
      still_waiting.push(id)
      @seen.add(if fits_ahead { :waited_for_late_bytes } else { :waited_for_a_peak })
    }
  }

  @queue = still_waiting
}

// A class that has started stays, or is cut off, and the interval waits or doesn't, just as if no
// other had asked to go on.
fn City.expect_no_harm_from_waiting(self) {
  started = @viewers.filter(viewer => viewer.has_started).map(viewer => viewer.id)
  var crowded = copy @link, alone = copy @link
  for id in @queue { _ = alone.pause(id) }

  expect crowded.has_space_for_started() == alone.has_space_for_started()
  crowded.begin_interval()
  alone.begin_interval()
  expect started.filter(id => crowded.has_class(id)) == started.filter(id => alone.has_class(id))
}

// The classes that are playing go on, or are cut off, just as if no new one had asked to start.
fn expect_no_harm_from_newcomers(link: Link) {
  playing = link.roster.rooms.filter(room => room.has_started()).map(room => room.id)
  var crowded = copy link, alone = copy link
  for room in link.roster.rooms {
    if not playing.has(room.id) { alone.leave(room.id) }
  }

  crowded.begin_interval()
  alone.begin_interval()
  expect playing.filter(id => crowded.has_class(id)) == playing.filter(id => alone.has_class(id))
}

fn City.play_interval(edit self, shortfall_at: fn(Int) -> Shortfall) {
  expect_no_harm_from_newcomers(@link)
  @expect_no_harm_from_waiting()
  @link.begin_interval()
  @cut_off()
  expect @link.roster.rooms.map(room => room.id) == @viewers.map(viewer => viewer.id)
  for ahead in 0..14 {
    expect @viewers.sum(viewer => viewer.basic_cost(ahead)) <= capacity
  }

  late = @viewers.count(viewer => viewer.is_late())
  if late > 1 { @seen.add(:several_late) }
  if late == 0 and @viewers.any(viewer => viewer.on_the_way > 0) { @seen.add(:only_loans_late) }

  before = copy @viewers
  var shown = List<(Viewer, Score)>()
  for seat, edit viewer in @viewers {
    if viewer.watch(edit @link, late == 0) is some(score) { shown.push((before[seat], score)) }
  }

  expect @viewers.sum(viewer => viewer.on_the_way) <= capacity
  if late == 0 {
    expect_best_use(shown, capacity - before.sum(viewer => viewer.on_the_way))
  }

  if @viewers.any(viewer => not viewer.found.is_empty()) { @seen.add(:damage_found) }
  if @viewers.any(viewer => viewer.on_the_way > viewer.limit) { @seen.add(:past_limit) }
  for (viewer, score) in shown {
    if not viewer.has_head_start_on(score) { continue }
    @seen.add(if viewer.limit == no_limit { :loan_used } else { :loan_used_within_limit })
  }

  for seat, edit viewer in @viewers { viewer.receive(edit @link, shortfall_at(seat)) }
}

fn Viewer.has_head_start_on(self, score: Score) -> Bool {
  @held.any((key, _) => key.0 == @shown and @scenes[key.0][key.1].1 == score)
}

// `shown` has each room as it was before the interval, and the score that it then showed.
fn expect_best_use(shown: [(Viewer, Score)], available: Int) {
  worst = shown.map(((_, score)) => score).min() else return
  expect shown.sum(((viewer, _)) => viewer.price(worst + 1)) > available

  // The bytes that were lent or unused couldn't have improved any segment that was due.
  left = available - shown.sum(((viewer, score)) => viewer.price(score))
  for (viewer, score) in shown { expect viewer.price(score + 1) - viewer.price(score) > left }
}

fn City.pause(edit self, seat: Size) {
  edit viewer = @viewers[seat]
  expect @link.pause(viewer.id) == viewer.has_started
  if not viewer.has_started { return }
  viewer.is_stopped = true
  viewer.sat_out = 0
  @queue.retain(id => id != viewer.id)
}

fn City.resume(edit self, seat: Size) {
  viewer = @viewers[seat]
  expect @link.resume(viewer.id) == viewer.has_started
  if viewer.is_stopped { @queue.push_unique(viewer.id) }
}

fn City.jump(edit self, seat: Size, segment: Size) {
  edit viewer = @viewers[seat]
  is_valid = viewer.has_started and segment < viewer.scenes.size
  expect @link.jump(viewer.id, segment) == is_valid
  if not is_valid { return }
  reach = viewer.reach()
  viewer.shown = if reach.has(segment) { segment } else { reach[reach.size - 1] }
  if viewer.shown != segment { @seen.add(:out_of_reach) }
  viewer.held.clear()
  viewer.is_stopped = true
  @queue.push_unique(viewer.id)
}

fn City.play(edit self, event: Event) {
  match event {
    :start(script, first_segment, margin) => @start(script, first_segment, margin)
    :hang_up(seat) => if seat < @viewers.size { @link.leave(@viewers.remove(seat).id) }
    :catch_up(seat) => if seat < @viewers.size { @viewers[seat].receive(edit @link, :nothing) }
    :pause(seat) => if seat < @viewers.size { @pause(seat) }
    :resume(seat) => if seat < @viewers.size { @resume(seat) }
    :jump(seat, segment) => if seat < @viewers.size {
      @jump(seat, segment % (@viewers[seat].scenes.size + 1))
    }
    :spoil(seat, ahead, upgrade) => if seat < @viewers.size {
      edit viewer = @viewers[seat]
      viewer.spoiled.add((viewer.shown + ahead, 1 + upgrade % 3))
    }
    :interval => @play_interval(_ => :nothing)
    :interval_with_late_room(late, bytes_short) => {
      @play_interval(seat => if seat == late { :bytes(bytes_short) } else { :nothing })
    }
    :interval_with_late_rooms(shortfalls) => @play_interval(seat => shortfalls[seat % 4])
  }
}

fn City.play_to_the_end(edit self) {
  for seat in 0..@viewers.size { @resume(seat) }

  // At worst, the waiting classes play one after another.
  for _ in 0..14 * (1 + @queue.size) { @play(:interval) }

  expect @viewers.all(viewer => @link.is_complete(viewer.id))
}

test "the rules hold whoever comes, goes, pauses, jumps or falls behind" (
  first: [(Script, u8, Margin?); 2],
  events: List<Event>,
) {
  var city = City { link: Link(budget) }
  for (script, first_segment, margin) in first { city.start(script, first_segment, margin) }

  for event in events { city.play(event) }

  city.play_to_the_end()
}

// Up to six versions. Other scenes often have the same scores, so there are many ties.
fn random_scene(edit rng: random.Rng) -> Scene {
  var scene: Scene = [(1 + rng.below(600), rng.below(4))]
  for at in 0..rng.below(6) {
    scene.push((scene[at].0 + 1 + rng.below(900), scene[at].1 + 1 + rng.below(3)))
  }

  scene
}

// Generated lists of events are short, and seldom get a room cut off.
test "the rules hold through a long day, in which every rare thing happens" {
  var rng = random.new(each(1, 2, 3)), city = City { link: Link(budget) }
  has_troubles = each(false, true)  // Limits, and damaged upgrades.
  has_teachers = each(false, true)
  shortfalls: List<Shortfall> = [:nothing, :its_loans, :one_due_byte, :bytes(500), :everything]
  for _ in 0..2000 {
    if rng.below(4) == 0 {
      scenes = List.filled_by(1 + rng.below(14), _ => {
        if rng.below(2) == 0 { random_scene(edit rng) } else { repertoire[rng.below(4)] }
      })

      margin: Margin? = if has_troubles and rng.below(3) > 0 { rng.below(2001) } else { none }
      city.start_scenes(scenes, u8(rng.below(14)), margin)
    }

    if has_troubles and rng.below(2) == 0 {
      city.play(:spoil(rng.below(4), rng.below(4), u8(rng.below(3))))
    }

    // Teachers act in bursts, so that the link fills up in between, and then several classes wait.
    for _ in 0..if has_teachers and rng.below(4) == 0 { 8 } else { 0 } {
      city.play(match rng.below(4) {
        0 => :pause(rng.below(4))
        1 => :resume(rng.below(4))
        else => :jump(rng.below(4), u8(rng.below(256)))
      })
    }

    var mixed = [Shortfall.nothing; 4]
    for edit shortfall in mixed { shortfall = shortfalls[rng.below(5)] }

    city.play(match rng.below(6) {
      0 => :catch_up(rng.below(4))
      1 => :interval
      2 => :interval_with_late_rooms([:its_loans; 4])
      else => :interval_with_late_rooms(mixed)
    })

    // As on the wire, a class leaves when it has confirmed its last byte.
    while city.viewers.find_where(viewer => city.link.is_complete(viewer.id)) is some(seat) {
      viewer = city.viewers.remove(seat)
      expect viewer.shown == viewer.scenes.size and viewer.on_the_way == 0
      expect not viewer.is_stopped or city.queue.has(viewer.id)
      city.link.leave(viewer.id)
    }
  }

  city.play_to_the_end()
  unseen = Rarity.all.filter(rarity => not city.seen.has(rarity))
  of_troubles: List<Rarity> = [:loan_used_within_limit, :past_limit, :damage_found, :out_of_reach]
  of_teachers: List<Rarity> = [
    :kept_from_a_place,
    :waited_for_a_peak,
    :waited_for_late_bytes,
    :overtook,
    :out_of_reach,
    :stopped_and_cut_off,
    :cut_off_for_a_loan,
  ]
  expect unseen == Rarity.all.filter(rarity => {
    (of_troubles.has(rarity) and not has_troubles) or (of_teachers.has(rarity) and not has_teachers)
  })
}
