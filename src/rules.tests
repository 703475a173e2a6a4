// Plays random classes on a link, and checks the rules in NOTES.md from what the rooms see. The
// rooms here keep their own accounts, and use none of the link's arithmetic.
import ./lesson { Score }
import ./link { Link }
import ./room { RoomId }
import ./samples { Scene }

const budget = 4024
const capacity = 3000
const line = 128

// In each scene, a larger version has a higher score.
const repertoire: List<Scene> = [
  [(100, 90), (200, 95)],
  [(300, 30), (1000, 60), (2000, 80)],
  [(872, 20), (1500, 60), (4000, 85)],
  [(1372, 50)],
]

type SceneNumber = Int where 0 <= it < 4
type Seat = Int where 0 <= it < 4
type Script = List<SceneNumber> where 1 <= it.size <= 14

type Event =
  | start(Script)
  | hang_up(Seat)
  | interval
  | interval_with_late_room(Seat, bytes_short: u16)

type Viewer {
  id: RoomId,
  scenes: List<Scene>,
  shown: Size = 0,
  held: Map<(Size, Size), Size> = Map(),
  // The bytes that haven't arrived, and how many of those come after the last due piece.
  on_the_way: Int = 0,
  trailing: Int = 0,
}

type City { link: Link, viewers: List<Viewer> = [] }

fn basic_load(scenes: [Scene], at: Int) -> Int {
  if at < scenes.size { line + scenes[at][0].0 } else { 0 }
}

fn City.start(edit self, script: Script) {
  wanted = script.map(number => repertoire[number])
  fits = List
    .filled_by(14, at => {
      basic_load(wanted, at) + @viewers.sum(viewer => basic_load(viewer.scenes, viewer.shown + at))
    })
    .all(load => load <= capacity)
  id = @link.admit(samples.lesson(wanted), 0)
  expect (id is not none) == fits
  if id is some(admitted) { @viewers.push(Viewer { id: admitted, scenes: wanted }) }
}

// The bytes that it would take to show the due segment at this score or better.
fn Viewer.price(self, score: Int) -> Int {
  if @shown == @scenes.size { return 0 }
  var cheapest = budget
  for version, offer in @scenes[@shown] {
    missing = offer.0 - (@held.get((@shown, version)) else 0)
    if offer.1 >= score { cheapest = min(cheapest, line + missing) }
  }

  cheapest
}

// Takes this interval's pieces, and returns the score of the segment that's shown.
fn Viewer.watch(edit self, edit link: Link, may_upgrade: Bool) -> Score? {
  var score: Score? = none
  is_owed = @shown < @scenes.size
  while link.take_piece(@id) is some(piece) {
    expect may_upgrade or (piece.is_due and (piece.version == 0 or piece.length == 0))
    expect piece.is_due == (score is none)
    edit held = @held.get_or_insert((piece.segment, piece.version), 0)
    expect piece.offset == held
    held += piece.length
    (size, quality) = @scenes[piece.segment][piece.version]
    @on_the_way += line + piece.length
    if piece.is_due {
      expect piece.segment == @shown and held == size
      @shown += 1
      @trailing = 0
      score = quality
    } else {
      expect @shown <= piece.segment < @shown + 10 and held <= size
      @trailing += line + piece.length
    }
  }

  expect (score is not none) == is_owed
  score
}

fn City.play_interval(edit self, late_seat: Seat, bytes_short: Int) {
  @link.begin_interval()
  for viewer in @viewers { expect @link.is_playing(viewer.id) or viewer.on_the_way > 0 }

  @viewers.retain(viewer => @link.is_playing(viewer.id))
  may_upgrade = @viewers.all(viewer => viewer.on_the_way <= viewer.trailing)
  before = copy @viewers
  var scores = List<Score>()
  for edit viewer in @viewers {
    if viewer.watch(edit @link, may_upgrade) is some(score) { scores.push(score) }
  }

  expect @viewers.sum(viewer => viewer.on_the_way) <= capacity
  if may_upgrade and scores.min() is some(worst) {
    expect before.sum(viewer => viewer.on_the_way + viewer.price(worst + 1)) > capacity
  }

  for seat, edit viewer in @viewers {
    left = if seat == late_seat { min(bytes_short, viewer.on_the_way) } else { 0 }
    expect @link.confirm(viewer.id, viewer.on_the_way - left)
    viewer.on_the_way = left
  }
}

test "the rules hold whoever comes, goes or falls behind" (
  first: [Script; 2],
  events: List<Event>,
) {
  var city = City { link: Link(budget) }
  for script in first { city.start(script) }

  for event in events {
    match event {
      :start(script) => city.start(script)
      :hang_up(seat) => if seat < city.viewers.size {
        city.link.leave(city.viewers.remove(seat).id)
      }
      :interval => city.play_interval(0, 0)
      :interval_with_late_room(seat, bytes_short) => city.play_interval(seat, bytes_short)
    }
  }

  for _ in 0..14 { city.play_interval(0, 0) }

  expect city.viewers.all(viewer => city.link.is_complete(viewer.id))
}
