// Plays random lessons side by side, and checks that loans make the worst picture as good as the
// spare bytes could have. Sizes are in thousands of bytes, so that lines count for little.
import random
import ./link { Link }
import ./protocol { Piece }
import ./samples { Scene }

const capacity = 3_000_000
const line = 128
const allowance_for_lines = 20_000

// The scene that each room has in one interval.
type Lineup = List<Scene>

fn random_scene(edit rng: random.Rng) -> Scene {
  var scene: Scene = [(1000 + 1000 * rng.below(700), rng.below(40))]
  for at in 0..rng.below(4) {
    scene.push((scene[at].0 + 1000 + 1000 * rng.below(2000), scene[at].1 + 1 + rng.below(20)))
  }

  scene
}

// The pieces that each room is sent in each interval. Rooms after the last of `limits` give none.
fn pieces_sent(lineups: [Lineup], link_capacity: Size, limits: [Size]) -> List<List<List<Piece>>> {
  var link = Link(link_capacity + 1024)
  ids = List.filled_by(lineups[0].size, room => {
    lesson = samples.lesson(lineups.map(scenes => scenes[room]))
    link.admit(lesson, 0, limits.get(room) else no_limit) else panic("it was refused")
  })

  lineups.map(_ => {
    link.begin_interval()
    ids.map(id => {
      var pieces = List<Piece>()
      while link.take_piece(id) is some(piece) {
        expect link.confirm(id, piece.cost())
        pieces.push(piece)
      }

      pieces
    })
  })
}

// The versions that the rooms show in each interval.
fn play(lineups: [Lineup], limits: [Size] = []) -> List<List<Size>> {
  pieces_sent(lineups, capacity, limits).map(rooms => rooms.map(pieces => pieces[0].version))
}

// The smallest version that has this score, or else the best.
fn version_for(scene: Scene, score: Int) -> Size {
  scene.find_where(offer => offer.1 >= score) else scene.size - 1
}

// The bytes that an interval has left after these versions, or below zero if they need loans.
fn left_after(scenes: Lineup, versions: [Size]) -> Int {
  capacity - List.filled_by(scenes.size, room => line + scenes[room][versions[room]].0).sum()
}

// Whether every scene could have this score, or its best. An interval that needs no loans for that
// can lend what it has left when it's played alone.
fn is_within_reach(lineups: [Lineup], left_alone: [Int], score: Int) -> Bool {
  var saved = 0
  for at, scenes in lineups {
    left = left_after(scenes, scenes.map(scene => version_for(scene, score)))
    saved += if left < 0 { left } else { left_alone[at] }
    if left < 0 and saved < allowance_for_lines { return false }
  }

  true
}

fn expect_best_loans(seed: Int) {
  var rng = random.new(seed)
  rooms = 1 + rng.below(4)
  lineups =
    List.filled_by(2 + rng.below(10), _ => List.filled_by(rooms, _ => random_scene(edit rng)))
  left_alone = lineups.map(scenes => left_after(scenes, play([scenes])[0]))
  shown = play(lineups)
  for score in 0..100 {
    if not is_within_reach(lineups, left_alone, score) { continue }
    for at, scenes in lineups {
      for room, scene in scenes { expect shown[at][room] >= version_for(scene, score) }
    }
  }
}

test "no scene is shown below a score that the spare bytes could have brought them all to" {
  expect_best_loans(each(0..2000))
}

// ## Limits

test "on a wide link, a room with a limit is sent just what it would be on a link of that size" {
  var rng = random.new(each(0..300))
  limits = List.filled_by(1 + rng.below(3), _ => Size(710_000 + 1000 * rng.below(2000)))
  lineups = List.filled_by(2 + rng.below(14), _ => limits.map(_ => random_scene(edit rng)))
  together = pieces_sent(lineups, 100 * capacity, limits)
  for room, limit in limits {
    alone = pieces_sent(lineups.map(scenes => [scenes[room]]), limit, [])
    expect together.map(rooms => rooms[room]) == alone.map(rooms => rooms[0])
  }
}

// Whether the rooms could all have these versions of their last scenes, where those before have
// only a basic one. In any set of intervals, the link has to carry all that the limits keep out of
// the others. A basic version is never lent, so its bytes stay in its own interval.
fn can_deliver(lineups: [Lineup], limits: [Size], versions: [Size]) -> Bool {
  scenes = lineups[lineups.size - 1]
  extras = List.filled_by(scenes.size, room => scenes[room][versions[room]].0 - scenes[room][0].0)
  for set in 0..1 << lineups.size {
    var carried = 0, needs = extras.map(bytes => bytes + allowance_for_lines)
    for at, lineup in lineups {
      basics = lineup.map(scene => line + scene[0].0)
      if ((set >> at) & 1) == 1 {
        carried += capacity - basics.sum()
      } else {
        for room, edit need in needs { need -= limits[room] - basics[room] }
      }
    }

    if needs.sum(need => max(need, 0)) > carried { return false }
  }

  true
}

fn random_limit(edit rng: random.Rng) -> Size {
  if rng.below(4) == 0 { no_limit } else { 710_000 + 1000 * rng.below(1500) }
}

fn difficult_scene(edit rng: random.Rng) -> Scene {
  var scene = random_scene(edit rng)
  for edit upgrade in scene[1..] { upgrade.0 *= 2 }

  scene
}

fn expect_best_loans_within_limits(seed: Int) {
  var rng = random.new(seed)
  limits = List.filled_by(2 + rng.below(3), _ => random_limit(edit rng))
  quiet = List.filled_by(1 + rng.below(5), _ => limits.map(_ => copy random_scene(edit rng)[..1]))
  difficult = limits.map(_ => difficult_scene(edit rng))
  lineups = quiet + [difficult]
  shown = play(lineups, limits)[quiet.size]
  for score in 0..100 {
    versions = difficult.map(scene => version_for(scene, score))
    if not can_deliver(lineups, limits, versions) { break }
    for room, version in versions { expect shown[room] >= version }
  }
}

test "scenes that come together reach any score that the link and the limits allow them all" {
  expect_best_loans_within_limits(each(0..2000))
}

test "a room that's lent no more than it has to be isn't then dropped for the sake of a few lines" {
  expect_best_loans_within_limits(17923)
}

fn worst_score(scenes: Lineup, versions: [Size]) -> Int {
  scores = List.filled_by(scenes.size, room => scenes[room][versions[room]].1)
  scores.min() else panic("there is a room")
}

test "loans that are confirmed in time never leave an interval's worst picture worse than alone" {
  var rng = random.new(each(0..1000))
  rooms = 1 + rng.below(4)
  limits = List.filled_by(rng.below(rooms + 1), _ => random_limit(edit rng))
  lineups =
    List.filled_by(2 + rng.below(14), _ => List.filled_by(rooms, _ => random_scene(edit rng)))
  for at, versions in play(lineups, limits) {
    alone = play([lineups[at]], limits)[0]
    expect worst_score(lineups[at], versions) >= worst_score(lineups[at], alone)
  }
}
