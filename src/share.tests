fn choice(offers: [(u32, Score)]) -> Choice {
  require not offers.is_empty()
  require offers.map(offer => offer.0).is_sorted() and offers.map(offer => offer.1).is_sorted()

  Choice(List.filled_by(offers.size, i => Offer {
    version: i,
    cost: offers[i].0,
    score: offers[i].1,
  }))
}

fn scores(ladders: [List<(u32, Score)>], capacity: Size) -> List<Score> {
  var choices = ladders.map(offers => choice(offers))
  spare = raise_lowest(edit choices, capacity)
  expect spare + choices.sum(each => each.offer().cost) == capacity
  choices.map(each => each.offer().score)
}

const slide: List<(u32, Score)> = [(1, 90), (2, 95)]
const mouth: List<(u32, Score)> = [(3, 30), (10, 60), (20, 80)]

test "the worst picture is raised first, even when another's upgrade is far cheaper" {
  expect scores([slide, mouth], 11) == [90, 60]
  expect scores([slide, mouth], 21) == [90, 80]
  expect scores([slide, mouth], 22) == [95, 80]
}

test "bytes that can't help the worst picture go to the next" {
  expect scores([slide, mouth], 10) == [95, 30]
}

expect scores([mouth, mouth], 19) == [60, 30]
expect scores([], 0) == []

type Rise = Int where 0 <= it <= 5

// The totals of a ladder's rises in cost and in score.
fn ladder(rises: [(Rise, Rise); 3]) -> List<(u32, Score)> {
  List.filled_by(3, i => (u32(rises[..i + 1].sum(r => r.0)), rises[..i + 1].sum(r => r.1)))
}

test "no other division has a better worst score" (rooms: [[(Rise, Rise); 3]; 3], extra: u8) {
  ladders = rooms.map(rises => ladder(rises))
  capacity = ladders.sum(offers => offers[0].0) + extra % 30
  var best = 0
  for a in ladders[0] {
    for b in ladders[1] {
      for c in ladders[2] {
        if a.0 + b.0 + c.0 <= capacity { best = max(best, min(a.1, min(b.1, c.1))) }
      }
    }
  }

  expect scores(ladders, capacity).min() == best
}
