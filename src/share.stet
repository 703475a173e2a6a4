// Divides one interval's bytes among the rooms, raising the lowest score first.
must only panic explicitly

import ./lesson { Score }

pub const max_budget = 1 << 40

// One way to show a segment, and the bytes that it would take.
pub data Offer { version: Size, cost: u32, score: Score }

// A room's offers for a segment, from the cheapest to the best, and the one that it has reached.
pub type Choice { pub readonly offers: List<Offer>, pub readonly at: Size = 0 }
  where at < offers.size
  claim is_rising(@offers)

pub spec fn is_rising(offers: [Offer]) -> Bool {
  every j in 0..offers.size {
    every i in 0..j {
      offers[i].cost <= offers[j].cost and offers[i].score <= offers[j].score
    }
  }
}

pub fn Choice.new(take offers: List<Offer>) -> Choice {
  proved require not offers.is_empty() and is_rising(offers)

  Choice { offers }
}

pub fn Choice.offer(self) -> Offer { @offers[@at] }

// What it would add to move up to the next offer, or none if this is the best.
pub fn Choice.step_cost(self) -> Size? { (try @offers.get(@at + 1)).cost - @offer().cost }

pub fn Choice.step_up(edit self) {
  require @at + 1 < @offers.size

  @at += 1
}

// The position of the cheapest offer that has at least this score, or else of the best.
pub spec fn rung(offers: [Offer], score: Int) -> Int {
  offers.find_where(offer => offer.score >= score) else offers.size - 1
}

// What it costs to bring a room to this score, or to its best.
pub spec fn price(choice: Choice, score: Int) -> Int {
  choice.offers[rung(choice.offers, score)].cost
}

// The bytes that are left once each room has the offer that it has reached.
pub fn left_after(choices: [Choice], capacity: Size) -> Size {
  proved require choices.sum(choice => choice.offer().cost) <= capacity

  capacity - choices.sum(choice => choice.offer().cost)
}

// Keeps raising the lowest score that can still be raised, and returns the bytes that are left.
pub fn raise_lowest(edit choices: [Choice], capacity: Size) -> Size {
  proved require choices.all(choice => choice.at == 0)
  proved require choices.sum(choice => choice.offer().cost) <= capacity

  claim choices.sum(choice => choice.offer().cost) + result == capacity
  claim every i, choice in choices { choice.offers == old choices[i].offers }

  // No upgrade that would fit is withheld.
  claim every choice in choices {
    if choice.step_cost() is some(cost) { cost > result }
  }

  // If the bytes are enough to bring every room to some score, or to its best, they all get there.
  claim every score: Score {
    if choices.sum(choice => price(choice, score)) <= capacity {
      every choice in choices { choice.at >= rung(choice.offers, score) }
    }
  }

  var spare = left_after(choices, capacity)
  loop {
    invariant choices.sum(choice => choice.offer().cost) + spare == capacity
    invariant every i, choice in choices { choice.offers == old choices[i].offers }
    invariant every score: Score { is_level(choices, score, capacity) }

    prove every score: Score { can_catch_up(choices, score, capacity, spare) } by {
      catching_up_fits(choices, score, capacity, spare)
    }

    index = lowest_affordable(choices, spare) else return spare
    spec before = choices
    spare -= choices[index].step_cost() else panic("it has a step")
    choices[index].step_up()
    prove every score: Score { is_level(choices, score, capacity) } by {
      step_keeps_level(before, choices, index, score, capacity)
    }
  }
}

spec fn is_affordable(choice: Choice, spare: Int) -> Bool {
  choice.at + 1 < choice.offers.size
    and choice.offers[choice.at + 1].cost - choice.offers[choice.at].cost <= spare
}

// Returns the position of the lowest score whose next step fits. The first wins a tie.
fn lowest_affordable(choices: [Choice], spare: Size) -> Size? {
  claim if result is none {
    every choice in choices { not is_affordable(choice, spare) }
  }

  claim if result is some(index) { is_lowest(choices, index, spare) }

  var lowest: Size? = none
  for index, choice in choices {
    cost = choice.step_cost() else continue
    if cost > spare { continue }
    if lowest is some(best) and choices[best].offer().score <= choice.offer().score { continue }
    lowest = index
  }

  lowest
}

spec fn is_lowest(choices: [Choice], index: Int, spare: Int) -> Bool {
  0 <= index < choices.size and is_affordable(choices[index], spare) and every other in choices {
    if is_affordable(other, spare) { choices[index].offer().score <= other.offer().score }
  }
}

// ## Why the worst score is as high as it can be

// If every room can be brought to this score, none goes past it until all have reached it.
spec fn is_level(choices: [Choice], score: Int, capacity: Int) -> Bool {
  choices.sum(choice => price(choice, score)) > capacity
    or (every choice in choices { choice.at <= rung(choice.offers, score) })
    or (every choice in choices { choice.at >= rung(choice.offers, score) })
}

// If every room can be brought to this score, any that's below it can take its next step.
spec fn can_catch_up(choices: [Choice], score: Int, capacity: Int, spare: Int) -> Bool {
  choices.sum(choice => price(choice, score)) > capacity or every choice in choices {
    choice.at >= rung(choice.offers, score) or is_affordable(choice, spare)
  }
}

proof fn catching_up_fits(choices: [Choice], score: Int, capacity: Int, spare: Int) {
  require is_level(choices, score, capacity)
  require choices.sum(choice => choice.offer().cost) + spare == capacity

  claim can_catch_up(choices, score, capacity, spare)
}

proof fn step_keeps_level(
  before: [Choice],
  after: [Choice],
  index: Int,
  score: Int,
  capacity: Int,
) {
  spec spare = capacity - before.sum(choice => choice.offer().cost)

  require is_level(before, score, capacity) and is_lowest(before, index, spare)
  require after.size == before.size and after == before.with_item_at(index, after[index])
  require after[index].offers == before[index].offers and after[index].at == before[index].at + 1

  claim is_level(after, score, capacity)

  catching_up_fits(before, score, capacity, spare)
}

// Compares the sums of two lists, item by item.
pub proof fn sums_le<A: Exact, B: Exact>(xs: [A], ys: [B], f: fn(A) -> Int, g: fn(B) -> Int) {
  require xs.size == ys.size, every i in 0..xs.size { f(xs[i]) <= g(ys[i]) }

  claim xs.sum(f) <= ys.sum(g)

  if xs.size > 0 { sums_le(xs[..xs.size - 1], ys[..ys.size - 1], f, g) }
}
