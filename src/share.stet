// Divides one interval's bytes among the rooms, raising the lowest score first.
import ./lesson { Score }

// One way to show a segment, and the bytes that it would take.
pub data Offer { version: Size, cost: u32, score: Score }

// A room's offers for a segment, from the cheapest to the best, and the one that it has reached.
pub type Choice { pub readonly offers: List<Offer>, pub readonly at: Size = 0 }
  where at < offers.size

pub fn Choice.new(take offers: List<Offer>) -> Choice { Choice { offers } }

pub fn Choice.offer(self) -> Offer { @offers[@at] }

// What it would add to move up to the next offer, or none if this is the best.
pub fn Choice.step_cost(self) -> Int? { Int((try @offers.get(@at + 1)).cost) - @offer().cost }

pub fn Choice.step_up(edit self) { @at += 1 }

// Keeps raising the lowest score that can still be raised, and returns the bytes that are left.
pub fn raise_lowest(edit choices: [Choice], capacity: Size) -> Size {
  var spare: Size = capacity - choices.sum(choice => choice.offer().cost)
  while lowest_affordable(choices, spare) is some((index, cost)) {
    spare -= cost
    choices[index].step_up()
  }

  spare
}

// Returns the position of the lowest score whose next step fits, and that step's cost. The first
// wins a tie.
fn lowest_affordable(choices: [Choice], spare: Size) -> (Size, Int)? {
  var lowest: (Size, Int)? = none
  for index, choice in choices {
    cost = choice.step_cost() else continue
    if cost > spare { continue }
    if lowest is some((best, _)) and choices[best].offer().score <= choice.offer().score {
      continue
    }

    lowest = (index, cost)
  }

  lowest
}
