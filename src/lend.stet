// Decides which difficult scenes get a head start from the bytes that an interval has left over.
// It only proposes loans. The link holds them to what's spare.
must only panic explicitly

import ./lesson { Score }
import ./protocol { line_size }
import ./room { Room }
import ./share { Choice, sums_le }

// How many intervals ahead a room may be sent bytes, and so has to keep them.
pub const lookahead = 10

// Bytes that a room should get early, of the segment that's due `ahead` intervals after the next.
pub data Loan { room: Size, ahead: Size, version: Size, length: Size }

// What a room is expected to show in a coming interval.
data Forecast {
  room: Size,
  ahead: Size,
  unaided_score: Score,
  choice: Choice,
  borrowed: Size = 0,  // The bytes that have to come from earlier intervals.
}

// A move up from one of a forecast's offers, which has this score.
data Step { score: Score, forecast: Size, from: Size }

// Returns the loans that would most help the worst pictures ahead, the most urgent first. They may
// add up to more than `spare`, since they also count on what the coming intervals will have left.
pub fn propose_loans(rooms: [Room], spare: Size, capacity: Size) -> List<Loan> {
  proved require every ahead: Size { rooms.sum(room => room.basic_cost(ahead)) <= capacity }

  var forecasts = List<Forecast>(), spares: List<Size> = [spare]
  for ahead in 0..lookahead {
    var choices = rooms.map(room => room.choice(ahead))
    proof sums_le(choices, rooms, choice => choice.offer().cost, room => room.basic_cost(ahead))
    spares.push(share.raise_lowest(edit choices, capacity))
    for room, choice in choices {
      forecasts.push(Forecast { room, ahead, unaided_score: choice.offer().score, choice })
    }
  }

  for step in steps_from_worst(forecasts) {
    edit forecast = forecasts.get(step.forecast) else panic("a step belongs to a forecast")
    if forecast.choice.at != step.from { continue }  // An earlier step didn't fit.
    cost = forecast.choice.step_cost() else panic("a step leads to another offer")
    borrowed = draw(edit spares[..forecast.ahead + 2], cost) else continue
    forecast.borrowed = Size.of(forecast.borrowed + borrowed) else panic("a version is smaller")
    forecast.choice.step_up()
  }

  forecasts.retain(forecast => forecast.borrowed > 0)
  forecasts.sort_by(forecast => (forecast.ahead, forecast.unaided_score))
  forecasts.map(forecast => Loan {
    room: forecast.room,
    ahead: forecast.ahead,
    version: forecast.choice.offer().version,
    length: forecast.borrowed,
  })
}

fn steps_from_worst(forecasts: [Forecast]) -> List<Step> {
  var steps = List<Step>()
  for index, forecast in forecasts {
    offers = forecast.choice.offers
    for from in forecast.choice.at..offers.size - 1 {
      steps.push(Step { score: offers[from].score, forecast: index, from })
    }
  }

  steps.sort_by_int(step => step.score)
  steps
}

// Pays `cost` from the spare bytes of a run of intervals, the last of which is the segment's own.
// Returns how much came from the earlier ones, or none if there isn't enough. It draws on the
// latest first, which leaves the earliest for scenes that come sooner.
fn draw(edit spares: [Size], cost: Size) -> Size? {
  require not spares.is_empty()

  own = spares.size - 1
  if cost - spares[own] > spares[..own].sum(spare => i128(lendable(spare))) { return none }
  from_own = min(cost, spares[own])
  spares[own] -= from_own
  var owed = cost - from_own
  for at in reverse 0..own {
    drawn = min(owed, lendable(spares[at]))
    if drawn > 0 { spares[at] -= line_size + drawn }
    owed -= drawn
  }

  cost - from_own
}

// A piece that's sent ahead needs a line of its own.
pub fn lendable(spare: Size) -> Size { max(spare - line_size, 0) }
