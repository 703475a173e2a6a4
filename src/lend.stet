// Decides which difficult scenes get a head start from the bytes that an interval has left over.
// It only proposes loans. The link holds them to what's spare, and to each room's limit.
must only panic explicitly

import ./lesson { Score }
import ./protocol { line_size }
import ./room { Room }
import ./share { Choice, sums_le }

// How many intervals ahead a room may be sent bytes, and so has to keep them.
pub const lookahead = 10

// Bytes that a room should get early, of the segment that's due `ahead` intervals after the next.
pub data Loan { room: Size, ahead: Size, version: Size, length: Size }

// What a room is expected to show in a coming interval.
data Forecast {
  room: Size,
  ahead: Size,
  unaided_score: Score,
  choice: Choice,
  borrowed: Size = 0,  // The bytes that have to come from earlier intervals.
}

// A move up from one of a forecast's offers, which has this score.
data Step { score: Score, forecast: Size, from: Size }

// How an interval's bytes are expected to be spent.
data Purse {
  unspent: Size,  // What its own scenes haven't been given yet.
  surplus: Size,  // What it can lend, since no upgrade of its own would use it.
  spare: Size,    // The part of the surplus that isn't promised to a later scene.
}

fn Purse.new(unspent: Size, surplus: Size) -> Purse { Purse { unspent, surplus, spare: surplus } }

// Returns the loans that would most help the worst pictures ahead, the most urgent first. They may
// add up to more than `spare`, since they also count on what the coming intervals will have left.
pub fn propose_loans(rooms: [Room], spare: Size, capacity: Size) -> List<Loan> {
  proved require every ahead: Size { rooms.sum(room => room.basic_cost(ahead)) <= capacity }

  var forecasts = List<Forecast>(), purses: List<Purse> = [Purse(unspent: spare, surplus: spare)]
  for ahead in 0..lookahead {
    choices = rooms.map(room => room.choice(ahead, room.limit))
    proof sums_le(choices, rooms, choice => choice.offer().cost, room => room.basic_cost(ahead))
    var unaided = copy choices
    surplus = share.raise_lowest(edit unaided, capacity)
    purses.push(Purse(unspent: share.left_after(choices, capacity), surplus))
    for room, choice in choices {
      forecasts.push(Forecast { room, ahead, unaided_score: unaided[room].offer().score, choice })
    }
  }

  // Every scene starts from its cheapest offer, so a poor one has the first call on its own
  // interval's bytes, just as it will when it's due.
  for step in steps_from_worst(forecasts) {
    edit forecast = forecasts.get(step.forecast) else panic("a step belongs to a forecast")
    if forecast.choice.at != step.from { continue }  // An earlier step didn't fit.
    cost = forecast.choice.step_cost() else panic("a step leads to another offer")
    borrowed = pay(edit purses[..forecast.ahead + 2], cost) else continue
    forecast.borrowed = Size.of(forecast.borrowed + borrowed) else panic("a version is smaller")
    forecast.choice.step_up()
  }

  forecasts.retain(forecast => forecast.borrowed > 0)
  forecasts.sort_by(forecast => (forecast.ahead, forecast.unaided_score))
  forecasts.map(forecast => Loan {
    room: forecast.room,
    ahead: forecast.ahead,
    version: forecast.choice.offer().version,
    length: forecast.borrowed,
  })
}

fn steps_from_worst(forecasts: [Forecast]) -> List<Step> {
  var steps = List<Step>()
  for index, forecast in forecasts {
    offers = forecast.choice.offers
    for from in 0..offers.size - 1 {
      steps.push(Step { score: offers[from].score, forecast: index, from })
    }
  }

  steps.sort_by_int(step => step.score)
  steps
}

// Pays `cost` from a run of intervals, the last of which is the segment's own. Returns how much has
// to be borrowed from the earlier ones, or none if there isn't enough.
fn pay(edit purses: [Purse], cost: Size) -> Size? {
  require not purses.is_empty()

  own = purses.size - 1
  if cost <= purses[own].unspent {
    purses[own].unspent -= cost
    return 0
  }

  // Its own interval will have nothing left to lend, so the earlier ones take over its promises.
  borrowed = cost - purses[own].unspent
  promised = purses[own].surplus - purses[own].spare
  if not draw(edit purses[..own], borrowed + promised) { return none }
  purses[own] = Purse(unspent: 0, surplus: 0)
  borrowed
}

// Promises `bytes` from these intervals, or returns false if they can't spare that many. It draws
// on the latest first, which leaves the earliest for scenes that come sooner.
fn draw(edit purses: [Purse], bytes: Int) -> Bool {
  if bytes > purses.sum(purse => i128(lendable(purse.spare))) { return false }
  var owed = bytes
  for at in reverse 0..purses.size {
    drawn = min(owed, lendable(purses[at].spare))
    if drawn > 0 { purses[at].spare -= line_size + drawn }
    owed -= drawn
  }

  true
}

// A piece that's sent ahead needs a line of its own.
pub fn lendable(spare: Size) -> Size { max(spare - line_size, 0) }
