// Decides which difficult scenes get a head start from the bytes that an interval has left over.
// It only proposes loans. The link holds them to what's spare, and to each room's limit.
must only panic explicitly

import ./lesson { Damage, Score }
import ./plan { Interval, Plan, Purse, add, lookahead, open_lane }
import ./protocol { no_limit }
import ./room { Room }
import ./share { Choice, sums_le }

// Bytes that a room should get early, of the segment that's due `ahead` intervals after the next.
pub data Loan { room: Size, ahead: Size, version: Size, length: Size }

// What a room is expected to show in a coming interval.
data Forecast {
  room: Size,
  lane: Size,
  own: Interval,
  unaided_score: Score,
  choice: Choice,
  borrowed: Size = 0,  // The bytes that have to come from earlier intervals.
}

// What its own interval pays for its steps.
fn Forecast.paid(self) -> Size {
  add(@choice.offer().cost, -@choice.offers[0].cost - @borrowed)
}

// A move up from one of a forecast's offers, which has this score.
data Step { score: Score, forecast: Size, from: Size }

// Returns the loans that would most help the worst pictures ahead, the most urgent first.
pub fn propose_loans(rooms: [Room], spare: Size, capacity: Size, damage: Damage) -> List<Loan> {
  proved require every ahead: Size { rooms.sum(room => room.basic_cost(ahead)) <= capacity }

  var accounts = Plan(spare, capacity), forecasts = List<Forecast>()
  lanes = rooms.map(room => {
    if room.limit < capacity { accounts.add_lane(room.headroom()) } else { open_lane }
  })

  for ahead in 0..lookahead {
    own = ahead + 1
    choices = rooms.map(room => room.choice(ahead, no_limit, damage))
    proof sums_le(choices, rooms, choice => choice.offer().cost, room => room.basic_cost(ahead))
    unspent = share.left_after(choices, capacity)
    var unaided = rooms.map(room => room.choice(ahead, room.limit, damage))
    proof sums_le(unaided, rooms, choice => choice.offer().cost, room => room.basic_cost(ahead))
    accounts.link[own] = Purse { unspent, surplus: share.raise_lowest(edit unaided, capacity) }
    for room, choice in choices {
      lane = lanes[room]
      offer = unaided[room].offer()
      forecasts.push(Forecast { room, lane, own, unaided_score: offer.score, choice })
      if lane == open_lane { continue }
      accounts.lane(lane)[own] = Purse {
        unspent: max(rooms[room].limit - choice.offer().cost, 0),
        surplus: max(rooms[room].limit - offer.cost, 0),
      }
    }
  }

  // Every scene starts from its cheapest offer, so a poor one has the first call on its own
  // interval's bytes, just as it will when it's due.
  for step in steps_from_worst(forecasts) { take_step(edit accounts, edit forecasts, step) }

  accounts.add_margins()
  forecasts.retain(forecast => forecast.borrowed > 0)
  forecasts.sort_by(forecast => (forecast.own, forecast.unaided_score))
  forecasts.map(forecast => Loan {
    room: forecast.room,
    ahead: add(forecast.own, -1),
    version: forecast.choice.offer().version,
    length: accounts.lend_now(forecast.lane, forecast.borrowed),
  })
}

fn steps_from_worst(forecasts: [Forecast]) -> List<Step> {
  var steps = List<Step>()
  for index, forecast in forecasts {
    offers = forecast.choice.offers
    for from in 0..offers.size - 1 {
      steps.push(Step { score: offers[from].score, forecast: index, from })
    }
  }

  steps.sort_by_int(step => step.score)
  steps
}

// Takes a step if it can be paid for, and otherwise changes nothing.
fn take_step(edit accounts: Plan, edit forecasts: [Forecast], step: Step) {
  forecast = forecasts.get(step.forecast) else panic("a step belongs to a forecast")
  if forecast.choice.at != step.from { return }  // An earlier step didn't fit.
  cost = forecast.choice.step_cost() else panic("a step leads to another offer")
  var draft = copy accounts, loans = List<(Size, Size)>()

  // A room with a limit may need its own interval too, so the other scenes in it make way.
  if forecast.lane != open_lane {
    for index, other in forecasts {
      if other.own != forecast.own or index == step.forecast { continue }
      short = draft.shortfall(forecast.lane, forecast.own, cost)
      if short == 0 { break }
      loans.push((index, draft.send_earlier(other.lane, other.own, min(short, other.paid()))))
    }
  }

  loans.push((step.forecast, draft.pay(forecast.lane, forecast.own, cost) else return))
  accounts = draft
  forecasts[step.forecast].choice.step_up()
  for (index, bytes) in loans {
    edit borrower = forecasts.get(index) else panic("a loan belongs to a forecast")
    borrower.borrowed = add(borrower.borrowed, bytes)
  }
}
