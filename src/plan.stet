// The accounts behind the loans: how this interval and the coming ones are expected to spend their
// bytes. This interval is number 0.
must only panic explicitly

import ./protocol { line_size, no_limit }

// How many intervals ahead a room may be sent bytes, and so has to keep them.
pub const lookahead = 10

const margin = 16 * line_size

pub type Interval = Int where 0 <= it <= lookahead

pub data Purse {
  unspent: Size,       // What its own scenes haven't been given yet.
  surplus: Size,       // What it can lend, since no upgrade of its own would use it.
  promised: Size = 0,  // What it's to lend to later scenes.
}

fn Purse.spare(self) -> Size { max(@surplus - @promised, 0) }

fn Purse.overdraft(self) -> Size { max(@promised - @surplus, 0) }

fn Purse.promise(edit self, bytes: Int) { @promised = add(@promised, bytes) }

pub type Purses = [Purse; lookahead + 1]

// The purses of a link or a lane that has this much to lend now. The later ones are filled in.
fn purses(spare: Size) -> Purses { [Purse { unspent: 0, surplus: spare }; lookahead + 1] }

// Each byte is paid for twice: by the link, and by its room's lane. A room whose limit is below the
// link's capacity has a lane of its own. The others share one that never runs out.
pub data Plan { link: Purses, lanes: List<Purses> }

pub const open_lane: Size = 0

pub fn Plan.new(spare: Size, capacity: Size) -> Plan {
  endless = [Purse { unspent: no_limit, surplus: capacity }; lookahead + 1]
  Plan { link: purses(spare), lanes: [endless] }
}

pub fn Plan.add_lane(edit self, headroom: Size) -> Size {
  @lanes.push(purses(headroom))
  @lanes.size - 1
}

pub fn Plan.lane(self, lane: Size) -> edit Purses {
  @lanes.get(lane) else panic("a lane is never removed")
}

// Pays for a step of a scene in the interval `own`. Returns how much has to be borrowed from the
// earlier ones. If there isn't enough, it returns none, and leaves a plan that's of no more use.
pub fn Plan.pay(edit self, lane: Size, own: Interval, cost: Size) -> Size? {
  paid = min(cost, min(@link[own].unspent, @lane(lane)[own].unspent))
  @spend(lane, own, paid)

  // If that leaves its own interval less to lend, the earlier ones take over its promises.
  overdraft = max(@link[own].overdraft(), @lane(lane)[own].overdraft())
  broken = min(@lane(lane)[own].promised, overdraft)
  @promise(lane, own, -broken)

  // Any promise to another lane that can't be moved stands, so this scene borrows that much more.
  @make_way(lane, own, 0)
  refund = @link[own].overdraft()
  @refund(lane, own, refund)
  @link[own].surplus = add(@link[own].surplus, refund)

  borrowed = add(cost - paid, refund)
  if @borrow(lane, own, add(borrowed, broken)) { borrowed } else { none }
}

// What a scene takes beyond the version that it would have had anyway is no longer there to lend.
fn Plan.spend(edit self, lane: Size, own: Interval, bytes: Size) {
  edit purse = @lane(lane)[own]
  purse.unspent = add(purse.unspent, -bytes)
  beyond = max(purse.surplus - purse.unspent, 0)
  purse.surplus -= beyond

  edit shared_purse = @link[own]
  shared_purse.unspent = add(shared_purse.unspent, -bytes)
  shared_purse.surplus = min(max(shared_purse.surplus - beyond, 0), shared_purse.unspent)
}

fn Plan.refund(edit self, lane: Size, own: Interval, bytes: Size) {
  @link[own].unspent = add(@link[own].unspent, bytes)
  @lane(lane)[own].unspent = add(@lane(lane)[own].unspent, bytes)
}

fn Plan.spare(self, lane: Size, at: Interval) -> Size {
  min(@link[at].spare(), @lane(lane)[at].spare())
}

fn Plan.promise(edit self, lane: Size, at: Interval, bytes: Int) {
  @link[at].promise(bytes)
  @lane(lane)[at].promise(bytes)
}

// Promises up to `bytes` from one interval, and returns how many.
fn Plan.draw(edit self, lane: Size, at: Interval, bytes: Size) -> Size {
  drawn = min(bytes, lendable(@spare(lane, at)))
  if drawn > 0 { @promise(lane, at, line_size + drawn) }
  drawn
}

// Promises `bytes` from the intervals before `own`, or returns false if they can't spare that many.
// It draws on the latest first, which leaves the earliest for scenes that come sooner.
fn Plan.borrow(edit self, lane: Size, own: Interval, bytes: Size) -> Bool {
  var owed = bytes
  for at in reverse 0..own {
    // A room with a limit can take only so much from each interval, so it may need them all.
    if owed > 0 and lane != open_lane {
      @make_way(lane, at, min(line_size + owed, @lane(lane)[at].spare()))
    }

    owed -= @draw(lane, at, owed)
  }

  owed == 0
}

// Moves the other lanes' promises to earlier intervals, as far as it can, until this one has
// `bytes` to spare.
fn Plan.make_way(edit self, lane: Size, at: Interval, bytes: Size) {
  for earlier in reverse 0..at {
    for other in 0..@lanes.size {
      short = @link[at].promised + bytes - @link[at].surplus
      if short <= 0 or lendable(@link[earlier].spare()) == 0 { break }
      if other == lane { continue }
      moved = @draw(other, earlier, min(short, @lane(other)[at].promised))
      @promise(other, at, -moved)
    }
  }
}

// How many more of its own interval's bytes a step could use, if the link had them.
pub fn Plan.shortfall(self, lane: Size, own: Interval, cost: Size) -> Size {
  max(min(cost, @lane(lane)[own].unspent) - @link[own].unspent, 0)
}

// Has a scene borrow up to `bytes` that its own interval was to pay, and returns how many.
pub fn Plan.send_earlier(edit self, lane: Size, own: Interval, bytes: Size) -> Size {
  var left = bytes
  for at in reverse 0..own { left -= @draw(lane, at, left) }

  @refund(lane, own, bytes - left)
  bytes - left
}

// The next plan may split a lane's loans differently, and so count more lines. A lane that was sent
// only what it's promised now would then seem unable to finish, so it's promised a little more.
pub fn Plan.add_margins(edit self) {
  for lane in 0..@lanes.size {
    if @lane(lane)[0].promised > 0 { @promise(lane, 0, min(@spare(lane, 0), margin)) }
  }
}

// Returns how much of a loan to send now. It's all that fits, short of what this interval has
// promised to other lanes, since a room with a limit can't make that up later.
pub fn Plan.lend_now(edit self, lane: Size, wanted: Size) -> Size {
  promised = @lane(lane)[0].promised
  length = min(wanted, lendable(add(promised, @spare(lane, 0))))
  if length == 0 { return 0 }
  cost = line_size + length
  @promise(lane, 0, -min(cost, promised))
  @link[0].surplus = add(@link[0].surplus, -cost)
  @lane(lane)[0].surplus = add(@lane(lane)[0].surplus, -cost)
  length
}

// A piece that's sent ahead needs a line of its own.
pub fn lendable(spare: Size) -> Size { max(spare - line_size, 0) }

pub fn add(amount: Size, change: Int) -> Size {
  Size.of(i128(amount) + change) else panic("no account is overdrawn, or is larger than a limit")
}
