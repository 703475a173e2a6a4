// The accounts behind the loans: how this interval and the coming ones are expected to spend their
// bytes. This interval is number 0.
must only panic explicitly

import ./protocol { line_size, no_limit }

// How many intervals ahead a room may be sent bytes, and so has to keep them.
pub const lookahead = 10

pub type Interval = Int where 0 <= it <= lookahead

pub data Purse {
  unspent: Size,       // What its own scenes haven't been given yet.
  surplus: Size,       // What it can lend, since no upgrade of its own would use it.
  promised: Size = 0,  // What it's to lend to later scenes.
}

fn Purse.spare(self) -> Size { max(@surplus - @promised, 0) }

fn Purse.overdraft(self) -> Size { max(@promised - @surplus, 0) }

fn Purse.promise(edit self, bytes: Int) { @promised = add(@promised, bytes) }

pub type Purses = [Purse; lookahead + 1]

// The purses of a link or a lane that has this much to lend now. The later ones are filled in.
fn purses(spare: Size) -> Purses { [Purse { unspent: 0, surplus: spare }; lookahead + 1] }

// Each byte is paid for twice: by the link, and by its room's lane. A room whose limit is below the
// link's capacity has a lane of its own. The others share one that never runs out.
pub data Plan { link: Purses, lanes: List<Purses> }

pub const open_lane: Size = 0

pub fn Plan.new(spare: Size, capacity: Size) -> Plan {
  endless = [Purse { unspent: no_limit, surplus: capacity }; lookahead + 1]
  Plan { link: purses(spare), lanes: [endless] }
}

pub fn Plan.add_lane(edit self, headroom: Size) -> Size {
  @lanes.push(purses(headroom))
  @lanes.size - 1
}

pub fn Plan.lane(self, lane: Size) -> edit Purses {
  @lanes.get(lane) else panic("a lane is never removed")
}

// Pays for a step of a scene in the interval `own`. Returns how much has to be borrowed from the
// earlier ones. If there isn't enough, it returns none, and leaves a plan that's of no more use.
pub fn Plan.pay(edit self, lane: Size, own: Interval, cost: Size) -> Size? {
  paid = min(cost, min(@link[own].unspent, @lane(lane)[own].unspent))
  @spend(lane, own, paid)

  // If that leaves its own interval less to lend, the earlier ones take over its promises.
  overdraft = max(@link[own].overdraft(), @lane(lane)[own].overdraft())
  broken = min(@lane(lane)[own].promised, overdraft)
  @promise(lane, own, -broken)

  // What it has promised to other lanes stands, so this scene borrows that much more.
  refund = @link[own].overdraft()
  @lane(lane)[own].unspent = add(@lane(lane)[own].unspent, refund)
  @link[own].unspent = add(@link[own].unspent, refund)
  @link[own].surplus = add(@link[own].surplus, refund)

  borrowed = add(cost - paid, refund)
  if @draw(lane, own, borrowed + broken) > 0 { none } else { borrowed }
}

// What a scene takes beyond the version that it would have had anyway is no longer there to lend.
fn Plan.spend(edit self, lane: Size, own: Interval, bytes: Size) {
  edit purse = @lane(lane)[own]
  purse.unspent = add(purse.unspent, -bytes)
  beyond = max(purse.surplus - purse.unspent, 0)
  purse.surplus -= beyond

  edit shared_purse = @link[own]
  shared_purse.unspent = add(shared_purse.unspent, -bytes)
  shared_purse.surplus = min(max(shared_purse.surplus - beyond, 0), shared_purse.unspent)
}

fn Plan.spare(self, lane: Size, at: Interval) -> Size {
  min(@link[at].spare(), @lane(lane)[at].spare())
}

fn Plan.promise(edit self, lane: Size, at: Interval, bytes: Int) {
  @link[at].promise(bytes)
  @lane(lane)[at].promise(bytes)
}

// Promises `bytes` from the intervals before `own`, and returns how many they couldn't spare. It
// draws on the latest first, which leaves the earliest for scenes that come sooner.
fn Plan.draw(edit self, lane: Size, own: Interval, bytes: Int) -> Int {
  var owed = bytes
  for at in reverse 0..own {
    drawn = min(owed, lendable(@spare(lane, at)))
    if drawn <= 0 { continue }
    @promise(lane, at, line_size + drawn)
    owed -= drawn
  }

  owed
}

// Returns how much of a loan to send now. It's all that fits, short of what this interval has
// promised to other lanes, since a room with a limit can't make that up later.
pub fn Plan.lend_now(edit self, lane: Size, wanted: Size) -> Size {
  promised = @lane(lane)[0].promised
  length = min(wanted, lendable(add(promised, @spare(lane, 0))))
  if length == 0 { return 0 }
  cost = line_size + length
  @promise(lane, 0, -min(cost, promised))
  @link[0].surplus = add(@link[0].surplus, -cost)
  @lane(lane)[0].surplus = add(@lane(lane)[0].surplus, -cost)
  length
}

// A piece that's sent ahead needs a line of its own.
pub fn lendable(spare: Size) -> Size { max(spare - line_size, 0) }

pub fn add(amount: Size, change: Int) -> Size {
  Size.of(i128(amount) + change) else panic("no account is overdrawn, or is larger than a limit")
}
