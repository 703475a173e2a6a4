// The link that all rooms share. It admits classes, and divides each interval's budget among them.
// Nothing here waits or uses a port.
must only panic explicitly

part link/admission, link/pieces, link/pausing, link/cutoffs

import ./lend { Loan }
import ./lesson { Damage, Lesson, Score, max_segments }
import ./plan
import ./protocol { Piece, line_size, no_limit }
import ./replies { ListId, Replies, reserved_bytes }
import ./room { Room, RoomId, lacking_means_late }
import ./share { Choice, max_budget, sums_le }
import ./totals { BasicTotals, basic_total, fits_beside }

pub const max_rooms = 256

pub type Budget = Int where 2048 <= it <= max_budget

pub type Link {
  pub readonly budget: Budget,
  pub readonly roster: Roster,
  totals: BasicTotals = BasicTotals(),
  replies: Replies = Replies(),
}
  // **The budget.** Only an interval's start grants bytes, and a room can only receive those that
  // it has been granted and hasn't confirmed. So this bounds all that arrives in one interval.
  claim @roster.rooms.sum(room => room.unconfirmed)
      + (@replies.refusals + @replies.list_lines()) * line_size
    <= @budget
  claim @roster.capacity == @budget - reserved_bytes
  claim @replies.extra_allowed * line_size <= @roster.spare()

  claim @totals.agree_with(@roster.rooms)

  claim every pub method {
    @budget == old @budget and @roster.next_id >= old @roster.next_id
  }

  // Damage is never forgotten.
  claim every pub method except [mark_damaged] { identical(@roster.damage, old @roster.damage) }

  // Only an interval's start grants bytes, or renews the allowance for refusals and lists.
  claim every pub method except [begin_interval] {
    @roster.spare() >= old @roster.spare() and @replies.is_unrenewed_since(old @replies)
  }

// The classes on the link. An interval's start changes nearly all of them, so its steps work on
// this alone, and have no totals to keep up to date.
pub type Roster {
  capacity: Size,  // The part of the budget that isn't reserved for refusals and lists.
  pub readonly rooms: List<Room> = [],  // In the order that they were admitted.
  next_id: Int = 0,
  next_turn: Int = 0,  // For the next class that begins to wait.
  damage: Damage = Damage(),
}
  claim @rooms.sum(room => room.unconfirmed) <= @capacity and @capacity <= max_budget
  claim @rooms.size <= max_rooms

  // **Basic versions.** Everyone's basic versions fit in every interval to come.
  claim every ahead: Size { basic_total(@rooms, ahead) <= @capacity }

  // A class that begins to wait gets a later turn than any that's waiting.
  claim every room in @rooms {
    if room.turn() is some(turn) { turn < @next_turn }
  }

  // An id names one room, and is never used again.
  claim every room in @rooms { Int(room.id) < @next_id }
  claim every j, later in @rooms {
    every i in 0..j { Int(@rooms[i].id) < Int(later.id) }
  }

pub fn Link.new(budget: Budget) -> Link {
  Link { budget, roster: Roster { capacity: budget - reserved_bytes } }
}

// The part of the capacity that isn't on its way to a room.
fn Roster.spare(self) -> Size { @capacity - @rooms.sum(room => room.unconfirmed) }

fn Link.position(self, id: RoomId) -> Size? { @roster.rooms.find_where(room => room.id == id) }

// Whether every room but this one is just as it was `before`.
spec fn Link.has_same_rooms_but(self, before: Link, id: RoomId) -> Bool {
  @roster.rooms.size == before.roster.rooms.size and every i, room in before.roster.rooms {
    @roster.rooms[i].is_same_class(room) and (room.id == id or identical(@roster.rooms[i], room))
  }
}

// These only pass on what a connection asks of `Replies`.

pub fn Link.has_space_for_refusal(self) -> Bool { @replies.has_space_for_refusal() }

pub fn Link.charge_refusal(edit self) -> Bool {
  claim @has_only_replied(old self)
  claim result == (old @replies).has_space_for_refusal()
  claim @replies.refusals == old @replies.refusals + if result { 1 } else { 0 }

  @replies.charge_refusal()
}

pub fn Link.open_list(edit self, lines: Size) -> ListId? {
  claim @has_only_replied(old self)
  claim (result is not none) == (old @replies).has_space_for_list()

  @replies.open_list(lines)
}

pub fn Link.close_list(edit self, id: ListId) {
  claim @has_only_replied(old self)

  @replies.close_list(id)
}

pub fn Link.has_space_for_list_line(self, id: ListId) -> Bool {
  @replies.has_space_for_list_line(id)
}

pub fn Link.charge_list_line(edit self, id: ListId) -> Bool {
  claim @has_only_replied(old self)
  claim result == (old self).has_space_for_list_line(id)
  claim @replies.list_lines() == (old @replies).list_lines() + if result { 1 } else { 0 }

  @replies.charge_list_line(id)
}

pub fn Link.end_list_line(edit self, id: ListId) {
  claim @has_only_replied(old self)

  @replies.end_list_line(id)
}

spec fn Link.has_only_replied(self, before: Link) -> Bool {
  identical(self, Link { ..before, replies: @replies })
}

// Grants each room the segment that's due, and divides what's left between lists and loans.
pub fn Link.begin_interval(edit self) {
  // Once it has started, a room that keeps up is granted its next segment, whatever the others do.
  claim every room in old @roster.rooms {
    not room.keeps_up() or any later in @roster.rooms { later.has_moved_on_from(room) }
  }

  // **Nobody goes without need,** and a class that has started never goes for the sake of a new
  // one, or of one that's waiting to go on.
  claim every room in old @roster.rooms {
    if (old @roster).has_space_for(room) {
      any later in @roster.rooms { later.follows(room) }
    }
  }

  // `start` is the roster after any rooms have been cut off, and before anything is granted.
  claim any start: Roster {
    start.is_what_remains_of(old @roster)
      and start.has_let_go_on(old @roster)
      and @roster.was_granted_fairly(start, @replies)
  }

  // The totals count from the next interval, and that's about to be another.
  @totals.clear()
  @replies.begin_interval()
  @roster.make_space()
  @roster.grant_segments(edit @replies)
}

// Whether the next interval could begin without cutting off a room to make space.
pub fn Link.has_space_for_started(self) -> Bool {
  claim result == (need(@roster.rooms, counts_asking: false) <= @roster.capacity)

  @roster.has_space_for_started()
}

// The rules for what one interval grants.
spec fn Roster.was_granted_fairly(self, start: Roster, replies: Replies) -> Bool {
  any versions: List<Size> {
    @has_served(start, versions)
      and if start.has_late_room() {
        @has_no_upgrade_since(start) and replies.extra_allowed == 0
      } else {
        start.has_best_worst_picture(versions)
          and start.withholds_nothing(versions)
          and start.is_unharmed_by_loans(versions)
          and replies.has_share_of(start.left_by(versions))
      }
  }
}

spec fn Roster.has_late_room(self) -> Bool {
  any room in @rooms { room.is_late() }
}

// Every room that has a segment due is granted its entry in `versions`, ahead of any loans.
spec fn Roster.has_served(self, start: Roster, versions: [Size]) -> Bool {
  @rooms.size == start.rooms.size
    and start.can_carry(versions)
    and every i, room in @rooms { room.was_served(start.rooms[i], versions[i]) }
}

// **Basics first.** No byte of an upgrade, and no loan, has been granted to anyone.
spec fn Roster.has_no_upgrade_since(self, start: Roster) -> Bool {
  @rooms.size == start.rooms.size and every i, room in @rooms {
    every at in start.rooms[i].outbox.size..room.outbox.size {
      room.outbox[at].is_due and (room.outbox[at].version == 0 or room.outbox[at].length == 0)
    }
  }
}

// **The worst picture.** No other choice of versions that fits has a better lowest score.
spec fn Roster.has_best_worst_picture(self, versions: [Size]) -> Bool {
  every rival: List<Size> {
    every score: Score {
      if @can_carry(rival) and @all_reach(rival, score) { @all_reach(versions, score) }
    }
  }
}

// The bytes that these versions leave for lists and loans.
spec fn Roster.left_by(self, versions: [Size]) -> Int {
  @capacity - @rooms.sum(room => room.unconfirmed) - costs(@rooms, versions).sum()
}

// **Only spare bytes go to lists and loans.** All that these versions leave couldn't improve any
// one of them.
spec fn Roster.withholds_nothing(self, versions: [Size]) -> Bool {
  left = @left_by(versions)
  versions.size == @rooms.size
    and every i, room in @rooms { room.cannot_improve(versions[i], left, @damage) }
}

// **Loans that are confirmed in time do no harm.** With nothing on its way, the lowest score is at
// least what this interval could have reached if no byte had ever been lent.
spec fn Roster.is_unharmed_by_loans(self, versions: [Size]) -> Bool {
  (any room in @rooms { room.unconfirmed > 0 }) or every rival: List<Size> {
    every score: Score {
      if @can_carry_whole(rival) and @all_reach(rival, score) { @all_reach(versions, score) }
    }
  }
}

// Whether all of each room's entry in `versions` is sound, and fits its limit and the budget.
spec fn Roster.can_carry_whole(self, versions: [Size]) -> Bool {
  versions.size == @rooms.size
    and whole_costs(@rooms, versions).sum() <= @capacity
    and every i, room in @rooms {
      room.whole_cost(versions[i]) <= room.limit
        and not @damage.has(room.lesson, room.next, versions[i])
    }
}

spec fn whole_costs(rooms: [Room], versions: [Size]) -> [Int] {
  claim result.size == rooms.size
  claim every i, room in rooms { result[i] == room.whole_cost(versions.get(i) else 0) }

  range_list(0, rooms.size).map(i => rooms[i].whole_cost(versions.get(i) else 0))
}

fn Roster.grant_segments(edit self, edit replies: Replies) {
  proved require @has_space_for_basics() and replies.extra_allowed == 0

  claim @rooms.size == old @rooms.size
  claim every i, room in old @rooms { @rooms[i].has_moved_on_from(room) }
  claim @was_granted_fairly(old self, replies)
  claim replies.extra_allowed * line_size <= @spare()

  is_behind = @is_behind()
  versions = if is_behind { @versions_without_upgrades() } else { @fairest_versions() }
  prove is_behind or @is_unharmed_by_loans(versions) by { loans_do_no_harm(self, versions) }
  @grant_due(versions)
  if not is_behind {
    replies.set_aside_extra_lines(@spare())
    @lend_spare(for_lists: replies.extra_allowed * line_size)
  }

  prove @has_served(old self, versions)
}

fn Roster.is_behind(self) -> Bool {
  claim result == @has_late_room()

  prove every room in @rooms { (room.lacking > 0) == room.is_late() } by {
    lacking_means_late(room)
  }

  @rooms.any(room => room.lacking > 0)
}

// Whether each room could be granted its entry in `versions`, within this interval's budget and
// its own limit.
spec fn Roster.can_carry(self, versions: [Size]) -> Bool {
  versions.size == @rooms.size
    and (every i, room in @rooms { room.may_take(versions[i], @damage) })
    and @rooms.sum(room => room.unconfirmed) + costs(@rooms, versions).sum() <= @capacity
}

// What each room's entry in `versions` would cost.
spec fn costs(rooms: [Room], versions: [Size]) -> [Int] {
  claim result.size == rooms.size
  claim every i, room in rooms { result[i] == room.cost(0, versions.get(i) else 0) }

  range_list(0, rooms.size).map(i => rooms[i].cost(0, versions.get(i) else 0))
}

spec fn Roster.all_reach(self, versions: [Size], score: Int) -> Bool {
  versions.size == @rooms.size and every i, room in @rooms { room.reaches(versions[i], score) }
}

fn Roster.versions_without_upgrades(self) -> List<Size> {
  proved require @has_space_for_basics()

  claim @can_carry(result)
  claim every i, room in @rooms { result[i] == 0 or room.cost(0, result[i]) == line_size }

  versions = @rooms.map(room => room.version_without_upgrade(@damage))
  proof sums_le(costs(@rooms, versions), @rooms, cost => cost, room => room.basic_cost(0))
  versions
}

fn Roster.fairest_versions(self) -> List<Size> {
  proved require @has_space_for_basics()

  claim @can_carry(result) and @has_best_worst_picture(result) and @withholds_nothing(result)

  var choices = @rooms.map(room => room.choice(0, room.headroom(), @damage))
  proof sums_le(choices, @rooms, choice => choice.offer().cost, room => room.basic_cost(0))
  _left = share.raise_lowest(edit choices, @spare())
  versions = choices.map(choice => choice.offer().version)
  prove every i, room in @rooms {
    room.is_offered(choices[i].offers, 0, room.headroom(), @damage)
      and versions[i] == choices[i].offer().version
  }

  prove every i, room in @rooms { room.may_take(versions[i], @damage) }
  proof sums_le(costs(@rooms, versions), choices, cost => cost, choice => choice.offer().cost)
  proof sums_le(choices, costs(@rooms, versions), choice => choice.offer().cost, cost => cost)
  prove @can_carry(versions)
  prove every i, room in @rooms { room.cannot_improve(versions[i], _left, @damage) } by {
    step_is_cheapest_upgrade(room, choices[i], _left, @damage)
  }

  prove every rival: List<Size> {
    every score: Score {
      if @can_carry(rival) and @all_reach(rival, score) { @all_reach(versions, score) }
    }
  } by {
    rival_sets_price(@rooms, choices, rival, score, @damage)
    prove every choice in choices { choice.at >= share.rung(choice.offers, score) }
    prove every i, room in @rooms { room.reaches(versions[i], score) } by {
      rung_reaches(room, choices[i], rival[i], score, @damage)
    }
  }

  versions
}

fn Roster.grant_due(edit self, versions: [Size]) {
  proved require @can_carry(versions)

  claim @rooms.size == old @rooms.size and @spare() == (old self).left_by(versions)
  claim every i, room in @rooms { room.was_granted_due(old @rooms[i], versions[i]) }

  for index in 0..@rooms.size {
    invariant @rooms.size == old @rooms.size
    invariant every i in 0..index { @rooms[i].was_granted_due(old @rooms[i], versions[i]) }
    invariant every i in index..@rooms.size { identical(@rooms[i], old @rooms[i]) }
    invariant @rooms.sum(room => room.unconfirmed)
      == (old @rooms).sum(room => room.unconfirmed) + costs(old @rooms, versions)[..index].sum()

    @rooms[index].grant_due(versions[index])
  }

  prove every ahead: Size { basic_total(@rooms, ahead) <= @capacity } by {
    spec later: Size = min(ahead, max_segments) + 1
    sums_le(@rooms, old @rooms, room => room.basic_cost(ahead), room => room.basic_cost(later))
    prove basic_total(old @rooms, later) <= @capacity
  }
}

fn Roster.lend_spare(edit self, for_lists: Size) {
  proved require for_lists <= @spare()

  claim for_lists <= @spare()

  // **Loans.** They come after what's due, and leave it as it was.
  claim @rooms.size == old @rooms.size
  claim every i, room in @rooms { room.was_only_lent(old @rooms[i]) }

  for loan in lend.propose_loans(@rooms, @spare() - for_lists, @capacity, @damage) {
    @lend(loan, for_lists)
  }
}

// Grants as much of a loan as the link and the room's limit have space for.
fn Roster.lend(edit self, loan: Loan, for_lists: Size) {
  proved require for_lists <= @spare()

  claim for_lists <= @spare()
  claim @rooms.size == old @rooms.size
  claim every i, room in @rooms { room.was_only_lent(old @rooms[i]) }

  spare = @spare() - for_lists
  edit room = @rooms.get(loan.room) else panic("a loan is for a room that's playing")
  length = min(loan.length, plan.lendable(min(spare, room.headroom())))
  if length > 0 { room.grant_ahead(loan.ahead, loan.version, length) }
}

proof fn step_is_cheapest_upgrade(room: Room, choice: Choice, left: Int, damage: Damage) {
  require room.is_offered(choice.offers, 0, room.headroom(), damage)
  require if choice.step_cost() is some(cost) { cost > left }

  claim room.cannot_improve(choice.offer().version, left, damage)
}

proof fn rung_reaches(room: Room, choice: Choice, rival: Size, score: Int, damage: Damage) {
  require room.is_offered(choice.offers, 0, room.headroom(), damage) and room.reaches(rival, score)
  require room.may_take(rival, damage)

  claim share.price(choice, score) <= room.cost(0, rival)
  claim if choice.at >= share.rung(choice.offers, score) {
    room.reaches(choice.offer().version, score)
  }
}

proof fn rival_sets_price(
  rooms: [Room],
  choices: [Choice],
  rival: [Size],
  score: Int,
  damage: Damage,
) {
  require choices.size == rooms.size and rival.size == rooms.size
  require every i, room in rooms {
    room.is_offered(choices[i].offers, 0, room.headroom(), damage)
      and room.reaches(rival[i], score)
      and room.may_take(rival[i], damage)
  }

  claim choices.sum(choice => share.price(choice, score)) <= costs(rooms, rival).sum()

  prove every i, room in rooms { share.price(choices[i], score) <= room.cost(0, rival[i]) }
}

proof fn loans_do_no_harm(roster: Roster, versions: [Size]) {
  claim if roster.has_best_worst_picture(versions) { roster.is_unharmed_by_loans(versions) }

  prove every rival: List<Size> {
    every score: Score {
      if (every room in roster.rooms { room.unconfirmed == 0 })
          and roster.can_carry_whole(rival)
          and roster.all_reach(rival, score) {
        roster.can_carry(rival)
      }
    }
  }
}
