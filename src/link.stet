// The link that all rooms share. It admits classes, and divides each interval's budget among them.
// Nothing here waits or uses a port.
//
// This file has the link's state, the rules that it always keeps, and the start of an interval.
// Each other job has a part in link/.
must only panic explicitly

part link/admission
part link/pieces
part link/pausing
part link/cutoffs
part link/granting
part link/fairness
part link/lemmas

import ./lend { Loan }
import ./lesson { Damage, Lesson, Score, max_segments }
import ./plan
import ./protocol { Piece, line_size, no_limit }
import ./replies { ListId, Replies, reserved_bytes }
import ./room { Room, RoomId, lacking_means_late }
import ./share { Choice, max_budget, sums_le }
import ./totals { BasicTotals, basic_total, fits_beside }

pub const max_rooms = 256

pub type Budget = Int where 2048 <= it <= max_budget

pub type Link {
  pub readonly budget: Budget,
  pub readonly roster: Roster,
  totals: BasicTotals = BasicTotals(),
  replies: Replies = Replies(),
}
  // **The budget.** Only an interval's start grants bytes, and a room can only receive those that
  // it has been granted and hasn't confirmed. So this bounds all that arrives in one interval.
  claim @roster.rooms.sum(room => room.unconfirmed)
      + (@replies.refusals + @replies.list_lines()) * line_size
    <= @budget
  claim @roster.capacity == @budget - reserved_bytes
  claim @replies.extra_allowed * line_size <= @roster.spare()

  claim @totals.agree_with(@roster.rooms)

  claim every pub method {
    @budget == old @budget and @roster.next_id >= old @roster.next_id
  }

  // Damage is never forgotten.
  claim every pub method except [mark_damaged] { identical(@roster.damage, old @roster.damage) }

  // Only an interval's start grants bytes, or renews the allowance for refusals and lists.
  claim every pub method except [begin_interval] {
    @roster.spare() >= old @roster.spare() and @replies.is_unrenewed_since(old @replies)
  }

// The classes on the link. An interval's start changes nearly all of them, so its steps work on
// this alone, and have no totals to keep up to date.
pub type Roster {
  capacity: Size,  // The part of the budget that isn't reserved for refusals and lists.
  pub readonly rooms: List<Room> = [],  // In the order that they were admitted.
  next_id: Int = 0,
  next_turn: Int = 0,  // For the next class that begins to wait.
  damage: Damage = Damage(),
}
  claim @rooms.sum(room => room.unconfirmed) <= @capacity and @capacity <= max_budget
  claim @rooms.size <= max_rooms

  // **Basic versions.** Everyone's basic versions fit in every interval to come.
  claim every ahead: Size { basic_total(@rooms, ahead) <= @capacity }

  // A class that begins to wait gets a later turn than any that's waiting.
  claim every room in @rooms {
    if room.turn() is some(turn) { turn < @next_turn }
  }

  // An id names one room, and is never used again.
  claim every room in @rooms { Int(room.id) < @next_id }
  claim every j, later in @rooms {
    every i in 0..j { Int(@rooms[i].id) < Int(later.id) }
  }

pub fn Link.new(budget: Budget) -> Link {
  Link { budget, roster: Roster { capacity: budget - reserved_bytes } }
}

// The part of the capacity that isn't on its way to a room.
fn Roster.spare(self) -> Size { @capacity - @rooms.sum(room => room.unconfirmed) }

fn Link.position(self, id: RoomId) -> Size? { @roster.rooms.find_where(room => room.id == id) }

// Whether every room but this one is just as it was `before`.
spec fn Link.has_same_rooms_but(self, before: Link, id: RoomId) -> Bool {
  @roster.rooms.size == before.roster.rooms.size and every i, room in before.roster.rooms {
    @roster.rooms[i].is_same_class(room) and (room.id == id or identical(@roster.rooms[i], room))
  }
}

// ## Intervals

// Grants each room the segment that's due, and divides what's left between lists and loans.
pub fn Link.begin_interval(edit self) {
  // Once it has started, a room that keeps up is granted its next segment, whatever the others do.
  claim every room in old @roster.rooms {
    not room.keeps_up() or any later in @roster.rooms { later.has_moved_on_from(room) }
  }

  // **Nobody goes without need,** and a class that has started never goes for the sake of a new
  // one, or of one that's waiting to go on.
  claim every room in old @roster.rooms {
    if (old @roster).has_space_for(room) {
      any later in @roster.rooms { later.follows(room) }
    }
  }

  // `start` is the roster after any rooms have been cut off, and before anything is granted.
  claim any start: Roster {
    start.is_what_remains_of(old @roster)
      and start.has_let_go_on(old @roster)
      and @roster.was_granted_fairly(start, @replies)
  }

  // Each playing class is about to move on a segment, which puts every total out of date.
  @totals.clear()
  @replies.begin_interval()
  @roster.make_space()
  @roster.grant_segments(edit @replies)
}

// Whether the next interval could begin without cutting off a room to make space.
pub fn Link.has_space_for_started(self) -> Bool {
  claim result == (need(@roster.rooms, counts_asking: false) <= @roster.capacity)

  @roster.has_space_for_started()
}

// ## Refusals and lists, which replies.stet decides

pub fn Link.has_space_for_refusal(self) -> Bool { @replies.has_space_for_refusal() }

pub fn Link.charge_refusal(edit self) -> Bool {
  claim @has_only_replied(old self)
  claim result == (old @replies).has_space_for_refusal()
  claim @replies.refusals == old @replies.refusals + if result { 1 } else { 0 }

  @replies.charge_refusal()
}

pub fn Link.open_list(edit self, lines: Size) -> ListId? {
  claim @has_only_replied(old self) and @replies.has_same_counts(old @replies)
  claim (result is not none) == (old @replies).has_space_for_list()

  @replies.open_list(lines)
}

pub fn Link.close_list(edit self, id: ListId) {
  claim @has_only_replied(old self) and @replies.has_same_counts(old @replies)

  @replies.close_list(id)
}

pub fn Link.has_space_for_list_line(self, id: ListId) -> Bool {
  @replies.has_space_for_list_line(id)
}

pub fn Link.charge_list_line(edit self, id: ListId) -> Bool {
  claim @has_only_replied(old self) and @replies.refusals == old @replies.refusals
  claim result == (old self).has_space_for_list_line(id)
  claim if not result { identical(self, old self) }
  claim @replies.list_lines() == (old @replies).list_lines() + if result { 1 } else { 0 }

  @replies.charge_list_line(id)
}

pub fn Link.end_list_line(edit self, id: ListId) {
  claim @has_only_replied(old self) and @replies.has_same_counts(old @replies)

  @replies.end_list_line(id)
}

spec fn Link.has_only_replied(self, before: Link) -> Bool {
  identical(self, Link { ..before, replies: @replies })
}
