// Which classes stay for the next interval, and which are cut off or turned away.
part of link

// A room is cut off when this many intervals in a row end before its due segment has arrived.
const max_times_late = 4

// A stopped one has nothing due, so it's also cut off when this many end with any byte unconfirmed.
const max_times_owing = 4

// Bytes that are still on their way may arrive in the new interval, so they count against its
// budget too. If that leaves too little for the classes that have started, those that are furthest
// behind have to go. The space that's left is for the waiting classes, and then for new ones.
fn Roster.make_space(edit self) {
  claim @has_space_for_basics()
  claim every room in old @rooms { not room.keeps_up() or is_seated(@rooms, room) }
  claim every room in old @rooms {
    not (old self).has_space_for(room) or is_seated(@rooms, room)
  }

  claim @is_what_remains_of(old self) and @has_let_go_on(old self)

  @cut_off()
  spec after_cut_offs = self
  @let_waiting_go_on()
  prove every room in old @rooms {
    if is_seated(after_cut_offs.rooms, room) { is_seated(@rooms, room) }
  }

  prove @is_what_remains_of(old self)
  @turn_away_newest()
}

// Ends the interval, and cuts off the classes that can't stay for the next.
fn Roster.cut_off(edit self) {
  claim @has_space_for_started() and @is_what_remains_of(old self)
  claim need(@rooms, counts_asking: true) <= need(old @rooms, counts_asking: true)
  claim every room in old @rooms { not room.keeps_up() or is_seated(@rooms, room) }
  claim every room in old @rooms {
    not (old self).has_space_for(room) or is_seated(@rooms, room)
  }

  @end_spent_pauses()
  @end_interval()
  @cut_off_late_or_owing()
  prove need(@rooms, counts_asking: true) <= need(old @rooms, counts_asking: true)
  prove need(@rooms, counts_asking: false) <= need(old @rooms, counts_asking: false)
  prove need(old @rooms, counts_asking: false) <= need(old @rooms, counts_asking: true)
  prove every room in old @rooms {
    if room.keeps_up() or (old self).has_space_for(room) { is_seated(@rooms, room) }
  }

  @cut_off_furthest()
}

fn Roster.end_spent_pauses(edit self) {
  claim every counts_asking: Bool {
    need(@rooms, counts_asking) <= need(old @rooms, counts_asking)
  }

  claim identical(@rooms, (old @rooms).filter(room => not room.is_pause_spent()))

  @rooms.retain(room => not room.is_pause_spent())
}

fn Roster.end_interval(edit self) {
  proved require every room in @rooms { not room.is_pause_spent() }

  claim @rooms.size == old @rooms.size
  claim every i, room in @rooms { room.has_ended_interval(old @rooms[i]) }
  claim every counts_asking: Bool {
    need(@rooms, counts_asking) <= need(old @rooms, counts_asking)
  }

  for edit room in @rooms { room.end_interval() }

  proof sums_le(@rooms, old @rooms, room => room.unconfirmed, room => room.unconfirmed)
}

fn Roster.cut_off_late_or_owing(edit self) {
  claim every counts_asking: Bool {
    need(@rooms, counts_asking) <= need(old @rooms, counts_asking)
  }

  claim every room in old @rooms {
    room.times_late >= max_times_late
      or room.times_owing >= max_times_owing
      or is_seated(@rooms, room)
  }

  claim every room in @rooms { room.times_owing < max_times_owing }
  claim are_among(@rooms, old @rooms)

  @rooms.retain(room => room.times_late < max_times_late and room.times_owing < max_times_owing)
}

fn Roster.cut_off_furthest(edit self) {
  claim @has_space_for_started() and are_among(@rooms, old @rooms)
  claim need(@rooms, counts_asking: true) <= need(old @rooms, counts_asking: true)
  claim every room in old @rooms { room.unconfirmed > 0 or is_seated(@rooms, room) }
  claim if need(old @rooms, counts_asking: false) <= @capacity { identical(self, old self) }

  while not @has_space_for_started() {
    furthest = @rooms.find_max_by(room => room.unconfirmed) else panic("an empty link has space")
    prove @rooms[furthest].unconfirmed > 0
    _ = @rooms.remove(furthest)
  }
}

fn Roster.turn_away_newest(edit self) {
  proved require @has_space_for_started()

  claim @has_space_for_basics() and are_among(@rooms, old @rooms)
  claim every room in old @rooms { not room.has_started() or is_seated(@rooms, room) }
  claim identical(self, old self) or @has_turned_away(old self)
  claim if need(old @rooms, counts_asking: true) <= @capacity { identical(self, old self) }

  while not @has_space_for_basics() {
    newest = @rooms.find_last_where(room => not room.has_started()) else panic("the others fit")
    _ = @rooms.remove(newest)
  }
}

fn Roster.has_space_for_started(self) -> Bool {
  claim result == (need(@rooms, counts_asking: false) <= @capacity)

  @started_total() <= @spare()
}

// What the basic versions of the classes that have started take in the next interval.
fn Roster.started_total(self) -> Size {
  @rooms.sum(room => if room.has_started() { room.basic_cost(0) } else { 0 })
}

fn Roster.has_space_for_basics(self) -> Bool { @rooms.sum(room => room.basic_cost(0)) <= @spare() }

// ## The terms of these claims

// Whether a room has a right to the next interval. It does if it isn't late or owing too often or
// paused too long, and the basic versions fit beside what's on its way. Once it has started, new
// classes don't count, and nor do waiting ones.
spec fn Roster.has_space_for(self, room: Room) -> Bool {
  (room.lacking == 0 or room.times_late + 1 < max_times_late)
    and (not room.is_owing() or room.times_owing + 1 < max_times_owing)
    and not room.is_pause_spent()
    and need(@rooms, counts_asking: not room.has_started()) <= @capacity
}

// What the next interval has to carry: all that's on its way, and the basic versions of the classes
// that are playing. With `counts_asking`, so do those that have asked to start or to go on.
spec fn need(rooms: [Room], counts_asking: Bool) -> Int {
  rooms.sum(room => room.unconfirmed) + rooms.sum(room => first_cost(room, counts_asking))
}

spec fn first_cost(room: Room, counts_asking: Bool) -> Int {
  is_counted = room.stage is :playing or (counts_asking and not room.is_paused())
  if is_counted { room.basic_cost_if_playing(0) } else { 0 }
}

// Whether each room here is one from `before`, carried into a new interval.
spec fn Roster.is_what_remains_of(self, before: Roster) -> Bool {
  @capacity == before.capacity and identical(@damage, before.damage) and every room in @rooms {
    any earlier in before.rooms {
      room.is_carried_over_from(earlier)
        and not earlier.is_pause_spent()
        and room.times_owing < max_times_owing
    }
  }
}

// **Nobody waits without need.** No class that's still waiting would fit, unless it was tried
// beside a new class that has since been refused.
spec fn Roster.has_let_go_on(self, before: Roster) -> Bool {
  @keeps_none_waiting() or @has_turned_away(before)
}

spec fn Roster.has_turned_away(self, before: Roster) -> Bool {
  any earlier in before.rooms {
    not earlier.has_started() and every room in @rooms { room.id != earlier.id }
  }
}

spec fn is_seated(rooms: [Room], earlier: Room) -> Bool {
  any room in rooms {
    room.is_same_class(earlier)
      and room.next == earlier.next
      and room.unconfirmed == earlier.unconfirmed
      and room.has_started() == earlier.has_started()
      and room.is_paused() == earlier.is_paused()
      and (earlier.is_waiting() or not room.is_waiting())
  }
}

spec fn are_among(rooms: [Room], earlier: [Room]) -> Bool {
  every room in rooms {
    any other in earlier { identical(room, other) }
  }
}
