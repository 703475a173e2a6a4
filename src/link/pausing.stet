// Classes that pause or jump, and the queue in which they wait to go on.
part of link

// Stops a class at once. Returns false if it hasn't started.
pub fn Link.pause(edit self, id: RoomId) -> Bool {
  claim @has_same_rooms_but(old self, id)
  claim if not result { identical(self, old self) }
  claim match (old self).position(id) {
    some(at) => result == (old @roster.rooms[at]).has_started()
      and (not result
        or (@roster.rooms[at].stage == :paused(0)
          and @roster.rooms[at].has_only_changed_stage(old @roster.rooms[at])))
    none => not result
  }

  at = @position(id) else return false
  if not @roster.rooms[at].has_started() { return false }
  @totals.remove(@roster.rooms[at])
  @roster.rooms[at].pause()
  true
}

// Has a paused class wait for its turn to go on. Returns false if it hasn't started.
pub fn Link.resume(edit self, id: RoomId) -> Bool {
  claim @has_same_rooms_but(old self, id)
  claim match (old self).position(id) {
    some(at) => result == (old @roster.rooms[at]).has_started()
      and @roster.rooms[at].has_resumed(old @roster.rooms[at], old @roster.next_turn)
    none => not result
  }

  at = @position(id) else return false
  if not @roster.rooms[at].has_started() { return false }
  @roster.rooms[at].resume(@roster.next_turn)
  @roster.next_turn += 1
  true
}

// Moves a class to a segment, where it waits for its turn to go on. Returns false if it hasn't
// started, or there's no such segment.
pub fn Link.jump(edit self, id: RoomId, segment: Size) -> Bool {
  claim @has_same_rooms_but(old self, id)
  claim if not result { identical(self, old self) }
  claim match (old self).position(id) {
    some(at) => result
        == ((old @roster.rooms[at]).has_started()
          and segment < @roster.rooms[at].lesson.segments.size)
      and (not result
        or @roster.rooms[at].has_jumped(old @roster.rooms[at], segment, old @roster.next_turn))
    none => not result
  }

  at = @position(id) else return false
  if not @roster.rooms[at].has_started() or segment >= @roster.rooms[at].lesson.segments.size {
    return false
  }

  @totals.remove(@roster.rooms[at])
  @roster.rooms[at].jump(segment, @roster.next_turn)
  @roster.next_turn += 1
  true
}

// ## The queue to go on

// Lets each waiting class go on if it fits, in the order that they began to wait.
fn Roster.let_waiting_go_on(edit self) {
  proved require @has_space_for_started()

  claim @has_space_for_started() and @has_only_let_go_on(old self) and @keeps_none_waiting()

  var totals = BasicTotals()
  queue = @by_turn()
  for tried, at in queue {
    invariant every earlier in queue[..tried] { not @could_go_on(@rooms[earlier]) }

    if @can_go_on(@rooms[at], edit totals) { @go_on(at, edit totals) }
  }
}

// The rooms' positions, with those that are waiting in the order of their turns.
fn Roster.by_turn(self) -> List<Size> {
  claim every at in result { at < @rooms.size }
  claim every at in 0..@rooms.size { result.has(at) }

  positions: List<Size> = List.filled_by(@rooms.size, at => at)
  positions.sorted_by(at => @rooms[at].turn() else 0)
}

// Whether a class is waiting, though its basic versions fit to its end beside those of the classes
// that are playing or admitted, and its first one fits beside all that has to be carried now.
spec fn Roster.could_go_on(self, room: Room) -> Bool {
  room.is_waiting()
    and need(@rooms, counts_asking: false) + room.basic_cost_if_playing(0) <= @capacity
    and fits_beside(@rooms, room, @capacity)
}

spec fn Roster.keeps_none_waiting(self) -> Bool {
  every room in @rooms { not @could_go_on(room) }
}

// Whether nothing has changed since `before`, but that some waiting classes are playing.
spec fn Roster.has_only_let_go_on(self, before: Roster) -> Bool {
  @rooms.size == before.rooms.size
    and need(@rooms, counts_asking: true) == need(before.rooms, counts_asking: true)
    and every i, room in @rooms {
      room.has_only_changed_stage(before.rooms[i])
        and (room.stage == before.rooms[i].stage
          or (before.rooms[i].is_waiting() and room.stage is :playing))
    }
}

fn Roster.can_go_on(self, room: Room, edit totals: BasicTotals) -> Bool {
  proved require totals.agree_with(@rooms)

  claim result == @could_go_on(room) and totals.agree_with(@rooms)

  if not room.is_waiting() { return false }
  if @started_total() + room.basic_cost_if_playing(0) > @spare() { return false }
  totals.fits(@rooms, room, @capacity)
}

fn Roster.go_on(edit self, at: Size, edit totals: BasicTotals) {
  proved require at < @rooms.size and @could_go_on(@rooms[at]) and totals.agree_with(@rooms)

  claim @has_space_for_started() and @has_only_let_go_on(old self)
  claim not @rooms[at].is_waiting() and totals.agree_with(@rooms)
  claim every i, room in @rooms {
    not @could_go_on(room) or (old self).could_go_on(old @rooms[i])
  }

  @rooms[at].go_on()
  totals.add(@rooms[at])
}
