// Classes that come and go.
part of link

// Admits a class, or returns none if there's no space for it beside the others and the places that
// are held. It starts in the next interval, unless bytes that are still on their way leave too
// little by then.
pub fn Link.admit(
  edit self,
  lesson: Frozen<Lesson>,
  first_segment: Size,
  limit: Size = no_limit,
) -> RoomId? {
  require first_segment < lesson.segments.size

  // A class is refused only if it has to be, and asking never disturbs the others.
  claim (result is not none)
    == (old @roster.rooms.size < max_rooms
      and every segment in first_segment..lesson.segments.size {
        basic_total(old @roster.rooms, segment - first_segment)
            + held(old @roster.rooms)
            + line_size
            + lesson.segments[segment].versions[0].bytes
          <= @roster.capacity
      })

  claim if result is none { identical(self, Link { ..old self, totals: @totals }) }

  claim if result is some(id) {
    not (old self).has_class(id)
      and identical(
        @roster.rooms,
        old @roster.rooms + [Room(id, lesson, first_segment, limit, @roster.capacity)],
      )
  }

  claim @roster.spare() == old @roster.spare()

  // **A held place is never taken.** For as long as the new class plays, all the stopped ones could
  // be sent any basic version that they have left, or could go back to.
  claim result is none or every ahead in 0..lesson.segments.size - first_segment {
    basic_total(@roster.rooms, ahead) + held(@roster.rooms) <= @roster.capacity
  }

  if @roster.rooms.size >= max_rooms { return none }
  newcomer = Room(RoomId(@roster.next_id), lesson, first_segment, limit, @roster.capacity)
  unheld = @roster.capacity - @roster.rooms.sum(room => room.held_place())
  if not @totals.fits(@roster.rooms, newcomer, unheld) { return none }

  id = newcomer.id
  @roster.next_id += 1
  @totals.add(newcomer)
  @roster.rooms.push(newcomer)
  id
}

spec fn held(rooms: [Room]) -> Int { rooms.sum(room => room.held_place()) }

pub fn Link.leave(edit self, id: RoomId) {
  claim not @has_class(id)
  claim match (old self).position(id) {
    some(at) => identical(@roster.rooms, (old @roster.rooms).without(at))
    none => identical(@roster.rooms, old @roster.rooms)
  }

  if @position(id) is some(at) { @totals.remove(@roster.rooms.remove(at)) }
}

pub fn Link.has_class(self, id: RoomId) -> Bool { @position(id) is not none }

pub fn Link.is_waiting_to_start(self, id: RoomId) -> Bool {
  @position(id) is some(at) and not @roster.rooms[at].has_started()
}

pub fn Link.is_pause_spent(self, id: RoomId) -> Bool {
  @position(id) is some(at) and @roster.rooms[at].is_pause_spent()
}

pub fn Link.is_complete(self, id: RoomId) -> Bool {
  @position(id) is some(at) and @roster.rooms[at].is_complete()
}
