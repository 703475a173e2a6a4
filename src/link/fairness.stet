// The rules that each interval's grants are proved to keep. No code here runs.
part of link

// The rules for what one interval grants.
spec fn Roster.was_granted_fairly(self, start: Roster, replies: Replies) -> Bool {
  any versions: List<Size> {
    @has_served(start, versions)
      and if start.has_late_room() {
        @has_no_upgrade_since(start) and replies.extra_allowed == 0
      } else {
        start.has_best_worst_picture(versions)
          and start.withholds_nothing(versions)
          and start.is_unharmed_by_loans(versions)
          and replies.has_share_of(start.left_by(versions))
      }
  }
}

spec fn Roster.has_late_room(self) -> Bool {
  any room in @rooms { room.is_late() }
}

// Every room that has a segment due is granted its entry in `versions`, ahead of any loans.
spec fn Roster.has_served(self, start: Roster, versions: [Size]) -> Bool {
  @rooms.size == start.rooms.size
    and start.can_carry(versions)
    and every i, room in @rooms { room.was_served(start.rooms[i], versions[i]) }
}

// **Basics first.** No byte of an upgrade, and no loan, has been granted to anyone.
spec fn Roster.has_no_upgrade_since(self, start: Roster) -> Bool {
  @rooms.size == start.rooms.size and every i, room in @rooms {
    every at in start.rooms[i].outbox.size..room.outbox.size {
      room.outbox[at].is_due and (room.outbox[at].version == 0 or room.outbox[at].length == 0)
    }
  }
}

// **The worst picture.** No other choice of versions that fits has a better lowest score.
spec fn Roster.has_best_worst_picture(self, versions: [Size]) -> Bool {
  every rival: List<Size> {
    every score: Score {
      if @can_carry(rival) and @all_reach(rival, score) { @all_reach(versions, score) }
    }
  }
}

// **Only spare bytes go to lists and loans.** All that these versions leave couldn't improve any
// one of them.
spec fn Roster.withholds_nothing(self, versions: [Size]) -> Bool {
  left = @left_by(versions)
  versions.size == @rooms.size
    and every i, room in @rooms { room.cannot_improve(versions[i], left, @damage) }
}

// **Loans that are confirmed in time do no harm.** With nothing on its way, the lowest score is at
// least what this interval could have reached if no byte had ever been lent.
spec fn Roster.is_unharmed_by_loans(self, versions: [Size]) -> Bool {
  (any room in @rooms { room.unconfirmed > 0 }) or every rival: List<Size> {
    every score: Score {
      if @can_carry_whole(rival) and @all_reach(rival, score) { @all_reach(versions, score) }
    }
  }
}

// The bytes that these versions leave for lists and loans.
spec fn Roster.left_by(self, versions: [Size]) -> Int {
  @capacity - @rooms.sum(room => room.unconfirmed) - costs(@rooms, versions).sum()
}

// Whether each room could be granted its entry in `versions`, within this interval's budget and
// its own limit.
spec fn Roster.can_carry(self, versions: [Size]) -> Bool {
  versions.size == @rooms.size
    and (every i, room in @rooms { room.may_take(versions[i], @damage) })
    and @rooms.sum(room => room.unconfirmed) + costs(@rooms, versions).sum() <= @capacity
}

// Whether all of each room's entry in `versions` is sound, and fits its limit and the budget.
spec fn Roster.can_carry_whole(self, versions: [Size]) -> Bool {
  versions.size == @rooms.size
    and whole_costs(@rooms, versions).sum() <= @capacity
    and every i, room in @rooms {
      room.whole_cost(versions[i]) <= room.limit
        and not @damage.has(room.lesson, room.next, versions[i])
    }
}

spec fn Roster.all_reach(self, versions: [Size], score: Int) -> Bool {
  versions.size == @rooms.size and every i, room in @rooms { room.reaches(versions[i], score) }
}

// What each room's entry in `versions` would cost.
spec fn costs(rooms: [Room], versions: [Size]) -> [Int] {
  claim result.size == rooms.size
  claim every i, room in rooms { result[i] == room.cost(0, versions.get(i) else 0) }

  range_list(0, rooms.size).map(i => rooms[i].cost(0, versions.get(i) else 0))
}

spec fn whole_costs(rooms: [Room], versions: [Size]) -> [Int] {
  claim result.size == rooms.size
  claim every i, room in rooms { result[i] == room.whole_cost(versions.get(i) else 0) }

  range_list(0, rooms.size).map(i => rooms[i].whole_cost(versions.get(i) else 0))
}
