// Divides an interval's bytes among the segments that are due, the lists and the loans.
part of link

fn Roster.grant_segments(edit self, edit replies: Replies) {
  proved require @has_space_for_basics() and replies.extra_allowed == 0

  claim @rooms.size == old @rooms.size
  claim every i, room in old @rooms { @rooms[i].has_moved_on_from(room) }
  claim @was_granted_fairly(old self, replies)
  claim replies.extra_allowed * line_size <= @spare()

  is_behind = @is_behind()
  versions = if is_behind { @versions_without_upgrades() } else { @fairest_versions() }
  prove is_behind or @is_unharmed_by_loans(versions) by { loans_do_no_harm(self, versions) }
  @grant_due(versions)
  if not is_behind {
    replies.set_aside_extra_lines(@spare())
    @lend_spare(for_lists: replies.extra_allowed * line_size)
  }

  prove @has_served(old self, versions)
}

fn Roster.is_behind(self) -> Bool {
  claim result == @has_late_room()

  prove every room in @rooms { (room.lacking > 0) == room.is_late() } by {
    lacking_means_late(room)
  }

  @rooms.any(room => room.lacking > 0)
}

fn Roster.versions_without_upgrades(self) -> List<Size> {
  proved require @has_space_for_basics()

  claim @can_carry(result)
  claim every i, room in @rooms { result[i] == 0 or room.cost(0, result[i]) == line_size }

  versions = @rooms.map(room => room.version_without_upgrade(@damage))
  proof sums_le(costs(@rooms, versions), @rooms, cost => cost, room => room.basic_cost(0))
  versions
}

fn Roster.fairest_versions(self) -> List<Size> {
  proved require @has_space_for_basics()

  claim @can_carry(result) and @has_best_worst_picture(result) and @withholds_nothing(result)

  var choices = @rooms.map(room => room.choice(0, room.headroom(), @damage))
  proof sums_le(choices, @rooms, choice => choice.offer().cost, room => room.basic_cost(0))
  _left = share.raise_lowest(edit choices, @spare())
  versions = choices.map(choice => choice.offer().version)
  prove every i, room in @rooms {
    room.is_offered(choices[i].offers, 0, room.headroom(), @damage)
      and versions[i] == choices[i].offer().version
  }

  prove every i, room in @rooms { room.may_take(versions[i], @damage) }
  proof sums_le(costs(@rooms, versions), choices, cost => cost, choice => choice.offer().cost)
  proof sums_le(choices, costs(@rooms, versions), choice => choice.offer().cost, cost => cost)
  prove @can_carry(versions)
  prove every i, room in @rooms { room.cannot_improve(versions[i], _left, @damage) } by {
    step_is_cheapest_upgrade(room, choices[i], _left, @damage)
  }

  prove every rival: List<Size> {
    every score: Score {
      if @can_carry(rival) and @all_reach(rival, score) { @all_reach(versions, score) }
    }
  } by {
    rival_sets_price(@rooms, choices, rival, score, @damage)
    prove every choice in choices { choice.at >= share.rung(choice.offers, score) }
    prove every i, room in @rooms { room.reaches(versions[i], score) } by {
      rung_reaches(room, choices[i], rival[i], score, @damage)
    }
  }

  versions
}

fn Roster.grant_due(edit self, versions: [Size]) {
  proved require @can_carry(versions)

  claim @rooms.size == old @rooms.size and @spare() == (old self).left_by(versions)
  claim every i, room in @rooms { room.was_granted_due(old @rooms[i], versions[i]) }

  for index in 0..@rooms.size {
    invariant @rooms.size == old @rooms.size
    invariant every i in 0..index { @rooms[i].was_granted_due(old @rooms[i], versions[i]) }
    invariant every i in index..@rooms.size { identical(@rooms[i], old @rooms[i]) }
    invariant @rooms.sum(room => room.unconfirmed)
      == (old @rooms).sum(room => room.unconfirmed) + costs(old @rooms, versions)[..index].sum()

    @rooms[index].grant_due(versions[index])
  }

  prove every ahead: Size { basic_total(@rooms, ahead) <= @capacity } by {
    spec later: Size = min(ahead, max_segments) + 1
    sums_le(@rooms, old @rooms, room => room.basic_cost(ahead), room => room.basic_cost(later))
    prove basic_total(old @rooms, later) <= @capacity
  }
}

fn Roster.lend_spare(edit self, for_lists: Size) {
  proved require for_lists <= @spare()

  claim for_lists <= @spare()

  // **Loans.** They come after what's due, and leave it as it was.
  claim @rooms.size == old @rooms.size
  claim every i, room in @rooms { room.was_only_lent(old @rooms[i]) }

  for loan in lend.propose_loans(@rooms, @spare() - for_lists, @capacity, @damage) {
    @lend(loan, for_lists)
  }
}

// Grants as much of a loan as the link and the room's limit have space for.
fn Roster.lend(edit self, loan: Loan, for_lists: Size) {
  proved require for_lists <= @spare()

  claim for_lists <= @spare()
  claim @rooms.size == old @rooms.size
  claim every i, room in @rooms { room.was_only_lent(old @rooms[i]) }

  spare = @spare() - for_lists
  edit room = @rooms.get(loan.room) else panic("a loan is for a room that's playing")
  length = min(loan.length, plan.lendable(min(spare, room.headroom())))
  if length > 0 { room.grant_ahead(loan.ahead, loan.version, length) }
}
