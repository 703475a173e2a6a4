// Steps toward the proofs in granting.stet. No code here runs.
part of link

proof fn step_is_cheapest_upgrade(room: Room, choice: Choice, left: Int, damage: Damage) {
  require room.is_offered(choice.offers, 0, room.headroom(), damage)
  require if choice.step_cost() is some(cost) { cost > left }

  claim room.cannot_improve(choice.offer().version, left, damage)
}

proof fn rung_reaches(room: Room, choice: Choice, rival: Size, score: Int, damage: Damage) {
  require room.is_offered(choice.offers, 0, room.headroom(), damage) and room.reaches(rival, score)
  require room.may_take(rival, damage)

  claim share.price(choice, score) <= room.cost(0, rival)
  claim if choice.at >= share.rung(choice.offers, score) {
    room.reaches(choice.offer().version, score)
  }
}

proof fn rival_sets_price(
  rooms: [Room],
  choices: [Choice],
  rival: [Size],
  score: Int,
  damage: Damage,
) {
  require choices.size == rooms.size and rival.size == rooms.size
  require every i, room in rooms {
    room.is_offered(choices[i].offers, 0, room.headroom(), damage)
      and room.reaches(rival[i], score)
      and room.may_take(rival[i], damage)
  }

  claim choices.sum(choice => share.price(choice, score)) <= costs(rooms, rival).sum()

  prove every i, room in rooms { share.price(choices[i], score) <= room.cost(0, rival[i]) }
}

proof fn loans_do_no_harm(roster: Roster, versions: [Size]) {
  claim if roster.has_best_worst_picture(versions) { roster.is_unharmed_by_loans(versions) }

  prove every rival: List<Size> {
    every score: Score {
      if (every room in roster.rooms { room.unconfirmed == 0 })
          and roster.can_carry_whole(rival)
          and roster.all_reach(rival, score) {
        roster.can_carry(rival)
      }
    }
  }
}
