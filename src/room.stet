// One class: where it is in its lesson, and what it has been granted.
//
// To say that nothing else has changed, a spec function compares the room with
// `Room { ..before, … }`. The fields that it names there may change, and all the others may not.
must only panic explicitly

import ./lesson { Damage, Lesson, max_version_size }
import ./protocol { Piece, line_size }
import ./reach { Reach }
import ./share { Choice, Offer, max_budget }

pub type RoomId = distinct Int

// How many intervals a class may sit out after its last pause.
const max_pause = 300

// A class is stopped while it's paused or waiting.
pub type Stage =
  | admitted
  | playing
  | paused(sat_out: Size)  // How many intervals have begun since it last asked to pause.
  | waiting(turn: Int)     // It has asked to go on. Lower turns are tried first.

pub type Room {
  pub readonly id: RoomId,
  pub readonly lesson: Frozen<Lesson>,
  pub readonly limit: Size,  // No upgrade or loan may take `unconfirmed` above this.
  pub readonly reach: Reach,
  pub readonly next: Size,  // The segment that's due in the next interval that it plays in.
  pub readonly stage: Stage = :admitted,
  pub readonly outbox: List<Piece> = [],  // What's granted, and not yet taken to be sent.
  pub readonly unconfirmed: Size = 0,  // The bytes that are granted, and may not have arrived.
  pub readonly lacking: Size = 0,  // How many of those it needs to have all that's been due.
  pub readonly times_late: Size = 0,  // How many intervals in a row have ended with some lacking.
  pub readonly times_owing: Size = 0,  // How many in a row have ended while `is_owing`.
  lent: Map<(Size, Size), Size> = Map(),  // The bytes granted early, by segment and version.
  pub readonly history: ProofOnly<History>,
}
  claim @next <= @lesson.segments.size
  claim @lacking <= @unconfirmed

  // **The place** is enough for whichever segment it goes on from.
  claim @reach.first <= @next and @reach.is_held_in(@lesson)

  // Nothing is sent without having been counted.
  claim size_of(@outbox) <= @unconfirmed

  // **The limit.** No upgrade or loan takes the unconfirmed bytes above it.
  claim every at, piece in @outbox {
    if is_extra(piece) { @unconfirmed - size_of(@outbox[at + 1..]) <= @limit }
  }

  claim every key, bytes in @lent {
    @lesson.has_version(key.0, key.1) and bytes <= @lesson.segments[key.0].versions[key.1].bytes
  }

  // A loan is forgotten once its segment has been due.
  claim every key, _ in @lent { key.0 >= @next }

  // **The record.** `unconfirmed` and `lacking` agree with all that's been granted and confirmed.
  claim @history.confirmed >= 0
  claim @unconfirmed == size_of(@granted()) - @history.confirmed
  claim @lacking == max(end_of_last_due(@granted()) - @history.confirmed, 0)

  // **The order.** Every segment from the last that was asked for comes once, and in order.
  claim @history.asked_for <= @next and @history.asked_for < @lesson.segments.size
  claim due_segments(@granted()) == @history.earlier + range_list(@history.asked_for, @next)
  claim (@stage is :admitted) == (@history.earlier.is_empty() and @next == @history.asked_for)

// What the room has no need to store, but the claims are about.
pub spec data History {
  taken: List<Piece>,  // Every piece that has been taken to be sent.
  confirmed: Int,      // The total of its receipts.
  asked_for: Int,      // The segment that it began at, or last jumped to.
  earlier: List<Int>,  // The segments that it was granted before then.
}

// Every piece that the room has been granted, in the order that they're sent.
pub spec fn Room.granted(self) -> [Piece] { @history.taken + @outbox }

spec fn due_segments(pieces: [Piece]) -> [Int] {
  pieces.filter(piece => piece.is_due).map(piece => Int(piece.segment))
}

// Whether a piece is a loan, or has any bytes of an upgrade.
spec fn is_extra(piece: Piece) -> Bool {
  not piece.is_due or (piece.version > 0 and piece.length > 0)
}

spec fn size_of(pieces: [Piece]) -> Int { pieces.sum(piece => line_size + piece.length) }

// How many bytes of these pieces have to arrive, to complete the last one that's due.
spec fn end_of_last_due(pieces: [Piece]) -> Int {
  claim 0 <= result <= size_of(pieces)

  last = pieces.last() else return 0
  if last.is_due { size_of(pieces) } else { end_of_last_due(pieces[..pieces.size - 1]) }
}

// Whether any segment that has been due isn't confirmed to its last byte.
pub spec fn Room.is_late(self) -> Bool {
  any at, piece in @granted() {
    piece.is_due and size_of(@granted()[..at + 1]) > @history.confirmed
  }
}

pub proof fn lacking_means_late(room: Room) {
  claim (room.lacking > 0) == room.is_late()

  last_due_ends_last(room.granted(), room.history.confirmed)
}

proof fn last_due_ends_last(pieces: [Piece], confirmed: Int) {
  require confirmed >= 0

  claim (end_of_last_due(pieces) > confirmed)
    == any at, piece in pieces { piece.is_due and size_of(pieces[..at + 1]) > confirmed }

  if pieces.size > 0 { last_due_ends_last(pieces[..pieces.size - 1], confirmed) }
}

proof fn last_due_of_joined(earlier: [Piece], later: [Piece]) {
  claim end_of_last_due(earlier + later)
    == if later.any(piece => piece.is_due) {
      size_of(earlier) + end_of_last_due(later)
    } else {
      end_of_last_due(earlier)
    }

  if later.size > 0 { last_due_of_joined(earlier, later[..later.size - 1]) }
}

// What the first piece that's waiting adds to the bytes that have to arrive.
proof fn end_with_first(taken: [Piece], waiting: [Piece]) {
  require waiting.size > 0

  spec rest = waiting[1..]

  claim size_of(taken + waiting) == size_of(taken + rest) + line_size + waiting[0].length
  claim if rest.any(piece => piece.is_due) {
    end_of_last_due(taken + rest) >= size_of(taken)
      and end_of_last_due(taken + waiting)
        == end_of_last_due(taken + rest) + line_size + waiting[0].length
  } else {
    end_of_last_due(taken + rest) <= size_of(taken)
      and end_of_last_due(taken + waiting)
        == if waiting[0].is_due {
          size_of(taken) + line_size + waiting[0].length
        } else {
          end_of_last_due(taken + rest)
        }
  }

  last_due_of_joined(taken + [waiting[0]], rest)
}

pub fn Room.new(
  id: RoomId,
  take lesson: Frozen<Lesson>,
  first_segment: Size,
  limit: Size,
  capacity: Size,
) -> Room {
  require first_segment < lesson.segments.size

  claim result.id == id and result.lesson == lesson and result.next == first_segment
  claim result.outbox.is_empty() and result.unconfirmed == 0 and result.times_late == 0
  claim result.times_owing == 0
  claim result.reach == Reach(lesson, first_segment, min(limit, capacity))
  claim result.lent.is_empty() and result.limit == limit and result.stage is :admitted
  claim result.history.asked_for == first_segment and result.history.taken.is_empty()

  spec history = History { taken: [], confirmed: 0, asked_for: first_segment, earlier: [] }
  reach = Reach(lesson, first_segment, min(limit, capacity))
  Room { id, lesson, limit, reach, next: first_segment, history: proof_only(history) }
}

// A room starts when it's granted its first segment.
pub fn Room.has_started(self) -> Bool {
  claim result == (@granted().filter(piece => piece.is_due).size > 0)

  @stage is not :admitted
}

pub fn Room.is_paused(self) -> Bool { @stage is :paused(_) }

// Whether it's paused, and may not sit out another interval.
pub fn Room.is_pause_spent(self) -> Bool { @stage is :paused(sat_out) and sat_out >= max_pause }

pub fn Room.turn(self) -> Int? {
  if @stage is :waiting(turn) { turn } else { none }
}

pub fn Room.is_waiting(self) -> Bool { @stage is :waiting(_) }

pub fn Room.is_stopped(self) -> Bool { @is_paused() or @is_waiting() }

// Whether it's stopped, and still takes bytes from each interval by not confirming them.
pub fn Room.is_owing(self) -> Bool { @is_stopped() and @unconfirmed > 0 }

pub spec fn Room.keeps_up(self) -> Bool { @stage is :playing and @unconfirmed == 0 }

pub fn Room.segments_left(self) -> Size { @lesson.segments.size - @next }

// The segments that it's to be granted, one in each interval from the next on.
pub fn Room.segments_coming(self) -> Size {
  if @is_stopped() { 0 } else { @segments_left() }
}

pub fn Room.is_complete(self) -> Bool {
  not @is_paused() and @segments_left() == 0 and @unconfirmed == 0
}

// How many more bytes it can be granted within its limit.
pub fn Room.headroom(self) -> Size { max(@limit - @unconfirmed, 0) }

// The bytes that the basic version takes with its line, `ahead` intervals after the next one.
pub fn Room.basic_cost(self, ahead: Int) -> Size {
  if @is_stopped() { 0 } else { @basic_cost_if_playing(ahead) }
}

pub fn Room.basic_cost_if_playing(self, ahead: Int) -> Size {
  if not (0 <= ahead < @segments_left()) { return 0 }
  line_size + @lesson.segments[@next + ahead].versions[0].bytes
}

// The sizes of the basic versions from where it stands to its lesson's end.
pub fn Room.basic_sizes(self) -> [u32] {
  claim result.size == @segments_left()
  claim every ahead, size in result { line_size + size == @basic_cost_if_playing(ahead) }

  @lesson.basic_sizes[@next..]
}

// The bytes of every interval that are kept from new classes, so that it can go on.
pub fn Room.held_place(self) -> Size {
  if @is_stopped() { @reach.place } else { 0 }
}

// The bytes that it would take to complete a version, `ahead` intervals after the next one.
pub spec fn Room.cost(self, ahead: Int, version: Int) -> Int {
  segment = @next + ahead
  if @is_stopped() or not @lesson.has_version(segment, version) { return 0 }
  line_size
    + @lesson.segments[segment].versions[version].bytes
    - (@lent.get((segment, version)) else 0)
}

// The bytes that a version of the due segment would take if nothing had ever been lent.
pub spec fn Room.whole_cost(self, version: Int) -> Int {
  if @is_stopped() or not @lesson.has_version(@next, version) { return 0 }
  line_size + @lesson.segments[@next].versions[version].bytes
}

// Whether a version may be shown by a room that can take `most` bytes. The basic one always may,
// and a damaged one never. One that has all been lent fits any limit, since nothing takes less.
pub spec fn Room.may_show(self, ahead: Int, version: Int, most: Int, damage: Damage) -> Bool {
  ahead >= @segments_coming()
    or (@lesson.has_version(@next + ahead, version)
      and (version == 0
        or (@cost(ahead, version) <= max(most, line_size)
          and not damage.has(@lesson, @next + ahead, version))))
}

// Whether it may be granted this version of the due segment now.
pub spec fn Room.may_take(self, version: Int, damage: Damage) -> Bool {
  @may_show(0, version, @limit - @unconfirmed, damage)
}

// Whether a version of the due segment has at least this score, if a segment is due at all.
pub spec fn Room.reaches(self, version: Int, score: Int) -> Bool {
  @segments_coming() == 0
    or (@lesson.has_version(@next, version)
      and @lesson.segments[@next].versions[version].score >= score)
}

// Whether every better version of the due segment that it may take needs over `bytes` more.
pub spec fn Room.cannot_improve(self, version: Int, bytes: Int, damage: Damage) -> Bool {
  if @segments_coming() == 0 { return true }
  versions = @lesson.segments[@next].versions
  @lesson.has_version(@next, version) and every other, candidate in versions {
    if candidate.score > versions[version].score and @may_take(other, damage) {
      @cost(0, other) - @cost(0, version) > bytes
    }
  }
}

// Whether the offers are true ones, and match each version that may be shown with one that's no
// worse.
pub spec fn Room.is_offered(
  self,
  offers: [Offer],
  ahead: Size,
  most: Size,
  damage: Damage,
) -> Bool {
  if ahead >= @segments_coming() {
    return every offer in offers { offer.cost == 0 }
  }

  versions = @lesson.segments[@next + ahead].versions
  (every offer in offers { @is_true(offer, ahead, most, damage) })
    and every version, candidate in versions {
      if @may_show(ahead, version, most, damage) {
        has_match(offers, @cost(ahead, version), candidate.score)
      }
    }
}

spec fn Room.is_true(self, offer: Offer, ahead: Size, most: Size, damage: Damage) -> Bool {
  @lesson.has_version(@next + ahead, offer.version)
    and @may_show(ahead, offer.version, most, damage)
    and offer.cost == @cost(ahead, offer.version)
    and offer.score == @lesson.segments[@next + ahead].versions[offer.version].score
}

spec fn has_match(offers: [Offer], cost: Int, score: Int) -> Bool {
  any offer in offers { offer.cost <= cost and offer.score >= score }
}

// The ways to show the segment that's due `ahead` intervals after the next one, if the room can
// take `most` bytes then.
pub fn Room.choice(self, ahead: Size, most: Size, damage: Damage) -> Choice {
  claim result.at == 0 and result.offer().cost <= @basic_cost(ahead)
  claim @is_offered(result.offers, ahead, most, damage)

  // While it's stopped, or past the lesson's end, there's nothing to pay for or to improve.
  if ahead >= @segments_coming() { return Choice([Offer { version: 0, cost: 0, score: 0 }]) }
  segment = @next + ahead
  versions = @lesson.segments[segment].versions
  var offers = List<Offer>()
  for version in reverse 0..versions.size {
    invariant share.is_rising(offers)
    invariant every offer in offers {
      offer.version >= version and @is_true(offer, ahead, most, damage)
    }

    invariant every better in version..versions.size {
      if @may_show(ahead, better, most, damage) {
        has_match(offers, @cost(ahead, better), versions[better].score)
      }
    }

    cost = u32(line_size + @missing(segment, version))
    is_ruled_out = cost > max(most, line_size) or damage.has(@lesson, segment, version)
    if version > 0 and is_ruled_out { continue }

    // A head start can make a better version cheaper than a worse one, and it then takes its place.
    if offers.first() is some(better) and better.cost <= cost { continue }
    offers.insert(0, Offer { version, cost, score: versions[version].score })
  }

  Choice(offers)
}

// The version of the due segment to show when there may be no upgrades. It's the basic one, unless
// all of a better one has already been lent.
pub fn Room.version_without_upgrade(self, damage: Damage) -> Size {
  claim @may_take(result, damage) and @cost(0, result) <= @basic_cost(0)
  claim result == 0 or @cost(0, result) == line_size

  if @segments_coming() == 0 { return 0 }
  for version in reverse 1..@lesson.segments[@next].versions.size {
    if @missing(@next, version) == 0 and not damage.has(@lesson, @next, version) { return version }
  }

  0
}

fn Room.head_start(self, segment: Size, version: Size) -> Size {
  @lent.get((segment, version)) else 0
}

fn Room.missing(self, segment: Size, version: Size) -> Size {
  proved require @lesson.has_version(segment, version)

  @lesson.segments[segment].versions[version].bytes - @head_start(segment, version)
}

pub spec fn Room.is_same_class(self, other: Room) -> Bool {
  @id == other.id and @lesson == other.lesson and @limit == other.limit and @reach == other.reach
}

// Whether this is the room `before`, once the segment that it had due has been granted.
pub spec fn Room.has_moved_on_from(self, before: Room) -> Bool {
  @is_same_class(before)
    and @stage == (if before.is_stopped() { before.stage } else { :playing })
    and @next == before.next + min(before.segments_coming(), 1)
}

// Whether this is the room `before`, an interval later. Only a class that was waiting has a choice:
// it has either been granted its next segment, or stands where it stood, as a paused one does.
pub spec fn Room.follows(self, before: Room) -> Bool {
  @is_same_class(before)
    and @is_paused() == before.is_paused()
    and (before.is_waiting() or not @is_waiting())
    and @next == before.next + if @is_stopped() { 0 } else { min(before.segments_left(), 1) }
}

// Whether nothing has changed since `before` but what granting a segment or a loan may change.
spec fn Room.has_only_been_granted_since(self, before: Room) -> Bool {
  identical(self, Room {
    ..before,
    next: @next,
    stage: @stage,
    outbox: @outbox,
    unconfirmed: @unconfirmed,
    lacking: @lacking,
    lent: @lent,
  })
}

// Whether this is the room `before`, with a version of its due segment granted.
pub spec fn Room.was_granted_due(self, before: Room, version: Int) -> Bool {
  @has_only_been_granted_since(before)
    and @has_moved_on_from(before)
    and @unconfirmed == before.unconfirmed + before.cost(0, version)
    and if before.segments_coming() == 0 {
      @outbox == before.outbox
    } else {
      @lacking == @unconfirmed
        and @outbox.size == before.outbox.size + 1
        and @outbox.starts_with(before.outbox)
        and @outbox.last() is some(piece)
        and before.is_completed_by(piece, version)
    }
}

// Whether a piece is all that's missing of this version of the due segment.
pub spec fn Room.is_completed_by(self, piece: Piece, version: Int) -> Bool {
  piece.is_due
    and piece.segment == @next
    and piece.version == version
    and piece.cost() == @cost(0, version)
    and @lesson.has_version(@next, version)
    and piece.offset + piece.length == @lesson.segments[@next].versions[version].bytes
}

// Whether this is the room `before`, with a version of its due segment granted, and then any loans.
// One that's stopped is granted nothing.
pub spec fn Room.was_served(self, before: Room, version: Int) -> Bool {
  @has_only_been_granted_since(before)
    and @has_moved_on_from(before)
    and @outbox.starts_with(before.outbox)
    and (not before.is_stopped() or @outbox == before.outbox)
    and (before.segments_coming() == 0
      or (@outbox.get(before.outbox.size) is some(piece)
        and before.is_completed_by(piece, version)))
}

// Grants the rest of a version of the segment that's due, if there is one, and moves on.
pub fn Room.grant_due(edit self, version: Size) {
  // The version has to be within its limit. Damage is the link's concern.
  proved require @may_take(version, Damage()) and @unconfirmed <= max_budget

  claim @was_granted_due(old self, version)

  if @segments_coming() == 0 { return }
  segment = @next
  offset = @head_start(segment, version)
  piece = Piece { is_due: true, segment, version, offset, length: @missing(segment, version) }
  @outbox.push(piece)
  @unconfirmed += piece.cost()
  @lacking = @unconfirmed
  @lent.retain((key, _) => key.0 != segment)
  @next += 1
  @stage = :playing
}

// Whether this is the room `before`, with nothing added but pieces that are sent ahead.
pub spec fn Room.was_only_lent(self, before: Room) -> Bool {
  identical(self, Room { ..before, outbox: @outbox, unconfirmed: @unconfirmed, lent: @lent })
    and @outbox.starts_with(before.outbox)
    and (not before.is_stopped() or @outbox == before.outbox)
    and every i in before.outbox.size..@outbox.size { not @outbox[i].is_due }
}

// Grants the next bytes of a version of a later segment.
pub fn Room.grant_ahead(edit self, ahead: Size, version: Size, length: Size) {
  proved require @unconfirmed <= max_budget and line_size + length <= @headroom()

  claim @was_only_lent(old self) and @unconfirmed == old @unconfirmed + line_size + length

  if @is_stopped() { panic("nothing is lent to a class that's stopped") }
  segment = @next + ahead
  if not @lesson.has_version(segment, version) or length > @missing(segment, version) {
    panic("a loan is for bytes that the room is missing")
  }

  offset = @head_start(segment, version)
  piece = Piece { is_due: false, segment, version, offset, length }
  @outbox.push(piece)
  @unconfirmed += piece.cost()
  @lent[(segment, version)] = offset + length
}

// Records that more bytes have arrived. Returns false if that many can't have been sent.
pub fn Room.confirm(edit self, bytes: Size) -> Bool {
  claim result == (old self).may_confirm(bytes)
  claim if result { @has_confirmed(old self, bytes) } else { identical(self, old self) }

  if bytes > @unconfirmed - @outbox.sum(piece => i128(piece.cost())) { return false }
  @unconfirmed -= bytes
  @lacking = max(@lacking - bytes, 0)
  @history = proof_only(History { ..@history, confirmed: @history.confirmed + bytes })
  true
}

pub spec fn Room.may_confirm(self, bytes: Int) -> Bool {
  @history.confirmed + bytes <= size_of(@history.taken)
}

// Whether this is the room `before`, with no change but that more bytes are confirmed.
pub spec fn Room.has_confirmed(self, before: Room, bytes: Int) -> Bool {
  identical(self, Room {
    ..before,
    unconfirmed: @unconfirmed,
    lacking: @lacking,
    history: @history,
  }) and @history == History { ..before.history, confirmed: before.history.confirmed + bytes }
}

pub fn Room.pause(edit self) {
  proved require @has_started()

  claim @stage == :paused(0) and @has_only_changed_stage(old self)

  @stage = :paused(0)
}

// Asks to go on from where it stands, if it's paused.
pub fn Room.resume(edit self, turn: Int) {
  claim @has_resumed(old self, turn)

  if @is_paused() { @stage = :waiting(turn) }
}

pub spec fn Room.has_resumed(self, before: Room, turn: Int) -> Bool {
  @has_only_changed_stage(before)
    and if before.is_paused() { @turn() == turn } else { @stage == before.stage }
}

// Moves to a segment, or to the first in reach, and asks to go on from there.
pub fn Room.jump(edit self, segment: Size, turn: Int) {
  proved require @has_started() and segment < @lesson.segments.size

  claim @has_jumped(old self, segment, turn)

  spec earlier = due_segments(@granted())
  if not @is_waiting() { @stage = :waiting(turn) }
  @next = max(segment, @reach.first)
  @lent.clear()
  @history = proof_only(History { ..@history, asked_for: @next, earlier })
}

// Whether this is the room `before`, waiting to go on from another segment with nothing lent. What
// it was granted is as it was.
pub spec fn Room.has_jumped(self, before: Room, segment: Int, turn: Int) -> Bool {
  identical(self, Room { ..before, next: @next, stage: @stage, lent: @lent, history: @history })
    and @next == max(segment, @reach.first)
    and @stage is :waiting(its_turn)
    and its_turn == (before.turn() else turn)
    and @lent.is_empty()
    and @history
      == History { ..before.history, asked_for: @next, earlier: due_segments(before.granted()) }
}

pub fn Room.go_on(edit self) {
  proved require @is_waiting()

  claim @stage is :playing and @has_only_changed_stage(old self)

  @stage = :playing
}

// Whether this is the room `before`, with no change but to its stage.
pub spec fn Room.has_only_changed_stage(self, before: Room) -> Bool {
  identical(self, Room { ..before, stage: @stage })
}

pub fn Room.end_interval(edit self) {
  proved require not @is_pause_spent()

  claim @has_ended_interval(old self)

  if @lacking > 0 { @times_late += 1 } else { @times_late = 0 }
  if @is_owing() { @times_owing += 1 } else { @times_owing = 0 }
  if @stage is :paused(sat_out) { @stage = :paused(sat_out + 1) }
}

// Whether this is the room `before`, with no change but to its counts of intervals.
pub spec fn Room.has_ended_interval(self, before: Room) -> Bool {
  @is_carried_over_from(before) and @turn() == before.turn()
}

// The same, but that a class which was waiting may have gone on.
pub spec fn Room.is_carried_over_from(self, before: Room) -> Bool {
  identical(self, Room {
    ..before,
    stage: @stage,
    times_late: @times_late,
    times_owing: @times_owing,
  })
    and @times_late == (if before.lacking > 0 { before.times_late + 1 } else { 0 })
    and @times_owing
      == (if before.is_stopped() and before.unconfirmed > 0 { before.times_owing + 1 } else { 0 })
    and match before.stage {
      :paused(earlier) => @stage is :paused(sat_out) and sat_out == earlier + 1
      :waiting(_) => @stage == before.stage or @stage is :playing
      else => @stage == before.stage
    }
}

pub fn Room.take_piece(edit self) -> Piece? {
  claim result == (old @outbox).first()
  claim @has_given_piece(old self)

  if @outbox.is_empty() { return none }
  piece = @outbox.remove(0)
  @history = proof_only(History { ..@history, taken: @history.taken + [piece] })
  piece
}

// Whether this is the room `before`, with no change but that its first piece, if any, is taken.
pub spec fn Room.has_given_piece(self, before: Room) -> Bool {
  identical(self, Room { ..before, outbox: @outbox, history: @history })
    and @history
      == History { ..before.history, taken: before.history.taken + before.outbox.first_items(1) }
    and @granted() == before.granted()
}

// Gives up the first piece, since its file is bad. A loan is dropped, and a due upgrade is replaced
// by the whole basic version. Returns false if that's what it is already, or would take more bytes.
pub fn Room.fall_back(edit self) -> Bool {
  claim result == (old self).can_fall_back()
  claim if result { @has_fallen_back(old self) } else { identical(self, old self) }

  if @outbox.is_empty() or @outbox[0].version == 0 { return false }
  if not @outbox[0].is_due {
    @drop_loan()
    return true
  }

  segment = @lesson.segments.get(@outbox[0].segment) else panic("a piece is part of its lesson")
  basic = Piece { ..@outbox[0], version: 0, offset: 0, length: segment.versions[0].bytes }
  if basic.length > @outbox[0].length { return false }
  @replace_due(basic)
  true
}

fn Room.drop_loan(edit self) {
  proved require not @outbox.is_empty() and not @outbox[0].is_due

  proof end_with_first(@history.taken, @outbox)
  loan = @outbox.remove(0)
  if @outbox.any(piece => piece.is_due) { @lacking -= loan.cost() }
  @unconfirmed -= loan.cost()
}

fn Room.replace_due(edit self, basic: Piece) {
  proved require not @outbox.is_empty() and @outbox[0].is_due and basic.length <= @outbox[0].length
  proved require basic.is_due and basic.segment == @outbox[0].segment and basic.version == 0

  proof end_with_first(@history.taken, @outbox)
  upgrade = @outbox.remove(0)
  spec rest = @outbox
  @outbox.insert(0, basic)
  prove old @outbox == [upgrade] + rest and @outbox == [basic] + rest and @outbox[1..] == rest
  proof end_with_first(@history.taken, @outbox)
  @lacking -= upgrade.length - basic.length
  @unconfirmed -= upgrade.length - basic.length
}

pub spec fn Room.can_fall_back(self) -> Bool {
  @outbox.first() is some(piece)
    and piece.version > 0
    and (not piece.is_due or @is_no_smaller_than_basic(piece))
}

spec fn Room.is_no_smaller_than_basic(self, piece: Piece) -> Bool {
  @lesson.segments.get(piece.segment) is some(segment) and piece.length >= segment.versions[0].bytes
}

// Whether this is the room `before`, with no change but that its first piece is gone if it was a
// loan, and is otherwise the whole basic version of the same segment.
pub spec fn Room.has_fallen_back(self, before: Room) -> Bool {
  identical(self, Room { ..before, outbox: @outbox, unconfirmed: @unconfirmed, lacking: @lacking })
    and @unconfirmed <= before.unconfirmed
    and before.outbox.first() is some(piece)
    and if piece.is_due {
      @outbox.first() is some(basic)
        and @outbox[1..] == before.outbox[1..]
        and basic.is_due
        and basic.segment == piece.segment
        and basic.version == 0
        and basic.offset == 0
        and @lesson.segments.get(piece.segment) is some(segment)
        and basic.length == segment.versions[0].bytes
    } else {
      @outbox == before.outbox[1..]
    }
}
