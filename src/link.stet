// The link that all rooms share. It admits classes, and divides each interval's budget among them.
// Nothing here waits or uses a port.
import ./lend
import ./lesson { Lesson }
import ./protocol { Piece, line_size }
import ./room { Room, RoomId }
import ./share

pub const max_rooms = 256

// A room is cut off when this many intervals in a row end before its due segment has arrived.
const max_times_late = 4

// Refusals cross the link too, so a small part of each budget is kept for them.
pub const refusals_per_interval = 8

pub type Budget = Int where 2048 <= it <= 1 << 40

pub type Link {
  pub readonly budget: Budget,
  pub readonly rooms: List<Room> = [],  // In the order that they were admitted.
  refusals: Size = 0,                   // How many have been sent in this interval.
  next_id: Int = 0,
}

pub fn Link.new(budget: Budget) -> Link { Link { budget } }

// The part of the budget that's for lessons.
pub fn Link.capacity(self) -> Size { @budget - refusals_per_interval * line_size }

// ## Classes

// Admits a class, which starts in the next interval, or returns none if there's no space for it.
pub fn Link.admit(edit self, lesson: Frozen<Lesson>, first_segment: Size) -> RoomId? {
  if @rooms.size >= max_rooms { return none }
  newcomer = Room(RoomId(@next_id), lesson, first_segment)
  for ahead in 0..newcomer.segments_left() {
    promised = @rooms.sum(room => room.basic_cost(ahead))
    if promised + newcomer.basic_cost(ahead) > @capacity() { return none }
  }

  id = newcomer.id
  @next_id += 1
  @rooms.push(newcomer)
  id
}

pub fn Link.leave(edit self, id: RoomId) {
  if @position(id) is some(at) { _ = @rooms.remove(at) }
}

fn Link.position(self, id: RoomId) -> Size? { @rooms.find_where(room => room.id == id) }

pub fn Link.is_playing(self, id: RoomId) -> Bool { @position(id) is not none }

pub fn Link.is_complete(self, id: RoomId) -> Bool {
  @position(id) is some(at) and @rooms[at].is_complete()
}

pub fn Link.confirm(edit self, id: RoomId, bytes: Size) -> Bool {
  @rooms[@position(id) else return false].confirm(bytes)
}

pub fn Link.take_piece(edit self, id: RoomId) -> Piece? { @rooms[try @position(id)].take_piece() }

// Charges one refusal to this interval, or returns false if it has to wait for another.
pub fn Link.charge_refusal(edit self) -> Bool {
  if @refusals >= refusals_per_interval { return false }
  @refusals += 1
  true
}

// ## Intervals

// Grants each room the segment that's due, and lends what's left. While a room lacks an earlier
// segment, nobody is upgraded or lent anything.
pub fn Link.begin_interval(edit self) {
  @refusals = 0
  @cut_off_laggards()
  if @rooms.any(room => room.lacking > 0) {
    for edit room in @rooms { room.grant_due(room.version_without_upgrade()) }

    return
  }

  var choices = @rooms.map(room => room.choice(0))
  spare = share.raise_lowest(edit choices, @capacity() - @rooms.sum(room => room.unconfirmed))
  for index, choice in choices { @rooms[index].grant_due(choice.offer().version) }

  @lend_spare(spare)
}

fn Link.lend_spare(edit self, spare: Size) {
  var left = spare
  for loan in lend.propose_loans(@rooms, spare, @capacity()) {
    length = min(loan.length, lend.lendable(left))
    if length == 0 { return }
    @rooms[loan.room].grant_ahead(loan.ahead, loan.version, length)
    left -= line_size + length
  }
}

// Bytes that are still on their way may arrive in the new interval, so they count against its
// budget too. If that leaves too little for the basic versions, the rooms that are furthest behind
// have to go.
fn Link.cut_off_laggards(edit self) {
  for edit room in @rooms { room.end_interval() }

  @rooms.retain(room => room.times_late < max_times_late)
  while @rooms.sum(room => room.unconfirmed + room.basic_cost(0)) > @capacity() {
    furthest = @rooms.find_max_by(room => room.unconfirmed) else panic("an empty link has space")
    _ = @rooms.remove(furthest)
  }
}
