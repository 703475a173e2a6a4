// What all the classes' basic versions take in each coming interval. Adding that up takes long, and
// any stranger's request needs it. So the totals are kept, and adjusted as classes come, stop and
// go.
must only panic explicitly

import ./protocol { line_size }
import ./room { Room }
import ./share { max_budget }

// What all the basic versions take with their lines, `ahead` intervals after the next one.
pub spec fn basic_total(rooms: [Room], ahead: Size) -> Int {
  rooms.sum(room => room.basic_cost(ahead))
}

// Whether a class's basic versions fit to its end in this many bytes, beside those of these rooms.
pub spec fn fits_beside(rooms: [Room], room: Room, bytes: Int) -> Bool {
  every ahead in 0..room.segments_left() {
    basic_total(rooms, ahead) + room.basic_cost_if_playing(ahead) <= bytes
  }
}

// Each interval's `basic_total`, from the next on, as far as any has been needed.
pub type BasicTotals { pub readonly known: List<Size> = [] }

pub fn BasicTotals.new() -> BasicTotals { BasicTotals {} }

pub spec fn BasicTotals.agree_with(self, rooms: [Room]) -> Bool {
  every ahead, total in @known { total == basic_total(rooms, ahead) }
}

// Answers `fits_beside`, and keeps any further totals that this has to work out.
pub fn BasicTotals.fits(edit self, rooms: [Room], room: Room, bytes: Int) -> Bool {
  proved require @agree_with(rooms)
  proved require every ahead: Size { basic_total(rooms, ahead) <= max_budget }

  claim @agree_with(rooms) and result == fits_beside(rooms, room, bytes)

  for ahead in @known.size..room.segments_left() {
    @known.push(rooms.sum(other => other.basic_cost(ahead)))
  }

  for ahead, size in room.basic_sizes() {
    if @known[ahead] + line_size + size > bytes { return false }
  }

  true
}

pub fn BasicTotals.add(edit self, room: Room) {
  proved require every total in @known { total <= max_budget }

  claim @known.size == old @known.size
  claim every ahead, total in @known { total == old @known[ahead] + room.basic_cost(ahead) }

  if room.is_stopped() { return }
  for ahead, size in room.basic_sizes().first_items(@known.size) {
    @known[ahead] += line_size + size
  }
}

pub fn BasicTotals.remove(edit self, room: Room) {
  proved require every ahead, total in @known { total >= room.basic_cost(ahead) }

  claim @known.size == old @known.size
  claim every ahead, total in @known { total == old @known[ahead] - room.basic_cost(ahead) }

  if room.is_stopped() { return }
  for ahead, size in room.basic_sizes().first_items(@known.size) {
    @known[ahead] -= line_size + size
  }
}

pub fn BasicTotals.clear(edit self) { @known.clear() }
