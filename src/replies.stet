// Refusals and lists: the lines that a room is sent without being a class. This decides how many
// there are in an interval, and who gets the next one.
//
// Each budget has a few *reserved* lines for both. An interval may also set *extra* lines aside for
// lists, from the bytes that its due segments leave.
must only panic explicitly

import ./protocol { line_size }

pub const reserved_lines = 8
pub const reserved_bytes = reserved_lines * line_size

// Lists never take the last of the reserved lines.
const only_for_refusals = 2
const max_reserved_for_lists = reserved_lines - only_for_refusals

const max_open_lists = 128

pub type ListId = distinct Int

// A list is stuck if an interval has begun while one of its lines was still being written.
type Progress = between_lines | writing | stuck

type OpenList {
  id: ListId,
  lines_left: Size,
  is_new: Bool = true,  // It was asked for in this interval.
  progress: Progress = :between_lines,
}

pub type Replies {
  lists: List<OpenList> = [],  // From the oldest to the newest.
  next_id: Int = 0,
  do_lists_sit_out: Bool = false,  // They may have kept a refusal waiting in the last interval.

  // These count this interval's lines.
  pub readonly refusals: Size = 0,
  pub readonly reserved_list_lines: Size = 0,
  pub readonly extra_list_lines: Size = 0,
  pub readonly extra_allowed: Size = 0,
}
  claim @refusals + @reserved_list_lines <= reserved_lines and @extra_list_lines <= @extra_allowed

  // However many rooms ask for the list, others can still be told that they're refused.
  claim @reserved_list_lines <= max_reserved_for_lists

  // Each holds a connection, so there mustn't be enough to keep classes out.
  claim @lists.size <= 128

pub fn Replies.new() -> Replies { Replies {} }

pub spec fn Replies.list_lines(self) -> Int { @reserved_list_lines + @extra_list_lines }

// Whether no line has been given back since `before`, and no more have been set aside.
pub spec fn Replies.is_unrenewed_since(self, before: Replies) -> Bool {
  @refusals >= before.refusals
    and @reserved_list_lines >= before.reserved_list_lines
    and @extra_list_lines >= before.extra_list_lines
    and @extra_allowed == before.extra_allowed
}

// ## Intervals

pub fn Replies.begin_interval(edit self) {
  claim @extra_allowed == 0

  @do_lists_sit_out = @reserved_list_lines > 0 and not @has_space_for_refusal()
  @refusals = 0
  @reserved_list_lines = 0
  @extra_list_lines = 0
  @extra_allowed = 0
  for edit list in @lists {
    list.is_new = false
    if list.progress is :writing { list.progress = :stuck }
  }
}

// Gives the open lists their share of the bytes that the due segments have left.
pub fn Replies.set_aside_extra_lines(edit self, left: Size) {
  proved require @extra_allowed == 0

  claim @has_share_of(left)

  reserved = if @do_lists_sit_out { 0 } else { max_reserved_for_lists }
  @extra_allowed = Int(min(max(@lines_left() - reserved, 0), left / 2 / line_size))
}

// **The lists' share** is half of what's left at most, and is less only if they need no more.
pub spec fn Replies.has_share_of(self, left: Int) -> Bool {
  needed = max(@lines_left() - if @do_lists_sit_out { 0 } else { 6 }, 0)
  2 * @extra_allowed * line_size <= left
    and @extra_allowed <= needed
    and (@extra_allowed == needed or 2 * (@extra_allowed + 1) * line_size > left)
}

fn Replies.lines_left(self) -> i128 { @lists.sum(list => i128(list.lines_left)) }

// ## Refusals

pub fn Replies.has_space_for_refusal(self) -> Bool {
  @refusals + @reserved_list_lines < reserved_lines
}

// Charges one refusal to this interval, or returns false if it has to wait for another.
pub fn Replies.charge_refusal(edit self) -> Bool {
  claim result == (old @refusals + old @reserved_list_lines < reserved_lines)
  claim @refusals == old @refusals + if result { 1 } else { 0 }

  if not @has_space_for_refusal() { return false }
  @refusals += 1
  true
}

// ## Lists

pub fn Replies.has_space_for_list(self) -> Bool {
  claim result == (@lists.size != 128)

  @lists.size < max_open_lists
}

// Puts a list with this many lines behind those that are open, or returns none if too many are.
pub fn Replies.open_list(edit self, lines: Size) -> ListId? {
  claim (result is not none) == (old self).has_space_for_list()
  claim @has_same_counts(old self)

  if not @has_space_for_list() { return none }
  id = ListId(@next_id)
  @next_id += 1
  @lists.push(OpenList { id, lines_left: lines })
  id
}

pub fn Replies.close_list(edit self, id: ListId) {
  claim @has_same_counts(old self)

  @lists.retain(list => list.id != id)
}

// Whether nothing has changed since `before` but which lists are open, and how far they've got.
pub spec fn Replies.has_same_counts(self, before: Replies) -> Bool {
  identical(self, Replies { ..before, lists: @lists, next_id: @next_id })
}

// The oldest list gets the next line, but a room that has stopped reading doesn't hold up the rest.
fn Replies.next_list(self) -> Size? {
  @lists.find_where(list => list.lines_left > 0 and list.progress is not :stuck)
}

fn Replies.has_reserved_list_line(self) -> Bool {
  not @do_lists_sit_out and @refusals + @reserved_list_lines < max_reserved_for_lists
}

// The extra lines are only for the lists that were open when they were set aside.
pub fn Replies.has_space_for_list_line(self, id: ListId) -> Bool {
  list = @lists[@next_list() else return false]
  list.id == id
    and (@has_reserved_list_line() or (not list.is_new and @extra_list_lines < @extra_allowed))
}

// Charges one line of a list to this interval, or returns false if it has to wait.
pub fn Replies.charge_list_line(edit self, id: ListId) -> Bool {
  claim result == (old self).has_space_for_list_line(id)
  claim if not result { identical(self, old self) }
  claim @list_lines() == (old self).list_lines() + if result { 1 } else { 0 }
  claim identical(self, Replies {
    ..old self,
    lists: @lists,
    reserved_list_lines: @reserved_list_lines,
    extra_list_lines: @extra_list_lines,
  })

  if not @has_space_for_list_line(id) { return false }
  if @has_reserved_list_line() { @reserved_list_lines += 1 } else { @extra_list_lines += 1 }
  edit list = @lists[@next_list() else panic("a list is in line")]
  list.lines_left -= 1
  list.progress = :writing
  true
}

// Records that the line which was last charged for a list has been written.
pub fn Replies.end_list_line(edit self, id: ListId) {
  claim @has_same_counts(old self)

  if edit @lists.first_where(list => list.id == id) is some(written) {
    written.progress = :between_lines
  }
}
