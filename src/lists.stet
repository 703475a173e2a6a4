// The lists that are open, and which of them gets the next line.
must only panic explicitly

const max_open = 128

pub type ListId = distinct Int

// A list is stuck if an interval has begun while one of its lines was still being written.
type Progress = between_lines | writing | stuck

pub type OpenList {
  id: ListId,
  lines_left: Size,
  pub readonly is_new: Bool = true,  // It was asked for in this interval.
  progress: Progress = :between_lines,
}

pub type Lists {
  open: List<OpenList> = [],  // From the oldest to the newest.
  next_id: Int = 0,
}
  // Each holds a connection, so there mustn't be enough to keep classes out.
  claim @open.size <= 128

pub fn Lists.new() -> Lists { Lists {} }

pub fn Lists.is_full(self) -> Bool {
  claim result == (@open.size == 128)

  @open.size >= max_open
}

pub fn Lists.add(edit self, lines: Size) -> ListId? {
  claim (result is none) == (old self).is_full()

  if @is_full() { return none }
  id = ListId(@next_id)
  @next_id += 1
  @open.push(OpenList { id, lines_left: lines })
  id
}

pub fn Lists.remove(edit self, id: ListId) { @open.retain(list => list.id != id) }

pub fn Lists.lines_left(self) -> i128 { @open.sum(list => i128(list.lines_left)) }

// A room that has stopped reading doesn't hold up the lists behind it.
fn Lists.first_in_line(self) -> Size? {
  @open.find_where(list => list.lines_left > 0 and list.progress is not :stuck)
}

// Returns the list if the next line is its own.
pub fn Lists.if_next(self, id: ListId) -> OpenList? {
  list = @open[try @first_in_line()]
  if list.id == id { list } else { none }
}

// Records that the next line is being written.
pub fn Lists.begin_line(edit self) {
  edit list = @open[@first_in_line() else panic("a list is in line")]
  list.lines_left -= 1
  list.progress = :writing
}

pub fn Lists.end_line(edit self, id: ListId) {
  if edit @open.first_where(list => list.id == id) is some(written) {
    written.progress = :between_lines
  }
}

pub fn Lists.begin_interval(edit self) {
  for edit list in @open {
    list.is_new = false
    if list.progress is :writing { list.progress = :stuck }
  }
}
