// The link as the connections share it, and the clock that begins each of its intervals.
import tasks
import ./blocks { Checked }
import ./link { Link }

pub shared port SharedLink = Link {
  admit,
  leave,
  has_class,
  is_waiting_to_start,
  is_pause_spent,
  is_complete,
  confirm,
  pause,
  resume,
  jump,
  next_piece,
  take_piece,
  is_damaged,
  mark_damaged,
  fall_back,
  has_space_for_refusal,
  charge_refusal,
  open_list,
  close_list,
  has_space_for_list_line,
  charge_list_line,
  end_list_line,
  has_space_for_started,
  begin_interval,
}

pub const interval_began = tasks.Notify.new()

// Woken whenever some bytes stop counting against the link.
pub const space_freed = tasks.Notify.new()

// Woken whenever a list that's waiting may be able to go on.
pub const lists_moved = tasks.Notify.new()

// The waits before any `wait_window` intervals in a row total `max_waiting` intervals at most.
const wait_window = 30
const max_waiting = 2

// Begins an interval at a steady pace, until it's canceled.
pub fn keep_time(interval: Duration) {
  var start = Clock.monotonic() + interval, recent_waits = List<Duration>()
  while wait_for_receipts(start, interval) {
    // If the server itself was held up, catching up would send several budgets at once. So the
    // rooms get a whole interval to take what's on its way, and the pace starts again from there.
    if Clock.monotonic() - start > interval / 4 {
      if not wait_for_receipts(Clock.monotonic() + interval, interval) { return }
      start = Clock.monotonic()
    }

    waited = wait_for_space(interval * max_waiting - recent_waits.sum(), interval)
    if tasks.is_canceled() { return }
    recent_waits.push(waited)
    if recent_waits.size == wait_window { _ = recent_waits.remove(0) }

    // Rooms share the blocks that one interval reads. Keeping them longer would fill the memory
    // with every large file that has been played.
    Checked.forget_blocks()
    SharedLink.begin_interval()
    lists_moved.wake_all()  // First, or a stream of refusals could take every line that's kept.
    interval_began.wake_all()

    // A budget needs its whole interval to cross the link, so only a small delay is made up.
    start = max(start + waited, Clock.monotonic() - interval / 40) + interval
  }
}

// Receipts pile up while the server is held up, and a room looks late until its own are read. So
// the time before rooms are judged ends with time to read them, which an earlier delay can't use
// up, and then a moment more, in case that time was held up too.
fn last_stages(interval: Duration) -> (Duration, Duration) { (interval / 40, interval / 400) }

// Sleeps until `end`, or returns false if it's canceled.
fn wait_for_receipts(end: MonotonicTime, interval: Duration) -> Bool {
  (reading_time, moment) = last_stages(interval)
  tasks.sleep(end - reading_time - moment - Clock.monotonic()) is :woke
    and tasks.sleep(reading_time) is :woke
    and tasks.sleep(moment) is :woke
}

// Waits until the classes that are playing all fit, but no more than `longest`. Returns how
// long it waited.
fn wait_for_space(longest: Duration, interval: Duration) -> Duration {
  if longest <= 0s or SharedLink.has_space_for_started() { return 0s }
  began = Clock.monotonic()
  (reading_time, moment) = last_stages(interval)
  var left = longest
  for later in [reading_time + moment, moment, 0s] {
    stage = max(left - later, 0s)
    if space_freed.wait_until(stage, () => SharedLink.has_space_for_started()) { break }
    left -= stage
  }

  Clock.monotonic() - began
}
