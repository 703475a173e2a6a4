// The link as the connections share it, and the clock that begins each of its intervals.
import tasks
import ./link { Link }

pub shared port Line = Link {
  admit,
  leave,
  is_playing,
  is_waiting_to_start,
  is_complete,
  confirm,
  take_piece,
  has_space_for_refusal,
  charge_refusal,
  begin_interval,
}

pub const interval_began = tasks.Notify.new()

// Begins an interval at a steady pace, until it's canceled.
pub fn keep_time(interval: Duration) {
  var start = Clock.monotonic() + interval
  while wait_for_receipts(start, interval) {
    // If the server itself was held up, catching up would send several budgets at once. So the
    // rooms get a whole interval to take what's on its way, and the pace starts again from there.
    if Clock.monotonic() - start > interval / 4 {
      if not wait_for_receipts(Clock.monotonic() + interval, interval) { return }
      start = Clock.monotonic()
    }

    Line.begin_interval()
    interval_began.wake_all()

    // A budget needs its whole interval to cross the link, so only a small delay is made up.
    start = max(start, Clock.monotonic() - interval / 40) + interval
  }
}

// Sleeps until `end`, or returns false if it's canceled. Receipts pile up while the server is held
// up, and a room looks late until its own are read. So the sleep ends with time to read them, which
// an earlier delay can't use up, and then a moment more, in case that time was held up too.
fn wait_for_receipts(end: MonotonicTime, interval: Duration) -> Bool {
  reading_time = interval / 40
  moment = interval / 400
  tasks.sleep(end - reading_time - moment - Clock.monotonic()) is :woke
    and tasks.sleep(reading_time) is :woke
    and tasks.sleep(moment) is :woke
}
