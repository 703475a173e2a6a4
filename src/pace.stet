// The link as the connections share it, and the clock that begins each of its intervals.
import tasks
import ./link { Link }

pub shared port Line = Link {
  admit,
  leave,
  is_playing,
  is_waiting_to_start,
  is_complete,
  confirm,
  take_piece,
  charge_refusal,
  begin_interval,
}

pub const interval_began = tasks.Notify.new()

// Begins an interval at a steady pace, until it's canceled.
pub fn keep_time(interval: Duration) {
  var start = Clock.monotonic() + interval
  while tasks.sleep(start - Clock.monotonic()) is :woke {
    // If the server itself was held up, catching up would send several budgets at once. So the
    // rooms get a whole interval to take what's on its way, and the pace starts again from there.
    if Clock.monotonic() - start > interval / 4 {
      if tasks.sleep(interval) is not :woke { return }
      start = Clock.monotonic()
    }

    Line.begin_interval()
    interval_began.wake_all()
    start += interval
  }
}
