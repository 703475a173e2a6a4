import ./protocol { no_limit }
import ./samples

// To a server that's held up while it sleeps, the clock seems to have jumped.
shared type StallingClock { lost: Duration = 0s }

StallingClock is Clock {
  forward now, monotonic_micros

  fn monotonic(self) -> MonotonicTime { Clock.monotonic() + @lost }
}

fn StallingClock.lose(edit self, time: Duration) { @lost += time }

// When each interval begins, if the server is held up for this long in the middle of each.
fn start_times(delays: [Duration]) -> List<Duration> {
  with Clock = StallingClock {}, SharedLink = Link(2048) {
    began = Clock.monotonic()
    tasks.cancel_when(
      () => delays.map(delay => {
        _ = interval_began.wait(forever)
        at = Clock.monotonic() - began
        _ = tasks.sleep(1s)
        Clock.lose(delay)
        at
      }),
      () => keep_time(2s),
    )
  }
}

// When each of the first four intervals begins, in tenths of a second, if the second is held up.
fn starts(held_up: Duration) -> List<Int> {
  start_times([held_up, 0s, 0s, 0s]).map(at => at.ms() / 100)
}

type DelayMs = Int where 0 <= it <= 5000

test "whatever the delays, a budget gets all but a fortieth of an interval to cross the link" (
  delays: List<DelayMs>,
) {
  times = start_times(delays.map(ms => Duration.from_ms(ms)))
  for at in 1..times.size { expect times[at] - times[at - 1] >= 1950ms }
}

test "small delays don't add up, and a longer one shifts the intervals after it" {
  expect starts(0s) == [20, 40, 60, 80]
  expect start_times(List.filled(100, 50ms) + [0s, 0s]).last() == 204s
  expect starts(400ms) == [20, 44, 63, 83]
}

test "after a delay of over a quarter of an interval, it waits one more, and never catches up" {
  expect starts(600ms) == [20, 66, 86, 106]
  expect starts(7s) == [20, 130, 150, 170]
}

// When each interval begins, if it has a new room that fills the link, and confirms nothing until
// this long after.
fn start_times_with_late_rooms(lapses: [Duration]) -> List<Duration> {
  with SharedLink = Link(2048) {
    began = Clock.monotonic()
    lesson = samples.lesson([[(896, 50)], [(896, 50)]])
    tasks.cancel_when(
      () => {
        var times = List<Duration>()
        for lapse in lapses {
          id = SharedLink.admit(lesson, 0, no_limit) else panic("the link is empty")
          _ = interval_began.wait_until(forever, () => not SharedLink.is_waiting_to_start(id))
          times.push(Clock.monotonic() - began)
          if interval_began.wait(lapse) is :woke { times.push(Clock.monotonic() - began) }
          SharedLink.leave(id)
          space_freed.wake_all()
        }

        times
      },
      () => keep_time(2s),
    )
  }
}

test "however rooms behave, the waits before thirty intervals in a row total two intervals at most" (
  pattern: [DelayMs; 7],
  scale: u8,
) {
  lapses = List.filled_by(80, at => 2s + Duration.from_ms(pattern[at % 7]) / (1 + Int(scale)))
  times = start_times_with_late_rooms(lapses)
  for at in 1..times.size { expect times[at] - times[at - 1] >= 2s }

  for at in 30..times.size { expect times[at] - times[at - 30] <= 2s * 32 }
}
