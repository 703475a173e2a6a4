// To a server that's held up while it sleeps, the clock seems to have jumped.
shared type StallingClock { lost: Duration = 0s }

StallingClock is Clock {
  forward now, monotonic_micros

  fn monotonic(self) -> MonotonicTime { Clock.monotonic() + @lost }
}

fn StallingClock.lose(edit self, time: Duration) { @lost += time }

// When each of the first four intervals begins, in tenths of a second, if the second is held up.
fn starts(held_up: Duration) -> List<Int> {
  with Clock = StallingClock {}, Line = Link(2048) {
    began = Clock.monotonic()
    tasks.cancel_when(
      () => List.filled_by(4, i => {
        _ = interval_began.wait(forever)
        at = (Clock.monotonic() - began).ms() / 100
        if i == 0 {
          _ = tasks.sleep(1s)
          Clock.lose(held_up)
        }

        at
      }),
      () => keep_time(2s),
    )
  }
}

test "a short delay doesn't shift the intervals after it" {
  expect starts(0s) == [20, 40, 60, 80]
  expect starts(400ms) == [20, 44, 60, 80]
}

test "after a delay of over a quarter of an interval, it waits one more, and never catches up" {
  expect starts(600ms) == [20, 66, 86, 106]
  expect starts(7s) == [20, 130, 150, 170]
}
