// Times a wait that nothing may stretch. The date can be set back, and the monotonic clock can stop
// while the machine sleeps, so it goes by whichever has moved more.

pub data Reading { date: Moment, ticks: MonotonicTime }

pub fn now() -> Reading { Reading { date: Clock.now(), ticks: Clock.monotonic() } }

pub fn Reading.since(self, start: Reading) -> Duration {
  max(@date - start.date, @ticks - start.ticks)
}
