// The stretch of time that `--since` selects.

// With no `since`, it's all of time.
pub data Period { since: Duration?, now: Moment }

// It has no end, so setting the clock back hides nothing.
pub fn Period.has(self, time: Moment) -> Bool {
  claim result == not @is_after(time)

  limit = @since else return true
  @now - time <= limit
}

// Whether a time is more than `since` ago.
pub spec fn Period.is_after(self, time: Moment) -> Bool {
  @since is some(limit) and time.micros() + limit.micros() < @now.micros()
}

test "a period has its first moment and the future, and nothing earlier" {
  now = Moment.epoch() + 1000h
  last_hour = Period { since: 1h, now }
  expect last_hour.has(each(now - 1h, now, now + 1000h))
  expect not last_hour.has(now - 1h - 1us)
  expect Period { since: 0s, now }.has(now) and not Period { since: 0s, now }.has(now - 1us)
  expect Period { since: each(none, some(forever)), now }.has(Moment.epoch())
}
