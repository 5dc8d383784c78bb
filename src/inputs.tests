test "the limit on how far ahead a time may be is exact" {
  now = Moment.from_seconds(1_800_000_000)
  expect refuse_future("time", now + 300s, now) succeeds
  expect refuse_future("time", now + 300s + 1us, now) fails error.Error { status: 400, .. }
}
