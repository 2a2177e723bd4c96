test "a message is old once its days have fully passed" {
  now = Moment.from_seconds(1_800_000_000)
  expect is_older_than(2, now - 48h - 1us, now) and not is_older_than(2, now - 48h, now)
  expect not is_older_than(0, now + 1h, now) and not is_older_than(1 << 50, Moment.epoch(), now)
}
