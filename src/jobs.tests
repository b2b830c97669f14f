fn parse_at_nine(text: Str, now: MonotonicTime) -> Job {
  parse(text, 7, time.parse("2027-03-01T09:00:00Z") else panic("it's a valid time"), now)
}

test "a deadline is a time, or a number of seconds from now" {
  now = Clock.monotonic()
  deadline = each(`"deadline":"2027-03-01T10:01:30+01:00"`, `"within":90`, `"within":90.0`)
  expect parse_at_nine(`{"id":"r","van":3,"stops":["a","b"],` + deadline + "}", now)
    == Job { line: 7, id: "r", stops: ["a", "b"], deadline: now + 90s }
}

test "a deadline may be long past or far off" {
  now = Clock.monotonic()
  past = parse_at_nine(`{"id":"r","stops":["a"],"deadline":"0001-01-01T00:00:00Z"}`, now)
  future = parse_at_nine(`{"id":"r","stops":["a"],"deadline":"9999-12-31T23:59:59Z"}`, now)
  expect past.deadline < now and future.deadline > now + 24h * 365 * 7000
}

test "a bad job is rejected under its id" {
  text = each(
    `{"id":"r","stops":["a"]}`,
    `{"id":"r","stops":["a"],"within":1,"deadline":"2027-03-01T10:00:00Z"}`,
    `{"id":"r","stops":["a"],"deadline":"tomorrow"}`,
    `{"id":"r","stops":["a"],"deadline":"2027-03-01T10:00:00"}`,
    `{"id":"r","stops":["a"],"within":1e99}`,
    `{"id":"r","stops":[],"within":1}`,
    `{"id":"r","stops":[""],"within":1}`,
  )
  expect parse_at_nine(text, Clock.monotonic()) fails Rejected { line: 7, id: some("r"), .. }
}
