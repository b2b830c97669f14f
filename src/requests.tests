const north: TileId = (0, 1)
const south: TileId = (1, 0)

fn route(line: Int, time_left: Duration) -> Waiter {
  Waiter { deadline: Clock.monotonic() + time_left, line }
}

test "two routes share one call, which is wanted until both have left" {
  now = Clock.monotonic()
  (ann, bo) = (route(1, 1m), route(2, 2m))
  var requests = Requests.new()
  requests.join(north, ann)
  call = requests.start(now)
  requests.join(north, bo)
  expect requests.delay(now) == forever

  requests.leave(north, ann)
  expect requests.is_wanted(call)
  requests.leave(north, bo)
  expect not requests.is_wanted(call) and requests.is_empty()
}

test "a canceled call isn't mistaken for a later one for the same tile" {
  now = Clock.monotonic()
  (ann, bo) = (route(1, 1m), route(2, 2m))
  var requests = Requests.new()
  requests.join(north, ann)
  canceled = requests.start(now)
  requests.leave(north, ann)
  requests.join(north, bo)
  later = requests.start(now)
  expect not requests.is_wanted(canceled)
  expect requests.settle(later) == [bo] and requests.is_empty()
}

test "a request is as urgent as the most urgent route that's still waiting on it" {
  (urgent, usual, patient) = (route(3, 1s), route(2, 1m), route(1, 1h))
  var requests = Requests.new()
  requests.join(north, usual)
  requests.join(south, patient)
  requests.join(south, urgent)
  has_left = each(false, true)
  if has_left { requests.leave(south, urgent) }
  expect requests.start(Clock.monotonic()).tile == if has_left { north } else { south }
}

test "a request backs off for longer after each failure" {
  var now = Clock.monotonic(), requests = Requests.new()
  requests.join(north, route(1, 1h))
  for delay in [500ms, 1s, 2s, 4s, 8s, 16s, 30s, 30s] {
    call = requests.start(now)
    expect requests.retry(call, "down", now) == delay
    expect requests.delay(now) == delay
    now += delay
  }

  expect requests.last_failure(north) == "down"
}
