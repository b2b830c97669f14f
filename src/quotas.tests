test "a quota is a number of calls and a period" {
  expect Quota.read("10/1s") == Quota { calls: 10, period: 1s }
  expect Quota.read("5000/1d") == Quota { calls: 5000, period: 24h }
  expect Quota.read(each("", "10", "10/", "0/1s", "-1/1s", "1/0s", "1/-1s", "x/1s")) is none
}

test "a slot is free a whole period after its call has ended" {
  start = Clock.monotonic()
  var quotas = Quotas.new([Quota { calls: 2, period: 10s }])
  expect quotas.try_start(start) and quotas.try_start(start)
  expect quotas.delay(start + 1h) == forever

  quotas.end(start + 3s)
  expect quotas.delay(start + 3s) == 10s
  expect not quotas.try_start(start + 13s - 1us)
  expect quotas.try_start(start + 13s)
  expect not quotas.try_start(start + 13s)
}

test "the strictest quota decides, and a refused call uses up none of the others" {
  start = Clock.monotonic()
  var quotas = Quotas.new([Quota { calls: 2, period: 1m }, Quota { calls: 1, period: 1s }])
  expect quotas.try_start(start)
  quotas.end(start)
  expect not quotas.try_start(start)
  expect quotas.try_start(start + 1s)
  quotas.end(start + 1s)
  expect quotas.delay(start + 2s) == 58s
}

test "a pause holds every call back, and a later one doesn't shorten it" {
  start = Clock.monotonic()
  var quotas = Quotas.new([Quota { calls: 9, period: 1s }])
  quotas.pause_until(start + 30s)
  quotas.pause_until(start + 5s)
  expect not quotas.try_start(start + 29s)
  expect quotas.try_start(start + 30s)
}

test "every quota, and what it has counted, outlasts a pause" {
  start = Clock.monotonic()
  var limits = List.filled(4, Quota { calls: 9, period: 1s })
  limits[each(0..4)] = Quota { calls: 1, period: 1h }
  var quotas = Quotas.new(limits)
  expect quotas.try_start(start)
  quotas.end(start)
  quotas.pause_until(start + 1m)
  expect quotas.delay(start + 1m) == 59m
}
