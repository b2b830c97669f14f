// Limits on how fast the provider is called.
//
// The provider counts a call when it arrives, which may be at any time between its start and its
// end. So a call holds one of a quota's slots from its start until a whole period after its end.
// std's rate limiters count from the start, which lets calls that were delayed arrive in a burst.
import time

// At most `calls` calls in any stretch of time as long as `period`.
pub data Quota { calls: Int, period: Duration } where calls >= 1 and period > 0s

pub Quota is Shown {
  fn text(self) -> Text { "{@calls}/{@period}" }
}

pub Quota is FromText {
  misfit = "must be a number of calls and a period, such as 10/1s"

  fn read(text: Str) -> Quota? {
    (count, rest) = text.cut('/')
    calls = try count.to_int()
    period = try time.parse_duration(try rest)
    if calls >= 1 and period > 0s { Quota { calls, period } } else { none }
  }
}

// Whether calls that started and ended at these times, each list in order of time, kept the quota.
pub spec fn Quota.is_kept_by(self, starts: [MonotonicTime], ends: [MonotonicTime]) -> Bool {
  // No period has more starts than it allows.
  is_spread_out = every last in 0..starts.size {
    every first in 0..last {
      if starts[last] - starts[first] < @period { last - first + 1 <= @calls }
    }
  }

  // Nor can it have more arrivals. When a call starts, all but fewer than `calls` of the earlier
  // ones have been over for a whole period.
  is_spread_out and every i in @calls..starts.size {
    i - @calls < ends.size and starts[i] - ends[i - @calls] >= @period
  }
}

spec fn is_in_order(times: [MonotonicTime]) -> Bool {
  every later in 0..times.size {
    every earlier in 0..later { times[earlier] <= times[later] }
  }
}

// The slots of one quota. `resting` has the end of each call whose slot hasn't been used again.
type Meter {
  quota: Quota,
  unused: Int,
  running: Int = 0,
  resting: Deque<MonotonicTime> = Deque(),
  latest: MonotonicTime = MonotonicTime.distant_past(),
  starts: ProofOnly<List<MonotonicTime>> = proof_only([]),
  ends: ProofOnly<List<MonotonicTime>> = proof_only([]),
}
  claim @unused == max(@quota.calls - @starts.size, 0)
  claim @running >= 0 and @running == @starts.size - @ends.size
  claim @unused + @running + @resting.size == @quota.calls
  claim @resting.size <= @ends.size
  claim every i in 0..@resting.size { @resting[i] == @ends[@ends.size - @resting.size + i] }
  claim every start in @starts { start <= @latest }
  claim every end in @ends { end <= @latest }
  claim is_in_order(@starts) and is_in_order(@ends)
  claim every i in 0..@ends.size { @starts[i] <= @ends[i] }

  // A slot rests for a whole period between one call's end and the next one's start.
  claim every i in @quota.calls..@starts.size {
    @starts[i] - @ends[i - @quota.calls] >= @quota.period
  }

  // No period ever has more starts than the quota allows.
  claim every i in @quota.calls..@starts.size {
    @starts[i] - @starts[i - @quota.calls] >= @quota.period
  }

// Returns how long it is until a slot is free, if no call ends meanwhile.
fn Meter.delay(self, now: MonotonicTime) -> Duration {
  if @unused > 0 { return 0s }
  ended = @resting.first() else return forever
  max(@quota.period - (now - ended), 0s)
}

fn Meter.start(edit self, now: MonotonicTime) {
  require now >= @latest
  proved require @delay(now) == 0s
  claim @starts == old @starts + [now] and @ends == old @ends and @quota == old @quota

  if @unused > 0 { @unused -= 1 } else { @resting.pop_front() }
  @running += 1
  @latest = now
  @starts = proof_only(@starts + [now])
}

fn Meter.end(edit self, now: MonotonicTime) {
  require now >= @latest and @running > 0
  claim @ends == old @ends + [now] and @starts == old @starts and @quota == old @quota

  @running -= 1
  @resting.push_back(now)
  @latest = now
  @ends = proof_only(@ends + [now])
}

// All of the user's quotas, and any pause that the provider has asked for. `starts` and `ends` have
// the times of every call so far.
pub type Quotas {
  meters: List<Meter>,
  pub readonly paused_until: MonotonicTime = MonotonicTime.distant_past(),
  pub readonly limits: ProofOnly<List<Quota>>,
  pub readonly starts: ProofOnly<List<MonotonicTime>> = proof_only([]),
  pub readonly ends: ProofOnly<List<MonotonicTime>> = proof_only([]),
}
  // Each of the user's quotas has a meter, which has counted every call.
  claim @meters.size == @limits.size
  claim every i, meter in @meters {
    meter.quota == @limits[i] and meter.starts == @starts and meter.ends == @ends
  }

  claim every quota in @limits { quota.is_kept_by(@starts, @ends) }

  // Nothing drops a quota, forgets a call or shortens a pause.
  claim every method {
    @limits == old @limits and @paused_until >= old @paused_until
  }
  claim every method except [try_start] { @starts == old @starts }
  claim every method except [end] { @ends == old @ends }

pub fn Quotas.new(quotas: [Quota]) -> Quotas {
  claim result.meters.map(meter => meter.quota) == quotas
  claim result.limits == quotas and result.starts == [] and result.ends == []

  meters = quotas.map(quota => Meter { quota, unused: quota.calls })
  Quotas { meters, limits: proof_only(quotas) }
}

// Returns how long it is until a call may start, if none ends meanwhile.
pub fn Quotas.delay(self, now: MonotonicTime) -> Duration {
  claim (result == 0s) == (now >= @paused_until and @meters.all(meter => meter.delay(now) == 0s))

  var longest = max(@paused_until - now, 0s)
  for meter in @meters { longest = max(longest, meter.delay(now)) }
  longest
}

// Counts a call against every quota, or returns false if it may not start yet.
pub fn Quotas.try_start(edit self, now: MonotonicTime) -> Bool {
  claim result == ((old self).delay(now) == 0s)
  claim @meters.size == (old @meters).size
  claim if result {
    every i, meter in @meters {
      meter.quota == (old @meters)[i].quota and meter.starts == (old @meters)[i].starts + [now]
    }
  }

  claim @starts == if result { old @starts + [now] } else { old @starts }
  claim if result { now >= @paused_until }

  if @delay(now) > 0s { return false }
  for edit meter in @meters { meter.start(now) }
  @starts = proof_only(@starts + [now])
  true
}

// Call this once for each call that started, however it ended.
pub fn Quotas.end(edit self, now: MonotonicTime) {
  claim @ends == old @ends + [now]

  for edit meter in @meters { meter.end(now) }
  @ends = proof_only(@ends + [now])
}

pub fn Quotas.pause_until(edit self, end: MonotonicTime) {
  claim @paused_until >= end

  @paused_until = max(@paused_until, end)
}
