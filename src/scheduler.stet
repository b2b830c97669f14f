// All of the decisions: which call is next, and how each route ends. Nothing here waits or reads
// the clock, so the caller passes the time, which mustn't go backward.
import json
import ./blocks { BlockSize, Blocks, Partners, TileId }
import ./jobs { Job, Rejected, Report }
import ./provider { Outcome }
import ./quotas { Quota, Quotas }
import ./requests { CallId, Requests, Waiter }
import ./routes { Delivery, Routes, Verdict }
import ./tables { Answer, Tile }

pub type Scheduler {
  routes: Routes = Routes.new(),
  uncut: Deque<(Waiter, Partners)> = Deque(),
  blocks: Blocks,
  requests: Requests = Requests.new(),
  quotas: Quotas,
  expects_jobs: Bool = true,
  calls_running: Size = 0,
  grace_ends: MonotonicTime? = none,  // This is set once the scheduler has been told to stop.
}
  // It keeps the quotas that it was given, and they count just the calls that it hands out.
  claim every method { @quotas.limits == old @quotas.limits }
  claim every method { @quotas.paused_until >= old @quotas.paused_until }
  claim every pub method except [next_call] { @quotas.starts == old @quotas.starts }
  claim every pub method except [end_call] { @quotas.ends == old @quotas.ends }
  claim @calls_running == @quotas.starts.size - @quotas.ends.size

  // Jobs only come in by `admit` and `reject`, and reports only go out by `take_report`.
  claim every pub method except [admit] { @routes.added == old @routes.added }
  claim every pub method except [admit, reject] { @routes.lines == old @routes.lines }
  claim every pub method except [take_report] { @routes.taken == old @routes.taken }

  // Answers only come in by `end_call`.
  claim every pub method except [end_call] { @routes.deliveries == old @routes.deliveries }

  // A request's waiters are exactly the open routes that still need its tile.
  claim every tile: TileId, waiter: Waiter {
    @requests.has_waiter(tile, waiter) == @routes.needs(waiter, tile)
  }

  // Whatever else happens, a call stays wanted for as long as any route needs its tile.
  claim every pub method except [end_call] {
    every call: CallId { @keeps_call(old self, call) }
  }

  claim every pub method { @requests.revives_no_call(old @requests) }

  // Only its cut, time and the end of a call affect a route that's open.
  claim every pub method except [cut_next, advance, next_call, end_call] {
    every waiter: Waiter {
      if (old @routes.open).has(waiter) { @routes.is_unchanged(old @routes, waiter) }
    }
  }

  claim every method except [stop] { @grace_ends == old @grace_ends }

spec fn Scheduler.keeps_call(self, before: Scheduler, call: CallId) -> Bool {
  every waiter: Waiter {
    if before.is_wanted(call) and @routes.needs(waiter, call.tile) { @is_wanted(call) }
  }
}

// Whether a route's time is up, by its deadline or because a stop has run its course.
spec fn Scheduler.is_due(self, waiter: Waiter, now: MonotonicTime) -> Bool {
  waiter.deadline <= now or (@grace_ends is some(end) and (end <= now or @calls_running == 0))
}

pub data Call { id: CallId, tile: Tile }
pub type Turn = call(Call) | wait(Duration)

pub fn Scheduler.new(tile_size: BlockSize, limits: [Quota]) -> Scheduler {
  claim result.quotas.limits == limits and result.quotas.starts == []
  claim result.routes.lines == [] and result.routes.taken == []
  claim result.routes.added == [] and result.routes.deliveries == []

  Scheduler { blocks: Blocks.new(tile_size), quotas: Quotas.new(limits) }
}

// Opens a route for each job, for `cut_next` to cut into tiles. Jobs that are admitted together are
// cut with each other in mind, so they share more tiles.
pub fn Scheduler.admit(edit self, batch: [Job]) {
  claim @routes.added == old @routes.added + batch
  claim @routes.lines == old @routes.lines + batch.map(job => job.line)
  claim every job in batch {
    @routes.open.has(Waiter { deadline: job.deadline, line: job.line })
  }

  partners = blocks.find_partners(batch.map(job => job.stops))
  for at, job in batch { @open(job, partners[at]) }
}

fn Scheduler.open(edit self, job: Job, take partners: Partners) {
  claim every call: CallId { @is_wanted(call) == (old self).is_wanted(call) }
  claim every waiter: Waiter {
    if (old @routes.open).has(waiter) { @routes.is_unchanged(old @routes, waiter) }
  }

  @routes.add(job)
  @uncut.push_back((routes.waiter_for(job), partners))
}

// Cuts one route into tiles, or returns false if none is left. A whole batch can take many seconds,
// so it's done a route at a time, with deadlines and a stop seen to in between.
pub fn Scheduler.cut_next(edit self) -> Bool {
  claim every call: CallId { @is_wanted(call) == (old self).is_wanted(call) }
  claim every waiter: Waiter { @routes.open.has(waiter) == (old @routes.open).has(waiter) }

  // A route that's waiting for a tile is left alone.
  claim every waiter: Waiter, tile: TileId {
    if (old @routes).needs(waiter, tile) { @routes.is_unchanged(old @routes, waiter) }
  }

  (waiter, partners) = @uncut.pop_front() else return false
  if @routes.open.has(waiter) {
    cut = @blocks.cut(@routes.get(waiter).times.stops, partners)
    pending = Set.of(blocks.tiles_of(cut))
    @requests.join_all(pending, waiter)
    @routes.set_tiles(waiter, cut, pending)
  }

  true
}

pub fn Scheduler.reject(edit self, take rejected: Rejected) {
  claim @routes.lines == old @routes.lines + [old rejected.line]

  @routes.reject(rejected)
}

pub fn Scheduler.end_input(edit self) { @expects_jobs = false }

// Starts no more calls, and gives those that are under way until `grace_ends` to finish.
pub fn Scheduler.stop(edit self, grace_ends: MonotonicTime) {
  claim @grace_ends == grace_ends

  @grace_ends = grace_ends
}

// Whether every job there will ever be has ended, and its report has been taken.
pub fn Scheduler.is_finished(self) -> Bool {
  claim if result { not @expects_jobs }
  claim if result {
    every line: Int {
      @routes.taken.count(report => report.line() == line) == @routes.lines.count_of(line)
    }
  }

  not @expects_jobs and @routes.is_empty()
}

// Ends the routes whose time is up.
pub fn Scheduler.advance(edit self, now: MonotonicTime) {
  claim every waiter: Waiter {
    if @is_due(waiter, now) {
      not @routes.open.has(waiter)
    } else {
      @routes.is_unchanged(old @routes, waiter)
    }
  }

  claim every call: CallId {
    if @is_wanted(call) { (old self).is_wanted(call) }
  }

  while @routes.most_urgent() is some(waiter) and waiter.deadline <= now {
    @end(waiter, :expired(@last_failure(waiter)))
  }

  if @grace_ends is some(end) and (end <= now or @calls_running == 0) {
    while @routes.most_urgent() is some(waiter) { @end(waiter, :stopped(@last_failure(waiter))) }
  }
}

// Returns how long it is until `advance` has something to do.
pub fn Scheduler.time_to_next_deadline(self, now: MonotonicTime) -> Duration {
  claim every waiter: Waiter {
    if @routes.open.has(waiter) {
      result <= waiter.deadline - now and if @grace_ends is some(end) { result <= end - now }
    }
  }

  waiter = @routes.most_urgent() else return forever
  min(waiter.deadline, @grace_ends else waiter.deadline) - now
}

// Starts a call, or says how long to wait if nothing else happens. Pass each call to `end_call`.
pub fn Scheduler.next_call(edit self, now: MonotonicTime) -> Turn {
  // First attempts and retries alike only start here, and only once the quotas have counted them.
  claim if result is :call(_) { Quotas.try_start returned true }
  claim @quotas.starts == old @quotas.starts + if result is :call(_) { [now] } else { [] }
  claim if result is :call(_) { now >= @quotas.paused_until }
  claim if (old @grace_ends) is not none { result is :wait(_) }

  // A call is for a tile that a route needs, and that no call is being made for.
  claim if result is :call(call) {
    @is_wanted(call.id)
      and every other: CallId {
        if @is_wanted(other) and other.tile == call.id.tile { other == call.id }
      }
      and not (old self).is_wanted(call.id)
  }

  claim every waiter: Waiter {
    @is_due(waiter, now) or @routes.is_unchanged(old @routes, waiter)
  }

  if @grace_ends is not none { return :wait(forever) }

  // A route that isn't cut yet may be the most urgent, or may be about to share a tile.
  if not @uncut.is_empty() { return :wait(forever) }

  @advance(now)
  delay = @requests.delay(now)
  if delay > 0s { return :wait(delay) }
  if not @quotas.try_start(now) { return :wait(@quotas.delay(now)) }

  id = @requests.start(now)
  @calls_running += 1
  :call(Call { id, tile: @blocks.tile(id.tile) })
}

pub fn Scheduler.is_wanted(self, call: CallId) -> Bool {
  claim if result {
    any waiter: Waiter { @routes.needs(waiter, call.tile) }
  }

  @requests.is_wanted(call)
}

pub fn Scheduler.end_call(edit self, call: CallId, outcome: Outcome, now: MonotonicTime) {
  claim @quotas.ends == old @quotas.ends + [now]
  claim if outcome is :busy(_, pause) { @quotas.paused_until >= now + pause }
  claim not @is_wanted(call)
  claim every other: CallId { other == call or @keeps_call(old self, other) }

  // It only affects the routes that were waiting on this call, and only if it won't be retried.
  claim every waiter: Waiter {
    is_served = (old self).is_wanted(call)
      and (old @routes).needs(waiter, call.tile)
      and outcome is :answered(_) | :refused(_)
    is_served or (old self).is_due(waiter, now) or @routes.is_unchanged(old @routes, waiter)
  }

  // Its answer only goes to routes that needed its tile, and whose deadlines haven't passed.
  claim (old @routes.deliveries).is_prefix_of(@routes.deliveries)
  claim every given in @routes.deliveries[(old @routes.deliveries).size..] {
    outcome is :answered(answer) and given.answer == answer and any waiter: Waiter {
      waiter.line == given.line and waiter.deadline > now and (old @routes).needs(waiter, call.tile)
    }
  }

  // Those that stay open still need all of their other tiles.
  claim every waiter: Waiter, tile: TileId {
    if @routes.open.has(waiter) and tile != call.tile {
      @routes.needs(waiter, tile) == (old @routes).needs(waiter, tile)
    }
  }

  @advance(now)
  @calls_running -= 1
  @quotas.end(now)
  if outcome is :busy(_, pause) { @quotas.pause_until(now + pause) }
  if not @requests.is_wanted(call) { return }

  match outcome {
    :failed(reason) | :busy(reason, _) => _ = @requests.retry(call, reason, now)
    :answered(answer) => {
      waiters = @settle(call)

      // These are the routes that get the answer. Any that were late have just expired.
      prove every waiter in waiters {
        waiter.deadline > now and (old @routes).needs(waiter, call.tile)
      }

      @deliver_all(waiters, answer)
    }
    :refused(reason) => @fail_all(@settle(call), reason)
  }
}

pub fn Scheduler.take_report(edit self) -> Report? {
  claim (result is none) == (old @routes.reports).is_empty()
  claim @routes.taken == old @routes.taken + if result is some(report) { [report] } else { [] }
  claim if result is some(report) {
    routes.is_truthful(report, @routes.added, @routes.deliveries)
  }

  @routes.take_report()
}

fn Scheduler.settle(edit self, call: CallId) -> List<Waiter> {
  claim every waiter: Waiter { result.has(waiter) == (old @routes).needs(waiter, call.tile) }
  claim every waiter: Waiter {
    result.has(waiter) or @routes.is_unchanged(old @routes, waiter)
  }

  claim every waiter: Waiter, tile: TileId {
    @routes.needs(waiter, tile) == ((old @routes).needs(waiter, tile) and tile != call.tile)
  }

  claim every other: CallId {
    @is_wanted(other) == ((old self).is_wanted(other) and other != call)
  }

  waiters = @requests.settle(call)
  @routes.stop_waiting(waiters, call.tile)
  waiters
}

// Whether, since `before`, only these routes have changed, and each of them has either ended or
// still needs what it did.
spec fn Scheduler.has_only_served(self, before: Scheduler, waiters: [Waiter]) -> Bool {
  (every waiter: Waiter {
    waiters.has(waiter) or @routes.is_unchanged(before.routes, waiter)
  })
    and every waiter: Waiter, tile: TileId {
      @routes.needs(waiter, tile)
        == (@routes.open.has(waiter) and before.routes.needs(waiter, tile))
    }
    and every call: CallId {
      @keeps_call(before, call) and if @is_wanted(call) { before.is_wanted(call) }
    }
}

fn Scheduler.deliver_all(edit self, waiters: [Waiter], answer: Answer) {
  claim @has_only_served(old self, waiters)
  claim @routes.deliveries
    == old @routes.deliveries + waiters.map(waiter => Delivery { line: waiter.line, answer })

  for waiter in waiters { @deliver(waiter, answer) }
}

fn Scheduler.fail_all(edit self, waiters: [Waiter], reason: Str) {
  claim @has_only_served(old self, waiters)

  for waiter in waiters { @end(waiter, :failed(reason)) }
}

fn Scheduler.deliver(edit self, waiter: Waiter, answer: Answer) {
  claim @has_only_served(old self, [waiter])

  @routes.record(waiter, answer)
  route = @routes.get(waiter)
  if answer.gap_among(route.times.stops) is some((origin, destination)) {
    reason = "the provider has no time from {json.quote(origin)} to {json.quote(destination)}"
    @end(waiter, :failed(reason))
  } else if route.pending.is_empty() {
    @end(waiter, :complete)
  }
}

fn Scheduler.end(edit self, waiter: Waiter, verdict: Verdict) {
  claim not @routes.open.has(waiter)
  claim every other: Waiter { other == waiter or @routes.is_unchanged(old @routes, other) }
  claim every call: CallId { @keeps_call(old self, call) }
  claim every call: CallId {
    if @is_wanted(call) { (old self).is_wanted(call) }
  }

  route = @routes.end(waiter, verdict)
  @requests.leave_all(route.pending, waiter)
  @blocks.release(route.blocks)
}

// Returns why a call for one of the route's pending tiles failed, if any has.
fn Scheduler.last_failure(self, waiter: Waiter) -> Text? {
  for tile in @routes.get(waiter).pending {
    if @requests.last_failure(tile) is some(reason) { return reason }
  }

  none
}
