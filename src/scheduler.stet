// All of the decisions: which call is next, and how each route ends. Nothing here waits or reads
// the clock, so the caller passes the time, which mustn't go backward.
import json
import ./blocks { BlockSize, Blocks, Partners }
import ./jobs { Job, Rejected, Report }
import ./provider { Outcome }
import ./quotas { Quota, Quotas }
import ./requests { CallId, Requests, Waiter }
import ./routes { Verdict, Routes }
import ./tables { Answer, Tile }

pub type Scheduler {
  routes: Routes = Routes.new(),
  blocks: Blocks,
  requests: Requests = Requests.new(),
  quotas: Quotas,
  expects_jobs: Bool = true,
  calls_running: Size = 0,
  grace_ends: MonotonicTime? = none,  // This is set once the scheduler has been told to stop.
}
  // It keeps the quotas that it was given, and they count just the calls that it hands out.
  claim every method { @quotas.limits == old @quotas.limits }
  claim every method { @quotas.paused_until >= old @quotas.paused_until }
  claim every pub method except [next_call] { @quotas.starts == old @quotas.starts }
  claim every pub method except [end_call] { @quotas.ends == old @quotas.ends }
  claim @calls_running == @quotas.starts.size - @quotas.ends.size

  // Jobs only come in by `admit` and `reject`, and reports only go out by `take_report`.
  claim every pub method except [admit, reject] { @routes.lines == old @routes.lines }
  claim every pub method except [take_report] { @routes.taken == old @routes.taken }

pub data Call { id: CallId, tile: Tile }
pub type Turn = call(Call) | wait(Duration)

pub fn Scheduler.new(tile_size: BlockSize, limits: [Quota]) -> Scheduler {
  claim result.quotas.limits == limits and result.quotas.starts == []
  claim result.routes.lines == [] and result.routes.taken == []

  Scheduler { blocks: Blocks.new(tile_size), quotas: Quotas.new(limits) }
}

// Jobs that are admitted together are cut with each other in mind, so they share more tiles.
pub fn Scheduler.admit(edit self, batch: [Job]) {
  claim @routes.lines == old @routes.lines + batch.map(job => job.line)

  partners = blocks.find_partners(batch.map(job => job.stops))
  for at, job in batch { @open(job, partners[at]) }
}

fn Scheduler.open(edit self, job: Job, partners: Partners) {
  waiter = routes.waiter_for(job)
  cut = @blocks.cut(job.stops, partners)
  pending = Set.of(blocks.tiles_of(cut))
  for tile in pending { @requests.join(tile, waiter) }
  @routes.add(job, cut, pending)
}

pub fn Scheduler.reject(edit self, take rejected: Rejected) {
  claim @routes.lines == old @routes.lines + [old rejected.line]

  @routes.reject(rejected)
}

pub fn Scheduler.end_input(edit self) { @expects_jobs = false }

// Starts no more calls, and gives those that are under way until `grace_ends` to finish.
pub fn Scheduler.stop(edit self, grace_ends: MonotonicTime) { @grace_ends = grace_ends }

// Whether every job there will ever be has ended, and its report has been taken.
pub fn Scheduler.is_finished(self) -> Bool {
  claim if result {
    every line: Int {
      @routes.taken.count(report => report.line() == line) == @routes.lines.count_of(line)
    }
  }

  not @expects_jobs and @routes.is_empty()
}

// Ends the routes whose time is up.
pub fn Scheduler.advance(edit self, now: MonotonicTime) {
  while @routes.most_urgent() is some(waiter) and waiter.deadline <= now {
    @end(waiter, :expired(@last_failure(waiter)))
  }

  if @grace_ends is some(end) and (end <= now or @calls_running == 0) {
    while @routes.most_urgent() is some(waiter) { @end(waiter, :stopped(@last_failure(waiter))) }
  }
}

// Returns how long it is until `advance` has something to do.
pub fn Scheduler.time_to_next_deadline(self, now: MonotonicTime) -> Duration {
  waiter = @routes.most_urgent() else return forever
  min(waiter.deadline, @grace_ends else waiter.deadline) - now
}

// Starts a call, or says how long to wait if nothing else happens. Pass each call to `end_call`.
pub fn Scheduler.next_call(edit self, now: MonotonicTime) -> Turn {
  // First attempts and retries alike only start here, and only once the quotas have counted them.
  claim if result is :call(_) { Quotas.try_start returned true }
  claim @quotas.starts == old @quotas.starts + if result is :call(_) { [now] } else { [] }
  claim if result is :call(_) { now >= @quotas.paused_until }
  claim if (old @grace_ends) is not none { result is :wait(_) }

  if @grace_ends is not none { return :wait(forever) }

  @advance(now)
  delay = @requests.delay(now)
  if delay > 0s { return :wait(delay) }
  if not @quotas.try_start(now) { return :wait(@quotas.delay(now)) }

  id = @requests.start(now)
  @calls_running += 1
  :call(Call { id, tile: @blocks.tile(id.tile) })
}

pub fn Scheduler.is_wanted(self, call: CallId) -> Bool { @requests.is_wanted(call) }

pub fn Scheduler.end_call(edit self, call: CallId, outcome: Outcome, now: MonotonicTime) {
  claim @quotas.ends == old @quotas.ends + [now]
  claim if outcome is :busy(_, pause) { @quotas.paused_until >= now + pause }

  @advance(now)
  @calls_running -= 1
  @quotas.end(now)
  if outcome is :busy(_, pause) { @quotas.pause_until(now + pause) }
  if not @requests.is_wanted(call) { return }

  match outcome {
    :failed(reason) | :busy(reason, _) => _ = @requests.retry(call, reason, now)
    :answered(answer) => for waiter in @settle(call) { @deliver(waiter, answer) }
    :refused(reason) => for waiter in @settle(call) { @end(waiter, :failed(reason)) }
  }
}

pub fn Scheduler.take_report(edit self) -> Report? {
  claim (result is none) == (old @routes.reports).is_empty()
  claim @routes.taken == old @routes.taken + if result is some(report) { [report] } else { [] }

  @routes.take_report()
}

fn Scheduler.settle(edit self, call: CallId) -> List<Waiter> {
  waiters = @requests.settle(call)
  for waiter in waiters { @routes.stop_waiting(waiter, call.tile) }
  waiters
}

fn Scheduler.deliver(edit self, waiter: Waiter, answer: Answer) {
  @routes.record(waiter, answer)
  route = @routes.get(waiter)
  if answer.gap_among(route.times.stops) is some((origin, destination)) {
    reason = "the provider has no time from {json.quote(origin)} to {json.quote(destination)}"
    @end(waiter, :failed(reason))
  } else if route.pending.is_empty() {
    @end(waiter, :complete)
  }
}

fn Scheduler.end(edit self, waiter: Waiter, verdict: Verdict) {
  route = @routes.end(waiter, verdict)
  for tile in route.pending { @requests.leave(tile, waiter) }
  @blocks.release(route.blocks)
}

// Returns why a call for one of the route's pending tiles failed, if any has.
fn Scheduler.last_failure(self, waiter: Waiter) -> Text? {
  for tile in @routes.get(waiter).pending {
    if @requests.last_failure(tile) is some(reason) { return reason }
  }

  none
}
