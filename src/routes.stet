// The routes that are open, and the reports of those that have ended. A route can only leave by
// becoming a report.
import sorted { SortedMap }
import ./blocks { BlockId, TileId }
import ./jobs { Complete, Job, Rejected, Report, Unfinished }
import ./requests { Waiter }
import ./tables { Answer, Seconds, Stop, Table }

// `pending` has the tiles that it's still waiting for. Until it's cut, it has no blocks or tiles.
pub data Route { id: Text, times: Table, blocks: List<BlockId> = [], pending: Set<TileId> = Set() }

pub type Verdict = complete | expired(reason: Text?) | failed(reason: Text) | stopped(reason: Text?)

// An answer, and the input line of a route that it was given to.
pub data Delivery { line: Int, answer: Answer }

// The proofs keep a history: each job that was added, the input line of each that was added or
// rejected, each answer that was recorded, and each report that was handed out.
pub type Routes {
  pub readonly open: SortedMap<Waiter, Route> = SortedMap.new(),
  pub readonly reports: Deque<Report> = Deque(),
  pub readonly added: ProofOnly<List<Job>> = proof_only([]),
  pub readonly lines: ProofOnly<List<Int>> = proof_only([]),
  pub readonly deliveries: ProofOnly<List<Delivery>> = proof_only([]),
  pub readonly taken: ProofOnly<List<Report>> = proof_only([]),
}
  claim @open.is_valid()

  // Each job is either open or has just one report, and there are no other reports.
  claim every line: Int {
    @lines.count_of(line)
      == @open.entries().count(entry => entry.key.line == line)
        + @reports.items().count(report => report.line() == line)
        + @taken.count(report => report.line() == line)
  }

  // A table only holds times that were given to its route, whether it's open or has been reported.
  claim every waiter: Waiter {
    if @open.value_of(waiter) is some(route) {
      has_job(@added, waiter.line, route.id, route.times.stops)
        and is_backed(route.times, waiter.line, @deliveries)
    }
  }

  claim every report in @reports { is_truthful(report, @added, @deliveries) }

  claim every method except [add] { @added == old @added }
  claim every method except [record] { @deliveries == old @deliveries }
  claim every method except [add, reject] { @lines == old @lines }
  claim every method except [take_report] { @taken == old @taken }

// A complete report is for a job, and has a time for every pair of that job's stops. Each time is
// one that the route was given for that pair, in that direction.
pub spec fn is_truthful(report: Report, added: [Job], deliveries: [Delivery]) -> Bool {
  :complete(Complete { line, id, stops, seconds }) = report else return true
  has_job(added, line, id, stops) and seconds.size == stops.size and every i in 0..stops.size {
    seconds[i].size == stops.size and every j in 0..stops.size {
      was_given(deliveries, line, stops[i], stops[j], seconds[i][j])
    }
  }
}

spec fn has_job(added: [Job], line: Int, id: Str, stops: [Stop]) -> Bool {
  any job in added { job.line == line and job.id == id and job.stops == stops }
}

spec fn was_given(deliveries: [Delivery], line: Int, from: Stop, to: Stop, time: Seconds) -> Bool {
  any given in deliveries { given.line == line and given.answer.time(from, to) == time }
}

spec fn is_backed(times: Table, line: Int, deliveries: [Delivery]) -> Bool {
  every i in 0..times.stops.size {
    every j in 0..times.stops.size {
      if times.cells[i][j] is some(time) {
        was_given(deliveries, line, times.stops[i], times.stops[j], time)
      }
    }
  }
}

pub fn Routes.new() -> Routes {
  claim result.added == [] and result.lines == [] and result.deliveries == [] and result.taken == []
  claim every waiter: Waiter { not result.open.has(waiter) }

  Routes {}
}

pub spec fn Routes.needs(self, waiter: Waiter, tile: TileId) -> Bool {
  @open.value_of(waiter) is some(route) and route.pending.has(tile)
}

// Whether this route is just as it was `before`, or wasn't open then and isn't now.
pub spec fn Routes.is_unchanged(self, before: Routes, waiter: Waiter) -> Bool {
  identical(@open.value_of(waiter), before.open.value_of(waiter))
}

pub fn Routes.add(edit self, job: Job) {
  claim @added == old @added + [job] and @lines == old @lines + [job.line]
  claim not (old @open).has(waiter_for(job)) and @open.has(waiter_for(job))
  claim every tile: TileId { not @needs(waiter_for(job), tile) }
  claim every other: Waiter { other == waiter_for(job) or @is_unchanged(old self, other) }

  route = Route { id: job.id, times: Table.new(job.stops) }
  if @open.put(waiter_for(job), route) is not none { panic("each job has a line of its own") }
  @added = proof_only(@added + [job])
  @lines = proof_only(@lines + [job.line])
}

pub fn Routes.set_tiles(
  edit self,
  waiter: Waiter,
  take cut: List<BlockId>,
  take pending: Set<TileId>,
) {
  claim every tile: TileId { not (old self).needs(waiter, tile) }
  claim every tile: TileId { @needs(waiter, tile) == (old pending).has(tile) }
  claim every other: Waiter { other == waiter or @is_unchanged(old self, other) }
  claim (old @open).has(waiter) and @open.has(waiter)

  edit route = @open.get(waiter) else panic("a waiter is an open route")
  if not route.pending.is_empty() { panic("a route is cut only once") }
  route.blocks = cut
  route.pending = pending
}

pub fn waiter_for(job: Job) -> Waiter { Waiter { deadline: job.deadline, line: job.line } }

pub fn Routes.reject(edit self, take rejected: Rejected) {
  claim @lines == old @lines + [old rejected.line]

  @lines = proof_only(@lines + [rejected.line])
  @reports.push_back(:rejected(rejected))
}

pub fn Routes.stop_waiting(edit self, waiters: [Waiter], tile: TileId) {
  claim every waiter: Waiter, other: TileId {
    @needs(waiter, other)
      == ((old self).needs(waiter, other) and not (waiters.has(waiter) and other == tile))
  }

  claim every waiter: Waiter { waiters.has(waiter) or @is_unchanged(old self, waiter) }
  claim every waiter: Waiter { @open.has(waiter) == (old @open).has(waiter) }

  for waiter in waiters {
    edit route = @open.get(waiter) else panic("a waiter is an open route")
    route.pending.swap_remove(tile)
  }
}

pub fn Routes.record(edit self, waiter: Waiter, answer: Answer) {
  claim @deliveries == old @deliveries + [Delivery { line: waiter.line, answer }]
  claim every tile: TileId { @needs(waiter, tile) == (old self).needs(waiter, tile) }
  claim every other: Waiter { other == waiter or @is_unchanged(old self, other) }
  claim (old @open).has(waiter) and @open.has(waiter)

  edit route = @open.get(waiter) else panic("a waiter is an open route")
  route.times.record(answer)
  @deliveries = proof_only(@deliveries + [Delivery { line: waiter.line, answer }])
}

// Reports the route, and returns it so that what it holds can be released.
pub fn Routes.end(edit self, waiter: Waiter, verdict: Verdict) -> Route {
  claim identical((old @open).value_of(waiter), some(result)) and not @open.has(waiter)
  claim every other: Waiter { other == waiter or @is_unchanged(old self, other) }

  route = @open.remove(waiter) else panic("a route ends only once")
  @reports.push_back(route.report(waiter.line, verdict))
  route
}

fn Route.report(self, line: Int, verdict: Verdict) -> Report {
  claim result.line() == line

  match verdict {
    :complete => {
      seconds = @times.complete_rows() else panic("a route's tiles cover its table")
      :complete(Complete { line, id: @id, stops: @times.stops, seconds })
    }
    :expired(reason) => :expired(@unfinished(line, reason))
    :failed(reason) => :failed(@unfinished(line, reason))
    :stopped(reason) => :stopped(@unfinished(line, reason))
  }
}

fn Route.unfinished(self, line: Int, take reason: Text?) -> Unfinished {
  Unfinished { line, id: @id, missing_pairs: @times.missing_pairs(), reason }
}

pub fn Routes.take_report(edit self) -> Report? {
  claim (result is none) == (old @reports).is_empty()
  claim @taken == old @taken + if result is some(report) { [report] } else { [] }
  claim if result is some(report) { is_truthful(report, @added, @deliveries) }

  report = try @reports.pop_front()
  @taken = proof_only(@taken + [report])
  report
}

pub fn Routes.is_empty(self) -> Bool { @open.is_empty() and @reports.is_empty() }

pub fn Routes.most_urgent(self) -> Waiter? {
  claim if result is some(first) { @open.has(first) }
  claim every waiter: Waiter {
    if @open.has(waiter) { result is some(first) and first.deadline <= waiter.deadline }
  }

  @open.first()?.key
}

pub fn Routes.get(self, waiter: Waiter) -> read Route {
  @open.get(waiter) else panic("a waiter is an open route")
}
