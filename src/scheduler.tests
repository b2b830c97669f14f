// Runs the scheduler through generated stories, beside a plain record of what has happened, and
// checks each of the rules in NOTES.md.
import ./jobs { Unfinished }
import ./tables { Seconds, Stop }

type Place = a | b | c | d
type Places = List<Place> where 1 <= it.size <= 5
type Short = Int where 0 <= it <= 6
type Ending = answer | gap | error | busy | refusal

type Step =
  | job(Places, patience: Short)
  | batch(first: Places, second: Places, patience: Short)
  | uncut_batch(first: Places, second: Places, patience: Short)
  | cut
  | bad_line
  | start_calls
  | end_call(which: u8, Ending)
  | pass(seconds: Short)

const limits = [
  Quota { calls: 3, period: 2s },
  Quota { calls: 5, period: 9s },
  Quota { calls: 7, period: 20s },
]

// No two pairs have the same time.
fn true_time(origin: Stop, destination: Stop) -> Seconds { u32(origin[0]) * 1000 + destination[0] }

fn outcome_for(tile: Tile, ending: Ending) -> Outcome {
  var rows: List<List<Seconds?>> =
    tile.origins.map(from => tile.destinations.map(to => some(true_time(from, to))))
  match ending {
    :error => return :failed("error")
    :busy => return :busy("busy", 3s)
    :refusal => return :refused("refusal")
    :gap => rows[0][0] = none
    :answer => {}
  }

  :answered(Answer.of(tile, rows) else panic("the rows fit the tile"))
}

// Whether they ask for the same pairs, in any order.
fn is_same_tile(a: Tile, b: Tile) -> Bool {
  Set.of(a.origins) == Set.of(b.origins) and Set.of(a.destinations) == Set.of(b.destinations)
}

// `needs` has the tiles that the job hasn't had an answer for.
data OpenJob { job: Job, needs: Set<TileId>, is_doomed: Bool = false }

// `waiting` has the lines of the jobs that have needed the call's tile since the call started. Once
// they've all ended, the call is canceled for good.
data Running { call: Call, waiting: List<Int> }

type Story {
  scheduler: Scheduler = Scheduler.new(2, limits),
  now: MonotonicTime,
  lines: Int = 0,
  open: Map<Int, OpenJob> = Map(),
  uncut: List<Int> = [],
  bad_lines: Set<Int> = Set(),
  running: List<Running> = [],
  ends: List<MonotonicTime> = [],
  paused_until: MonotonicTime = MonotonicTime.distant_past(),
  grace_ends: MonotonicTime? = none,
}

fn Story.play(edit self, step: Step) {
  match step {
    :job(places, patience) => {
      @add_jobs([places], 5s * patience)
      @cut_all()
    }
    :batch(first, second, patience) => {
      @add_jobs([first, second], 5s * patience)
      @cut_all()
    }
    :uncut_batch(first, second, patience) => @add_jobs([first, second], 5s * patience)
    :cut => @cut_next()
    :bad_line => {
      @lines += 1
      @bad_lines.add(@lines)
      @scheduler.reject(Rejected { line: @lines, id: none, reason: "bad" })
    }
    :start_calls => while @scheduler.next_call(@now) is :call(call) { @note_start(call) }
    :end_call(which, ending) => if not @running.is_empty() {
      @end_call(@running.remove(Int(which) % @running.size), ending)
    }
    :pass(seconds) => @now += 1s * seconds
  }

  @scheduler.advance(@now)
  while @scheduler.take_report() is some(report) { @check_report(report) }
  expect @bad_lines.is_empty()
  expect @open.all((line, open) => {
    open.job.deadline > @now and not open.is_doomed and open.needs.is_empty() == @uncut.has(line)
  })

  for edit running in @running {
    running.waiting.retain(line => @open.has(line))
    expect @scheduler.is_wanted(running.call.id) == not running.waiting.is_empty()
  }
}

fn Story.add_jobs(edit self, visits: [Places], patience: Duration) {
  var batch = List<Job>()
  for places in visits {
    @lines += 1
    stops: List<Stop> = places.map(place => "{place.name}")
    batch.push(Job { line: @lines, id: "route", stops, deadline: @now + patience })
  }

  @scheduler.admit(batch)
  for job in batch {
    @open[job.line] = OpenJob { job, needs: Set() }
    @uncut.push(job.line)
  }
}

fn Story.cut_all(edit self) {
  while not @uncut.is_empty() { @cut_next() }
}

fn Story.cut_next(edit self) {
  expect @scheduler.cut_next() == not @uncut.is_empty()
  if @uncut.is_empty() { return }
  line = @uncut.remove(0)
  if @open.has(line) { @note_cut(@open[line].job) }
}

fn Story.note_cut(edit self, job: Job) {
  needs = @scheduler.routes.get(Waiter { deadline: job.deadline, line: job.line }).pending
  for edit running in @running {
    if needs.has(running.call.id.tile) and not running.waiting.is_empty() {
      running.waiting.push(job.line)
    }
  }

  @open[job.line] = OpenJob { job, needs }
}

fn Story.note_start(edit self, call: Call) {
  expect @now >= @paused_until and @grace_ends is none and @uncut.is_empty()
  for limit in limits {
    expect @running.size + @ends.count(end => @now - end < limit.period) < limit.calls
  }

  expect @running.all(
    other => other.waiting.is_empty() or not is_same_tile(other.call.tile, call.tile)
  )
  waiting = @open.keys().filter(line => @open[line].needs.has(call.id.tile))
  expect not waiting.is_empty()
  @running.push(Running { call, waiting })
}

fn Story.end_call(edit self, running: Running, ending: Ending) {
  @scheduler.end_call(running.call.id, outcome_for(running.call.tile, ending), @now)
  @ends.push(@now)
  if ending is :busy { @paused_until = @now + 3s }
  for line in running.waiting {
    if ending is :answer { @open[line].needs.swap_remove(running.call.id.tile) }
    if ending is :gap | :refusal { @open[line].is_doomed = true }
  }
}

fn Story.check_report(edit self, report: Report) {
  match report {
    :complete(done) => {
      open = @close(done.line)
      stops = open.job.stops
      expect open.needs.is_empty() and done.stops == stops
      expect done.seconds == stops.map(from => stops.map(to => true_time(from, to)))
    }
    :expired(route) => expect @close(route.line).job.deadline <= @now and route.missing_pairs > 0
    :failed(route) => expect @close(route.line).is_doomed and route.missing_pairs > 0
    :stopped(route) => {
      _ = @close(route.line)
      expect @grace_ends is some(end) and (end <= @now or @running.is_empty())
      expect route.missing_pairs > 0
    }
    :rejected(bad) => expect @bad_lines.swap_remove(bad.line)
  }
}

fn Story.close(edit self, line: Int) -> OpenJob {
  @open.swap_remove(line) else panic("line {line} was reported twice")
}

// Answers every call until the last deadline has passed.
fn Story.finish(edit self) {
  @cut_all()
  for _ in 0..30 {
    @play(:start_calls)
    while not @running.is_empty() { @play(:end_call(0, :answer)) }
    @play(:pass(1))
  }

  expect @open.is_empty() and @scheduler.requests.is_empty() and @scheduler.blocks.is_empty()
}

test "the rules hold in any story" (first: Places, steps: List<Step>) {
  var story = Story { now: Clock.monotonic() }
  story.play(:job(first, 2))
  story.play(:start_calls)
  for step in steps { story.play(step) }
  story.finish()
}

test "the rules hold when a story is stopped" (
  first: Places,
  before: List<Step>,
  grace: Short,
  after: List<Step>,
) {
  var story = Story { now: Clock.monotonic() }
  story.play(:job(first, 6))
  story.play(:start_calls)
  for step in before { story.play(step) }

  story.grace_ends = story.now + 1s * grace
  story.scheduler.stop(story.now + 1s * grace)
  for step in after { story.play(step) }
  story.play(:pass(grace))
  expect story.open.is_empty()
  story.finish()
}

test "an answer that comes at the deadline is too late" {
  now = Clock.monotonic()
  var scheduler = Scheduler.new(2, limits)
  scheduler.admit([Job { line: 1, id: "late", stops: ["a", "b"], deadline: now + 1s }])
  expect scheduler.cut_next()
  :call(call) = scheduler.next_call(now) else panic("there's a tile to ask for")
  scheduler.end_call(call.id, outcome_for(call.tile, :answer), now + 1s)
  expect scheduler.take_report()
    == :expired(Unfinished { line: 1, id: "late", missing_pairs: 4, reason: none })
}
