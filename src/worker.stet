// The tasks around the scheduler: one reads jobs, one keeps the deadlines, one prints reports and
// the rest call the provider. Only the scheduler decides anything.
import io
import json
import system
import tasks
import ./jobs { Job }
import ./messages
import ./provider { Provider }
import ./scheduler { Call, Scheduler, Turn }

shared port Work = Scheduler {
  admit,
  cut_next,
  reject,
  end_input,
  stop,
  advance,
  time_to_next_deadline,
  next_call,
  is_wanted,
  end_call,
  take_report,
  is_finished,
}

// Woken after any change to `Work` that another task may be waiting for.
const changed = tasks.Notify.new()

// How a run ended. `trouble` says why, if jobs or reports were lost.
pub data Summary { complete: Int = 0, unfinished: Int = 0, trouble: Text? = none }

// Works on the jobs from standard input, until each has its report on standard output. A cancel
// only interrupts `take_jobs`, which has the scheduler wind down the rest within `grace`.
pub fn run(take schedule: Scheduler, service: Provider, callers: Int, grace: Duration) -> Summary {
  // The usual ways to print would stop every task while a reader is slow. The HTTP client is told
  // to be quiet.
  claim never uses Log except [Provider.ask]
  claim never uses Stdout except [print_reports]

  // The provider is only called when the scheduler says so.
  claim never uses network except [Provider.ask]
  claim never uses Provider.ask except [make_call]
  claim never uses make_call except [make_calls]
  claim never uses next_turn except [make_calls]
  claim never uses Work.next_call except [next_turn]
  claim never uses Work.end_call except [make_call]
  claim never uses Work.take_report except [print_reports]

  with Work = take schedule {
    (input_trouble, summary) = tasks.race(
      () => take_jobs(grace),
      () => tasks.uncanceled(forever, () => gather(service, callers)),
    )
    Summary { ..summary, trouble: summary.trouble else input_trouble }
  }
}

// Returns once it's canceled, with what went wrong if the input couldn't be read.
fn take_jobs(grace: Duration) -> Text? {
  // However the input ends, the scheduler gets as many jobs and bad lines as were parsed.
  claim before Work.end_input() { jobs.parse.calls.size == handed_over() }
  claim Work.end_input called and Work.stop called

  var trouble: Text? = none, batch = List<Job>()
  read_jobs(edit batch) catch e {
    if e.reason is not :canceled { trouble = "can't read the jobs: {e}" }
  }

  Work.admit(batch)
  Work.end_input()
  cut_routes()

  _ = tasks.sleep(forever)
  Work.stop(Clock.monotonic() + grace)
  changed.wake_all()
  trouble
}

spec fn handed_over() -> Int {
  Work.admit.calls.sum(call => call.args.batch.size) + Work.reject.calls.size
}

// Admits jobs together for as long as more can be read without waiting. However it ends, it leaves
// the last ones in `batch`.
fn read_jobs(edit batch: List<Job>) {
  claim jobs.parse.calls.size + (old batch).size == handed_over() + batch.size

  var input = io.stdin(), line = 0
  while input.read_line() is some(text) {
    line += 1
    if not text.trim().is_empty() {
      batch.push(jobs.parse(text, line, Clock.now(), Clock.monotonic())) catch e { Work.reject(e) }
    }

    is_file = input.size() is not none
    if not is_file and not input.buffered().has('\n') {
      Work.admit(batch)
      batch.clear()
      cut_routes()
    }
  }
}

// Cuts the routes that were just admitted, while the other tasks go on. After a stop there's no
// need to.
fn cut_routes() {
  changed.wake_all()
  while tasks.yield_now() and Work.cut_next() {}

  // Calls start only between batches, so they need a turn before the next one is read.
  changed.wake_all()
  _ = tasks.sleep(0s)
}

fn gather(service: Provider, callers: Int) -> Summary {
  tasks.cancel_when(print_reports, () => {
    _ = tasks.all(keep_deadlines, () => tasks.each_index(callers, _ => make_calls(service)))
  })
}

// A slow reader only holds up this task, so it costs no route its deadline.
fn print_reports() -> Summary {
  claim never uses Stdout except [io.write_stdout]

  // It prints each report that it takes, once, and nothing else.
  claim before io.write_stdout(text) {
    last Work.take_report returned some(report) and text == json.encode(report) + "\n"
  }

  claim io.write_stdout.calls.size
    == Work.take_report.calls.count(call => call.result is some(some(_)))

  // It goes on until every job has its report, unless one can't be written.
  claim result.trouble is not none or last Work.is_finished returned true

  var summary = Summary {}
  while not Work.is_finished() {
    report = Work.take_report() else {
      _ = changed.wait()
      continue
    }

    io.write_stdout(json.encode(report) + "\n") catch e {
      return Summary { ..summary, trouble: "reports were lost: {e}" }
    }

    if report is :complete(_) { summary.complete += 1 } else { summary.unfinished += 1 }
  }

  summary
}

fn keep_deadlines() {
  // No route expires early, since the scheduler is told the real time.
  claim before Work.advance(now) { last Clock.monotonic() returned time and time == now }

  while not tasks.is_canceled() {
    now = Clock.monotonic()
    Work.advance(now)
    changed.wake_all()
    _ = changed.wait(Work.time_to_next_deadline(now))
  }
}

fn make_calls(service: Provider) {
  // Each call that the scheduler hands out is made once, and no others are.
  claim before make_call(_, call) { last Work.next_call returned :call(turn) and turn == call }
  claim make_call.calls.size == Work.next_call.calls.count(turn => turn.result is some(:call(_)))

  while not tasks.is_canceled() {
    match next_turn() {
      :call(call) => make_call(service, call)
      :wait(delay) => _ = changed.wait(delay)
    }
  }
}

fn next_turn() -> Turn {
  // The quotas are checked against the real time.
  claim before Work.next_call(now) { last Clock.monotonic() returned time and time == now }

  Work.next_call(Clock.monotonic())
}

// The call belongs to no route, so no one route's deadline can cancel it.
fn make_call(service: Provider, call: Call) {
  claim Provider.ask.calls.size == 1 and Work.end_call.calls.size == 1

  // The scheduler hears what the provider said of this very tile, and only once the call is over.
  claim before Work.end_call(id, outcome, _) {
    id == call.id
      and any Provider.ask(_, tile) returned said { tile == call.tile and said == outcome }
  }

  // The quotas count from its real end.
  claim before Work.end_call(_, _, now) {
    after Provider.ask(_, _) returned _ {
      any Clock.monotonic() returned time { time == now }
    }
  }

  outcome = tasks.cancel_when(
    () => service.ask(call.tile),
    () => { _ = changed.wait_until(() => not Work.is_wanted(call.id)) },
  )

  is_canceled = tasks.is_canceled() or not Work.is_wanted(call.id)
  if outcome is :failed(reason) | :busy(reason, _) and not is_canceled {
    messages.note("gather: a call failed: {system.unquoted_line(reason)}")
  }

  Work.end_call(call.id, outcome, Clock.monotonic())
  changed.wake_all()
}
