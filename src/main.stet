// gather [OPTIONS] < JOBS
//
// Reads route jobs from standard input, gathers their travel times from the provider at
// PROVIDER_URL, and prints a report for each job. README.md has the formats.
import cli
import client
import io
import sockets
import system
import web { Http }
import ./blocks { BlockSize }
import ./messages { Backlog, Messages }
import ./provider { Provider }
import ./quotas { Quota }
import ./scheduler { Scheduler }
import ./worker { Summary }

// Reads route jobs as JSON lines, and prints each one's table of travel times from PROVIDER_URL.
data Options {
  quotas: Quotas,                // at most so many calls in any period, as in 10/1s
  concurrency: Concurrency = 8,  // at most N calls at once
  tile_size: BlockSize = 10,     // at most N origins and N destinations in a call
  timeout: Timeout = 10s,        // how long a call may take before it's retried
  grace: Grace = 2s,             // how long calls that are under way may go on after a stop
}

Options is cli.Cli { quotas as "--quota CALLS/PERIOD" }

type Quotas = List<Quota> where not it.is_empty(), "is required"
type Concurrency = Int where 1 <= it <= 1000  // Each is a task, with a connection of its own.
type Timeout = Duration where it > 0s, "must be longer than 0s"
type Grace = Duration where it >= 0s, "can't be negative"

// If the last reports still aren't printed this long after the grace period, the signal has its
// way.
const time_to_report = 30s

table Exit     | code: u8 {
  all_complete | 0
  unfinished   | 1
  bad_setting  | 2
  lost_data    | 3
}

fn sum_up(summary: Summary) -> Exit {
  if summary.trouble is some(trouble) {
    messages.say("gather: {system.unquoted_line(trouble)}")
    return :lost_data
  }

  if summary.unfinished == 0 { return :all_complete }
  messages.say("gather: {summary.complete} complete, {summary.unfinished} unfinished")
  :unfinished
}

fn work(options: Options, service: Provider) -> u8 {
  claim before Scheduler.new(_, limits) { limits == options.quotas }
  claim worker.run.calls.size == 1

  schedule = Scheduler.new(options.tile_size, options.quotas)
  (summary, received) = sockets.until_signal(
    [:int, :term, :hup],
    options.grace + time_to_report,
    () => worker.run(schedule, service, options.concurrency, options.grace),
  )

  exit = sum_up(summary)
  if received is some(signal) {
    messages.say("gather: stopped; any job that has no report hadn't been read")
    Signals.exit_with_signal(signal)
  }

  exit.code
}

fn main() -> u8 {
  claim never uses network except [worker.run, messages.write_backlog]

  options = cli.read<Options>("gather") catch e { return cli.report(e) }
  service = provider.from_settings(options.timeout) catch e {
    return io.report(Exit.bad_setting.code, "gather: {e}")
  }

  // The worker logs each call that fails, so the client needn't.
  with Http = client.new_pool(quiet: true), Messages = Backlog.new() {
    messages.deliver_during(() => work(options, service))
  }
}
