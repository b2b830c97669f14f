// Route jobs, and the one report that each of them ends in.
import json { Json }
import time
import ./tables { Seconds, Stop }

pub type Stops = List<Stop> where not it.is_empty(), "can't be empty"

// `line` is the job's place in the input, which tells it from any other job with the same id.
pub data Job { line: Int, id: Text, stops: Stops, deadline: MonotonicTime }

pub type Report =
  | complete(Complete)
  | expired(Unfinished)  // Its deadline passed.
  | failed(Unfinished)   // The provider won't give a time that it needs.
  | stopped(Unfinished)  // The command was stopped first.
  | rejected(Rejected)   // The line isn't a job.

pub data Complete { line: Int, id: Text, stops: List<Stop>, seconds: List<List<Seconds>> }
pub data Unfinished { line: Int, id: Text, missing_pairs: Int, reason: Text? }
pub data Rejected { line: Int, id: Text?, reason: Text }

pub spec fn Report.line(self) -> Int {
  match self {
    :complete(route) => route.line
    :expired(route) | :failed(route) | :stopped(route) => route.line
    :rejected(job) => job.line
  }
}

pub Report is Json { tag = :member("status") }

data Input is Json { id: Text, stops: Stops, deadline: Moment?, within: time.Seconds? }
data Named is Json { id: Text }

// `date` and `now` are the same instant, on the wall clock and the monotonic one. Deadlines are
// kept on the second, so setting the wall clock doesn't move them.
pub fn parse(text: [u8], line: Int, date: Moment, now: MonotonicTime) -> Job {
  claim if succeeds { result.line == line }
  claim if fails Rejected(rejected) { rejected.line == line }

  input = json.decode_strict<Input>(text, ignores_unknown_names: true) catch e {
    id = some(json.decode<Named>(text).id) catch _ { none }
    fail Rejected { line, id, reason: "{e}" }
  }

  time_left = match (input.deadline, input.within) {
    (some(deadline), none) => deadline - date
    (none, some(span)) => span
    else => fail Rejected { line, id: input.id, reason: `give either "deadline" or "within"` }
  }

  Job { line, id: input.id, stops: input.stops, deadline: now + time_left }
}
