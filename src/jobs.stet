// Route jobs, and the one report that each of them ends in.
import json { Json }
import ./tables { Seconds, Stop }

pub type Stops = List<Stop> where not it.is_empty(), "can't be empty"

// `line` is the job's place in the input, which tells it from any other job with the same id.
pub data Job { line: Int, id: Text, stops: Stops, deadline: MonotonicTime }

pub type Report =
  | complete(Complete)
  | expired(Unfinished)  // Its deadline passed.
  | failed(Unfinished)   // The provider won't give a time that it needs.

pub data Complete { line: Int, id: Text, stops: List<Stop>, seconds: List<List<Seconds>> }
pub data Unfinished { line: Int, id: Text, missing_pairs: Int, reason: Text? }

pub Report is Json { tag = :member("status") }
