# Notes

## Open questions about the spec
- **Is "I have no time for this pair" an answer?** We say no. A route with such a pair fails and
  names the pair, so a complete table holds only numbers.
- **Whose clock do the quotas go by?** The provider's, since it does the counting. We can't see
  when a call arrives, so a call counts from its start until a whole period after its end. With a
  slow provider, that leaves some of the quota unused.
- **Should quotas outlast the process?** We say no. Each run counts only its own calls, so a restart
  or a second copy starts with a full allowance.
- **Should a route's size be limited?** We set no limit, since the spec has none. But 20,000 stops
  take 3 GB, and one route that doesn't fit in memory ends the command and breaks rule 6 for every
  open route. With a limit, that job alone would be rejected.
- **Should a new route cut short a shared request's wait to retry?** We say no, to spare a failing
  provider. So after an outage, a route with under 30 s to go can expire with no call made for it,
  though the provider is back.

## Rules that must always hold
1. My table is called complete only when every pair has a time.
2. Each time in my table is the one that the provider gave for that pair, in that direction.
3. The provider is never called faster than my quotas allow, even during retries.
4. Routes that are waiting for the same tile share one request.
5. A request that my route is waiting on is never canceled, and one that nobody is waiting on
   doesn't go on.
6. Every job that is read gets exactly one result, at its deadline at the latest, even if I stop the
   command.

## Other rules
- Two stops are the same only if they're spelled the same. A stop that a route lists twice is asked
  for once, and appears twice in its table. The time from a stop to itself is asked for too.
- Ids needn't be unique. Blank lines and a job's unknown fields are ignored. A job needs a stop.
- The route with the earliest deadline is served first, even if it has no hope of finishing.
- No call starts until all of the jobs that arrived together, such as a whole file, have been cut
  into tiles. Their deadlines run meanwhile.
- An answer that arrives at or after a route's deadline is too late for that route. Setting the
  clock doesn't move the deadline of a job that has been read.
- Answers aren't cached. A route that arrives after a tile was answered asks for it again.
- A retry waits 0.5 s, and twice as long after each further failure, up to 30 s. Each failed call
  that will be retried is logged on standard error.
- A slow reader of standard error holds up no route. Once 10,000 messages are waiting for it, failed
  calls are only counted. When the work is done, the command waits 5 s for it and then exits. If
  standard error can't be opened for writing without blocking, the messages come after the last
  report, and the command waits until they're read.
- A 429 with no Retry-After holds calls back for 1 s. An answer of over 16 MiB counts as a refusal.
- Failed and canceled calls count against the quotas, even if they never reached the provider.
- A slow reader of the reports delays only their printing. But after a stop, reports that haven't
  been read 30 s after the grace period are lost, and a second Ctrl-C ends the command at once.
