# Notes

## Open questions about the spec
- **Is "I have no time for this pair" an answer?** We say no. A route with such a pair fails and
  names the pair, so a complete table holds only numbers.
- **Whose clock do the quotas go by?** The provider's, since it does the counting. We can't see
  when a call arrives, so a call counts from its start until a whole period after its end. With a
  slow provider, that leaves some of the quota unused.
- **Should quotas outlast the process?** We say no. Each run counts only its own calls, so a restart
  or a second copy starts with a full allowance.

## Rules that must always hold
1. My table is called complete only when every pair has a time.
2. Each time in my table is the one that the provider gave for that pair, in that direction.
3. The provider is never called faster than my quotas allow, even during retries.
4. Routes that are waiting for the same tile share one request.
5. A request that my route is waiting on is never canceled, and one that nobody is waiting on
   doesn't go on.
6. Every job that is read gets exactly one result, at its deadline at the latest, even if I stop the
   command.
