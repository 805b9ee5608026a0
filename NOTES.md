# Notes

## Open questions about the spec
- **How strong is a win?** The spec doesn't say. Here it's the number of ballots for the winner
  ("winning votes"), as Schulze's method usually has it, and not the margin. The two can give
  different orders when ballots leave projects unranked, so the town should agree before counting.
- **May a voter give two projects the same rank?** Here they may, and the ballot then prefers neither.
- **Is forty a limit?** Here it is: a poll has from two to forty projects.
- **Is there an order while batches are disputed?** Here there is, marked as provisional.

## Rules that must always hold
1. Every head-to-head total is what I'd get by counting the ballots one at a time.
2. A batch stays out, whole, until its two entries agree. Then it's counted, once.
3. A project that beats every other head to head comes first, alone.
4. The projects that I leave unranked share last place on my ballot.
5. A project that has the stronger chain of wins against another is placed above it.
6. A true tie is reported, and never broken by a project's number.
7. A hand-count sheet shows the same numbers that went into the result.
