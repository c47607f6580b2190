# Notes

## Open questions about the spec
- **Do checkpoints have to outlive the server?** I took "saved" to mean kept in memory. They're made
  while the log is checked at startup, so they can never belong to some other version of the log.
- **Does a log hold more than one instrument?** The spec names none, so a log is one instrument's day.
- **Does an instant include the events at that instant?** I took it that it includes all of them.
- **Should the server check the exchange's matching?** I took the log as a record of what happened, so
  a trade may be with any waiting order, and a bid may be above an ask.
- **Who may ask?** The spec has no accounts, so anyone who can reach the port may.

## Rules that must always hold
1. My answer is what a replay from the start of the day would give, whichever pass supplied it.
2. An order that grows or changes price goes to the back of its line. Nothing else costs it its place.
3. However many questions come after mine, they can only delay it by a limited amount.
4. Each question that I ask is answered once, and nobody else gets my answer.
5. A client that is slow, rude or gone doesn't hold up my answers.
6. A log that can't have happened is refused, and never half used.
