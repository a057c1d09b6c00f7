# Notes

## Open questions
- **Should one runner be able to crowd out or hold up the others?** Rule 6 holds for what a
  subscription hears, but not for how soon, or for getting one at all. README.md says where it
  stops. A fair share needs a way to tell runners apart, which SPEC.md doesn't give, so for now
  they're trusted.
- **When memory is short, should sales come before subscriptions?** They're first come, first
  served, so runners can get every new sale refused, which is an exception to rule 6. With 1 GB, that
  takes 233 empty rankings and 10,000 items, or 414 connections that follow all the places they can.
  Capping the runners' share would prevent it, but would turn some away while memory is free.
- **How late may a notice be?** SPEC.md sets no limit, so everyone waits while the windows move, and
  so does a shutdown. README.md's Speed has the worst case. Keeping totals for each second would
  shorten it, and take more memory.
- **Should sales survive a clock that's briefly set far ahead?** They don't. Those that look six
  hours old are forgotten, and stay missing from the rankings once the clock is put right. Keeping
  them longer would use up the quota.
- **Should a void that arrives before its sale be remembered?** It's refused, so its stand has to
  send it again. If it were remembered, a mistyped receipt would cancel some later sale.
- **Should sales survive a restart?** SPEC.md doesn't ask for it, so they're kept in memory. A stand
  can safely send its sales and voids again, with their times, to refill a broker that has restarted.
- **Who may publish?** SPEC.md names no sign-in, so anyone who can reach the port can sell, void and
  subscribe. One stand that sells 10,000 made-up items keeps any new item out for six hours, even if
  it voids them. The broker belongs on a private network.
- **Is a best seller measured in units or in money?** In units, since runners carry stock.
- **Must a runner hear of a ranking that's already out of date?** No. If a ranking changes several
  times before a runner can be told, one notice takes the runner straight to the latest.

## Rules that must always hold
1. If I apply my notices in order, I have exactly the ranking that a fresh count would give.
2. Items that tie are always in the same order, whichever sold first and whoever asks.
3. A void takes its sale out of the period when it was sold, and takes nothing from any other.
4. I hear whenever my places change, by a sale or by the passing of time, and never otherwise.
5. A sale or a void that's sent twice counts once.
6. No other runner, however slow and whatever it subscribes to or drops, changes what I hear.

## Other rules
- A repeat of a sale may leave out its time. If it gives one, it has to be the sale's.
- Voided sales count toward the quotas until they're forgotten.
- When memory is short, new sales and subscriptions are refused. Repeats, voids and notices still
  work. Each ranking counts as if it already held every remembered item, at 320 bytes each, since
  the clock could bring them all into it. Each subscription counts for 560 bytes a place, on top of
  what it holds.
- Rankings follow the machine's clock, even when it's set back.
- Commands and names are case-sensitive, and a line has at most 512 bytes.
- An item that's pushed down a place has moved.
- A connection is closed after an hour of silence if it has no subscriptions, after 30 seconds in
  the middle of a line, or when its socket is full and it has read nothing for a minute.
- Where it can, the broker says why it's closing a connection, with `BYE` and then `idle`,
  `line_too_long`, `full` or `shutting_down`.
