# Notes
A *report* is a sale, a count or a delivery.

## Open questions
1. **Should a count also be refused while a delivery to its shelf is dated ahead?** A device that's
   50 seconds fast sends `DELIVER a 1 east hat 50 T+50`, and then someone counts those 50 hats. The
   count gets `OK`, and from T+50 `STOCK` says 100. A sale from a fast clock is likewise taken off a
   count that already left it out. The owner has let both be a minute ahead, and only a delivery in
   the present second gets a count refused, so for now README.md warns of it. Refusing would hold
   up that shelf's counts for up to a minute.

## Rules that must always hold
1. If I apply my `SUB` or `LOW` notices in order, I have exactly the ranking that a fresh reckoning
   would give, whatever order the accepted reports arrived in.
2. Items that tie are always in the same order, whichever sold first and whoever asks.
3. A void takes its sale out of the period when it was sold, and takes nothing from any other.
4. I hear whenever my places change, by a report, a void or the passing of time, and never otherwise.
5. A report or a void that's sent twice counts once.
6. No other runner, however slow and whatever it subscribes to or drops, changes what I hear.
7. A sale or a delivery dated before an item's latest count never changes what is left, however late
   it arrives or is voided.
8. Counts and deliveries never change a best-seller ranking.
9. After part of a sale is voided, every ranking and every stock figure is what it would be if only
   the remaining units had been sold.
10. A refused void changes nothing.
11. What remains of a sale depends only on its largest void, whatever order its voids arrive in and
    however often each is sent.
12. A new count is never accepted for a second that hasn't come, nor without a time on top of a
    delivery in that same second.
13. A refused count changes nothing, and leaves its receipt free.

## Stated limits
The owner has accepted each of these.
- **Runners are trusted staff.** Rule 6 holds for what a subscription hears, but not for how soon,
  or for getting one at all. README.md says where it stops.
- **Stands are trusted staff.** There's no sign-in, so anyone who can reach the port can report, void
  and subscribe. One stand that reports 10,000 made-up items keeps any new item out for six hours,
  even if it voids them. The broker belongs on a private network.
- **Room is first come, first served.** When memory is short, runners can get every new report
  refused, which is an exception to rule 6. With 1 GB, that takes about 230 empty rankings and
  10,000 items, or about 410 connections that follow all the places they can.
- **Nothing survives a restart.** A stand can safely send its reports and voids again, with their
  times, to refill the broker.
- **A notice has no deadline.** Everyone waits while the windows move, and so does a shutdown.
  README.md's Speed has the worst case.
- **A clock that's briefly set far ahead loses reports.** Those that look six hours old are
  forgotten, and stay missing once the clock is put right.
- **A void that arrives before its report is refused,** so its stand has to send it again.
- **Best sellers are measured in units,** and not in money.
- **A runner needn't hear of a ranking that's already out of date.** If it changes several times
  before the broker can send a notice, one takes the runner straight to the latest. Notices that
  have been sent wait for a slow runner, however old they get.

## Other rules
- A repeat of a report may leave out its time. If it gives one, it has to be the report's.
- A repeat of a partly voided sale gives the quantity that was rung up, and brings no units back.
- Voided reports count toward the quotas until they're forgotten.
- When memory is short, new reports and subscriptions are refused. Repeats, voids, notices and
  `STOCK` still work. Each ranking of either kind counts as if it already held every remembered
  item, at 320 bytes each, since the clock could bring them all into it. So a subscription that would
  start a ranking is refused unless that much is free, even while one that shares a ranking is
  accepted. Each subscription counts for 560 bytes a place, on top of what it holds.
- A sale's quantity has no bearing on how much room it takes.
- Rankings and what's left follow the machine's clock, even when it's set back. A count that's then
  ahead of it is kept, and holds again when its second comes.
- Commands and names are case-sensitive, and a line has at most 512 bytes.
- An item that's pushed down a place has moved.
- A connection is closed after an hour of silence if it has no subscriptions, after 30 seconds in
  the middle of a line, or when its socket is full and it has read nothing for a minute.
- Where it can, the broker says why it's closing a connection, with `BYE` and then `idle`,
  `line_too_long`, `full` or `shutting_down`.
