# Notes

## Open questions
- **Should sales survive a restart?** SPEC.md doesn't ask for it, so they're kept in memory. A stand
  can safely send its sales and voids again, with their times, to refill a broker that has restarted.
- **Who may publish?** SPEC.md names no sign-in, so anyone who can reach the port can sell, void and
  subscribe. The broker belongs on a private network.
- **Is a best seller measured in units or in money?** In units, since runners carry stock.
- **Must a runner hear of a ranking that's already out of date?** No. If a ranking changes several
  times before a runner can be told, one notice takes the runner straight to the latest.

## Rules that must always hold
1. If I apply my notices in order, I have exactly the ranking that a fresh count would give.
2. Items that tie are always in the same order, whichever sold first and whoever asks.
3. A void takes its sale out of the period when it was sold, and takes nothing from any other.
4. I hear whenever my places change, by a sale or by the passing of time, and never otherwise.
5. A sale or a void that's sent twice counts once.
6. No other runner, however slow and whatever it subscribes to or drops, changes what I hear.
