# Best Seller Rank Feed

This is a TCP server, called the broker, that tells a stadium's stock runners what to restock.
Merchandise stands send it their sales, returns, stock counts and deliveries. A runner subscribes to
some places in a ranking, such as the five best sellers in the north concourse over the last ten
minutes, or the five items that will run out first. The runner then hears from the broker only when
those places change.

## Running it
Build the broker and start it from this folder.

    stet build
    tmp/main --listen 127.0.0.1:7000

It keeps everything in memory and has no sign-in, so run it on a private network.

In another terminal, connect with a line client such as `nc 127.0.0.1 7000`. One connection can be
both a stand and a runner, as this one is. Type each line that's marked `>`, without the mark, and the
broker answers with the lines below it.

    > SALE stand-1 1001 north scarf 3
    OK
    > SALE stand-1 1002 north cap 2
    OK
    > SUB top north 600 1-2
    OK
    NOTICE top arrive:scarf:1 arrive:cap:2
    > SALE stand-2 1001 north shirt-9 10
    OK
    NOTICE top depart:cap:2 arrive:shirt-9:1 move:scarf:1:2
    > SALE stand-2 1002 north shirt-9 4
    OK
    > VOID stand-1 1001
    OK
    NOTICE top depart:scarf:2 arrive:cap:2
    > COUNT ann 1 south mug 20
    OK
    > LOW low south 600 1-5
    OK
    > SALE stand-3 1001 south mug 12
    OK
    NOTICE low arrive:mug:1
    > STOCK south 600 mug
    OK 8 12
    > DELIVER ann 2 south mug 50
    OK
    NOTICE low depart:mug:1

The subscription `top` follows the first two best sellers in the north over 600 seconds. It hears when
the shirt takes the lead, but not when the shirt sells again. The subscription `low` hears when the
mugs in the south are selling fast enough to run out, and again when they've been restocked.

## What every client needs to know
Each command is one line, and gets the reply `OK` or `ERR reason`, in order. A refused command changes
nothing. You can send many at once, but read the replies as you go, say after every thousand lines,
because the broker stops reading from a client whose socket is full.

A name of any kind is 1 to 64 ASCII letters, digits, `-`, `_` or `.`. A time is in whole seconds since
1970, and the command `TIME` replies `OK time` by the broker's clock. A command with an argument that's
missing, extra or out of range gets `ERR bad_arguments`. A line that isn't a command gets
`ERR unknown_command`, and ends the connection.

A *report* is a sale, a count or a delivery, and a *shelf* is one item in one zone. NOTES.md has the
finer rules, such as when a connection is closed.

## Writing a till or a counting device
| Command | Meaning | Its own reasons for `ERR` |
|-|-|-|
| `SALE stand receipt zone item quantity [time]` | That many units were sold. | `conflict`, `too_old`, `in_the_future`, `too_many_sales`, `too_many_items`, `out_of_memory` |
| `DELIVER stand receipt zone item quantity [time]` | That many units were brought to the zone. | those of `SALE` |
| `COUNT stand receipt zone item quantity [time]` | The zone held that many units at the start of that second. | those of `SALE`, and then `just_delivered` |
| `VOID stand receipt` | That report is cancelled, at the time when it happened. | `unknown_sale` |
| `VOID stand receipt quantity` | That many of a sale's units have been handed back so far, in total. | `unknown_sale`, `not_a_sale`, `too_many_units` |

A quantity is 1 to 1,000,000, and a count's can also be 0. The reasons `too_many_sales` and
`unknown_sale` are given for reports of every kind.

### Receipts and sending again
Each stand names its own receipts. The broker remembers a report until it's six hours old, and until
then it's safe to send the report or its void again. A different report with the same stand and
receipt gets `conflict`, even if only its verb differs. After six hours the receipt is free, so a
report that's sent again without its time is then taken as a new one.

No reply says that the broker has restarted and lost its reports. Stock can then be wrong until every
stand has sent its reports and voids again, with their times.

### Clocks
A report happened now unless it gives a time, and it takes effect from its own second. It has to be
less than six hours old. A sale or a delivery can be up to a minute ahead of the broker's clock, but a
new count that's dated after the broker's present second gets `in_the_future`.

**Set a device's clock by `TIME`, or give no time.** If a shelf is counted while a sale or a delivery
is still dated ahead, that sale or delivery is taken in twice.

### Returns
A void's quantity is the total handed back so far, so **a second single return is sent as 2.** The
largest total holds, and an equal or smaller one gets `OK` and changes nothing. Of a sale of twelve,
voids of 1, 2 and 3 leave nine, in any order. The units that remain keep the sale's time.

A quantity gets `too_many_units` only if it's more than the sale was rung up for. A `VOID` with no
quantity cancels whatever remains. A count or a delivery can only be voided whole.

### Counts
What's left on a shelf is its latest count, plus the deliveries and minus the sales that are dated in
that count's second or after. It can go below zero. The latest count is the one with the latest time,
and of counts in the same second, the lowest holds. Without a count, what's left is unknown, so count
each shelf at least every six hours.

A new count that gives no time gets `just_delivered` if an unvoided delivery to that shelf, from any
stand, is dated in the present second, since the delivery would be taken in twice. Send the same line
a second later. Two limits remain, because a count is from the start of its second: **a delivery in a
timed count's second is added to it, and a sale in any count's second is taken off it.**

## Writing a runner's app
| Command | Meaning | Its own reasons for `ERR` |
|-|-|-|
| `SUB name zone seconds first-last` | Follow those places among the best sellers of the last so many seconds. | `name_in_use`, `too_many_subscriptions`, `too_many_rankings`, `out_of_memory` |
| `LOW name zone seconds first-last` | Follow those places among the items that will run out soonest, at the pace of the last so many seconds. | those of `SUB` |
| `UNSUB name` | End a subscription, as closing its connection does. | `unknown_subscription` |
| `STOCK zone seconds item` | Reply `OK left sold`, with what's left, or `-` if that's unknown, and the units sold in the last so many seconds. | |

Those seconds are the *window*, which is 1 to 21,600 seconds (six hours) long. A sale is in a window
for as many seconds as the window has, starting with its own. A place is 1 to 100. Only `SUB` takes the
zone `*`, which means the whole stadium. Each connection names its own subscriptions, and its `SUB` and
`LOW` subscriptions can't share a name.

### Rankings and ties
Best sellers are ranked by units sold, and not by money. Ties go by the bytes of the items' names. An
item with no units sold has no place.

An item has a place in a `LOW` ranking if `left` is known and is no more than `sold`, as `STOCK` would
give them. The smallest `left / sold` comes first, and zero or less left counts as zero. Ties go to the
larger `sold`, and then by the bytes of the names. An item whose latest count turns six hours old
departs, just as if it had been restocked.

### Notices
A subscription starts out empty, and each `NOTICE name change…` line brings it up to date. A change is
`arrive:item:place`, `depart:item:place` or `move:item:from:to`. Keep a place for each item, and apply
a whole line before you show it. Notices that were due before a command come before its reply, so the
reply to `TIME` tells you that you've caught up.

A runner that pauses still gets a notice for each change, and they wait in its connection. So **apply
all the notices that have arrived before you redraw,** or you'll show a stale ranking. Changes are
only merged into one notice if they come before the broker can send the first of them. That happens
while it's busy with other commands, and once the connection's buffers are full, which takes some
300 KB or more, or thousands of short notices. Those that are already waiting are never merged.

## Room
The broker holds 1,000,000 reports of 10,000 different items, 256 rankings, and 32 subscriptions for
each connection. `SUB` and `LOW` share those quotas. Subscriptions with the same verb, zone and window
share one ranking, whatever their places. `STOCK` needs no room, and a large sale takes no more than a
small one. Full quotas of reports, items and rankings used 1.6 GB.

The broker may use all of the machine's or the container's memory, unless you set a limit such as
`STET_MEMORY=4G`. It refuses new reports and subscriptions at 70% of that, and takes one connection
for each MB.

## Speed
The broker runs on one core. These figures are measurements, and none of them is a bound.

| Load | Sales a second |
|-|-|
| 200 runners on 20 rankings | about 50,000 |
| 500 runners on 256 rankings that every sale reached | about 400 |
| 200,000 sales remembered, and a `LOW` on each of eight zones with 500 counted items | about 30,000 |
| Full quotas, and 256 `LOW` rankings that every sale reached | about 350 |

Every client waits while a new ranking is counted, which took 0.2 s for a million sales, or 0.05 s for
a `LOW`. They also wait while the windows move. The longest wait measured so far is 57 s, with 256
`LOW` rankings and a million reports, of which 990,000 were sales dated over 45 of the coming seconds.
A longer wait is possible.

## Accepted limits
The owner has accepted each of these.

- **Nothing survives a restart.** Stands can safely refill the broker by sending their reports and
  voids again, with their times.
- **Stands and runners are trusted staff.** There's no sign-in, so anyone who can reach the port can
  report, void and subscribe. One stand that reports 10,000 made-up items keeps any new item out for
  six hours, even if it voids them.
- **A delivery or a sale that's dated ahead doesn't get a count refused.** If the count already took
  it in, it's taken in twice, until the shelf is counted again.
- **A void that arrives before its report is refused,** so its stand has to send it again.
- **A clock that's briefly set far ahead loses reports.** If the broker's clock makes them look six
  hours old, they're forgotten, and they stay missing once it's put right.
- **A notice has no deadline.** Everyone waits while a ranking is counted or moved on, and so does a
  shutdown. The Speed section has measurements.
- **A runner needn't hear of a ranking that's already out of date.** If it changes several times
  before the broker can send a notice, one notice takes the runner straight to the latest.

Nothing that another runner subscribes to, drops or fails to read makes your notices wrong. But all
runners share one machine, so the others can affect you in three ways.

- **They can keep you from subscribing.** The 256 rankings are first come, first served, so eight
  connections can take them all and keep them. You can then only join a ranking that someone already
  follows. A subscription that you have is never taken away for someone else's.
- **They can make you wait,** since nothing limits how often a client asks for a new ranking. Your
  notices then come late, and a change that's undone in the meantime is never mentioned. A report
  that gives no time is dated when the broker gets to it.
- **They can use up the room.** A newcomer gets `BYE full` once the connections are all taken. Even
  empty rankings and subscriptions count toward memory, so runners can get every new report and
  subscription refused. With 1 GB, that takes about 230 empty rankings and 10,000 items, or about
  410 connections that follow all the places they can.

## What's proved
`stet prove` shows that these statements hold for every input. They're about the broker's core, which
is src/broker.stet and the modules that it uses. Carrying commands to the core and its answers back is
mostly only tested, as the next section says.

### Rankings and notices
- Applying a `SUB` notice gives exactly the runner's places in a fresh count of the remembered sales,
  with ties settled by name. That holds after any reports, voids and moves of the clock, and the same
  totals can only give one ranking.
- A runner has a notice exactly when its places differ from what it was last told. The notice names
  no item that kept its place, and each place that it gives is right. Departures come first, and
  then arrivals and moves, each from the top down.
- When a report, a void or the clock changes the places of a runner that was up to date, that runner
  is listed to be woken.
- Subscribing, unsubscribing and taking a notice leave the reports and all other subscriptions alone.

### Stock
- What's left of an item, and what it has sold, are always what a fresh reckoning of the remembered
  reports gives. Their times matter, and the order in which they arrived doesn't.
- Applying a `LOW` notice gives exactly the runner's places by those two numbers, with `left / sold`
  compared exactly. The same numbers can only give one ranking.
- A shelf that's known to be empty is in the first 100 places of `LOW`, unless other empty ones fill
  them all. One with no count in the last six hours has no place, even if it's empty.
- A sale or a delivery dated before an item's latest count doesn't change what's left, when it arrives
  or when it's voided.
- When a new count with no time is accepted, what's left is no more than it counted.
- A new count is never accepted for a second that hasn't come. So unless the clock is set back, the
  passing of time never replaces a shelf's count with another.
- A count, a delivery or a void of either leaves every best-seller ranking untouched.

### Reports and voids
- A new report is remembered as it was given, and a sale adds exactly its units. It's only refused if
  it's too old, too far ahead or over the quota of reports or of items, if the core is told that
  memory is short, or if it's a count with no time in the second of an unvoided delivery to its
  shelf. The refusal says which. It changes nothing, so the receipt stays free.
- A receipt is remembered until the broker's clock makes its report six hours old. Until then, the
  same report is accepted again and any other is a `conflict`. Neither changes anything.
- A plain void takes away exactly what remains of its sale, once. It's only refused if the receipt
  isn't remembered.
- What remains of a sale is what was rung up less its largest void, whatever order its voids arrive
  in and however often each is sent. It keeps the sale's time. A total that's no larger than an
  earlier one changes nothing.
- A void with a quantity is only refused if the receipt isn't remembered, isn't for a sale or was
  rung up for fewer units. The refusal says which.
- No void takes anything from a period that its sale wasn't in, and a refused void changes nothing.

### Quotas
- The quotas of reports, items and rankings are never exceeded.
- A ranking takes up room only while it has a subscriber. A subscription only gets
  `too_many_rankings` if it needs a new ranking and that quota is full.

### The server around the core
- Every report and void that has been read goes to the core unchanged, even when memory is short.
- Notices are taken from the core in only one place, which always passes their text on to be sent.
  That the text has every change is only tested.
- No index or arithmetic in src/ can go out of range, apart from counters such as the number of
  clients so far.

Two assumptions are checked at run time instead: that the core still has each subscription that a
connection holds, and that the number of bytes kept free for later fits in 64 bits.

## What's only tested
`stet test --scripts` runs all the tests, including the scripts in test/, which need Python 3.

- Reading commands, handing `STOCK`, `SUB`, `LOW` and `UNSUB` to the core, writing replies and
  notices, waking connections and following the clock are only tested. src/conversations.tests sends
  drawn lines from three connections to the running server, and compares every reply and notice with
  a plain model. When a client sends several lines at once, the others' notices may be merged, so
  those only have to add up to the right ranking. The owner's cases are in src/stock_cases.tests and
  src/return_cases.tests.
- The refusals that come before the core are only tested. They are `bad_arguments`, `name_in_use`,
  `unknown_subscription`, `too_many_subscriptions` and a subscription's `out_of_memory`.
- src/main.tests tries racing clients, slow runners and when their notices are merged, timeouts,
  giving back a closed connection's rankings, restarts and shutdown. None of that is proved.
- The limits' actual numbers, such as six hours or 256, are only tested, since the claims use the
  code's constants.
- The scripts in test/ try memory, speed, `BYE full` and the full quotas on the built program. They
  are the main check on deciding when memory is short, on keeping enough free for voids and notices,
  and on large sales taking no more room than small ones.

## Changing it
SPEC.md is the owner's brief, NOTES.md has the rules that must always hold, and AGENTS.md says where
things are in the code. Before a change lands, `stet prove --thorough` and
`stet test --thorough --scripts` have to pass.
