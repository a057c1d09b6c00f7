# Best Seller Rank Feed

A TCP broker for a stadium's merchandise. Stands publish sales and voids. Stock runners subscribe
to places in a ranking, such as the top five in the north concourse over the last ten minutes, and
hear only when those places change.

    stet build
    tmp/main --listen 127.0.0.1:7000

It keeps sales in memory and has no sign-in, so run it on a private network.

## An example
Connect with any line client, such as `nc 127.0.0.1 7000`. One connection can be both a stand and a
runner, as this one is. It sends the lines that are marked `>`.

    > SALE stand-1 1001 north scarf 3
    OK
    > SALE stand-1 1002 north cap 2
    OK
    > SUB top north 600 1-2
    OK
    NOTICE top arrive:scarf:1 arrive:cap:2
    > SALE stand-2 1001 north shirt-9 10
    OK
    NOTICE top depart:cap:2 arrive:shirt-9:1 move:scarf:1:2
    > SALE stand-2 1002 north shirt-9 4
    OK
    > VOID stand-1 1001
    OK
    NOTICE top depart:scarf:2 arrive:cap:2

## The protocol
Each command is one line, and gets `OK` or `ERR reason`, in order. A refused one changes nothing.
You can send many at once, but read the replies as you go, say after every thousand lines. The broker
stops reading from a client whose socket is full.

| Command | Meaning | Its own reasons for `ERR` |
|-|-|-|
| `SALE stand receipt zone item quantity [time]` | A sale, which happened now unless it gives a time | `conflict`, `too_old`, `in_the_future`, `too_many_sales`, `too_many_items`, `out_of_memory` |
| `VOID stand receipt` | Cancels that sale, at the time when it happened | `unknown_sale` |
| `SUB name zone seconds first-last` | Follows those places over the last so many seconds. The zone `*` is the whole stadium | `name_in_use`, `too_many_subscriptions`, `too_many_rankings`, `out_of_memory` |
| `UNSUB name` | Ends a subscription, as closing its connection does | `unknown_subscription` |
| `TIME` | Replies `OK time`, by the broker's clock | |

- A name of any kind is 1 to 64 ASCII letters, digits, `-`, `_` or `.`. A quantity is 1 to 1,000,000,
  a window is 1 to 21,600 seconds (six hours), and a place is 1 to 100. Anything else gets
  `ERR bad_arguments`. A line that isn't a command gets `ERR unknown_command`, and ends the connection.
- A time is in whole seconds since 1970. A sale can be less than six hours old, or up to a minute
  ahead, and counts from its own second for as many seconds as the window has.
- The broker remembers a receipt until its sale is six hours old. Until then it's safe to send a
  sale or a void again, and a different sale with the same stand and receipt is a `conflict`.
- Items are ranked by units sold, and ties by the bytes of their names. One with no units has no place.

A subscription starts out empty, and each `NOTICE name change…` line brings it up to date. A change is
`arrive:item:place`, `depart:item:place` or `move:item:from:to`. Keep a place for each item, and apply
a whole line before you show it. A runner that falls behind gets one notice for all that it missed.
Notices that were due before a command come before its reply, so `TIME` tells you that you've caught up.

Subscriptions with the same zone and window share one ranking and its totals, whatever their
places. The broker holds 1,000,000 sales of 10,000 different items, 256 rankings, and 32
subscriptions for each connection.

## How runners affect each other
Nothing that another runner subscribes to, drops or fails to read changes which items are in your
places, or makes your notices wrong. That's where the rule stops, since they all share one machine:
- **Others can keep you from subscribing.** The 256 rankings are first come, first served, so eight
  connections can take them all and keep them. You can then only join a zone and window that
  someone already follows. A subscription that you have is never taken away for someone else's.
- **Others can make you wait.** Everyone waits while a ranking is counted or moved on (see Speed),
  and nothing limits how often a client asks for a new one. Your notices then come late, and a
  change that's undone in the meantime is never mentioned. A sale that gives no time is dated
  when the broker gets to it.
- **Others can use up the room.** A newcomer gets `BYE full` once the connections are all taken, and
  rankings and subscriptions count toward the memory whose shortage refuses everyone's new sales and
  subscriptions, even while they're empty.

## What's proved
These are about the broker's core, in src/broker.stet and the modules that it uses.
- Applying a notice gives exactly the runner's places in a fresh count of the remembered sales,
  with ties settled by name. That holds after any sales, voids and moves of the clock, and the same
  totals can only give one ranking.
- A runner has a notice exactly when its places differ from what it was last told. The notice names
  no item that kept its place, and each place that it gives is right. Departures come first, and
  then arrivals and moves, each from the top down.
- A new sale adds exactly its units. It's only refused if it's too old, too far ahead or over the
  quota of sales or of items, or if the core is told that memory is short. The refusal says which.
- A remembered receipt is accepted for the same sale and is a `conflict` for any other, and either
  way it changes nothing. It's remembered until the broker's clock makes its sale six hours old.
- A void takes away exactly its sale's units, once, and nothing from a period that the sale wasn't
  in. It's only refused if the receipt isn't remembered.
- When a sale, a void or the clock changes the places of a runner that was up to date, that runner
  is listed to be woken.
- Subscribing, unsubscribing and taking a notice leave the sales and all other subscriptions alone.
- The quotas of sales, items and rankings are never exceeded. A ranking takes up room only while it
  has a subscriber, and a subscription is only refused if it needs a new one and there's no room.

These are proved of the server around it.
- Every sale and void that a connection runs goes to the core, even when memory is short.
- Notices are taken from the core in only one place, which always passes the resulting text on to
  be sent.
- No index or arithmetic in src/ can go out of range, apart from counters such as the number of
  clients so far.

Two assumptions are checked at run time instead: that the core still has each subscription that a
connection holds, and that the number of bytes kept free for subscriptions fits in 64 bits.

## What's only tested
The proofs begin with a command that has been read, and end with a list of changes and a list of
clients to wake. So these are only tested:
- Reading commands, writing replies and notices, waking connections and following the clock.
  src/conversations.tests sends drawn lines from three connections to the running server, and
  compares every reply and notice with a plain model. When a client sends several lines at once, the
  others' notices may be merged, so those only have to add up to the right ranking.
- The refusals that come before the core: `bad_arguments`, `name_in_use`, `unknown_subscription`,
  `too_many_subscriptions` and a subscription's `out_of_memory`.
- Racing clients, slow runners, timeouts, giving back a closed connection's rankings, restarts and
  shutdown, in src/main.tests.
- The limits' actual numbers, such as six hours or 256, since the claims use the code's constants.
- Memory, `BYE full` and the full quotas, which the scripts in test/ try on the built program.

## Speed
It runs on one core. It took about 50,000 sales a second with 200 runners on 20 rankings, and about
400 with 500 runners on 256 rankings that every sale reached. Full quotas of sales, items and
rankings used 1.4 GB. Clients wait while a new ranking is counted, which is 0.2 s for a million
sales. The longest wait measured was 23 s, when a million sales with the same time entered 256
rankings at once.

It may use all of the machine's or the container's memory, unless you set a limit such as
`STET_MEMORY=4G`. It refuses new sales and subscriptions at 70% of that, and takes one connection
for each MB.
