# Best Seller Rank Feed

A TCP broker for a stadium's merchandise. Stands publish sales and voids. Stock runners subscribe
to places in a ranking, such as the top five in the north concourse over the last ten minutes, and
hear only when those places change.

    stet build
    tmp/main --listen 127.0.0.1:7000

It keeps sales in memory and has no sign-in, so run it on a private network.

## An example
Connect with any line client, such as `nc 127.0.0.1 7000`. One connection can be both a stand and a
runner, as this one is. It sends the lines that are marked `>`.

    > SALE stand-1 1001 north scarf 3
    OK
    > SALE stand-1 1002 north cap 2
    OK
    > SUB top north 600 1-2
    OK
    NOTICE top arrive:scarf:1 arrive:cap:2
    > SALE stand-2 1001 north shirt-9 10
    OK
    NOTICE top depart:cap:2 arrive:shirt-9:1 move:scarf:1:2
    > SALE stand-2 1002 north shirt-9 4
    OK
    > VOID stand-1 1001
    OK
    NOTICE top depart:scarf:2 arrive:cap:2

## The protocol
Each command is one line, and gets `OK` or `ERR reason`, in order. A refused one changes nothing.

| Command | Meaning | Its own reasons for `ERR` |
|-|-|-|
| `SALE stand receipt zone item quantity [time]` | A sale, which happened now unless it gives a time | `conflict`, `too_old`, `in_the_future`, `too_many_sales`, `too_many_items`, `out_of_memory` |
| `VOID stand receipt` | Cancels that sale, at the time when it happened | `unknown_sale` |
| `SUB name zone seconds first-last` | Follows those places over the last so many seconds. The zone `*` is the whole stadium | `name_in_use`, `too_many_subscriptions`, `too_many_rankings`, `out_of_memory` |
| `UNSUB name` | Ends a subscription, as closing its connection does | `unknown_subscription` |
| `TIME` | Replies `OK time`, by the broker's clock | |

- A name of any kind is 1 to 64 ASCII letters, digits, `-`, `_` or `.`. A quantity is 1 to 1,000,000,
  a window is 1 to 21,600 seconds (six hours), and a place is 1 to 100. Anything else gets
  `ERR bad_arguments`. A line that isn't a command gets `ERR unknown_command`, and ends the connection.
- A time is in whole seconds since 1970. A sale can be less than six hours old, or up to a minute
  ahead, and counts from its own second for as many seconds as the window has.
- The broker remembers a receipt until its sale is six hours old. Until then it's safe to send a
  sale or a void again, and a different sale with the same stand and receipt is a `conflict`.
- Items are ranked by units sold, and ties by the bytes of their names. One with no units has no place.

A subscription starts out empty, and each `NOTICE name change…` line brings it up to date. A change is
`arrive:item:place`, `depart:item:place` or `move:item:from:to`. Keep a place for each item, and apply
a whole line before you show it. A runner that falls behind gets one notice for all that it missed.
Notices that were due before a command come before its reply, so `TIME` tells you that you've caught up.

Subscriptions with the same zone and window share one ranking and its totals, whatever their
places. The broker holds 1,000,000 sales of 10,000 different items, 256 rankings, and 32
subscriptions for each connection.

## What's proved
These are about the broker's core, in src/broker.stet and the modules that it uses.
- Applying a notice gives exactly the runner's places in a fresh count of the remembered sales,
  with ties settled by name. That holds after any sales, voids and moves of the clock.
- A notice has changes exactly when the runner's places differ from what it was last told, and it
  names no item that kept its place.
- A new sale adds exactly its units, and a remembered receipt that's sent again changes nothing.
  No sale is forgotten until it's six hours old.
- A void takes away exactly its sale's units, once, and nothing from a period that the sale wasn't in.
- When a sale, a void or the clock changes the places of a runner that was up to date, that runner
  is listed to be woken.
- Subscribing, unsubscribing and taking a notice leave the sales and all other subscriptions alone.

The rest is only tested: reading commands, writing notices as text, waking connections and sending
to them, following the clock, telling a conflict from a repeat, and the quotas. The tests compare
the broker with a plain recount, and run the server with racing clients, a slow runner and a restart.

## Speed
It runs on one core. It took about 50,000 sales a second with 200 runners on 20 rankings, and about
400 with 500 runners on 256 rankings that every sale reached. Full quotas of sales, items and
rankings used 1.4 GB. Clients wait while a new ranking is counted, which is 0.2 s for a million
sales. The longest wait measured was 15 s, when a million sales with the same time entered 256
rankings at once.
