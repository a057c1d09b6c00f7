#!/usr/bin/env python3
"""Follows eight zones' stock on the built broker, which has to keep up with a thousand sales a second."""
import collections
import fractions
import random
import time

from harness import Follower, broker

REMEMBERED, ITEMS, ZONES, NEW_SALES = 200_000, 500, 8, 10_000


def trade(rng, pick_item):
    client = Follower()
    now = client.time()
    shelves = [(f"zone-{zone}", f"item-{item}") for zone in range(ZONES) for item in range(ITEMS)]
    left, sold = {shelf: rng.randrange(250) for shelf in shelves}, collections.Counter()

    # Every sale is after the counts, and stays in the window for the whole test.
    counts = [f"COUNT c {n} {zone} {item} {left[zone, item]} {now - 20_000}" for n, (zone, item) in enumerate(shelves)]

    def sale(receipt, when):
        shelf, quantity = (f"zone-{rng.randrange(ZONES)}", f"item-{pick_item()}"), rng.randint(1, 3)
        left[shelf] -= quantity
        sold[shelf] += quantity
        return f"SALE s {receipt} {shelf[0]} {shelf[1]} {quantity} {when}"

    client.tell([sale(n, now - rng.randrange(20_000)) for n in range(REMEMBERED)] + counts)
    client.tell([f"LOW zone-{zone} zone-{zone} 21600 1-100" for zone in range(ZONES)])

    sales = [sale(REMEMBERED + n, "") for n in range(NEW_SALES)]
    start = time.monotonic()
    client.tell(sales)
    rate = NEW_SALES / (time.monotonic() - start)
    print(f"{rate:.0f} sales a second", flush=True)
    assert rate >= 1000

    replies = client.ask(*[f"STOCK {zone} 21600 {item}" for zone, item in shelves])
    assert replies == [f"OK {left[shelf]} {sold[shelf]}" for shelf in shelves]

    def urgency(shelf):
        return fractions.Fraction(left[shelf], sold[shelf]) if left[shelf] > 0 else 0, -sold[shelf], shelf

    for zone in {zone for zone, _ in shelves}:
        ranking = sorted((shelf for shelf in shelves if shelf[0] == zone and left[shelf] <= sold[shelf]), key=urgency)
        assert client.places[zone] == {item: place for place, (_, item) in enumerate(ranking[:100], 1)}


def follow_a_busy_zone_with_every_ranking():
    # Each item sells in every second, so each tick has every ranking work out every level again.
    stand, items = Follower(), 20
    start = stand.time() - 21_000
    stand.tell([f"COUNT c {n} north item-{n} 0 {start}" for n in range(items)])
    stand.tell([f"SALE s {n} north item-{n % items} 1 {start + n // items}" for n in range(items * 21_060)])
    runners = [Follower() for _ in range(8)]
    for n, runner in enumerate(runners):
        runner.tell([f"LOW n{i} north {20_000 + 32 * n + i} 1-5" for i in range(32)])

    # A sale reaches all 256 of them. Adding up every second each time would take over 10 ms.
    began = time.monotonic()
    stand.tell([f"SALE t {n} north item-{n % items} 1" for n in range(1000)])
    seconds = time.monotonic() - began
    print(f"a thousand sales that reach every ranking: {seconds:.2f} s", flush=True)
    assert seconds < 8


# Sales are spread over the items, and then they're all of one shirt.
rng = random.Random(1)
with broker():
    trade(rng, lambda: rng.randrange(ITEMS))
with broker():
    trade(rng, lambda: 0)
with broker():
    follow_a_busy_zone_with_every_ranking()
