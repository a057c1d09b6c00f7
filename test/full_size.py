#!/usr/bin/env python3
"""Fills the built broker to its quotas, and checks every runner against a fresh count."""
import collections
import contextlib
import random
import time

from harness import Follower, broker

SALES, ITEMS, RANKINGS, RUNNERS = 1_000_000, 10_000, 256, 500
ZONES = ["north", "south", "east", "west"]

rng = random.Random(1)
sales = {}  # (zone, item, quantity, time) by receipt, for those that haven't been voided


def long_name(number):
    return str(number).rjust(64, "x")


def sale(receipt, item, when):
    zone, quantity = rng.choice(ZONES), rng.randint(1, 1_000_000)
    sales[receipt] = (zone, long_name(item), quantity, when)
    return f"SALE {long_name(0)} {long_name(receipt)} {zone} {long_name(item)} {quantity} {when}"


def fresh_count(since):
    units = collections.Counter()
    for _, item, quantity, when in sales.values():
        if when >= since:
            units[item] += quantity
    best = sorted(units, key=lambda item: (-units[item], item))[:100]
    return {item: place for place, item in enumerate(best, 1)}


@contextlib.contextmanager
def timed(job):
    start = time.monotonic()
    yield
    print(f"{job}: {time.monotonic() - start:.2f} s", flush=True)


def main():
    stand = Follower()
    now = stand.time()

    # These are an hour or two old, so none of them reaches the edge of a window during the test.
    lines = [sale(n, n % ITEMS, now - rng.randint(3600, 7200)) for n in range(SALES - 1000)]
    with timed("a million sales"):
        stand.tell(lines)
    assert stand.ask("SALE s r north one-item-too-many 1") == ["ERR too_many_items"]

    runners = [Follower() for _ in range(RUNNERS)]
    with timed("two rankings of them all, for 250 runners"):
        for n, runner in enumerate(runners[:250]):
            runner.tell([f"SUB top * {21_600 - n % 2} 1-100"])
    for n, runner in enumerate(runners[250:]):
        runner.tell([f"SUB top * {1000 + n} 1-100"])
    stand.tell([f"SUB soon{n} * {n} 1-100" for n in range(1, RANKINGS - 252 + 1)])
    assert stand.ask("SUB more * 999 1-5") == ["ERR too_many_rankings"]

    with timed("a thousand sales and voids that reach every ranking"):
        receipts = range(SALES - 1000, SALES)
        stand.tell([sale(n, rng.randrange(200), stand.time()) for n in receipts])
        stand.tell([f"VOID {long_name(0)} {long_name(n)}" for n in receipts[::2]])
    for n in receipts[::2]:
        del sales[n]
    assert stand.ask(f"SALE s r north {long_name(0)} 1") == ["ERR too_many_sales"]

    with timed("voids of parts that reach every ranking, each sent twice"):
        for n in receipts[1::2]:
            zone, item, quantity, when = sales[n]
            part = rng.randint(1, quantity)
            stand.tell([f"VOID {long_name(0)} {long_name(n)} {part}"] * 2)
            sales[n] = (zone, item, quantity - part, when)

    everything, recent = fresh_count(since=0), fresh_count(since=now)
    for n, runner in enumerate(runners):
        runner.time()
        assert runner.places["top"] == (everything if n < 250 else recent)

    # With no more commands, the real clock has to empty the shortest windows.
    while any(stand.places.values()):
        stand.apply(stand.hear())


with broker():
    main()
