#!/usr/bin/env python3
"""Runs the built broker with little memory, which a scene can't do."""
import random
import time

from harness import Client, broker, report_until_refused


def connect():
    return Client(small_buffers=True)


def sales_are_refused_but_voids_and_notices_go_on():
    stand, runner = connect(), connect()
    assert stand.ask("SALE s 1 north cap 2", "SALE s 2 north mug 1") == ["OK", "OK"]
    assert runner.ask("SUB top north 600 1-5") == ["OK"]
    assert runner.hear() == "NOTICE top arrive:cap:1 arrive:mug:2"

    def filler(receipt):
        return f"SALE {0:064} {receipt:064} south {receipt % 300} 1"

    # The runtime's measure of memory wavers by some 100 KB, so the first refusal isn't final. To
    # get well past it, void items with short names out of many rankings. The room that's then kept
    # for them to come back is over 1 MB more than they took.
    stand.tell([f"SALE west {n} west {n} 1" for n in range(300)])
    spares = connect()
    for i in range(32):
        assert spares.ask_past_notices(f"SUB n{i} west {600 + i} 1-1") == "OK"
    assert report_until_refused(stand, filler) > 10_000
    stand.tell([f"VOID west {n}" for n in range(300)])

    assert stand.ask("SALE s 3 north pin 9", "SUB more north 600 1-5") == ["ERR out_of_memory"] * 2
    assert stand.ask("SALE s 1 north cap 2", "SALE s 1 north cap 3") == ["OK", "ERR conflict"]
    assert stand.ask("VOID s 3", "UNSUB more") == ["ERR unknown_sale", "ERR unknown_subscription"]

    # Even a stand that has only just connected can void.
    assert connect().ask("VOID s 1") == ["OK"]
    assert runner.hear() == "NOTICE top depart:cap:1 move:mug:2:1"
    stand.tell([f"VOID {0:064} {receipt:064}" for receipt in range(1000)])

    # Rankings that are given up make room again.
    for i in range(32):
        assert spares.ask_past_notices(f"UNSUB n{i}") == "OK"
    assert stand.ask("SALE s 3 north pin 9") == ["OK"]


def a_new_ranking_is_refused_unless_there_is_room_for_every_item(follow, verb, quantity):
    stand, runner = connect(), connect()
    for n in range(10_000):
        assert stand.ask(f"{verb} s {n} north {n:064} {quantity}") == ["OK"]
    assert runner.ask_past_notices(f"{follow} first north 600 1-1") == "OK"

    def filler(receipt):
        return f"SALE {0:064} {receipt:064} south {0:064} 1"

    # Leave room for about half of a ranking's 3 MB.
    assert runner.ask_past_notices(f"{follow} spare east 600 1-1") == "OK"
    accepted = report_until_refused(stand, filler)
    assert runner.ask("UNSUB spare") == ["OK"]
    for receipt in range(accepted, accepted + 2000):
        assert stand.ask(filler(receipt)) == ["OK"]

    assert runner.ask(f"{follow} second north 601 1-1") == ["ERR out_of_memory"]

    # What's left is enough to share a ranking, and to go on selling.
    assert runner.ask(f"{follow} second north 600 1-1") == ["OK"]
    assert runner.hear() == f"NOTICE second arrive:{0:064}:1"
    assert stand.ask(filler(accepted + 2000)) == ["OK"]


def reports_from_a_fast_clock_cannot_overrun_memory_when_their_time_comes(follow, zone):
    runners = [connect() for _ in range(8)]
    for n, runner in enumerate(runners):
        subscriptions = [f"{follow} n{i} {zone} {600 + 32 * n + i} 1-1" for i in range(32)]
        runner.tell(subscriptions)

    # These are in no ranking yet, and then they enter all 256 at once.
    stand = connect()
    soon = stand.time() + 5

    def report(n):
        # A count can't be ahead, so each item is counted now, and sells out soon.
        item = n // 2
        return f"SALE s {item} north {item:064} 1 {soon}" if n % 2 else f"COUNT c {item} north {item:064} 1"

    assert report_until_refused(stand, report) // 2 > 400
    for runner in runners:
        assert [runner.hear() for _ in range(32)] == [f"NOTICE n{i} arrive:{0:064}:1" for i in range(32)]
    assert stand.ask("VOID s 1") == ["OK"]


def stock_is_still_answered_when_ever_more_zones_use_up_the_memory(verb):
    # Zones have no quota, and each has its own stock.
    stand = connect()
    assert stand.ask("COUNT c 1 north cap 7") == ["OK"]
    assert report_until_refused(stand, lambda n: f"{verb} s {n} zone-{n} cap 1") > 10_000
    assert stand.ask("STOCK north 60 cap", "VOID c 1", "STOCK north 60 cap") == ["OK 7 0", "OK", "OK - 0"]


def runners_stay_connected_when_their_empty_places_fill():
    # These fill every place at once, after subscriptions and other sales have used up the memory.
    stand = connect()
    soon = stand.time() + 5
    stand.tell([f"SALE s {n} north {n:064} 1 {soon}" for n in range(100)])
    runners = [connect() for _ in range(50)]
    replies = [runner.ask(*[f"SUB n{i} north 600 1-100" for i in range(32)]) for runner in runners]
    assert replies[:20] == [["OK"] * 32] * 20
    report_until_refused(stand, lambda n: f"SALE {0:064} {n:064} south {0:064} 1")

    arrivals = " ".join(f"arrive:{n:064}:{n + 1}" for n in range(100))
    for runner, its_replies in zip(runners, replies):
        for i, reply in enumerate(its_replies):
            if reply != "ERR out_of_memory":
                assert runner.hear() == f"NOTICE n{i} {arrivals}"


def nobody_is_cut_off_however_memory_is_used_up(rng, megabytes):
    stand, *runners = [connect() for _ in range(megabytes)]  # as many as it takes
    items, rankings = rng.choice([100, 10_000]), rng.choice([1, 4, 256])
    sale_time = stand.time() + rng.choice([0, 2])

    def offer(client, command):
        assert client.ask_past_notices(command) in ("OK", "ERR out_of_memory")

    def sell():
        for n in range(items):
            offer(stand, f"SALE s {n} north {n:064} 1 {sale_time}")

    def sell_elsewhere():
        report_until_refused(stand, lambda n: f"SALE {0:064} {n:064} south {0:064} 1")

    def subscribe():
        for runner in runners:
            for i in range(32):
                offer(runner, f"SUB {i:064} north {600 + rng.randrange(rankings)} 1-{rng.choice([1, 100, 100])}")

    for step in rng.choice([[sell, subscribe], [subscribe, sell]]) + [sell_elsewhere]:
        step()

    # Neither the clock nor a void can be refused. These move every item, while no runner reads.
    time.sleep(max(sale_time + 0.1 - time.time(), 0))
    for n in range(10):
        assert stand.ask_past_notices(f"VOID s {n}") in ("OK", "ERR unknown_sale")
    for runner in runners:
        assert runner.ask_past_notices("TIME").startswith("OK ")


def a_full_broker_turns_away_newcomers_and_keeps_its_runners():
    # Half of 32 MB, at 512 KB each, is 32 connections.
    runners = [connect() for _ in range(31)]
    for runner in runners:
        assert runner.ask("SUB top north 600 1-5") == ["OK"]
    stand = connect()
    assert stand.ask("SALE s 1 south cap 1") == ["OK"]

    time.sleep(6)  # After 5 s, a listener that evicted quiet clients would take a runner's place.
    newcomer = connect()
    assert newcomer.ask("SALE s 2 north mug 9") == ["BYE full"]
    assert newcomer.lines.read() == ""
    newcomer.close()

    assert stand.ask("SALE s 3 north cap 1") == ["OK"]
    for runner in runners:
        assert runner.hear() == "NOTICE top arrive:cap:1"

    runners.pop().close()
    deadline = time.monotonic() + 20
    while (reply := connect().ask("VOID s 2")) == ["BYE full"] and time.monotonic() < deadline:
        time.sleep(0.1)
    assert reply == ["ERR unknown_sale"]


with broker("32M"):
    sales_are_refused_but_voids_and_notices_go_on()
with broker("32M"):
    a_new_ranking_is_refused_unless_there_is_room_for_every_item("SUB", "SALE", 1)
with broker("32M"):
    a_new_ranking_is_refused_unless_there_is_room_for_every_item("LOW", "COUNT", 0)
with broker("64M"):
    reports_from_a_fast_clock_cannot_overrun_memory_when_their_time_comes("SUB", "*")
with broker("64M"):
    reports_from_a_fast_clock_cannot_overrun_memory_when_their_time_comes("LOW", "north")
for verb in ["SALE", "COUNT", "DELIVER"]:
    with broker("32M"):
        stock_is_still_answered_when_ever_more_zones_use_up_the_memory(verb)
with broker("56M"):
    runners_stay_connected_when_their_empty_places_fill()
with broker("32M"):
    a_full_broker_turns_away_newcomers_and_keeps_its_runners()
for seed in range(12):
    print(f"seed {seed}", flush=True)
    rng = random.Random(seed)
    megabytes = rng.choice([16, 32])
    with broker(f"{megabytes}M"):
        nobody_is_cut_off_however_memory_is_used_up(rng, megabytes)
