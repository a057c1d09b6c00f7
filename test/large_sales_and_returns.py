#!/usr/bin/env python3
"""Checks on a built broker with little memory that neither a sale's quantity nor its returns use any up."""
from harness import Client, broker, report_until_refused

MILLION = 1_000_000
QUANTITIES = [1, 2, 100, MILLION]


def fill_with_sales(stand, quantity, when="", at_once=1):
    """Returns how many sales fit. Their receipts count up from 0."""
    return report_until_refused(stand, lambda n: f"SALE s {n} north cap {quantity} {when}", at_once)


def huge_sales_fit_and_one_comes_back_a_unit_at_a_time():
    with broker("64M"):
        stand = Client()
        stand.tell([f"SALE s {n} north cap {MILLION}" for n in range(20_000)])
        stand.tell([f"VOID s 0 {total}" for total in range(1, 5001)])
        assert stand.ask("STOCK north 600 cap") == ["OK - 19999995000"]


def huge_sales_that_were_voided_leave_room_for_another():
    with broker("64M"):
        stand = Client()
        stand.tell([line for n in range(6146) for line in [f"SALE s {n} n c {MILLION}", f"VOID s {n}"]])
        assert stand.ask("SALE t 1 n c 1") == ["OK"]


def as_many_large_sales_fit_as_small_ones():
    room = {}
    for quantity in QUANTITIES:
        with broker("64M"):
            # How tightly the ledger is packed depends on which sales share a second, so they all do.
            stand = Client()
            room[quantity] = fill_with_sales(stand, quantity, when=stand.time(), at_once=100)

    # The runtime's measure of memory wavers by some 100 KB, which is 0.2% of this room.
    print(room)
    assert min(room.values()) > 0.99 * max(room.values()), room


def a_full_broker_still_takes_returns_of_every_sale(quantity):
    with broker("16M"):
        stand = Client()
        sales = fill_with_sales(stand, quantity)
        assert sales > 1000

        # Every sale has up to 20 returns, and the first thousand have up to 1,500.
        few, many = min(quantity - 1, 20), min(quantity - 1, 1500)
        for total in range(1, many + 1):
            stand.tell([f"VOID s {n} {total}" for n in range(sales if total <= few else 1000)])

        sold = sales * quantity - 1000 * many - (sales - 1000) * few
        assert stand.ask("STOCK north 21600 cap") == [f"OK - {sold}"]
        if many > 0:
            assert stand.ask("VOID s 0 1", "STOCK north 21600 cap") == ["OK", f"OK - {sold}"]


huge_sales_fit_and_one_comes_back_a_unit_at_a_time()
huge_sales_that_were_voided_leave_room_for_another()
as_many_large_sales_fit_as_small_ones()
for quantity in QUANTITIES:
    a_full_broker_still_takes_returns_of_every_sale(quantity)
