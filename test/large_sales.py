#!/usr/bin/env python3
"""Sends sales of many units, and their voids, to a built broker that has little memory."""
import contextlib
import os
import socket
import subprocess

PORT = int(os.environ["PORT"])
MILLION = 1_000_000


class Stand:
    def __init__(self):
        self.socket = socket.create_connection(("127.0.0.1", PORT), timeout=60)
        self.lines = self.socket.makefile("r")

    def ask(self, *commands):
        self.socket.sendall("".join(f"{command}\n" for command in commands).encode())
        return [self.lines.readline().strip() for _ in commands]

    def tell(self, commands):
        for start in range(0, len(commands), 1000):
            replies = set(self.ask(*commands[start:start + 1000]))
            assert replies == {"OK"}, f"{replies} within {start + 1000} lines"


@contextlib.contextmanager
def stand_of_a_broker(memory):
    command = [os.environ["PROGRAM"], "--listen", f"127.0.0.1:{PORT}"]
    server = subprocess.Popen(command, stdout=subprocess.PIPE, env={**os.environ, "STET_MEMORY": memory})
    try:
        assert server.stdout.readline().startswith(b"listening")
        yield Stand()
        server.terminate()
        assert server.wait(20) == 0
    finally:
        server.kill()


def huge_sales_fit_and_one_comes_back_a_unit_at_a_time():
    with stand_of_a_broker("64M") as stand:
        stand.tell([f"SALE s {n} north cap {MILLION}" for n in range(20_000)])
        stand.tell([f"VOID s 0 {total}" for total in range(1, 5001)])
        assert stand.ask("STOCK north 600 cap") == ["OK - 19999995000"]


def huge_sales_that_were_voided_leave_room_for_another():
    with stand_of_a_broker("64M") as stand:
        stand.tell([line for n in range(6146) for line in [f"SALE s {n} n c {MILLION}", f"VOID s {n}"]])
        assert stand.ask("SALE t 1 n c 1") == ["OK"]


def room_for_sales_of(quantity):
    with stand_of_a_broker("64M") as stand:
        # How tightly the ledger is packed depends on which sales share a second, so they all do.
        now = stand.ask("TIME")[0].split()[1]
        for start in range(0, MILLION, 100):
            replies = stand.ask(*[f"SALE s {n} north cap {quantity} {now}" for n in range(start, start + 100)])
            if "ERR out_of_memory" in replies:
                return start + replies.index("ERR out_of_memory")
            assert set(replies) == {"OK"}
    raise AssertionError("memory never ran short")


def as_many_large_sales_fit_as_small_ones():
    # The runtime's measure of memory wavers by some 100 KB, which is 0.2% of this room.
    room = {quantity: room_for_sales_of(quantity) for quantity in [1, 2, 100, MILLION]}
    print(room)
    assert min(room.values()) > 0.99 * max(room.values()), room


huge_sales_fit_and_one_comes_back_a_unit_at_a_time()
huge_sales_that_were_voided_leave_room_for_another()
as_many_large_sales_fit_as_small_ones()
