#!/usr/bin/env python3
"""Fills a small broker with sales of each size, and then voids them bit by bit."""
import os
import socket
import subprocess

PORT = int(os.environ["PORT"])


def fill_and_void(quantity):
    stand = socket.create_connection(("127.0.0.1", PORT), timeout=60)
    lines = stand.makefile("r")

    def ask(*commands):
        stand.sendall("".join(f"{command}\n" for command in commands).encode())
        return [lines.readline().strip() for _ in commands]

    sales = 0
    while (reply := ask(f"SALE s {sales} north cap {quantity}")) == ["OK"]:
        sales += 1
    assert reply == ["ERR out_of_memory"] and sales > 1000

    # Every sale has up to 20 returns, and the first thousand have up to 1,500.
    few, many = min(quantity - 1, 20), min(quantity - 1, 1500)
    for total in range(1, many + 1):
        returned = sales if total <= few else 1000
        for start in range(0, returned, 1000):
            voids = [f"VOID s {n} {total}" for n in range(start, min(start + 1000, returned))]
            assert set(ask(*voids)) == {"OK"}

    sold = sales * quantity - 1000 * many - (sales - 1000) * few
    assert ask("STOCK north 21600 cap") == [f"OK - {sold}"]
    if many > 0:
        assert ask("VOID s 0 1", "STOCK north 21600 cap") == ["OK", f"OK - {sold}"]


for quantity in [1, 2, 100, 1_000_000]:
    command = [os.environ["PROGRAM"], "--listen", f"127.0.0.1:{PORT}"]
    server = subprocess.Popen(command, stdout=subprocess.PIPE, env={**os.environ, "STET_MEMORY": "16M"})
    try:
        assert server.stdout.readline().startswith(b"listening")
        fill_and_void(quantity)
        server.terminate()
        assert server.wait(20) == 0
    finally:
        server.kill()
