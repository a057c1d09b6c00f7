#!/usr/bin/env python3
"""Fills a small broker with sales, and then voids each in as many different parts as it can have."""
import os
import socket
import subprocess

PORT = int(os.environ["PORT"])


def void_in_parts(quantity):
    stand = socket.create_connection(("127.0.0.1", PORT), timeout=60)
    lines = stand.makefile("r")

    def ask(*commands):
        stand.sendall("".join(f"{command}\n" for command in commands).encode())
        return [lines.readline().strip() for _ in commands]

    sales = 0
    while (reply := ask(f"SALE s {sales} north cap {quantity}")) == ["OK"]:
        sales += 1
    assert reply == ["ERR out_of_memory"] and sales > 1000

    part, remaining = 1, quantity
    while part < remaining:
        for start in range(0, sales, 1000):
            voids = [f"VOID s {n} {part}" for n in range(start, min(start + 1000, sales))]
            assert set(ask(*voids)) == {"OK"}
        part, remaining = part + 1, remaining - part

    # The first part is still known for a repeat.
    assert ask("VOID s 0 1", "STOCK north 21600 cap") == ["OK", f"OK - {sales * (quantity - (part - 1))}"]


for quantity in [2, 100, 1_000_000]:
    command = [os.environ["PROGRAM"], "--listen", f"127.0.0.1:{PORT}"]
    server = subprocess.Popen(command, stdout=subprocess.PIPE, env={**os.environ, "STET_MEMORY": "16M"})
    try:
        assert server.stdout.readline().startswith(b"listening")
        void_in_parts(quantity)
        server.terminate()
        assert server.wait(20) == 0
    finally:
        server.kill()
