"""Starts the built broker and talks to it, for the scripts in this folder. It isn't a test itself."""
import collections
import contextlib
import os
import socket
import subprocess

PORT = int(os.environ["PORT"])

# The broker stops reading from a client whose socket is full, so replies are read after this many lines.
BATCH_SIZE = 1000


@contextlib.contextmanager
def broker(memory=None):
    """Runs a fresh broker, with a limit such as "32M" if one is given, and checks that it stops cleanly."""
    command = [os.environ["PROGRAM"], "--listen", f"127.0.0.1:{PORT}"]
    limit = {"STET_MEMORY": memory} if memory else {}
    server = subprocess.Popen(command, stdout=subprocess.PIPE, env={**os.environ, **limit})
    try:
        assert server.stdout.readline().startswith(b"listening")
        yield
        server.terminate()
        assert server.wait(20) == 0
    finally:
        server.kill()


class Client:
    """One connection. It takes the next line as a command's reply, so a stray notice fails a check."""

    def __init__(self, small_buffers=False):
        self.socket = socket.socket()
        if small_buffers:
            # A notice that hasn't been read then stays in the broker's memory.
            self.socket.setsockopt(socket.SOL_SOCKET, socket.SO_RCVBUF, 16_384)
            self.socket.setsockopt(socket.IPPROTO_TCP, socket.TCP_MAXSEG, 1400)
        self.socket.settimeout(60)
        self.socket.connect(("127.0.0.1", PORT))
        self.lines = self.socket.makefile("r")

    def ask(self, *commands):
        """Returns a reply for each command."""
        replies = []
        for start in range(0, len(commands), BATCH_SIZE):
            batch = commands[start:start + BATCH_SIZE]
            self.socket.sendall("".join(f"{command}\n" for command in batch).encode())
            replies += [self.next_reply() for _ in batch]
        return replies

    def tell(self, commands):
        """Sends a list of commands, each of which has to get OK."""
        replies = set(self.ask(*commands))
        assert replies == {"OK"}, replies

    def ask_past_notices(self, command):
        [line] = self.ask(command)
        while line.startswith("NOTICE"):
            line = self.hear()
        return line

    def time(self):
        return int(self.ask("TIME")[0].split()[1])

    def next_reply(self):
        return self.hear()

    def hear(self):
        return self.lines.readline().strip()

    def close(self):
        self.lines.close()
        self.socket.close()


class Follower(Client):
    """A client that applies each notice that comes before a reply, as a runner's app would."""

    def __init__(self):
        super().__init__()
        self.places = collections.defaultdict(dict)  # by subscription, and then by item

    def next_reply(self):
        while (line := self.hear()).startswith("NOTICE"):
            self.apply(line)
        return line

    def apply(self, notice):
        """Each change has to start from the item's place, and the notice has to change something."""
        _, subscription, *changes = notice.split()
        places = self.places[subscription]
        before = dict(places)
        for change in changes:
            kind, item, *numbers = change.split(":")
            assert places.pop(item, None) == (None if kind == "arrive" else int(numbers[0]))
            if kind != "depart":
                places[item] = int(numbers[-1])
        assert places != before


def report_until_refused(stand, report, at_once=1):
    """Sends report(0), report(1) and so on, and returns how many came before the first that memory was short for.

    Sending several at once is faster, but some after that one may then be accepted too.
    """
    for start in range(0, 1_000_000, at_once):
        replies = stand.ask(*[report(receipt) for receipt in range(start, start + at_once)])
        for receipt, reply in enumerate(replies, start):
            if reply != "OK":
                assert reply == "ERR out_of_memory", reply
                return receipt
    raise AssertionError("memory never ran short")
