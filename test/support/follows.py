"""Batches of follows through a whole day, and the waits that they cause on the large day.

Waits are counted in the events that are replayed, so they don't depend on the machine's speed.
"""
import random
import socket
import struct
from contextlib import contextmanager

from support.days import LARGE_DAY, follow_all_day
from support.server import request_lines

rng = random.Random(1)


@contextmanager
def connections(server, count):
    """They're reset at the end, so the server forgets their questions."""
    opened = [server.connect(timeout=240) for _ in range(count)]
    for connection in opened:
        connection.setsockopt(socket.IPPROTO_TCP, socket.TCP_NODELAY, 1)
    yield opened
    for connection in opened:
        if connection.fileno() >= 0:
            connection.setsockopt(socket.SOL_SOCKET, socket.SO_LINGER, struct.pack("ii", 1, 0))
            connection.close()


def draw_follows(count):
    return [follow_all_day(rng.randint(1, 2_000_000)) for _ in range(count)]


def expect_follows(connection, count):
    with connection.makefile() as replies:
        starts = sorted(replies.readline().split()[:2] for _ in range(count))
    assert starts == sorted([str(tag), "follow"] for tag in range(count)), "wrong replies"


def days_replayed(server):
    return server.status()["replayed"] / LARGE_DAY.events


def days_waited_for(server, questions):
    """Asks on a new connection, and returns how much was replayed until the last answer."""
    before = days_replayed(server)
    with connections(server, 1) as [connection]:
        connection.sendall(request_lines(questions))
        expect_follows(connection, len(questions))
    return days_replayed(server) - before
