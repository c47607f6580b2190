#!/usr/bin/env python3
"""Runs the built server on a large day, where a follow takes long enough to hold others up.

Waits are counted in the events that the server replays, so they don't depend on the machine's speed.
"""
import random
import select
import socket
import struct
import time
from concurrent.futures import ThreadPoolExecutor
from contextlib import contextmanager

from support.days import LARGE_DAY, follow_all_day, make_day
from support.server import on_new_server, request_lines

rng = random.Random(1)


@contextmanager
def connections(server, count):
    """They're reset at the end, so the server forgets their questions."""
    opened = [server.connect(timeout=240) for _ in range(count)]
    for connection in opened:
        connection.setsockopt(socket.IPPROTO_TCP, socket.TCP_NODELAY, 1)
    yield opened
    for connection in opened:
        if connection.fileno() >= 0:
            connection.setsockopt(socket.SOL_SOCKET, socket.SO_LINGER, struct.pack("ii", 1, 0))
            connection.close()


def follows(count):
    return [follow_all_day(rng.randint(1, 2_000_000)) for _ in range(count)]


def expect_follows(connection, count):
    with connection.makefile() as replies:
        starts = sorted(replies.readline().split()[:2] for _ in range(count))
    assert starts == sorted([str(tag), "follow"] for tag in range(count)), "wrong replies"


def days_replayed(server):
    return server.status()["replayed"] / LARGE_DAY.events


def days_waited_for(server, questions):
    """Asks on a new connection, and returns how much was replayed until the last answer."""
    before = days_replayed(server)
    with connections(server, 1) as [connection]:
        connection.sendall(request_lines(questions))
        expect_follows(connection, len(questions))
    return days_replayed(server) - before


def check_follow_behind_streamed_batches(server, count):
    with connections(server, count) as batches:
        for request in request_lines(follows(200)).splitlines(keepends=True):
            for batch in batches:
                batch.sendall(request)
            time.sleep(0.001)
        time.sleep(0.5)

        days = max(days_waited_for(server, ["follow 09:30:00 09:40:00 7 20"]) for _ in range(5))
        print(f"behind {count} streamed batches, a short follow waited for {days:.2f} days' replay")
        assert days < 1, "a streamed batch held up a light connection"
        if count == 1:  # Fifty take over a minute.
            expect_follows(batches[0], 200)


def check_looks_beside_light_follows(server):
    """The fifty's follows gather on one pass, which sets off when the first two are answered."""
    times = "09:35 09:45 09:55 10:05 10:15 10:25 10:35 10:45 10:55 15:30".split()
    for mark, pause in [(" ", 0.1), (" ", 0.5), (" urgent ", 0.3)]:
        with connections(server, 53) as [analyst, *others], analyst.makefile() as replies:
            for at, other in enumerate(others):
                requests = request_lines(follows(1 if at < 2 else 10))
                other.sendall(requests.replace(b" follow", f"{mark}follow".encode()))
                time.sleep(0.05 if at < 2 else 0)
            for other in others[:2]:
                expect_follows(other, 1)

            time.sleep(pause)
            before = days_replayed(server)
            analyst.sendall("".join(f"a{mark}levels {at}:00 5\n" for at in times).encode())
            assert all(replies.readline().startswith("a levels buy ") for _ in times)
            days = days_replayed(server) - before
            print(f"beside 500 light follows, ten looks waited for {days:.2f} days' replay")
            assert days < 0.75, "the looks sat through the follows"


def check_batch_behind_departed_clients(server, size):
    with connections(server, 20) as departed:
        for connection in departed:
            connection.sendall(request_lines(follows(size)))
        time.sleep(0.5)
        for connection in departed:
            connection.close()

    days = days_waited_for(server, follows(20))
    print(f"behind closed batches of {size}, twenty follows waited for {days:.2f} days' replay")
    assert days < 3, "clients that had gone held up a batch"


def check_half_closed_batch(server):
    """It closes its sending side halfway through, on a quiet server."""
    with connections(server, 1) as [batch]:
        batch.sendall(request_lines(follows(500)))
        while days_replayed(server) < 0.5:
            time.sleep(0.05)
        batch.shutdown(socket.SHUT_WR)
        expect_follows(batch, 500)
    assert days_replayed(server) <= 2, "the follows began again"


def check_half_closed_batch_among_endless_ones(server):
    def place():
        return b"p place %d:%02d:00 7\n" % (rng.randint(10, 15), rng.randint(0, 59))

    with connections(server, 6) as [batch, *others], ThreadPoolExecutor(1) as pool:
        for other in others:
            other.sendall(b"".join(place() for _ in range(100)))
        batch.sendall(request_lines(follows(500)))
        batch.shutdown(socket.SHUT_WR)
        reading = pool.submit(expect_follows, batch, 500)
        while not reading.done():
            for other in select.select(others, [], [], 0.1)[0]:
                other.sendall(b"".join(place() for _ in range(other.recv(1 << 16).count(b"\n"))))
        reading.result()


def main():
    LARGE_DAY.write()
    for count in [1, 50]:
        on_new_server(check_follow_behind_streamed_batches, count)
    on_new_server(check_looks_beside_light_follows)
    for size in [1000, 500]:
        on_new_server(check_batch_behind_departed_clients, size)
    on_new_server(check_half_closed_batch)

    make_day()
    on_new_server(check_half_closed_batch_among_endless_ones)


main()
