#!/usr/bin/env python3
"""Checks who waits for a batch whose client has closed its sending side, and what it waits for."""
import select
import socket
import time
from concurrent.futures import ThreadPoolExecutor

from support.days import LARGE_DAY, make_day
from support.follows import (
    connections, days_replayed, days_waited_for, draw_follows, expect_follows, rng,
)
from support.server import on_new_server, request_lines


def check_batch_behind_departed_clients(server, size):
    with connections(server, 20) as departed:
        for connection in departed:
            connection.sendall(request_lines(draw_follows(size)))
        time.sleep(0.5)
        for connection in departed:
            connection.close()

    days = days_waited_for(server, draw_follows(20))
    print(f"behind closed batches of {size}, twenty follows waited for {days:.2f} days' replay")
    assert days < 3, "clients that had gone held up a batch"


def check_half_closed_batch(server):
    """It closes its sending side halfway through, on a quiet server."""
    with connections(server, 1) as [batch]:
        batch.sendall(request_lines(draw_follows(500)))
        while days_replayed(server) < 0.5:
            time.sleep(0.05)
        batch.shutdown(socket.SHUT_WR)
        expect_follows(batch, 500)
    assert days_replayed(server) <= 2, "the follows began again"


def check_half_closed_batch_among_endless_ones(server):
    def place():
        return b"p place %d:%02d:00 7\n" % (rng.randint(10, 15), rng.randint(0, 59))

    with connections(server, 6) as [batch, *others], ThreadPoolExecutor(1) as pool:
        for other in others:
            other.sendall(b"".join(place() for _ in range(100)))
        batch.sendall(request_lines(draw_follows(500)))
        batch.shutdown(socket.SHUT_WR)
        reading = pool.submit(expect_follows, batch, 500)
        while not reading.done():
            for other in select.select(others, [], [], 0.1)[0]:
                other.sendall(b"".join(place() for _ in range(other.recv(1 << 16).count(b"\n"))))
        reading.result()


def main():
    LARGE_DAY.write()
    for size in [1000, 500]:
        on_new_server(check_batch_behind_departed_clients, size)
    on_new_server(check_half_closed_batch)

    make_day()
    on_new_server(check_half_closed_batch_among_endless_ones)


main()
