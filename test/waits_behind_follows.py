#!/usr/bin/env python3
"""Checks how long light and urgent questions wait behind follows."""
import time

from support.days import LARGE_DAY, SHORT_DAY, pick_follows
from support.follows import (
    connections, days_replayed, days_waited_for, draw_follows, expect_follows,
)
from support.server import Server, on_new_server, receive, request_lines


def check_follow_behind_streamed_batches(server, count):
    with connections(server, count) as batches:
        for request in request_lines(draw_follows(200)).splitlines(keepends=True):
            for batch in batches:
                batch.sendall(request)
            time.sleep(0.001)
        time.sleep(0.5)

        days = max(days_waited_for(server, ["follow 09:30:00 09:40:00 7 20"]) for _ in range(5))
        print(f"behind {count} streamed batches, a short follow waited for {days:.2f} days' replay")
        assert days < 1, "a streamed batch held up a light connection"
        if count == 1:  # Fifty take over a minute.
            expect_follows(batches[0], 200)


def check_looks_beside_light_follows(server):
    """The fifty's follows gather on one pass, which sets off when the first two are answered."""
    times = "09:35 09:45 09:55 10:05 10:15 10:25 10:35 10:45 10:55 15:30".split()
    for mark, pause in [(" ", 0.1), (" ", 0.5), (" urgent ", 0.3)]:
        with connections(server, 53) as [analyst, *others], analyst.makefile() as replies:
            for at, other in enumerate(others):
                requests = request_lines(draw_follows(1 if at < 2 else 10))
                other.sendall(requests.replace(b" follow", f"{mark}follow".encode()))
                time.sleep(0.05 if at < 2 else 0)
            for other in others[:2]:
                expect_follows(other, 1)

            time.sleep(pause)
            before = days_replayed(server)
            analyst.sendall("".join(f"a{mark}levels {at}:00 5\n" for at in times).encode())
            assert all(replies.readline().startswith("a levels buy ") for _ in times)
            days = days_replayed(server) - before
            print(f"beside 500 light follows, ten looks waited for {days:.2f} days' replay")
            assert days < 0.75, "the looks sat through the follows"


def check_urgent_look_behind_own_follows(server, follows):
    """It's sent on the follows' own connection, once their pass is under way."""
    answers = server.ask(follows)
    [usual], before = server.ask(["levels 15:00:00 5"]), server.status()["replayed"]
    with server.connect() as connection, connection.makefile() as replies:
        connection.sendall(request_lines(follows))
        while server.status()["replayed"] == before:
            pass
        connection.sendall(b"u urgent levels 15:00:00 5\n")
        assert replies.readline() == f"u {usual}\n", "the follows held up an urgent question"
        assert receive(replies, len(follows)) == answers


def check_look_behind_a_crowd(server, follows):
    before = server.status()["answered"]
    crowd = [server.send(follows) for _ in range(20)]
    assert server.ask(["levels 15:00:00 5"])[0].startswith("levels buy ")
    assert server.status()["answered"] - before < 500, "the follows held up a quick question"
    for replies in crowd:
        replies.close()


def main():
    LARGE_DAY.write()
    for count in [1, 50]:
        on_new_server(check_follow_behind_streamed_batches, count)
    on_new_server(check_looks_beside_light_follows)

    SHORT_DAY.write()
    batch = pick_follows()
    with Server() as server:
        check_urgent_look_behind_own_follows(server, batch)
        check_look_behind_a_crowd(server, batch)


main()
