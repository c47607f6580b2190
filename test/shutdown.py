#!/usr/bin/env python3
"""Shuts the built server down while clients go on sending, which only real sockets can show."""
import time
from concurrent.futures import ThreadPoolExecutor

from support.days import write_empty_day
from support.server import REFUSAL, Server, request_lines


def keep_asking(server, in_flight, pause):
    """Sends a new question for each reply, until the goodbye."""
    with server.connect(timeout=60) as connection:
        connection.sendall(request_lines(["place 10:00:00 1"] * in_flight))
        tags = []
        with connection.makefile() as replies:
            while (line := replies.readline()) != "bye shutting down\n":
                tag, reply = line.rstrip("\n").split(" ", 1)
                assert reply in ("absent", REFUSAL)
                time.sleep(pause)
                connection.sendall(request_lines(["place 10:00:00 1"], in_flight + len(tags)))
                tags.append(int(tag))
    assert sorted(tags) == list(range(len(tags))), "a reply was lost or repeated"


def check_shutdown(in_flight, pause, seconds):
    with Server() as server:
        with ThreadPoolExecutor(1) as pool:
            asking = pool.submit(keep_asking, server, in_flight, pause)
            time.sleep(1)
            signaled = time.monotonic()
            server.begin_shutdown()
            server.expect_clean_exit(30)
            took = time.monotonic() - signaled
            print(f"with {in_flight} questions in flight, the shutdown took {took:.1f} s")
            asking.result()
        assert took < seconds, "the shutdown took too long"


def main():
    write_empty_day()
    clients = [(100, 0, 13), (100, 0.005, 13), (1000, 0.005, 20)]
    with ThreadPoolExecutor(len(clients)) as pool:
        list(pool.map(lambda client: check_shutdown(*client), clients))


main()
