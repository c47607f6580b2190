#!/usr/bin/env python3
"""Runs the built server on a book of 300,000 orders, where each place in line is slow to find."""
import select
import socket
import time
from concurrent.futures import ThreadPoolExecutor

from support.days import STILL_PLACE, write_still_day
from support.server import REFUSAL, Server


def check_question_after_flood(server, time_of):
    """One client keeps 200 questions open, and another asks about a time just after theirs.

    The delay is counted in the flood's replies, so it doesn't depend on the machine's speed.
    """
    with server.connect() as flooder, server.connect() as analyst:
        replies, told = flooder.makefile(), analyst.makefile()
        analyst.sendall(b"s status\n")
        assert told.readline().startswith("s status"), "the analyst wasn't let in"

        flooder.sendall(b"q place 12:00:00 1\n" * 200)
        ahead = 0
        while not select.select([analyst], [], [], 0)[0]:
            flooder.sendall(f"q place {time_of(ahead)} 1\n".encode())
            assert replies.readline() == f"q {STILL_PLACE}\n"
            if ahead == 0:
                analyst.sendall(b"late levels 12:00:01 1\n")
            ahead += 1
            assert ahead < 1500, "newer questions held up the late one"
        assert told.readline() == "late levels buy 299:999001:1000 sell\n"
        print(f"the late question waited for {ahead} others")

        # The next check begins with an idle server.
        flooder.shutdown(socket.SHUT_WR)
        assert len(replies.readlines()) == 200


def check_shutdown_with_a_backlog(server):
    """Two clients have sent far more than there's time for. Each question still gets one reply."""
    count = 20_000
    requests = "".join(f"{tag} place 12:00:00 1\n" for tag in range(count)).encode()
    with server.connect() as first, server.connect() as second, ThreadPoolExecutor(4) as pool:
        clients = [first, second]
        files = [client.makefile() for client in clients]
        sending = [pool.submit(client.sendall, requests) for client in clients]
        heads = [file.readline() for file in files]
        rests = pool.map(lambda file: file.read(), files)
        for sent in sending:
            sent.result()

        signaled = time.monotonic()
        server.begin_shutdown()
        for head, rest in zip(heads, rests):
            *replies, goodbye = (head + rest).splitlines()
            assert goodbye == "bye shutting down"
            tags, answers = zip(*(reply.split(" ", 1) for reply in replies))
            assert sorted(map(int, tags)) == list(range(count)), "a reply was lost or repeated"
            assert set(answers) == {STILL_PLACE, REFUSAL}
            print(f"{answers.count(STILL_PLACE)} of {count} were answered before the shutdown")
        assert time.monotonic() - signaled >= 2, "questions were refused too soon"
    server.expect_clean_exit()


def main():
    write_still_day()
    with Server() as server:
        check_question_after_flood(server, lambda _: "12:00:00")
        check_question_after_flood(server, lambda sent: f"12:00:00.{sent // 10:03}")
        check_shutdown_with_a_backlog(server)


main()
