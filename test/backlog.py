#!/usr/bin/env python3
"""Runs the built server on a book of 300,000 orders, where each place in line is slow to find."""
import select
import socket

from support.days import STILL_PLACE, write_still_day
from support.server import Server


def check_question_after_flood(server, time_of):
    """One client keeps 200 questions open, and another asks about a time just after theirs.

    The delay is counted in the flood's replies, so it doesn't depend on the machine's speed.
    """
    with server.connect() as flooder, server.connect() as analyst:
        replies, told = flooder.makefile(), analyst.makefile()
        analyst.sendall(b"s status\n")
        assert told.readline().startswith("s status"), "the analyst wasn't let in"

        flooder.sendall(b"q place 12:00:00 1\n" * 200)
        ahead = 0
        while not select.select([analyst], [], [], 0)[0]:
            flooder.sendall(f"q place {time_of(ahead)} 1\n".encode())
            assert replies.readline() == f"q {STILL_PLACE}\n"
            if ahead == 0:
                analyst.sendall(b"late levels 12:00:01 1\n")
            ahead += 1
            assert ahead < 1500, "newer questions held up the late one"
        assert told.readline() == "late levels buy 299:999001:1000 sell\n"
        print(f"the late question waited for {ahead} others")

        # The next check begins with an idle server.
        flooder.shutdown(socket.SHUT_WR)
        assert len(replies.readlines()) == 200


def main():
    write_still_day()
    with Server() as server:
        check_question_after_flood(server, lambda _: "12:00:00")
        check_question_after_flood(server, lambda sent: f"12:00:00.{sent // 10:03}")


main()
