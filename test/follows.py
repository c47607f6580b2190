#!/usr/bin/env python3
"""Runs the built server with hundreds of follows through the whole of a made-up day.

Waits are counted in other clients' replies, so they don't depend on the machine's speed.
"""
from support.days import SHORT_DAY, pick_follows
from support.server import Server, receive, request_lines


def check_urgent_question(server, follows, answers):
    """It's sent on the follows' own connection, once their pass is under way."""
    [usual], before = server.ask(["levels 15:00:00 5"]), server.status()["replayed"]
    with server.connect() as connection, connection.makefile() as replies:
        connection.sendall(request_lines(follows))
        while server.status()["replayed"] == before:
            pass
        connection.sendall(b"u urgent levels 15:00:00 5\n")
        assert replies.readline() == f"u {usual}\n", "the follows held up an urgent question"
        assert receive(replies, len(follows)) == answers


def check_crowd(server, follows, answers):
    before = server.status()["answered"]
    crowd = [server.send(follows) for _ in range(20)]
    assert server.ask(["levels 15:00:00 5"])[0].startswith("levels buy ")
    assert server.status()["answered"] - before < 500, "the follows held up a quick question"


def main():
    SHORT_DAY.write()
    follows = pick_follows()

    with Server() as server:
        answers = server.ask(follows)
        check_urgent_question(server, follows, answers)
        check_crowd(server, follows, answers)


main()
