#!/usr/bin/env python3
"""Runs the built server with hundreds of follows through the whole of a made-up day.

Waits are counted in other clients' replies, so they don't depend on the machine's speed.
"""
from support.days import SHORT_DAY, pick_follows, urgent
from support.server import Server, receive, request_lines
from support.steady_reader import answer


def check_sharing(server, follows):
    answers, counts = server.ask(follows), server.status()
    print(f"500 follows replayed {counts['replayed']} events")
    assert counts["answered"] == 500 and counts["replayed"] <= 3 * SHORT_DAY.events
    for follow, answer in zip(follows[::5], answers[::5]):
        assert server.ask([follow]) == [answer], "a follow got another reply by itself"
    return answers


def check_steps_against_places(server, follows, answers):
    """No two events of a made-up day share an instant, so each step has a `place` of its own."""
    wording = "place {} price {} quantity {} orders-ahead {} quantity-ahead {}"
    places = {}
    for follow, answer in zip(follows[:100], answers):
        order = follow.split()[3]
        for time, _, _, place in map(str.split, answer.split("; ")[1:]):
            told = place if place == "absent" else wording.format(*place.split(":"))
            places[f"place {time} {order}"] = told
    assert len(places) > 1000 and server.ask(places) == list(places.values())


def check_urgent_question(server, follows, answers):
    """It's sent on the follows' own connection, once their pass is under way."""
    [usual], before = server.ask(["levels 15:00:00 5"]), server.status()["replayed"]
    with server.connect() as connection, connection.makefile() as replies:
        connection.sendall(request_lines(follows))
        while server.status()["replayed"] == before:
            pass
        connection.sendall(b"u urgent levels 15:00:00 5\n")
        assert replies.readline() == f"u {usual}\n", "the follows held up an urgent question"
        assert receive(replies, len(follows)) == answers
    assert server.ask(urgent(follows)) == answers


def check_crowd(server, follows, answers):
    before = server.status()["answered"]
    crowd = [server.send(follows) for _ in range(20)]
    assert server.ask(["levels 15:00:00 5"])[0].startswith("levels buy ")
    assert server.status()["answered"] - before < 500, "the follows held up a quick question"


def main():
    SHORT_DAY.write()
    follows = pick_follows()

    with Server() as server:
        answers = check_sharing(server, follows)
        check_steps_against_places(server, follows, answers)
        check_urgent_question(server, follows, answers)
        check_crowd(server, follows, answers)


main()
