#!/usr/bin/env python3
"""Checks the built server's answers on made-up days, against a replay and against each other."""
from concurrent.futures import ThreadPoolExecutor

from support.days import SHORT_DAY, pick_follows, urgent
from support.replay import ANALYSTS, expect_answers, write_replayed_day
from support.server import Server, request_lines


def check_many_analysts(server, questions, answers):
    with server.connect() as stalled, server.connect() as quitter:
        stalled.sendall(b"q levels 15:00:00 10000\n" * 2000)
        quitter.sendall(request_lines(questions[:500]))
        quitter.close()
        shares = [questions[n::ANALYSTS] for n in range(ANALYSTS)]
        with ThreadPoolExecutor(ANALYSTS) as pool:
            list(pool.map(lambda share: expect_answers(server, share, answers), shares))


def check_follows_however_asked(server, follows, answers):
    for follow, answer in zip(follows[::5], answers[::5]):
        assert server.ask([follow]) == [answer], "a follow got another reply by itself"
    assert server.ask(urgent(follows)) == answers, "a follow got another reply when urgent"


def check_steps_against_places(server, follows, answers):
    """No two events of a made-up day share an instant, so each step has a `place` of its own."""
    wording = "place {} price {} quantity {} orders-ahead {} quantity-ahead {}"
    places = {}
    for follow, answer in zip(follows[:100], answers):
        order = follow.split()[3]
        for time, _, _, place in map(str.split, answer.split("; ")[1:]):
            told = place if place == "absent" else wording.format(*place.split(":"))
            places[f"place {time} {order}"] = told
    assert len(places) > 1000 and server.ask(places) == list(places.values())


def main():
    questions, answers = write_replayed_day()
    with Server() as server:
        check_many_analysts(server, questions, answers)
        server.begin_shutdown()
        server.expect_clean_exit()

    SHORT_DAY.write()
    follows = pick_follows()
    with Server() as server:
        answers = server.ask(follows)
        check_follows_however_asked(server, follows, answers)
        check_steps_against_places(server, follows, answers)


main()
