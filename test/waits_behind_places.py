#!/usr/bin/env python3
"""Checks how long questions wait behind floods, batches and crowds of `place` questions.

Waits are counted in other clients' replies, so they don't depend on the machine's speed.
"""
import random
import select
import socket
import threading
from concurrent.futures import ThreadPoolExecutor

from support.crowd import Client, allow_many_files, ask_idle_server, finish, read_until, replies_to
from support.days import SHORT_DAY, STILL_PLACE, pick_places, urgent, write_still_day
from support.replay import expect_answers, write_replayed_day
from support.server import Server

THREE_LOOKS = [f"levels {hour}:00 5" for hour in ["09:45", "12:00", "15:00"]]
TEN_LOOKS = [f"levels {minute // 60:02}:{minute % 60:02}:00 5" for minute in range(580, 960, 40)]


def check_question_after_flood(server, time_of):
    """One client keeps 200 questions open, and another asks about a time just after theirs.

    The delay is counted in the flood's replies, so it doesn't depend on the machine's speed.
    """
    with server.connect() as flooder, server.connect() as analyst:
        replies, told = flooder.makefile(), analyst.makefile()
        analyst.sendall(b"s status\n")
        assert told.readline().startswith("s status"), "the analyst wasn't let in"

        flooder.sendall(b"q place 12:00:00 1\n" * 200)
        ahead = 0
        while not select.select([analyst], [], [], 0)[0]:
            flooder.sendall(f"q place {time_of(ahead)} 1\n".encode())
            assert replies.readline() == f"q {STILL_PLACE}\n"
            if ahead == 0:
                analyst.sendall(b"late levels 12:00:01 1\n")
            ahead += 1
            assert ahead < 1500, "newer questions held up the late one"
        assert told.readline() == "late levels buy 299:999001:1000 sell\n"
        print(f"the late question waited for {ahead} others")

        # The next check begins with an idle server.
        flooder.shutdown(socket.SHUT_WR)
        assert len(replies.readlines()) == 200


def check_late_question(server, questions, answers):
    """A late question is answered while another client keeps the server full of early ones."""
    started, answered = threading.Event(), threading.Event()

    def flood():
        with server.connect() as connection:
            replies = connection.makefile()
            connection.sendall(b"q place 09:45:00 1\n" * 1000)
            while not answered.is_set():
                assert replies.readline() == "q absent\n"
                connection.sendall(b"q place 09:45:00 1\n")
                started.set()

    with ThreadPoolExecutor(1) as pool:
        flooding = pool.submit(flood)
        try:
            assert started.wait(120)
            expect_answers(server, [max(questions)], answers)
        finally:
            answered.set()
        flooding.result()


def check_looks_behind_batches(server, places, looks, answers):
    batches = [Client(server, places) for _ in range(40)]
    read_until(lambda: replies_to(batches) >= 1000)

    before = replies_to(batches)
    finish([Client(server, [look]) for look in looks], answers)
    ahead = replies_to(batches) - before
    print(f"three quick questions waited for {ahead} places")
    assert ahead < 4000, "the batches held up a quick question"

    finish([Client(server, TEN_LOOKS)], answers)
    print(f"ten more were answered before place {replies_to(batches)}")
    assert replies_to(batches) < 10_000, "the batches held up ten quick questions"
    finish(batches, answers)


def check_urgent_look_behind_batches(server, places, answers):
    """The last of twenty clients asks it, while its own batch is still waiting."""
    batches = [Client(server, places[:500]) for _ in range(20)]
    read_until(lambda: replies_to(batches) >= 500)

    before = replies_to(batches)
    batches[-1].ask(urgent(THREE_LOOKS[:1]))
    read_until(lambda: b"500 levels " in batches[-1].received)
    ahead = replies_to(batches) - before
    print(f"an urgent question waited for {ahead} places")
    assert ahead < 2000, "the batches held up an urgent question"
    finish(batches, answers)


def check_batch_behind_light_clients(server, places, answers):
    """Twenty clients each ask another question as soon as their last is answered."""
    rng = random.Random(2)
    light = [Client(server) for _ in range(20)]

    def keep_asking(until):
        for client in light:
            if client.is_answered():
                client.ask([rng.choice(places)])
        assert replies_to(light) < 5000, "the light clients starved the batch"
        return until

    read_until(lambda: keep_asking(until=replies_to(light) >= 40))
    batch = Client(server, places[:500])
    read_until(lambda: keep_asking(until=batch.is_answered()))
    print(f"a batch of 500 was answered before light question {replies_to(light)}")
    finish(light + [batch], answers)


def check_looks_behind_a_crowd(server, places, answers):
    """The crowd has only just connected, so it mustn't hold newcomers up at the door either."""
    crowd = [Client(server, places) for _ in range(1000)]
    finish([Client(server, [look]) for look in THREE_LOOKS], answers)
    print(f"behind a crowd, three quick questions waited for {replies_to(crowd)} places")
    assert replies_to(crowd) < 10_000, "the crowd held up a quick question"


def main():
    write_still_day()
    with Server() as server:
        check_question_after_flood(server, lambda _: "12:00:00")
        check_question_after_flood(server, lambda sent: f"12:00:00.{sent // 10:03}")

    questions, answers = write_replayed_day()
    with Server() as server:
        check_late_question(server, questions, answers)
        server.begin_shutdown()
        server.expect_clean_exit()

    allow_many_files()
    SHORT_DAY.write()
    places = pick_places()

    with Server() as server:
        answers = ask_idle_server(server, places + THREE_LOOKS + TEN_LOOKS)
        answers |= dict(zip(urgent(answers), answers.values()))
        check_batch_behind_light_clients(server, places, answers)
        check_looks_behind_batches(server, places, THREE_LOOKS, answers)
        mixed_looks = THREE_LOOKS[:2] + urgent(THREE_LOOKS[2:])
        check_looks_behind_batches(server, urgent(places), mixed_looks, answers)
        check_urgent_look_behind_batches(server, places, answers)
        check_looks_behind_a_crowd(server, places, answers)


main()
