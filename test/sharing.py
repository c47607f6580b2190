#!/usr/bin/env python3
"""Checks that questions share passes, by counting the events that the built server replays."""
import random
import socket
import time
from concurrent.futures import ThreadPoolExecutor

from support.days import SHORT_DAY, pick_follows
from support.replay import expect_answers, write_replayed_day
from support.server import Server, on_new_server, request_lines


def count_replayed(server, work):
    before = server.status()["replayed"]
    work()
    return server.status()["replayed"] - before


def make_stream(questions):
    cheap = [question for question in questions if question[1] == "place" or question[2] <= 5]
    return random.Random(2).choices(cheap, k=20_000)


def check_batch(server, questions, answers):
    # From its own checkpoint, each question would replay 25,000 events on average.
    shallow = [question for question in questions if question[1:] != ("levels", 10000)][:500]
    expect_answers(server, shallow, answers)
    replayed = server.status()["replayed"]
    print(f"500 questions replayed {replayed} events")
    assert replayed < 500 * 25_000 // 4, "the questions didn't share their passes"


def check_stream(server, questions, answers):
    """A client keeps 1,000 questions open, and asks another as each is answered."""
    stream = make_stream(questions)
    lines = request_lines(stream).splitlines(keepends=True)

    def ask():
        with server.connect() as connection:
            replies, unanswered = connection.makefile(), dict(enumerate(stream))
            connection.sendall(b"".join(lines[:1000]))
            for next_line in lines[1000:] + [b""] * 1000:
                tag, answer = replies.readline().rstrip().split(" ", 1)
                assert answer == answers[unanswered.pop(int(tag))], "a wrong answer"
                connection.sendall(next_line)

    # In 20 batches they would replay the day 20 times, and one at a time, 500 times.
    replayed = count_replayed(server, ask)
    print(f"a stream of {len(stream)} questions replayed {replayed} events")
    assert replayed < 30 * 1_000_000, "the stream didn't share its passes"


def check_large_batch(server, questions, answers):
    """A client sends 20,000 questions at once, after another has finished with the spare room."""
    stream = make_stream(questions)
    with server.connect() as earlier:
        earlier.sendall(request_lines(stream[:3000]))
        replies = earlier.makefile()
        assert all(replies.readline() for _ in range(3000))
        replayed = count_replayed(server, lambda: expect_answers(server, stream, answers))

    # Taken in 1,000 at a time, they would replay the day about 20 times.
    print(f"a batch of {len(stream)} questions replayed {replayed} events")
    assert replayed < 10 * 1_000_000, "the batch didn't share its passes"


def check_large_batch_beside_a_slow_reader(server, questions, answers):
    """The other client has sent 20,000 questions, and reads nothing until the batch is done."""
    deep = [question for question in questions if question[1:] == ("levels", 20)][:1] * 20_000
    with server.connect() as slow, ThreadPoolExecutor(1) as pool:
        pool.submit(slow.sendall, request_lines(deep))
        slow.recv(1, socket.MSG_PEEK)
        earlier = None
        while earlier != (earlier := server.status()):
            time.sleep(0.5)

        stream = make_stream(questions)
        replayed = count_replayed(server, lambda: expect_answers(server, stream, answers))
        with slow.makefile() as replies:
            told = sorted(replies.readline() for _ in deep)
        assert told == sorted(f"{tag} {answers[asked]}\n" for tag, asked in enumerate(deep))

    print(f"beside a slow reader, the batch replayed {replayed} events")
    assert replayed < 10 * 1_000_000, "a slow reader kept the batch from sharing its passes"


def check_follows(server):
    server.ask(pick_follows())
    counts = server.status()
    print(f"500 follows replayed {counts['replayed']} events")
    assert counts["answered"] == 500 and counts["replayed"] <= 3 * SHORT_DAY.events


def main():
    questions, answers = write_replayed_day()
    with Server() as server:
        check_batch(server, questions, answers)
        check_stream(server, questions, answers)
        check_large_batch(server, questions, answers)
        check_large_batch_beside_a_slow_reader(server, questions, answers)
        server.begin_shutdown()
        server.expect_clean_exit()

    SHORT_DAY.write()
    on_new_server(check_follows)


main()
