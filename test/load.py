#!/usr/bin/env python3
"""Runs the built server on a made-up day of a million events, with real sockets.

Its answers are compared with a replay from the start of the day that's written here, and shares
nothing with the server.
"""
import random
import socket
import threading
from concurrent.futures import ThreadPoolExecutor
from time import sleep
from typing import NamedTuple

from support.days import make_day
from support.server import Server, request_lines

ANALYSTS = 8
QUESTIONS_EACH = 500


class Question(NamedTuple):
    time: str
    verb: str
    number: int

    def __str__(self):
        return f"{self.verb} {self.time} {self.number}"


def make_questions(events):
    """Their times are those of events, give or take."""
    rng = random.Random(1)
    questions = []
    for _ in range(ANALYSTS * QUESTIONS_EACH):
        at = rng.randrange(len(events))
        time = events[at].split()[0]
        if rng.random() < 0.5:
            time = time[:8] + ".000000000"
        if rng.random() < 0.5:
            questions.append(Question(time, "levels", rng.choice([1, 5, 20, 10000])))
        else:
            recent = events[max(0, at - rng.randrange(5000))]
            questions.append(Question(time, "place", int(recent.split()[2])))
    return questions


class Book:
    def __init__(self):
        self.lines = {"buy": {}, "sell": {}}  # side -> price -> id -> quantity, in order of arrival
        self.where = {}

    def join(self, order, side, price, quantity):
        self.where[order] = (side, price)
        self.lines[side].setdefault(price, {})[order] = quantity

    def leave(self, order):
        side, price = self.where.pop(order)
        del self.lines[side][price][order]
        if not self.lines[side][price]:
            del self.lines[side][price]

    def apply(self, verb, order, *rest):
        order = int(order)
        if verb == "add":
            return self.join(order, rest[0], int(rest[1]), int(rest[2]))
        side, price = self.where[order]
        line = self.lines[side][price]
        if verb == "change" and (int(rest[0]) != price or int(rest[1]) > line[order]):
            self.leave(order)
            self.join(order, side, int(rest[0]), int(rest[1]))
        elif verb == "change":
            line[order] = int(rest[1])
        elif verb == "trade" and int(rest[0]) < line[order]:
            line[order] -= int(rest[0])
        else:
            self.leave(order)

    def levels(self, depth):
        words = ["levels"]
        for side, lines in self.lines.items():
            words.append(side)
            for price in sorted(lines, reverse=side == "buy")[:depth]:
                words.append(f"{price}:{sum(lines[price].values())}:{len(lines[price])}")
        return " ".join(words)

    def place(self, order):
        if order not in self.where:
            return "absent"
        side, price = self.where[order]
        line = self.lines[side][price]
        ahead = list(line.values())[: list(line).index(order)]
        return (
            f"place {side} price {price} quantity {line[order]}"
            f" orders-ahead {len(ahead)} quantity-ahead {sum(ahead)}"
        )


def replay(events, questions):
    book, answers, done = Book(), {}, 0
    for time, verb, number in sorted(questions):
        while done < len(events) and events[done][: len(time)] <= time:
            book.apply(*events[done].split()[1:])
            done += 1
        answers[time, verb, number] = getattr(book, verb)(number)
    return answers


def exchange(server, requests):
    """Sends everything, closes the sending side, and returns every reply."""
    with server.connect() as connection, ThreadPoolExecutor(1) as pool:
        reading = pool.submit(connection.makefile().read)
        connection.sendall(requests)
        connection.shutdown(socket.SHUT_WR)
        return reading.result().splitlines()


def expect_answers(server, questions, answers):
    expected = [f"{tag} {answers[question]}" for tag, question in enumerate(questions)]
    assert sorted(exchange(server, request_lines(questions))) == sorted(expected), "wrong answers"


def check_sharing(server, questions, answers):
    # From its own checkpoint, each question would replay 25,000 events on average.
    shallow = [question for question in questions if question[1:] != ("levels", 10000)][:500]
    expect_answers(server, shallow, answers)
    replayed = server.status()["replayed"]
    print(f"500 questions replayed {replayed} events")
    assert replayed < 500 * 25_000 // 4, "the questions didn't share their passes"


def count_replayed(server, work):
    before = server.status()["replayed"]
    work()
    return server.status()["replayed"] - before


def make_stream(questions):
    cheap = [question for question in questions if question[1] == "place" or question[2] <= 5]
    return random.Random(2).choices(cheap, k=20_000)


def check_sharing_in_a_stream(server, questions, answers):
    """A client keeps 1,000 questions open, and asks another as each is answered."""
    stream = make_stream(questions)
    lines = request_lines(stream).splitlines(keepends=True)

    def ask():
        with server.connect() as connection:
            replies, unanswered = connection.makefile(), dict(enumerate(stream))
            connection.sendall(b"".join(lines[:1000]))
            for next_line in lines[1000:] + [b""] * 1000:
                tag, answer = replies.readline().rstrip().split(" ", 1)
                assert answer == answers[unanswered.pop(int(tag))], "a wrong answer"
                connection.sendall(next_line)

    # In 20 batches they would replay the day 20 times, and one at a time, 500 times.
    replayed = count_replayed(server, ask)
    print(f"a stream of {len(stream)} questions replayed {replayed} events")
    assert replayed < 30 * 1_000_000, "the stream didn't share its passes"


def check_sharing_in_a_large_batch(server, questions, answers):
    """A client sends 20,000 questions at once, after another has finished with the spare room."""
    stream = make_stream(questions)
    with server.connect() as earlier:
        earlier.sendall(request_lines(stream[:3000]))
        replies = earlier.makefile()
        assert all(replies.readline() for _ in range(3000))
        replayed = count_replayed(server, lambda: expect_answers(server, stream, answers))

    # Taken in 1,000 at a time, they would replay the day about 20 times.
    print(f"a batch of {len(stream)} questions replayed {replayed} events")
    assert replayed < 10 * 1_000_000, "the batch didn't share its passes"


def check_large_batch_beside_a_slow_reader(server, questions, answers):
    """The other client has sent 20,000 questions, and reads nothing until the batch is done."""
    deep = [question for question in questions if question[1:] == ("levels", 20)][:1] * 20_000
    with server.connect() as slow, ThreadPoolExecutor(1) as pool:
        pool.submit(slow.sendall, request_lines(deep))
        slow.recv(1, socket.MSG_PEEK)
        earlier = None
        while earlier != (earlier := server.status()):
            sleep(0.5)

        stream = make_stream(questions)
        replayed = count_replayed(server, lambda: expect_answers(server, stream, answers))
        with slow.makefile() as replies:
            told = sorted(replies.readline() for _ in deep)
        assert told == sorted(f"{tag} {answers[asked]}\n" for tag, asked in enumerate(deep))

    print(f"beside a slow reader, the batch replayed {replayed} events")
    assert replayed < 10 * 1_000_000, "a slow reader kept the batch from sharing its passes"


def check_many_analysts(server, questions, answers):
    with server.connect() as stalled, server.connect() as quitter, ThreadPoolExecutor(ANALYSTS) as pool:
        stalled.sendall(b"q levels 15:00:00 10000\n" * 2000)
        quitter.sendall(request_lines(questions[:500]))
        quitter.close()
        shares = [questions[n::ANALYSTS] for n in range(ANALYSTS)]
        list(pool.map(lambda share: expect_answers(server, share, answers), shares))


def check_late_question(server, questions, answers):
    """A late question is answered while another client keeps the server full of early ones."""
    started, answered = threading.Event(), threading.Event()

    def flood():
        with server.connect() as connection:
            replies = connection.makefile()
            connection.sendall(b"q place 09:45:00 1\n" * 1000)
            while not answered.is_set():
                assert replies.readline() == "q absent\n"
                connection.sendall(b"q place 09:45:00 1\n")
                started.set()

    with ThreadPoolExecutor(1) as pool:
        flooding = pool.submit(flood)
        try:
            assert started.wait(120)
            expect_answers(server, [max(questions)], answers)
        finally:
            answered.set()
        flooding.result()


def main():
    make_day()
    with open("day.log") as log:
        events = log.readlines()
    questions = make_questions(events)
    answers = replay(events, questions)

    with Server() as server:
        check_sharing(server, questions, answers)
        check_sharing_in_a_stream(server, questions, answers)
        check_sharing_in_a_large_batch(server, questions, answers)
        check_large_batch_beside_a_slow_reader(server, questions, answers)
        check_many_analysts(server, questions, answers)
        check_late_question(server, questions, answers)
        server.begin_shutdown()
        server.expect_clean_exit()


main()
