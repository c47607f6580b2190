"""Questions about a made-up day of a million events, and their right answers.

Those come from a replay from the start of the day that's written here, and shares nothing with the
server.
"""
import random
import socket
from concurrent.futures import ThreadPoolExecutor
from typing import NamedTuple

from support.days import make_day
from support.server import request_lines

ANALYSTS = 8
QUESTIONS_EACH = 500


class Question(NamedTuple):
    time: str
    verb: str
    number: int

    def __str__(self):
        return f"{self.verb} {self.time} {self.number}"


def make_questions(events):
    """Their times are those of events, give or take."""
    rng = random.Random(1)
    questions = []
    for _ in range(ANALYSTS * QUESTIONS_EACH):
        at = rng.randrange(len(events))
        time = events[at].split()[0]
        if rng.random() < 0.5:
            time = time[:8] + ".000000000"
        if rng.random() < 0.5:
            questions.append(Question(time, "levels", rng.choice([1, 5, 20, 10000])))
        else:
            recent = events[max(0, at - rng.randrange(5000))]
            questions.append(Question(time, "place", int(recent.split()[2])))
    return questions


class Book:
    def __init__(self):
        self.lines = {"buy": {}, "sell": {}}  # side -> price -> id -> quantity, in order of arrival
        self.where = {}

    def join(self, order, side, price, quantity):
        self.where[order] = (side, price)
        self.lines[side].setdefault(price, {})[order] = quantity

    def leave(self, order):
        side, price = self.where.pop(order)
        del self.lines[side][price][order]
        if not self.lines[side][price]:
            del self.lines[side][price]

    def apply(self, verb, order, *rest):
        order = int(order)
        if verb == "add":
            return self.join(order, rest[0], int(rest[1]), int(rest[2]))
        side, price = self.where[order]
        line = self.lines[side][price]
        if verb == "change" and (int(rest[0]) != price or int(rest[1]) > line[order]):
            self.leave(order)
            self.join(order, side, int(rest[0]), int(rest[1]))
        elif verb == "change":
            line[order] = int(rest[1])
        elif verb == "trade" and int(rest[0]) < line[order]:
            line[order] -= int(rest[0])
        else:
            self.leave(order)

    def levels(self, depth):
        words = ["levels"]
        for side, lines in self.lines.items():
            words.append(side)
            for price in sorted(lines, reverse=side == "buy")[:depth]:
                words.append(f"{price}:{sum(lines[price].values())}:{len(lines[price])}")
        return " ".join(words)

    def place(self, order):
        if order not in self.where:
            return "absent"
        side, price = self.where[order]
        line = self.lines[side][price]
        ahead = list(line.values())[: list(line).index(order)]
        return (
            f"place {side} price {price} quantity {line[order]}"
            f" orders-ahead {len(ahead)} quantity-ahead {sum(ahead)}"
        )


def replay(events, questions):
    book, answers, done = Book(), {}, 0
    for time, verb, number in sorted(questions):
        while done < len(events) and events[done][: len(time)] <= time:
            book.apply(*events[done].split()[1:])
            done += 1
        answers[time, verb, number] = getattr(book, verb)(number)
    return answers


def exchange(server, requests):
    """Sends everything, closes the sending side, and returns every reply."""
    with server.connect() as connection, ThreadPoolExecutor(1) as pool:
        reading = pool.submit(connection.makefile().read)
        connection.sendall(requests)
        connection.shutdown(socket.SHUT_WR)
        return reading.result().splitlines()


def expect_answers(server, questions, answers):
    expected = [f"{tag} {answers[question]}" for tag, question in enumerate(questions)]
    assert sorted(exchange(server, request_lines(questions))) == sorted(expected), "wrong answers"


def write_replayed_day():
    """Returns the questions, and each one's answer."""
    make_day()
    with open("day.log") as log:
        events = log.readlines()
    questions = make_questions(events)
    return questions, replay(events, questions)
