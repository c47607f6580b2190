"""A client that reads slowly and sends now and then, while the server ends its connection.

Its replies are still in the system's buffers by then. Only real sockets show this: if one is closed
too soon, the client's next line resets it.
"""
import random
import subprocess
import threading
import time
from concurrent.futures import ThreadPoolExecutor
from dataclasses import dataclass

from support.server import REFUSAL, Server

BIDS, ASKS = range(10_199, 9_999, -1), range(10_200, 10_400)
QUESTION = "r levels 15:00:00 1\n"

# What ends a connection, as the line that does it, if any, and the goodbye that it gets.
SIGTERM = ("", "shutting down")
WRONG_VERB = ("x level 10:00:00 5\n", "not a request")
BLANK_LINE = ("\n", "not a request")
LONG_LINE = ("x" * 300 + "\n", "line too long")
ENDINGS = [SIGTERM, WRONG_VERB, BLANK_LINE, LONG_LINE]


@dataclass
class Case:
    ending: tuple
    questions: int = 50  # Each reply has 5.6 KB.
    pause: float = 0.3  # After each reply.
    sends_every: int = 4
    lines_sent: int = 1


def write_log():
    with open("day.log", "w") as log:
        for side, prices in [("buy", BIDS), ("sell", ASKS)]:
            log.writelines(f"09:30:00 add {price} {side} {price} 10000\n" for price in prices)


def answer(depth):
    bids, asks = ("".join(f" {price}:10000:1" for price in side[:depth]) for side in (BIDS, ASKS))
    return f"levels buy{bids} sell{asks}\n"


def read_steadily(connection, case):
    """Returns the lines up to the goodbye. Until then, even a send mustn't fail."""
    lines = []
    with connection.makefile() as replies:
        for line in replies:
            lines.append(line)
            if line.startswith("q"):
                time.sleep(case.pause)
                if len(lines) % case.sends_every == 0:
                    connection.sendall(QUESTION.encode() * case.lines_sent)
    return lines


def check_case(case):
    last_line, reason = case.ending
    tags = [f"q{n}" for n in range(case.questions)]
    requests = "".join(f"{tag} levels 15:00:00 200\n" for tag in tags) + last_line
    with Server(stderr=subprocess.DEVNULL) as server:
        with server.connect(timeout=30) as connection:
            connection.sendall(requests.encode())
            if case.ending == SIGTERM:
                threading.Timer(1, server.begin_shutdown).start()
            *replies, goodbye = read_steadily(connection, case)

        assert goodbye == f"bye {reason}\n", "there was no goodbye"
        if case.ending == SIGTERM:
            server.expect_clean_exit()
            extras = (f"r {answer(1)}", f"r {REFUSAL}\n")
            sent = case.questions // case.sends_every * case.lines_sent
            assert len(replies) <= case.questions + sent, "a reply was repeated"
            replies = [reply for reply in replies if reply not in extras]
        told = answer(200)
        assert sorted(replies) == sorted(f"{tag} {told}" for tag in tags), "wrong replies"


def draw_case(ending, rng):
    """The replies take up to 14 s to read, and don't all fit in the client's own buffer."""
    questions = rng.randint(50, 150)  # These fit in one read, so a shutdown refuses none.
    return Case(
        ending,
        questions,
        pause=rng.uniform(2, 14) / questions,
        sends_every=questions // rng.choice([3, 5, 12, 50]),
        lines_sent=rng.choice([1, 3, 100]),
    )


def cases_for(*endings):
    """Returns the usual case and six drawn ones, for each of these endings."""
    rng = random.Random(1)
    cases = [Case(ending) for ending in ENDINGS]
    cases += [draw_case(ending, rng) for ending in ENDINGS * 6]
    return [case for case in cases if case.ending in endings]


def check_steady_readers(cases):
    write_log()
    with ThreadPoolExecutor(len(cases)) as pool:
        checks = [pool.submit(check_case, case) for case in cases]
    failures = [(case, done.exception()) for case, done in zip(cases, checks) if done.exception()]
    for case, failure in failures:
        print(f"{case}: {failure!r}")
    assert not failures, f"{len(failures)} of {len(cases)} clients were let down"
