#!/usr/bin/env python3
"""Runs the built server with hundreds of follows through the whole of a made-up day.

Waits are counted in other clients' replies, so they don't depend on the machine's speed.
"""
import os
import random
import signal
import socket
import subprocess

PROGRAM = os.environ["PROGRAM"]
PORT = int(os.environ["PORT"])
EVENTS = 500_000
REFUSAL = "error the server is shutting down"


def connect():
    return socket.create_connection(("127.0.0.1", PORT), timeout=120)


def request_lines(questions):
    return "".join(f"{n} {asked}\n" for n, asked in enumerate(questions)).encode()


def send(questions):
    """Returns a file of the replies, on a new connection. The tags count the questions."""
    with connect() as connection:
        connection.sendall(request_lines(questions))
        return connection.makefile()


def receive(replies, count):
    told = dict(replies.readline().rstrip("\n").split(" ", 1) for _ in range(count))
    return [told[str(tag)] for tag in range(count)]


def ask(questions):
    with send(questions) as replies:
        return receive(replies, len(questions))


def status():
    words = ask(["status"])[0].split()[1:]
    return dict(zip(words[::2], map(int, words[1::2])))


def check_sharing(follows):
    answers, counts = ask(follows), status()
    print(f"500 follows replayed {counts['replayed']} events")
    assert counts["answered"] == 500 and counts["replayed"] <= 3 * EVENTS
    for follow, answer in zip(follows[::5], answers[::5]):
        assert ask([follow]) == [answer], "a follow got another reply by itself"
    return answers


def check_steps_against_places(orders, answers):
    """No two events of a made-up day share an instant, so each step has a `place` of its own."""
    wording = "place {} price {} quantity {} orders-ahead {} quantity-ahead {}"
    places = {}
    for order, answer in zip(orders[:100], answers):
        for time, _, _, place in map(str.split, answer.split("; ")[1:]):
            told = place if place == "absent" else wording.format(*place.split(":"))
            places[f"place {time} {order}"] = told
    assert len(places) > 1000 and ask(places) == list(places.values())


def check_urgent_question(follows, answers):
    """It's sent on the follows' own connection, once their pass is under way."""
    [usual], before = ask(["levels 15:00:00 5"]), status()["replayed"]
    with connect() as connection, connection.makefile() as replies:
        connection.sendall(request_lines(follows))
        while status()["replayed"] == before:
            pass
        connection.sendall(b"u urgent levels 15:00:00 5\n")
        assert replies.readline() == f"u {usual}\n", "the follows held up an urgent question"
        assert receive(replies, len(follows)) == answers
    assert ask([f"urgent {follow}" for follow in follows]) == answers


def check_crowd(server, follows, answers):
    before = status()["answered"]
    crowd = [send(follows) for _ in range(20)]
    assert ask(["levels 15:00:00 5"])[0].startswith("levels buy ")
    assert status()["answered"] - before < 500, "the follows held up a quick question"

    server.send_signal(signal.SIGTERM)
    for replies in crowd:
        with replies:
            told = receive(replies, len(follows))
            assert all(reply in (answer, REFUSAL) for reply, answer in zip(told, answers))
            assert replies.read() == "bye shutting down\n"
    assert server.wait(10) == 0, "the server didn't stop cleanly"


def main():
    day = ["--events", str(EVENTS), "--orders", "50000"]
    subprocess.run([PROGRAM, "make-day", "--out", "day.log", *day], check=True)
    with open("day.log") as log:
        orders = random.Random(1).sample([line.split()[2] for line in log if " add " in line], 500)
    follows = [f"follow 09:00:00 16:00:00 {order} 20" for order in orders]

    command = [PROGRAM, "serve", "--log", "day.log", "--listen", f"127.0.0.1:{PORT}"]
    server = subprocess.Popen(command, stdout=subprocess.PIPE)
    try:
        assert server.stdout.readline().startswith(b"listening on"), "the server didn't start"
        answers = check_sharing(follows)
        check_steps_against_places(orders, answers)
        check_urgent_question(follows, answers)
        check_crowd(server, follows, answers)
    finally:
        server.kill()


main()
