#!/usr/bin/env python3
"""Shuts the built server down while its clients are sending, reading slowly or waiting."""
import time
from concurrent.futures import ThreadPoolExecutor

from support.crowd import Client, allow_many_files, ask_idle_server, finish, read_until, selector
from support.days import (
    SHORT_DAY, STILL_PLACE, pick_follows, pick_places, write_empty_day, write_still_day,
)
from support.server import REFUSAL, Server, on_new_server, receive, request_lines
from support.steady_reader import SIGTERM, cases_for, check_steady_readers


def keep_asking(server, in_flight, pause):
    """Sends a new question for each reply, until the goodbye."""
    with server.connect(timeout=60) as connection:
        connection.sendall(request_lines(["place 10:00:00 1"] * in_flight))
        tags = []
        with connection.makefile() as replies:
            while (line := replies.readline()) != "bye shutting down\n":
                tag, reply = line.rstrip("\n").split(" ", 1)
                assert reply in ("absent", REFUSAL)
                time.sleep(pause)
                connection.sendall(request_lines(["place 10:00:00 1"], in_flight + len(tags)))
                tags.append(int(tag))
    assert sorted(tags) == list(range(len(tags))), "a reply was lost or repeated"


def check_sending_client(in_flight, pause, seconds):
    with Server() as server:
        with ThreadPoolExecutor(1) as pool:
            asking = pool.submit(keep_asking, server, in_flight, pause)
            time.sleep(1)
            signaled = time.monotonic()
            server.begin_shutdown()
            server.expect_clean_exit(30)
            took = time.monotonic() - signaled
            print(f"with {in_flight} questions in flight, the shutdown took {took:.1f} s")
            asking.result()
        assert took < seconds, "the shutdown took too long"


def check_sending_clients():
    clients = [(100, 0, 13), (100, 0.005, 13), (1000, 0.005, 20)]
    with ThreadPoolExecutor(len(clients)) as pool:
        list(pool.map(lambda client: check_sending_client(*client), clients))


def check_backlog(server):
    """Two clients have sent far more than there's time for. Each question still gets one reply."""
    count = 20_000
    requests = request_lines(["place 12:00:00 1"] * count)
    with server.connect() as first, server.connect() as second, ThreadPoolExecutor(4) as pool:
        clients = [first, second]
        files = [client.makefile() for client in clients]
        sending = [pool.submit(client.sendall, requests) for client in clients]
        heads = [file.readline() for file in files]
        rests = pool.map(lambda file: file.read(), files)
        for sent in sending:
            sent.result()

        signaled = time.monotonic()
        server.begin_shutdown()
        for head, rest in zip(heads, rests):
            *replies, goodbye = (head + rest).splitlines()
            assert goodbye == "bye shutting down"
            tags, answers = zip(*(reply.split(" ", 1) for reply in replies))
            assert sorted(map(int, tags)) == list(range(count)), "a reply was lost or repeated"
            assert set(answers) == {STILL_PLACE, REFUSAL}
            print(f"{answers.count(STILL_PLACE)} of {count} were answered before the shutdown")
        assert time.monotonic() - signaled >= 2, "questions were refused too soon"
    server.expect_clean_exit()


def check_crowd(server):
    """A million questions are waiting."""
    places = pick_places()
    answers = ask_idle_server(server, places)
    crowd = [Client(server, places) for _ in range(1000)]
    finish([Client(server, places[:1])], answers)  # By then, the whole crowd has been let in.

    server.begin_shutdown()
    read_until(lambda: not selector.get_map())
    server.expect_clean_exit()
    for client in crowd:
        assert client.lines == 1001 and client.received.endswith(b"\nbye shutting down\n")
        assert all(reply in (answers[question], REFUSAL) for question, reply in client.replies())


def check_crowd_of_follows(server):
    follows = pick_follows()
    answers = server.ask(follows)
    crowd = [server.send(follows) for _ in range(20)]
    server.ask(["levels 15:00:00 5"])  # By then, the whole crowd has been let in.

    server.begin_shutdown()
    for replies in crowd:
        with replies:
            told = receive(replies, len(follows))
            assert all(reply in (answer, REFUSAL) for reply, answer in zip(told, answers))
            assert replies.read() == "bye shutting down\n"
    server.expect_clean_exit()


def main():
    allow_many_files()
    check_steady_readers(cases_for(SIGTERM))

    write_empty_day()
    check_sending_clients()

    write_still_day()
    on_new_server(check_backlog)

    SHORT_DAY.write()
    on_new_server(check_crowd)
    on_new_server(check_crowd_of_follows)


main()
