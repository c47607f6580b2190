#!/usr/bin/env python3
"""Runs the built server on a made-up day of a million events, with real sockets."""
import threading
from concurrent.futures import ThreadPoolExecutor

from support.replay import expect_answers, write_replayed_day
from support.server import Server


def check_late_question(server, questions, answers):
    """A late question is answered while another client keeps the server full of early ones."""
    started, answered = threading.Event(), threading.Event()

    def flood():
        with server.connect() as connection:
            replies = connection.makefile()
            connection.sendall(b"q place 09:45:00 1\n" * 1000)
            while not answered.is_set():
                assert replies.readline() == "q absent\n"
                connection.sendall(b"q place 09:45:00 1\n")
                started.set()

    with ThreadPoolExecutor(1) as pool:
        flooding = pool.submit(flood)
        try:
            assert started.wait(120)
            expect_answers(server, [max(questions)], answers)
        finally:
            answered.set()
        flooding.result()


def main():
    questions, answers = write_replayed_day()
    with Server() as server:
        check_late_question(server, questions, answers)
        server.begin_shutdown()
        server.expect_clean_exit()


main()
