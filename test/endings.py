#!/usr/bin/env python3
"""Checks how connections end while the server carries on. Shutdowns are in shutdowns.py."""
import resource
from contextlib import ExitStack

from support.days import write_empty_day
from support.server import Server
from support.steady_reader import (
    BLANK_LINE, LONG_LINE, WRONG_VERB, Case, cases_for, check_steady_readers,
)

MOST_FILES = 64


def limit_files():
    resource.setrlimit(resource.RLIMIT_NOFILE, (MOST_FILES, MOST_FILES))


def ask_on(client, tag):
    client.write(f"{tag} place 09:00:00 1\n")
    client.flush()
    return client.readline()


def check_full_server():
    """The client that there's no room for is told so, and those before it carry on."""
    with Server(preexec_fn=limit_files) as server, ExitStack() as stack:
        clients = []
        for _ in range(MOST_FILES):
            with server.connect() as connection:
                client = stack.enter_context(connection.makefile("rw"))
            if (reply := ask_on(client, "a")) != "a absent\n":
                break
            clients.append(client)

        print(f"with {MOST_FILES} files, the server had room for {len(clients)} clients")
        assert clients and reply == "bye server full\n"
        assert all(ask_on(client, "b") == "b absent\n" for client in clients)


def main():
    write_empty_day()
    check_full_server()

    cases = cases_for(WRONG_VERB, BLANK_LINE, LONG_LINE)
    check_steady_readers(cases + [Case(WRONG_VERB, sends_every=1)])


main()
