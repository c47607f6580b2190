#!/usr/bin/env python3
"""Shuts the built server down while clients go on sending, which only real sockets can show."""
import os
import signal
import socket
import subprocess
import time
from concurrent.futures import ThreadPoolExecutor

PROGRAM = os.environ["PROGRAM"]
PORT = int(os.environ["PORT"])
REFUSAL = "error the server is shutting down"


def keep_asking(port, in_flight, pause):
    """Sends a new question for each reply, until the goodbye."""
    with socket.create_connection(("127.0.0.1", port), timeout=60) as connection:
        connection.sendall(b"".join(b"%d place 10:00:00 1\n" % tag for tag in range(in_flight)))
        tags = []
        with connection.makefile() as replies:
            while (line := replies.readline()) != "bye shutting down\n":
                tag, reply = line.rstrip("\n").split(" ", 1)
                assert reply in ("absent", REFUSAL)
                time.sleep(pause)
                connection.sendall(b"%d place 10:00:00 1\n" % (in_flight + len(tags)))
                tags.append(int(tag))
    assert sorted(tags) == list(range(len(tags))), "a reply was lost or repeated"


def check_shutdown(port, in_flight, pause, seconds):
    command = [PROGRAM, "serve", "--log", "day.log", "--listen", f"127.0.0.1:{port}"]
    server = subprocess.Popen(command, stdout=subprocess.PIPE)
    try:
        assert server.stdout.readline().startswith(b"listening on"), "the server didn't start"
        with ThreadPoolExecutor(1) as pool:
            asking = pool.submit(keep_asking, port, in_flight, pause)
            time.sleep(1)
            signaled = time.monotonic()
            server.send_signal(signal.SIGTERM)
            assert server.wait(30) == 0, "the server didn't stop cleanly"
            took = time.monotonic() - signaled
            print(f"with {in_flight} questions in flight, the shutdown took {took:.1f} s")
            asking.result()
        assert took < seconds, "the shutdown took too long"
    finally:
        server.kill()


def main():
    open("day.log", "w").close()
    clients = [(100, 0, 13), (100, 0.005, 13), (1000, 0.005, 20)]
    with ThreadPoolExecutor(len(clients)) as pool:
        list(pool.map(lambda at: check_shutdown(PORT + at, *clients[at]), range(len(clients))))


main()
