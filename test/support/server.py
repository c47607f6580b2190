"""Starts and stops the built server, and talks to it."""
import os
import signal
import socket
import subprocess

PROGRAM = os.environ["PROGRAM"]
REFUSAL = "error the server is shutting down"


class Server:
    """Serves day.log on a free port, for as long as its `with` lasts."""

    def __init__(self, **process_options):
        command = [PROGRAM, "serve", "--log", "day.log", "--listen", "127.0.0.1:0"]
        self.process = subprocess.Popen(command, stdout=subprocess.PIPE, **process_options)

    def __enter__(self):
        try:
            line = self.process.stdout.readline()
            assert line.startswith(b"listening on"), "the server didn't start"
            self.port = int(line.split(b":")[-1])
        except BaseException:
            self.__exit__()
            raise
        return self

    def __exit__(self, *_):
        self.process.kill()
        self.process.wait()

    def begin_shutdown(self):
        self.process.send_signal(signal.SIGTERM)

    def expect_clean_exit(self, seconds=10):
        assert self.process.wait(seconds) == 0, "the server didn't stop cleanly"

    def connect(self, timeout=120):
        return socket.create_connection(("127.0.0.1", self.port), timeout)

    def send(self, questions):
        """Asks on a new connection, and returns a file of the replies."""
        with self.connect() as connection:
            connection.sendall(request_lines(questions))
            return connection.makefile()

    def ask(self, questions):
        with self.send(questions) as replies:
            return receive(replies, len(questions))

    def status(self):
        words = self.ask(["status"])[0].split()[1:]
        return dict(zip(words[::2], map(int, words[1::2])))


def on_new_server(check, *arguments):
    with Server() as server:
        check(server, *arguments)


def request_lines(questions, first_tag=0):
    """The tags count the questions."""
    return "".join(f"{tag} {asked}\n" for tag, asked in enumerate(questions, first_tag)).encode()


def receive(replies, count):
    """Reads this many replies, and returns them in the order of their tags, without those."""
    told = dict(replies.readline().rstrip("\n").split(" ", 1) for _ in range(count))
    return [told[str(tag)] for tag in range(count)]
