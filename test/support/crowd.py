"""Many clients at once, which are all read by one thread."""
import resource
import selectors
import time

from support.server import request_lines

selector = selectors.DefaultSelector()


class Client:
    """A connection whose tags count its questions. It's only read during read_until."""

    def __init__(self, server, questions=()):
        self.socket = server.connect()
        self.asked, self.received, self.lines = [], bytearray(), 0
        selector.register(self.socket, selectors.EVENT_READ, self)
        self.ask(questions)

    def ask(self, questions):
        self.socket.sendall(request_lines(questions, len(self.asked)))
        self.asked += questions

    def read(self):
        more = self.socket.recv(1 << 20)
        self.received += more
        self.lines += more.count(b"\n")
        if not more:
            self.close()

    def close(self):
        selector.unregister(self.socket)
        self.socket.close()

    def is_answered(self):
        return self.lines >= len(self.asked)

    def replies(self):
        """Returns each question with its reply, once they have all had exactly one."""
        lines = [line.split(" ", 1) for line in self.received.decode().splitlines()]
        told = {int(tag): reply for tag, reply in lines[: len(self.asked)]}
        assert sorted(told) == list(range(len(self.asked))), "a reply was lost or repeated"
        return [(question, told[tag]) for tag, question in enumerate(self.asked)]


def read_until(is_done):
    deadline = time.monotonic() + 240
    while not is_done():
        assert time.monotonic() < deadline, "the replies never came"
        for key, _ in selector.select(1):
            key.data.read()


def finish(clients, answers):
    read_until(lambda: all(client.is_answered() for client in clients))
    for client in clients:
        client.close()
        assert all(reply == answers[question] for question, reply in client.replies())


def replies_to(clients):
    return sum(client.lines for client in clients)


def ask_idle_server(server, questions):
    client = Client(server, questions)
    read_until(client.is_answered)
    client.close()
    return dict(client.replies())


def allow_many_files():
    """Servers that are started afterward may have as many."""
    _, most_files = resource.getrlimit(resource.RLIMIT_NOFILE)
    resource.setrlimit(resource.RLIMIT_NOFILE, (most_files, most_files))
